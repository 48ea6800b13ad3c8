// Turns a step's strays into blocks, and its blocks back into errors, on all the cores.
// prediction.stet says how a stray differs from a change.
part proofs/coding

import parallel
import ./block
import ./curves { Curves }
import ./ordered { Word }
import ./plan { Plan }
import ./prediction
import ./step { Depth }

// The blocks hold just these errors, in order.
pub spec fn are_blocks_of<W: Word>(blocks: [List<u8>], errors: [W]) -> Bool {
  opaque

  claim if result { blocks.size == errors.size.ceil_div(block.max_errors) }

  blocks.size == errors.size.ceil_div(block.max_errors)
    and every k in 0..blocks.size { block.is_block(blocks[k], block.errors_of_block(errors, k)) }
}

// The errors of all the points, if they have these strays.
pub spec fn all_errors<W: Word>(strays: [W], plan: Plan) -> [W] {
  opaque

  claim prediction.are_errors(result, strays, 0, plan.predictors)

  range_list(0, plan.predictors.size)
    .map(position => prediction.error_at(strays, position, plan.predictors[position]))
}

// How many bytes these strays add to a step.
pub spec fn coded_size<W: Word>(strays: [W], plan: Plan) -> Int {
  step.framed(encode_errors(strays, plan)).size
}

// Returns the look that gives the fewest bytes, and its blocks. The curves have just been advanced,
// and left `highest`.
pub fn encode_smallest<W: Word>(
  curves: Curves<W>,
  reach: Depth,
  highest: [W],
  plan: Plan,
) -> (Int, List<List<u8>>) {
  claim 1 <= result.0 <= reach
  claim are_blocks_of(result.1, all_errors(curves.last_strays(result.0, highest), plan))
  claim step.framed(result.1).size == coded_size(curves.last_strays(result.0, highest), plan)
  claim every other in 1..reach + 1 {
    step.framed(result.1).size + Int(other < result.0)
      <= coded_size(curves.last_strays(other, highest), plan)
  }

  var best_look = 1, best = encode_errors(curves.last_strays(1, highest), plan)
  for look in 2..reach + 1 {
    invariant 1 <= best_look < look

    blocks = encode_errors(curves.last_strays(look, highest), plan)
    if step.framed_size(blocks) < step.framed_size(best) { (best_look, best) = (look, blocks) }
  }

  (best_look, best)
}

pub fn encode_errors<W: Word>(strays: [W], plan: Plan) -> List<List<u8>> {
  claim are_blocks_of(result, all_errors(strays, plan))

  parallel.filled_by(block_count(plan.point_count()), k => encode_block(strays, plan, k))
}

fn encode_block<W: Word>(strays: [W], plan: Plan, k: Size) -> List<u8> {
  claim block.is_block(result, block.errors_of_block(all_errors(strays, plan), k))

  start = k * block.max_errors
  errors = prediction.errors(strays, plan, start, min(start + block.max_errors, plan.point_count()))
  block.encode(errors)
}

// Returns false unless the blocks hold just that many errors.
pub fn decode_errors<W: Word>(blocks: [[u8]], edit errors: [W]) -> Bool {
  claim every wanted: List<W> {
    if wanted.size == errors.size and are_blocks_of(blocks, wanted) {
      result and identical(errors, wanted[..])
    }
  }

  if blocks.size != block_count(errors.size) { return false }
  var are_valid = List.filled(blocks.size.ceil_div(block.blocks_at_once), false)
  parallel.each_index(are_valid.size, k => {
    invariant every wanted: List<W> {
      if wanted.size == errors.size and are_blocks_of(blocks, wanted) {
        (every j in 0..k { are_valid[j] })
          and every i in 0..min(k * block.blocks_at_once * block.max_errors, errors.size) {
            identical(errors[i], wanted[i])
          }
      }
    }

    some_blocks = blocks.chunk_up_to(k, block.blocks_at_once)
    edit some_errors = errors.chunk_up_to(k, block.blocks_at_once * block.max_errors)
    is_valid = block.decode(some_blocks, edit some_errors)
    prove every wanted: List<W> {
      if wanted.size == (old errors).size and are_blocks_of(blocks, wanted) {
        is_valid and every i in 0..some_errors.size {
          identical(some_errors[i], wanted[k * block.blocks_at_once * block.max_errors + i])
        }
      }
    } by {
      blocks_give_their_errors(blocks, wanted, k, some_blocks, some_errors, is_valid)
    }

    are_valid[k] = is_valid
  })

  not are_valid.has(false)
}

fn block_count(point_count: Size) -> Size { point_count.ceil_div(block.max_errors) }
