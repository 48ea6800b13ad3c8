# meshpack

A lossless compressor for the floats that a simulation saves on an irregular mesh. It plans a
visiting order once from the mesh's connections. At each step it predicts a point's change from up to
four visited neighbors, and stores only the size and low bits of each error.

## Using it

Add the package to a Stet program with `stet add PATH/TO/THIS/FOLDER local/meshpack`.

```stet
import local/meshpack { Packer, Plan, Unpacker }

fn main() {
  // Four points, with a material for each, and the pairs that are connected.
  plan = Plan.new([0, 0, 0, 1], [(0, 1), (1, 2), (2, 0), (2, 3)])

  var packer = Packer<F64>.new(plan)
  first = packer.pack([25.0, 25.5, 26.0, 21.5])
  second = packer.pack([25.25, 25.75, 26.25, F64.nan()])

  // A reader makes its own plan from the same mesh, and unpacks the steps in order.
  var unpacker = Unpacker<F64>.new(plan)
  Console.print("{unpacker.unpack(first)}")
  Console.print("{unpacker.unpack(second)}")
}
```

| Call | What it does |
|-|-|
| `Plan.new(materials, connections)` | Plans a mesh. Connections may come in any order and repeat, so you can list each element's edges. All fields can share one plan. |
| `packer.pack(values)` | Returns the bytes of the next step. Save them with their length. |
| `packer.restart()` | Makes the next step a *key step*, which like the first needs no earlier one. Call it now and then, and if a step couldn't be saved. |
| `unpacker.unpack(bytes)` | Returns the values of the next step, or of any key step. It fails if the step is damaged, out of order or from another plan. |
| `unpacker.unpack_into(bytes, edit values)` | The same, into a list that you reuse, which is faster. |
| `is_key_step(bytes)` | Says whether a reader can start at this step. |

A field holds `F64` or `F32`, or their bit patterns as `u64` or `u32`. **Pass bit patterns if the
floats come from a file or another language:** Stet's own floats have only one NaN, so converting to
one loses a NaN's sign and payload.

The format is described at the tops of src/step.stet, src/block.stet and src/huffman.stet.

## The demo

It simulates a battery module warming up, packs 50 steps and checks that each comes back.

    stet build demo/main.stet -o tmp/demo && tmp/demo 100

That's a million points, numbered at random, with 6.9 million connections. They take 35.1 bits a value
as F64, and 6.1 as F32.

Doubles shrink less because their low bits are close to noise. Pure noise grows by about 0.03%, and a
step in which nothing changed takes 645 bytes.

## Speed

The benchmark has a million points in tetrahedra, given as 35 million pairs. A writer packs 500 steps
of an F64 field and an F32 field into temporary files (2.5 GB), and a reader unpacks them all.

    stet build bench/main.stet -o tmp/bench && tmp/bench

These are typical times on four shared cores. They vary with the machine's load.

| Job | F64 | F32 |
|-|-|-|
| To pack a step | 1.9 ms | 1.1 ms |
| To unpack it | 1.9 ms | 1.4 ms |

Planning takes 0.18 s, and the whole run spends 3.6 s in the package. Unpacking is fastest if the mesh
has several large regions of one material each, since those are restored side by side.

A plan keeps about 36 bytes a point. Making one needs about 110 at its peak, and more where points have
over 16 neighbors. A Packer keeps three values a point, and an Unpacker two.

## What's proved

- No plan predicts a point from itself, or from one that comes later in the visiting order. The
  shorter copy of the predictors that packing mostly reads is only tested, and so is the timetable
  by which regions are unpacked side by side.
- Given a point's neighbors, only visited ones are chosen, some are chosen if there are any, and none
  across a material boundary is chosen if one in the same material has been visited. Finding a
  point's neighbors, with their materials and places in the order, is only tested.
- Every 32-bit or 64-bit pattern can be recovered from its ordered integer, and every error from the
  unsigned number that's coded for it. Splitting that number into a size and low bits is only tested.

## What's only tested

- The round trip of whole steps, bit for bit and in the caller's numbering: on generated meshes and
  values, on zeros, infinities and NaNs, and on the demo's million points.
- That plans, errors and their bits match a slow, plain version (src/plain.tests), that saved steps
  stay readable, and that the benchmark's steps have the bytes that the first version gave them.
- That each point is visited once, and that a mesh gives one plan however it's written down.
- That bad steps are refused, and that a refused call changes nothing.

Indexes and sums that the compiler can't prove safe are checked at run time.
