# meshpack

meshpack is a Stet package that compresses a simulation's results without losing a bit. It's for
engineers whose solver saves a value at every point of an irregular mesh, step after step, such as the
temperatures at a million points in a battery. It works out once in which order to visit the points.
At each step it predicts every point from its own past and from up to four neighbors, and stores only
how far off the prediction was.

## Packing steps and reading them back

A *field* is one quantity, such as temperature, and a *step* is its values at one time, with one for
each point. A *plan* holds the order of the points and the neighbors that predict each. Steps don't
hold their plan, so a reader makes its own from the same mesh.

Add the package to a Stet program with `stet add PATH/TO/THIS/FOLDER local/meshpack`. This program
saves three steps in a folder, and then reads them back.

```stet
import io
import local/meshpack { Packer, Plan, Unpacker }

// The mesh has four points. These are their materials, and the pairs that are connected.
const materials: List<u32> = [0, 0, 0, 1]
const connections: List<(u32, u32)> = [(0, 1), (1, 2), (2, 0), (2, 3)]

fn write_steps() {
  plan = Plan.new(materials, connections)
  var packer = Packer<F64>.new(plan, "temperature")
  io.make_folders("steps")
  io.save("steps/0", packer.pack([25.0, 25.5, 26.0, 21.5]))
  io.save("steps/1", packer.pack([25.25, 25.75, 26.25, 21.5]))
  io.save("steps/2", packer.pack([25.5, 26.0, 26.5, F64.nan()]))
}

// This could be in another program, since it needs only the mesh, the field's name and the files.
fn read_steps() {
  plan = Plan.new(materials, connections)
  var unpacker = Unpacker<F64>.new(plan, "temperature")
  for number in 0..3 {
    values = unpacker.unpack(io.read("steps/{number}"))
    Console.print("step {number}: {values}")
  }
}

fn main() {
  write_steps()
  read_steps()
}
```

It prints:

```text
step 0: [25, 25.5, 26, 21.5]
step 1: [25.25, 25.75, 26.25, 21.5]
step 2: [25.5, 26, 26.5, NaN]
```

A reader needs the steps in order, and each one whole. So if you put several in one file, save their
lengths too.

A field holds `F64` or `F32`, or their bit patterns as `u64` or `u32`. **Pass bit patterns if the
floats come from a file or another language.** Stet's own floats have only one NaN, so converting to
one loses a NaN's sign and payload.

**Give each field its own name.** Otherwise a reader can take another field of the same mesh for its own.

## The calls

The calls use these words.

- A *run* is the steps that one Packer packs. Each step has a *number*, and they're counted from 0
  unless you say otherwise. A step's *label* is its number and its field's name.
- A *key step* needs no earlier step's values, so a reader can start there. A Packer's first step is
  one, and a *restart* makes another. A *plain* restart is one that's given no number.
- A step's *look* is how many earlier steps it's predicted from. A key step's look is 0, and no look
  goes back beyond the last key step. A Packer's *depth* is the longest look that it may use.
- Each step ends with a *checksum*, which is a 64-bit hash of its bytes. A step is *tied* if it also
  carries the checksum of the one that it was packed after. A reader that's under way accepts a tied
  step only right after that very step.

| Call | What it does |
|-|-|
| `Plan.new(materials, connections)` | Plans a mesh. Connections may come in any order and repeat, so you can list each element's edges. All fields can share one plan. It refuses a mesh of 2^32 points or more, and a connection to a point that isn't there. |
| `Packer<T>.new(plan, name, depth)` | Makes a writer for one field. The name is any text, and is empty if you leave it out. The depth is from 1 to 8, and is 1 if you leave it out. |
| `packer.pack(values)` | Returns the bytes of the next step. It fails with `WrongValueCount` unless there's one value for each point. |
| `packer.pack_numbered(values, number)` | Does the same, and gives the step your own number, up to 2^32 - 1. The counting goes on from there. |
| `packer.restart()` | Makes the next step a key step, and leaves the counting alone. Call it now and then. |
| `packer.restart(number)` | Makes the next step a key step that has this number, up to 2^32 - 1. Use it to pack again a step that couldn't be saved, or to carry on from a checkpoint with a new Packer. |
| `Unpacker<T>.new(plan, name)` | Makes a reader, which refuses steps of any other name. Names are compared exactly. It learns the depth from each key step. |
| `unpacker.unpack(bytes)` | Returns the values of the next step. A new reader can start at any key step, and after that accepts only the next step, whatever number you gave it. |
| `unpacker.unpack_into(bytes, edit values)` | Does the same into a list that you reuse, which is faster. |
| `unpacker.restart()` | Makes the reader like a new one. Call it to jump, or to get past a lost or damaged step. |
| `is_key_step(bytes)` | Says whether a reader can start at this step. |
| `label_of(bytes)` | Returns a step's `name` and `number`, or none if it has no label. It needs no plan. |
| `look_back_of(bytes)` | Returns the `depth` that a step was packed at, and its look as `steps`. It needs no plan. |

### Why a step is refused

A reader tries these reasons in order. To handle every step that's out of order, catch both of the
last two.

| Reason | What it means |
|-|-|
| `:not_a_step`, `:damaged` | The bytes aren't a step, have been cut or changed, or claim to look back or skip further than a step may. |
| `:wrong_width(packed_width)` | The step holds floats of the other width. |
| `:wrong_mesh` | It's from another plan. |
| `:wrong_field(packed_name)` | It has another name. |
| `:wrong_number(due, packed_number)` | It neither has the number that was due nor skipped ahead from there. `due` is one more than the last number that was read. |
| `:out_of_order` | It had to come right after a step that the reader hasn't just read, or it has no number when the last one had. |

**Only unpack steps from a source that you trust.** A forged one can give wrong numbers, or take 16
times its size in memory. A forged run can also make a reader keep the memory for depth 8.

### Giving steps your own numbers

If your solver saves only every tenth step, the steps can still carry its numbers.

```stet
import local/meshpack { Packer, Plan, Unpacker, label_of }

fn main() {
  plan = Plan.new([0, 0], [(0, 1)])
  var packer = Packer<F64>.new(plan, "temperature", depth: 8)
  var saved = List<List<u8>>()
  saved.push(packer.pack_numbered([25.0, 25.5], 0))
  saved.push(packer.pack_numbered([25.25, 25.75], 10))
  saved.push(packer.pack_numbered([25.5, 26.0], 20))

  // After a checkpoint or a failed save, restart at one more than the last saved step's number.
  packer.restart(21)
  saved.push(packer.pack_numbered([25.75, 26.25], 30))

  // The reader is told nothing about the numbers.
  var unpacker = Unpacker<F64>.new(plan, "temperature")
  for packed in saved {
    values = unpacker.unpack(packed)
    if label_of(packed) is some(label) { Console.print("step {label.number}: {values}") }
  }
}
```

It prints:

```text
step 0: [25, 25.5]
step 10: [25.25, 25.75]
step 20: [25.5, 26]
step 30: [25.75, 26.25]
```

**Restart at 21 there, and not at 30.** A reader can't tell a restart at 30 from the loss of steps 21 to
29, so it would refuse that step until it was restarted too.

A step can have the number that it would have had, or any greater one. For a lower one, `pack_numbered`
fails with `NumberTooSmall`, whose `least` is the least number that would do. A number makes no key step
and changes no look. A step that skips numbers takes 4 more bytes to say how many, so a reader still
notices a lost step. A run that skips none has the bytes that `pack` gives it.

### When two runs meet

If you run a job again, or go back to a checkpoint, a folder can hold the steps of two runs. Nearly
every step is tied, so a reader refuses the step where they meet, however alike the runs are. That
includes the key step after a plain restart, whose tie costs it 8 bytes. Two runs that have had the same
steps so far count as one.

**Two steps aren't tied.** They are a Packer's first, and the first after `restart(number)`, even if a
plain restart came too. A reader accepts those wherever their number fits, so there it can pass from one
run into another with no warning. So when you go back to a checkpoint, it's still safest to delete the
steps that were saved after it.

### Choosing a depth

A look of 1 expects each point to stay level, a look of 2 expects it to follow a line, 3 a parabola, and
so on. The neighbors predict how far it strays from that. Steps are taken as evenly spaced whatever
their numbers, so uneven ones only cost bytes.

For each step that isn't a key step, a Packer tries every look that it may use. It takes the one with
the fewest bytes, or the shortest of those if there are several. So a greater depth never makes a step
larger, and costs only time and memory.

These figures are for the million points and 50 steps of the demo below, on four shared cores. Times are
for one step. Memory is in values a point, of 8 bytes for F64 and 4 for F32, and each level of depth
adds one.

| Depth | F64 bits a value | F64 pack, unpack | F32 bits a value | F32 pack, unpack | Packer's memory | Unpacker's memory |
|-|-|-|-|-|-|-|
| 1 | 35.08 | 2.3 ms, 2.2 ms | 6.09 | 1.2 ms, 1.6 ms | 3 | 2 |
| 2 | 30.33 | 3.1 ms, 3.0 ms | 2.91 | 1.7 ms, 1.9 ms | 4 | 3 |
| 4 | 23.72 | 4.5 ms, 3.6 ms | 2.87 | 2.9 ms, 2.3 ms | 6 | 5 |
| 8 | 15.51 | 7.2 ms, 4.6 ms | 2.87 | 5.1 ms, 2.6 ms | 10 | 9 |

**For smooth runs, use depth 8 for F64 and depth 2 for F32,** as in
`Packer<F64>.new(plan, "temperature", depth: 8)`. An F32's rounding soon hides any more of the curve.
To check on your own run, ask `look_back_of`: if few steps look back as far as the depth, lower it.

**Frequent key steps cost more at a greater depth,** since the looks have to build up again after each.
With a key step every ten steps, the demo's F64 goes from 35.08 bits to 35.53 at depth 1, but from 15.51
to 23.48 at depth 8. Its F32 goes from 2.91 to 3.91 at depth 2.

A depth of 0 or 9 doesn't compile. For a number from input, `Depth.of(number)` returns none unless it's
from 1 to 8, while passing a bad one straight to `Packer.new` panics.

### Steps that earlier versions saved

Steps that begin with "MPK1", "MPK2" or "MPKS" are from earlier versions, and they still read back.
Those versions refuse all of this version's steps, as `:not_a_step`.

**Keep earlier versions' runs apart, since a reader may not notice where two of them meet.** None of
their key steps is tied. Their checksums are CRCs, which two much-alike runs can share at a depth over
1, and a reader can then give values that nobody packed.

Those that begin with "MPK1" have no label, and have depth 1. A reader of any name accepts them, and
takes their key steps in any order, but it needs a restart if its last step had a number. After one of
them, it accepts any numbered key step of its field.

The format of every version is described at the tops of src/step.stet, src/block.stet and
src/huffman.stet.

## Size, speed and memory

### The demo

The demo simulates a battery module warming up, packs 50 steps and checks that each comes back.

    stet build demo/main.stet -o tmp/demo && tmp/demo 100 8

That's a million points, numbered at random, with 6.9 million connections, at depth 8. Without the second
argument the depth is 1.

Doubles shrink less because their low bits are close to noise. Pure noise grows by about 0.03% as F64
and 0.06% as F32, and a step in which nothing changed takes 661 bytes plus its name.

### Speed

The benchmark has a million points in tetrahedra, given as 35 million pairs. A writer packs 500 steps
of an F64 field and an F32 field into temporary files (2.5 GB), and a reader unpacks them all.

    stet build bench/main.stet -o tmp/bench && tmp/bench

These are typical times at depth 1, on four shared cores. They vary with the machine's load.

| Job | F64 | F32 |
|-|-|-|
| To pack a step | 1.9 ms | 1.1 ms |
| To unpack it | 1.9 ms | 1.4 ms |

Planning takes 0.18 s, and the whole run spends 3.6 s in the package. A *region* is a connected part
of the mesh that's all of one material. Unpacking is fastest if there are several large regions, since
those are restored side by side.

### Memory

A plan keeps about 36 bytes a point. "Choosing a depth" gives what a Packer and an Unpacker keep.

Making a plan takes much more for a moment, and how much depends on the number of neighbors. These are
the measured peaks for about a million points, with every pair of each element's points listed. The
input, at 8 bytes a pair and 4 a point, comes on top.

| Mesh | Neighbors a point, on average | Pairs listed | Input | Planning, beyond the input |
|-|-|-|-|-|
| A chain | 2 | 1 million | 0.01 GB | 0.10 GB |
| Tetrahedra | 14 | 35 million | 0.28 GB | 0.12 GB |
| Hexahedra of order 1 | 25 | 27 million | 0.22 GB | 0.25 GB |
| Hexahedra of order 2 | 62 | 44 million | 0.36 GB | 0.68 GB |
| Hexahedra of order 3 | 121 | 72 million | 0.58 GB | 1.5 GB |
| Hexahedra of order 4 | 210 | 121 million | 0.97 GB | 2.6 GB |

**To size a job, allow 120 bytes a point, 14 more for each of a point's neighbors past 16, and 30 MB,**
besides your input. That covered each mesh that was measured, from 9,000 to 8 million points and up to
order 6, numbered in order or at random. Listing each pair both ways took no more. But where points have
over 16 neighbors, allow 8 bytes for each further repeat of a pair: listing the order 2 mesh four times
over took 1.0 GB.

## What's proved

The proofs are about the code that runs. They don't rule out a panic, and they assume that a parallel
loop gives the same result as a plain one.

A run here may have any numbers and any plain restarts. Reading on through a `restart(number)`, or into
a new Packer's steps, is only tested. Checksums have 64 bits, and so does the *fingerprint* by which a
step names its plan, so two steps or two plans can share one by chance or by forgery.

**The round trip** (proved.stet, and `pack`, `pack_numbered` and `unpack_into` in meshpack.stet)
- A new or restarted reader that has the Packer's plan and name can start at any key step of a run, and
  then accepts each later step in its turn.
- Each value comes back bit for bit and at its own point, at every depth, for `F64`, `F32`, `u64` and
  `u32`. So do the values of a step that has no label.
- That covers every stage between the values and the bytes, except building the Huffman code for each
  *block* of up to 8,192 points, which is checked on every call.

**Names and numbers** (proved.stet, and the Packer's calls in meshpack.stet)
- Each step has its Packer's name and the number that you gave it, and `label_of` gives both back.
- A step that you give no number has one more than the last. The counting starts at 0, or at the number
  that a restart set.
- Giving a number makes no key step. Skipping numbers adds four bytes to a step, and has no part in
  choosing its look.
- Whatever bytes a reader is given, it accepts no step whose label has another name.
- After a numbered step, and until it's restarted, a reader accepts only a step that has the next
  number, or says that it skipped ahead from there.
- However a run's steps arrive, a reader misses, repeats and swaps none, from the first that it accepts
  until it's restarted. It refuses any that's out of turn.

**Two runs** (proved.stet, and the Packer's calls in meshpack.stet)
- A Packer ends each step with a hash of its bytes, as its checksum. The next step carries that, unless
  there was a restart at a number between them.
- Whatever numbered step a reader has just accepted, it accepts a tied step only if that one has the
  checksum of the step that the tied one was packed after. That includes a plain restart's key step.

**Depth** (proved.stet, and the Packer's calls in meshpack.stet)
- Each step has its Packer's depth, and `look_back_of` gives back that and its look.
- Of the looks that are allowed, a Packer takes the one with the fewest bytes, or the shortest of those
  if there are several.
- Raising the depth makes no step of a run larger, even against depth 1.
- Whatever bytes a reader is given, no step that it accepts looks back beyond its depth or the last key
  step, or on a step of another depth.

**The plan** (src/plan.stet)
- It visits each point once.
- A point is predicted from up to four of its neighbors that are visited earlier, and from at least one
  if there are any. If one of those is of its own material, none across a boundary is used.
- Packing and unpacking use just the neighbors that the plan picked. Unpacking regions side by side
  gives the same values as going one point at a time (src/prediction.stet).

**Refusals**
- A mesh is refused just when it has too many points, or a connection to a missing point.
- `pack` refuses just the wrong number of values. `pack_numbered` refuses that first, and otherwise
  just a number that's too small, for which it gives the least that would do.
- A step is only accepted if its signature and checksum are right, and it has the reader's width and
  its plan's fingerprint. Unless it's a key step, it also has to carry the last step's checksum.
- A new or restarted Unpacker accepts only a key step, and `is_key_step` gives the right answer for any
  packed step.
- A refused call changes neither the caller's list nor anything that a later call depends on.

### What's checked at run time

A bug in any of these would panic. The tests run them on generated meshes and values.

- Each block's Huffman code is complete, and has all the block's sizes. Building it isn't proved.
- A region's points, after its first, are predicted from inside it. Unpacking side by side needs that.
- Indexes and sums stay in range, where the compiler can't prove that they do. For example, a buffer has
  room left, and a step's number stays below 2^63 - 1.

## What's only tested

- A mesh gives one plan however it's written down, which a reader with its own plan relies on.
- A slow, plain version (src/plain.tests) agrees on which order the plan takes, which four of the fit
  neighbors it picks, the fingerprint that covers both, and the bytes of each block.
- The curve that a look follows is the polynomial through the earlier steps. It's compared with
  Lagrange's formula (src/curves.tests and tests/choosing.tests).
- Saved steps stay readable, and the benchmark's steps have the plan and the blocks that the first
  version gave them.
- The same calls keep giving the same bytes, and one reader reads on through a restart at one more than
  the last saved number (tests/format.tests and tests/numbers.tests).
- Different steps get different checksums, even in much-alike runs. So a reader gives each step's own
  values or refuses it, however runs are mixed (tests/alike.tests, tests/runs.tests and
  tests/reading.tests).
- A refused step is given the right reason. Those for its field and its order are compared with a plain
  model (tests/reading.tests).
- The checksum catches a flipped bit or a missing byte, and a bad block under a good checksum is refused
  or decoded without a panic.
- The built program works on several cores, with a million points. The limit on points is tried only in
  the function that checks it, since a mesh of that size needs hundreds of gigabytes to plan.
- The examples on this page print what's shown (test/readme.sh).

The times and the memory are only measured, by hand.
