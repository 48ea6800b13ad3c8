# Reviews

## 2027-01-09, at b792dac
**No bug found.** Three known gaps could hurt a user, and are listed below for the owner.

### What I tried
All of it ran through callers that aren't committed. Most added the package with `stet add`.
- The README's two examples.
- 10,000 random runs of 20 steps, on meshes of 0 to 300,000 points, at every depth, with skipped and
  refused numbers, failed saves and new Packers. The reader planned again from shuffled, reversed and
  repeated connections. It was given steps out of order, cut, changed, padded with zeros and joined
  together. It took just the step that was due, and every value was exact. Forged steps caused no panic.
- 13 shapes of a million points, such as a star, a chain, a clique among loose points, no connections
  and a material for each point. Both widths came back exactly, with noise, NaN payloads, negative zero
  and numbers up to 2^32 - 1. No plan took a second, and F64 steps averaged 22 ms or less to pack or
  unpack. Four shapes also came back at 20 million points, and one at 70 million.
- Some of those again with 1, 3 and 32 threads, and under valgrind, which has no AVX-512. The bytes
  were the same. Sixteen fields that shared one plan and ran at the same time all came back.
- Steps written by the builds from before names, before depths and before given numbers. All still
  read, and today's build writes the same bytes as the last two.

### For the owner to decide
The program does what NOTES.md or README.md says in each case. The mesh is one point, the field is
"temperature", and "10 = 21" is step number 10 with the value 21.

1. **After going back to a checkpoint, a reader can slip into the abandoned run with no warning.** Save
   0 = 20, 10 = 21, 20 = 22, a key step 30 = 23, and 40 = 24, each in its own file. Go back to 10, restart
   a new Packer at 11, and save 20 = 52 over the old file. One reader gives 20, 21, 52, **23, 24**, and
   the last two are from the abandoned run. It does the same if the new run saves 29 in place of 20,
   though step 30 says that it skipped 21 to 29. NOTES.md allows this ("A key step isn't tied to the run
   before it"), but a user could take rule 6 to forbid it. Should such a step be refused, or is it
   enough to delete the later steps when going back?
2. **Restarting at the solver's next number only fails when the run is read.** Save 0, 10 and 20, call
   `restart(30)`, and pack 30, 40 and a key step 50. The Packer accepts them all. A reader refuses each,
   saying that 21 was due, until it's restarted. No value is lost, and README.md warns of it, but it's
   an easy slip now that steps carry the solver's numbers. Is the warning enough?
3. **A run can't carry on from a checkpoint at number 2^32 - 1.** The ticket says to restart at one more
   than the last saved number, which `restart` can't take. After `restart(4294967295)` the reader
   refuses the next step until it's restarted too. Should `restart` take greater numbers?

I also saw these, which the owner settled in an earlier ticket: an `F64` loses a NaN's sign and payload,
steps from before names read under any name, a forged step can take 16 times its size in memory, and
thousands of large regions slow unpacking (1.1 s a step for 8,500 of them in 70 million points).

## 2027-01-09, at bc550e2
**One bug found.** The three gaps above are still open.

### The bug: a step that follows another run's is accepted, and gives values that nobody packed
**Input.** The mesh has materials 0, 0, 0, 1 and connections 0-1, 1-2, 2-0, 2-3. Two runs each have a
new `Packer<F64>.new(plan, "temperature", depth: 8)`, with no restart. Each step gives every point one
value.

| Step | 0 | 1 | 2 | 3 | 4 |
|-|-|-|-|-|-|
| First run | 20 | 23 | 23 | 24 | 25 |
| Second run | 20 | 22.5 | 25 | | |
| The reader gives | 20 | 22.5 | 25 | **26** | **27** |

One new reader gets the second run's steps 0 to 2, and then the first run's 3 and 4. That's what a
folder holds if a job is run again with another setting, and stops early.

**The right answer.** Step 3 is refused as `:out_of_order`, which README.md gives for a step that "isn't
a key step and doesn't follow the last one". Rule 6 of NOTES.md says that such a step never gives wrong
numbers. It is refused at depth 1, or with 22 in place of 22.5.

**What it did.** It accepted both steps with no warning, and gave 26 and 27, which neither run holds.
This isn't gap 1 above, since neither is a key step, and there the values were at least once saved.

The two runs' steps 2 have different bytes and the same checksum. README.md allows that "by chance or by
forgery", but nothing here is forged, and it happens far too often for a 64-bit chance:
- I packed the 441 runs 20, a, b, with a and b from 20 to 30 in halves. That gave 39 such pairs, at
  depth 2 and at depth 8. Every pair gave a wrong value.
- As F32, the 1,681 runs 300, a, b, with whole a and b from 300 to 340, gave 208 pairs. At depth 2,
  reading 300, 306, 304 and then the last step of 300, 305, 308, 350 gives 346.
- The runs in the table do the same on chains of 1, 1,000 and 8,192 points, but not of 8,193.
- It also happens with the numbers 0, 10, 20 and 30 on a million points, where only the last has those
  values and is connected to nothing. The others were a chain of uneven values that held still.

It takes two runs that are much alike. I found no pair at depth 1, nor among 200,000 runs of random
values, and I never got a wrong value from one run's steps alone.

### What else I tried
All of it ran through callers that aren't committed, and showed nothing wrong.
- The package built into JavaScript, WebAssembly and Python libraries, and with `--dev`. On meshes of 0
  to 238,328 points, at depths 1 to 8, the values came back and the bytes had the native build's
  digests. Python also called it from eight threads, and from eight forked processes.
- Packing in a task that was already canceled, and after others were stopped partway by a CPU limit.
  Twelve million-point demos at once on four cores.
- Every mesh of up to six points and two materials. No two of their 269,392 plans share a fingerprint.
- One run of a million steps at depth 8, with numbers up to 4 billion. Its memory didn't grow.
- A million points in hexahedra of order 2 and 4, given as 44 and 121 million pairs. Planning took 1.2 s
  and 5.1 s. The program peaked at 1.0 GB and 3.4 GB, so the "more" that README.md allows for points
  with over 16 neighbors can be many times its 110 bytes a point.
- README.md's sizes for depths 2, 4 and 8, frequent key steps, noise and an unchanged step, which are
  right. Depths and numbers that are out of range, which don't compile. The demo's smallest and bad
  arguments, the benchmark's smallest, and `stet release`, which passes.
