# Reviews

## 2027-01-09, at b792dac
**No bug found.** Three known gaps could hurt a user, and are listed below for the owner.

### What I tried
All of it ran through callers that aren't committed. Most added the package with `stet add`.
- The README's two examples.
- 10,000 random runs of 20 steps, on meshes of 0 to 300,000 points, at every depth, with skipped and
  refused numbers, failed saves and new Packers. The reader planned again from shuffled, reversed and
  repeated connections. It was given steps out of order, cut, changed, padded with zeros and joined
  together. It took just the step that was due, and every value was exact. Forged steps caused no panic.
- 13 shapes of a million points, such as a star, a chain, a clique among loose points, no connections
  and a material for each point. Both widths came back exactly, with noise, NaN payloads, negative zero
  and numbers up to 2^32 - 1. No plan took a second, and F64 steps averaged 22 ms or less to pack or
  unpack. Four shapes also came back at 20 million points, and one at 70 million.
- Some of those again with 1, 3 and 32 threads, and under valgrind, which has no AVX-512. The bytes
  were the same. Sixteen fields that shared one plan and ran at the same time all came back.
- Steps written by the builds from before names, before depths and before given numbers. All still
  read, and today's build writes the same bytes as the last two.

### For the owner to decide
The program does what NOTES.md or README.md says in each case. The mesh is one point, the field is
"temperature", and "10 = 21" is step number 10 with the value 21.

1. **After going back to a checkpoint, a reader can slip into the abandoned run with no warning.** Save
   0 = 20, 10 = 21, 20 = 22, a key step 30 = 23, and 40 = 24, each in its own file. Go back to 10, restart
   a new Packer at 11, and save 20 = 52 over the old file. One reader gives 20, 21, 52, **23, 24**, and
   the last two are from the abandoned run. It does the same if the new run saves 29 in place of 20,
   though step 30 says that it skipped 21 to 29. NOTES.md allows this ("A key step isn't tied to the run
   before it"), but a user could take rule 6 to forbid it. Should such a step be refused, or is it
   enough to delete the later steps when going back?
2. **Restarting at the solver's next number only fails when the run is read.** Save 0, 10 and 20, call
   `restart(30)`, and pack 30, 40 and a key step 50. The Packer accepts them all. A reader refuses each,
   saying that 21 was due, until it's restarted. No value is lost, and README.md warns of it, but it's
   an easy slip now that steps carry the solver's numbers. Is the warning enough?
3. **A run can't carry on from a checkpoint at number 2^32 - 1.** The ticket says to restart at one more
   than the last saved number, which `restart` can't take. After `restart(4294967295)` the reader
   refuses the next step until it's restarted too. Should `restart` take greater numbers?

I also saw these, which the owner settled in an earlier ticket: an `F64` loses a NaN's sign and payload,
steps from before names read under any name, a forged step can take 16 times its size in memory, and
thousands of large regions slow unpacking (1.1 s a step for 8,500 of them in 70 million points).
