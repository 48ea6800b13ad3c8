# Notes

## Open questions
None.

## Rules that must always hold
1. Every float comes back bit for bit, including negative zero and not-a-number values. That holds at
   every depth, whatever the earlier steps held, and whichever key step I start from.
2. Every value comes back at the point number that I gave it, however my mesh is connected.
3. A point is predicted only from connected points that are decoded before it.
4. A neighbor across a material boundary is never chosen ahead of one in the same material.
5. The same mesh always gives the same plan, so I can read tomorrow what I packed today.
6. Short of forgery or a 64-bit chance, a reader gives a step's own values or refuses it. It refuses
   one that's damaged, from another plan, of another field or out of order. Until I restart it, I get
   my field's numbered steps with none missed, repeated or swapped, however many numbers I skip.
   However alike my runs are, it passes from one into another only at a Packer's first step, at a
   restart at a number, or where both have the same steps. Runs that earlier versions saved aren't
   always told apart.
7. A call that's refused changes nothing, including the next step's number and what later steps look
   back on, so I can carry on with the right input.
8. Every step that I've already saved still reads back bit for bit.
9. Raising the depth never makes any step of my run larger, even against depth 1.
10. A step that claims to look back further than its depth, or beyond the last key step, is refused as
    damaged, even under a good checksum.
11. The same calls give the same bytes. Each step has the number that I gave it, or else the one that
    was next, and a number that's less than the next is refused. Giving a number makes no key step and
    changes no look. It costs a step 4 bytes if it skips any numbers, and otherwise changes no byte.

## Other rules
- The planner's choices are part of the format, so changing them needs a new signature in
  src/step.stet.
- Two meshes that give the same plan can read each other's steps.
- A material's number means nothing, except that points with the same number are of one material.
- A mesh may be empty or in several pieces. The first point of each piece is predicted from its own
  earlier steps alone.
- A point's connection to itself is ignored.
- A lost or damaged step makes those after it unreadable, up to the next key step.
- A restart at a number unties the next step, even if that's the number that it would have had.
- Once a step has the number 2^32 - 1, only plain counting goes further. A new Packer can't be
  restarted at the number after it.
- A step that claims to have skipped more numbers than there are below its own is refused as damaged.
- The depth only changes at a key step. Any other step with a new depth is refused as damaged, and so
  is one that has no label and a depth over 1.
- Three kinds of damage under a good checksum are reported after the other reasons: bad blocks, a look
  beyond the last key step, and a new depth. Only a reader finds them, so they aren't noticed when I
  just ask a step for its label or its depth.
- The bytes that a Packer compares to choose a look are the whole step's, and all points share one look.
