# Notes

## Open questions
None.

## Rules that must always hold
1. Every float comes back bit for bit, including negative zero and not-a-number values. That holds at
   every depth, whatever the earlier steps held, and whichever key step I start from.
2. Every value comes back at the point number that I gave it, however my mesh is connected.
3. A point is predicted only from connected points that are decoded before it.
4. A neighbor across a material boundary is never chosen ahead of one in the same material.
5. The same mesh always gives the same plan, so I can read tomorrow what I packed today.
6. A step that's damaged by accident, from another plan, of another field or out of order is refused,
   and never gives wrong numbers. Until I restart my reader, I get my own field's numbered steps one
   after another, with none missed, repeated or swapped, or else a refusal. That holds however many
   numbers I skip. Rules 14 and 15 say how far it holds when two runs' steps are mixed.
7. A call that's refused changes nothing, including the next step's number and what later steps look
   back on, so I can carry on with the right input.
8. Every step that I've already saved still reads back bit for bit.
9. Raising the depth never makes any step of my run larger, except by up to 4 bytes against depth 1.
10. A step that claims to look back further than its depth, or beyond the last key step, is refused as
    damaged, even under a good checksum.
11. Each step has the number that I gave it, or else the one that was next. A number that's less than
    the next is refused.
12. The same calls give the same bytes, and giving a step the number that it would have had changes none.
13. Giving a number makes no key step, changes no look, and costs a step at most 16 bytes.
14. Short of forgery or a 64-bit chance, a reader gives a step's own values or refuses it, however my
    runs' steps are mixed and however alike they are. Earlier versions' steps don't gain this.
15. Until I restart my reader, it passes from one run into another only at a Packer's first step, at a
    restart at a number, or where both runs have the same steps. Earlier versions' steps don't gain this.

## Other rules
- A step doesn't hold its plan. The reader plans again, so the planner's choices are part of the
  format, and changing them needs a new signature in src/step.stet.
- Two meshes that give the same plan can read each other's steps.
- A material's number means nothing, except that points with the same number are of one material.
- A mesh may be empty or in several pieces. The first point of each piece is predicted from its own
  earlier steps alone.
- A point's connection to itself is ignored, and one to a point that isn't there is refused.
- A mesh has at most 2^32 - 1 points.
- No neighbor across a boundary is used while one of the same material has been visited, even to fill
  a spare place.
- A lost or damaged step makes those after it unreadable, up to the next key step, and the reader has
  to be restarted to accept that.
- A key step that isn't tied to the step before is accepted if it has the right name and the number
  that's due, or skipped ahead from exactly that number.
- A restart at a number unties the next step, even if that's the number that it would have had.
- Once a step has the number 2^32 - 1, only plain counting goes further. A new Packer can't be
  restarted at the number after it.
- A step that claims to have skipped more numbers than there are below its own is refused as damaged.
- Bad blocks under a good checksum are only found by decoding them, so that damage is reported after
  the other reasons.
- The depth only changes at a key step. Any other step with a new depth is refused as damaged, and so
  is one that has no label and a depth over 1.
- Only a reader knows where the last key step was. So a look beyond it, or a new depth, is reported
  after the other reasons too, and isn't noticed when I just ask a step for its depth.
- The bytes that a Packer compares to choose a look are the whole step's, and all points share one look.
