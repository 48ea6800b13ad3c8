# Notes

## Open questions
- **Should "out of order" be one case of `UnpackError`?** It's two: `:wrong_number` gives both numbers,
  and `:out_of_order` is for the rest. Adding the numbers to `:out_of_order` would stop an existing
  `catch :out_of_order` from compiling. As it is, that compiles, but lets `:wrong_number` pass up.

## Rules that must always hold
1. Every float comes back bit for bit, including negative zero and not-a-number values.
2. Every value comes back at the point number that I gave it, however my mesh is connected.
3. A point is predicted only from connected points that are decoded before it.
4. A neighbor across a material boundary is never chosen ahead of one in the same material.
5. The same mesh always gives the same plan, so I can read tomorrow what I packed today.
6. A step that's damaged by accident, from another plan, of another field or out of order is refused,
   and never gives wrong numbers. Until I restart my reader, I get my own field's numbered steps one
   after another, with none missed, repeated or swapped, or else a refusal.
7. A call that's refused changes nothing, so I can carry on with the right input.
8. Every step that I've already saved still reads back bit for bit.

## Other rules
- A step doesn't hold its plan. The reader plans again, so the planner's choices are part of the
  format, and changing them needs a new signature in src/step.stet.
- Two meshes that give the same plan can read each other's steps.
- A material's number means nothing, except that points with the same number are of one material.
- A mesh may be empty or in several pieces. The first point of each piece is predicted from its own
  last step alone.
- A point's connection to itself is ignored, and one to a point that isn't there is refused.
- A mesh has at most 2^32 - 1 points.
- No neighbor across a boundary is used while one of the same material has been visited, even to fill
  a spare place.
- A lost or damaged step makes those after it unreadable, up to the next key step, and the reader has
  to be restarted to accept that.
- A key step isn't tied to the run before it. Any that has the right name and number is accepted.
- Bad blocks under a good checksum are only found by decoding them, so that damage is reported after
  the other reasons.
