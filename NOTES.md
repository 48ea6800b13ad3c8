# Notes

## Open questions
- **How should a caller pass a not-a-number whose bits matter?** Stet's `F64` and `F32` have only one
  NaN, so a sign or a payload is gone before this package sees it. A field can therefore also be
  given as IEEE 754 bit patterns, in `u64` or `u32`, and then every pattern comes back.
- **May a neighbor across a boundary fill a spare place?** SPEC.md only says that the same material
  comes first. We take it that one such neighbor beats any number across the boundary, since
  materials warm at different rates and mixing them spoils the prediction.
- **Do steps have to resist tampering?** We take it that they don't. Whoever can write a step can
  give it a right CRC, or the CRC of another step, and the reader then gets wrong numbers. Stopping
  that needs a keyed hash, which would change the format and slow each step.

## Rules that must always hold
1. Every float comes back bit for bit, including negative zero and not-a-number values.
2. Every value comes back at the point number that I gave it, however my mesh is connected.
3. A point is predicted only from connected points that are decoded before it.
4. A neighbor across a material boundary is never chosen ahead of one in the same material.
5. The same mesh always gives the same plan, so I can read tomorrow what I packed today.
6. A step that's damaged by accident, from another plan, of another field or out of order is refused,
   and never gives wrong numbers. Until I restart my reader, I get my own field's numbered steps one
   after another, with none missed, repeated or swapped, or else a refusal.
7. A call that's refused changes nothing, so I can carry on with the right input.

## Other rules
- A step doesn't hold its plan. The reader plans again, so the planner's choices are part of the
  format, and changing them needs a new signature in src/step.stet.
- Two meshes that give the same plan can read each other's steps.
- A material's number means nothing, except that points with the same number are of one material.
- A mesh may be empty or in several pieces. The first point of each piece is predicted from its own
  last step alone.
- A point's connection to itself is ignored, and one to a point that isn't there is refused.
- A mesh has at most 2^32 - 1 points.
- A lost or damaged step makes those after it unreadable, up to the next key step.
