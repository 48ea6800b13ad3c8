# meshpack

A lossless float compressor for simulation results on irregular meshes. SPEC.md describes it.
