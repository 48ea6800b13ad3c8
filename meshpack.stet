// Compresses the floats that a simulation saves on an irregular mesh, without losing a bit.

pub module
