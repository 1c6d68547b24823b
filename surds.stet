// Exact numbers built from fractions and square roots of integers.

pub module
