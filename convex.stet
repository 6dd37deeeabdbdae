// Splits a simple polygon into convex pieces along its diagonals.

pub module
