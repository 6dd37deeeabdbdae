# convex

A Stet package that splits a simple polygon into convex pieces along its diagonals.
