#!/usr/bin/env python3
"""Threads tell each other what required tests reach as they read, and their timing can't show."""
import reference
import suites

# Each file is large enough to be read in several pieces, and every piece has required tests.
rising, shuffled = (list(suites.make(shape, 10_000, 300)) for shape in suites.MODULE_SHAPES)
picks = list(reference.indexed_picks(rising))
for tests in rising, shuffled:
    reference.check_program(tests, picks, [1, 2, 3, 4, 4, 4, 16])

# Only a near test's checkpoints are ever left out, and here required tests are of both kinds.
mixed = suites.make("mixed", 10_000, 150)
mixed = [test._replace(is_required=index % 97 == 0) for index, test in enumerate(mixed)]
reference.check_program(mixed, reference.indexed_picks(mixed), [1, 2, 4, 4, 16])
