#!/usr/bin/env python3
"""At any thread count, the built program gives the list that plain greedy selection leads to."""
import reference
import suites

for shape in [*suites.SHAPES, *suites.MODULE_SHAPES]:
    tests = list(suites.make(shape, 3000, 150))
    picks = list(reference.plain_picks(tests))
    assert picks == list(reference.indexed_picks(tests)), "full_size.py's reference is wrong"
    reference.check_program(tests, picks, [1, 2, 3, 4, 16])
