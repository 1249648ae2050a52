#!/usr/bin/env python3
"""Two hundred thousand tests get exactly the right list, in seconds."""
import reference
import suites

tests = list(suites.make("clustered", 200_000, 50))
longest = reference.check_program(tests, reference.indexed_picks(tests), [1, 2, 4, 7])
assert longest < 20, f"a run took {longest:.1f} seconds"
