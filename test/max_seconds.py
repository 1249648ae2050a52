#!/usr/bin/env python3
"""With a limit, two hundred thousand tests get exactly the right list, in seconds."""
import reference
import suites

LIMIT_SECONDS = 5


def is_passed_over(test):
    return test.milliseconds > 1000 * LIMIT_SECONDS and not test.is_required


tests = list(suites.make("mixed", 200_000, 20))
within = [test._replace(checkpoints=[]) if is_passed_over(test) else test for test in tests]
first_picks = list(reference.indexed_picks(within))

# The long tests are picked for what's left, so the picks so far count as required ones do.
rest = list(tests)
for index, _ in first_picks:
    rest[index] = tests[index]._replace(is_required=True)
last_picks = list(reference.indexed_picks(rest))
assert first_picks and last_picks, "the suite should need tests on both sides of the limit"

options = ["--max-seconds", str(LIMIT_SECONDS)]
longest = reference.check_program(tests, first_picks + last_picks, [1, 2, 4, 7], options)
assert longest < 20, f"a run took {longest:.1f} seconds"
