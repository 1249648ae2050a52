#!/usr/bin/env python3
"""With a limit, two hundred thousand tests get exactly the right list, in seconds."""
from decimal import Decimal

import program
import reference
import suites

LIMIT_SECONDS = 5


def picks_within(tests, milliseconds):
    def is_passed_over(test):
        return test.milliseconds > milliseconds and not test.is_required

    within = [test._replace(checkpoints=[]) if is_passed_over(test) else test for test in tests]
    return list(reference.indexed_picks(within))


def least_length(tests):
    """The longest that any checkpoint's shortest test takes. A required test counts as 0."""
    shortest = {}
    for test in tests:
        length = 0 if test.is_required else test.milliseconds
        for checkpoint in test.checkpoints:
            shortest[checkpoint] = min(length, shortest.get(checkpoint, length))
    return max(shortest.values())


tests = list(suites.make("mixed", 200_000, 20))
raised = least_length(tests)

# This one would be the best of the long tests, but it's a millisecond longer than any has to be.
plenty = [checkpoint for test in tests[::9] for checkpoint in test.checkpoints]
tests.append(suites.Test("soak", raised + 1, False, plenty))
first_picks = picks_within(tests, 1000 * LIMIT_SECONDS)

# The long tests are picked for what's left, so the picks so far count as required ones do.
rest = list(tests)
for index, _ in first_picks:
    rest[index] = tests[index]._replace(is_required=True)
last_picks = picks_within(rest, raised)
assert first_picks and last_picks, "the suite should need tests on both sides of the limit"
assert last_picks != list(reference.indexed_picks(rest)), "the raised limit should matter"

options = ["--max-seconds", str(LIMIT_SECONDS)]
longest = reference.check_program(tests, first_picks + last_picks, [1, 2, 4, 7], options)
assert longest < 20, f"a run took {longest:.1f} seconds"

run = program.run(suites.text_of(tests), *options)
rows = [row.split("\t") for row in run.stdout.splitlines()]
over = [row for row in rows if Decimal(row[1]) > LIMIT_SECONDS]
required = sum(row[2] == "required" for row in over)
assert run.stderr.splitlines()[1:] == [
    f"nightly: over --max-seconds: {required:,} required tests and {len(over) - required:,} picks; "
    f"the longest takes {max((row[1] for row in over), key=Decimal)} seconds"
], run.stderr
