#!/usr/bin/env python3
"""Two hundred thousand tests get exactly the right timetable, in seconds, at any thread count."""
import heapq

import program
import suites


def printed_lines(text, *options, keeps_output=True):
    """Returns the lines of standard output and of standard error."""
    run = program.run(text, *options, keeps_output=keeps_output)
    assert run.exit_code == 0, run.stderr
    assert run.seconds < 30, f"{options} took too long"
    return run.stdout.splitlines(), run.stderr.splitlines()


def place(free, tests, length):
    """Returns the machine, the start and the test, for each test that fits."""
    slots = []
    for test in tests:
        start, machine = free[0]
        if start + test.milliseconds <= length:
            heapq.heapreplace(free, (start + test.milliseconds, machine))
            slots.append((machine, start, test))
    return slots


def plan_nights(listed, machines, length):
    def longest_first(tests):
        return sorted(tests, key=lambda test: -test.milliseconds)

    waiting = [test for test in listed if not test.is_required]
    while True:
        free = [(0, machine + 1) for machine in range(machines)]
        required = place(free, longest_first(test for test in listed if test.is_required), length)
        picks = place(list(free), longest_first(waiting), length)
        if len(picks) == len(waiting):
            yield required + picks
            return
        picks = place(free, waiting, length)
        yield required + picks
        placed = {test.name for _, _, test in picks}
        waiting = [test for test in waiting if test.name not in placed]
        if not waiting:
            return


def check(tests, capacities):
    """Other scripts check the list, so this one starts from it."""
    text = suites.text_of(tests)
    list_rows, summary = printed_lines(text)
    row_of = {row.partition("\t")[0]: row for row in list_rows}
    by_name = {test.name: test for test in tests}
    for machines, seconds in capacities:
        rows, lines = [], list(summary)
        unreached = {checkpoint for test in tests for checkpoint in test.checkpoints}
        nights = plan_nights([by_name[name] for name in row_of], machines, 1000 * seconds)
        for night, slots in enumerate(nights, 1):
            for machine, start, test in sorted(slots, key=lambda slot: slot[0]):
                rows.append(f"{night}\t{machine}\t{suites.seconds(start)}\t{row_of[test.name]}")
            end = max(start + test.milliseconds for _, start, test in slots)
            reached = {checkpoint for _, _, test in slots for checkpoint in test.checkpoints}
            unreached -= reached
            lines.append(
                f"nightly: night {night}: {len(slots):,} tests, ends at {suites.seconds(end)} seconds, "
                f"reaches {len(reached):,} checkpoints, {len(unreached):,} still unreached"
            )
        assert not unreached
        for threads in [1, 4]:
            options = ["--machines", machines, "--night", seconds, "--threads", threads]
            printed = printed_lines(text, *options)
            assert printed == (rows, lines), f"{machines} machines and {threads} threads"


check(list(suites.make("mixed", 200_000, 20)), [(1, 28_800), (16, 1_500), (1_000_000, 28_800)])

# Here every test stays.
check(
    [suites.Test(f"t{n}", 1000 + n * 7919 % 60_000, n % 10 == 0, [n]) for n in range(200_000)],
    [(16, 100_000), (30_000, 100)],
)

# This is the longest timetable: 365 nights, each with one pick and all the required tests.
tests = [suites.Test(f"t{n}", 1_000_000 if n < 365 else 1, n >= 365, [n]) for n in range(200_000)]
_, lines = printed_lines(suites.text_of(tests), "--night", 1200, keeps_output=False)
assert lines[365:] == [
    "nightly: night 365: 199,636 tests, ends at 1199.635 seconds, "
    "reaches 199,636 checkpoints, 0 still unreached"
], lines[365:]
