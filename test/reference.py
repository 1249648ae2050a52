"""Works out the expected list with sets, counts and fractions, and compares the program's with it."""
import heapq
import itertools
from collections import Counter, defaultdict
from fractions import Fraction

import program
import suites


def rank(tests, index, gain):
    """The lowest rank is picked. It's seconds per checkpoint, so a duration may be 0."""
    return Fraction(tests[index].milliseconds, gain), index


def reached_by_required(tests):
    return {checkpoint for test in tests if test.is_required for checkpoint in test.checkpoints}


def plain_picks(tests):
    """Plain sequential greedy selection, which looks at every test for each pick."""
    reached = reached_by_required(tests)
    new = [set(test.checkpoints) - reached for test in tests]
    while any(new):
        _, best = min(rank(tests, index, len(each)) for index, each in enumerate(new) if each)
        added = set(new[best])
        yield best, len(added)
        for each in new:
            each -= added


def indexed_picks(tests):
    """The same picks for a suite too large for that. An index keeps every test's gain up to date."""
    reached = reached_by_required(tests)
    reachers, gains = defaultdict(list), []
    for index, test in enumerate(tests):
        new = set(test.checkpoints) - reached
        gains.append(len(new))
        for checkpoint in new:
            reachers[checkpoint].append(index)

    def entry(index):
        ratio, _ = rank(tests, index, gains[index])
        # Rounding never swaps two ratios, so the float only saves most of the slow comparisons.
        return float(ratio), ratio, index, gains[index]

    queue = sorted(entry(index) for index, gain in enumerate(gains) if gain)
    while queue:
        _, _, best, gain = heapq.heappop(queue)
        if gain == gains[best]:
            yield best, gain
            for checkpoint in tests[best].checkpoints:
                for index in reachers.pop(checkpoint, []):
                    gains[index] -= 1
        elif gains[best]:
            heapq.heappush(queue, entry(best))


def expected_list(tests, picks):
    picks = [(number, tests[index], gain) for number, (index, gain) in enumerate(picks, 1)]
    required = [test for test in tests if test.is_required]
    counts = Counter()
    for test in required + [test for _, test, _ in picks]:
        counts.update(set(test.checkpoints))

    removed = set()
    for number, test, _ in sorted(picks, key=lambda pick: (-pick[1].milliseconds, -pick[0])):
        if all(counts[checkpoint] > 1 for checkpoint in test.checkpoints):
            counts.subtract(set(test.checkpoints))
            removed.add(number)
    assert all(counts[checkpoint] > 0 for test in tests for checkpoint in test.checkpoints)

    rows = [(test, "required") for test in required]
    for number, test, gain in picks:
        if number not in removed:
            own = {checkpoint for checkpoint in test.checkpoints if counts[checkpoint] == 1}
            reason = f"pick {number} added {gain}; only it reaches checkpoint {min(own)}"
            rows.append((test, reason + (f" and {len(own) - 1} more" if len(own) > 1 else "")))
    return [f"{test.name}\t{suites.seconds(test.milliseconds)}\t{reason}" for test, reason in rows]


def check_program(tests, picks, thread_counts, options=()):
    """Returns the longest time that a run took, in seconds."""
    text, expected, longest = suites.text_of(tests), expected_list(tests, picks), 0
    for count, way in itertools.product(thread_counts, ["name", "dash"]):
        run = program.run(text, *options, "--threads", count, way=way, cores=max(thread_counts))
        assert run.exit_code == 0, run.stderr
        longest = max(longest, run.seconds)
        lines = run.stdout.splitlines()
        for line, wanted in zip(lines, expected):
            assert line == wanted, f"with {count} threads, got {line!r} and not {wanted!r}"
        assert len(lines) == len(expected), f"with {count} threads, got {len(lines)} lines"
    return longest
