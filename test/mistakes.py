#!/usr/bin/env python3
"""A large suite with a mistake anywhere in it gets no list, and the first mistake is the one named."""
import itertools

import program
import suites

lines = suites.text_of(suites.make("clustered", 6000, 150)).splitlines()

# The input is read in pieces of 2^20 bytes, so these lines are at either end and across a cut.
ends = list(itertools.accumulate(len(line) + 1 for line in lines))
across = next(index for index, end in enumerate(ends) if end > 2 * 2**20)
for index in [1, across, across + 1, len(lines) - 1]:
    line = lines[index]
    mistakes = {
        f"{line} 12x": '"12x" isn\'t a checkpoint',
        f"{line} {2**64}{' 7' * 100}": f'"{2**64}" isn\'t a checkpoint',
        f"test_0 {line.partition(' ')[2]}": '"test_0" is already named on line 1',
        f"# {line}\0": "the comment has a zero byte",
        "#" + "\0" * 2**21: "the comment has a zero byte",
    }

    for wrong, message in mistakes.items():
        text = "\n".join([*lines[:index], wrong, *lines[index + 1:], "later"])
        for threads, way in itertools.product([1, 4], ["name", "dash"]):
            run = program.run(text, "--threads", threads, way=way)
            assert (run.exit_code, run.stdout) == (1, ""), run
            assert run.stderr.startswith(f"nightly: line {index + 1}: {message}"), run.stderr
