#!/usr/bin/env python3
"""A large suite that stops in the middle of a line or has no tests gets no list, however it's read."""
import itertools

import program
import suites


def expect_refusal(text, message):
    for threads, way in itertools.product([1, 4], ["name", "redirect", "pipe"]):
        run = program.run(text, "--threads", threads, way=way)
        answer = (run.exit_code, run.stdout, run.stderr)
        assert answer == (1, "", f"nightly: {message}\n"), (len(text), run.exit_code, run.stderr)


def expect_cut_short(text):
    line_number = text.count("\n") + 1
    message = "the line has no line ending, so the input may have been cut short"
    expect_refusal(text, f"line {line_number}: {message}")


whole = suites.text_of(suites.make("clustered", 200_000, 5))

# The input is read in pieces of 2^20 bytes, and a file that's no larger is read as a pipe is.
near_pieces = [pieces * 2**20 + step for pieces, step in itertools.product([1, 2], [-1, 0, 1])]
for size in [*near_pieces, len(whole) * 6 // 10, len(whole) - 1]:
    expect_cut_short(whole[:size].rstrip("\n"))

# The last line may be longer than a piece.
for last_line in ["last 1" + " 12345" * 2**19, "#" * 3 * 2**20, " " * 3 * 2**20 + "\r"]:
    expect_cut_short(whole + last_line)

comments = "# name seconds checkpoints\r\n \n" * 200_000
for text in ["", "\ufeff", comments]:
    expect_refusal(text, "the suite has no tests")
expect_cut_short(comments + "#")
