#!/usr/bin/env python3
"""A large suite that stops in the middle of a line or has no tests gets no list, however it's read."""
import io
import itertools
import os
import pathlib
import subprocess

import suites


def runs(text):
    """Passes the text by name, by a redirect and by a pipe, on one thread and on several."""
    path = pathlib.Path("suite.txt")
    path.write_bytes(text)
    for threads in ["1", "4"]:
        command = [os.environ["PROGRAM"], "--threads", threads]
        yield subprocess.run([*command, path], capture_output=True)
        with path.open("rb") as redirected:
            yield subprocess.run(command, stdin=redirected, capture_output=True)
        yield subprocess.run(command, input=text, capture_output=True)


def expect_refusal(text, message):
    for run in runs(text):
        answer = (run.returncode, run.stdout, run.stderr.decode())
        assert answer == (1, b"", f"nightly: {message}\n"), (len(text), run.returncode, run.stderr)


def expect_cut_short(text):
    line_number = text.count(b"\n") + 1
    message = "the line has no line ending, so the input may have been cut short"
    expect_refusal(text, f"line {line_number}: {message}")


file = io.StringIO()
suites.write(suites.make("clustered", 200_000, 5), file)
whole = file.getvalue().encode()

# The input is read in pieces of 2^20 bytes, and a file that's no larger is read as a pipe is.
near_pieces = [pieces * 2**20 + step for pieces, step in itertools.product([1, 2], [-1, 0, 1])]
for size in [*near_pieces, len(whole) * 6 // 10, len(whole) - 1]:
    expect_cut_short(whole[:size].rstrip(b"\n"))

# The last line may be longer than a piece.
for last_line in [b"last 1" + b" 12345" * 2**19, b"#" * 3 * 2**20, b" " * 3 * 2**20 + b"\r"]:
    expect_cut_short(whole + last_line)

comments = b"# name seconds checkpoints\r\n \n" * 200_000
for text in [b"", b"\xef\xbb\xbf", comments]:
    expect_refusal(text, "the suite has no tests")
expect_cut_short(comments + b"#")
