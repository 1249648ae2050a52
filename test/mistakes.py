#!/usr/bin/env python3
"""A large suite with a mistake anywhere in it gets no list, and the first mistake is the one named."""
import io
import itertools
import os
import pathlib
import subprocess

import suites

file = io.StringIO()
suites.write(suites.make("clustered", 6000, 150), file)
lines = file.getvalue().splitlines()

# The input is read in pieces of 2^20 bytes, so these lines are at either end and across a cut.
ends = list(itertools.accumulate(len(line) + 1 for line in lines))
across = next(index for index, end in enumerate(ends) if end > 2 * 2**20)
for index in [1, across, across + 1, len(lines) - 1]:
    line = lines[index]
    mistakes = {
        f"{line} 12x": '"12x" isn\'t a checkpoint',
        f"{line} {2**64}{' 7' * 100}": f'"{2**64}" isn\'t a checkpoint',
        f"test_0 {line.partition(' ')[2]}": '"test_0" is already named on line 1',
        f"# {line}\0": "the comment has a zero byte",
        "#" + "\0" * 2**21: "the comment has a zero byte",
    }

    for wrong, message in mistakes.items():
        text = "\n".join([*lines[:index], wrong, *lines[index + 1:], "later"]).encode()
        pathlib.Path("suite.txt").write_bytes(text)
        for threads, name in itertools.product(["1", "4"], ["suite.txt", "-"]):
            command = [os.environ["PROGRAM"], "--threads", threads, name]
            run = subprocess.run(command, input=text if name == "-" else b"", capture_output=True)
            assert (run.returncode, run.stdout) == (1, b""), run
            assert run.stderr.decode().startswith(f"nightly: line {index + 1}: {message}"), run.stderr
