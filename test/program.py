"""Runs the built program, $PROGRAM. Every script in Python starts it through `run`."""
import os
import subprocess
import tempfile
import time
from collections import namedtuple

Run = namedtuple("Run", "exit_code stdout stderr seconds")


def run(text, *options, way="name", cores=None, keeps_output=True):
    """Gives the program a suite's text, which it reads differently from a file and from a pipe.

    `way` is "name" for FILE, "redirect" for < FILE, "pipe" for a pipe with no FILE, or "dash" for a
    pipe with -. `cores` allows more threads than this machine may have cores.
    """
    environment = {**os.environ, **({"STET_CORES": str(cores)} if cores else {})}
    with tempfile.NamedTemporaryFile(dir=".") as file:
        file.write(text.encode())
        file.seek(0)
        operands, source = {
            "name": ([file.name], {"stdin": subprocess.DEVNULL}),
            "redirect": ([], {"stdin": file}),
            "pipe": ([], {"input": text.encode()}),
            "dash": (["-"], {"input": text.encode()}),
        }[way]

        start = time.monotonic()
        done = subprocess.run(
            [os.environ["PROGRAM"], *map(str, options), *operands],
            stdout=subprocess.PIPE if keeps_output else subprocess.DEVNULL,
            stderr=subprocess.PIPE,
            env=environment,
            **source,
        )
        seconds = time.monotonic() - start
    return Run(done.returncode, (done.stdout or b"").decode(), done.stderr.decode(), seconds)
