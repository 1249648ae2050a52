"""Makes up suites for the scripts. To print one: python3 test/suites.py SHAPE TESTS CHECKPOINTS_EACH"""
import random
import sys
from collections import namedtuple

Test = namedtuple("Test", "name milliseconds is_required checkpoints")


def clustered(rng, universe, size):
    """Runs of neighboring checkpoints, with the low ones much more often reached, as in real code."""
    checkpoints = []
    while len(checkpoints) < size:
        start = int(universe * rng.random() ** 3)
        checkpoints.extend(range(start, start + rng.randint(1, 40)))
    return sorted(set(checkpoints))


def scattered(rng, universe, size):
    """No two checkpoints are likely to share a word, and they come in no order."""
    return rng.choices(range(universe), k=size)


def hashed(rng, universe, size):
    """The numbers are spread over all 64 bits."""
    return [n * 0x9E3779B97F4A7C15 % 2**64 for n in clustered(rng, universe, size)]


# The shape "tied" gives every test the same duration.
SHAPES = {"clustered": clustered, "scattered": scattered, "hashed": hashed, "tied": clustered}


def make(shape, count, checkpoints_each):
    rng = random.Random(shape)
    for index in range(count):
        milliseconds = 1000 if shape == "tied" else int(rng.lognormvariate(9, 1))
        checkpoints = SHAPES[shape](rng, 5 * count, rng.randint(0, 2 * checkpoints_each))
        yield Test(f"test_{index}", milliseconds, rng.random() < 0.001, checkpoints)


def seconds(milliseconds):
    return f"{milliseconds // 1000}.{milliseconds % 1000:03}".rstrip("0").rstrip(".")


def write(tests, file):
    for test in tests:
        fields = [test.name, seconds(test.milliseconds)] + ["required"] * test.is_required
        print(" ".join(fields + list(map(str, test.checkpoints))), file=file)


if __name__ == "__main__":
    write(make(sys.argv[1], int(sys.argv[2]), int(sys.argv[3])), sys.stdout)
