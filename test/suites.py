"""Makes up suites for the scripts. To print one: python3 test/suites.py SHAPE TESTS CHECKPOINTS_EACH"""
import math
import random
import sys
from collections import namedtuple

Test = namedtuple("Test", "name milliseconds is_required checkpoints")


def clustered(rng, universe, size):
    """Runs of neighboring checkpoints, with the low ones much more often reached, as in real code."""
    checkpoints = []
    while len(checkpoints) < size:
        start = int(universe * rng.random() ** 3)
        checkpoints.extend(range(start, start + rng.randint(1, 40)))
    return sorted(set(checkpoints))


def scattered(rng, universe, size):
    """No two checkpoints are likely to share a word, and they come in no order."""
    return rng.choices(range(universe), k=size)


def hashed(rng, universe, size):
    """The numbers are spread over all 64 bits."""
    return [n * 0x9E3779B97F4A7C15 % 2**64 for n in clustered(rng, universe, size)]


def mixed(rng, universe, size):
    """Most tests are near. One in ten also has a few far checkpoints, anywhere in its line."""
    checkpoints = clustered(rng, universe, size)
    if rng.random() < 0.1:
        for _ in range(3):
            far = rng.choice([10**7, 2**24, 2**40, 2**64 - 200]) + rng.randrange(-200, 200)
            checkpoints.insert(rng.randint(0, len(checkpoints)), far)
    return checkpoints


# The shape "tied" gives every test the same duration.
SHAPES = {
    "clustered": clustered,
    "scattered": scattered,
    "hashed": hashed,
    "mixed": mixed,
    "tied": clustered,
}


# These shapes are made of modules. With 200000 tests and 2000 checkpoints each, they're the load
# that the program is tuned for. The two have the same tests, and differ only within each line.
MODULE_SHAPES = ["modules", "shuffled"]
MODULE_SIZE = 500


def module_tests(count, checkpoints_each, is_shuffled):
    """Nearly every test reaches the start-up checkpoints, and then parts of a few or many modules."""
    rng, order = random.Random("modules"), random.Random("order")
    module_count, most_modules = max(count // 100, 10), max(checkpoints_each // 20, 1)

    # Drawing from a pool is much quicker than deciding on each checkpoint of each test.
    def pool(size, chance):
        return [[n for n in range(size) if rng.random() < chance(n)] for _ in range(count // 10 + 1)]

    start_ups = pool(210, lambda _: 0.97)
    parts = pool(MODULE_SIZE, lambda n: 0.8 * math.exp(-n / 108))
    for index in range(count):
        checkpoints = list(rng.choice(start_ups)) if rng.random() < 0.98 else []
        wanted, modules = min(int((most_modules + 1) ** rng.random()), module_count // 2), {}
        while len(modules) < wanted:
            modules[1 + int((module_count - 1) * rng.random() ** 3)] = rng.choice(parts)
        for module, part in modules.items():
            checkpoints += [module * MODULE_SIZE + n for n in part]
        if is_shuffled:
            order.shuffle(checkpoints)
        milliseconds = int(10_000 * 1080 ** rng.random())
        yield Test(f"test_{index}", milliseconds, rng.random() < 0.002, checkpoints)


def make(shape, count, checkpoints_each):
    if shape in MODULE_SHAPES:
        yield from module_tests(count, checkpoints_each, shape == "shuffled")
        return

    rng = random.Random(shape)
    for index in range(count):
        milliseconds = 1000 if shape == "tied" else int(rng.lognormvariate(9, 1))
        checkpoints = SHAPES[shape](rng, 5 * count, rng.randint(0, 2 * checkpoints_each))
        yield Test(f"test_{index}", milliseconds, rng.random() < 0.001, checkpoints)


def seconds(milliseconds):
    return f"{milliseconds // 1000}.{milliseconds % 1000:03}".rstrip("0").rstrip(".")


def line_of(test):
    fields = [test.name, seconds(test.milliseconds)] + ["required"] * test.is_required
    return " ".join(fields + list(map(str, test.checkpoints))) + "\n"


def text_of(tests):
    return "".join(map(line_of, tests))


if __name__ == "__main__":
    sys.stdout.writelines(map(line_of, make(sys.argv[1], int(sys.argv[2]), int(sys.argv[3]))))
