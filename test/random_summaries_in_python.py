#!/usr/bin/env python3
"""Runs random programs in Python, and checks that the report covers all that they really change.

To try more programs, pass the first seed and the count.
"""
import sys

from harness import run_command, summarized_depth, write_files
from random_code import PRELUDE, Generator, build, load, run
from watching import Snapshot


def deepest_change(before):
    return max((depth for _, depth in before.take_changes()), default=0)


def check(seed):
    """Returns a pair of depths, advised and observed, for each argument of each function."""
    generator = Generator(seed)
    source = PRELUDE + "".join(generator.function() for _ in range(10))
    write_files({"plan.py": source})
    output = run_command("plan.py", timeout=60)

    scope = load(source, generator.random)
    for name, levels, _ in generator.functions:
        observed = [0, 0]
        for _ in range(20):
            arguments = [build(level, scope["Truck"]) for level in levels]
            before = [Snapshot(argument) for argument in arguments]
            run(scope, name, arguments)
            observed = [max(depth, deepest_change(each)) for depth, each in zip(observed, before)]

        for parameter, depth in zip("ab", observed):
            advised = summarized_depth(output, name, parameter)
            assert advised >= depth, f"seed {seed}: {name} changes {parameter} at depth {depth}"
            yield advised, depth
        if observed[0] > 1:
            line = source.split("\n").index(f"def try_{name}(a, b):") + 2
            assert f"\nplan.py:{line}: {name} " in output, f"seed {seed}: try_{name} is missed"


first, count = map(int, sys.argv[1:] or [0, 100])
pairs = [pair for seed in range(first, first + count) for pair in check(seed)]
exact = sum(advised == observed for advised, observed in pairs)
print(f"{len(pairs)} arguments are covered, and {exact} at exactly the depth that was seen")

# A program that always advised a deep copy would pass the rest.
assert exact > 0.75 * len(pairs)
