#!/usr/bin/env python3
"""Makes the advised copies, runs random functions on them, and checks that the originals are safe.

The inputs share parts, with themselves and with each other, and the functions catch them in
closures. It follows both each function's summary and the report on a call of it. To try more
programs, pass the first seed and the count.
"""
import collections
import sys

from harness import reports_in, run_command, summarized_depth, write_files
from random_code import CLOSING_PRELUDE, PRELUDE, Generator, build_shared, load, run
from watching import Snapshot, copy_to_depth

tally = collections.Counter()


def harms(scope, name, arguments, depths, others=()):
    """Whether a call on copies of these depths changes the arguments or the caller's other data."""
    before = Snapshot([arguments, others])
    run(scope, name, [copy_to_depth(each, depth) for each, depth in zip(arguments, depths)])
    return bool(before.take_changes())


def follow(kind, scope, name, arguments, depths, others=()):
    tally[kind] += 1
    assert not harms(scope, name, arguments, depths, others), f"the {kind} on {name} is unsafe"
    tally[kind, "needed"] += harms(scope, name, arguments, [0, 0], others)


def check(seed):
    generator = Generator(seed, has_closures=True)
    source = PRELUDE + CLOSING_PRELUDE + "".join(generator.function() for _ in range(6))
    source += "".join(generator.caller(name, levels) for name, levels, _ in generator.functions)
    write_files({"plan.py": source})
    output = run_command("plan.py")
    advised = {(each.site, each.input): max(each.depths) for each in reports_in(output)}

    chance, lines = generator.random, source.split("\n")
    for name, levels, _ in generator.functions:
        line = lines.index(f"  {name}(p, q)")
        reported = [advised.get((f"plan.py:{line + 1}", each), 0) for each in "pq"]
        summarized = [summarized_depth(output, name, each) for each in "ab"]
        scope = load(source.replace(lines[line], "  trial([p, q], [v0, v1, v2, v3])"), chance)
        scope["print"] = lambda *_: None
        scope["trial"] = lambda given, rest: follow("report", scope, name, given, reported, rest)
        for _ in range(20):
            run(scope, f"call_{name}", [])
            made = [[], [], [], []]
            arguments = [build_shared(level, scope["Truck"], chance, made) for level in levels]
            follow("summary", scope, name, arguments, summarized)


first, count = map(int, sys.argv[1:] or [0, 100])
for seed in range(first, first + count):
    try:
        check(seed)
    except AssertionError as error:
        sys.exit(f"seed {seed}: {error}")

for kind in ["summary", "report"]:
    print(f"The {kind} was followed {tally[kind]} times, and {tally[kind, 'needed']} needed a copy")

    # Functions that never got to change anything would pass the rest.
    assert tally[kind, "needed"] > 0.2 * tally["summary"]
