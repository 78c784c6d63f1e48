#!/usr/bin/env python3
"""Binds stock to scenarios in Python, and checks that there's a report just when one run really
drains it for the next: once, with the right call, name, line and depth. It also makes the copy that
the report asks for, and checks that then no run starts short.
"""
import itertools
import re
import sys
import types

from fetching import PRELUDE, check, placed, sees_drained_stock

# This is unknown code to the command.
sys.modules["optimizers"] = types.SimpleNamespace(
    minimize=lambda function, args=(), kwargs={}: [
        function([], *args if isinstance(args, (tuple, list)) else [args], **kwargs) for _ in "ab"],
    repeat=lambda target, args: [target(*args) for _ in "ab"])

RUNNERS = """\
from functools import partial
from concurrent.futures import ThreadPoolExecutor
from optimizers import minimize, repeat
"""

SCENARIO = """\
def draw(s): s["north"]["water"] -= 200  # drains in a helper
def attempt(PARAMETERS):
  print(s)
  route.append(1)
  BODY
"""

# Each has the scenario's parameters, and a scene with a mark on the call that binds. `route` is
# always changed, and is new in each run. A third item is the input's name, if that isn't DATA.
WAYS = [
    ("s, route", "run = partial(attempt, DATA)  # binds\nfor n in 'ab': run([])"),
    ("route, s", "list(map(functools.partial(attempt, s=DATA), [[], []]))  # binds"),
    ("n, s, /, route", "run = partial(attempt, [], DATA)  # binds\n"
     "list(ThreadPoolExecutor(1).map(run, [[], []]))"),
    ("route, *, s, n=0", "run = partial(attempt, n=[], s=DATA)  # binds\nrun([]); run([])"),
    ("route, s=fresh()", "run = partial(attempt, s=DATA)  # binds\nrun([]); run([])"),
    ("s, route", "def make(): return partial(attempt, DATA)  # binds\n"
     "run = make()\nrun([]); run([])"),
    ("s, route", "T = {'road': attempt}\ndef make(name): return partial(T[name], DATA)  # binds\n"
     "run = make('road')\nrun([]); run([])"),

    ("n, s, route", "first = partial(attempt, [])\nrun = partial(first, DATA)  # binds\n"
     "run([]); run([])"),

    ("route, s", "minimize(attempt, args=(DATA,))  # binds"),
    ("n, route, s", "minimize(partial(attempt, []), args=(DATA,))  # binds"),
    ("route, s, n", "R = partial(attempt, n=1)\ndef go(): minimize(R, args=(DATA,))  # binds\ngo()"),
    ("route, n, s", "minimize(args=[[], DATA], function=attempt)  # binds"),
    ("route, s, n, m=0, *, k=0", "minimize(attempt, args=(DATA, 1))  # binds"),
    ("route, s, *rest", "minimize(attempt, args=(DATA,))  # binds"),
    ("s, *, route=[]", "repeat(target=attempt, args=(DATA,))  # binds"),
    ("route, s, n", "extra = (DATA, 1)\nminimize(attempt, args=extra)  # binds", "extra[0]"),
    ("route, n, s", "extra = [1, DATA]\nminimize(attempt, args=extra)  # binds", "extra[1]"),
    ("route, s", "X = (DATA,)\ndef go(): minimize(attempt, args=X)  # binds\ngo()", "X[0]"),

    ("route, s", "minimize(attempt, kwargs={'s': DATA})  # binds"),
    ("route, *, n, s=None", "minimize(attempt, kwargs=dict(n=[], s=DATA))  # binds"),
    ("route, n, s", "minimize(attempt, args=([],), kwargs={'s': DATA})  # binds"),
    ("route, s, n", "minimize(attempt, args=(DATA,), kwargs={'n': 1})  # binds"),
    ("route, s, n", "more = dict(n=1)\nminimize(attempt, args=(DATA,), kwargs=more)  # binds"),
    ("route, s, n", "more = {'s': DATA}\nmore['n'] = 1\nminimize(attempt, kwargs=more)  # binds",
     'more["s"]'),
    ("route, s", "minimize(attempt, args=(DATA))  # binds"),
    ("route, s", "def tune(data: dict): minimize(attempt, args=(data))  # binds\ntune(DATA)", "data"),

    ("route, s", "def tune(run, data): minimize(run, args=(data,))  # binds\ntune(attempt, DATA)",
     "data"),
    ("s, route", "def bind(run): return partial(run, DATA)  # binds\ndef relay(run): return bind(run)\n"
     "run = relay(attempt)\nrun([]); run([])"),
    ("route, s", "def tune(box): minimize(box.stock, args=(DATA,))  # binds\ntune(Box(attempt))"),
]

DATA = ["STOCK", "STOCK.copy()", "copy.deepcopy(STOCK)", "fresh()", "Box(STOCK).stock"]

# Each has the depth of copy that it needs.
DRAINS = [
    ('s["north"]["water"] -= 200  # drains', 2),
    ('s["north"] = {"water": 0}  # drains', 1),
    ("draw(s)", 2),
    ("s = fresh(); draw(s)", 0),
]

# By their depths, as README.md shows them.
COPIES = ["s", "dict(s)", "{name: dict(each) for name, each in s.items()}", "copy.deepcopy(s)"]


def texts(parameters, scene, data, drain, depth):
    scenario = SCENARIO.replace("PARAMETERS", parameters)
    scenario = scenario.replace("BODY", f"s = {COPIES[depth]}; {drain}")
    return [PRELUDE + RUNNERS + text
            for text in placed(f"STOCK = fresh()\n{scenario}", scene.replace("DATA", data))]


def programs():
    for entry, data, (drain, needed) in itertools.product(WAYS, DATA, DRAINS):
        *way, name = (*entry, data)[:3]
        assert not any(map(sees_drained_stock, texts(*way, data, drain, needed)))
        cause = "# drains" if "# drains" in drain else "# drains in a helper"
        for depth in range(len(COPIES)):
            for text in texts(*way, data, drain, depth):
                line = text.partition("# binds")[0].count("\n") + 1
                pattern = (
                    rf"\S+:{line}: attempt may alter {re.escape(name)}, which is used again\n"
                    rf"  changes .*, if it's called, at .*{cause}\n"
                    rf"  used again at \S+:{line}: .*\n"
                    rf"(  the shallow copy at .*\n)?"
                    rf"  every run gets the same data, so the copy must be made inside attempt\n"
                    rf"  needs .*depth {needed}\)?")
                yield text, sees_drained_stock(text), pattern


# Other scripts check the reports on defaults, and on what goes to unknown code.
check(list(programs()), is_judged=re.compile(": attempt may alter (?!its default)").search)
