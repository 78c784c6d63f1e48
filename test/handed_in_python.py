#!/usr/bin/env python3
"""Runs scenarios that aren't called by name in Python, and checks that there's a report just when
drained stock is really seen again: once, with the right call, name, line, doubt and depth.

With --all, every way of running a scenario is tried with every holder of the stock, and every way
of draining it. That takes minutes, so otherwise each way gets a fixed sample of those.
"""
import itertools
import random
import re
import sys

from fetching import (
    DRAINS, HOLDERS, PRELUDE, WHOLE_USERS, check, depth_of, function, placed, sees_drained_stock,
)

RUNNERS = """\
import threading
from concurrent.futures import ThreadPoolExecutor
def compare(scenarios): return [run() for run in scenarios]
def repeat(run): run(); run()
def relay(*scenarios): compare(list(scenarios))
def idle(): pass
"""

CALLED = "if it's called"
GUESSED = "if this class's method is the one called"
ROAD = "class Road:\n  def METHOD(self, n=0): attempt()  # runs\n"

# Each has a mark on the call that gets `attempt`, and runs that twice or looks at the stock later.
# The second item has the words for the doubt.
WAYS = [
    ("compare([attempt, attempt])  # runs", CALLED),
    ("compare({idle, attempt})  # runs\nprint(STOCK_)", CALLED),
    ("repeat(run=attempt)  # runs", CALLED),
    ("relay(attempt, idle, attempt)  # runs", CALLED),
    ("def go(run=attempt): run(); run()\ngo()  # runs", CALLED),
    ("def go(plan): repeat(plan['road'].stock)\ngo({'road': Box(attempt)})  # runs", CALLED),
    ("def go(): compare([attempt])  # runs\ngo()\nprint(STOCK_)", CALLED),
    ("def pick(): return [attempt]\ncompare(pick() * 2)  # runs", CALLED),
    ("list(ThreadPoolExecutor(1).map(attempt, (1, 2)))  # runs", CALLED),
    ("list(ThreadPoolExecutor(1).map(repeat, [attempt]))  # runs", CALLED),
    ("threading.Thread(target=attempt).run()  # runs\nprint(STOCK_)", CALLED),
    ("def go(run): functools.partial(run, 1)()\ngo(attempt)  # runs\nprint(STOCK_)", CALLED),

    ("T = {'road': attempt, 'air': idle}\ndef go(name): T[name]()  # runs\ngo('road'); go('road')",
     CALLED),
    ("T = [('road', attempt)] * 2\ndef go():\n  for name, run in T: run()  # runs\ngo()", CALLED),
    ("T = [attempt]\ndef go(): compare(T * 2)  # runs\ngo()", CALLED),
    ("T = attempt\ndef go(): T()  # runs\ngo()\nT = idle\nprint(STOCK_)", CALLED),
    ("T = []\ndef add(run): T.append(run)\ndef go(): T[0](); print(STOCK_)  # runs\n"
     "add(attempt)\ngo()", CALLED),
    ("T = []\ndef add(run): T.append(run)\n@add\ndef road(): attempt()  # runs\ncompare(T * 2)",
     CALLED),
    ("def wrap(run):\n  def go(): run()  # runs\n  return go\nrepeat(wrap(attempt))", CALLED),

    (f"{ROAD}def go(roads): [each.METHOD() for each in roads]\ngo([Road(), Road()])", GUESSED),
    (f"{ROAD}def go(road): road.METHOD()\ngo(Road())\nprint(STOCK_)", GUESSED),
    (f"{ROAD}def go(kind): kind().METHOD()\ngo(Road)\ngo(Road)", GUESSED),

    (f"{ROAD}compare([Road().METHOD, Road().METHOD])", CALLED),
    (f"{ROAD}road = Road()\ndef go(): list(ThreadPoolExecutor(1).map(road.METHOD, 'ab'))\ngo()",
     CALLED),
    (f"{ROAD}T = [Road().METHOD] * 2\ndef go(): [run() for run in T]\ngo()", CALLED),
    (f"{ROAD}for run in [Road().METHOD, Road().METHOD]: run()", CALLED),
    (f"{ROAD}def go(road): repeat(road.METHOD)\ngo(Road())", GUESSED),
    (f"{ROAD.replace('METHOD', '__call__')}repeat(Road())", CALLED),
    (f"{ROAD.replace('METHOD', '__init__')}repeat(Road)", CALLED),

    # These never run it, or only once.
    ("T = {'road': attempt}\ndef go(): T['road']()\ngo()", None),
    ("T = {'road': attempt, 'air': idle}\ndef go(): T['air']()\ngo()\nprint(STOCK_)", None),
    ("T = {name: attempt for name in 'ab'}\ndef go(): threading.Thread(args=list(T))\n"
     "go()\nprint(STOCK_)", None),
    ("print([len([attempt]), attempt.__name__])\nprint(STOCK_)", None),
    ("def keep(kept, run): kept.append(Box(run))\nkeep([], attempt)\nprint(STOCK_)", None),
    ("def go(plan): plan['air']()\ngo({'air': idle, 'road': attempt})\nprint(STOCK_)", None),
]


def combinations():
    scenarios = list(itertools.product(HOLDERS + WHOLE_USERS, DRAINS, [False, True]))
    for seed, way in enumerate(WAYS):
        for each in scenarios if "--all" in sys.argv else random.Random(seed).sample(scenarios, 40):
            yield way, *each


def programs():
    names = (f"run{n}" for n in itertools.count())  # A guess at a method goes across the files.
    for (way, doubt), (setup, stock, name, route), (body, rest), has_helper in combinations():
        callee, scene = "draw" if has_helper else "attempt", way
        scenario = function(callee, f"print(STOCK_)\n{body}")
        if has_helper:
            scenario += "\ndef attempt(): draw()  # runs"
            scene = way.replace("  # runs", "")
        scenario = scenario.replace("def attempt()", "def attempt(n=0)")
        ending = ", depending on the types" if doubt == GUESSED else ""
        for text in placed(f"{setup}\n{scenario}", scene):
            text = PRELUDE + RUNNERS + text.replace("STOCK_", stock).replace("METHOD", next(names))
            line = text.partition("# runs")[0].count("\n") + 1
            pattern = (rf"\S+:{line}: {callee} may alter {re.escape(name)}, which is used again\n"
                       rf"  changes .*, {doubt}, at .*# drains\n"
                       rf"(.*\n)+  needs .*depth {depth_of(route + rest)}\)?{ending}")
            yield text, sees_drained_stock(text), pattern


# Unknown code that gets a closure may also do anything to what it has captured. That's a report on
# the argument, which advice_in_python.py checks.
check(list(programs()), is_judged=lambda report: "doesn't protect" not in report)
