#!/usr/bin/env python3
"""Runs jobs by each of a pool's maps and by starmap, and checks that there's a report just when a
run finds its stock drained, with the part and the depth counted from the item.
"""
import re
from itertools import product

from fetching import PRELUDE, check, placed, sees_drained_stock

SCENARIO = """\
import itertools
from itertools import starmap as spread
from multiprocessing.pool import ThreadPool
STOCK = fresh()
def attempt(s):
  print(s)
  s["north"]["water"] -= 200
def second(n, s, m=0): attempt(s)
def rest(n, *more): attempt(more[0])
class Road:
  def attempt(self, s, n): attempt(s)
"""

# Each has a function, its item, and the way from the item to the stock.
WHOLE = [("attempt", "DATA", "")]
SPREAD = [
    ("attempt", "(DATA,)", "[0]"), ("second", "[1, DATA]", "[1]"), ("rest", "(1, DATA)", "[*]"),
    ("second", "(1, DATA, 2)", "[1]"), ("Road().attempt", "(DATA, 1)", "[0]"),
    ("functools.partial(second, 1)", "(DATA, 2)", "[0]"),
]
MAPS = [
    ("list(pool.imap(RUN, JOBS))", WHOLE), ("list(pool.imap_unordered(RUN, JOBS, 1))", WHOLE),
    ("pool.map_async(RUN, JOBS).get()", WHOLE), ("pool.starmap(RUN, JOBS)", SPREAD),
    ("pool.starmap(RUN, JOBS, 1)", SPREAD),
    ("pool.starmap_async(func=RUN, iterable=JOBS).get()", SPREAD),
    ("list(itertools.starmap(RUN, JOBS))", SPREAD), ("list(spread(RUN, JOBS))", SPREAD),
]
DATA = ["STOCK", "STOCK.copy()", "copy.deepcopy(STOCK)", "fresh()"]
JOBS = ["[ITEM for _ in 'ab']", "[ITEM, ITEM]"]


def programs():
    for (call, runs), data, jobs in product(MAPS, DATA, JOBS):
        for run, item, way in runs:
            scene = (f"jobs = {jobs.replace('ITEM', item).replace('DATA', data)}\n"
                     f"with ThreadPool(1) as pool: {call.replace('RUN', run).replace('JOBS', 'jobs')}")
            part = re.escape(f'each item{way}["north"]["water"]')
            pattern = (rf"\S+ \S+ may alter each item, which is used again\n"
                       rf"  changes the entry {part}, if it's called, at .*\n"
                       rf"(  .*\n)+  needs a copy of depth {3 if way else 2}")
            for text in placed(SCENARIO, scene):
                yield PRELUDE + text, sees_drained_stock(PRELUDE + text), pattern


check(list(programs()), is_judged=re.compile(": \\S+ (alters|may alter) each item").search)
