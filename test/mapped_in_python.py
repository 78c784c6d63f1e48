#!/usr/bin/env python3
"""Maps a scenario over trials with the builtin and with a pool, and checks that the pool gets the
builtin's report, in doubt, and that there is one just when Python sees drained stock.
"""
import itertools
import re

from fetching import PRELUDE, check, placed, reports, sees_drained_stock

SCENARIO = """\
from concurrent.futures import ThreadPoolExecutor
STOCK = fresh()
pool = ThreadPoolExecutor(1)
def attempt(s, n=0):
  print(s)
  BODY
def second(n, s): attempt(s)
class Road:
  def attempt(self, s): attempt(s)
"""

BODIES = [
    's["north"]["water"] -= 200',
    's["north"] = {"water": 0}',
    's = s.copy(); s["north"]["water"] -= 200',
    's = copy.deepcopy(s); s["north"]["water"] -= 200',
]

TRIALS = [
    "[STOCK.copy() for _ in 'ab']",
    "[STOCK for _ in 'ab']",
    "[copy.deepcopy(STOCK) for _ in 'ab']",
    "[dict(STOCK), dict(STOCK)]",
    "[fresh(), fresh()]",
]

SCENES = [
    "trials = TRIALS\nlist(MAP(attempt, trials))",
    "list(MAP(attempt, TRIALS))",
    "trials = TRIALS\nlist(MAP(attempt, trials))\nprint(trials)",
    "trials = TRIALS\nlist(MAP(attempt, trials, (1, 2)))\nprint(STOCK)",
    "list(MAP(second, (1, 2), TRIALS))",
    "list(MAP(Road().attempt, TRIALS))",
    "list(MAP(lambda s: attempt(s), TRIALS))",
    "trials = TRIALS\nfor _ in 'ab': list(MAP(attempt, trials))",
    "trials = TRIALS\nresults = MAP(lambda s: attempt(s) or s, trials)\nprint(list(results))",
    "trials = TRIALS\nwith ThreadPoolExecutor(1) as own: list(OWN(attempt, trials))",
    "def go(own):\n  trials = TRIALS\n  list(OWN(attempt, trials))\ngo(pool)",
]

is_judged = re.compile(r"\S+ (?!\w+\.map)\S+ (alters|may alter) each item").match


def spelled(text, pool, own):
    return text.replace("MAP", pool).replace("OWN", own)


def in_doubt(report):
    """Returns a pattern for the pool's report, whatever its file is called."""
    report = re.sub(r"(?m)^(  changes .*?) at ", r"\1, if it's called, at ", report)
    pattern = re.escape(report.replace(" alters ", " may alter "))
    return re.sub(r"\d+\\\.py", r"\\S+", pattern).replace("map", r"\w+\.map")


def programs():
    for body, trials, scene in itertools.product(BODIES, TRIALS, SCENES):
        for text in placed(SCENARIO.replace("BODY", body), scene.replace("TRIALS", trials)):
            yield PRELUDE + text


def cases():
    texts = list(programs())
    for text, found in zip(texts, reports([spelled(text, "map", "map") for text in texts])):
        pooled = spelled(text, "pool.map", "own.map")
        yield pooled, sees_drained_stock(pooled), in_doubt("".join(filter(is_judged, found)))


check(list(cases()), is_judged)
