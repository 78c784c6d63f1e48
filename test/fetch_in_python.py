#!/usr/bin/env python3
"""Runs scenarios that fetch their own stock in Python, and checks that the call is reported just
when drained stock is really seen again: once, with the right name, line and depth.

Every holder of the stock is tried with every way of draining it, and every order of events.
"""
import itertools
import re

from fetching import (
    DRAINS, HOLDERS, PRELUDE, WHOLE_USERS, check, depth_of, function, placed, sees_drained_stock,
)

SCENES = [
    "print(STOCK_)\nattempt()",
    "attempt()\nprint(STOCK_)",
    "kept = STOCK_\nattempt()\nprint(kept)",
    "for n in range(2):\n  print(STOCK_)\n  attempt()",
    "list(map(lambda n: [print(STOCK_), attempt()], range(2)))",
    "def run(): attempt()\nrun()\nprint(STOCK_)",
    "def run():\n  print(STOCK_)\n  attempt()\nrun()",
    "def run():\n  print(STOCK_)\n  attempt()\nrun()\nrun()",
    "def look(): print(STOCK_['PART']['water'])\nattempt()\nlook()",
    "attempt()\nprint(STOCK_['PART'])",
    "def get(): return STOCK_\nattempt()\nprint(get()['PART'])",
    "def look(): print(STOCK_['PART']['water'])\ndef run(): look()\nattempt()\nrun()",
    "def run():\n  s = STOCK_\n  def look(): print(s['PART'])\n  look()\nattempt()\nrun()",
]
SCENES = list(dict.fromkeys(
    scene.replace("PART", part) for scene in SCENES for part in ["north", "south"]))


def programs():
    for holder, (body, rest), scene in itertools.product(HOLDERS + WHOLE_USERS, DRAINS, SCENES):
        setup, stock, name, route = holder
        pattern = (rf"\S+ attempt alters {re.escape(name)}, which is used again\n"
                   rf"  changes .*# drains\n(.*\n)+  needs .*depth {depth_of(route + rest)}\)?")
        # To copy BASE is to use the depots, but not the outer container that's in the cache.
        is_all_used = holder in WHOLE_USERS and (rest or "dict(BASE)" not in setup)
        for text in placed(f"{setup}\n{function('attempt', body)}", scene):
            text = PRELUDE + text.replace("STOCK_", stock)
            as_run = text.replace("['south']", "['north']") if is_all_used else text
            yield text, sees_drained_stock(as_run), pattern


check(list(programs()))
