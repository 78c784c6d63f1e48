#!/usr/bin/env python3
"""Runs scenarios that fetch their own stock in Python, and checks that the call is reported just
when drained stock is really seen again: once, with the right name, line and depth.

Every holder of the stock is tried with every way of draining it, and every order of events.
"""
import itertools
import os
import re
import subprocess
import sys

PRELUDE = """\
import copy, functools, json
from functools import cache, lru_cache
def fresh(): return {"north": {"water": 900}, "south": {"water": 900}}
BASE = fresh()
class Box:
  def __init__(self, stock): self.stock = stock
"""

# Each has some definitions, an expression that fetches the stock, the input that should be named,
# and the way from there to the stock.
HOLDERS = [
    ("STOCK = fresh()", "STOCK", "STOCK", ""),
    ("ALL = [fresh()]", "ALL[0]", "ALL", "[0]"),
    ("box = Box(fresh())", "box.stock", "box", ".stock"),
    ("STOCK = fresh()\ndef load(): return STOCK", "load()", "STOCK", ""),
    ("STOCK = fresh()\ndef load(): return 1, STOCK", "load()[1]", "STOCK", ""),
    ("class Depots:\n  STOCK = fresh()", "Depots.STOCK", "Depots.STOCK", ""),
    ("@cache\ndef load(): return fresh()", "load()", "load()", ""),
    ("@cache\ndef load(): return json.loads(json.dumps(BASE))", "load()", "load()", ""),
    ("@lru_cache(9)\ndef load(day): return [day, fresh()]", "load(1)[1]", "load()", "[1]"),
    ("@cache\ndef read(): return Box(fresh())\ndef load(): return read().stock",
     "load()", "read()", ".stock"),
]

# These loaders take the whole stock as a default, copy it or test it, which counts as using it all.
WHOLE_USERS = [
    ("STOCK = fresh()\ndef load(stock=STOCK): return stock", "load()", "STOCK", ""),
    ("def load(usual=fresh()): return usual", "load()", "usual", ""),
    ("@cache\ndef load(): return dict(BASE)", "load()", "load()", ""),
    ("S = None\ndef load():\n  SHARED S\n  if S is None: S = fresh()\n  return S",
     "load()", "S", ""),
    ("S = {}\ndef load():\n  if not S: S['all'] = fresh()\n  return S['all']",
     "load()", "S", '["all"]'),
]

# Each is a function's body, with a mark on the line that drains, and the way to what it changes.
NORTH = '["north"]'
DRAINS = [
    ('s = STOCK_\ns["north"]["water"] -= 200  # drains', NORTH),
    ('s = STOCK_\ns["north"] = {"water": 0}  # drains', ""),
    ('s = STOCK_["north"]\ns.update(water=0)  # drains', NORTH),
    ('s = STOCK_.copy()\ns["north"]["water"] -= 200  # drains', NORTH),
    ('s = STOCK_.copy()\ns["north"] = {"water": 0}  # drains', ""),
    ('dict(STOCK_)["north"]["water"] -= 200  # drains', NORTH),
    ('s = {k: dict(v) for k, v in STOCK_.items()}\ns["north"]["water"] -= 200  # drains', NORTH),
    ('s = STOCK_\ndef take(): s["north"]["water"] -= 200  # drains\ntake()', NORTH),
    ('s = copy.deepcopy(STOCK_)\ns["north"]["water"] -= 200  # drains', NORTH),
]

SCENES = [
    "print(STOCK_)\nattempt()",
    "attempt()\nprint(STOCK_)",
    "kept = STOCK_\nattempt()\nprint(kept)",
    "for n in range(2):\n  print(STOCK_)\n  attempt()",
    "list(map(lambda n: [print(STOCK_), attempt()], range(2)))",
    "def run(): attempt()\nrun()\nprint(STOCK_)",
    "def run():\n  print(STOCK_)\n  attempt()\nrun()",
    "def run():\n  print(STOCK_)\n  attempt()\nrun()\nrun()",
    "def look(): print(STOCK_['PART']['water'])\nattempt()\nlook()",
    "attempt()\nprint(STOCK_['PART'])",
    "def get(): return STOCK_\nattempt()\nprint(get()['PART'])",
    "def look(): print(STOCK_['PART']['water'])\ndef run(): look()\nattempt()\nrun()",
    "def run():\n  s = STOCK_\n  def look(): print(s['PART'])\n  look()\nattempt()\nrun()",
]
SCENES = list(dict.fromkeys(
    scene.replace("PART", part) for scene in SCENES for part in ["north", "south"]))


def function(name, body):
    return f"def {name}():\n  " + body.replace("\n", "\n  ")


def placed(definitions, scene):
    """The holder may be a global, or a variable of the function that's around all the code."""
    at_top = definitions.replace("SHARED", "global")
    enclosed = definitions.replace("SHARED", "nonlocal")
    return [f"{at_top}\n{scene}", f"{at_top}\n{function('main', scene)}\nmain()",
            function("main", f"{enclosed}\n{scene}") + "\nmain()"]


def programs():
    """Gives each program's text, whether it's to be reported, and with which input and depth."""
    for holder, (body, rest), scene in itertools.product(HOLDERS + WHOLE_USERS, DRAINS, SCENES):
        setup, stock, name, route = holder
        depth = 1 + len(re.findall(r"[.[]", route + rest))
        # To copy BASE is to use the depots, but not the outer container that's in the cache.
        is_all_used = holder in WHOLE_USERS and (rest or "dict(BASE)" not in setup)
        for text in placed(f"{setup}\n{function('attempt', body)}", scene):
            text = PRELUDE + text.replace("STOCK_", stock)
            as_run = text.replace("['south']", "['north']") if is_all_used else text
            yield text, sees_drained_stock(as_run), name, depth


def sees_drained_stock(text):
    printed = []
    exec(text, {"print": lambda value: printed.append(repr(value))})
    return any(re.search(r"\b(0|700|500)\b", each) for each in printed)


def reports(texts):
    """Returns the paragraphs that are written about each program."""
    names = [f"{position}.py" for position in range(len(texts))]
    for name, text in zip(names, texts):
        with open(name, "w") as file:
            file.write(text)
    run = subprocess.run([os.environ["PROGRAM"], *names], capture_output=True, text=True,
                         timeout=120)
    assert run.returncode in (0, 1) and not run.stderr, run.stderr
    found = run.stdout.replace("main.", "").split("\n\n")[1:-1]
    return [[each for each in found if each.startswith(f"{name}:")] for name in names]


def mistake(found, is_due, name, depth):
    if not is_due:
        return "False alarm" if found else None
    if not found:
        return "Missed"
    pattern = (rf"\S+ attempt alters {re.escape(name)}, which is used again\n"
               rf"  changes .*# drains\n(.*\n)+  needs .*depth {depth}\)?")
    return None if len(found) == 1 and re.fullmatch(pattern, found[0]) else "Misreported"


cases, wrong = list(programs()), {"Missed": [], "False alarm": [], "Misreported": []}
for start in range(0, len(cases), 200):
    batch = cases[start:start + 200]
    for (text, *expected), found in zip(batch, reports([case[0] for case in batch])):
        if title := mistake(found, *expected):
            wrong[title].append("\n".join([text.replace(PRELUDE, ""), *found]))

for title, texts in wrong.items():
    for text in texts[:3]:
        print(f"{title}:\n{text}\n")
print(f"Of {len(cases)} programs:", {title: len(texts) for title, texts in wrong.items()})
sys.exit(any(wrong.values()))
