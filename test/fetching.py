"""Parts for scenarios that fetch their own stock, and a check of what's reported about them."""
import re

from harness import batches, conclude, run_command, write_numbered

PRELUDE = """\
import copy, functools, json
from functools import cache, lru_cache
def fresh(): return {"north": {"water": 900}, "south": {"water": 900}}
BASE = fresh()
class Box:
  def __init__(self, stock): self.stock = stock
"""

# Each has some definitions, an expression that fetches the stock, the input that should be named,
# and the way from there to the stock.
HOLDERS = [
    ("STOCK = fresh()", "STOCK", "STOCK", ""),
    ("ALL = [fresh()]", "ALL[0]", "ALL", "[0]"),
    ("box = Box(fresh())", "box.stock", "box", ".stock"),
    ("STOCK = fresh()\ndef load(): return STOCK", "load()", "STOCK", ""),
    ("STOCK = fresh()\ndef load(): return 1, STOCK", "load()[1]", "STOCK", ""),
    ("class Depots:\n  STOCK = fresh()", "Depots.STOCK", "Depots.STOCK", ""),
    ("@cache\ndef load(): return fresh()", "load()", "load()", ""),
    ("@cache\ndef load(): return json.loads(json.dumps(BASE))", "load()", "load()", ""),
    ("@lru_cache(9)\ndef load(day): return [day, fresh()]", "load(1)[1]", "load()", "[1]"),
    ("@cache\ndef read(): return Box(fresh())\ndef load(): return read().stock",
     "load()", "read()", ".stock"),
]

# These loaders take the whole stock as a default, copy it or test it, which counts as using it all.
WHOLE_USERS = [
    ("STOCK = fresh()\ndef load(stock=STOCK): return stock", "load()", "STOCK", ""),
    ("def load(usual=fresh()): return usual", "load()", "usual", ""),
    ("@cache\ndef load(): return dict(BASE)", "load()", "load()", ""),
    ("S = None\ndef load():\n  SHARED S\n  if S is None: S = fresh()\n  return S",
     "load()", "S", ""),
    ("S = {}\ndef load():\n  if not S: S['all'] = fresh()\n  return S['all']",
     "load()", "S", '["all"]'),
]

# Each is a function's body, with a mark on the line that drains, and the way to what it changes.
NORTH = '["north"]'
DRAINS = [
    ('s = STOCK_\ns["north"]["water"] -= 200  # drains', NORTH),
    ('s = STOCK_\ns["north"] = {"water": 0}  # drains', ""),
    ('s = STOCK_["north"]\ns.update(water=0)  # drains', NORTH),
    ('s = STOCK_.copy()\ns["north"]["water"] -= 200  # drains', NORTH),
    ('s = STOCK_.copy()\ns["north"] = {"water": 0}  # drains', ""),
    ('dict(STOCK_)["north"]["water"] -= 200  # drains', NORTH),
    ('s = {k: dict(v) for k, v in STOCK_.items()}\ns["north"]["water"] -= 200  # drains', NORTH),
    ('s = STOCK_\ndef take(): s["north"]["water"] -= 200  # drains\ntake()', NORTH),
    ('s = copy.deepcopy(STOCK_)\ns["north"]["water"] -= 200  # drains', NORTH),
]


def function(name, body):
    return f"def {name}():\n  " + body.replace("\n", "\n  ")


def placed(definitions, scene):
    """The holder may be a global, or a variable of the function that's around all the code."""
    at_top = definitions.replace("SHARED", "global")
    enclosed = definitions.replace("SHARED", "nonlocal")
    return [f"{at_top}\n{scene}", f"{at_top}\n{function('main', scene)}\nmain()",
            function("main", f"{enclosed}\n{scene}") + "\nmain()"]


def sees_drained_stock(text):
    printed = []
    exec(text, {"print": lambda value: printed.append(repr(value))})
    return any(re.search(r"\b(0|700|500)\b", each) for each in printed)


def reports(texts):
    """Returns the paragraphs that are written about each program."""
    names = write_numbered(texts)
    found = run_command(*names).replace("main.", "").split("\n\n")[1:-1]
    return [[each for each in found if each.startswith(f"{name}:")] for name in names]


def mistake(found, is_due, pattern):
    if not is_due:
        return "False alarm" if found else None
    if not found:
        return "Missed"
    return None if len(found) == 1 and re.fullmatch(pattern, found[0]) else "Misreported"


def depth_of(route):
    return 1 + len(re.findall(r"[.[]", route))


def check(cases, is_judged=lambda report: True):
    """Each case has a program's text, whether it's to be reported, and a pattern for the report."""
    shown, mistakes = [], []
    for batch in batches(cases):
        for (text, *expected), found in zip(batch, reports([case[0] for case in batch])):
            found = list(filter(is_judged, found))
            shown.append("\n".join([text.replace(PRELUDE, ""), *found]))
            mistakes.append(mistake(found, *expected))
    conclude(shown, mistakes)
