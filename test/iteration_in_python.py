#!/usr/bin/env python3
"""Takes the items of a list, or of one of the program's own objects, in each way that Python can."""
from itertools import product

from scenes import check_reports, check_summaries

INDEXED = "def __getitem__(self, at): return self.depots[at]"
FLEETS = [
    "def __iter__(self): return iter(self.depots)",
    "def __iter__(self): yield from self.depots",
    INDEXED,
    "def __iter__(self): return Cursor(self.depots)",
]
CLASSES = """\
class Cursor:
  def __init__(self, depots): self.left = list(depots)
  def __iter__(self): return self
  def __next__(self):
    if not self.left: raise StopIteration
    return self.left.pop()
class Fleet:
  def __init__(self, depots): self.depots = depots
  METHOD
"""
HELPERS = """\
def first(one, *rest): return one
def unpack(pair):
  one, _ = pair
  return one
"""

# Each leaves one of the two items in `item`.
WAYS = [
    "for item in ITEMS: pass", "item, _ = ITEMS", "*_, item = ITEMS",
    "_, *rest = ITEMS; item = rest[0]",
    "item = list(ITEMS)[0]", "item = tuple(ITEMS)[0]", "item = [*ITEMS][0]",
    "item = sorted(ITEMS, key=id)[0]", "item = max(ITEMS, key=id)", "item = next(iter(ITEMS))",
    "for _, item in enumerate(ITEMS): pass", "for _, item in zip('ab', ITEMS): pass",
    "for item in filter(id, ITEMS): pass", "for item in map(lambda each: each, ITEMS): pass",
    "for item in itertools.chain([], ITEMS): pass",
    "for item in itertools.chain.from_iterable([ITEMS]): pass",
    "for item, _ in itertools.combinations(ITEMS, 2): pass",
    "for item, _ in itertools.product(ITEMS, 'a'): pass",
    "some = []; some.extend(ITEMS); item = some[0]", "some = []; some += ITEMS; item = some[0]",
    "some = []; some[:] = ITEMS; item = some[0]", "item = first(*ITEMS)", "item = unpack(ITEMS)",
    "item = dict(enumerate(ITEMS))[0]",
]
pairs = list(product(FLEETS, WAYS)) + [
    (INDEXED, "item = ITEMS[:1][0]"),
    *((f"{INDEXED}\n  def keys(self): return [0]", way) for way in [
        "item = dict(ITEMS)[0]", "item = {**ITEMS}[0]",
        "some = {}; some.update(ITEMS); item = some[0]"]),
    ("async def __aiter__(self): yield self.depots[0]",
     "some = []\n  async def run(): some.extend([each async for each in ITEMS])\n"
     "  for _ in run().__await__(): pass\n  item = some[0]"),
]


def function(method, way, deed):
    way = way.replace("ITEMS", "Fleet(list(stock.values()))")
    return f"{CLASSES.replace('METHOD', method)}{HELPERS}def f(stock):\n  {way}\n  {deed}"


check_summaries([
    function(method, way, deed)
    for method, way in pairs for deed in ['item["water"] -= 200', 'len(item)']])

# Each way also reads a list whose items a call has altered.
check_reports([
    f"{HELPERS}def drain(loads): loads[0] -= 200; loads[1] -= 200\n"
    f"loads = [900, 900]\ndrain(loads)\n{way.replace('ITEMS', 'loads')}\nprint(item)"
    for way in WAYS])
