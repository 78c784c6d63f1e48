#!/usr/bin/env python3
"""Decorates a loader or a scenario, with the @ and without it. Python runs both alike."""
from itertools import product

from scenes import check_reports

START = """\
from functools import lru_cache
def drain(trial):
  print(trial["north"]["water"])
  trial["north"]["water"] -= 200
def run_all(trials):
  for trial in trials: drain(trial)
def compare(make):
  for _ in "ab": drain(COPY(make()))
def memoize(function):
  cache = {}
  @functools.wraps(function)
  def wrapper(*args):
    if args not in cache: cache[args] = function(*args)
    return cache[args]
  return wrapper
def once(function):
  result = None
  def wrapper():
    nonlocal result
    if result is None: result = function()
    return result
  return wrapper
def keeping(size): return memoize
class Memoize:
  def __init__(self, function): self.function, self.results = function, {}
  def __call__(self):
    if 0 not in self.results: self.results[0] = self.function()
    return self.results[0]
def remembered(function): return functools.lru_cache(None)(function)
def logged(function):
  def wrapper(*args): return function(*args)
  return wrapper
def isolated(function):
  def wrapper(): return copy.deepcopy(function())
  return wrapper
def with_trial(function):
  def wrapper(): return function(COPY(stock))
  return wrapper
cached = lru_cache(maxsize=None)
stock = {"north": {"water": 900}}
"""

COPIES = ["dict", "copy.deepcopy"]
FRESH, SHARED = 'return {"north": {"water": 900}}', "return dict(stock)"
LOADERS = [([each], FRESH) for each in (
    "memoize", "once", "keeping(1)", "Memoize", "remembered", "functools.cache", "lru_cache",
    "lru_cache(maxsize=1)", "functools.lru_cache()", "cached", "logged")] + [
    (["logged"], SHARED), (["logged", "memoize"], FRESH), (["memoize", "logged"], FRESH),
    (["logged", "functools.cache"], FRESH), (["isolated", "memoize"], FRESH)]
LOADS = [
    "for _ in 'ab': drain(COPY(load()))", "drain(COPY(load()))\nprint(load())", "drain(COPY(load()))",
    "def main():\n  for _ in 'ab': drain(COPY(load()))\nmain()",
    "def main(): drain(COPY(load()))\nmain()\nmain()",
    "def main():\n  trial = COPY(load())\n  print(trial['north']['water'])\n"
    "  trial['north']['water'] -= 200\nmain()\nmain()",
    "run_all([COPY(load()) for _ in 'ab'])", "for trial in [COPY(load()) for _ in 'ab']: drain(trial)",
    "compare(load)", "run_all([COPY(load()), COPY(load())])",
    "trials = [COPY(load()), COPY(load())]\ndef main(): run_all(trials)\nmain()",
]
SCENARIOS = [["with_trial"], ["logged", "with_trial"], ["with_trial", "logged"]]
RUNS = [
    "road()\nroad()", "road()\nprint(stock)", "def main():\n  for _ in 'ab': road()\nmain()",
    "def each(runs):\n  for run in runs: run()\neach([road, road])",
]


def spellings(decorators, name, parameter, body):
    definition = f"def {name}({parameter}): {body}\n"
    return ["".join(f"@{each}\n" for each in decorators) + definition,
            definition + "".join(f"{name} = {each}({name})\n" for each in reversed(decorators))]


bodies = [defined + use for (decorators, body), use in product(LOADERS, LOADS)
          for defined in spellings(decorators, "load", "", body)]
bodies += [defined + run for decorators, run in product(SCENARIOS, RUNS)
           for defined in spellings(decorators, "road", "trial", "drain(trial)")]

# One decorator doesn't mix up the functions that it's given.
bodies += [shallow + deep + "for _ in 'ab': drain(deep())" for shallow, deep in zip(
    spellings(["logged"], "shallow", "", SHARED),
    spellings(["logged"], "deep", "", "return copy.deepcopy(stock)"))]

# An object that's called by name is reported for filling its own cache, whatever the trials share.
# And as with any handwritten cache, what a comprehension gets from one is taken to be different.
check_reports([(START + body).replace("COPY", copy) for body, copy in product(bodies, COPIES)
               if (copy == "dict" or "= Memoize(" not in body)
               and not ("@Memoize" in body and "for _ in 'ab']" in body)])
