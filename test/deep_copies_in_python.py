#!/usr/bin/env python3
"""Makes one deep copy of all the trials. They share just what they did, but not with the stock."""
from itertools import product
from textwrap import indent

from scenes import check_reports

START = """\
from concurrent.futures import ThreadPoolExecutor
def drain(trial):
  print(trial["north"]["water"])
  trial["north"]["water"] -= 200
def run_all(trials):
  for trial in trials: drain(trial)
class Plan:
  def __init__(self, stock, routes): self.stock, self.routes = stock, routes
  def run(self): drain(self.stock)
routes = ["road", "air"]
"""

# The analysis sees these in different ways: as open data, as a few objects, and as many.
LOADED = """json.loads('{"north": {"water": 900}}')"""
STOCKS = [
    LOADED, '{"north": {"water": 900}}', '{name: {"water": 900} for name in ("north", "south")}',
]
COPIES = ["stock", "dict(stock)", "copy.deepcopy(stock)", "{'north': dict(stock['north'])}"]
TRIALS = ["[COPY for _ in range(3)]", "[COPY, COPY]", "[COPY] * 2"]
BY_POSITION = "copies = copy.deepcopy(trials)\ndrain(copies[0])\ndrain(copies[1])"
RUNS = [
    "run_all(copy.deepcopy(trials))",
    "for trial in copy.deepcopy(trials): drain(trial)",
    "copies = copy.deepcopy(copy.deepcopy(trials))\nrun_all(copies)",
    BY_POSITION,
    "list(map(drain, copy.deepcopy(trials)))",
    "list(ThreadPoolExecutor(1).map(drain, copy.deepcopy(trials)))",
    "for _, trial in copy.deepcopy(list(zip('abc', trials))): drain(trial)",
    "run_all(copy.deepcopy({'trials': trials})['trials'])",
]
OTHERS = [
    "for plan in copy.deepcopy([Plan(COPY, routes) for _ in range(2)]): plan.run()",
    "for _ in range(2): drain(copy.deepcopy([COPY, COPY])[0])\nprint(stock)",
    "for trial in [copy.deepcopy([COPY] * 2) for _ in range(2)]: drain(trial[0])",
    "trials = [COPY]\nfor _ in range(2): trials = copy.deepcopy(trials + trials)\nprint(stock)",
]

# The trials are a global, which is copied in a function.
ELSEWHERE = [
    "def main(): run_all(copy.deepcopy(trials))\nmain()",
    "def main():\n  for trial in copy.deepcopy(trials): drain(trial)\nmain()",
    "def fresh(): return copy.deepcopy(trials)\nrun_all(fresh())",
    "copies = copy.deepcopy(trials)\ndef main(): run_all(copies)\nmain()",
]

made = [f"trials = {trials.replace('COPY', copy)}" for trials, copy in product(TRIALS, COPIES)]
bodies = [f"{trials}\n{run}" for trials, run in product(made, RUNS)]

# The items of a comprehension aren't told apart by their positions, with a copy or without, and
# this one's may share what's in a depot that isn't shown.
bodies.remove("trials = [{'north': dict(stock['north'])} for _ in range(3)]\n" + BY_POSITION)
bodies += [other.replace("COPY", copy) for other, copy in product(OTHERS, COPIES)]
in_functions = [f"{trials}\n{run}" for trials, run in product(made, ELSEWHERE)]
check_reports(
    [f"{START}stock = {stock}\n{body}" for stock, body in product(STOCKS, bodies + in_functions)]
    + [f"{START}def main(stock):\n{indent(body, '  ')}\nmain({LOADED})" for body in bodies])
