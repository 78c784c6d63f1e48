#!/usr/bin/env python3
"""Gets trials from each kind of maker, in each way but by calling its name."""
from itertools import product

from scenes import check_reports

START = """\
def drain(trial):
  print(trial["north"]["water"])
  trial["north"]["water"] -= 200
def compare(make):
  for _ in "ab":
    trial = make()
    drain(trial)
def relay(make): compare(make=make)
def compare_named(makers):
  for name in "aa": drain(makers[name]())
def by_hand(make):
  trial = make()
  print(trial["north"]["water"])
  trial["north"]["water"] -= 200
def once(make): drain(make())
def careful(make):
  for _ in "ab":
    trial = make()
    trial["north"] = dict(trial["north"])
    drain(trial)
def build(make): return [make() for _ in "ab"]
def run_all(trials):
  for trial in trials: drain(trial)
def recur(make, count):
  drain(make())
  if count: recur(make, count - 1)
def then(make, show): drain(make()); show()
def runner(make): return lambda: drain(make())
class Study:
  def __init__(self, make): self.make = make
  def run(self): drain(self.make())
def run_study(study): drain(study.make())
class Maker:
  def __init__(self, held): self.held = held
  def __call__(self): return COPY(self.held)
  def make(self): return COPY(self.held)
def make_trial(): return COPY(stock)
def make_deep(): return copy.deepcopy(stock)
def make_from(held): return COPY(held)
def closure(held): return lambda: COPY(held)
def binder(held): return functools.partial(COPY, held)
stock = {"north": {"water": 900}}
"""

COPIES = ["dict", "copy.deepcopy"]
FUNCTIONS = ["make_trial", "(lambda: COPY(stock))"]

# These hold their stock, so to hand them over or to make them gives it to unknown code.
HOLDERS = [
    "functools.partial(COPY, stock)", "functools.partial(make_from, held=stock)", "Maker(stock)",
    "Maker(stock).make", "closure(stock)", "binder(stock)",
]

# One trial drains the next.
RUNS = [
    "compare(MAKER)", "relay(MAKER)", "compare_named({'a': MAKER, 'b': dict})",
    "run_all(build(MAKER))", "make = MAKER\nfor _ in 'ab': drain(make())",
    "make = MAKER\ndef main():\n  for _ in 'ab': drain(make())\nmain()",
    "def main():\n  make = MAKER\n  for _ in 'ab': drain(make())\nmain()",
    "table = {'a': MAKER}\ndef main(name):\n  for _ in 'ab': drain(table[name]())\nmain('a')",
    "table = [MAKER]\ndef main(): compare(table[0])\nmain()",
    "trials = build(MAKER)\ndef main(): run_all(trials)\nmain()",
    "def main(make=MAKER): compare(make)\nmain()",
    "recur(MAKER, 1)", "careful(MAKER)", "once(MAKER)", "by_hand(MAKER)",
]

READS_GLOBAL = "make = MAKER\ndef main():\n  drain(make())\n  print(stock)\nmain()"

# These use the maker or its stock after the call that it's handed to.
LATER = [
    "once(MAKER)\nprint(stock)", "by_hand(MAKER)\nprint(stock)", "by_hand(MAKER)\nby_hand(MAKER)",
    "once(make_deep)\nprint(stock)\nonce(MAKER)", "by_hand(make_deep)\nprint(stock)\nby_hand(MAKER)",
    READS_GLOBAL,
    "Study(MAKER).run()\nprint(stock)", "run_study(Study(MAKER))\nprint(stock)",
    "then(MAKER, lambda: print(stock))", "run = runner(MAKER)\nrun()\nrun()",
]


def scenes(runs, makers, copies):
    return [(START + run.replace("MAKER", maker)).replace("COPY", copy)
            for run, maker, copy in product(runs, makers, copies)]


programs = (scenes(RUNS + LATER, FUNCTIONS, COPIES) + scenes(RUNS, HOLDERS, COPIES)
            + scenes(RUNS, ["stock.copy"], ["dict"])
            + scenes(LATER, HOLDERS + ["stock.copy"], ["dict"]))

# A function isn't told that what a closure has captured is a global too.
[missed] = scenes([READS_GLOBAL], ["closure(stock)"], ["dict"])
programs.remove(missed)

# To keep a list of its trials doesn't make a maker use them.
programs += scenes(["made = []\ndef keep():\n  made.append(trial := MAKER())\n  return trial\n"
                    "compare(keep)"], FUNCTIONS, COPIES)
check_reports(programs)
