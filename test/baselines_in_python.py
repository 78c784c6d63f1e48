#!/usr/bin/env python3
"""Drains a trial and reads the baseline within one call, which is given the one as a copy of the
other, directly or by way of wrappers.
"""
from itertools import product

from scenes import check_reports

START = """\
stock = DATA
def attempt(trial): trial["north"]["water"] -= 200
def show(base): print(base["north"]["water"])
"""
DATA = ['{"north": {"water": 900}, "south": {"water": 400}}',
        """json.loads('{"north": {"water": 900}, "south": {"water": 400}}')"""]
TRIALS = ["stock.copy()", "stock", "{name: each for name, each in stock.items()}",
          "copy.deepcopy(stock)", "{name: dict(each) for name, each in stock.items()}"]

# Each has a body, and names for the two.
HOSTS = [
    ("def compare(trial, base):\n    BODY\ncompare(TRIAL, stock)", "trial", "base"),
    ("def compare(trial):\n    BODY\ncompare(TRIAL)", "trial", "stock"),
    ("trial = TRIAL\ndef compare():\n    BODY\ncompare()", "trial", "stock"),
    ("class Plan:\n  def __init__(self, stock): self.base, self.trial = stock, TRIAL\n"
     "  def compare(self):\n    BODY\nPlan(stock).compare()", "self.trial", "self.base"),
    ("def compare(trial):\n    BODY\ndef relay(trial): compare(trial)\nrelay(TRIAL)",
     "trial", "stock"),
    ("class Plan:\n  def __init__(self, stock): self.base, self.trial = stock, TRIAL\n"
     "  def compare(self):\n    BODY\n  def show(self): self.compare()\nPlan(stock).show()",
     "self.trial", "self.base"),
]

# Each defines `wrap`. What's changed first is a log, so the order of the changes matters.
COMPARE = "def compare(trial, base, log):\n    log.append(1)\n    BODY\n"
WRAPPERS = [
    "def wrap(trial, base, log): compare(trial, base, log)",
    "def wrap(trial, base, log): compare(base=dict(base), trial=dict(trial), log=log)",
    "def relay(pair, log): compare(*pair, log)\ndef wrap(one, two, log): relay((one, two), log)",
    "def relay0(*all): compare(*all)\n"
    + "".join(f"def relay{n + 1}(a, b, c): relay{n}(a, b, c)\n" for n in range(20))
    + "def wrap(trial, base, log): relay20(trial, base, log)",
    "def again(trial, base, log, n=0): compare(trial, base, log); n and wrap(0, 0, 0)\n"
    "def wrap(trial, base, log): again(trial, base, log)",
]
HOSTS += [(f"{COMPARE}{each}\nwrap(TRIAL, stock, [])", "trial", "base")
          for each in WRAPPERS]
DRAINS = ["attempt({trial})", 'depot = {trial}["north"]; depot["water"] -= 200',
          'for each in {trial}.values(): each["water"] -= 200']
READS = ["show({base})", 'print({base}["north"]["water"])', "print(len({base}))"]

check_reports([
    START.replace("DATA", data) + host.replace("TRIAL", copy).replace(
        "BODY", "\n    ".join(lines).format(trial=trial, base=base))
    for data, copy, (host, trial, base), drain, read in product(DATA, TRIALS, HOSTS, DRAINS, READS)
    for lines in [(drain, read), (read, drain)]])
