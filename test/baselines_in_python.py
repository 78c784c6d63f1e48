#!/usr/bin/env python3
"""Drains a trial and reads the baseline within one call, whose caller made the one from the other."""
from itertools import product

from scenes import check_reports

START = """\
stock = DATA
def attempt(trial): trial["north"]["water"] -= 200
def show(base): print(base["north"]["water"])
"""
DATA = ['{"north": {"water": 900}, "south": {"water": 400}}',
        """json.loads('{"north": {"water": 900}, "south": {"water": 400}}')"""]
TRIALS = ["stock.copy()", "stock", "{name: each for name, each in stock.items()}",
          "copy.deepcopy(stock)", "{name: dict(each) for name, each in stock.items()}"]

# Each has a body, and names for the two.
HOSTS = [
    ("def compare(trial, base):\n    BODY\ncompare(TRIAL, stock)", "trial", "base"),
    ("def compare(trial):\n    BODY\ncompare(TRIAL)", "trial", "stock"),
    ("trial = TRIAL\ndef compare():\n    BODY\ncompare()", "trial", "stock"),
    ("class Plan:\n  def __init__(self, stock): self.base, self.trial = stock, TRIAL\n"
     "  def compare(self):\n    BODY\nPlan(stock).compare()", "self.trial", "self.base"),
]
DRAINS = ["attempt({trial})", 'depot = {trial}["north"]; depot["water"] -= 200',
          'for each in {trial}.values(): each["water"] -= 200']
READS = ["show({base})", 'print({base}["north"]["water"])', "print(len({base}))"]

check_reports([
    START.replace("DATA", data) + host.replace("TRIAL", copy).replace(
        "BODY", "\n    ".join(lines).format(trial=trial, base=base))
    for data, copy, (host, trial, base), drain, read in product(DATA, TRIALS, HOSTS, DRAINS, READS)
    for lines in [(drain, read), (read, drain)]])
