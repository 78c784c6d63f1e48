#!/usr/bin/env python3
"""Gives a helper some trials, which it takes one at a time in each way that Python has."""
from itertools import product

from scenes import check_reports

START = """\
STOCK = {"north": {"water": 900}, "south": {"water": 400}}
def drain(trial):
  print(trial["north"]["water"])
  trial["north"]["water"] -= 200
def relay(trials): run_all(trials)
def run_all(trials):
  BODY
"""
COPIES = ["STOCK", "STOCK.copy()", "copy.deepcopy(STOCK)"]

EITHER = [
    "for n in range(len(trials)): drain(trials[n])",
    "for n in range(3):\n    trial = trials[n]\n    print(trial['north']['water'])\n"
    "    trial['north']['water'] -= 200",
    "n = 0\n  for each in range(3): len(trials[each])\n  drain(trials[n])",
]
LISTS = EITHER + [
    "for trial in trials: drain(trial)", "for _, trial in enumerate(trials): drain(trial)",
    "list(map(drain, trials))", "for _ in 'abc': drain(trials.pop())",
]
DICTS = EITHER + [
    "for trial in trials.values(): drain(trial)", "for _, trial in trials.items(): drain(trial)",
    "[drain(trials[name]) for name in trials]", "list(map(drain, trials.values()))",
]
MADE = [
    ("[COPY for _ in range(3)]", LISTS),
    ("[COPY] * 3", LISTS),
    ("[None] * 3\nfor n in range(3): trials[n] = COPY", LISTS),
    ("{n: COPY for n in range(3)}", DICTS),
    ("dict.fromkeys(range(3), COPY)", DICTS),
    ("{0: COPY, 1: copy.deepcopy(STOCK), 2: copy.deepcopy(STOCK)}", DICTS),
]

check_reports([
    START.replace("BODY", body) + f"trials = {made.replace('COPY', copy)}\n{helper}(trials)"
    for (made, bodies), copy, helper in product(MADE, COPIES, ["run_all", "relay"])
    for body in bodies])
