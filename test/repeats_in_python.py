#!/usr/bin/env python3
"""Puts two trials in a container in each way that Python has. They may or may not be one object."""
from itertools import product
from textwrap import indent

from scenes import check_reports

START = """\
def drain(trial):
  print(trial["north"]["water"])
  trial["north"]["water"] -= 200
def run_all(trials):
  for trial in trials: drain(trial)
def run_named(trials):
  for name in trials: drain(trials[name])
def run_each(*trials): run_all(trials)
def run_options(**trials): run_all(trials.values())
def run_pair(pair): drain(pair[0]); drain(pair[1])
def run_groups(groups):
  for group in groups: run_all(group)
def pair_of(first, second): return [first, second]
def listed(trials): return [trial for trial in trials]
def put(trials, trial): trials.append(trial)  # who-changed: meant trials
def both(first, second):
  yield first
  yield second
stock = {"north": {"water": 900}}
other = copy.deepcopy(stock)
given = stock or {}
also = given
either = stock if stock else other
stocks = [copy.deepcopy(stock) for _ in range(3)]
one, two, _ = stocks
"""

# A and B are one object, or each is its own deep copy.
SAME, APART, SAME_ITEM = ("stock", "stock"), ("stock", "other"), ("one", "one")
SPELLED_ALIKE = [SAME, ("given", "given"), SAME_ITEM]
NEW_COPIES = ("copy.deepcopy(stock)", "copy.deepcopy(stock)")
PAIRS = [*SPELLED_ALIKE, ("stock", "given"), APART, ("one", "two"), NEW_COPIES]
LISTS = [
    "trials = [A, B]", "trials = A, B", "trials = [A, stocks[2], B]",
    "trials = []\ntrials.append(A)\ntrials.append(B)", "trials = [A]\ntrials.insert(0, B)",
    "trials = []\ntrials.extend([A, B])", "trials = list((A, B))", "trials = [*[A, B]]",
    "trials = sorted([A, B], key=len)", "trials = [A, B].copy()", "trials = listed([A, B])",
    "trials = [trial for trial in (A, B)]", "trials = pair_of(A, B)", "trials = list(both(A, B))",
    "trials = list({'road': A, 'air': B}.values())",
]
# These have no name to go by, so the code has to show which object each trial is.
JOINED = [
    "trials = [A] + [B]", "trials = [A]\ntrials += [B]", "trials = [*[A], *[B]]",
    "trials = list(itertools.chain([A], [B]))", "trials = []\nput(trials, A)\nput(trials, B)",
]
DICTS = [
    "trials = {'road': A, 'air': B}", "trials = dict(road=A, air=B)",
    "trials = {}\ntrials['road'] = A\ntrials['air'] = B",
    "trials = {}\ntrials.setdefault('road', A)\ntrials.update(air=B)",
    "trials = dict(zip('ab', [A, B]))", "trials = {**{'road': A, 'air': B}}",
    "trials = dict([('road', A), ('air', B)])",
]
ON_LISTS = ["run_all(trials)", "for trial in trials: drain(trial)", "run_each(*trials)"]
ON_DICTS = ["run_named(trials)", "for _, trial in trials.items(): drain(trial)",
            "run_options(**trials)"]
CALLS = [
    "run_each(A, B)", "run_options(road=A, air=B)", "run_pair([A, B])", "run_groups([[A, B]])",
    "list(map(drain, [A, B]))", "trials = [A, B]\nfor n in range(2): drain(trials[n])",
    "trials = [A, B]\nwhile trials: drain(trials.pop())",
    "for _, trial in enumerate([A, B]): drain(trial)",
]
REPEATED = [
    "run_all([A] * 2)", "run_all(list([A] * 2))", "run_all([A for _ in range(2)])",
    "run_all(itertools.repeat(A, 2))", "for trial in itertools.repeat(A, times=2): drain(trial)",
    "run_named(dict(zip('ab', itertools.repeat(A))))",
    "for trial in itertools.repeat(A, 2): drain(copy.deepcopy(trial))",
]

# A trial that's only moved, or has been replaced, is there just once.
MOVES = [
    "trials.append(trials.pop(0))", "trials.remove(stock)\ntrials.append(stock)",
    "trials.clear()\ntrials.extend([stock, other])", "trials = trials[:1] + trials[1:]",
    "trials[0], trials[1] = trials[1], trials[0]", "for n, each in enumerate(trials): trials[n] = each",
    "if stock: stock, other = other, stock\ntrials = [stock, other]",
    "trials = []\nfor each in stocks:\n  if each: trials.append(each)\n  else: trials.insert(0, each)",
    "trials = [stock, stock]\ntrials[1] = other",
    "trials = [stock, stock]\nfor n in range(2): trials[n] = copy.deepcopy(stock)",
    "named = {'a': stock, 'b': stock}\nfor name in named: named[name] = copy.deepcopy(named[name])\n"
    "trials = named.values()",
    "named = {'a': stock, 'b': other}\nnamed['c'] = named.pop('a')\ntrials = named.values()",
]


def filled(bodies, pairs):
    return [body.replace("A", first).replace("B", second)
            for body, (first, second) in product(bodies, pairs)]


def runs(trials, ways):
    return [f"{made}\n{run}" for made, run in product(trials, ways)]


if __name__ == "__main__":
    bodies = (
        filled(runs(LISTS, ON_LISTS) + runs(DICTS, ON_DICTS) + CALLS, PAIRS)
        + filled(runs(JOINED, ON_LISTS), [pair for pair in PAIRS if pair != SAME_ITEM])
        + filled(CALLS, [("given", "also"), ("either", "either")])
        + filled(REPEATED, [*SPELLED_ALIKE, NEW_COPIES])
        + [f"trials = [stock, other]\n{move}\nrun_all(trials)" for move in MOVES])
    in_function = filled(runs(LISTS, ["run_all(trials)"]) + CALLS + REPEATED, [SAME, APART])
    check_reports(
        [START + body for body in bodies]
        + [f"{START}def main(stock, other):\n{indent(body, '  ')}\nmain(stock, other)"
           for body in in_function]
        + [f"{START}{made}\ndef main(): run_all(trials)\nmain()" for made in filled(LISTS, PAIRS)])
