#!/usr/bin/env python3
"""Runs a scenario on each of some trials that were made ahead, which may or may not share depots."""
from itertools import product
from textwrap import indent

from scenes import check_reports

# The analysis sees these in different ways: as open data, as three objects, and as many.
LOADED = """json.loads('[{"water": 900}, {"water": 400}, {"water": 100}]')"""
BUILT = '[{"water": litres} for litres in (900, 400, 100)]'
DEPOTS = [LOADED, '[{"water": 900}, {"water": 400}, {"water": 100}]', BUILT]

# Each makes one trial from `depots`.
COPIES = [
    "list(depots)", "depots[:]", "depots.copy()", "copy.copy(depots)", "[*depots]", "depots + []",
    "tuple(depots)", "sorted(depots, key=len)", "[each for each in depots]",
    "[each for each in depots if each is not depots[n]]", "list(filter(None, depots))",
    "{i: each for i, each in enumerate(depots)}", "dict(enumerate(depots))", "appended(depots)",
    "extended(depots)", "[dict(each) for each in depots]", "copy.deepcopy(depots)",
    "[{'water': 900} for _ in depots]",
]
TRIALS = [
    "trials = [COPY for n in range(3)]",
    "n = 2\ntrials = [COPY, COPY]",
    "trials = []\nfor n in range(3): trials.append(COPY)",
    "def make(depots, n): return COPY\ntrials = [make(depots, n) for n in range(3)]",
]
RUNS = ["for trial in trials: drain(trial[0])", "run_all(trials)"]

# These give each round one depot, which another round may or may not get too.
ROUNDS = [
    "for depot, _ in itertools.product(depots, 'ab'): drain(depot)",
    "for _, depot in list(itertools.product('ab', depots)): drain(depot)",
    "for n, _ in itertools.product(range(3), 'ab'): drain(depots[n])",
    "for depot, _ in itertools.combinations(depots, 2): drain(depot)",
    "for pair in itertools.permutations(depots): drain(pair[0])",
    "for depot, _ in zip(depots, 'abc'): drain(depot)",
    "for n, _ in enumerate('abc'): drain(depots[n])",
]

# Where the depots are written out, these get a false alarm, since any trial may hold any of them.
WRAPPED = [
    "for trial in [[each] for each in depots]: drain(trial[0])",
    "for plan in [{'depot': each} for each in depots]: drain(plan['depot'])",
]

HELPERS = """\
def drain(depot):
  print(depot["water"])
  depot["water"] -= 200
def run_all(trials):
  for trial in trials: drain(trial[0])
def appended(depots):
  trial = []
  for each in depots: trial.append(each)
  return trial
def extended(depots):
  trial = []
  trial.extend(depots)
  return trial
"""

# Depots that are sorted into groups aren't shared.
GROUPED = """\
groups = collections.defaultdict(list)
for each in depots: groups[each["water"]].append(each)
for trial in groups.values(): drain(trial[0])"""

bodies = ROUNDS + [
    f"{trials.replace('COPY', copy)}\n{run}" for copy, trials, run in product(COPIES, TRIALS, RUNS)]
check_reports(
    [f"{HELPERS}depots = {depots}\n{body}" for depots, body in product(DEPOTS, bodies)]
    + [f"{HELPERS}depots = {depots}\n{body}" for depots, body in product([LOADED, BUILT], WRAPPED)]
    + [f"{HELPERS}def main(depots):\n{indent(body, '  ')}\nmain({LOADED})"
       for body in bodies + WRAPPED + [GROUPED]])
