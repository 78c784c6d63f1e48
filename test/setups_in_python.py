#!/usr/bin/env python3
"""Makes trials in one place and runs them in another: a function, or a file that imports them."""
import os
import re
from concurrent.futures import ThreadPoolExecutor
from itertools import product
from pathlib import Path
from textwrap import indent

from harness import conclude, reports_in, run_command
from scenes import IMPORTS, printed_by

HELPERS = """\
from multiprocessing.dummy import Pool
PRICES = {"fuel": 2}
def drain(trial):
  print(trial["north"]["water"])
  trial["north"]["water"] -= 200
def run_all(trials):
  for trial in trials: drain(trial)
"""

# The analysis sees these in different ways: as written-out objects, as open data, and as many.
STOCKS = [
    'STOCK = {"north": {"water": 900}, "south": {"water": 400}}\n',
    """STOCK = json.loads('{"north": {"water": 900}, "south": {"water": 400}}')\n""",
    'STOCK = {name: {"water": 900} for name in ("north", "south")}\n',
]
COPIES = ["STOCK", "STOCK.copy()", "{name: each for name, each in STOCK.items()}",
          "copy.deepcopy(STOCK)", "{name: dict(each) for name, each in STOCK.items()}"]

MANY = "TRIALS = [COPY for _ in range(3)]\n"
SCENES = [
    (MANY, "for trial in TRIALS: drain(trial)"),
    (MANY, "run_all(TRIALS)"),
    (MANY, "drain(TRIALS[0])\ndrain(TRIALS[1])"),
    (MANY, "Pool(1).map(drain, TRIALS, 1)"),
    (MANY, "def get(): return TRIALS\nfor trial in get(): drain(trial)"),
    (MANY, "def each():\n  for trial in TRIALS:\n    print(trial['north']['water'])\n"
     "    trial['north']['water'] -= 200\neach()"),
    ("TRIALS = [{'stock': COPY, 'prices': PRICES} for _ in range(3)]\n",
     "drain(TRIALS[0]['stock'])\ndrain(TRIALS[1]['stock'])"),
    ("WET, DRY = [COPY for _ in range(2)]\n", "drain(WET)\ndrain(DRY)"),
    ("TRIAL = COPY\n", "drain(TRIAL)\nprint(STOCK['north'])"),
    ("TRIAL = COPY\n", "drain(TRIAL)\nprint(len(STOCK))"),
    ("TRIAL = STOCK.copy()\nTRIAL = COPY\n",
     "def attempt(): drain(TRIAL)\ndef show(): print(STOCK)\nattempt()\nshow()"),
]


def names_in(code):
    return ", ".join(sorted(set(re.findall(r"\b[A-Z]{3,}\b", code))))


def in_main(code):
    return f"def main():\n{indent(code, '  ')}\n"


def layouts(stock, trials, run):
    """Yields the files of each project. The helpers are in every file."""
    names = names_in(run)
    qualified = re.sub(r"\b([A-Z]{3,})\b", r"depots.\1", run)
    yield {"plan": f"{stock}{trials}{in_main(run)}main()"}
    yield {"plan": f"{stock}{trials}{in_main(run)}"}
    yield {"plan": f"{stock}{trials}{in_main(run)}main()\ndel {names}"}
    yield {"plan": in_main(f"{stock}{trials}def inner():\n{indent(run, '  ')}\ninner()")}
    for plan in [f"from depots import {names}\n{run}",
                 f"from depots import *\n{in_main(run)}",
                 f"import depots\n{in_main(qualified)}",
                 in_main(f"from depots import {names}\n{run}")]:
        yield {"depots": stock + trials, "plan": plan}
    yield {"plan": f"from trials import {names}\n{in_main(run)}",
           "trials": f"from depots import STOCK\n{trials}", "depots": stock}


def output_for(number, files):
    os.mkdir(str(number))
    for name, source in files.items():
        Path(f"{number}/{name}.py").write_text(IMPORTS + HELPERS + source)
    return run_command(str(number))


projects, dues = [], []
for stock, copy, (trials, run) in product(STOCKS, COPIES, SCENES):
    trials = trials.replace("COPY", copy)
    whole = IMPORTS + HELPERS + stock + trials + run
    for files in layouts(stock, trials, run):
        projects.append(files)
        dues.append(printed_by(whole) != printed_by(whole.replace("-= 200", "-= 0")))

with ThreadPoolExecutor(2) as pool:
    outputs = pool.map(output_for, range(len(projects)), projects)
    conclude(
        ["\n".join(f"# {name}.py\n{source}" for name, source in files.items()) for files in projects],
        [None if is_due == bool(reports_in(output)) else "Missed" if is_due else "False alarm"
         for is_due, output in zip(dues, outputs)])
