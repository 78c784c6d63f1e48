#!/usr/bin/env python3
"""Passes a scenario something whose class or module has the stock, with no annotation to say so."""
import sys
from itertools import product

from harness import conclude, reports_in
from scenes import IMPORTS, outputs_for, printed_by

STOCK = 'STOCK = {"north": {"water": 900}}'
START = """\
import settings
def drain(trial):
  print(trial["north"]["water"])
  trial["north"]["water"] -= 200
class Config:
  %s
  NAME = ["relief"]
class Wet(Config): pass
def try_convoy(config): drain(TRIAL)
def relay(config): try_convoy(config)
def try_held(held): try_convoy(held["config"])
def try_all(configs):
  for config in configs: try_convoy(config)
def try_both(first, second): try_convoy(first); try_convoy(second)
def show(config): print(config.STOCK["north"]["water"])
def describe(config): print(config.NAME)
def own():
  config = Config()
  config.STOCK = {"north": {"water": 900}}
  return config
config = Config()
""" % STOCK

TRIALS = ["config.STOCK", "config.STOCK.copy()", "dict(getattr(config, 'STOCK'))",
          "copy.deepcopy(config.STOCK)"]
# Each has the variable that no copy of it would protect.
OWNERS = [("config", "Config.STOCK"), ("Config()", "Config.STOCK"), ("Wet()", "Config.STOCK"),
          ("Config", "Config.STOCK"), ("Wet", "Config.STOCK"), ("settings", "STOCK"), ("own()", None)]
RUNS = [
    "for _ in 'ab': try_convoy(OWNER)", "relay(OWNER)\nrelay(config=OWNER)",
    "for _ in 'ab': try_held({'config': OWNER})", "try_all([OWNER, OWNER])", "try_all([OWNER])",
    "for each in (OWNER, OWNER): try_convoy(each)", "try_convoy(OWNER)\nshow(OWNER)",
    "def main():\n  for _ in 'ab': try_convoy(OWNER)\nmain()",
    "def main(): try_convoy(OWNER)\nmain()\nmain()",
    "try_both(OWNER, OWNER)",
    "show(OWNER)\ntry_convoy(OWNER)", "try_convoy(OWNER)\ndescribe(OWNER)",
]


def printed_afresh(source):
    sys.modules.pop("settings", None)
    return printed_by(source)


def mistake(source, variable, output):
    reports = reports_in(output)
    if printed_afresh(source) == printed_afresh(source.replace("-= 200", "-= 0")):
        return "False alarm" if reports else None
    if not reports:
        return "Missed"
    return None if all(report.uncopied == {variable} for report in reports) else "Misadvised"


with open("settings.py", "w") as file:
    file.write(f"{STOCK}\nNAME = ['relief']\n")
sys.path.insert(0, ".")

# A function is taken to read the class's variable even where the object has a field of its own.
scenes = [(trial, owner, run) for trial, owner, run in product(TRIALS, OWNERS, RUNS)
          if not (owner[0] == "own()" and run.endswith("main()\nmain()"))]
sources = [IMPORTS + START.replace("TRIAL", trial) + run.replace("OWNER", owner)
           for trial, (owner, _), run in scenes]
outputs = outputs_for(sources, others=["settings.py"])
conclude(sources, [mistake(source, variable, output)
                   for source, (_, (_, variable), _), output in zip(sources, scenes, outputs)])
