#!/usr/bin/env python3
"""Has a helper put the stock in a plain container, or in an outside object that drains it."""
import sys
import types
from itertools import product

from harness import conclude, reports_in
from scenes import IMPORTS, outputs_for, printed_by


class Ledger:
    def take(self, *given, **named):
        waiting = [*given, *named.values()]
        for each in waiting:
            if isinstance(each, dict) and "water" in each:
                each["water"] -= 200
            elif isinstance(each, (dict, list, tuple)):
                waiting += each.values() if isinstance(each, dict) else each

    add = append = extend = update = setdefault = take

    def table(self):
        return self


sys.modules["ledger"] = types.SimpleNamespace(connect=Ledger, Ledger=Ledger, shared=Ledger())

START = """\
import ledger
from ledger import shared
class Own(ledger.Ledger): pass
class Bag:
  def add(self, row): pass
STOCK = {"north": {"water": 900}}
"""

# Each has a plain container that allows it.
CALLS = [
    ("add(stock)", "Bag()"), ("append(stock)", "[]"), ("append({'rows': [stock]})", "[]"),
    ("append(stock.copy())", "[]"), ("append(copy.deepcopy(stock))", "[]"),
    ("append(len(stock))", "[]"), ("extend([stock['north']])", "[]"), ("update(stock)", "{}"),
    ("update(rows=stock)", "{}"), ("setdefault('rows', stock)", "{}"),
]
OUTSIDE = ["ledger.connect()", "ledger.connect().table()", "ledger.shared", "shared", "Own()"]
SAVE = "def save(db, stock): db.CALL\n"
SCENES = [
    SAVE + "save(DB, STOCK)",
    SAVE + "def relay(stock, db): save(stock=stock, db=db)\ndef run(*all): relay(*all)\n"
    "run(STOCK, DB)",
    SAVE + "def run(stock): save(DB, stock)\nrun(STOCK)",
    "class Store:\n  def __init__(self, db): self.db = db\n"
    "  def save(self, stock): self.db.CALL\nStore(DB).save(STOCK)",
    "def save(db):\n  stock = STOCK\n  db.CALL\nsave(DB)",
    "def save(db, stock=STOCK): db.CALL\nsave(DB)",
]

sources = [
    IMPORTS + START + scene.replace("CALL", call).replace("DB", db) + "\nprint(STOCK)"
    for scene, (call, plain) in product(SCENES, CALLS) for db in OUTSIDE + [plain]]


def mistake(source, output):
    is_drained = "700" in printed_by(source)[0]
    is_reported = any("to unknown code" in report.text and "stock" in report.input.lower()
                      for report in reports_in(output))
    return None if is_drained == is_reported else "Missed" if is_drained else "False alarm"


conclude(sources, list(map(mistake, sources, outputs_for(sources))))
