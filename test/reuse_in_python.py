#!/usr/bin/env python3
"""Runs planners' scenarios in Python, and checks that a call is reported just when drained stock is
really seen again: the very call that drained it, with the right input, lines and depth.

Every way of getting the stock is tried with every copy, order of events and place for the code.
"""
import ast
import itertools
import sys
import types

from harness import batches, conclude, reports_in, run_command, write_files
from watching import DEEP, Tracer

PRELUDE = """\
import copy, functools, json, typing
from functools import cache, cached_property, lru_cache
BASE = {"north": {"water": 900}}
def try_convoy(stock):
    print(stock)
    stock["north"]["water"] -= 200
def try_both(first, second):
    try_convoy(first)
    try_convoy(second)
"""

WRITTEN_OUT = '{"north": {"water": 900}}'
DATA = [WRITTEN_OUT, """json.loads('{"north": {"water": 900}}')""", "dict(BASE)"]

# Each has some definitions, and then an expression that gets the stock.
PLANNER = "class Planner:\n  {}\n  def stock(self): return DATA\nplanner = Planner()"
SOURCES = [
    ("def load(): return DATA", "load()"),
    ("STOCK = DATA\ndef load(): return STOCK", "load()"),
    ("@cache\ndef load(): return DATA", "load()"),
    ("@functools.lru_cache\ndef load(): return DATA", "load()"),
    ("@lru_cache(maxsize=9)\ndef load(day): return day, DATA", "load(1)[1]"),
    ("@cache\ndef read(): return DATA\ndef load(): return read()", "load()"),
    ("@cache\ndef read(): return DATA\ndef load(): return copy.deepcopy(read())", "load()"),
    ("@cache\ndef depots(): return {}\ndepots()['all'] = DATA", "depots()['all']"),
    ("@cache\ndef load(): return Depot(DATA)\n"
     "class Depot:\n  def __init__(self, s): self.stock = s", "load().stock"),
    (PLANNER.format("@cache"), "planner.stock()"),
    (PLANNER.format("@property\n  @cache"), "planner.stock"),
    (PLANNER.format("@cached_property"), "planner.stock"),
    (PLANNER.format("@cached_property"), "Planner().stock"),
]

COPIES = ["STOCK_", "dict(STOCK_)", "copy.deepcopy(STOCK_)"]

PLAIN_SCENES = [
    "print(STOCK_)\ntry_convoy(COPY_)",
    "try_convoy(COPY_)\nprint(STOCK_)",
    "kept = STOCK_\ntry_convoy(COPY_)\nprint(kept)",
    "for n in range(3): try_convoy(COPY_)",
]
SCENES = PLAIN_SCENES + [
    "list(map(lambda n: try_convoy(COPY_), range(3)))",
    "def attempt(): try_convoy(COPY_)\nattempt()",
    "def attempt(): try_convoy(COPY_)\nattempt()\nattempt()",
    "def look(): print(STOCK_)\ntry_convoy(COPY_)\nlook()",
    "for each in [dict(COPY_) for n in range(3)]: try_convoy(each)",
    "try_both(COPY_, COPY_)",
]

# These leave the stock to a default. Each has some definitions, and then a call.
DEFAULTS = [
    ("def run(stock=COPY_): DRAIN", "run()"),
    ("def run(day, *, stock=COPY_): DRAIN", "run(1)"),
    ("def run(day, stock=COPY_): DRAIN", "run(**dict(day=1))"),
    ("def run(stock=COPY_): DRAIN", "run(copy.deepcopy(STOCK_))"),
    ("def run(stock=COPY_): print(stock)", "run()"),
    ("def run(stock=None):\n  if stock is None: stock = COPY_\n  try_convoy(stock)", "run()"),
    ("class Run(typing.NamedTuple):\n  stock: dict = COPY_", "try_convoy(Run().stock)"),
    ("def pick(stock=COPY_): return stock", "try_convoy(pick())"),
    ("class Run:\n  def __init__(self, stock=COPY_): DRAIN", "Run()"),
    ("class Run:\n  def __init__(self, s=COPY_): self.s = s\n  def go(self): try_convoy(self.s)",
     "Run().go()"),
    ("class Run:\n  def go(self, stock=COPY_): DRAIN\ndef run(untyped): untyped.go()",
     "run(Run())"),
]
DEFAULT_SOURCES = [
    ("STOCK = DATA", "STOCK"), ("ALL = [DATA]", "ALL[0]"),
    ("def load(): return DATA", "load()"), ("@cache\ndef load(): return DATA", "load()"),
]
DRAIN = 'print(stock); stock["north"]["water"] -= 200'

# The command isn't given this module, so it's unknown code.
DEPOTS = """
class Depot(dict):
    def take(self, litres): self["water"] -= litres
class Ledger(dict):
    def take(self, litres): self["north"].take(litres)
    def copy(self): return Ledger(self)
def read(): return Ledger(north=Depot(water=900))
SHARED = read()
def call(function, value): function(value)
"""
RATIONS = """\
import depots
from depots import SHARED, Ledger
def ration(stock): print(stock); stock.take(200)
def typed(stock: Ledger): print(stock); stock.take(200)
def relay(stock: Ledger): ration(stock)
class Rations:
  def give(self, stock): ration(stock)
"""

# Each has a function's parameter, its first line, an expression, and the argument that it's given.
OUTSIDE_SOURCES = [
    ("s", "", "s", "depots.read()"),
    ("s: Ledger", "", "s", "depots.read()"),
    ("s: 'depots.Ledger | None'", "", "s", "depots.read()"),
    ("s: list[Ledger]", "", "s[0]", "[depots.read()]"),
    ("_", "s = depots.read()", "s", "0"),
    ("_", "", "SHARED", "0"),
    ("_", "from depots import SHARED as s", "s", "0"),
]
OWN_CALLS = [
    "ration(STOCK_)", "typed(STOCK_)", "relay(STOCK_)", "Rations().give(STOCK_)",
    "ration(STOCK_.copy())", "ration(copy.copy(STOCK_))", "ration(copy.deepcopy(STOCK_))",
    "ration(STOCK_['north'])", "ration(STOCK_.get('north'))",
    "[ration(each) for each in STOCK_.values()]",
    "functools.partial(ration)(STOCK_)", "depots.call(ration, STOCK_)",
]
UNSEEN_CALLS = [("other(STOCK_)", "ration"), ("other.give(STOCK_)", "Rations()")]
UNSEEN_CALLEES = ["functools.partial(ration)", "depots.call", "other", "other.give"]


def placed(definitions, scene):
    """Gives the texts of stock.py and plan.py, for each place that the scene could be in."""
    main = "def main():\n  " + scene.replace("\n", "\n  ") + "\nmain()"
    imports = "import copy\nfrom stock import *"
    return [("", f"{definitions}\n{scene}"), ("", f"{definitions}\n{main}"),
            (definitions, f"{imports}\n{scene}")]


def programs():
    for (setup, stock), data, copied, scene in itertools.product(SOURCES, DATA, COPIES, SCENES):
        scene = scene.replace("COPY_", copied).replace("STOCK_", stock)
        yield from placed(PRELUDE + setup.replace("DATA", data), scene)

    scenes = [scene for scene in SCENES if "try_convoy(COPY_)" in scene]
    for (setup, stock), (run, call), copied, scene in itertools.product(
            DEFAULT_SOURCES, DEFAULTS, COPIES, scenes):
        texts = [f"{setup}\n{run}", scene.replace("try_convoy(COPY_)", call)]
        setup, scene = (text.replace("COPY_", copied).replace("STOCK_", stock) for text in texts)
        yield from placed(PRELUDE + setup.replace("DATA", WRITTEN_OUT).replace("DRAIN", DRAIN), scene)

    calls = [(call, "0") for call in OWN_CALLS] + UNSEEN_CALLS
    for (header, start, stock, argument), (call, other), scene in itertools.product(
            OUTSIDE_SOURCES, calls, PLAIN_SCENES):
        scene = scene.replace("try_convoy(COPY_)", call).replace("STOCK_", stock)
        body = f"\n{start}\n{scene}".replace("\n", "\n  ")
        yield "", f"{PRELUDE}{RATIONS}def trial({header}, other):{body}\ntrial({argument}, {other})"


def run_in_python(files):
    """Returns whether drained stock is printed, and the changes to arguments that are."""
    printed = []
    with Tracer(*files) as tracer:
        for name, (path, text) in zip(["depots", "stock", "plan"], [("", DEPOTS), *files.items()]):
            module = sys.modules[name] = types.ModuleType(name)
            module.print = lambda value: (printed.append(repr(value)), tracer.see(value))
            exec(compile(text, path, "exec"), vars(module))
    seen = [each for each in tracer.changes if each.seen_at]
    return any("900" not in text for text in printed), seen


def written_calls(files, site):
    """Gives the callee and the arguments of each call on a line, as the code spells them."""
    name, line = site.split(":")
    for node in ast.walk(ast.parse(files[name])):
        if isinstance(node, ast.Call) and node.lineno == int(line):
            yield ast.unparse(node.func), [ast.unparse(each) for each in node.args]


def describes(report, change, files):
    """Whether all that the report says is true of the change."""
    for call, parameter, depth in change.inputs:
        if call.site != report.site or not report.uses <= change.seen_at:
            continue

        # The command can't tell which function such a call runs, so it stops at the call.
        written = list(written_calls(files, call.site))
        if report.callee in UNSEEN_CALLEES:
            if (report.causes, report.depths) == ({call.site}, [DEEP]) and any(
                    (callee, arguments[-1:]) == (report.callee, [report.input])
                    for callee, arguments in written):
                return True
            continue

        names = [f"its default {parameter}"]
        for callee, arguments in written:
            owner, _, method = callee.rpartition(".")
            if method == call.function.split(".")[-1]:
                given = [owner, *arguments] if owner else arguments
                names += [each for name, each in zip(call.inputs, given) if name == parameter]
        depths = [DEEP if type(change.container).__module__ == "depots" else depth]
        if (report.callee, report.causes, report.depths) == (call.function, {change.line}, depths) \
                and report.input in names:
            return True
    return False


def mistake(files, reports):
    is_due, changes = run_in_python(files)
    if is_due != bool(reports):
        return "Missed" if is_due else "False alarm"

    # The object of an unseen method is given to unknown code too, and a loop uses it again.
    reports = [each for each in reports if (each.callee, each.input, each.uses)
               != ("other.give", "other", {each.site})]
    is_right = (
        all(any(describes(report, change, files) for change in changes) for report in reports)
        and all(any(describes(report, change, files) for report in reports) for change in changes))
    return None if is_right else "Misreported"


shown, mistakes = [], []
for cases in batches(list(programs())):
    # An untyped object's `go` could be that of any class in the batch, so each gets its own name.
    batch = [{f"{position}/{name}": text.replace("go(", f"go{position}(")
              for name, text in zip(["stock.py", "plan.py"], texts)}
             for position, texts in enumerate(cases)]
    for files in batch:
        write_files(files)
    reports = reports_in(run_command(*map(str, range(len(batch)))))
    for files in batch:
        found = [each for each in reports if each.site.split(":")[0] in files]
        shown.append("\n".join([*files.values(), *(each.text for each in found)]).replace(PRELUDE, ""))
        mistakes.append(mistake(files, found))
conclude(shown, mistakes)
