#!/usr/bin/env python3
"""Follows the advice on calls that get to the stock by way of code, and checks that it's then safe.

A call has to be reported just when it drains the stock, even if its input is a copy already, and
the report has to ask for a second copy just when no copy of the input would do.
"""
import itertools
import re

from harness import conclude, reports_in, run_command, write_numbered
from watching import DEEP, copy_to_depth

PRELUDE = """\
import copy, functools
def drain(stock): stock["north"]["water"] -= 200
class Box:
  def __init__(self, held): self.held = held
"""

# Each has some definitions, the input, and the body of the function `run` that's given it as x.
CLOSURES = [
    ("", "lambda: drain(stock)"),
    ("", "lambda s=stock: drain(s)"),
    ('def go(): stock["north"]["water"] -= 200', "go"),
    ("def go(): drain(dict(stock))\ndef relay(): go()", "relay"),
    ("def make(stock): return lambda: drain(stock)", "make(stock)"),
]
WRAPPINGS = [
    ("GO", "x()"),
    ("[GO]", "for each in x: each()"),
    ("{'stock': stock, 'go': GO}", "x['go']()"),
    ("Box({'steps': (0, GO)})", "x.held['steps'][1]()"),
]
WAYS = [(setup, wrapping.replace("GO", closure), body)
        for (setup, closure), (wrapping, body) in itertools.product(CLOSURES, WRAPPINGS)]
WAYS += [
    ("", "stock", "drain(x)"),
    ("", "Box([stock, stock])", "drain(x.held[1])"),
    ("", "{'stock': stock, 'go': lambda s: drain(s)}", "x['go'](x['stock'])"),
    ("", "{'stock': stock, 'go': lambda: drain(stock)}", "drain(x['stock'])"),
    ("", "{'stock': {}, 'go': lambda: drain(stock)}", "x['stock'].clear()"),
]

# An object's copy shares its class's variables, unless it has a field of the same name.
CLASSES = [
    "class Depot:\n  shared = stock",
    "class Base:\n  shared = stock\nclass Depot(Base): pass",
    "class Depot:\n  shared = {}\n  def __init__(self): self.shared = stock",
]
WAYS += [(setup, given, body) for setup, (given, body) in itertools.product(CLASSES, [
    ("Depot()", "drain(x.shared)"), ("[Depot()]", "for each in x: drain(each.shared)")])]

# The object's own code goes further down than the function, which doesn't know its class, can see.
KEEPER = "class Keeper:\n  def __init__(self, stock): self.held = [stock]\n  "
WAYS += [(KEEPER + method, given, body.replace("X", part)) for (method, body), (given, part) in
         itertools.product([
             ("@property\n  def stock(self): return self.held[0]", "drain(X.stock)"),
             ("@functools.cached_property\n  def stock(self): return dict(self.held[0])",
              "drain(X.stock)"),
             ("def __getitem__(self, key): return self.held[0][key]", "X['north']['water'] = 0"),
             ("def __iter__(self): return iter(self.held)", "for each in X: drain(each)"),
             ("def __setitem__(self, key, n): self.held[0][key]['water'] = n", "X['north'] = 0"),
             ("def __delitem__(self, key): del self.held[0][key]", "del X['north']"),
             ("def __iadd__(self, more): drain(self.held[0])", "y = X; y += [1]"),
             ("@property\n  def water(self): pass\n"
              "  @water.setter\n  def water(self, n): drain(self.held[0])", "X.water = 0"),
         ], [("Keeper(stock)", "x"), ("[Keeper(stock)]", "x[0]")])]

# These get to the stock both as their input and by a variable. Were the input a copy already, the
# change that's left would be reported at another call, or be too plain to report.
BOTH_WAYS = ['x["n"] = 1; SHARED["north"]["water"] = 0', 'x["n"] = 1; drain(SHARED)',
             'for each in (x, SHARED): each["north"]["water"] = 0', 'x["n"] = SHARED["north"]']

HOLDERS = {"stock", "s", "SHARED", "main.Depot.shared", "main.Base.shared"}
COPIES = ["INPUT", "copy.copy(INPUT)", "copy.deepcopy(INPUT)"]
SCENES = ["run(given)", "relay_to_run(given)", "collect(0, given)", "run(*[given])"]


def program(setup, given, body, scene):
    main = f"stock = original\n{setup}\ngiven = {given}\n{scene}  # call\nprint(original)"
    return (f"{PRELUDE}def run(x):\n  {body}\ndef relay_to_run(x): run(x)\n"
            "def collect(*all): run(all[1])\n"
            "def main(original):\n  " + main.replace("\n", "\n  ") + "\n")


def is_drained(text, depth=0, copies_stock=False):
    if copies_stock:
        text = text.replace("stock = original", "stock = copy.deepcopy(original)")
    text = re.sub(r"(.*)given(.*# call)", rf"\1copy_to_depth(given, {depth})\2", text)
    scope, original = {"print": id, "copy_to_depth": copy_to_depth}, {"north": {"water": 900}}
    exec(text, scope)
    scope["main"](original)
    return original != {"north": {"water": 900}}


def mistake(text, found):
    # A handed function's own report is about the stock, and not about the call's argument.
    reports = [each for each in found if each.input != "its default s"]
    for report in set(found) - set(reports):
        copied = f"stock = copy_to_depth(original, {max(report.depths)})"
        if not is_drained(text):
            return "False alarm"
        if is_drained(text.replace("stock = original", copied)):
            return "Unsafe"

    if is_drained(text) != bool(reports):
        return "False alarm" if reports else "Missed"
    for report in reports:
        if is_drained(text, max(report.depths), bool(report.uncopied)):
            return "Unsafe"
        if bool(report.uncopied) != is_drained(text, DEEP) or report.uncopied - HOLDERS:
            return "Misadvised"
    return None


texts = [program(setup, copied.replace("INPUT", given), body, scene)
         for (setup, given, body), copied, scene in itertools.product(WAYS, COPIES, SCENES)]
for body, scene in itertools.product(BOTH_WAYS, SCENES):
    texts.append(program("global SHARED; SHARED = stock", "stock", body, scene))
    nested = "def run(x):\n  " + body.replace("SHARED", "stock")
    texts.append(program(nested, "stock", "pass", scene))
paths = write_numbered(texts)
reports = reports_in(run_command(*paths))

shown, mistakes = [], []
for path, text in zip(paths, texts):
    line = text[:text.index("# call")].count("\n") + 1
    found = [each for each in reports if each.site == f"{path}:{line}"]
    shown.append("\n".join([text.replace(PRELUDE, ""), *(each.text for each in found)]))
    mistakes.append(mistake(text, found))
conclude(shown, mistakes)
