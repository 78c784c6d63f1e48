"""Writes random Python functions, and data to run them on.

The data has one shape at each level: 3 is a dict, 2 a list, 1 a record and 0 a list of numbers.
"""
import random
import re

from watching import Snapshot

PRELUDE = """\
import copy
from dataclasses import dataclass, replace
@dataclass
class Truck:
    x: list
    y: list
    def unload(self): self.x.pop()
    def hold(self, load): self.y = load
    def cargo(self): return self.y
"""
START = "v0 = [1, 2]; v1 = Truck([1], [2]); v2 = [v1, Truck(v0, [1])]; v3 = {'p': v2, 'q': [v1]}"

# In a template, E2 is any expression of level 2, V2 a variable of that level, and B a block.
EXPRESSIONS = [
    ["[1, 2]", "E1.x", "E1.y", "E1.cargo()", "list(E0)", "(E0 + E0)[:4]", "getattr(E1, 'x')"],
    ["Truck(E0, E0)", "Truck(y=E0, x=E0)", "E2[0]", "E2[1]", "E2[-1]", "E2.pop()", "next(iter(E2))",
     "replace(E1, x=E0)", "max(E2, key=lambda t: len(t.x))"],
    ["[E1, E1]", "E3['p']", "E3[key()]", "E3.get('q', E2)", "E3.setdefault('r', E2)", "E2[:]",
     "list(E2)", "E2.copy()", "(E2 + E2[:2])", "(E2[:2] * 2)", "[*E2, E1]", "[t for t in E2 if flip()]",
     "[copy.copy(t) for t in E2]", "list(reversed(E2))", "list(map(lambda t: E1, E2[:2]))",
     "[t for ts in E3.values() for t in ts[:2]]", "sum(E3.values(), [])[:4]"],
    ["{'p': E2, 'q': E2}", "dict(E3)", "E3.copy()", "{**E3, 'p': E2}", "dict(E3, q=E2)", "(E3 | E3)",
     "{k: list(v) for k, v in E3.items()}", "dict(zip('pq', [E2, E2]))", "dict.fromkeys('pq', E2)"],
]
AT_ANY_LEVEL = ["copy.copy(E#)", "copy.deepcopy(E#)", "(E# if flip() else E#)", "(E# or E#)"]
STATEMENTS = [
    "V# = E#", "V# = E#", "V# = E#", "E#", "V#, V# = E#, E#", "E0.append(3)", "V0 += [3]", "V2 += E2[:2]",
    "E1.x = E0", "E1.y += E0[:2]", "E1.unload()", "E1.hold(E0)", "E2[0] = E1", "V2[0] = E1",
    "V2.reverse()", "E2.insert(0, E1)", "del E2[0]", "E2[:1] = E2[:2]", "V1, *V2 = E2", "E3['p'] = E2",
    "E3[key()] = E2", "E3.update(E3)", "V3 |= E3", "if flip(): raise ValueError()",
]
COMPOUNDS = [
    "if flip():B", "if flip():B\nelse:B", "for V1 in E2[:3]:B", "for _, V2 in list(E3.items()):B",
    "for _ in range(3):B\n  if flip(): break", "try:B\nexcept ValueError:B", "try:B\nfinally:B",
]

# These catch data in closures, which may be called later, or by another function.
CLOSING_PRELUDE = """\
def call(function): return function()
def catch(value): return lambda: value
"""
CLOSING_EXPRESSIONS = [
    "(lambda: E#)()", "(lambda t=E#: t)()", "catch(E#)()", "call(lambda: E#)", "[catch(E#)][0]()",
]
CLOSING_COMPOUNDS = [
    "def g():\n  nonlocal a, b, v0, v1, v2, v3;B\nif flip(): g()",
    "def g():\n  nonlocal a, b, v0, v1, v2, v3;B\nV2 = E2\ng()",
]


class Generator:
    def __init__(self, seed, has_closures=False):
        self.random = random.Random(seed)
        self.functions = []  # Each has a name, its parameters' levels and its result's level.

        # Each program uses only some of the templates, so that those often meet.
        self.expressions = [self.random.sample(each + AT_ANY_LEVEL, 4) for each in EXPRESSIONS]
        self.statements = self.random.sample(STATEMENTS, 7)
        self.compounds = self.random.sample(COMPOUNDS, 2)
        if has_closures:
            self.random.choice(self.expressions).append(self.random.choice(CLOSING_EXPRESSIONS))
            self.compounds.append(self.random.choice(CLOSING_COMPOUNDS))

    def fill(self, template, fuel):
        def replacement(found):
            if found[0] == "B":
                return ("\n" + self.block(fuel - 1)).replace("\n", "\n  ")
            level = int(found[0][1])
            return self.expression(level, fuel) if found[0][0] == "E" else self.variable(level)

        return re.sub(r"\b[EV]\d|\bB\b", replacement, template)

    def variable(self, level):
        return self.random.choice(self.variables[level])

    def expression(self, level, fuel):
        if fuel <= 0 or self.random.random() < 0.4:
            return self.variable(level)
        calls = [f"{name}(E{a}, E{b})" for name, (a, b), result in self.functions if result == level]
        template = self.random.choice(self.expressions[level] + calls)
        if self.random.random() < 0.01:
            template = "mystery(E#)"
        return self.fill(template.replace("#", str(level)), fuel - 1)

    def block(self, fuel):
        choices = self.statements + (self.compounds if fuel > 1 else [])
        return "\n".join(
            self.fill(self.random.choice(choices).replace("#", str(self.random.randrange(4))), fuel)
            for _ in range(self.random.randint(1, 4)))

    def function(self):
        a, b, result = (self.random.randrange(4) for _ in range(3))
        self.variables = [[f"v{level}"] for level in range(4)]
        self.variables[a].append("a")
        self.variables[b].append("b")
        body = f"\ntick()\n{START}\n{self.block(3)}\nreturn {self.expression(result, 2)}"
        name = f"f{len(self.functions)}"
        self.functions.append((name, (a, b), result))
        return f"def {name}(a, b):" + body.replace("\n", "\n  ") + (
            f"\ndef try_{name}(a, b):\n  {name}(copy.copy(a), b)\n  print(a)\n")

    def caller(self, name, levels):
        """Passes data whose parts are shared in ways that the code shows, and then uses it all."""
        self.variables = [[f"v{level}"] for level in range(4)]
        first, second = (self.expression(level, 2) for level in levels)
        body = f"""
{START}
{self.block(1)}
p = {first}; q = {second}
{name}(p, q)
print(p, q, v0, v1, v2, v3)"""
        return f"def call_{name}():" + body.replace("\n", "\n  ") + "\n"


def build(level, truck):
    if level == 0:
        return [1, 2, 3]
    return pair(level, truck, build(level - 1, truck), build(level - 1, truck))


def build_shared(level, truck, chance, made):
    """Like `build`, but any part may be one that's already in `made`, a list for each level."""
    if made[level] and chance.random() < 0.4:
        return chance.choice(made[level])
    if level == 0:
        made[0].append([1, 2, 3])
    else:
        first, second = (build_shared(level - 1, truck, chance, made) for _ in range(2))
        made[level].append(pair(level, truck, first, second))
    return made[level][-1]


def pair(level, truck, first, second):
    return [truck(first, second), [first, second], {"p": first, "q": second}][level - 1]


def mystery(value):
    for container, _, held in Snapshot(value).rows.values():
        if held and isinstance(held[0][1], int):
            container.append(0)
    return value


def load(source, chance):
    """Defines the functions, along with the unknown code that they call."""
    scope = {"flip": lambda: chance.random() < 0.5, "key": lambda: chance.choice("pq"),
             "mystery": mystery}
    exec(source, scope)
    return scope


def run(scope, name, arguments):
    scope["tick"] = iter(range(100)).__next__  # Ends a run that makes too many calls.
    try:
        scope[name](*arguments)
    except (LookupError, ValueError, StopIteration):
        pass  # What it changed before it failed still counts.
