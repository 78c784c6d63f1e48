#!/usr/bin/env python3
"""Gets the stock into a dataclass or a named tuple, and out again, in each way that Python can."""
from itertools import product

from scenes import check_reports, check_summaries

# Each declares Plan, whose __init__ takes the stock first. A method can be added at its end.
RECORDS = [
    "@dataclass\nclass Plan:\n  stock: dict",
    "@dataclass\nclass Plan:\n  log: list = field(init=False, default_factory=list)\n  stock: dict",
    "@dataclass\nclass Plan:\n  log: list = field(kw_only=True, default=None)\n  stock: dict",
    "@dataclass(kw_only=True)\nclass Base:\n  days: int = 1\n"
    "@dataclass\nclass Plan(Base):\n  stock: dict",
    "@dataclass\nclass Base:\n  _: KW_ONLY\n  days: int = 1\n"
    "@dataclass\nclass Plan(Base):\n  stock: dict",
    "class Root:\n  def __init__(self): pass\n@dataclass\nclass Base(Root):\n  stock: dict\n"
    "  def __post_init__(self): pass\nclass Plan(Base):\n  pass",
]
HANDWRITTEN_INIT = (
    "class Base:\n  def __init__(self, stock): self.stock = stock\n"
    "@dataclass(init=False)\nclass Plan(Base):\n  days: int = 1\n  stock: dict = None")
MAKERS = ["Plan(STOCK)", "Plan(stock=STOCK)", "replace(Plan({'north': {'water': 1}}), stock=STOCK)"]
DEEDS = ['STOCK["north"]["water"] -= 200', 'len(STOCK)']


def scenes(deed):
    """Gives a class, and a line that does the deed to `stock` by way of one of its objects."""
    def to(stock): return deed.replace("STOCK", stock)

    for record, maker in [*product(RECORDS, MAKERS), (HANDWRITTEN_INIT, "Plan(STOCK)")]:
        maker = maker.replace("STOCK", "stock")
        yield f"{record}\n  def run(self): {to('self.stock')}", f"{maker}.run()"
        yield f"{record}\n  def __post_init__(self): {to('self.stock')}", maker

    for fields, arguments in [
        ("source: InitVar[dict]", "stock"),
        ("days: int\n  source: InitVar[dict]\n  other: InitVar[dict]", "1, stock, {}"),
        ("source: InitVar[dict]\n  other: InitVar[dict]", "other=stock, source=copy.deepcopy(stock)"),
    ]:
        yield (f"@dataclass\nclass Plan:\n  {fields}\n"
               f"  def __post_init__(self, source, other=None): {to('source')}", f"Plan({arguments})")

    for taken in ["Plan(1, stock).stock", "Plan(1, {})._replace(stock=stock)[1]"]:
        yield (f"class Plan(NamedTuple):\n  days: int\n  stock: dict\ndef run(stock): {to('stock')}",
               f"run({taken})")


START = 'stock = {"north": {"water": 900}}\n@functools.cache\ndef load(): return stock\n'
FACTORIES = ["lambda: dict(stock)", "load", "lambda: copy.deepcopy(stock)",
             "lambda: {'north': dict(stock['north'])}"]

pairs = [pair for deed in DEEDS for pair in scenes(deed)]
check_reports(
    [f"{START}{record}\n{line}\nprint(stock)" for record, line in pairs]
    + [f"{START}@dataclass\nclass Plan:\n  stock: dict = field(default_factory={factory})\n"
       f"  def {method}(self): {deed.replace('STOCK', 'self.stock')}\n{line}\nprint(stock)"
       for factory, deed in product(FACTORIES, DEEDS)
       for method, line in [("run", "Plan().run()"), ("__post_init__", "Plan()")]])
check_summaries([f"{record}\ndef f(stock): {line}" for record, line in pairs] + [
    "class Plan(NamedTuple):\n  stock: dict\ndef f(stock): Plan(stock)._asdict()['stock'].clear()"])
