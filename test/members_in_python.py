#!/usr/bin/env python3
"""Gets to the stock by each kind of member that an object, a class or a function can have."""
from scenes import check_summaries

START = """\
def deed(stock): DEED
def borrowed(self): deed(self.held)
class Held:
  def __get__(self, depot, _): return depot.held
class Base:
  def __init__(self, held): object.__setattr__(self, "held", held)
  def method(self): deed(self.held)
  @property
  def inherited(self): return self.held
class Depot(Base):
  MEMBER
def blind(depot): deed(depot.stock)
def f(stock):
  USE
"""

# These are followed like any other method.
FOLLOWED = [
    ("def own(self): deed(self.held)\n  run = own", "Depot(stock).run()"),
    ("run = borrowed", "Depot(stock).run()"),
    ("run = Base.method", "Depot(stock).run()"),
    ("run = lambda self: deed(self.held)", "Depot(stock).run()"),
    ("def take(self, _): deed(self.held)\n  __isub__ = take", "depot = Depot(stock); depot -= 1"),
    ("def __rmul__(self, _): return Depot(self.held)", "(2 * Depot(stock)).method()"),
    ("def __radd__(self, _): return self", "sum([Depot(stock)]).method()"),
    ("def __getattr__(self, _): return self.held", "deed(Depot(stock).stock)"),
    ("def __getattr__(self, _): return self.held", "blind(Depot(stock))"),
    ("def __setattr__(self, *_): deed(self.held)", "Depot(stock).water = 0"),
    ("def __delattr__(self, _): deed(self.held)", "del Depot(stock).water"),
    ("pass", "f.stock = None; deed(stock)"),
]

# These count as unknown code, or as a change to anything in the object.
DOUBTED = [
    ("stock = property(lambda self: self.held)", "deed(Depot(stock).stock)"),
    ("stock = property(lambda self: self.held)", "blind(Depot(stock))"),
    ("stock = property(None, lambda self, _: deed(self.held))", "Depot(stock).stock = 0"),
    ("stock = Held()", "deed(Depot(stock).stock)"),
    ("run = functools.partialmethod(borrowed)", "Depot(stock).run()"),
    ("@property\n  def stock(self): return super().inherited", "deed(Depot(stock).stock)"),
    ("def run(self): later = super().method; later()", "Depot(stock).run()"),
    ("def __getattr__(self, name): return getattr(self.held, name)", "Depot(stock).clear()"),
    ("pass", "depot = Depot(None); depot.__dict__ = stock; depot.north = 0"),
    ("def __setattr__(self, *_): deed(self.held)",
     "def reset(it): it.water = 0\n  reset(Depot(stock))"),
    ("pass", "Depot.last = stock; deed(Depot.last)"),
    ("pass", "blind.last = stock; deed(blind.last)"),
]


def programs(scenes):
    return [START.replace("MEMBER", member).replace("USE", use).replace("DEED", deed)
            for member, use in scenes for deed in ['stock["north"]["water"] -= 200', "len(stock)"]]


check_summaries(programs(FOLLOWED))
check_summaries(programs(DOUBTED), may_doubt=True)
