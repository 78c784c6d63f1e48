// Data that's reached by a class's variable, a property, a special method or a closure.
import server/scenarios
import ../changes { Depth, needed_depth }
import ../main { expect_report }
import ./scenes { findings_in }

test "a class's variable needs a copy of its own, unless the object has the field" {
  (start, names) = each(("pass", "K.all"), ("s.all = []", ""))
  class = "class K:\n  all = []\n  def __init__(s): {start}\n  def add(s): s.all.append(1)\n"
  expect findings_in(class + "k = K(); k.add(); print(k.all)") is [finding]
    and finding.input.uncopied.keys().join(" ") == names
}

fn depth_for(source: Str) -> Depth {
  [finding] = findings_in(source) else panic("one call is reported")
  needed_depth(finding.input.changes.keys())
}

test "a property may lead further down than an untyped function can see" {
  (getter, depth) = each(("s.rows", Depth.levels(2)), ("s.rows[0]", :deep))
  class = """
    class K:
      def __init__(s): s.rows = [[1]]
      @property
      def top(s): return {getter}
    all = [K()]

    """
  expect depth_for(class + "def f(k): k.top.pop()\nf(all[0]); print(all)") == depth
  expect depth_for(class + "def f(): k = all[0]; k.top.pop()\nf(); print(all)")
    == if depth == :deep { depth } else { :levels(3) }
  expect depth_for(class + "def f(k: K): k.top.pop()\nf(all[0]); print(all)")
    == if depth == :deep { :levels(3) } else { depth }
}

test "an object's own __iter__ doesn't make its items shared, nor hide that they are" {
  start = """
    class K:
      def __init__(s, rows): s.rows = rows
      def __iter__(s): return iter(s.rows)
    def run(all):
      for x in all: drain(x)
    a = dict(water=[1]); b = dict(water=[1])

    """
  expect findings_in(start + "run(K([dict(a), dict(b)]))").is_empty()
  expect findings_in(start + "run(K([dict(a), dict(a)]))") is [finding]
    and finding.reuses == [:shared]
}

test "a dataclass's factory may share the stock, and its __post_init__ may drain it" {
  start = "from dataclasses import dataclass, field\nS = dict(water=[1])\n"
  (member, use) = each(
    ("stock: dict = field(default_factory=lambda: dict(S))", "drain(Plan().stock)"),
    ("stock: dict\n  def __post_init__(self): self.stock['water'].pop()", "Plan(S)"),
  )
  expect findings_in("{start}@dataclass\nclass Plan:\n  {member}\n{use}\nshow(S)") is [finding]
    and needed_depth(finding.all_changes()) == :levels(2)
}

test "no copy of a plan protects the stock that its function has captured" with scenarios {
  source = """
    import copy

    def run(plan):
        plan["step"]()

    def compare(stock):
        plan = \{"step": lambda: stock.pop()}
        run(copy.deepcopy(plan))
        print(stock)
    """
  expected = """
    plan.py:3: def run
      plan: may be changed; needs a deep copy
        passes plan["step"] to unknown code at plan.py:4: plan["step"]()
    plan.py:6: def compare
      stock: may be changed; needs a deep copy
        passes stock to unknown code at plan.py:4: plan["step"]()

    plan.py:8: run may alter copy.deepcopy(plan), which is used again
      passes copy.deepcopy(plan)["step"] to unknown code at plan.py:4: plan["step"]()
      used again at plan.py:9: print(stock)
      copying the input doesn't protect stock, which needs a deep copy of its own
      needs a deep copy

    Inputs that are used again: 0 altered, 1 possibly altered.

    """
  expect_report(source, 1, expected)
}

test "a class's variable is watched through a parameter with no annotation" with scenarios {
  source = """
    def drain(stock):
        stock["north"]["water"] -= 100
        return stock["north"]["water"]

    class Config:
        STOCK = \{"north": \{"water": 500}}

    def try_convoy(config):
        trial = config.STOCK.copy()
        return drain(trial)

    config = Config()
    for convoy in ("road", "air"):
        print(try_convoy(config))
    """
  expected = """
    plan.py:1: def drain
      stock: changed; needs a copy of depth 2
        changes the entry stock["north"]["water"] at plan.py:2: stock["north"]["water"] -= 100
    plan.py:8: def try_convoy
      config: changed; needs a copy of depth 3
        changes the entry config.STOCK["north"]["water"] at plan.py:2: stock["north"]["water"] -= 100

    plan.py:14: try_convoy alters config, which is used again
      changes the entry config.STOCK["north"]["water"] at plan.py:2: stock["north"]["water"] -= 100
      used again at plan.py:14: print(try_convoy(config))
      copying the input doesn't protect Config.STOCK, which needs a deep copy of its own
      needs a copy of depth 3

    Inputs that are used again: 1 altered, 0 possibly altered.

    """
  expect_report(source, 1, expected)
}

test "a property leads to the stock that an object was built with" with scenarios {
  source = """
    class Depot:
        def __init__(self, stock):
            self.held = [stock]

        @property
        def stock(self):
            return self.held[0]

    def drain(depot):
        depot.stock["water"] -= 100

    stock = \{"water": 500}
    drain(Depot(stock))
    print(stock)
    """
  expected = """
    plan.py:2: def Depot.__init__
      self: changed; needs a shallow copy (depth 1)
        changes the field self.held at plan.py:3: self.held = [stock]
      stock: not changed
    plan.py:6: def Depot.stock
      self: not changed
    plan.py:9: def drain
      depot: changed; needs a copy of depth 2
        changes the entry depot.stock["water"] at plan.py:10: depot.stock["water"] -= 100

    plan.py:13: drain alters Depot(stock), which is used again
      changes anything in Depot(stock), the entry Depot(stock).stock["water"] at plan.py:10: depot.stock["water"] -= 100
      used again at plan.py:14: print(stock)
      needs a deep copy

    Inputs that are used again: 1 altered, 0 possibly altered.

    """
  expect_report(source, 1, expected)
}
