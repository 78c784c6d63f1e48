// Functions that are handed over or looked up, and not called by name.
import server/scenarios
import ../analysis
import ../changes { needed_depth }
import ../helpers { program_of }
import ../main { expect_report }
import ./scenes { findings_in, holders, runners, with_runners }

test "a handed function may alter its default, or what it passes to a helper" {
  expect with_runners("def f(x=S): drain(x['north'])\ncompare([f])") == "f:x? 2>2"
  expect with_runners("def f(): drain(S['north'])\nmystery(f)") == "drain:S['north']? 1>2"
  expect with_runners("compare([lambda: load().clear()])") == "<lambda>:load()? 1>1"
  expect with_runners("compare([lambda: road()])") == "road:S? 1>1"
  expect with_runners("def f(run=road): run()\nmystery(f)") == "road:S? 2>2"
}

test "a handed function needs the copy that a direct call would" {
  scenario = "{holders}\ndef f(n=0): x = S; {each("x[n] -= n", "x[n].clear()", "drain(x[n])")}\n"
  [direct] = findings_in(scenario + "f(); f()") else panic("one call is reported")
  [handed] = findings_in(scenario + "mystery(f)") else panic("one call is reported")
  expect needed_depth(handed.all_changes()) == needed_depth(direct.all_changes())
  expect not handed.is_known()
}

test "a handed function uses what an earlier call has altered" {
  expect with_runners("road()\ncompare([look])") == "road:S 1>2"
  expect with_runners("def f(): compare([look])\ndrain(S['north'])\nf()") == "drain:S['north'] 2>3"
  expect with_runners("def f(run): road(); run()\nf(look)") == "road:S 1>2"
  expect with_runners("road()\ncompare([lambda: print(S['south'])])") == ""
}

test "a report on a direct call is the same if a function is handed over too" {
  expect with_runners("road()\ncompare([look])\nlook()") == "road:S 1>3"
  expect with_runners("def f(): road()\nf()\nlook()\ncompare([f])") == "road:S 1>3"
}

test "a handed function that only reads isn't reported, though unknown code gets its data" {
  expect with_runners("mystery(look, S)") == ""
  expect with_runners("def f(x):\n  def g(): print(x)\n  mystery(g); mystery(g)") == ""
}

test "functions whose defaults lead to each other are each run" {
  ring = List.filled_by(20, n => "def f{n}(x=all): mystery(x)\nall.append(f{n})\n").join("")
  expect with_runners("all = [road]\n{ring}mystery(f0)").contains("road:S? 42>42")
}

test "a method of an unknown class may alter what it passes to a helper" {
  class = "class K:\n  def go(s, x=None): drain(S['north'])\n"
  expect with_runners(class + "def f(all):\n  for k in all: k.go()") == "drain:S['north']? 2>4"
  expect with_runners(class + "def f(k): k.go()") == ""
  expect with_runners(class + "def f(k): k.go(1, 2); look()") == ""
}

test "a helper that's reached by name too is reported as it would be without the guess" {
  source = "{holders}\n{runners}\nclass K:\n  def go(s): road()\nK().go(); look()\n"
  [direct] = findings_in(source) else panic("one call is reported")
  expect findings_in(source + "def f(a, b): a.go(); b.go(); mystery(f)") == [direct]
}

test "a function that's looked up runs once, and one that's handed on any number of times" {
  table_of = "T = dict(a=road, b=look)\n"
  expect with_runners(table_of + "def f(): T['a']()") == ""
  expect with_runners(table_of + "def f(n): T[n]()") == ""
  expect with_runners(table_of + "def f():\n  T['a']()\n  T['b']()") == "road:S? 3>4"
  expect with_runners(table_of + "def f(): mystery(T)") == "road:S? 2>2"
}

test "a table is followed through copies, other names and other scopes" {
  filled = each(
    "A = dict(a=road); T = dict(A)",
    "A = [road]; T = dict(a=A[0], b=A)",
    "T = dict()\ndef fill(): T['a'] = road",
    "A = dict(a=road)\ndef fill():\n  global T\n  T = A.copy()",
    "A = dict(x=dict(a=road))\ndef fill():\n  global T\n  T = A['x']",
  )
  expect with_runners("def f(): T['a'](); look()\n{filled}") == "road:S? 1>1"
  expect with_runners("def f(): T['c'](); look()\n{filled}") == ""
}

test "a function may be put deep inside a table that's made elsewhere" {
  filled = each(
    "T = dict(x=dict(y=[]))\ndef fill(): T['x']['y'].append(road)",
    "T = copy.deepcopy(dict(x=dict(y=[road])))",
  )
  expect with_runners("def f(): T['x']['y'][0](); look()\n{filled}") == "road:S? 1>1"
}

test "a table may be in another file" {
  loaded = program_of([
    ("plan.py", "from roads import T\nfor run in T: run()"),
    ("roads.py", "S = [1]\ndef road(): x = S; x.pop()\nT = [road]"),
  ])
  expect analysis.analyze(loaded).findings is [finding] and finding.input.callee == "road"
}

test "a bound method, an object that can be called and a class are run like any function" {
  class = "class K:\n  def {each("go", "__call__", "__init__")}(s): x = S; x.clear()\n"
  (handed, name) = if class.contains("go") {
    ("K().go", "go")
  } else if class.contains("call") {
    ("K()", "__call__")
  } else {
    ("K", "__init__")
  }

  expect with_runners(class + "compare([{handed}])") == "K.{name}:S? 3>3"
  expect with_runners(class + "T = [{handed}]\ndef f(): T[0](); look()") == "K.{name}:S? 4>4"
  expect with_runners(class + "print(len([{handed}]))") == ""
}

const planner = """
  class K:
    def __init__(s, stock): s.stock = stock
    def go(s): x = s.stock.copy(); x['north'].clear()
    def count(s): s.runs = 1; mystery(s.stock)

  """

test "a bound method's next run uses what it has altered inside its object" {
  expect with_runners(planner + "k = K(S); mystery(k.go)") == "K.go:s? 5>5"
  expect with_runners(planner + "compare([K(S).go, K(S).go])") == "K.go:s? 5>5"
  expect with_runners(planner + "def f(k: K): mystery(k.go)") == "K.go:s? 5>5"
  expect with_runners(planner + "T = [K(S).go]\ndef f(): T[0](); T[0]()") == "K.go:s? 6>6"
  expect with_runners(planner + "compare([K(copy.deepcopy(S)).go])") == ""
  expect with_runners(planner + "k = K(S); mystery(k.count)") == ""
}

test "but that isn't repeated if the object is reported for going to unknown code" {
  expect with_runners(planner + "mystery(K(S).go)\nlook()") == "mystery:K(S).go? 5>6"
}

test "a table may be filled by one of the program's decorators" {
  (registry, decorator) = each(
    ("T = []\ndef add(f): T.append(f); return f", "add"),
    ("T = []\ndef add(name): return lambda f: T.append(f) or f", "add('road')"),
    ("T = []\nclass R:\n  def add(s, f): T.append(f); return f\nr = R()", "r.add"),
  )
  filled = "{registry}\n@{decorator}\ndef g(): x = S; x.clear()\n"
  expect with_runners("def f(): T[0](); look()\n" + filled) == "g:S? 1>1"
  expect with_runners(filled + "for run in T: run()").starts_with("g:S? ")
  expect with_runners(filled + "print(len(T), S)") == ""
}

test "but a decorator isn't taken to run its function" {
  expect with_runners("@mystery\ndef g(): x = S; x.clear()\nlook()") == ""
}

test "a static or a class method may be the one that's called, where the class isn't known" {
  method = each("@staticmethod\n  def go(n)", "@classmethod\n  def go(c, n)")
  expect with_runners("class K:\n  {method}: road()\ndef f(all):\n  for k in all: k.go(1)")
    == "road:S? 3>5"
}

test "every function in a long list is followed to its helper" {
  each_one = List.filled_by(1200, n => "def f{n}(): road()\n").join("")
  names = List.filled_by(1200, n => "f{n}").join(", ")
  expect findings_in("{holders}\n{runners}\n{each_one}compare([{names}])").size == 1200
}

test "a direct call's report gains only a sure change that a handed function uses" {
  (change, count) = each(("x['south'].clear()", 2), ("mystery(x['south'])", 1))
  source = """
    {holders}
    {runners}
    def f(x):
      x['north'].clear()
      {change}
    f(S); print(S['north']); compare([lambda: print(S['south'])])
    """
  expect findings_in(source) is [finding] and finding.causes.size == count
}

test "a computed name may find a method of a class, of its object, or of what a helper is given" {
  source = """
    S = dict(north=[1])
    def drain(stock): stock['north'].pop()
    class K:
      def __init__(k): k.own = dict(north=[1])
      @staticmethod
      def road(): dict(S)['north'].pop()
      def air(k): k.own['north'].pop()
    def run(plans): getattr(plans, name)()
    def show(plans): print(getattr(plans, name))
    k = K()
    for name in names:
    """
  (scene, names) = each(
    ("getattr(K, name)()", "K.road"),
    ("getattr(k, name)()", "K.air K.road"),
    ("pool.submit(getattr(K, name))", "K.road"),
    ("run(K)", "K.road"),
    ("getattr(K, 'air')(K())", ""),
    ("show(k)", ""),
    ("getattr(mystery, name)()", ""),
    ("globals()[name]()", ""),
  )
  found = findings_in("{source} {scene}").map(finding => finding.input.callee)
  expect found.filter(callee => callee.starts_with("K.")).sorted().join(" ") == names
}

test "a scenario that's run from a list may alter the stock" with scenarios {
  source = """
    import copy
    STOCK = \{"north": \{"water": 900}}
    def by_road():
        trial = STOCK.copy()
        trial["north"]["water"] -= 200
        return trial["north"]["water"]
    def by_air():
        trial = copy.deepcopy(STOCK)
        trial["north"]["water"] -= 50
        return trial["north"]["water"]
    def compare(scenarios):
        return [run() for run in scenarios]
    print(compare([by_road, by_air]))
    """
  expected = """
    plan.py:11: def compare
      scenarios: may be changed; needs a deep copy
        passes scenarios[*] to unknown code at plan.py:12: return [run() for run in scenarios]

    plan.py:13: by_road may alter STOCK, which is used again
      changes the entry STOCK["north"]["water"], if it's called, at plan.py:5: trial["north"]["water"] -= 200
      used again at plan.py:13: print(compare([by_road, by_air]))
      needs a copy of depth 2

    Inputs that are used again: 0 altered, 1 possibly altered.

    """
  expect_report(source, 1, expected)
}

test "so may one that's handed to a pool" with scenarios {
  source = """
    from concurrent.futures import ThreadPoolExecutor
    from functools import cache
    @cache
    def load_stock():
        return \{"north": \{"water": 900}}
    def try_convoy(trucks):
        stock = load_stock()
        stock["north"]["water"] -= 200
        return stock["north"]["water"] / trucks
    pool = ThreadPoolExecutor(1)
    print(list(pool.map(try_convoy, (2, 3))))
    """
  expected = """
    plan.py:6: def try_convoy
      trucks: not changed

    plan.py:11: try_convoy may alter load_stock(), which is used again
      changes the entry load_stock()["north"]["water"], if it's called, at plan.py:8: stock["north"]["water"] -= 200
      used again at plan.py:11: print(list(pool.map(try_convoy, (2, 3))))
      needs a copy of depth 2

    Inputs that are used again: 0 altered, 1 possibly altered.

    """
  expect_report(source, 1, expected)
}

test "a handed function's helper is reported at its own call" with scenarios {
  source = """
    from scipy.optimize import minimize_scalar
    STOCK = \{"north": \{"water": 900}}
    def draw(litres):
        trial = dict(STOCK)
        trial["north"]["water"] -= 200
        return abs(trial["north"]["water"] - litres)
    def shortfall(share):
        return draw(share * 900)
    minimize_scalar(shortfall)
    """
  expected = """
    plan.py:3: def draw
      litres: not changed
    plan.py:7: def shortfall
      share: not changed

    plan.py:8: draw may alter STOCK, which is used again
      changes the entry STOCK["north"]["water"], if it's called, at plan.py:5: trial["north"]["water"] -= 200
      used again at plan.py:9: minimize_scalar(shortfall)
      needs a copy of depth 2

    Inputs that are used again: 0 altered, 1 possibly altered.

    """
  expect_report(source, 1, expected)
}

test "a function that's only counted, or makes a deep enough copy, isn't reported" with scenarios {
  source = """
    STOCK = \{"north": \{"water": 900}}
    LOG = []
    def by_road():
        trial = \{name: dict(each) for name, each in STOCK.items()}
        trial["north"]["water"] -= 200
        LOG.append("road")
        return trial["north"]["water"]
    def by_air():
        trial = STOCK.copy()
        trial["north"]["water"] -= 50
        return trial["north"]["water"]
    def compare(scenarios):
        return [run() for run in scenarios]
    def count(scenarios):
        return len(scenarios)
    print(compare([by_road]), count([by_road, by_air]))
    print(STOCK, LOG)
    """
  expected = """
    plan.py:12: def compare
      scenarios: may be changed; needs a deep copy
        passes scenarios[*] to unknown code at plan.py:13: return [run() for run in scenarios]
    plan.py:14: def count
      scenarios: not changed

    No altered input is used again.

    """
  expect_report(source, 0, expected)
}

test "a helper behind a method of an unknown class is reported at its own call" with scenarios {
  source = """
    STOCK = \{"north": \{"water": 900}}
    def draw():
        trial = STOCK.copy()
        trial["north"]["water"] -= 200
        return trial["north"]["water"]
    class Scenario:
        def run(self):
            return draw()
    def compare(scenarios):
        return [each.run() for each in scenarios]
    print(compare([Scenario(), Scenario()]))
    """
  expected = """
    plan.py:7: def Scenario.run
      self: not changed
    plan.py:9: def compare
      scenarios: may be changed; needs a deep copy
        passes scenarios[*] to unknown code at plan.py:10: return [each.run() for each in scenarios]

    plan.py:8: draw may alter STOCK, which is used again
      changes the entry STOCK["north"]["water"], if this class's method is the one called, at plan.py:4: trial["north"]["water"] -= 200
      used again at plan.py:10: return [each.run() for each in scenarios]
      needs no copy, or a copy of depth 2, depending on the types

    Inputs that are used again: 0 altered, 1 possibly altered.

    """
  expect_report(source, 1, expected)
}

test "a scenario that's taken from a global table is reported where it's called" with scenarios {
  source = """
    STOCK = \{"north": \{"water": 900}}
    def by_road():
        trial = STOCK.copy()
        trial["north"]["water"] -= 200
        return trial["north"]["water"]
    def by_air():
        return STOCK["north"]["water"] - 50
    SCENARIOS = \{"road": by_road, "air": by_air}
    def main():
        for name, run in SCENARIOS.items():
            print(name, run())
    main()
    """
  expected = """
    plan.py:11: by_road may alter STOCK, which is used again
      changes the entry STOCK["north"]["water"], if it's called, at plan.py:4: trial["north"]["water"] -= 200
      used again at plan.py:11: print(name, run())
      needs a copy of depth 2

    Inputs that are used again: 0 altered, 1 possibly altered.

    """
  expect_report(source, 1, expected)
}

test "a scenario that's found by getattr may be any of the object's methods" with scenarios {
  source = """
    STOCK = \{"north": \{"water": 900}}
    class Plans:
        def by_road(self):
            trial = STOCK.copy()
            trial["north"]["water"] -= 200
        def by_air(self):
            return STOCK["north"]["water"]
    plans = Plans()
    for mode in ("road", "air"):
        getattr(plans, "by_" + mode)()
    """
  expected = """
    plan.py:3: def Plans.by_road
      self: not changed
    plan.py:6: def Plans.by_air
      self: not changed

    plan.py:10: Plans.by_road may alter STOCK, which is used again
      changes the entry STOCK["north"]["water"], if it's called, at plan.py:5: trial["north"]["water"] -= 200
      used again at plan.py:10: getattr(plans, "by_" + mode)()
      needs a copy of depth 2

    Inputs that are used again: 0 altered, 1 possibly altered.

    """
  expect_report(source, 1, expected)
}
