// Functions that are handed over or looked up, and not called by name.
import ../analysis
import ../changes { needed_depth }
import ../helpers { program_of }
import ./scenes { findings_in, holders, runners, with_runners }

test "a handed function may alter its default, or what it passes to a helper" {
  expect with_runners("def f(x=S): drain(x['north'])\ncompare([f])") == "f:x? 2>2"
  expect with_runners("def f(): drain(S['north'])\nmystery(f)") == "drain:S['north']? 1>2"
  expect with_runners("compare([lambda: load().clear()])") == "<lambda>:load()? 1>1"
  expect with_runners("compare([lambda: road()])") == "road:S? 1>1"
  expect with_runners("def f(run=road): run()\nmystery(f)") == "road:S? 2>2"
}

test "a handed function needs the copy that a direct call would" {
  scenario = "{holders}\ndef f(n=0): x = S; {each("x[n] -= n", "x[n].clear()", "drain(x[n])")}\n"
  [direct] = findings_in(scenario + "f(); f()") else panic("one call is reported")
  [handed] = findings_in(scenario + "mystery(f)") else panic("one call is reported")
  expect needed_depth(handed.all_changes()) == needed_depth(direct.all_changes())
  expect not handed.is_known()
}

test "a handed function uses what an earlier call has altered" {
  expect with_runners("road()\ncompare([look])") == "road:S 1>2"
  expect with_runners("def f(): compare([look])\ndrain(S['north'])\nf()") == "drain:S['north'] 2>3"
  expect with_runners("def f(run): road(); run()\nf(look)") == "road:S 1>2"
  expect with_runners("road()\ncompare([lambda: print(S['south'])])") == ""
}

test "a report on a direct call is the same if a function is handed over too" {
  expect with_runners("road()\ncompare([look])\nlook()") == "road:S 1>3"
  expect with_runners("def f(): road()\nf()\nlook()\ncompare([f])") == "road:S 1>3"
}

test "a handed function that only reads isn't reported, though unknown code gets its data" {
  expect with_runners("mystery(look, S)") == ""
  expect with_runners("def f(x):\n  def g(): print(x)\n  mystery(g); mystery(g)") == ""
}

test "functions whose defaults lead to each other are each run" {
  ring = List.filled_by(20, n => "def f{n}(x=all): mystery(x)\nall.append(f{n})\n").join("")
  expect with_runners("all = [road]\n{ring}mystery(f0)").contains("road:S? 42>42")
}

test "a method of an unknown class may alter what it passes to a helper" {
  class = "class K:\n  def go(s, x=None): drain(S['north'])\n"
  expect with_runners(class + "def f(all):\n  for k in all: k.go()") == "drain:S['north']? 2>4"
  expect with_runners(class + "def f(k): k.go()") == ""
  expect with_runners(class + "def f(k): k.go(1, 2); look()") == ""
}

test "a helper that's reached by name too is reported as it would be without the guess" {
  source = "{holders}\n{runners}\nclass K:\n  def go(s): road()\nK().go(); look()\n"
  [direct] = findings_in(source) else panic("one call is reported")
  expect findings_in(source + "def f(a, b): a.go(); b.go(); mystery(f)") == [direct]
}

test "a function that's looked up runs once, and one that's handed on any number of times" {
  table_of = "T = dict(a=road, b=look)\n"
  expect with_runners(table_of + "def f(): T['a']()") == ""
  expect with_runners(table_of + "def f(n): T[n]()") == ""
  expect with_runners(table_of + "def f():\n  T['a']()\n  T['b']()") == "road:S? 3>4"
  expect with_runners(table_of + "def f(): mystery(T)") == "road:S? 2>2"
}

test "a table is followed through copies, other names and other scopes" {
  filled = each(
    "A = dict(a=road); T = dict(A)",
    "A = [road]; T = dict(a=A[0], b=A)",
    "T = dict()\ndef fill(): T['a'] = road",
    "A = dict(a=road)\ndef fill():\n  global T\n  T = A.copy()",
    "A = dict(x=dict(a=road))\ndef fill():\n  global T\n  T = A['x']",
  )
  expect with_runners("def f(): T['a'](); look()\n{filled}") == "road:S? 1>1"
  expect with_runners("def f(): T['c'](); look()\n{filled}") == ""
}

test "a function may be put deep inside a table that's made elsewhere" {
  filled = each(
    "T = dict(x=dict(y=[]))\ndef fill(): T['x']['y'].append(road)",
    "T = copy.deepcopy(dict(x=dict(y=[road])))",
  )
  expect with_runners("def f(): T['x']['y'][0](); look()\n{filled}") == "road:S? 1>1"
}

test "a table may be in another file" {
  loaded = program_of([
    ("plan.py", "from roads import T\nfor run in T: run()"),
    ("roads.py", "S = [1]\ndef road(): x = S; x.pop()\nT = [road]"),
  ])
  expect analysis.analyze(loaded).findings is [finding] and finding.input.callee == "road"
}

test "a bound method, an object that can be called and a class are run like any function" {
  class = "class K:\n  def {each("go", "__call__", "__init__")}(s): x = S; x.clear()\n"
  (handed, name) = if class.contains("go") {
    ("K().go", "go")
  } else if class.contains("call") {
    ("K()", "__call__")
  } else {
    ("K", "__init__")
  }

  expect with_runners(class + "compare([{handed}])") == "K.{name}:S? 3>3"
  expect with_runners(class + "T = [{handed}]\ndef f(): T[0](); look()") == "K.{name}:S? 4>4"
  expect with_runners(class + "print(len([{handed}]))") == ""
}

const planner = """
  class K:
    def __init__(s, stock): s.stock = stock
    def go(s): x = s.stock.copy(); x['north'].clear()
    def count(s): s.runs = 1; mystery(s.stock)

  """

test "a bound method's next run uses what it has altered inside its object" {
  expect with_runners(planner + "k = K(S); mystery(k.go)") == "K.go:s? 5>5"
  expect with_runners(planner + "compare([K(S).go, K(S).go])") == "K.go:s? 5>5"
  expect with_runners(planner + "def f(k: K): mystery(k.go)") == "K.go:s? 5>5"
  expect with_runners(planner + "T = [K(S).go]\ndef f(): T[0](); T[0]()") == "K.go:s? 6>6"
  expect with_runners(planner + "compare([K(copy.deepcopy(S)).go])") == ""
  expect with_runners(planner + "k = K(S); mystery(k.count)") == ""
}

test "but that isn't repeated if the object is reported for going to unknown code" {
  expect with_runners(planner + "mystery(K(S).go)\nlook()") == "mystery:K(S).go? 5>6"
}

test "a table may be filled by one of the program's decorators" {
  (registry, decorator) = each(
    ("T = []\ndef add(f): T.append(f); return f", "add"),
    ("T = []\ndef add(name): return lambda f: T.append(f) or f", "add('road')"),
    ("T = []\nclass R:\n  def add(s, f): T.append(f); return f\nr = R()", "r.add"),
  )
  filled = "{registry}\n@{decorator}\ndef g(): x = S; x.clear()\n"
  expect with_runners("def f(): T[0](); look()\n" + filled) == "g:S? 1>1"
  expect with_runners(filled + "for run in T: run()").starts_with("g:S? ")
  expect with_runners(filled + "print(len(T), S)") == ""
}

test "but a decorator isn't taken to run its function" {
  expect with_runners("@mystery\ndef g(): x = S; x.clear()\nlook()") == ""
}

test "a static or a class method may be the one that's called, where the class isn't known" {
  method = each("@staticmethod\n  def go(n)", "@classmethod\n  def go(c, n)")
  expect with_runners("class K:\n  {method}: road()\ndef f(all):\n  for k in all: k.go(1)")
    == "road:S? 3>5"
}

test "every function in a long list is followed to its helper" {
  each_one = List.filled_by(1200, n => "def f{n}(): road()\n").join("")
  names = List.filled_by(1200, n => "f{n}").join(", ")
  expect findings_in("{holders}\n{runners}\n{each_one}compare([{names}])").size == 1200
}

test "a direct call's report gains only a sure change that a handed function uses" {
  (change, count) = each(("x['south'].clear()", 2), ("mystery(x['south'])", 1))
  source = """
    {holders}
    {runners}
    def f(x):
      x['north'].clear()
      {change}
    f(S); print(S['north']); compare([lambda: print(S['south'])])
    """
  expect findings_in(source) is [finding] and finding.causes.size == count
}

test "a computed name may find a method of a class, of its object, or of what a helper is given" {
  source = """
    S = dict(north=[1])
    def drain(stock): stock['north'].pop()
    class K:
      def __init__(k): k.own = dict(north=[1])
      @staticmethod
      def road(): dict(S)['north'].pop()
      def air(k): k.own['north'].pop()
    def run(plans): getattr(plans, name)()
    def show(plans): print(getattr(plans, name))
    k = K()
    for name in names:
    """
  (scene, names) = each(
    ("getattr(K, name)()", "K.road"),
    ("getattr(k, name)()", "K.air K.road"),
    ("pool.submit(getattr(K, name))", "K.road"),
    ("run(K)", "K.road"),
    ("getattr(K, 'air')(K())", ""),
    ("show(k)", ""),
    ("getattr(mystery, name)()", ""),
    ("globals()[name]()", ""),
  )
  found = findings_in("{source} {scene}").map(finding => finding.input.callee)
  expect found.filter(callee => callee.starts_with("K.")).sorted().join(" ") == names
}
