import ./analysis
import ./changes { needed_depth }
import ./helpers { plan_of, program_of }

const callees = """
  import copy
  def drain(stock):
    stock['water'].pop()
    return stock
  def reset(stock): stock['water'] = 0
  def spend(stock, amount): stock['water'] -= amount
  def show(stock): print(stock)
  """

fn findings_in(source: Str) -> List<Finding> {
  loaded = plan_of("{source}\n{callees}")
  analysis.analyze(loaded).findings
}

// Spells the reports on a scene that follows some other code. "road:S? 2>3" says that the call of
// road on the scene's line 2 may alter S, which is used again on line 3. A sure report has no "?".
fn reported_after(start: Str, scene: Str) -> Text {
  offset = start.count("\n")
  findings_in(start + scene)
    .map(finding => {
      input = finding.input
      doubt = if finding.is_known() { "" } else { "?" }
      uses =
        finding.reuses.map(each => if each is :later(at) { "{at.line - offset}" } else { "shared" })
      "{input.callee}:{input.argument}{doubt} {input.call.line - offset}>{uses.join(",")}"
    })
    .join(" ")
}

// The scene is the body of a function f(a, b).
fn reported_in_body(body: Str) -> Text {
  reported_after("def f(a, b):\n", "  " + body.replace("\n", "\n  "))
}

test "an altered input is reported when it's used again" {
  later = each(
    "show(a)",
    "return a",
    "x = a['water'][0]",
    "if a['water']: pass",
    "drain(a)",
    "print([a])",
    "for x in a['water']: pass",
    `f'{a}'`,
  )
  expect reported_in_body("drain(a)\n{later}") == "drain:a 1>2"
}

test "it isn't reported if the altered part is never seen" {
  later = each("pass", "show(b)", "show(a['fuel'])", "len(a)", "a = []; show(a)", "b.append(a)")
  expect reported_in_body("show(a)\ndrain(a)\n{later}") == ""
  expect reported_in_body("reset(a)\nshow(a['fuel'])") == ""
  expect reported_in_body("if b: drain(a)\nelse: show(a)") == ""
}

test "a use through an alias counts" {
  expect reported_in_body("x = a['water']\ndrain(a)\nshow(x)") == "drain:a 2>3"
  expect reported_in_body("x = dict(water=b)\ndrain(x)\nshow(b)") == "drain:x 2>3"
  expect reported_in_body("try: drain(a)\nexcept E: show(a)") == "drain:a 1>2"
}

test "only a deep enough copy protects the original" {
  expect reported_in_body("reset(dict(a))\nshow(a)") == ""
  expect reported_in_body("drain(dict(a))\nshow(a)") == "drain:dict(a) 1>2"
  expect reported_in_body("x = drain(\{k: list(v) for k, v in a.items()})\nshow([a, x])") == ""
  expect reported_in_body("x = drain(copy.deepcopy(a))\nshow([a, x])") == ""
}

test "a loop's next round uses what the last one altered" {
  expect reported_in_body("for _ in b:\n  drain(a)") == "drain:a 2>2"
  expect reported_in_body("x = copy.deepcopy(a)\nfor _ in b: drain(x)") == "drain:x 2>2"
  expect reported_in_body("for _ in b:\n  x = copy.deepcopy(a)\n  drain(x)") == ""
  expect reported_in_body("min(b, key=lambda route: reset(a))") == "reset:a 1>1"
}

test "unknown code may have altered it" {
  expect reported_in_body("mystery(a)\nshow(a)") == "mystery:a? 1>2"
  expect reported_in_body("mystery(copy.deepcopy(a))\nshow(a)") == ""
}

test "a global is used again by the next call" {
  source = "STOCK = dict(water=[1])\ndef attempt(): drain(STOCK)\nattempt()\n"
  expect findings_in(source).is_empty()
  expect findings_in(source + "attempt()") is [finding] and finding.input.call.line == 2
}

test "the caller's data settles how deep an operator goes" {
  (water, levels) = each(("9", 1), ("set()", 2))
  [finding] = findings_in("def f(n):\n  s = dict(water={water})\n  spend(s, n)\n  show(s)")
    else panic("one call is reported")
  expect needed_depth(finding.input.changes.keys()) == :levels(levels)
}

test "building an object isn't altering it" {
  source = "class D:\n  def __init__(s): s.fill(); print(s)\n  def fill(s): s.x = []\nprint(D())"
  expect findings_in(source).is_empty()
}

test "a loop's other items aren't uses of the one that was altered" {
  start = each("pass", "a = [dict(water=[1]), dict(water=[2])]", "a = [dict(water=[n]) for n in b]")
  (draining, input) = each(
    ("for x in a: drain(x)", "x"),
    ("for n, x in enumerate(a): drain(dict(x))", "dict(x)"),
    ("for n in range(len(a)): drain(a[n])", "a[n]"),
    ("while a: drain(a.pop())", "a.pop()"),
    ("map(drain, a)", "each item"),
  )
  expect reported_in_body("{start}\n{draining}") == ""
  expect reported_in_body("{start}\n{draining}\nshow(a)") == "drain:{input} 2>3"
}

test "but the whole list, a fixed item and a second pass are" {
  expect reported_in_body("for x in a:\n  show(a)\n  drain(x)") == "drain:x 3>2"
  expect reported_in_body("for x in a: drain(a[0])") == "drain:a[0] 1>1"
  expect reported_in_body("for _ in b:\n  for x in a: drain(x)") == "drain:x 2>2"
}

test "scenarios that share their stock are reported" {
  scenarios = each("[dict(a), dict(a), dict(b)]", "[dict(a) for _ in b]")
  expect reported_in_body("for x in {scenarios}: drain(x)") == "drain:x 1>1"
  expect reported_in_body("def run(all):\n  for x in all: drain(x)\nrun({scenarios})")
    == "f.run:{scenarios} 3>shared"
  expect reported_in_body("def run(x, y): drain(x); drain(y)\nrun(dict(a), dict(a))")
    == "f.run:dict(a) 2>shared"
  expect reported_in_body("def run(x, y): drain(x); drain(y)\nrun(a, b)") == ""
}

test "of the arguments that a function collects, only the altered one is named" {
  found = findings_in("def g(**all): all['x'].pop()\ndef f(a, b): g(x=a, y=b); show(a)")
  expect found is [finding] and finding.input.argument == "a"
}

test "a cache that's written by hand, or a cached class, keeps what was altered" {
  loader = each(
    "S = None\ndef load():\n  global S\n  if not S: S = dict(water=[1])\n  return S",
    "S = dict()\ndef load():\n  if not S: S[0] = dict(water=[1])\n  return S[0]",
    "@functools.cache\nclass D:\n  def __init__(s): s.x = dict(water=[1])\ndef load(): return D().x",
  )
  source = "import functools\n{loader}\ndef g(): drain(load())\ndef attempt(): g()\nattempt()\n"
  expect findings_in(source).is_empty()
  expect findings_in(source + "attempt()") is [finding] and finding.input.callee == "drain"
}

test "a cached list is one object, while a loop goes over its items" {
  start = each("a = load()", "a = nested()[0]", "a = P().all")
  cached = """
    import functools
    @functools.cache
    def load(): return [dict(water=[1]), dict(water=[2])]
    @functools.cache
    def nested(): return [[dict(water=[1]), dict(water=[2])]]
    class P:
      @functools.cached_property
      def all(s): return [dict(water=[1]), dict(water=[2])]
    def f():
      {start}
      for x in a:
        drain(x)
    """
  expect findings_in(cached).is_empty()
  expect findings_in(cached + "\n    show(a)") is [_]
}

test "a cached number can't be altered" {
  result = each("1", "n / 2", "1, 'north'")
  loader = "import functools\n@functools.cache\ndef cost(n): return {result}"
  expect findings_in("{loader}\ndef f(): mystery(cost(1)); show(cost(1))").is_empty()
}

test "a cached property is a part of its own object" {
  source = """
    import copy, functools
    class P:
      @functools.cached_property
      def stock(s): return dict(water=[1])
    def attempt(untyped): drain(untyped.stock)
    p = P()

    """
  expect findings_in(source + "for n in range(3): attempt(p)") is [_]
  expect findings_in(source + "attempt(p); show(p.stock)") is [_]
  expect findings_in(source + "drain(p.stock); show(p)") is [_]
  expect findings_in(source + "for n in range(3): attempt(P()); attempt(copy.deepcopy(p))")
    .is_empty()
}

test "a default of None, a number or a string is never reported" {
  default = each(
    "None",
    "-1",
    "2.5",
    "'x'",
    "24 * 60 * 60",
    "2 * math.pi",
    "float('inf')",
    "N",
    "M",
    "(N, 1)",
  )
  calls = each("g(); g()", "def f(): g(); g()", "def f(): g()\nf(); f()")
  constants = "import math\nN = 2.5 * 2\nM: int = mystery()"
  expect findings_in("{constants}\ndef g(n={default}): mystery(n)\n{calls}").is_empty()
}

test "nor is a default that's a function or a class" {
  default = each("show", "list", "sys.intern", "lambda: 0")
  expect findings_in("import sys\ndef g(x={default}): x()\ndef f(): g(); g()").is_empty()
}

test "a default that goes to unknown code may be altered" {
  expect reported_in_body("def g(x=[]): mystery(x)\ng()\ng()") == "f.g:x? 2>3"
  expect reported_in_body("def g(x=[]): mystery(x)\ng()\ng(b)") == ""
}

test "a default is told apart from the options that may replace it" {
  source = "S = dict(water=[1])\ndef g(stock=S): drain(stock)\ndef f(options): g(**options); "
  expect findings_in(source + "show(S)") is [first] and first.input.is_default
  expect findings_in(source + "show(options)") is [second] and second.input.argument == "options[*]"
}

test "a default's code isn't run again by a call" {
  source = "S = dict(water=[1])\ndef g(x=copy.deepcopy(S), y=[drain(dict(water=[1]))]): pass\n"
  expect findings_in(source + "def f(): drain(S); g()\nf()").is_empty()
  expect findings_in("def g(x=h()): x.pop()\ndef h(y=g()): return y\ndef f(): h()").is_empty()
}

test "an outside object that goes straight to outside code isn't reported" {
  call = each("x.take(200)", "x.get('north')", "mystery(x)", "connect().merge(x)")
  expect reported_in_body("x = read_csv()\n{call}\nshow(x)") == ""
}

test "nor is a date or a path, which can't change" {
  source = """
    from datetime import date
    from pathlib import Path
    START = date.today()
    def label(x, start=START): mystery(x, start)
    def f(day: date):
      folder = Path('plans')
      for n in range(3): label(day); label(folder); label(START)
    """
  expect findings_in(source).is_empty()
}

test "a record's default field shares what it was given" {
  record = "import typing\nS = dict(water=[1])\nclass P(typing.NamedTuple):\n  stock: dict = S\n"
  expect findings_in(record + "def f(): drain(P().stock); show(S)") is [_]
}

test "stock that's imported from a file that wasn't given is watched too" {
  start = "from depots import STOCK, send\n"
  expect findings_in(start + "drain(STOCK); show(STOCK)") is [_]
  expect findings_in(start + "def f(): drain(STOCK)\nf(); f()") is [_]
  expect findings_in(start + "def f(x=STOCK): x.take(1)\nf(); f()") is [_]
  expect findings_in(start + "drain(copy.deepcopy(STOCK)); STOCK.take(1); send(STOCK); show(STOCK)")
    .is_empty()
}

test "a default may even be written in a loop's target" {
  expect reported_in_body("for a[(lambda x=[]: x.pop())()] in b: pass") == ""
}

const holders = """
  import functools, heapq, random
  from depots import SHARED, Ledger
  S = dict(north=dict(water=[1]), south=dict(water=[1]))
  @functools.cache
  def load(): return dict(north=dict(water=[1]), south=dict(water=[1]))
  """

fn with_holders(scene: Str) -> Text { reported_after("{holders}\n", scene) }

// Reports on a function f with this body, which is called twice on the line after it.
fn called_twice(body: Str) -> Text {
  with_holders("def f(n=0):\n  {body.replace("\n", "\n  ")}\nf(); f()")
}

test "a change to fetched data is reported however it's written" {
  change = each("x.clear()", "del x[n]", "x |= dict(a=1)", "random.shuffle(x)", "x[n][0] = 1")
  (fetch, name) = each(("S['north']", "S"), ("load()", "load()"))
  expect called_twice("x = {fetch}; {change}") == "f:{name} 3>3"
  expect called_twice("load()['north'] = 0; print(load())") == "f:load() 3>3"
  expect called_twice("for x in S.values(): x.clear()") == "f:S 3>3"
  expect called_twice("random.choice(list(S.values()))['water'].pop()") == "f:S 3>3"
  expect called_twice("x = SHARED.copy(); x['north']['water'] -= 1") == "f:SHARED 3>3"
  expect called_twice("for x in (S, load()): x.clear()") == "f:S 3>3 f:load() 3>3"
}

test "but not if it starts from the holder's own name" {
  change = each(
    "S['north']['water'].pop()",
    "S.get('north').clear()",
    "S.setdefault(n, []).append(1)",
    "heapq.heappush(S['north']['water'], 1)",
    "global S; S |= dict(a=1)",
    "global S; S = load(); S.clear()",
    "S['all'] = load(); S[n].clear()",
    "SHARED['north'] = 0; print(SHARED)",
    "import plan; plan.S.clear()",
  )
  expect called_twice(change) == ""
  expect with_holders("class K:\n  all = []\n  def add(): K.all.append(1)\nK.add(); K.add()") == ""
}

test "nor if the data is the function's own" {
  expect with_holders("x = S.copy(); x['north'].clear(); load().clear(); print(S, load())") == ""
  expect called_twice("x = []; S[n] = x; x.append(1)") == ""
  expect called_twice("@functools.cache\ndef g(): return [1]\ng().pop()") == ""
  expect called_twice("class K: all = []\nx = K.all; x.append(1)") == ""
}

test "nor for a number, or for a direct call of an outside object's method" {
  expect with_holders("N = 2.5\ndef f(n): x = N; x += n\ndef g(n): f(n); f(n)") == ""
  expect with_holders("L = Ledger()\ndef f(): x = L; x.take(1); send(x)\nf(); f()") == ""
}

test "a closure's stock outlasts the function that made it" {
  maker = "def make():\n  s = [1]\n  def g(): x = s; x.pop()\n  return g\n"
  expect with_holders(maker + "g = make(); g(); g()") == "make.g:s 5>5"
  expect with_holders(maker + "def f(): make()()\nf(); f()") == ""
}

test "what a call alters by way of an argument isn't reported twice" {
  expect with_holders("def f(x): (x or S).clear()\nf(S); print(S)") == "f:S 2>2"
  expect with_holders(
    "class K:\n  all = []\n  def add(s): x = s.all; x.pop()\nk = K(); k.add(); k.add()"
  ) == "K.add:k 4>4"
  expect called_twice("x = load(); drain(x['north'])") == "drain:x['north'] 2>3"
}

test "a global that's set on the way to the call is still watched" {
  source = "T = None\ndef f(): x = T; x.pop()\ndef g():\n  global T\n  T = [1]; f()\ng(); print(T)"
  expect with_holders(source) == "f:T 5>6"
}

test "so is a cache that's too large to follow" {
  rows = "[[0]], ".repeat(200)
  (loader, expected) = each(
    ("@functools.cache\ndef big(): return [{rows}]", "f:big()"),
    ("T = dict()\ndef big():\n  if not T: T[0] = [{rows}]\n  return T[0]", "f:T"),
    ("T = None\ndef big():\n  global T\n  if not T: T = [{rows}]\n  return T", "f:T"),
  )
  later = each("f()", "print(big())")
  line = loader.lines().size + 2
  expect with_holders("{loader}\ndef f(): big()[0][0]{each(".pop()", "[0] = 1")}\nf(); {later}")
    == "{expected} {line}>{line}"
  expect with_holders("{loader}\ndef f(): print(big()[0].copy())\nf(); {later}") == ""
}

test "a later call counts only if it uses the part that was altered" {
  (fetch, name) = each(("S", "S"), ("load()", "load()"))
  start = "def f(): x = {fetch}; x['north']['water'].pop()\ndef g(): x = {fetch}; "
  use = each("print(x['PART'])", "len(x['PART']['water'])", "x['PART']['water'][0] = 0")
  expect with_holders(start + "{use.replace("PART", "north")}\nf(); g()").starts_with("f:{name}")
  expect with_holders(start + "{use.replace("PART", "south")}\nf(); g()") == ""
  expect with_holders(start + "return x\nf(); print(g())") == "f:{name} 3>3"
  expect with_holders(start + "return x\nf(); print(g()['south'])") == ""
}

test "a call in a loop over fetched data isn't taken to alter a new item each time" {
  fetch = each("S", "load()")
  drains = "def f():\n  for x in {fetch}.values(): x['water'].pop()\n"
  expect with_holders(drains + "for x in {fetch}.values(): f()") == "f:{fetch} 3>3"
  expect with_holders("def f(): x = T; x['water'].pop()\nfor T in {fetch}.values(): f()") == ""
}

test "a use is seen through a recursion" {
  start = "def f(): x = S; x['north']['water'].pop()\n"
  ring = "def g(): h(); print(S['north'])\ndef h(): k()\ndef k(): print(S['south']); g()\n"
  expect with_holders(start + ring + "f(); {each("g", "h", "k")}()") == "f:S 5>5"
  expect with_holders(start + "def g(n): n and g(n)\ndef h(): g(S['south'])\nf(); h()") == ""
}

test "a method that Python calls by itself makes its change for the function that fetched" {
  start = """
    class K:
      def __init__(s): s.rows = [1]
      def __isub__(s, n): s.rows.pop(); return s
      def __enter__(s): s.rows.pop()
      def __exit__(s, *error): pass
      @property
      def next(s): return s.rows.pop()
    k = K()
    def f():
      global k
    """
  change = each("X -= 1", "X.next", "with X: pass")
  end = "\nf(); print(k.rows)"
  expect with_holders("{start}\n  x = k\n  {change.replace("X", "x")}{end}") == "f:k 13>13"
  expect with_holders("{start}\n  {change.replace("X", "k")}{end}") == ""
}

test "but building a cached object isn't altering it" {
  class = "@functools.cache\nclass K:\n  def __init__(s): s.rows = []\n"
  expect with_holders(class + "def f(): print(K())\nf(); f()") == ""
}

test "an in-place operator may alter a fetched object of an outside class" {
  start = "L = Ledger()\n@functools.cache\ndef read(): return Ledger()\n"
  (fetch, name) = each(("L", "L"), ("read()", "read()"), ("L.copy()", "L"))
  expect with_holders(start + "def f(): x = {fetch}; x -= 200\nf(); print(L, read())")
    == "f:{name}? 5>5"
  expect with_holders(start + "def f():\n  global L\n  L -= 200\nf(); f()") == ""
}

test "so may a fetched list's method that's called by another name" {
  expect with_holders("R = []\ndef f(): x = R; add = x.append; add(1)\nf(); print(R)") == "f:R? 3>3"
  expect with_holders("R = dict(a=show)\ndef f(n): run = R[n]; run()\nf(1); print(R)") == ""
}

test "a method may alter what it fetches, though its object's class isn't known" {
  (fetch, name) = each(("S", "S"), ("load()", "load()"))
  class = "class K:\n  def go(s): x = {fetch}; x['north'].clear()"
  (scene, lines) = each(
    ("def g(all):\n  for k in all: k.go()", "4>4"),
    ("def g(k): k.go()\ng(K()); g(K())", "3>4"),
    ("def g(k): k.go()\ng(K()); print({fetch})", "3>4"),
  )
  expect with_holders("{class}\n{scene}") == "K.go:{name}? {lines}"
}

test "a class's variable needs a copy of its own, unless the object has the field" {
  (start, names) = each(("pass", "K.all"), ("s.all = []", ""))
  class = "class K:\n  all = []\n  def __init__(s): {start}\n  def add(s): s.all.append(1)\n"
  expect findings_in(class + "k = K(); k.add(); print(k.all)") is [finding]
    and finding.input.uncopied.keys().join(" ") == names
}

fn depth_for(source: Str) -> changes.Depth {
  [finding] = findings_in(source) else panic("one call is reported")
  needed_depth(finding.input.changes.keys())
}

test "a property may lead further down than an untyped function can see" {
  (getter, depth) = each(("s.rows", changes.Depth.levels(2)), ("s.rows[0]", :deep))
  class = """
    class K:
      def __init__(s): s.rows = [[1]]
      @property
      def top(s): return {getter}
    all = [K()]

    """
  expect depth_for(class + "def f(k): k.top.pop()\nf(all[0]); print(all)") == depth
  expect depth_for(class + "def f(): k = all[0]; k.top.pop()\nf(); print(all)")
    == if depth == :deep { depth } else { :levels(3) }
  expect depth_for(class + "def f(k: K): k.top.pop()\nf(all[0]); print(all)")
    == if depth == :deep { :levels(3) } else { depth }
}

test "an object's own __iter__ doesn't make its items shared, nor hide that they are" {
  start = """
    class K:
      def __init__(s, rows): s.rows = rows
      def __iter__(s): return iter(s.rows)
    def run(all):
      for x in all: drain(x)
    a = dict(water=[1]); b = dict(water=[1])

    """
  expect findings_in(start + "run(K([dict(a), dict(b)]))").is_empty()
  expect findings_in(start + "run(K([dict(a), dict(a)]))") is [finding]
    and finding.reuses == [:shared]
}

const runners = """
  def road(n=0): x = S; x['north']['water'].pop()
  def look(): print(S['north'])
  def compare(all): return [run() for run in all]
  """

fn with_runners(scene: Str) -> Text { reported_after("{holders}\n{runners}\n", scene) }

test "a handed function may alter its default, or what it passes to a helper" {
  expect with_runners("def f(x=S): drain(x['north'])\ncompare([f])") == "f:x? 2>2"
  expect with_runners("def f(): drain(S['north'])\nmystery(f)") == "drain:S['north']? 1>2"
  expect with_runners("compare([lambda: load().clear()])") == "<lambda>:load()? 1>1"
  expect with_runners("compare([lambda: road()])") == "road:S? 1>1"
  expect with_runners("def f(run=road): run()\nmystery(f)") == "road:S? 2>2"
}

test "a handed function needs the copy that a direct call would" {
  scenario = "{holders}\ndef f(n=0): x = S; {each("x[n] -= n", "x[n].clear()", "drain(x[n])")}\n"
  [direct] = findings_in(scenario + "f(); f()") else panic("one call is reported")
  [handed] = findings_in(scenario + "mystery(f)") else panic("one call is reported")
  expect needed_depth(handed.all_changes()) == needed_depth(direct.all_changes())
  expect not handed.is_known()
}

test "a handed function uses what an earlier call has altered" {
  expect with_runners("road()\ncompare([look])") == "road:S 1>2"
  expect with_runners("def f(): compare([look])\ndrain(S['north'])\nf()") == "drain:S['north'] 2>3"
  expect with_runners("def f(run): road(); run()\nf(look)") == "road:S 1>2"
  expect with_runners("road()\ncompare([lambda: print(S['south'])])") == ""
}

test "a report on a direct call is the same if a function is handed over too" {
  expect with_runners("road()\ncompare([look])\nlook()") == "road:S 1>3"
  expect with_runners("def f(): road()\nf()\nlook()\ncompare([f])") == "road:S 1>3"
}

test "a handed function that only reads isn't reported, though unknown code gets its data" {
  expect with_runners("mystery(look, S)") == ""
  expect with_runners("def f(x):\n  def g(): print(x)\n  mystery(g); mystery(g)") == ""
}

test "functions whose defaults lead to each other are each run" {
  ring = List.filled_by(20, n => "def f{n}(x=all): mystery(x)\nall.append(f{n})\n").join("")
  expect with_runners("all = [road]\n{ring}mystery(f0)").contains("road:S? 42>42")
}

test "a method of an unknown class may alter what it passes to a helper" {
  class = "class K:\n  def go(s, x=None): drain(S['north'])\n"
  expect with_runners(class + "def f(all):\n  for k in all: k.go()") == "drain:S['north']? 2>4"
  expect with_runners(class + "def f(k): k.go()") == ""
  expect with_runners(class + "def f(k): k.go(1, 2); look()") == ""
}

test "a helper that's reached by name too is reported as it would be without the guess" {
  source = "{holders}\n{runners}\nclass K:\n  def go(s): road()\nK().go(); look()\n"
  [direct] = findings_in(source) else panic("one call is reported")
  expect findings_in(source + "def f(a, b): a.go(); b.go(); mystery(f)") == [direct]
}

test "a function that's looked up runs once, and one that's handed on any number of times" {
  table_of = "T = dict(a=road, b=look)\n"
  expect with_runners(table_of + "def f(): T['a']()") == ""
  expect with_runners(table_of + "def f(n): T[n]()") == ""
  expect with_runners(table_of + "def f():\n  T['a']()\n  T['b']()") == "road:S? 3>4"
  expect with_runners(table_of + "def f(): mystery(T)") == "road:S? 2>2"
}

test "a table is followed through copies, other names and other scopes" {
  filled = each(
    "A = dict(a=road); T = dict(A)",
    "A = [road]; T = dict(a=A[0], b=A)",
    "T = dict()\ndef fill(): T['a'] = road",
    "A = dict(a=road)\ndef fill():\n  global T\n  T = A.copy()",
    "A = dict(x=dict(a=road))\ndef fill():\n  global T\n  T = A['x']",
  )
  expect with_runners("def f(): T['a'](); look()\n{filled}") == "road:S? 1>1"
  expect with_runners("def f(): T['c'](); look()\n{filled}") == ""
}

test "a function may be put deep inside a table that's made elsewhere" {
  filled = each(
    "T = dict(x=dict(y=[]))\ndef fill(): T['x']['y'].append(road)",
    "T = copy.deepcopy(dict(x=dict(y=[road])))",
  )
  expect with_runners("def f(): T['x']['y'][0](); look()\n{filled}") == "road:S? 1>1"
}

test "a table may be in another file" {
  loaded = program_of([
    ("plan.py", "from roads import T\nfor run in T: run()"),
    ("roads.py", "S = [1]\ndef road(): x = S; x.pop()\nT = [road]"),
  ])
  expect analysis.analyze(loaded).findings is [finding] and finding.input.callee == "road"
}

test "a bound method, an object that can be called and a class are run like any function" {
  class = "class K:\n  def {each("go", "__call__", "__init__")}(s): x = S; x.clear()\n"
  (handed, name) = if class.contains("go") {
    ("K().go", "go")
  } else if class.contains("call") {
    ("K()", "__call__")
  } else {
    ("K", "__init__")
  }

  expect with_runners(class + "compare([{handed}])") == "K.{name}:S? 3>3"
  expect with_runners(class + "T = [{handed}]\ndef f(): T[0](); look()") == "K.{name}:S? 4>4"
  expect with_runners(class + "print(len([{handed}]))") == ""
}

const planner = """
  class K:
    def __init__(s, stock): s.stock = stock
    def go(s): x = s.stock.copy(); x['north'].clear()
    def count(s): s.runs = 1; mystery(s.stock)

  """

test "a bound method's next run uses what it has altered inside its object" {
  expect with_runners(planner + "k = K(S); mystery(k.go)") == "K.go:s? 5>5"
  expect with_runners(planner + "compare([K(S).go, K(S).go])") == "K.go:s? 5>5"
  expect with_runners(planner + "def f(k: K): mystery(k.go)") == "K.go:s? 5>5"
  expect with_runners(planner + "T = [K(S).go]\ndef f(): T[0](); T[0]()") == "K.go:s? 6>6"
  expect with_runners(planner + "compare([K(copy.deepcopy(S)).go])") == ""
  expect with_runners(planner + "k = K(S); mystery(k.count)") == ""
}

test "but that isn't repeated if the object is reported for going to unknown code" {
  expect with_runners(planner + "mystery(K(S).go)\nlook()") == "mystery:K(S).go? 5>6"
}

test "a table may be filled by one of the program's decorators" {
  (registry, decorator) = each(
    ("T = []\ndef add(f): T.append(f); return f", "add"),
    ("T = []\ndef add(name): return lambda f: T.append(f) or f", "add('road')"),
    ("T = []\nclass R:\n  def add(s, f): T.append(f); return f\nr = R()", "r.add"),
  )
  filled = "{registry}\n@{decorator}\ndef g(): x = S; x.clear()\n"
  expect with_runners("def f(): T[0](); look()\n" + filled) == "g:S? 1>1"
  expect with_runners(filled + "for run in T: run()").starts_with("g:S? ")
  expect with_runners(filled + "print(len(T), S)") == ""
}

test "but a decorator isn't taken to run its function" {
  expect with_runners("@mystery\ndef g(): x = S; x.clear()\nlook()") == ""
}

test "a static or a class method may be the one that's called, where the class isn't known" {
  method = each("@staticmethod\n  def go(n)", "@classmethod\n  def go(c, n)")
  expect with_runners("class K:\n  {method}: road()\ndef f(all):\n  for k in all: k.go(1)")
    == "road:S? 3>5"
}

test "every function in a long list is followed to its helper" {
  each_one = List.filled_by(1200, n => "def f{n}(): road()\n").join("")
  names = List.filled_by(1200, n => "f{n}").join(", ")
  expect findings_in("{holders}\n{runners}\n{each_one}compare([{names}])").size == 1200
}

test "a direct call's report gains only a sure change that a handed function uses" {
  (change, count) = each(("x['south'].clear()", 2), ("mystery(x['south'])", 1))
  source = """
    {holders}
    {runners}
    def f(x):
      x['north'].clear()
      {change}
    f(S); print(S['north']); compare([lambda: print(S['south'])])
    """
  expect findings_in(source) is [finding] and finding.causes.size == count
}

// Gives the names of the inputs that are reported as bound, for a function f that has these
// parameters and empties s.
fn bound_in(parameters: Str, scene: Str) -> Text {
  findings_in(
    "from functools import partial\ndef f({parameters}): s.clear()\nA = []; B = []\n{scene}"
  )
    .filter(finding => finding.input.is_bound)
    .map(finding => finding.input.argument)
    .sorted()
    .join(" ")
}

test "the items of args may be in any placing that leaves no required parameter after them" {
  (parameters, names) = each(
    ("a, s", "B"),
    ("s, b", "A"),
    ("s, a, b", ""),
    ("x, s, b", "A"),
    ("x, s, b=0", "A B"),
    ("x, a, s=0, t=0", "A B"),
    ("x, a, b, c=0, s=0", "B"),
    ("s", ""),
    ("s, *rest", "A"),
    ("a, b, *, s", ""),
    ("s, b, *, k", "A"),
  )
  expect bound_in(parameters, "mystery(f, args=(A, B))") == names
}

test "an item of args may be anywhere in *rest, and is reported once" {
  scene = "def g(*rest): rest[3].clear(); rest[4].clear()\nmystery(g, args=(A,))"
  expect bound_in("s", scene) == "A"
}

test "items whose number isn't known may go to any parameter" {
  expect bound_in("x, s, n", "e = [A]; e.append(1); mystery(f, args=e)") == "e[*]"
  expect bound_in("x, s, n", "def g(*e): mystery(f, args=e)") == "e[*]"
  expect bound_in("x, s, n", "def g(e): mystery(f, args=(A, *e))") == "A e[*]"
  expect bound_in("s, a", "e = [A]; mystery(f, args=e)") == ""
}

test "args goes to every function that unknown code is given along with it" {
  scene = each(
    "mystery(show, jac=f, args=(A,))",
    "mystery([show, f], args=(A,))",
    "partial(mystery, f, args=(A,))",
    "class T(Thread): pass\nT(target=f, args=(A,))",
    "class T(Thread):\n  def __init__(t): super().__init__(target=f, args=(A,))",
  )
  expect bound_in("s", scene) == "A"
}

test "the values of kwargs are bound by keyword" {
  (scene, names) = each(
    ("mystery(f, kwargs=dict(s=A, n=B))", "A"),
    ("mystery(f, kwargs=\{'n': A, 's': B}, args=(A,))", "B"),
    ("D = dict(s=A)\nmystery(f, kwargs=\{**D, 'n': B})", "\{**D, 'n': B}[\"s\"]"),
    ("mystery(f, kwargs=\{key: A})", "\{key: A}[*]"),
    ("def g(options): mystery(f, kwargs=options)", "options[*]"),
    ("D = dict(n=B, s=A)\ndef g(): mystery(f, kwargs=D)", "D[*]"),
    ("def g(options): mystery(f, args=(A,), kwargs=options)", "A options[*]"),
    ("import threading\nclass T(threading.Thread): pass\nT(target=f, kwargs=dict(s=A))", "A"),
  )
  expect bound_in("x, s, n", scene) == names
}

test "an args that's a dict or an object of my own class is the one item" {
  (scene, names) = each(
    ("mystery(f, args=dict(s=A))", "dict(s=A)"),
    ("D = dict(s=A)\ndef g(): mystery(f, args=(D))", "D"),
    ("class K(dict): pass\nk = K()\nmystery(f, args=(k))", "k"),
    ("class K:\n  def clear(k): k.n = 0\nk = K()\nmystery(f, args=(k))", "k"),
    ("import typing\nclass K(typing.NamedTuple): s: list\nmystery(f, args=K(A))", "K(A)[*]"),
  )
  expect bound_in("x, s", scene) == names
}

test "other ways of passing data bind nothing" {
  scene = each(
    "mystery(f, A)",
    "mystery(f, kwargs=dict(t=A))",
    "mystery(f, options=dict(s=A))",
    "mystery(f, [], (A,))",
    "pool.submit(f, A)",
    "mystery(args=(f, A))",
    "def g(run, args): pass\ng(f, args=(A,))",
    "partial(f, args=(A,))",
  )
  expect bound_in("s=0, args=0", scene) == ""
}

test "data may be bound to a method, a class, a callable object or a lambda" {
  class = """
    class K:
      def __init__(k, s=0): k.other = f; s.clear()
      def __call__(k, s): s.clear()
      def go(k, s): s.clear()
      def look(k, s): print(s)
      @classmethod
      def make(c, s): s.clear()
      @staticmethod
      def plain(s): s.clear()
    k = K()
    """
  function = each("k.go", "k", "K", "K.make", "k.make", "K.plain", "k.plain", "lambda s: s.clear()")
  scene = each("partial({function}, A)", "mystery({function}, args=(A,))")
  expect bound_in("s", "{class}\n{scene}").words().has("A")
  expect bound_in("s", "{class}\npartial(K.go, B, A)") == "A"
  expect bound_in("s", "{class}\npartial(k.look, A)") == ""
  expect bound_in("s", "{class}\ndef g(road): partial(road.go, A)") == "A"
}

test "a helper's pool may map over items that its caller knows to be shared" {
  start = """
    def f(s): s['north'].clear()
    def g(trials): pool.map(f, trials)
    def h(trials): g(trials)

    """
  helper = each("g", "h")
  expect with_runners(start + "{helper}([dict(S), dict(S)])")
    == "{helper}:[dict(S), dict(S)]? 4>shared"
  expect with_runners(start + "{helper}([copy.deepcopy(S), copy.deepcopy(S)])") == ""
}

test "a partial passes on the items of a pool's map, after what it has bound" {
  start = "from functools import partial\ndef f(a, s, n=0): s['north'].clear()\n"
  copies = "[dict(S), dict(S)]"
  expect with_runners(start + "pool.map(partial(f, 1, n=2), {copies})") == "f:each item? 3>3"
  expect with_runners(start + "pool.map(partial(f, s=None), {copies})") == ""
  expect with_runners(start + "pool.map(partial(f, 1, dict()), {copies})") == ""
}

test "a helper binds data only to the functions that it's given for that" {
  helper = "def g(run, other): other(); partial(run, A)\n"
  expect bound_in("s", helper + "g(f, show)") == "A"
  expect bound_in("s", helper + "g(show, f)") == ""
  expect bound_in("s", helper + "T = [f]\ndef h(): g(T[0], show)") == "A"
  expect bound_in("s", "def g(run): partial(run, A); g(run.next)\ng(f)") == "A"
}

test "a partial may be bound again in a loop" {
  expect bound_in("a, b, s", "g = f\nwhile B: g = partial(g, A)") == "A"
}

test "an object that's being built may be bound for later runs" {
  expect bound_in("s", "class K:\n  def __init__(k): k.run = partial(f, k)") == "k"
}

test "bound data that goes to unknown code is never harmless" {
  expect bound_in("s", "partial(lambda s: mystery(s), A)") == "A"
}

test "a run that also gets to its data by a global is told that no copy protects that" {
  scene =
    each("functools.partial(f, S)", "mystery(f, args=(S,))", "pool.map(f, [dict(S), dict(S)])")
  scenario = "def f(s): s['north'].clear(); S['south'].clear()"
  found = findings_in("{holders}\n{scenario}\n{scene}").filter(each => each.input.callee == "f")
  expect found is [finding] and finding.input.uncopied.keys() == ["S"]
}

test "a report on bound data stands beside the others about the same data" {
  expect with_runners("import functools\nfunctools.partial(drain, S['north'])\nlook()")
    == "functools.partial:S['north']? 2>3 drain:S['north']? 2>2"
}

test "trials that are made ahead share their depots, however each was copied" {
  trial = each("list(a)", "a[:]", "[d for d in a if d is not closed]")
  expect reported_in_body("trials = [{trial} for closed in a]\nfor x in trials: drain(x[0])")
    == "drain:x[0] 2>2"
}

test "a product gives the same depot to several rounds" {
  expect reported_in_body("import itertools\nfor x, _ in itertools.product(a, b): drain(x)")
    == "drain:x 2>2"
  expect reported_in_body("import itertools\nfor n, _ in itertools.product(a, b): drain(a[n])")
    == "drain:a[n] 2>2"
}

test "to unpack an altered list, or to return a closure that holds it, is to use it" {
  later = each("first, second = a['water']", "b[:] = a['water']", "return lambda: show(a)")
  expect reported_in_body("drain(a)\n{later}") == "drain:a 1>2"
}

test "a dataclass's factory may share the stock, and its __post_init__ may drain it" {
  start = "from dataclasses import dataclass, field\nS = dict(water=[1])\n"
  (member, use) = each(
    ("stock: dict = field(default_factory=lambda: dict(S))", "drain(Plan().stock)"),
    ("stock: dict\n  def __post_init__(self): self.stock['water'].pop()", "Plan(S)"),
  )
  expect findings_in("{start}@dataclass\nclass Plan:\n  {member}\n{use}\nshow(S)") is [finding]
    and needed_depth(finding.all_changes()) == :levels(2)
}

test "a callee may alter one input, and then read it by way of another" {
  callee = "def compare(trial, base):\n  trial['water'].pop()\n  show(base)"
  expect reported_in_body("{callee}\ncompare(dict(a), a)") == "f.compare:dict(a) 4>3"
  expect reported_in_body("{callee}\ncompare(copy.deepcopy(a), a)") == ""
  expect reported_in_body("{callee}\ncompare(a[b], a[b + 1])") == ""
  written = "x = [dict(water=[1]), dict(water=[2])]"
  expect reported_in_body("{callee}\n{written}\ncompare(x[b], x[b + 1])") == ""
}

test "two deep copies in one list are no routes to the same data" {
  helpers = """
    def compare(trial, base): trial['water'].pop(); show(base)
    def both(trials): compare(trials[0], trials[1])
    """
  scene = helpers + "\nboth([COPY for _ in b])"
  expect reported_in_body(scene.replace("COPY", "copy.deepcopy(a)")) == ""
  expect reported_in_body(scene.replace("COPY", "dict(a)")) == "f.both:[dict(a) for _ in b] 3>1"
}

test "sharing may be set up in a class, a cache or data from a file that wasn't given" {
  (setup, trial, baseline) = each(
    ("class K:\n  T = dict(S)", "K.T", "S"),
    ("T = dict(load())", "T", "load()"),
    ("T = dict(SHARED)", "T", "SHARED"),
    ("T = None\ndef fill():\n  global T\n  T = dict(S)\nfill()", "T", "S"),
    ("T = dict(trial=dict(S), base=S)", "T['trial']", "T['base']"),
  )
  line = setup.lines().size + 1
  expect with_holders("{setup}\ndef main(): drain({trial}['north']); show({baseline})")
    == "drain:{trial}['north'] {line}>{line}"
}

test "a function that gives the global a copy of its own shares nothing" {
  body = "global T; T = copy.deepcopy(S); drain(T['north']); show(S)"
  expect with_holders("T = dict(S)\ndef main(): {body}") == ""
}

test "one file may fill another's list, whatever order they're given in" {
  files = [
    ("depots.py", "import plan\nS = \{}\nTRIALS = []"),
    ("load.py", "import depots\ndepots.S['north'] = [1]"),
    ("trials.py", "from depots import *\nfor _ in 'ab': TRIALS.append(dict(S))"),
    (
      "plan.py",
      "import depots\ndef f(s): s['north'].pop()\ndef main(): [f(s) for s in depots.TRIALS]",
    ),
  ]
  loaded = program_of(if each(true, false) { files.reversed() } else { copy files[..] })
  expect analysis.analyze(loaded).findings.map(finding => finding.input.callee) == ["f"]
}

test "a helper may loop over shared trials by their keys, or over one stock many times" {
  (rounds, trials) = each(
    ("for x in all.values(): drain(x)", "\{n: dict(a) for n in b}"),
    ("for n in range(3): drain(all[n])", "[dict(a) for _ in b]"),
    ("for x in all: drain(x)", "[a] * 3"),
  )
  expect reported_in_body("def run_all(all):\n  {rounds}\nrun_all({trials})")
    == "f.run_all:{trials} 3>shared"
}

test "a computed name may find a method of a class, of its object, or of what a helper is given" {
  source = """
    S = dict(north=[1])
    def drain(stock): stock['north'].pop()
    class K:
      def __init__(k): k.own = dict(north=[1])
      @staticmethod
      def road(): dict(S)['north'].pop()
      def air(k): k.own['north'].pop()
    def run(plans): getattr(plans, name)()
    def show(plans): print(getattr(plans, name))
    k = K()
    for name in names:
    """
  (scene, names) = each(
    ("getattr(K, name)()", "K.road"),
    ("getattr(k, name)()", "K.air K.road"),
    ("pool.submit(getattr(K, name))", "K.road"),
    ("run(K)", "K.road"),
    ("getattr(K, 'air')(K())", ""),
    ("show(k)", ""),
    ("getattr(mystery, name)()", ""),
    ("globals()[name]()", ""),
  )
  found = findings_in("{source} {scene}").map(finding => finding.input.callee)
  expect found.filter(callee => callee.starts_with("K.")).sorted().join(" ") == names
}

test "a maker may be a class, and only the one that's called counts" {
  trial = "class T:\n  def __init__(s): s.stock = S.copy()\n"
  run = "def f(make):\n  for _ in S: drain(make().stock['north'])\n"
  expect with_runners("{trial}{run}f(T)") == "drain:make().stock['north'] 4>4"

  named = "def f(makers):\n  for _ in S: drain(makers['a']()['north'])\n"
  deep = "lambda: copy.deepcopy(S)"
  expect with_runners("{named}f(dict(a={deep}, b=lambda: dict(S)))") == ""
  expect with_runners("{named}f(dict(b={deep}, a=lambda: dict(S)))") != ""
}

test "a helper may loop over more tables than a summary has room for" {
  loops = List.filled_by(40, n => "  for k in b: drain(a{".x".repeat(n % 5)}.t{n}[k])\n")
  expect findings_in("def g(a, b):\n{loops.join("")}def f(a, b): g(a, b); show(a)")
    .any(each => each.input.callee == "g")
}

test "a function may be wrapped again and again, or mapped with its wrapper" {
  logged = "def logged(f):\n  def w(x): x.clear(); return f(x)\n  return w\n"
  looped = "m = lambda _: S.copy()\nfor _ in S: m = logged(m)\nfor _ in S: drain(m([])['north'])"
  expect with_runners(logged + looped).contains("drain:m([])['north'] 6>6")
  expect with_runners(logged + "@logged\ndef g(x): return x\nlist(map(g, [[1], [2]]))") == ""
}
