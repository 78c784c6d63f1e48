import ./helpers { changed_by, changed_by_f }

const helper_functions = """
  def drain(stock): stock['water'].pop()
  def first(rows): return rows[0]
  def clone(stock): return dict(stock)
  def keep(log, row): log.append(row)
  def detach(plan): plan.stops = list(plan.stops)
  def second(x, y): y.clear()
  def each(rows):
    for row in rows: yield row
  """

fn with_helpers(line: Str) -> Text { changed_by_f("def f(a, b):\n  {line}\n{helper_functions}") }

test "a callee's changes are the caller's" {
  expect with_helpers("drain(a.depot)") == "a.depot['water']"
  expect with_helpers("drain(dict(a))") == "a['water']"
  expect with_helpers("drain(dict(a, water=b))") == "b"
  expect with_helpers("keep(list(a), b)") == ""
}

test "what a callee returns or stores is followed" {
  expect with_helpers("first(a).clear()") == "a[0]"
  expect with_helpers("clone(a).clear()") == ""
  expect with_helpers("x = clone(a); y = clone(b); drain(y)") == "b['water']"
  expect with_helpers("x = []; keep(x, b); x[0].clear()") == "b"
  expect with_helpers("detach(a); a.stops.clear()") == "a"
  expect with_helpers("for row in each(a): row.clear()") == "a[*]"
}

test "arguments reach their parameters however they're passed" {
  call = each("second(a, b)", "second(y=b, x=a)", "second(*(a, b))", "second(**dict(x=a, y=b))")
  expect with_helpers(call) == "b"
}

test "recursion is followed to any depth" {
  expect changed_by("a.seen = 1\nfor x in a.children: f(x, b)").contains("...")
  expect changed_by_f("def f(a, b): g(b, a)\ndef g(x, y):\n  x.pop()\n  f(x, y)") == "a b"
  expect changed_by("if b: return a\nf(a, b).pop()") == "a"
}

test "a closure changes what it captured" {
  expect changed_by("def g(): a.pop()\ng()") == "a"
  expect changed_by("def g(): a.pop()\na = []\ng()") == ""
  expect changed_by("g = lambda x=a: x.pop()\ng()") == "a"
  expect changed_by("sorted(a, key=lambda row: b.pop())") == "b"
  expect changed_by("sorted(a, key=lambda row: b[row])") == ""
  expect changed_by("x = []\ndef g():\n  nonlocal x\n  x = a\ng()\nx.pop()") == "a"
  expect changed_by_f("def make(x): return lambda: x.pop()\ndef f(a): make(a)()") == "a"
}

test "unknown code is noticed through callees, closures and decorators" {
  expect changed_by_f("def g(x): mystery(x)\ndef f(a): g([a])") == "a!"
  expect changed_by("mystery(lambda: a)") == "a!"
  expect changed_by("b(a)") == "a! b!"
  expect changed_by_f("@mystery\ndef f(a): pass") == "a!"
  expect changed_by_f("import functools\n@functools.lru_cache(9)\ndef f(a): pass") == ""
}

test "an argument is followed through a global" {
  source = """
    def hold(x):
      global current
      current = x
    def spend(): current.pop()
    def f(a):
      hold(a)
      spend()
    """
  expect changed_by_f(source) == "a"
}

test "a summary that's too large leaves its inputs in doubt" {
  rows = "[0], ".repeat(400)
  expect changed_by_f("def g(x): return [{rows}[x]]\ndef f(a, b): g(a)[400][0].pop()") == "a!"
  expect changed_by_f(
    "def g(): return [{rows}]\ndef f(a, b): x = g(); x[0].append(a); x[0][1].pop()"
  ) == "a"
}

test "a function that relinks a wide tree is summarized in good time" {
  body = List.filled_by(12, n => "a.p{n} = f(a.q{n}, a.p{n})").join("\n")
  expect changed_by(body + "\nreturn b").starts_with("a a! ")
}

test "a list that a callee reorders may have any item first" {
  expect changed_by("def g(x): x.reverse()\nx = [a, b]; g(x); x[0].pop()") == "a b"
  expect changed_by("x = [a, []]; x.reverse(); x[0] = []; x[1].pop()") == "a"
}

test "unknown code may put its own objects in a list" {
  expect changed_by("x = []; mystery(x); x[0].add(a)") == "a!"
}

test "a loop may go down an outside object forever" {
  expect changed_by("import sys\nx = sys.last\nwhile x: x = x.next\nx(a)") == "a!"
}

test "unknown code can get at an argument that it isn't passed" {
  expect changed_by("eval('a.clear()')") == "a! b!"
  expect changed_by("mystery(**locals())") == "a! b!"
  expect changed_by("@mystery\ndef g(): a.clear()") == "a!"
  expect changed_by("class K:\n  def g(s): a.clear()\nmystery(K())") == "a!"
  expect changed_by("print(type(a).__name__)") == ""
}

test "a cache's result is followed like any other, and so is what's put in it" {
  cached = "import functools\n@functools.cache\ndef load(n=0): return "
  expect changed_by_f("{cached}[]\ndef g(): load()[0].pop()\ndef f(a): load().append(a); g()")
    == "a"
  expect changed_by_f("{cached}dict(db=connect())\ndef f(a): load()['db'].add(a)") == "a!"
  expect changed_by_f("{cached}[n]\ndef f(a, b): x = load(a); load(b)[0] = []; x[0].pop()")
    .starts_with("a")
}

test "what a callee stores by one route is found by another to the same object" {
  callees = """
    def pops(x, y, v): x['k'] = v; y['k'].pop()
    def nests(x, y, v): x['k'] = [v]; y['k'][0].pop()
    def chains(x, y, z, v): x['k'] = z; y['k']['z'] = v; z['z'].pop()
    def gives(x, y, v): x['k'] = v; return y['k']
    def copies(x, y, v): x['k'] = v; return dict(y)
    def items(all, v): all[0]['k'] = v; all[1]['k'].pop()
    def refills(x, y, v): x['k'] = []; y['k'] = v
    """
  call = each(
    "pops(x, Y, a)",
    "nests(x, Y, a)",
    "chains(x, Y, dict(z=[1]), a)",
    "gives(x, Y, a).pop()",
    "copies(x, Y, a)['k'].pop()",
    "items([x, Y], a)",
    "refills(x, Y, a); x['k'].pop()",
    "refills(Y, x, a); Y['k'].pop()",
    "def g(): x['k'] = a; z['k'].pop()\n  z = Y; g()",
  )
  start = "{callees}\ndef f(a):\n  x = dict(k=[[1]]); y = dict(k=[[1]])\n  "
  expect changed_by_f(start + call.replace("Y", "x")) == "a"
  expect changed_by_f(start + call.replace("Y", "y")) == ""
}

test "and so is what it moves, or gives to unknown code" {
  expect changed_by("def g(x, y): x.reverse(); y[0].pop()\nx = [a, b]; g(x, x)") == "a b"
  expect changed_by("def g(x, y): x.append(a); mystery(y)\nx = []; g(x, [x])") == "a!"
  expect changed_by("def g(x, y): x.append(a); mystery(y)\nx = []; g(x, [[]])") == ""
}

test "a copy of a function still has what that captured" {
  copied = each("copy.copy", "copy.deepcopy")
  expect changed_by("{copied}(lambda: a.pop())()").starts_with("a")
  expect changed_by("x = {copied}(dict(go=[lambda: a.pop()], n=[])); x['go'][0]()").starts_with("a")
  expect changed_by("x = {copied}(dict(go=[lambda: a.pop()], n=[])); mystery(x['n'])") == ""
}

test "even in data that holds itself many times over" {
  start = "x = dict(go=lambda: a.pop())\n" + List.filled_by(30, n => "x['{n}'] = [x]\n").join("")
  expect changed_by(start + "mystery(copy.deepcopy(x)['1'][0]['2'])") == "a!"
}
