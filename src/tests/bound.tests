// Data that outside code passes on: by `partial`, `args=`, `kwargs=` or a pool's maps.
import ./scenes { findings_in, holders, with_runners }

// Gives the names of the inputs that are reported as bound, for a function f that has these
// parameters and empties s.
fn bound_in(parameters: Str, scene: Str) -> Text {
  findings_in(
    "from functools import partial\ndef f({parameters}): s.clear()\nA = []; B = []\n{scene}"
  )
    .filter(finding => finding.input.is_bound)
    .map(finding => finding.input.argument)
    .sorted()
    .join(" ")
}

test "the items of args may be in any placing that leaves no required parameter after them" {
  (parameters, names) = each(
    ("a, s", "B"),
    ("s, b", "A"),
    ("s, a, b", ""),
    ("x, s, b", "A"),
    ("x, s, b=0", "A B"),
    ("x, a, s=0, t=0", "A B"),
    ("x, a, b, c=0, s=0", "B"),
    ("s", ""),
    ("s, *rest", "A"),
    ("a, b, *, s", ""),
    ("s, b, *, k", "A"),
  )
  expect bound_in(parameters, "mystery(f, args=(A, B))") == names
}

test "an item of args may be anywhere in *rest, and is reported once" {
  scene = "def g(*rest): rest[3].clear(); rest[4].clear()\nmystery(g, args=(A,))"
  expect bound_in("s", scene) == "A"
}

test "items whose number isn't known may go to any parameter" {
  expect bound_in("x, s, n", "e = [A]; e.append(1); mystery(f, args=e)") == "e[*]"
  expect bound_in("x, s, n", "def g(*e): mystery(f, args=e)") == "e[*]"
  expect bound_in("x, s, n", "def g(e): mystery(f, args=(A, *e))") == "A e[*]"
  expect bound_in("s, a", "e = [A]; mystery(f, args=e)") == ""
}

test "args goes to every function that unknown code is given along with it" {
  scene = each(
    "mystery(show, jac=f, args=(A,))",
    "mystery([show, f], args=(A,))",
    "partial(mystery, f, args=(A,))",
    "class T(Thread): pass\nT(target=f, args=(A,))",
    "class T(Thread):\n  def __init__(t): super().__init__(target=f, args=(A,))",
  )
  expect bound_in("s", scene) == "A"
}

test "the values of kwargs are bound by keyword" {
  (scene, names) = each(
    ("mystery(f, kwargs=dict(s=A, n=B))", "A"),
    ("mystery(f, kwargs=\{'n': A, 's': B}, args=(A,))", "B"),
    ("D = dict(s=A)\nmystery(f, kwargs=\{**D, 'n': B})", "\{**D, 'n': B}[\"s\"]"),
    ("mystery(f, kwargs=\{key: A})", "\{key: A}[*]"),
    ("def g(options): mystery(f, kwargs=options)", "options[*]"),
    ("D = dict(n=B, s=A)\ndef g(): mystery(f, kwargs=D)", "D[*]"),
    ("def g(options): mystery(f, args=(A,), kwargs=options)", "A options[*]"),
    ("import threading\nclass T(threading.Thread): pass\nT(target=f, kwargs=dict(s=A))", "A"),
  )
  expect bound_in("x, s, n", scene) == names
}

test "an args that's a dict or an object of my own class is the one item" {
  (scene, names) = each(
    ("mystery(f, args=dict(s=A))", "dict(s=A)"),
    ("D = dict(s=A)\ndef g(): mystery(f, args=(D))", "D"),
    ("class K(dict): pass\nk = K()\nmystery(f, args=(k))", "k"),
    ("class K:\n  def clear(k): k.n = 0\nk = K()\nmystery(f, args=(k))", "k"),
    ("import typing\nclass K(typing.NamedTuple): s: list\nmystery(f, args=K(A))", "K(A)[*]"),
  )
  expect bound_in("x, s", scene) == names
}

test "other ways of passing data bind nothing" {
  scene = each(
    "mystery(f, A)",
    "mystery(f, kwargs=dict(t=A))",
    "mystery(f, options=dict(s=A))",
    "mystery(f, [], (A,))",
    "pool.submit(f, A)",
    "mystery(args=(f, A))",
    "def g(run, args): pass\ng(f, args=(A,))",
    "partial(f, args=(A,))",
  )
  expect bound_in("s=0, args=0", scene) == ""
}

test "data may be bound to a method, a class, a callable object or a lambda" {
  class = """
    class K:
      def __init__(k, s=0): k.other = f; s.clear()
      def __call__(k, s): s.clear()
      def go(k, s): s.clear()
      def look(k, s): print(s)
      @classmethod
      def make(c, s): s.clear()
      @staticmethod
      def plain(s): s.clear()
    k = K()
    """
  function = each("k.go", "k", "K", "K.make", "k.make", "K.plain", "k.plain", "lambda s: s.clear()")
  scene = each("partial({function}, A)", "mystery({function}, args=(A,))")
  expect bound_in("s", "{class}\n{scene}").words().has("A")
  expect bound_in("s", "{class}\npartial(K.go, B, A)") == "A"
  expect bound_in("s", "{class}\npartial(k.look, A)") == ""
  expect bound_in("s", "{class}\ndef g(road): partial(road.go, A)") == "A"
}

test "a helper's pool may map over items that its caller knows to be shared" {
  start = """
    def f(s): s['north'].clear()
    def g(trials): pool.map(f, trials)
    def h(trials): g(trials)

    """
  helper = each("g", "h")
  expect with_runners(start + "{helper}([dict(S), dict(S)])")
    == "{helper}:[dict(S), dict(S)]? 4>shared"
  expect with_runners(start + "{helper}([copy.deepcopy(S), copy.deepcopy(S)])") == ""
}

test "a partial passes on the items of a pool's map, after what it has bound" {
  start = "from functools import partial\ndef f(a, s, n=0): s['north'].clear()\n"
  copies = "[dict(S), dict(S)]"
  expect with_runners(start + "pool.map(partial(f, 1, n=2), {copies})") == "f:each item? 3>3"
  expect with_runners(start + "pool.map(partial(f, s=None), {copies})") == ""
  expect with_runners(start + "pool.map(partial(f, 1, dict()), {copies})") == ""
}

test "a helper binds data only to the functions that it's given for that" {
  helper = "def g(run, other): other(); partial(run, A)\n"
  expect bound_in("s", helper + "g(f, show)") == "A"
  expect bound_in("s", helper + "g(show, f)") == ""
  expect bound_in("s", helper + "T = [f]\ndef h(): g(T[0], show)") == "A"
  expect bound_in("s", "def g(run): partial(run, A); g(run.next)\ng(f)") == "A"
}

test "a partial may be bound again in a loop" {
  expect bound_in("a, b, s", "g = f\nwhile B: g = partial(g, A)") == "A"
}

test "an object that's being built may be bound for later runs" {
  expect bound_in("s", "class K:\n  def __init__(k): k.run = partial(f, k)") == "k"
}

test "bound data that goes to unknown code is never harmless" {
  expect bound_in("s", "partial(lambda s: mystery(s), A)") == "A"
}

test "a run that also gets to its data by a global is told that no copy protects that" {
  scene =
    each("functools.partial(f, S)", "mystery(f, args=(S,))", "pool.map(f, [dict(S), dict(S)])")
  scenario = "def f(s): s['north'].clear(); S['south'].clear()"
  found = findings_in("{holders}\n{scenario}\n{scene}").filter(each => each.input.callee == "f")
  expect found is [finding] and finding.input.uncopied.keys() == ["S"]
}

test "a report on bound data stands beside the others about the same data" {
  expect with_runners("import functools\nfunctools.partial(drain, S['north'])\nlook()")
    == "functools.partial:S['north']? 2>3 drain:S['north']? 2>2"
}
