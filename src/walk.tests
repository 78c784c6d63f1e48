import ./analysis
import ./helpers { changed_by, plan_of }

test "a store changes the container that it's made in" {
  expect changed_by("a['water'] = 0") == "a"
  expect changed_by("a['water'][b].litres = 0") == "a['water'][*]"
  expect changed_by("del a.stops[0], b['x']") == "a.stops b"
  expect changed_by("a[:] = b") == "a"
}

test "a new value for a parameter's name changes nothing" {
  expect changed_by("a = [0]; a[0] = 1") == ""
  expect changed_by("del a") == ""
  expect changed_by("a = a + [1]; a[0] = 2") == ""
  expect changed_by("a, b = b, a; a[0] = 1") == "b"
}

test "aliases are followed" {
  expect changed_by("x = a; a = []; x[0] = 1") == "a"
  expect changed_by("(x := a.stock); x[0] = 1") == "a.stock"
  expect changed_by("x = a or b; x[0] = 1") == "a b"
  expect changed_by("x = a if b else []; x[0] = 1") == "a"
  expect changed_by(`x = {'p': a, 'q': b}; x['q'][0] = 1`) == "b"
  expect changed_by("first, *rest = a; rest[0] = 1; rest[1].n = 1") == "a[*]"
  expect changed_by("a[b].x = b; a['k'].x.n = 1") == "a['k'].x a[*] b"
}

test "a shallow copy protects only the outer container" {
  duplicate = each("a[:]", "[*a]", `{**a}`, "a + b", "a * 2", "a | b")
  expect changed_by("x = {duplicate}; x[0] = 1") == ""
  expect changed_by("x = {duplicate}; x[-1].n = 1").starts_with("a[*]")
}

test "an item that's replaced is no longer the caller's" {
  expect changed_by(`x = {**a, 'w': []}; x['w'][0] = 1; x['f'][0] = 1`) == "a['f']"
  expect changed_by("a.stops = a.stops[:]; a.stops[0] = 1") == "a"
}

test "unknown code may change all that it can reach" {
  expect changed_by("mystery(a)") == "a!"
  expect changed_by("mystery(key=[a.stock])") == "a.stock!"
  expect changed_by("mystery(a[:])") == "a[*]!"
  expect changed_by("import vendor; vendor.cache['k'] = a") == "a!"
}

test "a name that's rebound on only some paths may still be the caller's" {
  expect changed_by("if b: a = []\na[0] = 1") == "a"
  expect changed_by("if b: a = []\nelse: a = a[:]\na[0] = 1") == ""
  expect changed_by("if b: a = []\nelse: return\na[0] = 1") == ""
  expect changed_by("for _ in b: a = []\na[0] = 1") == "a"
}

test "a loop carries aliases from one round to the next" {
  expect changed_by("x = y = []\nwhile b:\n  x[0] = 1\n  x = y\n  y = a") == "a"
  expect changed_by("x = []\nwhile True:\n  x = a\n  if b: break\n  x = b\nx[0] = 1") == "a"
  expect changed_by("x = []\nfor _ in b:\n  x[0] = 1\n  x = a\n  if b: continue\n  x = []") == "a"
  expect changed_by("while a:\n  a.seen = 1\n  a = a.next").ends_with("...")
}

test "a store in one round's object leaves the last round's alone" {
  expect changed_by("y = [[]]\nwhile b:\n  x = [a]\n  y[0] = []\n  x[0].n = 1\n  y = x") == "a"
  expect changed_by("while b:\n  x = [a]\n  x[0] = []\n  x[0].n = 1") == ""
}

test "a handler may start from any point of the body" {
  expect changed_by("x = []\ntry:\n  x = a\n  x = []\nexcept E: x[0] = 1") == "a"
  expect changed_by("try:\n  x = a\n  return\nfinally: x[0] = 1") == "a"
  expect changed_by("try: raise a\nexcept E as e: e.n = 1") == "a"
}

test "a match captures parts of its subject" {
  expect changed_by("match a:\n  case P(p=x) | Q(q=x): x[0] = 1") == "a.p a.q"
  expect changed_by("match a:\n  case \{'stops': [first, *rest]}: first.n = rest[0] = 1")
    == "a['stops'][*]"
  expect changed_by("match a:\n  case Depot(stock=x): x[0] = 1") == "a.stock"
}

test "an operator changes a list in place, and only replaces a number" {
  expect changed_by("a += [1]") == "a"
  expect changed_by("a += 1; b /= a") == ""
  expect changed_by("a += 'text'") == ""
  expect changed_by("a += b") == "a?"
  expect changed_by("a['water'] -= 1") == "a"
  expect changed_by("a['water'] -= b") == "a a['water']?"
  expect changed_by("x = 0\nfor row in a: x += row.weight") == ""
  expect changed_by("x = []; x += a; x[0].n = 1") == "a[*]"
  expect changed_by("x = (); x += (a,); x[0].n = 1") == "a"
}

test "a comprehension copies as many levels as it rebuilds" {
  expect changed_by("x = [row for row in a]; x[0][0] = 1") == "a[*]"
  expect changed_by("x = [row[:] for row in a]; x[0][0] = 1") == ""
  expect changed_by("x = [a[:] for a in a]; x[0][0].n = 1; a[0] = 1") == "a a[*][*]"
}

test "a decorator's arguments go to it" {
  expect changed_by("@scheduler.job(args=[a])\ndef g(): pass") == "a!"
}

// How the `trial` that this body makes from `stock` came by its parts.
fn filling_of_trial(body: Str) -> Filling {
  source = """
    def f(stock):
      {body.replace("\n", "\n  ")}
      return trial
    import copy, dataclasses, itertools
    class Plan:
      def __init__(self, depots): self.depots = depots
    def clone(stock): return \{name: stock[name] for name in stock}
    def refill(trial, stock): trial.update(stock)
    def push(trial, depot): trial.append(depot)
    """
  loaded = plan_of(source)
  exit = analysis.solve(loaded, limit.steps_for_all, Marks { is_tracing: true }).summaries[1].exit
  exit.heap.filling(exit.variables[Variable { scope: 1, name: names.returned }].places()[0])
}

test "a copy is known by what it does, however it's written" {
  body = each(
    "trial = stock.copy()",
    "trial = dict(**stock)",
    "trial = \{'day': 1, **stock}",
    "trial = stock | \{}",
    "trial = tuple(stock)",
    "trial = [*stock]",
    "trial = stock[:]",
    "_, *trial = stock",
    "trial = dataclasses.replace(stock, day=1)",
    "trial = [each for each in stock]",
    "trial = \{k: v for k, v in stock.items() if k}",
    "trial = dict(sorted(stock.items()))",
    "ranked = sorted(stock)\ntrial = list(ranked)",
    "trial = []\nif stock: trial += stock",
    "trial = []\nfor each in stock:\n  if each: trial.append(dict(each))\n  else: trial.append(each)",
    "trial = []\nfor each in stock: push(trial, each)",
    "trial = \{}\nfor k in stock: trial.setdefault(k, stock[k])",
    "trial = \{}\nrefill(trial, stock)",
    "trial = clone(stock)",
    "trial = \{'north': stock['north']}",
    "trial = Plan(stock.depots)",
    "trial = Plan([])\ntrial.depots = stock.depots",
  )
  expect filling_of_trial(body) == :copied
}

test "a sorted or filtered list is none" {
  body = each(
    "trial = sorted(stock)",
    "trial = sorted(stock)[:3]",
    "trial = list(filter(None, stock))",
    "trial = [each for each in stock if each]",
    "trial = [each for _, each in sorted(stock.items())]",
    "trial = list(each for each in stock if each)",
    "trial = []\nfor each in stock:\n  if not each: continue\n  trial.append(each)",
  )
  expect filling_of_trial(body) == :selected
}

test "nor is a container that only holds the data, or new parts" {
  body = each(
    "trial = [stock]",
    "trial = Plan(stock)",
    "trial = dict(depot=stock['north'])",
    "trial = stock.values()",
    "trial = reversed(stock)",
    "trial = [dict(each) for each in stock]",
  )
  expect filling_of_trial(body) == :plain
}
