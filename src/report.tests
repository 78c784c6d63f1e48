import ./helpers { program_of }

const callees = """
  import functools
  from dataclasses import dataclass, replace
  def close(depot): depot['open'] = False
  def drain(stock): stock['water'].pop()
  def spend(stock, amount): stock['water'] -= amount
  def lengthen(route, more): route += more
  def close_all(*depots, **named):
    for each in depots: close(each)
    for each in named.values(): close(each)
  class Convoy:
    def stop(self, camp=None): self.is_moving = False
  @dataclass
  class Plan:
    stops: list
    days: int = 1
    def __post_init__(self): self.stops.sort()
  """

// Gives the copy that's suggested in each report, or else its input after "no".
fn suggested_in(source: Str) -> Text {
  loaded = program_of([
    ("depots.py", "stops = []\nadd = stops.append"),
    ("plan.py", "{callees}\n{source}"),
  ])
  analysis.analyze(loaded).findings
    .map(finding => {
      last =
        finding_paragraph(loaded, finding, suggests: true).last() else panic("it has a heading")
      if last.strip_prefix("  use ") is some(rest) {
        copy rest.trim_suffix(" in this call")
      } else {
        "no {finding.input.argument}"
      }
    })
    .join("; ")
}

// The same, for a function f(a, b) that runs this and then prints them.
fn suggested(body: Str) -> Text {
  suggested_in("def f(a, b):\n  {body.replace("\n", "\n  ")}\n  print(a, b)")
}

test "where the advice depends on the types, the deeper copy is suggested" {
  expect suggested("spend(a, b)") == "copy.deepcopy(a)"
  expect suggested("lengthen(a, b)") == "copy.copy(a)"
}

test "a suggestion allows for the changes that aren't seen again, as the advice does" {
  source = "def both(x): x['open'] = 0; x['water'].pop()\ndef f(a): both(a); print(a['open'])"
  expect suggested_in(source) == "copy.deepcopy(a)"
}

test "any one expression that the call spells is wrapped" {
  expect suggested("close(a or b)") == "copy.copy(a or b)"
  expect suggested("close(a['[*]'])") == "copy.copy(a['[*]'])"
  expect suggested("close_all(a)") == "copy.copy(a)"
  expect suggested("close_all(north=a)") == "copy.copy(a)"
  expect suggested("Plan(a)") == "copy.copy(a)"
  expect suggested("replace(Plan([]), stops=a)") == "copy.copy(a)"
  expect suggested("a.crew.radio()") == "copy.deepcopy(a.crew)"
  expect suggested("c = Convoy()\nlist(map(c.stop, a))\nprint(c)") == "copy.copy(c)"
}

test "nothing is suggested for an input that's one of several arguments or items" {
  expect suggested("close_all(a, b)") == "no a or b"
  expect suggested("close(*a)") == "no a[*]"
  expect suggested("close(**a)") == "no a[*]"
  expect suggested("publish(*a)") == "no a[*]"
  expect suggested("list(map(close, a))") == "no each item"
  expect suggested("sorted(a, key=close)") == "no each item"
}

test "bound and mapped data get a suggestion only for going to unknown code" {
  expect suggested("functools.partial(close, a)") == "copy.deepcopy(a); no a"
  expect suggested("minimize(close, args=(a,))") == "copy.deepcopy((a,)); no a"
  expect suggested("pool.map(close, a)") == "copy.deepcopy(a); no each item"
}

test "nothing is suggested for an object or a field that the call doesn't spell" {
  subclass = "class Slow(Convoy):\n  def halt(self): CALL; print(self)"
  expect suggested_in(subclass.replace("CALL", "super().stop()")) == "no self"
  expect suggested_in(subclass.replace("CALL", "Convoy.stop(self)")) == "copy.copy(self)"
  expect suggested("Plan(*a)") == "no stops"
  expect suggested("plan = Plan([])\nreplace(plan, days=2)\nprint(plan)") == "no plan.stops"

  handed = """
    class Planner:
      def __init__(self): self.stops = [1]
      def step(self): self.stops.pop()
    planner = Planner()
    STEPS = [planner.step]
    def f(n): STEPS[n](); STEPS[n]()
    """
  expect suggested_in(handed) == "no self"
}

test "nothing is suggested where copying the input doesn't protect the data" {
  source = "def run(job): job()\ndef f(a): run([lambda: a.clear()]); print(a)"
  expect suggested_in(source) == "no [lambda: a.clear()]"
}

test "nothing is suggested for a generator or a view, but it is for their items" {
  made = each("a.values()", "(x for x in a)", "each_of(a)")
  helpers = "def each_of(xs): yield from xs\ndef shut(xs):\n  for x in xs: close(x)\n"
  expect suggested("{helpers}shut({made})") == "no {made}"
  expect suggested("{helpers}xs = {made}\nshut(xs)") == "no xs"
  expect suggested("{helpers}xs = list({made})\nshut(xs)") == "copy.deepcopy(xs)"
  expect suggested("{helpers}for x in {made}: close(x)") == "copy.copy(x)"
}

test "a field or a method of my own isn't taken for a dict's" {
  expect suggested("close(a.items)") == "copy.copy(a.items)"
  expect suggested("for row in a.items(): publish(row)") == "copy.deepcopy(row)"
  shelf = "class Shelf:\n  def __init__(self, x): self.x = x\n  def items(self): return [self.x]\n"
  expect suggested_in("{shelf}def f(a): publish(Shelf(a).items()); print(a)")
    == "copy.deepcopy(Shelf(a).items())"
}

test "nothing is suggested for a class, a module or a list's own method" {
  helpers = "import depots\nclass Depot: stops = []\ndef wipe(x): x.stops.clear()\n"
  (call, input) =
    each(("wipe(Depot)", "Depot"), ("wipe(depots)", "depots"), ("depots.add(1)", "depots"))
  source = "{helpers}def f(): {call}; print(Depot.stops, depots.stops, depots.add)"
  expect suggested_in(source) == "no {input}"
  expect suggested("route = []\npublish(route.append)\nprint(route)") == "no route.append"
}

test "a deep copy parts two arguments, but not the items of one" {
  helpers = """
    def drain_all(trials):
      for trial in trials: drain(trial)
    def drain_both(x, y): drain(x); drain(y)
    def compare(trial, baseline): drain(trial); print(baseline)
    def compare_pair(pair): drain(pair[0]); print(pair[1])

    """
  expect suggested("{helpers}drain_both(a, a)") == "copy.deepcopy(a); copy.deepcopy(a)"
  expect suggested("{helpers}compare(a.copy(), a)") == "copy.deepcopy(a.copy())"
  expect suggested("{helpers}drain_all([a, b])") == "copy.deepcopy([a, b])"
  expect suggested("{helpers}compare_pair([a, b])") == "copy.deepcopy([a, b])"
  expect suggested("{helpers}drain_all([a.copy(), a.copy()])") == "no [a.copy(), a.copy()]"
  expect suggested("{helpers}drain_all([a] * 3)") == "no [a] * 3"
  expect suggested("{helpers}compare_pair([a.copy(), a])") == "no [a.copy(), a]"
}

test "data keeps its suggestion beside a function, or behind its own __iter__" {
  expect suggested("table = \{'job': close, 'stock': a}\ndrain(table[b])")
    == "copy.deepcopy(table[b])"

  source = """
    class Route:
      def __init__(self): self.stops, self.log = [], []
      def __iter__(self): return iter(self.stops)
    def drive(route):
      route.log.append(1)
      for stop in route: print(stop)
    def f(): route = Route(); drive(route); print(route)
    """
  expect suggested_in(source) == "copy.deepcopy(route)"
}
