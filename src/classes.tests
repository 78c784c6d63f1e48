import ./helpers { changed_by_f, plan_of }

test "a shared base is searched last" {
  source = plan_of("class A: x = 1\nclass B(A): pass\nclass C(A, V): x = 2\nclass D(B, C): pass")
  classes = Classes(source)
  expect classes.all[4] == Class { lineage: [4, 2, 3, 1], outside_bases: ["V"], family: [4] }
  expect classes.member(4, "x")?.scope == 3 and classes.member(4, "x", after: 3)?.scope == 1
}

test "classes may even inherit from each other" {
  expect changed_by_f("class A(B): pass\nclass B(A): pass\ndef f(a: A): a.x.y = 1") == "a.x"
}

test "an annotation settles what an operator does" {
  expect changed_by_f("def f(a: int, b): a += b") == ""
  expect changed_by_f("def f(a, b: float): a -= b") == ""
  expect changed_by_f("def f(a: list, b): a += b") == "a"
  expect changed_by_f("def f(a: dict[str, int], b): a['water'] -= b") == "a"
  expect changed_by_f("class D:\n  fuel: int\ndef f(a: list[D], b): a[0].fuel -= b") == "a[0]"
}

test "an object from unknown code isn't mistaken for a set" {
  expect changed_by_f("db = connect()\ndef f(a): db.add(a)") == "a!"
  expect changed_by_f("from orm import Session\ndef f(a, b: Session): b.add(a)") == "a! b!"
  expect changed_by_f("class P:\n  def __init__(s): s.db = connect()\n  def f(s, a): s.db.add(a)")
    == "a! s.db!"
}

const depots = """
  from dataclasses import dataclass, replace
  class Depot:
    def __init__(self, stock): self.stock = stock
    def withdraw(self): self.stock.pop()
    def total(self): return sum(self.stock)
    def __setitem__(self, key, value): self.stock[key] = value
    @property
    def first(self): return self.stock[0]
    @classmethod
    def of(cls, stock): return cls(stock)
    @staticmethod
    def empty(stock): stock.clear()
  class Camp(Depot):
    def __init__(self, stock): super().__init__(list(stock))
  @dataclass
  class Plan:
    stops: list
    loads: list
  """

fn with_depots(line: Str) -> Text { changed_by_f("def f(a, b):\n  {line}\n{depots}") }

test "an object shares what its constructor was given" {
  expect with_depots("Depot(a).withdraw()") == "a"
  expect with_depots("Depot(a).total()") == ""
  expect with_depots("Camp(a).withdraw()") == ""
  expect with_depots("Plan(a, loads=b).loads.pop()") == "b"
  expect with_depots("x = replace(a, stops=[]); x.stops.pop(); x.loads.pop()") == "a.loads"
}

test "each kind of method is followed" {
  expect with_depots("Depot.of(a).withdraw()") == "a"
  expect with_depots("Depot(a).empty(b)") == "b"
  expect with_depots("Depot.withdraw(a)") == "a.stock"
  expect with_depots("Depot(a).first.pop()") == "a[0]"
  expect with_depots("Depot(a)[0] = 1") == "a"
  expect with_depots("g = Depot(a).withdraw; g()") == "a!"
  expect with_depots("max(a, key=a.get)") == ""
}

test "a method of an object of unknown class is unknown code, with a guess at which it is" {
  expect with_depots("a.withdraw()") == "a! a.stock?"
  expect changed_by_f("def f(a: Depot): a.withdraw()\n{depots}") == "a.stock"
  expect changed_by_f("class C:\n  def get(s, k): s.hits.pop()\ndef f(a): a.get(1)") == "a.hits?"
}

test "a subclass may override a method" {
  source = "class A:\n  def f(s, a): s.step(a)\n  def step(s, a): pass\n"
  expect changed_by_f(source) == ""
  expect changed_by_f(source + "class B(A):\n  def step(s, a): a.pop()") == "a"
}

test "a method that's defined elsewhere is unknown code" {
  expect changed_by_f("class A(Vendor):\n  def f(s, a): s.step(a)") == "a! s!"
  expect changed_by_f("class A(Vendor): pass\ndef f(a): A(a)") == "a!"
  abstract =
    "import abc\nclass A:\n  def f(s, a): s.g(a)\n  @abc.abstractmethod\n  def g(s, a): ..."
  expect changed_by_f(abstract) == "a! s!"
}

test "a record's default fields can hold an argument" {
  source = """
    from dataclasses import dataclass, field
    @dataclass
    class Plan:
      stops: list = field(default_factory=list)
      loads: list = field(default_factory=list)
    def f(a, b):
      plan = Plan()
      plan.stops.append(a)
      plan.loads.append(b)
      plan.stops[0].clear()
    """
  expect changed_by_f(source) == "a"
}

const in_place_operators = ["+", "-", "*", "/", "//", "%", "**", "@", "&", "|", "^", "<<", ">>"]

fn with_operator(function: Str, operator: Str) -> Text {
  changed_by_f("""
    import copy, datetime, decimal, depots, fractions, numbers, pathlib
    from typing import Annotated, Optional, Sequence
    from depots import Ledger
    {function.replace("OP", operator)}
    """)
}

test "every in-place operator passes an outside object to unknown code, however its class is shown" {
  (function, exposed) = each(
    ("def f(a: Ledger): a OP= 2", "a!"),
    ("def f(a: 'depots.Array[float] | None'): x = a; x OP= [2]", "a!"),
    ("def f(a: Annotated[Ledger, 'litres']): a OP= 2", "a!"),
    ("def f(a: list[Ledger]):\n  for x in a: x OP= 2", "a[*]!"),
    ("def f(a: Sequence[Ledger]):\n  for x in a: x OP= 2", "a[*]!"),
    ("def f(a: tuple[Ledger, ...]): x = a[0]; x OP= 2", "a[0]!"),
    ("def f(a: dict[str, Ledger]): a['north'] OP= 2", "a a['north']!"),
    ("def f(a): x: Ledger = a.stock; x OP= 2", "a.stock!"),
    ("class D:\n  def __init__(s): s.x = Ledger()\n  def f(s): s.x OP= 2", "s s.x!"),
    ("class Mine(Ledger): pass\ndef f(a: Mine): a OP= 2", "a!"),
    ("def f(a: Ledger): x = copy.copy(a); x OP= 2", "a.*! a.keys()[*]! a[*]!"),
    ("def f(a: Ledger, b): a OP= b", "a! b!"),
    ("def f(a: Ledger, b: int): a OP= b", "a!"),
    ("def g(x: Ledger): x OP= 2\ndef f(a): g(a.stock)", "a.stock!"),
  )
  expect with_operator(function, each(in_place_operators)) == exposed
}

test "no in-place operator changes a number, a string, a date, a time, a duration or a path" {
  name = each(
    "int",
    "float",
    "complex",
    "str",
    "bytes",
    "decimal.Decimal",
    "fractions.Fraction",
    "numbers.Real",
    "datetime.date",
    "datetime.datetime",
    "datetime.time",
    "Optional[datetime.timedelta]",
    "pathlib.Path",
    "pathlib.PurePosixPath",
  )
  function = each("def f(a: {name}, b):\n  while b: a OP= b", "def f(a, b): x: {name} = a; x OP= b")
  expect with_operator(function, each(in_place_operators)) == ""
}

test "an operator that only makes a new value changes nothing" {
  function = each(
    "def f(a: Ledger): a = a OP 2",
    "def f(a: Ledger): a = copy.deepcopy(a); a OP= 2",
    "def f(a: Ledger, b: int): x = a.rate * b; x OP= 2",
    "def f(a): x = datetime.date.today(); x OP= a",
  )
  expect with_operator(function, each(in_place_operators)) == ""
}

test "every in-place operator runs the user's own method" {
  methods = [
    "add", "sub", "mul", "truediv", "floordiv", "mod", "pow", "matmul", "and", "or", "xor",
    "lshift", "rshift",
  ]
  at = each(0..methods.size)
  function = "class D:\n  def __i{methods[at]}__(s, n): s.x.pop()\ndef f(a: D): a OP= 2"

  // `*= 2` gets both answers for any object that might be a list.
  expect with_operator(function, in_place_operators[at])
    == if methods[at] == "mul" { "a.x a?" } else { "a.x" }
}

test "a caller can show the class that an operator is applied to" {
  expect with_operator("def g(x, y): x OP= y\ndef f(a: Ledger): g(a, 2)", "+") == "a!"
}

test "an operator passes nothing to unknown code where the type isn't shown" {
  expect with_operator("def f(a): a OP= 1", "+") == ""
  expect with_operator("def f(a: Ledger): a.litres OP= 1", "-") == "a"
  expect with_operator("def f(a: Ledger): x = a[1:]; x OP= 1", "+") == ""
  expect with_operator("def f(a, b): x = a.total(); x OP= b", "+") == "a!"
}

test "a builtin that loops over an object runs its __iter__" {
  fleet = """
    class Fleet:
      def __init__(self, trucks): self.trucks = trucks
      def __iter__(self): return iter(self.trucks)
    """
  body = each("for _, x in enumerate(Fleet(a)): x.pop()", "x, _ = Fleet(a); x.pop()")
  expect changed_by_f("{fleet}\ndef f(a):\n  {body}") == "a[*]"
}

test "a dataclass's arguments go where its __init__ puts them" {
  (fields, use) = each(
    ("log: list = field(init=False)\n  stock: dict", "Plan(a).stock.clear()"),
    ("stock: InitVar[dict]\n  def __post_init__(self, stock): stock.clear()", "Plan(a)"),
  )
  start = "from dataclasses import InitVar, dataclass, field\n@dataclass\nclass Plan:"
  expect changed_by_f("{start}\n  {fields}\ndef f(a): {use}") == "a"
}

test "a member needn't be written as a def" {
  (member, use) = each(
    ("def wipe(s): s.held.clear()\n  reset = wipe", "D(a).reset()"),
    ("def __getattr__(s, name): return s.held", "D(a).stock.clear()"),
  )
  source = "class D:\n  def __init__(s, held): s.held = held\n  {member}\ndef f(a): {use}"
  expect changed_by_f(source) == "a"
}

test "a function's attribute isn't its variable of the same name" {
  expect changed_by_f("def f(a):\n  f.a = 0\n  a.clear()") == "a"
}
