// Data that's reached by a class's variable, a property, a special method or a closure.
import ../changes { Depth, needed_depth }
import ./scenes { findings_in }

test "a class's variable needs a copy of its own, unless the object has the field" {
  (start, names) = each(("pass", "K.all"), ("s.all = []", ""))
  class = "class K:\n  all = []\n  def __init__(s): {start}\n  def add(s): s.all.append(1)\n"
  expect findings_in(class + "k = K(); k.add(); print(k.all)") is [finding]
    and finding.input.uncopied.keys().join(" ") == names
}

fn depth_for(source: Str) -> Depth {
  [finding] = findings_in(source) else panic("one call is reported")
  needed_depth(finding.input.changes.keys())
}

test "a property may lead further down than an untyped function can see" {
  (getter, depth) = each(("s.rows", Depth.levels(2)), ("s.rows[0]", :deep))
  class = """
    class K:
      def __init__(s): s.rows = [[1]]
      @property
      def top(s): return {getter}
    all = [K()]

    """
  expect depth_for(class + "def f(k): k.top.pop()\nf(all[0]); print(all)") == depth
  expect depth_for(class + "def f(): k = all[0]; k.top.pop()\nf(); print(all)")
    == if depth == :deep { depth } else { :levels(3) }
  expect depth_for(class + "def f(k: K): k.top.pop()\nf(all[0]); print(all)")
    == if depth == :deep { :levels(3) } else { depth }
}

test "an object's own __iter__ doesn't make its items shared, nor hide that they are" {
  start = """
    class K:
      def __init__(s, rows): s.rows = rows
      def __iter__(s): return iter(s.rows)
    def run(all):
      for x in all: drain(x)
    a = dict(water=[1]); b = dict(water=[1])

    """
  expect findings_in(start + "run(K([dict(a), dict(b)]))").is_empty()
  expect findings_in(start + "run(K([dict(a), dict(a)]))") is [finding]
    and finding.reuses == [:shared]
}

test "a dataclass's factory may share the stock, and its __post_init__ may drain it" {
  start = "from dataclasses import dataclass, field\nS = dict(water=[1])\n"
  (member, use) = each(
    ("stock: dict = field(default_factory=lambda: dict(S))", "drain(Plan().stock)"),
    ("stock: dict\n  def __post_init__(self): self.stock['water'].pop()", "Plan(S)"),
  )
  expect findings_in("{start}@dataclass\nclass Plan:\n  {member}\n{use}\nshow(S)") is [finding]
    and needed_depth(finding.all_changes()) == :levels(2)
}
