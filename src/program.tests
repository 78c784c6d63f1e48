import ./helpers { program_of }

fn Program.global(self, name: Str) -> Value { @outer_value(Variable { scope: 0, name }) }

test "a name belongs to the nearest function that assigns it" {
  source = """
    def outer(stock):
        class Depot:
            stock = 1
            def inner(self):
                global total
                nonlocal count
                total = count = (local := 1)
        count = 0
    """
  program = program_of([("a.py", source)])
  owners = ["stock", "total", "count", "local", "len"].map(name => program.variable(3, name).scope)
  expect owners == [1, 0, 1, 3, 0]
  expect program.full_name(3) == "outer.Depot.inner"
}

test "an import finds a function in another file" {
  line = each(
    "from relief.stock import drain",
    "from .stock import drain",
    "from . import drain",
    "from .stock import *",
  )
  program = program_of([
    ("./src/relief/plan.py", line),
    ("src/relief/stock.py", "def drain(): pass"),
    ("src/relief/__init__.py", "from .stock import drain"),
  ])
  expect program.global("drain") == Value.of(:definition(2))
}

test "a file in a package doesn't hide a standard module" {
  program = program_of([("p/a.py", "import copy"), ("p/copy.py", ""), ("p/__init__.py", "")])
  expect program.global("copy") == Value.of(:external("copy"))
}

test "a name that two files only import from each other is unknown" {
  program = program_of([("a.py", "from b import f"), ("b.py", "from a import f")])
  expect program.global("f").objects.keys() is [:external(_)]
}

test "a star import brings in the standard constants and caches" {
  program = program_of([("a.py", "from decimal import *\nfrom functools import *")])
  expect program.global("Decimal") == Value.of(:external("decimal.Decimal"))
  expect program.global("cache") == Value.of(:external("functools.cache"))
}
