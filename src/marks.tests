import ./analysis
import ./helpers { plan_of, program_of }

fn marks_in(source: Str) -> Marks {
  loaded = plan_of(source)
  read_from(loaded)
}

test "a mark ends its comment" {
  expect parse("# who-changed: meant stock, route") == :meant(["stock", "route"])
  expect parse("# convoy #2  #who-changed:shared\tdépôt_2 ,_x ") == :shared(["dépôt_2", "_x"])
  expect parse("# who-changed: harmless") == :harmless
}

test "any other comment with its prefix is ill-formed" {
  comment = each(
    "who-changed:",
    "who-changed: ment stock",
    "who-changed: meant",
    "who-changed: meantstock",
    "who-changed: meant stock,",
    "who-changed: meant stock route",
    "who-changed: meant stock[0]",
    "who-changed: shared 2",
    "who-changed: harmless stock",
    "who-changed: harmless  # noqa",
    "see who-changed: harmless",
  )
  expect marks_in("x = 1\nf(x)  # {comment}")
    == Marks { ill_formed: [Location { file: 0, line: 2 }] }
}

test "of two marks on a line, the first is named and not obeyed" {
  marks = marks_in("f(x)  # who-changed: meant x  # who-changed: harmless")
  expect marks.by_line.values() == [:harmless] and marks.ill_formed.size == 1
}

test "text in a string is no mark" {
  source = each(
    "x = '# who-changed: harmless'",
    "x = '''\n# who-changed: harmless\n'''",
    "x = f'\{y} # who-changed: ment'  # plain",
    "x = 'a\\\n# who-changed: harmless'",
  )
  expect marks_in(source) == Marks {}
}

test "a mark is found on its own line, however the lines before it end" {
  before = each(
    "a = 1\r\nb = 2\r\n",
    "a = 1\rb = 2\r",
    "a = '''\n'''\n",
    "\u{c}\nb = '\u{2028}'\n",
    "a = ('x'\n  'y')\n",
  )
  expect marks_in("{before}f('#')  # who-changed: harmless").by_line.keys()
    == [Location { file: 0, line: 3 }]
}

test "a name covers a spelling that has it as a whole word" {
  expect covers(
    ["log", "stock"],
    each("stock", "stock[name]", "self.stock", "dict(stock)", "a['stock']"),
  )
  expect not covers(["stock"], each("stocks", "load_stock()", "stock2", "stocké", "Stock", ""))
}

const callees = """
  import copy, functools, sheets
  def drain(stock): stock['north']['water'] = 0
  def fill(depot): depot['water'] = 900
  """

// Lists each report as "line callee input", with "?" for a doubt, and then the number accepted. In
// the source, "##" begins a mark.
fn reported(source: Str) -> Text {
  loaded = plan_of("{source.replace("##", "# who-changed:")}\n{callees}")
  found = analysis.analyze(loaded, marks: read_from(loaded))
  reports = found.findings.map(each => {
    doubt = if each.is_known() { "" } else { "?" }
    "{each.input.call.line} {each.input.callee} {each.input.argument}{doubt}"
  })

  (reports + ["{found.accepted} accepted"]).join(", ")
}

test "each accepted report on fetched data leaves it to the next call out" {
  (inner, middle, outer, expected) = each(
    ("", "", "", "1 drain STOCK, 0 accepted"),
    ("## shared STOCK", "", "", "2 by_road STOCK, 1 accepted"),
    ("## shared STOCK", "## shared STOCK", "", "4 day STOCK, 1 accepted"),
    ("## shared STOCK", "## shared STOCK", "## shared STOCK", "1 accepted"),
  )
  source = """
    def by_road(): drain(STOCK)  {inner}
    def day(): by_road()  {middle}
    STOCK = dict(north=\{})
    for _ in range(3): day()  {outer}
    """
  expect reported(source) == expected
}

test "so does one on a method that's called on the variable itself" {
  source = """
    class Depot:
      def take(self): self.water = 0
    DEPOT = Depot()
    def by_road(): DEPOT.take()  ## shared DEPOT
    by_road(); by_road()
    """
  expect reported(source) == "5 by_road DEPOT, 1 accepted"
}

test "an accepted argument doesn't stand in for the same change to fetched data" {
  source = """
    def empty(depot): (depot or HUB).clear()
    HUB = \{}; here = HUB
    empty(here)  MARK
    print(HUB)
    """
  expect reported(source.replace("MARK", "")) == "3 empty here, 0 accepted"
  expect reported(source.replace("MARK", "## shared here")) == "3 empty HUB, 1 accepted"
}

test "nor for a bound method's object" {
  source = """
    class Depot:
      def take(self): self.loads.pop()
    depot = Depot(); depot.loads = [1]
    sheets.each(depot.take)  MARK
    print(depot)
    """
  expect reported(source.replace("MARK", "")) == "4 sheets.each depot.take?, 0 accepted"
  expect reported(source.replace("MARK", "## shared depot")) == "4 Depot.take self?, 1 accepted"
}

test "an accepted default is fetched data only if it's shared with some" {
  (default, expected) = each(("[]", "1 accepted"), ("LOG", "5 day LOG, 1 accepted"))
  source = """
    LOG = []
    def note(log={default}): log.append(1)
    def day():
      note()  ## shared log
    day(); print(day())
    """
  expect reported(source) == expected
}

test "a handed function's accepted report leaves a doubt at the call that it's handed to" {
  source = """
    STOCK = dict(north=\{})
    def by_road(plan): drain(STOCK)  ## shared STOCK
    sheets.each(by_road)
    """
  expect reported(source) == "3 by_road STOCK?, 1 accepted"
}

test "a harmless line is left out however the data gets to it" {
  doubt = each(
    "sheets.show(x)",
    "x.publish()",
    "north = x['north']; north += y",
    "db.add(x)",
    "db.extend(x.values())",
    "db.update(x)",
  )
  run = each(
    "stock = dict(north=json.loads(''))\nouter(stock, json.loads(''))\nprint(stock)",
    "STOCK = json.loads('')\ndef day(): outer(STOCK, json.loads(''))\nday(); day()",
  )
  source = """
    import json
    def inner(db, x, y): {doubt}  MARK
    def outer(x, y): inner(sheets.connect(), x, y)
    """
    + "\n{run}"
  expect reported(source.replace("MARK", "")).ends_with("?, 0 accepted")
  expect reported(source.replace("MARK", "## harmless")) == "1 accepted"
}

test "and so it is for data that its function fetches" {
  doubt = each("sheets.show(x)", "north = x['north']; north += y", "save(sheets.connect(), x)")
  source = """
    STOCK = dict(north=load())
    def day(y):
      x = STOCK
      {doubt}  MARK
    def save(db, x): db.add(x)  MARK
    day(1); day(2)
    """
  expect reported(source.replace("MARK", "")).ends_with("?, 0 accepted")
  expect reported(source.replace("MARK", "## harmless")) == "1 accepted"
}

test "a harmless line's sure changes stay" {
  (line, argument) =
    each(("x += y", "[1]"), ("sheets.show(x.pop())", "[[1]]"), ("x[0] += y", "[1]"))
  source = "def f(x, y): {line}  ## harmless\nx = {argument}\nf(x, load())\nprint(x)"
  expect reported(source) == "3 f x, 0 accepted"
}

test "nothing is put down to what a harmless line might have stored" {
  source = """
    def f(stock):
      rows = [[]]
      sheets.show(rows)  MARK
      rows[0].append(stock)
    stock = \{}
    f(stock); print(stock)
    """
  expect reported(source.replace("MARK", "")) == "3 sheets.show rows?, 6 f stock?, 0 accepted"
  expect reported(source.replace("MARK", "## harmless")) == "2 accepted"
}

test "a function that a harmless line hands over is still followed" {
  line = each("sheets.each(job)", "job()", "sheets.connect().add(job)")
  source = """
    STOCK = dict(north=\{})
    def by_road(): dict(STOCK)['north'].clear()
    def run(job): {line}  ## harmless
    def run_all(job): run(job)
    run_all(by_road)
    """
  expect reported(source) == "5 by_road STOCK?, 0 accepted"
}

test "and so is what it does to the argument that it's captured, or is a method of" {
  job = each("lambda: drain(depot.stock)", "lambda: show(depot)", "depot.take")
  source = """
    class Depot:
      def take(self): self.stock.clear()
    def show(depot): sheets.show(depot)
    def plan(depot: Depot): sheets.each({job})  ## harmless
    depot = Depot(); depot.stock = dict(north=\{})
    plan(depot)
    print(depot)
    """
  expect reported(source).contains("6 plan depot?, ")
}

fn is_reported_at(source: Str, line: Int) -> Bool {
  reported(source)
    .split_text(", ")
    .any(each => each.starts_with("{line} ") and not each.ends_with(" accepted"))
}

// Whether the marked line of this code is still reported. It's tried at top level and in a
// function.
fn is_kept(code: Str) -> Bool {
  stock = each("dict(north=dict(water=9), south=dict(water=4))", "json.loads('')")
  body = "stock = {stock}\n{code}\nprint(stock)"
  source = each(body, "def main():\n  {body.replace("\n", "\n  ")}") + "\nimport json"
  line = (source.lines().find_where(each => each.contains("##")) else panic("there's a mark")) + 1
  expect is_reported_at(source.replace("##", "#"), line)
  is_reported_at(source, line)
}

test "meant doesn't accept a change to what a copy shares" {
  expect is_kept(
    each(
      "trial = stock.copy()\ndrain(trial)  ## meant trial",
      "before = stock.copy()\ndrain(stock)  ## meant stock",
      "drain(dict(stock))  ## meant stock",
      "trial = \{k: v for k, v in stock.items()}\nfill(trial['south'])  ## meant trial",
      "depot = stock.copy()['north']\nfill(depot)  ## meant depot",
      "north, south = list(stock.values())\nfill(north)  ## meant north",
      "def move(d, _): fill(d)\nfor d in list(stock.values()): move(d, stock)  ## meant d",
      "before = list(stock.items())\ndrain(stock)  ## meant stock",
      "a, b = dict(stock), dict(stock)\nstock = b\ndrain(a)  ## meant a",
      "trial = dict(stock)\nsheets.show(trial)  ## meant trial",
      "sheets.each(drain, args=(dict(stock),))  ## meant stock",
    )
  )
}

test "it does accept one that no copy shares" {
  expect not is_kept(
    each(
      "drain(stock)  ## meant stock\nafter = stock.copy()",
      "print(dict(stock))\ndrain(stock)  ## meant stock",
      "before = dict(stock)\ndel before\ndrain(stock)  ## meant stock",
      "stock = dict(stock)\ndrain(stock)  ## meant stock",
      "for name in list(stock): fill(stock[name])  ## meant stock",
      "names = list(stock)\nfor depot in stock.values(): fill(depot)  ## meant depot",
      "for each in list(stock.items()): print(each)\ndrain(stock)  ## meant stock",
      "trial = dict(stock)\nfill(trial)  ## meant trial\nprint(trial)",
      "trial = \{k: dict(v) for k, v in stock.items()}\ndrain(trial)  ## meant trial\nprint(trial)",
      "t = dict(stock)\nt['north'] = dict(t['north'])\ndrain(t)  ## meant t\nprint(t)",
      "t = dict(stock)\nt['north'] = dict(t['north'])\ndrain(stock)  ## meant stock",
      "plans = [dict(stock=stock), dict(stock=stock)]\ndrain(plans[0]['stock'])  ## meant plans",
      "for depot in stock.values(): fill(depot)  ## meant depot",
      "for depot in sorted(stock.values(), key=len): fill(depot)  ## meant depot",
      "low = [each for each in stock.values() if each]\nfor depot in low: fill(depot)  ## meant depot",
      "stock = dict(stock)\nranked = sorted(stock.values())\ndrain(stock)  ## meant stock",
      "sheets.each(drain, args=(stock,))  ## meant stock",
    )
  )
}

test "nor does it accept data that's used again within the call, though shared does" {
  code = each(
    "def both(a, b): drain(a); print(b)\nboth(stock, stock)  ## meant stock",
    "def every(trials):\n  for each in trials: drain(each)\nevery([stock] * 2)  ## meant stock",
    "list(map(drain, [stock] * 2))  ## meant item",
  )
  mark = each("meant", "shared")
  expect is_kept(code.replace("meant", mark)) == (mark == "meant")
}

test "a report that's kept stands in for the one on fetched data, as before" {
  source = """
    STOCK = dict(north=\{})
    def by_road(): drain(dict(STOCK))  ## meant STOCK
    by_road(); by_road()
    """
  expect reported(source) == "2 drain dict(STOCK), 0 accepted"
}

test "a copy counts if a callee makes it, or takes a part from it" {
  expect is_kept(
    each(
      "def run(s): drain(dict(s))\nrun(stock)  ## meant stock",
      "def run(s): dict(s)['north'].clear()\ndef day(s): run(s)\nday(stock)  ## meant stock",
      "def run(s): before = s.copy(); drain(s); print(before)\nrun(stock)  ## meant stock",
      "def run(s): sheets.show(dict(s))\nrun(stock)  ## meant stock",
      "def run(): drain(dict(stock))  # who-changed: shared stock\nrun()  ## meant stock",
      "def run(s): drain(dict(s))\nsheets.each(run, args=(stock,))  ## meant stock",
      "def north(s): return dict(s)['north']\nfill(north(stock))  ## meant stock",
    )
  )
}

test "or if a caller does, however far out" {
  call = each(
    "day(dict(stock))",
    "before = dict(stock)\nday(stock)",
    "sheets.each(day, args=(dict(stock),))",
  )
  expect is_kept("def run(s): drain(s); print(s)  ## meant s\ndef day(s): run(s)\n{call}")
}

test "but not one that's deep enough, or shares other parts" {
  expect not is_kept(
    each(
      "def run(s): drain(s); print(s)  ## meant s\nrun(copy.deepcopy(stock))\nrun(stock)",
      "def run(): drain(stock); print(stock)  ## meant stock\nrun()\nafter = dict(stock)",
      "def run(s): drain(s); return dict(s)\nrun(stock)  ## meant stock",
      "def run(a, b): drain(a); drain(dict(b))\nrun(stock, copy.deepcopy(stock))  ## meant stock",
      "def run(s):\n  for name in sorted(s): fill(s[name])\nrun(stock)  ## meant stock",
    )
  )
}

test "a copy counts where it's set up for a function that nothing calls, or for another file" {
  (copying, expected) = each(("dict", 1), ("copy.deepcopy", 0))
  use = "drain(TRIAL); print(TRIAL)  # who-changed: meant TRIAL"
  loaded = program_of([
    ("depots.py", "{callees}\nSTOCK = dict(north=\{})\nTRIAL = {copying}(STOCK)"),
    ("plan.py", "from depots import drain, TRIAL\n" + each(use, "def run(): {use}")),
  ])
  expect analysis.analyze(loaded, marks: read_from(loaded)).findings.size == expected
}

test "a cached result is no copy of itself, but a copy of it is one" {
  (copying, expected) = each(("dict", "5 run load(), 0 accepted"), ("", "1 accepted"))
  source = """
    import functools
    @functools.cache
    def load(): return dict(\{'north': \{}})
    def run(): {copying}(load())['north'].clear()
    run()  ## meant load
    run()
    """
  expect reported(source) == expected
}

test "a mark on a def accepts the parameters that it names" {
  (definition, call, expected) = each(
    ("def f(a, b): a.pop(); b.pop()  ## meant a", "f(b=y, a=x)", "3 f y, 1 accepted"),
    ("def f(*all): all[0].pop()  ## meant all", "f(x)", "1 accepted"),
    ("f = lambda a: a.pop()  ## meant a", "f(x)", "1 accepted"),
    ("def f(a): a.pop()  ## meant x", "f(x)", "3 f x, 0 accepted"),
    ("def f(a): a.pop()  ## shared a", "f(x)", "3 f x, 0 accepted"),
    ("def f(a): a.pop()  ## meant a", "list(map(f, [x, y]))", "3 f each item, 0 accepted"),
    (
      "def f(a): a.pop()  ## meant a",
      "sheets.each(f, args=(x,))",
      "3 sheets.each (x,)?, 3 f x?, 0 accepted",
    ),
  )
  expect reported("{definition}\nx = [1]; y = [2]\n{call}\nprint(x, y)") == expected
}

test "and so a method's object" {
  source = """
    class Depot:
      def take(self): self.water = 0  ## meant self
    depot = Depot(); depot.take(); print(depot)
    """
  expect reported(source) == "1 accepted"
}

test "it doesn't accept data from a cache, though a mark on the call does" {
  source = """
    import functools
    def take(stock): stock.clear()  ## meant stock
    @functools.cache
    def load(): return \{}
    KEPT = \{}
    def look_up(): return KEPT.setdefault('stock', \{})
    class Plan:
      @functools.cached_property
      def stock(self): return \{}
    plan = Plan()
    """
  code = "stock = {each("load()", "look_up()", "plan.stock")}; take(stock); print(stock)"
  line = each(code, "def run(): {code}")
  expect reported("{source}\n{line}") == "11 take stock, 0 accepted"
  expect reported("{source}\n{line}  ## meant stock") == "1 accepted"
}
