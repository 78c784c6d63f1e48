fn marks_in(source: Str) -> Marks {
  var loaded = Program()
  loaded.add_file("plan.py", source)
  read_from(loaded)
}

test "a mark ends its comment" {
  expect parse("# who-changed: meant stock, route") == :meant(["stock", "route"])
  expect parse("# convoy #2  #who-changed:shared\tdépôt_2 ,_x ") == :shared(["dépôt_2", "_x"])
  expect parse("# who-changed: harmless") == :harmless
}

test "any other comment with its prefix is ill-formed" {
  comment = each(
    "who-changed:",
    "who-changed: ment stock",
    "who-changed: meant",
    "who-changed: meantstock",
    "who-changed: meant stock,",
    "who-changed: meant stock route",
    "who-changed: meant stock[0]",
    "who-changed: shared 2",
    "who-changed: harmless stock",
    "who-changed: harmless  # noqa",
    "see who-changed: harmless",
  )
  expect marks_in("x = 1\nf(x)  # {comment}")
    == Marks { ill_formed: [Location { file: 0, line: 2 }] }
}

test "of two marks on a line, the first is named and not obeyed" {
  marks = marks_in("f(x)  # who-changed: meant x  # who-changed: harmless")
  expect marks.by_line.values() == [:harmless] and marks.ill_formed.size == 1
}

test "text in a string is no mark" {
  source = each(
    "x = '# who-changed: harmless'",
    "x = '''\n# who-changed: harmless\n'''",
    "x = f'\{y} # who-changed: ment'  # plain",
    "x = 'a\\\n# who-changed: harmless'",
  )
  expect marks_in(source) == Marks {}
}

test "a mark is found on its own line, however the lines before it end" {
  before = each(
    "a = 1\r\nb = 2\r\n",
    "a = 1\rb = 2\r",
    "a = '''\n'''\n",
    "\u{c}\nb = '\u{2028}'\n",
    "a = ('x'\n  'y')\n",
  )
  expect marks_in("{before}f('#')  # who-changed: harmless").by_line.keys()
    == [Location { file: 0, line: 3 }]
}

test "a name covers a spelling that has it as a whole word" {
  expect covers(
    ["log", "stock"],
    each("stock", "stock[name]", "self.stock", "dict(stock)", "a['stock']"),
  )
  expect not covers(["stock"], each("stocks", "load_stock()", "stock2", "stocké", "Stock", ""))
}
