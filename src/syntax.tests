fn parse(source: Str) -> Module { Parser.parse(source, 0, 0) }

test "scopes are numbered from where the last file stopped" {
  module = Parser.parse("class Depot:\n  def each(self):\n    yield 1\n", 5, 100)
  expect module.scopes.map(scope => scope.kind) == [:top_level, :class_body, :generator]
  expect module.scopes[2].parent == 6 and module.scopes[2].line == 2
  expect module.next_id > 100
}

test "every kind of parameter is read, with its default" {
  parameters = parse("def f(a, /, b=[], *c, d=1, **e): pass").scopes[1].parameters
  expect parameters.map(each => each.kind)
    == [:positional_only, :ordinary, :star, :keyword_only, :double_star]
  expect parameters.map(each => each.fallback is not none) == [false, true, false, false, false]
}

test "an annotation lists the types that it allows" {
  [parameter] = parse("def f(a: 'Optional[list[A | B]]'): pass").scopes[1].parameters
    else panic("f has one parameter")
  expect parameter.hints is [hint] and hint.arguments is [[_, _]]
}

test "a comprehension's variable doesn't replace the function's" {
  module = parse("[x for x in x]")
  expect module.scopes[0].body is [:evaluate(Expr { form: :block([_, :repeat(fill)], _), .. })]
    and fill.header is :each_item(target, items)
    and target.form != :variable("x")
    and items.form == :variable("x")
}

test "a file's declared encoding is used" {
  module = Parser.parse(concat(["# coding: latin-1\nx = '", [0xe9], "'"]), 0, 0)
  expect module.lines[1] == "x = 'é'"
}

test "a string may hold half of a surrogate pair" { _ = parse(`f(x["\ud800"])`) }

test "what isn't Python is refused" {
  expect parse("x = 1\ndef f(:\n") fails InvalidPython { line: 2, .. }
  expect parse(each("*a = b", "break", "nonlocal x")) fails InvalidPython { line: 1, .. }
  expect Parser.parse([0], 0, 0) fails InvalidPython { .. }
  expect Parser.parse([0xff], 0, 0) fails InvalidPython { .. }
}

test "a long sum or a long run of elifs is read" {
  _ = parse("x = a" + " + a".repeat(900))
  _ = parse("if a: pass\n" + "elif a: pass\n".repeat(500))
}

test "code is read at any depth, or else refused by name" {
  (before, after) = each(
    ("[", "]"),
    ("f(", ")"),
    ("[", " for x in y]"),
    ("(x := ", ")"),
    ("(a+a+", ")"),
    ("lambda x=", ": 0"),
  )
  for depth in 1..150 {
    _ = parse(before.repeat(depth) + "a" + after.repeat(depth)) catch e {
      expect depth > 10 and e.message == "the code is nested too deeply"
    }
  }
}
