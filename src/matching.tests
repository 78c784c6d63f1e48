// def f(a, b, *rest, **options)
fn sources_of(index: Size, passings: [Passing]) -> List<Source> {
  kinds: List<(Text, syntax.ParameterKind)> = [
    ("a", :ordinary),
    ("b", :ordinary),
    ("rest", :star),
    ("options", :double_star),
  ]
  sources(
    kinds.map(((name, kind)) => Parameter { name, kind, hints: [], fallback: none }),
    index,
    passings,
  )
}

test "a parameter that's given outright gets nothing else" {
  expect sources_of(0, [:positional, :star, :double_star]) == [Source { argument: 0 }]
  expect sources_of(0, [:keyword("b"), :keyword("a")]) == [Source { argument: 1 }]
  expect sources_of(1, [:positional]) == []
}

test "after a star, positions are uncertain" {
  expect sources_of(1, [:star, :positional])
    == [Source { argument: 0, taken_from: :position(1) }, Source { argument: 1 }]
}

test "what's left over is collected" {
  expect sources_of(2, [:positional, :positional, :positional])
    == [Source { argument: 2, put_in: :position(0) }]
  expect sources_of(3, [:keyword("a"), :keyword("c")])
    == [Source { argument: 1, put_in: :key("c") }]
}
