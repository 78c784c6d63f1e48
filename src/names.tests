import ./helpers { plan_of }

test "each name is of the kind that it was made as" {
  expect kind("stock") == :written and kind(cache(7)) == :default_or_cache
  expect kind(held(7, 0, "stock")) == :held and kind(wrapped(7, "load()")) == :wrapped
  expect kind(each(copy returned, copy raised, results(7), parameter_table(0))) == :temporary
}

test "a source is given back whole" {
  source = each("stock", "load()", "a if b > c else d")
  expect source_of(held(7, 0, source)) == source and source_of(wrapped(7, source)) == source
  expect source_of(cache(7)) is none
}

test "the parser's own names are of the right kinds" {
  program = plan_of("def f(a=[]):\n  with a: pass")
  expect kind(try program.scopes[1].parameters[0].fallback) == :default_or_cache
  expect Set.of(program.namespaces[1].bindings.keys().map(kind))
    == Set.of([NameKind.written, :temporary])
}
