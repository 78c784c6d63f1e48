import ./helpers { changed_by }

test "a store changes the container that it's made in" {
  expect changed_by("a['water'] = 0") == "a"
  expect changed_by("a['water'][b].litres = 0") == "a['water'][*]"
  expect changed_by("del a.stops[0], b['x']") == "a.stops b"
  expect changed_by("a[:] = b") == "a"
}

test "a new value for a parameter's name changes nothing" {
  expect changed_by("a = [0]; a[0] = 1") == ""
  expect changed_by("del a") == ""
  expect changed_by("a = a + [1]; a[0] = 2") == ""
  expect changed_by("a, b = b, a; a[0] = 1") == "b"
}

test "aliases are followed" {
  expect changed_by("x = a; a = []; x[0] = 1") == "a"
  expect changed_by("(x := a.stock); x[0] = 1") == "a.stock"
  expect changed_by("x = a or b; x[0] = 1") == "a b"
  expect changed_by("x = a if b else []; x[0] = 1") == "a"
  expect changed_by(`x = {'p': a, 'q': b}; x['q'][0] = 1`) == "b"
  expect changed_by("first, *rest = a; rest[0] = 1; rest[1].n = 1") == "a[*]"
  expect changed_by("a[b].x = b; a['k'].x.n = 1") == "a['k'].x a[*] b"
}

test "a shallow copy protects only the outer container" {
  duplicate = each("a[:]", "[*a]", `{**a}`, "a + b", "a * 2", "a | b")
  expect changed_by("x = {duplicate}; x[0] = 1") == ""
  expect changed_by("x = {duplicate}; x[-1].n = 1").starts_with("a[*]")
}

test "an item that's replaced is no longer the caller's" {
  expect changed_by(`x = {**a, 'w': []}; x['w'][0] = 1; x['f'][0] = 1`) == "a['f']"
  expect changed_by("a.stops = a.stops[:]; a.stops[0] = 1") == "a"
}

test "unknown code may change all that it can reach" {
  expect changed_by("mystery(a)") == "a!"
  expect changed_by("mystery(key=[a.stock])") == "a.stock!"
  expect changed_by("mystery(a[:])") == "a[*]!"
  expect changed_by("import vendor; vendor.cache['k'] = a") == "a!"
}
