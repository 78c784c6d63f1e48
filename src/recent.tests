import ./places { Place, Step, Variable }

test "it never takes a new object for one that it has met" (paths: List<List<Step>>) {
  // These all have a root of the same size, so many of them share a slot.
  objects = paths.flat_map(path => ["a", "b"].map(name => Object.stored(Place {
    root: :outer(Variable { scope: 0, name }),
    path,
  })))

  var recent = Recent(), met = Set<Object>()
  for object in objects {
    expect not recent.has_met(object) or met.has(object)
    met.add(object)
  }
}
