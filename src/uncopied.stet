// No copy of a function, however deep, duplicates the variables that it has captured.
part of walk

// Gives a deep copy the very functions that its source holds, in the same slots.
fn Walk.keep_functions(edit self, duplicate: Place, source: Value, edit seen: Set<Object>) {
  for slot, held in @state.heap.contents(source).slots {
    @state.heap.insert(Value.at(duplicate), slot, definitions_among(held.objects))
    inside = definitions_among(@state.heap.reach(union_of(held.places(), Value.at)))
    if inside.is_empty() { continue }

    part = duplicate.child(slot)
    if seen.has_all(held.objects) {
      // There may be countless routes through shared data, so this one isn't followed again.
      for step in [Step.any_field, Step.any_item] {
        @state.heap.insert(Value.at(part.with_contents()), step, inside)
      }
    } else {
      seen.add_all(held.objects)
      @keep_functions(part, held, edit seen)
    }
  }
}

fn Walk.copy_deeply(edit self, source: Value, at: Expr) -> Value {
  duplicate = @make_nested(at, @kinds_of(source))
  var seen = copy source.objects
  @keep_functions(Place { root: :made(creation(at)) }, source, edit seen)
  duplicate.union(definitions_among(source.objects))
}

fn definitions_among(objects: Set<Object>) -> Value {
  Value.of_all(objects.filter(object => object is :definition(_)))
}

// Names the variables that a change gets to by way of the input, though a copy of it shares them.
fn Walk.uncopied(edit self, input: Value, impact: Impact) -> List<Text> {
  if not impact.change.certainty.is_out_of_sight() { return [] }

  var part = copy input
  for step in impact.change.place.path { part = @state.heap.load(part, step) }
  landed = PlaceIndex.of(Set.of(impact.landed.map(each => Object.stored(each.place))))
  @add_captured(edit part)
    .filter(variable => landed.overlaps_any(@value_of(variable)))
    .map(variable => @program.spelling(variable))
}

// Adds what the functions in a value have captured, and so on for the functions in that. Returns
// the captured variables.
fn Walk.add_captured(edit self, edit value: Value) -> ignorable List<Variable> {
  var captured = Set<Variable>()
  loop {
    var has_grown = false
    for object in @state.heap.reach(value) {
      for variable in @captured_by(@closure_of(object) else continue) {
        captured.add(variable)
        if value.include(@value_of(variable)) { has_grown = true }
      }
    }

    if not has_grown { return captured.into_list() }
  }
}
