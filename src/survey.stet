// Fills the tables of tables.stet, by a survey of the variables that other code can see.
part of walk

// Notes the functions in all those variables, however the function has ended.
fn Walk.note_tables(edit self) {
  finished = copy @state
  @state.join(@jumps.returns)
  @state.join(@jumps.raises)
  is_seen = @program.has_inner_scope(@function) or @program.is_top_level(@function)
  var shared = Set.of(@state.variables.keys().filter(each => is_seen or each.scope != @function))
  for root, _ in @state.heap.trees {
    if root is :outer(variable) { shared.add(variable) }
  }

  for variable in shared { @note_table(variable) }
  @state = finished
}

// The objects that have been met in one variable.
type Survey {
  room: Int,  // for meeting more, or the same ones again
  seen: Set<Object> = Set(),
  barren: Set<Object> = Set(),  // those that lead to nothing worth noting, as the stock does
}

fn Walk.note_table(edit self, variable: Variable) {
  top = Place { root: :outer(variable) }
  value = Value.at(top).union(@state.variables.get(variable) else Value())
  reached = @state.heap.reach(value)

  // Each object in a tree is met once. In a tangle, any function is taken to be anywhere.
  var survey = Survey { room: 1000 + 8 * reached.size }
  @note_rows(top, value, edit survey)
  if survey.room < 0 { @note_held(top.whole(), reached) }
}

fn Walk.note_rows(edit self, place: Place, value: Value, edit survey: Survey) {
  survey.room -= value.objects.size
  if survey.room < 0 { return }
  @note_held(place, value.objects)
  containers = Value.of_all(value.objects.filter(object => object is :stored(_)))
  if containers.is_empty() { return }

  // There may be countless routes through shared data, so this one isn't followed again.
  if survey.seen.has_all(containers.objects) {
    if survey.barren.has_all(containers.objects) { return }
    reached = @state.heap.reach(containers)
    if @note_held(place.with_contents(), reached) {
      survey.room -= reached.size
    } else {
      survey.barren.add_all(containers.objects.union(reached))
    }

    return
  }

  survey.seen.add_all(containers.objects)
  made = containers.places().filter(each => each.root is :made(_))
  if Set.of(made.flat_map(each => @kinds(each))).keys() == [:dict] { @surveyed.add_dict(place) }
  contents = @state.heap.contents(containers)
  @note_held(place, contents.copy_of.objects)
  for slot, held in @state.heap.filled_parts(containers) {
    @note_rows(
      place.child(if contents.stays_put(slot) { slot } else { :any_item }),
      held,
      edit survey,
    )
  }
}

// Returns whether there was a function, or another variable's data, among the objects.
fn Walk.note_held(edit self, place: Place, objects: Set<Object>) -> ignorable Bool {
  var has_any = false
  for object in objects {
    is_alias = object is :stored(other) and other.root is :outer(_)
    for held in (if is_alias { Value.of(object) } else { @callbacks(object) }).objects {
      has_any = true
      if not (held is :stored(same) and same == place) { @surveyed.add(place, held) }
    }
  }

  has_any
}
