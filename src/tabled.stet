// Notes the functions that are put in the variables which other code can see.
part of walk

// Does so for all of them, however the function has ended.
fn Walk.note_tables(edit self) {
  finished = copy @state
  @state.join(@jumps.returns)
  @state.join(@jumps.raises)
  has_inner_scope = @program.scopes.get(@function + 1)?.parent == @function
  var shared =
    Set.of(@state.variables.keys().filter(each => has_inner_scope or each.scope != @function))
  for root, _ in @state.heap.trees {
    if root is :outer(variable) { shared.add(variable) }
  }

  for variable in shared { @note_table(variable) }
  @state = finished
}

fn Walk.note_table(edit self, variable: Variable) {
  top = Place { root: :outer(variable) }
  var seen = Set<Object>()
  @note_rows(top, Value.at(top).union(@state.variables.get(variable) else Value()), edit seen)
}

fn Walk.note_rows(edit self, place: Place, value: Value, edit seen: Set<Object>) {
  @note_held(place, value.objects)
  containers = Value.of_all(value.objects.filter(object => object is :stored(_)))
  if containers.is_empty() { return }

  // There may be countless routes through shared data, so this one isn't followed again.
  if seen.has_all(containers.objects) {
    return @note_held(place.with_contents(), @state.heap.reach(containers))
  }

  seen.add_all(containers.objects)
  made = containers.places().filter(each => each.root is :made(_))
  if Set.of(made.flat_map(each => @kinds(each))).keys() == [:dict] { @tabled.add_dict(place) }
  contents = @state.heap.contents(containers)
  @note_held(place, contents.copy_of.objects)
  for slot, held in @state.heap.filled_parts(containers) {
    @note_rows(
      place.child(if contents.stays_put(slot) { slot } else { :any_item }),
      held,
      edit seen,
    )
  }
}

fn Walk.note_held(edit self, place: Place, objects: Set<Object>) {
  for object in objects {
    if object is :stored(other) and other.root is :outer(_) {
      if other != place { @tabled.add(place, object) }
    } else {
      for callback in @callbacks(object).objects { @tabled.add(place, callback) }
    }
  }
}

// One of the program's decorators may put its function in a table.
fn Walk.note_decorated(edit self, id: ScopeId) {
  for decorator in @program.scopes[id].decorators {
    if @program.decorator_name(id, decorator) is not none { continue }
    decorated = Passed { value: @callbacks(:definition(id)) }
    _ = @walk_aside(@scope, aside => {
      callee = if decorator.form is :attribute(owner, name) {
        Passed { value: Value(), attribute: (aside.evaluate(owner), name) }
      } else {
        Passed { value: aside.evaluate(decorator) }
      }

      aside.call_value(callee, [copy decorated], decorator)
    })
  }
}
