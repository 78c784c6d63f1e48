// No copy, however deep, duplicates the variables that a function has captured, or those of an
// object's class.
part of walk

// Names the variables that a change gets to by way of the input, though a copy of it shares them.
fn Walk.uncopied(edit self, input: Value, impact: Impact) -> List<Text> {
  @shared_by_copies(input, impact.change)
    .filter(variable => {
      inside = PlaceIndex.of(@state.heap.reach(@value_of(variable)))
      impact.landed.any(each => inside.overlaps(each.place))
    })
    .map(variable => @program.spelling(variable))
}

// The inputs that may fill one parameter at a call.
fn inputs_for(site: Size, callee: ScopeId, index: Size) -> List<Input> {
  direct = Input { site, callee, index }
  Route.all.map(route => Input { ..direct, route }) + [Input { ..direct, is_default: true }]
}

// A callee may also get to what it's given by way of a global, or of a variable that it's captured.
fn Walk.note_bypasses(
  edit self,
  callee: ScopeId,
  translation: Translation,
  to_variables: Map<Variable, List<Impact>>,
) {
  if to_variables.is_empty() { return }
  for index, given in translation.parameters {
    for input in inputs_for(translation.site, callee, index) {
      if not @findings.inputs.has(input) { continue }
      inside = PlaceIndex.of(@state.heap.reach(given))
      for variable, impacts in to_variables {
        if @classes.is_constant(variable) { continue }
        if impacts.any(impact => impact.landed.any(each => inside.overlaps(each.place))) {
          @findings.inputs[input].uncopied.add(@program.spelling(variable))
        }
      }
    }
  }
}

// The variables on the change's way through the input that no copy of that would duplicate.
fn Walk.shared_by_copies(edit self, input: Value, change: Change) -> List<Variable> {
  may_be_captured = @notes.has_exposed_captures and change.certainty.is_out_of_sight()
  if not may_be_captured
      and not change.place.path.any(
        step => step is :field(name) and @classes.data_names.has(name)
      ) {
    return []
  }

  var (shared, part) = @variables_on(input, change.place.path)
  if may_be_captured { shared.append(@captured_in(part)) }
  shared
}

// The place of a change to an argument, if it's sure to be in a class's variable.
fn Walk.place_in_class(edit self, edit translation: Translation, impact: Impact) -> Place? {
  input = @translate(edit translation, Place { root: impact.change.place.root })
  [variable] = @shared_by_copies(input, impact.change) else return none
  places = impact.landed.map(each => each.place)
  if places.any(place => place.root is :parameter(_)) { return none }
  copy places.first_where(place => place.root == :outer(variable))
}

// The variables that the functions in a value have captured, and so on for the functions in those.
fn Walk.captured_in(edit self, take value: Value) -> List<Variable> {
  var captured = Set<Variable>()
  loop {
    var has_grown = false
    for object in @state.heap.reach(value) {
      for variable in @captured_by(@closure_of(object) else continue) {
        captured.add(variable)
        if value.include(@value_of(variable)) { has_grown = true }
      }
    }

    if not has_grown { return captured.into_list() }
  }
}
