// No copy, however deep, duplicates the variables that a function has captured, or those of an
// object's class.
part of walk

fn Walk.copy_deeply(edit self, source: Value, at: Expr) -> Value {
  if @copy_with_sharing(source, at) is some(twin) { return twin }
  duplicate = @make_nested(at, @kinds_of_copy(source))
  var seen = copy source.objects
  @keep_code(Place { root: :made(creation(at)) }, source, edit seen, at)
  duplicate.union(definitions_among(source.objects))
}

fn definitions_among(objects: Set<Object>) -> Value {
  Value.of_all(objects.filter(object => object is :definition(_)))
}

// Gives a deep copy the functions and the classes that its source holds, in the same slots.
fn Walk.keep_code(edit self, duplicate: Place, source: Value, edit seen: Set<Object>, at: Expr) {
  for slot, held in @state.heap.contents(source).slots {
    @state.heap.insert(Value.at(duplicate), slot, @code_among(held.objects, at))
    inside = @code_among(@state.heap.reach(union_of(held.places(), Value.at)), at)
    if inside.is_empty() { continue }

    part = duplicate.child(slot)
    if seen.has_all(held.objects) {
      // There may be countless routes through shared data, so this one isn't followed again.
      for step in [Step.any_field, Step.any_item] {
        @state.heap.insert(Value.at(part.with_contents()), step, inside)
      }
    } else {
      seen.add_all(held.objects)
      @keep_code(part, held, edit seen, at)
    }
  }
}

// Returns the definitions, and a new object for each instance whose class may hold data.
fn Walk.code_among(edit self, objects: Set<Object>, at: Expr) -> Value {
  var code = definitions_among(objects)
  for object in objects {
    :stored(place) = object else continue
    for kind in @kinds(place) {
      if kind is :instance(class) and @may_hold_data(class) {
        shape = Shape { kinds: [kind], is_open: true, is_many: true }
        code.include(@state.heap.create(creation(at, first_class_piece + class), shape))
      }
    }
  }

  code
}

fn Walk.may_hold_data(edit self, class: ScopeId) -> Bool {
  @program.is_nested(class)
    or @classes.all[class].lineage.any(
      scope => @program.namespaces[scope].bindings.any(
        (name, _) => name != syntax.raised_name and @is_class_data(Variable { scope, name })
      )
    )
}

fn Walk.is_class_data(edit self, member: Variable) -> Bool {
  not @classes.is_constant(member) and not @class_value(member).places().is_empty()
}

// Names the variables that a change gets to by way of the input, though a copy of it shares them.
fn Walk.uncopied(edit self, input: Value, impact: Impact) -> List<Text> {
  @shared_by_copies(input, impact.change)
    .filter(variable => {
      inside = PlaceIndex.of(@state.heap.reach(@value_of(variable)))
      impact.landed.any(each => inside.overlaps(each.place))
    })
    .map(variable => @program.spelling(variable))
}

// The inputs that may fill one parameter at a call.
fn inputs_for(site: Size, callee: ScopeId, index: Size) -> List<Input> {
  direct = Input { site, callee, index }
  Route.all.map(route => Input { ..direct, route }) + [Input { ..direct, is_default: true }]
}

// A callee may also get to what it's given by way of a global, or of a variable that it's captured.
fn Walk.note_bypasses(
  edit self,
  callee: ScopeId,
  translation: Translation,
  to_variables: Map<Variable, List<Impact>>,
) {
  if to_variables.is_empty() { return }
  for index, given in translation.parameters {
    for input in inputs_for(translation.site, callee, index) {
      if not @findings.inputs.has(input) { continue }
      inside = PlaceIndex.of(@state.heap.reach(given))
      for variable, impacts in to_variables {
        if @classes.is_constant(variable) { continue }
        if impacts.any(impact => impact.landed.any(each => inside.overlaps(each.place))) {
          @findings.inputs[input].uncopied.add(@program.spelling(variable))
        }
      }
    }
  }
}

// The variables on the change's way through the input that no copy of that would duplicate.
fn Walk.shared_by_copies(edit self, input: Value, change: Change) -> List<Variable> {
  may_be_captured = @has_exposed_captures and change.certainty.is_out_of_sight()
  if not may_be_captured
      and not change.place.path.any(step => step is :field(name) and @classes.by_member.has(name)) {
    return []
  }

  var part = copy input, shared = List<Variable>()
  for step in change.place.path {
    if step is :field(name) { shared.append(@class_variables(part, name)) }
    part = @state.heap.load(part, step)
  }

  if may_be_captured { shared.append(@captured_in(part)) }
  shared
}

// The variables that these objects get from their classes, for want of a field with the name.
fn Walk.class_variables(edit self, owners: Value, name: Str) -> List<Variable> {
  @having_member(owners, name).filter_map(((place, _, member)) => {
    has_own = @state.heap.contents(Value.at(place)).replaced.has(:field(name))
    if has_own or not @is_class_data(member) { none } else { member }
  })
}

// The variables that the functions in a value have captured, and so on for the functions in those.
fn Walk.captured_in(edit self, take value: Value) -> List<Variable> {
  var captured = Set<Variable>()
  loop {
    var has_grown = false
    for object in @state.heap.reach(value) {
      for variable in @captured_by(@closure_of(object) else continue) {
        captured.add(variable)
        if value.include(@value_of(variable)) { has_grown = true }
      }
    }

    if not has_grown { return captured.into_list() }
  }
}
