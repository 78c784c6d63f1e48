// No copy, however deep, duplicates the variables that a function has captured, or those of an
// object's class.
part of walk

fn Walk.copy_deeply(edit self, source: Value, at: Expr) -> Value {
  if @copy_with_sharing(source, at) is some(twin) { return twin }
  duplicate = @make_nested(at, @kinds_of_copy(source))
  var seen = copy source.objects
  @keep_code(Place { root: :made(creation(at)) }, source, edit seen, at)
  duplicate.union(definitions_among(source.objects))
}

fn definitions_among(objects: Set<Object>) -> Value {
  Value.of_all(objects.filter(object => object is :definition(_)))
}

// Gives a deep copy the functions and the classes that its source holds, in the same slots.
fn Walk.keep_code(edit self, duplicate: Place, source: Value, edit seen: Set<Object>, at: Expr) {
  for slot, held in @state.heap.contents(source).slots {
    @state.heap.insert(Value.at(duplicate), slot, @code_among(held.objects, at))
    inside = @code_among(@state.heap.reach(union_of(held.places(), Value.at)), at)
    if inside.is_empty() { continue }

    part = duplicate.child(slot)
    if seen.has_all(held.objects) {
      // There may be countless routes through shared data, so this one isn't followed again.
      for step in [Step.any_field, Step.any_item] {
        @state.heap.insert(Value.at(part.with_contents()), step, inside)
      }
    } else {
      seen.add_all(held.objects)
      @keep_code(part, held, edit seen, at)
    }
  }
}

// Returns the definitions, and a new object for each instance whose class may hold data.
fn Walk.code_among(edit self, objects: Set<Object>, at: Expr) -> Value {
  var code = definitions_among(objects)
  for object in objects {
    :stored(place) = object else continue
    for kind in @kinds(place) {
      if kind is :instance(class) and @may_hold_data(class) {
        shape = Shape { kinds: [kind], is_open: true, is_many: true }
        code.include(@state.heap.create(creation(at, first_class_piece + class), shape))
      }
    }
  }

  code
}

fn Walk.may_hold_data(edit self, class: ScopeId) -> Bool {
  @program.is_nested(class)
    or @classes.all[class].lineage.any(
      scope => @program.namespaces[scope].bindings.any(
        (name, _) => name != names.raised and @is_class_data(Variable { scope, name })
      )
    )
}

fn Walk.is_class_data(edit self, member: Variable) -> Bool {
  not @classes.is_constant(member) and not @class_value(member).places().is_empty()
}

// Names the variables that a change gets to by way of the input, though a copy of it shares them.
fn Walk.uncopied(edit self, input: Value, impact: Impact) -> List<Text> {
  @shared_by_copies(input, impact.change)
    .filter(variable => {
      inside = PlaceIndex.of(@state.heap.reach(@value_of(variable)))
      impact.landed.any(each => inside.overlaps(each.place))
    })
    .map(variable => @program.spelling(variable))
}

// The inputs that may fill one parameter at a call.
fn inputs_for(site: Size, callee: ScopeId, index: Size) -> List<Input> {
  direct = Input { site, callee, index }
  Route.all.map(route => Input { ..direct, route }) + [Input { ..direct, is_default: true }]
}

// A callee may also get to what it's given by way of a global, or of a variable that it's captured.
fn Walk.note_bypasses(
  edit self,
  callee: ScopeId,
  translation: Translation,
  to_variables: Map<Variable, List<Impact>>,
) {
  if to_variables.is_empty() { return }
  for index, given in translation.parameters {
    for input in inputs_for(translation.site, callee, index) {
      if not @findings.inputs.has(input) { continue }
      inside = PlaceIndex.of(@state.heap.reach(given))
      for variable, impacts in to_variables {
        if @classes.is_constant(variable) { continue }
        if impacts.any(impact => impact.landed.any(each => inside.overlaps(each.place))) {
          @findings.inputs[input].uncopied.add(@program.spelling(variable))
        }
      }
    }
  }
}

// The variables on the change's way through the input that no copy of that would duplicate.
fn Walk.shared_by_copies(edit self, input: Value, change: Change) -> List<Variable> {
  may_be_captured = @notes.has_exposed_captures and change.certainty.is_out_of_sight()
  if not may_be_captured
      and not change.place.path.any(
        step => step is :field(name) and @classes.data_names.has(name)
      ) {
    return []
  }

  var (shared, part) = @variables_on(input, change.place.path)
  if may_be_captured { shared.append(@captured_in(part)) }
  shared
}

// Returns the classes' and the modules' variables that a path goes through, and what else it leads
// to.
fn Walk.variables_on(edit self, take part: Value, path: [Step]) -> (List<Variable>, Value) {
  var variables = List<Variable>()
  for step in path {
    if step is :field(name) {
      variables.append(@attribute_variables(part, name).filter(each => @has_data(each)))
    }

    // A module may lead to a class or to another module.
    modules = Value.of_all(part.objects.filter(object => object is :module(_)))
    part = @state.heap.load(part, step).union(@load(modules, step))
  }

  (variables, part)
}

// The variables that `owner.name` may be: a class's, a module's, or those that objects get from
// their classes for want of a field with the name.
fn Walk.attribute_variables(edit self, owners: Value, name: Str) -> List<Variable> {
  if not @classes.data_names.has(name) { return [] }
  of_objects = @having_member(owners, name).filter_map(((place, _, member)) => {
    has_own = @state.heap.contents(Value.at(place)).replaced.has(:field(name))
    if has_own { none } else { member }
  })

  of_code = owners.objects.filter_map(object => match object {
    :definition(class) if @program.is_class(class) => @classes.member(class, name)
    :module(path) => @program.module_variable(path, name)
    else => none
  })

  (of_objects + of_code).filter(variable => @program.is_bound(variable))
}

// One that starts as None may have been given data since.
fn Walk.has_data(edit self, variable: Variable) -> Bool {
  if @state.variables.get(variable) is some(value) and not value.places().is_empty() { return true }
  if @program.is_class(variable.scope) { return @is_class_data(variable) }
  not @classes.is_constant(variable) and not @value_of(variable).places().is_empty()
}

// Whether a path from several of a container's items leads through one class's or module's
// variable.
fn Walk.share_variable(edit self, container: Value, path: [Step]) -> Bool {
  if not path.any(step => step is :field(name) and @classes.data_names.has(name)) { return false }
  var met = Set<Variable>()
  repeated = @state.heap.repeated(container)
  for slot, held in @state.heap.contents(container).slots {
    if not slot.is_item() { continue }
    for object in held.objects {
      is_many = repeated.objects.has(object)
        or (object is :stored(item) and not @state.heap.is_single(item) and not slot.is_exact())
      for variable in Set.of(@variables_on(Value.of(object), path).0) {
        if not met.add(variable) or is_many { return true }
      }
    }
  }

  false
}

// The place of a change to an argument, if it's sure to be in a class's variable.
fn Walk.place_in_class(edit self, edit translation: Translation, impact: Impact) -> Place? {
  input = @translate(edit translation, Place { root: impact.change.place.root })
  [variable] = @shared_by_copies(input, impact.change) else return none
  places = impact.landed.map(each => each.place)
  if places.any(place => place.root is :parameter(_)) { return none }
  copy places.first_where(place => place.root == :outer(variable))
}

// Notes an attribute of an input whose class only a caller can tell.
fn Walk.note_attribute(edit self, owners: Value, name: Str) {
  if not @classes.data_names.has(name) { return }
  for owner in @unsure_receivers(owners) {
    @summary.attributes.add(:stored(owner.child(:field(name))))
  }
}

// A call uses the variables that the callee reads as attributes of what it's given.
fn Walk.use_attributes(edit self, callee: ScopeId, arguments: [Passed], at: Expr) {
  attributes = @summaries[callee].attributes.places()
  if attributes.is_empty() { return }

  // The call will make the containers of `*args` and `**kwargs` for itself.
  heap = copy @state.heap
  var translation = @translation(callee, arguments, at)
  var variables = List<Variable>()
  for place in attributes {
    (some(parent), some(:field(name))) = (place.parent(), place.path.last()) else continue
    owners = @translate(edit translation, parent)
    @note_attribute(owners, name)
    variables.append(@attribute_variables(owners, name))
  }

  @state.heap = heap
  for variable in variables {
    if @summary.drained.has(variable) or @has_data(variable) { @use_all(@value_of(variable), at) }
  }
}

// The variables that the functions in a value have captured, and so on for the functions in those.
fn Walk.captured_in(edit self, take value: Value) -> List<Variable> {
  var captured = Set<Variable>()
  loop {
    var has_grown = false
    for object in @state.heap.reach(value) {
      for variable in @captured_by(@closure_of(object) else continue) {
        captured.add(variable)
        if value.include(@value_of(variable)) { has_grown = true }
      }
    }

    if not has_grown { return captured.into_list() }
  }
}
