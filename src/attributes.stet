// An attribute such as `config.STOCK` may be a variable of a class or a module, and not a field.
part of walk

// Returns the classes' and the modules' variables that a path goes through, and what else it leads
// to.
fn Walk.variables_on(edit self, take part: Value, path: [Step]) -> (List<Variable>, Value) {
  var variables = List<Variable>()
  for step in path {
    if step is :field(name) {
      variables.append(@attribute_variables(part, name).filter(each => @has_data(each)))
    }

    // A module may lead to a class or to another module.
    modules = Value.of_all(part.objects.filter(object => object is :module(_)))
    part = @state.heap.load(part, step).union(@load(modules, step))
  }

  (variables, part)
}

// The variables that `owner.name` may be: a class's, a module's, or those that objects get from
// their classes for want of a field with the name.
fn Walk.attribute_variables(edit self, owners: Value, name: Str) -> List<Variable> {
  if not @classes.data_names.has(name) { return [] }
  of_objects = @having_member(owners, name).filter_map(((place, _, member)) => {
    has_own = @state.heap.contents(Value.at(place)).replaced.has(:field(name))
    if has_own { none } else { member }
  })

  of_code = owners.objects.filter_map(object => match object {
    :definition(class) if @program.is_class(class) => @classes.member(class, name)
    :module(path) => @program.module_variable(path, name)
    else => none
  })

  (of_objects + of_code).filter(variable => @program.is_bound(variable))
}

// One that starts as None may have been given data since.
fn Walk.has_data(edit self, variable: Variable) -> Bool {
  if @state.variables.get(variable) is some(value) and not value.places().is_empty() { return true }
  if @program.is_class(variable.scope) { return @is_class_data(variable) }
  not @classes.is_constant(variable) and not @value_of(variable).places().is_empty()
}

fn Walk.is_class_data(edit self, member: Variable) -> Bool {
  not @classes.is_constant(member) and not @class_value(member).places().is_empty()
}

// Whether a path from several of a container's items leads through one class's or module's
// variable.
fn Walk.share_variable(edit self, container: Value, path: [Step]) -> Bool {
  if not path.any(step => step is :field(name) and @classes.data_names.has(name)) { return false }
  var met = Set<Variable>()
  repeated = @state.heap.repeated(container)
  for slot, held in @state.heap.contents(container).slots {
    if not slot.is_item() { continue }
    for object in held.objects {
      is_many = repeated.objects.has(object)
        or (object is :stored(item) and not @state.heap.is_single(item) and not slot.is_exact())
      for variable in Set.of(@variables_on(Value.of(object), path).0) {
        if not met.add(variable) or is_many { return true }
      }
    }
  }

  false
}

// Notes an attribute of an input whose class only a caller can tell.
fn Walk.note_attribute(edit self, owners: Value, name: Str) {
  if not @classes.data_names.has(name) { return }
  for owner in @unsure_receivers(owners) {
    @summary.attributes.add(:stored(owner.child(:field(name))))
  }
}

// A call uses the variables that the callee reads as attributes of what it's given.
fn Walk.use_attributes(edit self, callee: ScopeId, arguments: [Passed], at: Expr) {
  attributes = @summaries[callee].attributes.places()
  if attributes.is_empty() { return }

  // The call will make the containers of `*args` and `**kwargs` for itself.
  heap = copy @state.heap
  var translation = @translation(callee, arguments, at)
  var variables = List<Variable>()
  for place in attributes {
    (some(parent), some(:field(name))) = (place.parent(), place.path.last()) else continue
    owners = @translate(edit translation, parent)
    @note_attribute(owners, name)
    variables.append(@attribute_variables(owners, name))
  }

  @state.heap = heap
  for variable in variables {
    if @summary.drained.has(variable) or @has_data(variable) { @use_all(@value_of(variable), at) }
  }
}
