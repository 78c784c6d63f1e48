// The code that Python writes for a dataclass or a named tuple.
part of walk

// Does what its __init__ would.
fn Walk.fill_record(
  edit self,
  instance: Value,
  class: ScopeId,
  fields: [Field],
  arguments: [Passed],
  at: Expr,
) {
  parameters = fields
    .filter(field => field.is_argument)
    .sorted_by(field => field.is_by_keyword)
    .map(field => Parameter {
      name: field.name,
      kind: if field.is_by_keyword { :keyword_only } else { :ordinary },
      hints: [],
      fallback: none,
    })

  values = @bind(parameters, class, arguments, at)
  passings = arguments.map(each => each.passing)

  var stored = Map<Text, Passed>(), passed_on = List<Passed>()
  for position, field in fields {
    var given = Passed { value: Value(), source: field.name }, may_default = true
    if parameters.find_where(each => each.name == field.name) is some(index) {
      sources = matching.sources(parameters, index, passings)
      if sources is [Source { argument, taken_from: none, .. }] { given = arguments[argument] }
      given = Passed { ..given, value: values[index], passing: :positional }
      may_default = matching.may_default(sources)
    }

    if may_default { given.value.include(@field_default(class, field, at)) }
    if not field.is_stored {
      passed_on.push(given)
      continue
    }

    @state.heap.insert(instance, :field(field.name), given.value)
    if @classes.is_named_tuple(class) {
      @state.heap.insert(instance, :position(position), given.value)
    }

    stored[field.name] = given
  }

  @finish_record(instance, stored, passed_on, at)
}

fn Walk.field_default(edit self, class: ScopeId, field: Field, at: Expr) -> Value {
  if field.factory is some(factory) {
    var targets = Targets {}
    targets.add(:function(factory))
    return @run_targets(targets, "", [], at)
  }

  member = @classes.member(class, field.name) else panic("a field is a member of its class")
  match @program.namespaces[member.scope].bindings[field.name].last() {
    some(
      :assigned(_, Expr { form: :text(_) | :position(_) | :scalar(_), .. }) | :annotated(_, _)
    ) => Value()
    some(:assigned(_, _)) => @default_value(member)
    else => @value_of(member)
  }
}

// Does what `dataclasses.replace` or `_replace` would.
fn Walk.replace_fields(edit self, record: Value, arguments: [Passed], at: Expr) -> Value {
  duplicate = @with_fields(@shallow_copy(record, @kinds_of(record), at), arguments)
  var given = Map<Text, Passed>()
  for argument in arguments {
    if argument.passing is :keyword(name) { given[name] = argument }
  }

  for kind in @kinds_of(record) {
    :instance(class) = kind else continue
    for position, field in @classes.record_fields(@program, class) {
      value = @state.heap.load(duplicate, :field(field.name))
      if @classes.is_named_tuple(class) {
        @state.heap.insert(duplicate, :position(position), value)
      }

      _ = given.get_or_insert(field.name, Passed {
        value,
        source: "{arguments[0].source}.{field.name}",
      })
    }
  }

  @finish_record(duplicate, given, [], at)
  duplicate
}

// Runs __post_init__. The caller has no object to copy yet, so what that does to a field is put
// down to what the field was given.
fn Walk.finish_record(
  edit self,
  record: Value,
  given: Map<Text, Passed>,
  passed_on: [Passed],
  at: Expr,
) {
  var targets = Targets {}
  for (place, class, member) in @having_member(record, "__post_init__") {
    @find_member(class, member, Value.at(place), edit targets)
  }

  // This is worked out first, since the method may give a field a new value.
  var noted = List<(Input, Passed, List<Impact>)>()
  for code, _ in targets.receivers {
    :function(method) = code else continue
    var translation = @translation(method, [Passed { value: copy record }], at)
    changes = @summary_of(method).changes.to_argument(0, :ordinary)
    for position, (name, argument) in given.map((name, argument) => (name, argument)) {
      impacts = changes.filter_map((change, cause) => {
        if not (change.place.path.first() else :any_field).overlaps(:field(name)) { return none }
        to_field = try change.to_item()
        Impact { change: to_field, cause, landed: @replay(edit translation, change, cause) }
      })

      index = @program.scopes[method].parameters.size + position
      noted.push(
        (Input { site: at.id, callee: method, index }, argument, @hits(argument.value, impacts))
      )
    }
  }

  _ = @run_targets(targets, "", passed_on, at)
  for (input, argument, impacts) in noted {
    @note_altered(input, [argument], impacts, at)
    if input.callee is some(method) and not @summaries[method].copies.changed.is_empty() {
      @object_to(input)
    }
  }
}
