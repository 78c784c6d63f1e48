// A container's items are a set of objects, which doesn't show that one of them is there twice. So
// that's noted as it's put in.
part of walk

// Spells an expression that gives the same object each time, as `stocks[name]` does.
fn fixed_spelling_of(written: Expr) -> Text? {
  match written.form {
    :variable(name) => name
    :text(text) => "'{text}'"
    :position(index) => "{index}"
    :attribute(owner, name) => "{try fixed_spelling_of(owner)}.{name}"
    :subscript(owner, index) => "{try fixed_spelling_of(owner)}[{try fixed_spelling_of(index)}]"
    else => none
  }
}

fn name_of(written: Expr) -> Text? {
  if written.form is :variable(name) { name } else { none }
}

fn Passed.name(self) -> Text? {
  if @is_variable { @fixed_spelling } else { none }
}

// A set has each item once, however often it's added.
fn is_set_method(at: Expr) -> Bool { at.form is :call(call) and call.source.ends_with(".add") }

// What a value is taken to repeat of some earlier ones. Two that may each be any of several
// objects, as after `wet, dry = trials`, are taken to be different.
fn Walk.repeated_by(self, value: Value, was_met: fn(Object) -> Bool) -> Value {
  common = Value.of_all(value.objects.filter(object => object is :stored(_) and was_met(object)))
  if @is_one_trial(common) { common } else { Value() }
}

// After `given = stock or {}`, there's only one object with anything to alter.
fn Walk.is_one_trial(self, value: Value) -> Bool {
  filled = value.places().filter(
    place => @state.heap.is_open(place) or not @state.heap.trees[place.root].nodes.is_empty()
  )
  @one_object(value) is not none or @one_object(union_of(filled, Value.at)) is not none
}

// What's repeated among the values of one expression, each with its fixed spelling if it has one.
fn Walk.repeated_among(self, values: [(Text?, Value)]) -> Value {
  var met = Set<Object>(), spellings = Set<Text>(), repeated = Value()
  for (spelling, value) in values {
    if spelling is some(spelled) and not spellings.add(spelled) { repeated.include(value) }
    repeated.include(@repeated_by(value, object => met.has(object)))
    met.add_all(value.objects)
  }

  repeated
}

fn Walk.repeated_arguments(self, arguments: [Passed]) -> Value {
  if arguments.count(each => not each.value.is_empty()) < 2 { return Value() }
  @repeated_among(arguments.map(each => (each.fixed_spelling, each.value)))
}

// Notes the items of a list, a tuple or a dict that's written out.
fn Walk.note_written(edit self, container: Value, items: [(Text?, Value)]) {
  @state.heap.note_repeated(container, @repeated_among(items))
  for (spelling, value) in items { @note_placed(container, value, spelling) }
}

// The same goes for a variable that's written in several rows, as in `[(1, given), (2, given)]`.
fn Walk.note_rows_written(edit self, container: Value, rows: [Expr]) {
  var met = Set<Text>()
  for row in rows {
    :tuple(cells) = row.form else continue
    for name in Set.of(cells.filter_map(name_of)) {
      if met.add(name) { continue }
      @state.heap.note_repeated(container, @value_of(@program.variable(@scope, name)))
    }
  }
}

// Only its name shows that a value is put in again, if it may be any of several objects.
fn Walk.note_placed(edit self, container: Value, value: Value, name: Text?) {
  if name is some(variable) and not value.is_empty() and @one_object(value) is none {
    @state.placed.get_or_insert(variable, Value()).include(container)
  }
}

// Notes an item that's about to be put in a container. `name` is the variable that has it.
fn Walk.note_added(edit self, container: Value, step: Step, value: Value, name: Text? = none) {
  if value.is_empty() or not step.is_item() { return }
  was_met = @state.heap.held_beside(container, step, value).difference(@state.taken_out.objects)
  is_placed = name is some(variable)
    and @state.placed.get(variable) is some(earlier)
    and earlier.objects.has_any(container.objects)
  var repeated = if is_placed {
    Value.of_all(was_met)
  } else {
    @repeated_by(value, object => was_met.has(object))
  }

  // A loop that meets an item twice puts it in twice.
  for rounds in @loops {
    if not rounds.repeated.is_empty() and @is_fixed(container, rounds) {
      repeated.include(@inside(rounds.repeated, value))
    }
  }

  @state.heap.note_repeated(container, repeated)
  @state.put_back(value)
  @note_placed(container, value, name)
}

// Notes that these items may be taken out, so that to put one back isn't to repeat it.
fn Walk.take_out(edit self, container: Value, step: Step) {
  @state.taken_out.include(@state.heap.load(container, step))
}

// The variables whose items a loop replaces one by one, as `for name in trials: trials[name] = …`
// does.
fn Walk.refilled_by(self, repeated: Loop) -> List<Variable> {
  :each_item(target, items) = repeated.header else return []
  repeated.body.filter_map(statement => {
    :assign([Expr { form: :subscript(container, index), .. }], _) = statement else return none
    name = try name_of(container)
    if not variables_in(target).has(try name_of(index)) or not covers(items, name) { return none }
    @program.variable(@scope, name)
  })
}

// Whether a loop over the items is taken to go through all of the variable's keys or positions.
fn covers(items: Expr, name: Str) -> Bool {
  match items.form {
    :variable(other) => other == name
    :attribute(owner, _) => covers(owner, name)
    :call(call) => call.source == "range"
      or covers(call.callee, name)
      or call.arguments.any(each => covers(each.value, name))
    else => false
  }
}

// The objects of the value that are in the whole.
fn Walk.inside(self, whole: Value, value: Value) -> Value {
  if whole.is_empty() { return Value() }
  index = @index_inside(whole)
  union_of(value.places().filter(place => index.has(place)), Value.at)
}

// Gives a container the repeats of the one that it's filled from.
fn Walk.pass_on_repeats(edit self, container: Value, source: Value) {
  @state.heap.note_repeated(container, @state.heap.repeated(source))
}

fn Walk.with_repeats(edit self, take container: Value, source: Value) -> Value {
  @pass_on_repeats(container, source)
  container
}

// Notes a container that's about to get all the items of some others, which may include itself.
fn Walk.note_joined(edit self, container: Value, sources: [Value]) {
  var met = Map<Object, (Step, Bool)>(), repeated = Value()
  for source in sources {
    // A slice has just some of the objects that its items may be.
    is_whole =
      source.places().all(place => @state.heap.trees.get(place.root)?.shape.copied_at is none)
    var held = Map<Object, (Step, Bool)>()
    for slot, value in @state.heap.contents(source).slots {
      is_sure = @is_one_trial(value)
      if not slot.is_item() or not (is_sure or is_whole) { continue }
      for object in value.objects.difference(@state.taken_out.objects) {
        held[object] = (slot, is_sure)
        (earlier, was_sure) = met.get(object) else continue
        is_replaced = slot is :key(_) and slot == earlier
        if (is_sure or was_sure) and not is_replaced { repeated.add(object) }
      }
    }

    for object, how in held { met[object] = how }
  }

  @state.heap.note_repeated(container, repeated)
}

// What a callee's place may be more than once, as it goes through the items on the way there.
fn Walk.repeated_at(edit self, edit translation: Translation, place: Place) -> Value {
  var repeated = Value()
  for size, step in place.path {
    if step.is_exact() { continue }
    owner = @translate(edit translation, Place { root: place.root, path: copy place.path[..size] })
    repeated.include(@state.heap.repeated(owner))
  }

  @inside(repeated, @translate(edit translation, place))
}

// What one of a callee's containers has more than once. Only a caller knows that two inputs are
// one.
fn Walk.translate_repeats(edit self, edit translation: Translation, node: Node) -> Value {
  var repeated = @translate_all(edit translation, node.repeated), items = List<(Text?, Value)>()
  for slot, held in node.slots {
    if not slot.is_item() { continue }
    var inputs = Value()
    for place in held.places() {
      if place.root is :made(_) { continue }
      if not place.is_exact() {
        if not slot.is_exact() { repeated.include(@repeated_at(edit translation, place)) }
      } else if slot.is_exact() {
        inputs.include(@translate(edit translation, place))
      } else {
        items.push((none, @translate(edit translation, place).value))
      }
    }

    if not inputs.is_empty() { items.push((none, inputs)) }
  }

  for object in translation.repeated.objects {
    if items.count(((_, value)) => value.objects.has(object)) > 1 { repeated.add(object) }
  }

  repeated.union(@repeated_among(items))
}
