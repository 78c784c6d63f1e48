part of walk

fn Walk.run_all(edit self, body: [Statement]) {
  for statement in body {
    if not @state.is_reachable { return }
    @run(statement)
    @may_raise()
  }
}

fn Walk.run(edit self, statement: Statement) {
  match statement {
    :evaluate(value) => {
      @discarded = value.id
      _ = @evaluate(value)
    }
    :assign(targets, source) => {
      value = @evaluate(source)
      for target in targets { @assign(target, value, name_of(source)) }
    }
    :update(target, operator, operand) => @update(target, operator, operand)
    :branch(arms) => @branch(arms)
    :repeat(repeated) => @repeat(repeated)
    :attempt(attempt) => @attempt(attempt)
    :leave(exit, outcome) => @leave(exit, outcome)
    :delete(target) => @delete(target)
    :annotate(_, _) | :import_all(_) => {}
  }
}

// `source` is the variable that the value is taken from.
fn Walk.assign(edit self, target: Expr, value: Value, source: Text? = none) {
  // Giving a name a new value changes no object, whatever the name held.
  claim if target.form is :variable(_) {
    identical(@summary.changes, old @summary.changes) and identical(@state.heap, old @state.heap)
  }

  match target.form {
    :variable(name) => @write(@program.variable(@scope, name), value)
    :list(items) | :tuple(items) => @assign_each(items, @unpacked(value, target))
    else => {
      (owner, step) = @slot(target)
      if target.form is :slice(_, _) {
        @reorder(owner, target)
        @take_out(owner, :any_item)
        @store_items(owner, @unpacked(value, target), target)
      } else {
        @note_added(owner, step, value, source)
        @store(owner, step, value, target)
      }
    }
  }
}

fn Walk.assign_each(edit self, targets: [Expr], value: Value) {
  // Everything is read first, since one target may be a part of the value.
  var parts = List<Value>(), is_position_known = true
  for position, target in targets {
    if target.form is :starred(_) {
      is_position_known = false
      rest = @copy_items(value, [:list], target)
      @note_copy(rest, value)
      parts.push(rest)
    } else {
      parts.push(if is_position_known { @unpack(value, position) } else { @members(value) })
    }
  }

  for each in parts { @note_opened(value, each) }
  for position, target in targets {
    @assign(if target.form is :starred(inner) { inner } else { target }, parts[position])
  }
}

// Evaluates a target such as `a.b` or `a[b]`, as far as the container and the step into it.
fn Walk.slot(edit self, target: Expr) -> (Value, Step) {
  match target.form {
    :attribute(owner, name) => (@evaluate(owner), :field(name))
    :subscript(owner, index) => {
      container = @evaluate(owner)
      @state.heap.insert(container, :any_key, @evaluate(index))
      (container, item_step(index))
    }
    :slice(owner, bounds) => {
      container = @evaluate(owner)
      for bound in bounds { @consume(bound) }
      (container, :any_item)
    }
    else => panic("Python's parser allows no other target")
  }
}

fn Walk.store(edit self, owner: Value, step: Step, value: Value, at: Expr) {
  @change(owner, step, at)
  if @is_foreign(owner) { @expose(value, @location(at)) }
  filling = @filling_by(owner, step, value)
  @state.heap.assign(owner, step, value)
  @note_filling(owner, filling)
  if not step.is_exact() {
    @note_filled(owner, 0)
    if @loops.last() is some(rounds) and @is_fixed(owner, rounds) and @is_fixed(value, rounds) {
      @state.heap.note_repeated(owner, value)
    }
  }

  :field(name) = step else {
    @call_special(owner, "__setitem__", [Value(), value], at)
    return
  }

  @call_property(owner, name, [value], at)
  if not is_private(name) { @call_special(owner, "__setattr__", [Value(), value], at) }
  if name == "__dict__" { @expose(value, @location(at)) }
  for object in owner.objects {
    match object {
      :definition(class)
        if @program.is_class(class) and @classes.member(class, name) is some(member) =>
          @write(member, value)

      // Nothing declares it, so there's no telling what code gets it from there.
      :definition(_) => @expose(value, @location(at))
      :module(path) => if @program.module_variable(path, name) is some(variable) {
        @write(variable, value)
      }
      :stored(_) | :callback(_, _) | :partial(_) | :maker(_) | :external(_) => {}
    }
  }
}

fn Walk.store_items(edit self, owner: Value, source: Value, at: Expr) {
  @note_joined(owner, [copy owner, copy source])
  @pass_on_repeats(owner, source)
  @store(owner, :any_item, @members(source), at)
  @note_filled(owner, @state.heap.sweeps(source))
  @note_copy(owner, source)
}

fn Walk.delete(edit self, target: Expr) {
  match target.form {
    :variable(_) => @assign(target, Value())
    :list(items) | :tuple(items) => for item in items { @delete(item) }
    else => {
      (owner, step) = @slot(target)
      @remove(owner, step, target)
    }
  }
}

fn Walk.remove(edit self, owner: Value, step: Step, at: Expr) {
  @call_special(owner, if step is :field(_) { "__delattr__" } else { "__delitem__" }, [Value()], at)
  @take_out(owner, step)
  if step is :field(_) | :key(_) { @change(owner, step, at) } else { @reorder(owner, at) }
}

fn Walk.update(edit self, target: Expr, used: InPlace, operand: Expr) {
  if target.form is :variable(_) {
    current = @check(target)
    return @assign(target, @operate(current, used, @consume(operand), target))
  }

  (owner, step) = @slot(target)
  current = @part(owner, step, target)
  @change(owner, step, target)
  @store(owner, step, @operate(current, used, @consume(operand), target), target)
}

// Applies an operator such as `+=` to the target's value, and returns what's then assigned.
fn Walk.operate(edit self, current: Value, used: InPlace, operand: Value, target: Expr) -> Value {
  annotated = if target.form is :variable(name) {
    @classes.annotated_kinds(@program, @program.variable(@scope, name))
  } else {
    [Kind.unknown]
  }

  var outside = Value(), in_place = Value(), replaced = Value(), changes = List<Change>()
  for place in current.places() {
    kinds = if annotated.all(kind => kind.is_immutable()) { copy annotated } else { @kinds(place) }
    if annotated.has(:foreign)
        or @is_of_outside_class(place)
        or @inherits_from_outside(place, "__i{used.method}__") {
      outside.add(:stored(place))
      if not kinds.any(kind => kind.is_container()) { continue }
    }

    operator = used.operator else continue
    if in_place_certainty(kinds, operator, @kinds_of(operand)) is some(certainty) {
      changes.push(@as_marked(Change { place, certainty }, @location(target)))
      in_place.add(:stored(place))
    } else {
      replaced.add(:stored(place))
    }
  }

  @make_changes(changes, target)
  if not outside.is_empty() {
    @log_exposed(outside, target)
    @expose(outside.union(@changeable(operand)), @location(target))
  }

  if used.operator is some(operator) and not in_place.is_empty() {
    if operator is :add | :union { @note_joined(in_place, [copy in_place, copy operand]) }
    @take_items(in_place, operator, @as_iterable(operand, target))
    @note_copy(in_place, operand)
  }

  for prefix in ["__i", "__"] {
    in_place.include(@call_special(current, "{prefix}{used.method}__", [copy operand], target))
  }

  if used.operator is some(operator) and not replaced.is_empty() {
    in_place.include(@combine(operator, replaced, operand, target))
  }

  in_place.union(outside)
}

// Whether the code shows that. It doesn't for a part of such an object, a sum, an import or what an
// unknown method returns, which may well be numbers.
fn Walk.is_of_outside_class(self, place: Place) -> Bool {
  if not @kinds(place).has(:foreign) or @is_import(place) { return false }
  if is_unknown_result(place) { return false }
  if place.parent() is some(parent) { return not @kinds(parent).has(:foreign) }
  @state.heap.is_open(place)
    or @state.heap.copied_by(Value.at(place).objects)
      .places()
      .any(source => @is_of_outside_class(source))
}

// Leaves out the numbers, strings and other constants.
fn Walk.changeable(self, value: Value) -> Value {
  Value.of_all(
    value.objects.filter(
      object => not @kinds_of(Value.of(object)).all(kind => kind is :scalar | :constant)
    )
  )
}

// Says whether `target += operand` changes the target's object. It's none if it only makes a new
// one.
fn in_place_certainty(target: [Kind], operator: Operator, operand: [Kind]) -> Certainty? {
  if target.any(kind => kind.is_container()) { return :known }
  if target.all(kind => kind.is_immutable()) { return none }
  if operator == :multiply { return :if_container }

  // Where the target's type isn't known, the operand's gives it away.
  if operand.all(kind => kind == :scalar) { return none }
  if operand.any(kind => kind.is_container()) { :known } else { :if_container }
}
