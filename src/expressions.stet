part of walk

fn Walk.evaluate(edit self, at: Expr) -> Value {
  match at.form {
    :text(_) | :position(_) => Value()
    :scalar(operands) => {
      for operand in operands { @consume(operand) }
      Value()
    }
    :variable(name) => @value_of(@program.variable(@scope, name))
    :attribute(owner, name) => @part(@evaluate(owner), :field(name), at)
    :any_attribute(owner) => @part(@evaluate(owner), :any_field, at)
    :subscript(owner, index) => {
      container = @evaluate(owner)
      key = @evaluate(index)
      @note_dicts(container, key)
      item = @part(container, item_step(index), at)
      @note_indexed(index, item, container)
      item
    }
    :slice(owner, bounds) => {
      container = @consume(owner)
      for bound in bounds { @consume(bound) }
      made = @copy_items(container, @kinds_of(container), at)
      @note_copy(made, container)
      made.union(@own_entries(container, at))
    }
    :list(items) | :tuple(items) => @display(items, at).0
    :starred(inner) => @part(@evaluate(inner), :member, at)
    :dict(entries) => @dict_display(entries, at)
    :operation(operator, left, right) => {
      first = @consume(left)
      second = @consume(right)
      @combine(operator, first, second, at).union(@own_operation(operator, first, second, at))
    }
    :choice(condition, first, second) => {
      @check(condition)
      before = copy @state
      value = @evaluate(first)
      after_first = replace(edit @state, before)
      other = @evaluate(second)
      @state.join(after_first)
      value.union(other)
    }
    :shortcut(operands) => {
      var value = Value(), ends = State.unreachable()
      for operand in operands {
        value.include(@check(operand))
        ends.join(@state)
      }

      @state = ends
      value
    }
    :call(call) => @call(call, at)
    :definition(id) if @is_supposing => @define(id).union(@closure_maker(id, at))
    :definition(id) => @define(id)
    :imported(source) => {
      value = @program.imported(@scope, source)
      for place in value.places() {
        if place.root is :outer(variable) { @summary.reads.add(variable) }
      }

      @as_given(value)
    }
    :yielded(inner) => {
      value = @consume(inner)
      @yield_value(value, name_of(inner))
      if inner.form is :starred(_) { value } else { Value() }
    }
    :block(body, value) => {
      @run_all(body)
      @evaluate(value)
    }
  }
}

// Evaluates something whose contents are all read.
fn Walk.consume(edit self, at: Expr) -> ignorable Value {
  value = @evaluate(at)
  @use_all(value, at)
  value
}

// Evaluates a result. That uses what was altered, but the caller sees for itself which parts of any
// fetched data it goes on to read.
fn Walk.hand_back(edit self, at: Expr) -> Value {
  value = @evaluate(at)
  if @is_watching(:any) {
    captured = union_of(@captured_in(value), variable => @value_of(variable))
    @notice_all(value.union(captured), :any, at)
  }

  value
}

// Evaluates something that's tested for being true.
fn Walk.check(edit self, at: Expr) -> ignorable Value {
  value = @evaluate(at)
  @use_part(value, none, at)
  value
}

fn Walk.part(edit self, owner: Value, step: Step, at: Expr) -> Value {
  @use_part(owner, step, at)
  if step is :field(name) { @note_attribute(owner, name) }
  computed = match step {
    :field(name) => @call_property(owner, name, [], at)
      .union(@call_special(@lacking_field(owner, name), "__getattr__", [Value()], at))
    :member => @own_items(owner, at)
    :key(_) | :position(_) | :any_item => @own_entries(owner, at)
    :any_field | :any_key => Value()
  }

  found = computed.union(@load(owner, step, has_run_code: true))
  @note_read(step, found)
  @note_opened(owner, found)
  if @is_supposing and step is :field(name) {
    found
      .union(@bound_methods(owner, name))
      .union(if name == "copy" { @copier(owner, at) } else { Value() })
  } else {
    found
  }
}

fn item_step(index: Expr) -> Step {
  match index.form {
    :text(text) => :key(text)
    :position(position) => :position(position)
    else => :any_item
  }
}

// Returns the new list or tuple, and the value of each item.
fn Walk.display(edit self, items: [Expr], at: Expr) -> (Value, List<Value>) {
  made = @make(at, if at.form is :tuple(_) { :tuple } else { :list })
  var is_position_known = true, values = List<Value>()
  for position, item in items {
    value = if item.form is :starred(inner) {
      is_position_known = false
      @note_filled(made, 1)
      source = @evaluate(inner)
      @pass_on_repeats(made, source)
      @part(source, :member, item)
    } else {
      @evaluate(item)
    }

    @state.heap.insert(made, if is_position_known { :position(position) } else { :any_item }, value)
    values.push(value)
  }

  @note_written(
    made,
    List.filled_by(items.size, index => (fixed_spelling_of(items[index]), values[index])),
  )
  @note_rows_written(made, items)
  if is_position_known { @note_made(made, at) } else { @note_filling(made, :copied) }
  if @is_supposing {
    _ = @notes.sizes.get_or_insert(creation(at), written_size(items))
  }

  (made, values)
}

fn Walk.dict_display(edit self, entries: [Entry], at: Expr) -> Value {
  is_copy = entries is [Entry { key: none, .. }, ..]
  made = if is_copy {
    @shallow_copy(@as_mapping(@consume(entries[0].value), at), [:dict], at)
  } else {
    @make(at, :dict)
  }

  var items = List<(Text?, Value)>()
  for entry in entries[if is_copy { 1 } else { 0 }..] {
    if entry.key is some(key) {
      @state.heap.insert(made, :any_key, @evaluate(key))
      value = @evaluate(entry.value)
      if is_copy { @note_added(made, item_step(key), value) }
      @state.heap.assign(made, item_step(key), value)
      items.push((fixed_spelling_of(entry.value), value))
    } else {
      source = @as_mapping(@consume(entry.value), at)
      @note_joined(made, [copy made, copy source])
      @state.heap.merge(made, @state.heap.contents(source))
      @note_copy(made, source)
    }
  }

  @note_written(made, items)
  @note_made(made, at)
  made
}

fn Walk.shallow_copy(edit self, source: Value, kinds: [Kind], at: Expr) -> Value {
  made = @state.heap.shallow_copy(source, creation(at), Shape { kinds, copied_at: @location(at) })
  @note_copy(made, source)
  made
}

// Makes a sequence of the same items, in any order.
fn Walk.copy_items(edit self, source: Value, kinds: [Kind], at: Expr) -> Value {
  made = @state.heap.create(creation(at), Shape { kinds, copied_at: @location(at) })
  @take_items(made, :add, source)
  made
}

// An operator on containers makes a new one, which shares their items.
fn Walk.combine(edit self, operator: Operator, left: Value, right: Value, at: Expr) -> Value {
  both = left.union(right)
  if both.is_empty() or (operator != :multiply and (left.is_empty() or right.is_empty())) {
    return Value()
  }

  made = @state.heap.create(creation(at), Shape { kinds: @kinds_of(both) })

  @take_items(made, operator, both)
  @note_copy(made, both)
  if operator == :multiply { @state.heap.repeat_items(made) }
  if operator is :add | :union { @note_joined(made, [copy left, copy right]) }
  made
}

// Either side's class may have the operator.
fn Walk.own_operation(edit self, operator: Operator, left: Value, right: Value, at: Expr) -> Value {
  @call_special(left, "__{operator.method}__", [copy right], at)
    .union(@call_special(right, "__r{operator.method}__", [copy left], at))
}

fn Walk.take_items(edit self, into: Value, operator: Operator, source: Value) {
  if operator == :union {
    @state.heap.merge(into, @state.heap.contents(source))
  } else {
    @state.heap.insert(into, :any_item, @members(source))
    @pass_on_repeats(into, source)
  }

  @note_filled(into, @state.heap.sweeps(source))
}

fn Walk.define(edit self, id: ScopeId) -> Value {
  for base in @program.scopes[id].bases { _ = @evaluate(base) }
  for decorator in @program.scopes[id].decorators {
    // These do nothing with their arguments, such as the function that `wraps` is given.
    if decorator.form is :call(call) and @program.is_plain_decorator(id, decorator) {
      _ = @evaluate_arguments(call)
    } else {
      _ = @evaluate(decorator)
    }
  }

  if @program.scopes[id].kind == :class_body {
    enclosing = replace(edit @scope, id)
    @run_all(@program.scopes[id].body)
    @scope = enclosing
  }

  if @program.cache_of(id) is some(cache) { @write(cache, Value()) }
  defined = Value.of(:definition(id))
  if @program.unknown_decorator(id) is some(decorator) { @expose(defined, @location(decorator)) }
  if @is_supposing { @note_decorated(id) }
  defined
}
