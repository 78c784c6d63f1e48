// Carries out the behaviors in library.stet.
part of walk

// The objects that one call may make, apart from its result.
const foreign_piece = 1
const tuple_piece = 2
const star_piece = 3
const double_star_piece = 4
const method_result_piece = 5
const combination_piece = 6
const own_items_piece = 7
const own_entries_piece = 8
const cached_result_piece = 9
const first_class_piece = 10

// Whether the builtin is followed with these arguments. If not, it counts as unknown code.
fn Walk.understands(self, behavior: Behavior, arguments: [Passed]) -> Bool {
  // The first stage's summaries say that an argument which is repeated goes to unknown code.
  if behavior == :repeats and not @is_supposing and @has_parameter(arguments) { return false }
  arguments.all(argument => match argument.passing {
    :positional => true
    :keyword(name) =>
      behavior.understands(name) or (behavior == :reads and arguments[0].value.is_empty())
    :star => behavior is :reads | :collects | :zips | :crosses | :picks
    :double_star => behavior is :makes_dict | :updates
  })
}

// Whether they lead to any of what this function was passed.
fn Walk.has_parameter(self, arguments: [Passed]) -> Bool {
  @state.heap.roots_in(union_of(arguments, each => each.value)).any(root => root is :parameter(_))
}

fn keyword(arguments: [Passed], name: Str) -> read Passed? {
  arguments.first_where(each => each.passing is :keyword(given) and given == name)
}

fn Walk.run_builtin(edit self, behavior: Behavior, arguments: [Passed], at: Expr) -> Value {
  listed = @opened_for(behavior, arguments, at)
  values = listed.map(each => @received(each))
  first = values.first() else Value()
  others = union_of(values.last_items(max(values.size - 1, 0)), value => value)
  third = values.get(2) else Value()
  all = first.union(others)
  step = listed.get(1)?.step else :any_item
  if behavior is not (:gets | :gets_attribute | :sets_attribute) {
    @use_part(if behavior is :appends | :inserts { first } else { all }, none, at)
  }

  if behavior is :lists_keys | :lists_values | :lists_entries { @note_dicts(first) }
  if keyword(arguments, "key") is some(key) {
    @call_back(key, [if behavior == :picks { @choices(listed) } else { @members(all) }], at)
  }

  match behavior {
    :inspects | :reads => {}
    :lists_scalars => return @make(at, :list)
    :loads => return @make_nested(at, [:unknown])
    :names_type => return Value.unseen()
    :sees_variables => {
      is_one_object = at.form is :call(call) and call.source == "vars" and not listed.is_empty()
      if not is_one_object {
        @expose(union_of(@state.variables.values(), value => value), @location(at))
      }

      return @run_unknown(arguments, at)
    }
    :opens => return @make(at, :file)
    :passes => return values.last() else Value()
    :raises => return @hold_arguments(@make(at, :unknown), all, at)
    :iterates if listed is [function, _] => return @make_list(at, @call_back(function, [], at))
    :collects | :iterates | :freezes => {
      made = @copy_items(all, [if behavior == :freezes { :tuple } else { :list }], at)
      if values.size > 1 and @is_call_of(at, "itertools", "chain") { @note_joined(made, values) }
      @note_collected(made, all, at)
      return made
    }
    :repeats => {
      made = @make_list(at, first)
      @state.heap.repeat_items(made)
      return made
    }
    :filters | :maps => {
      [function, _, ..] = listed else return @run_unknown(arguments, at)
      results = @call_back(function, values[1..].map(value => @members(value)), at, others)
      if behavior == :maps { return @make_list(at, results) }
      made = @copy_items(others, [:list], at)
      @note_filling(made, :selected)
      return made
    }
    :flattens => return @copy_items(@as_iterable(@members(first), at), [:list], at)
    :sums => {
      terms = @members(first).union(others)
      return @combine(:add, others, terms, at).union(@own_operation(:add, terms, terms, at))
    }
    :picks => return @choices(listed).union(keyword(arguments, "default")?.value else Value())
    :takes_one => return @members(first).union(others)
    :zips | :crosses if listed.all(each => each.passing == :positional) => {
      piece = if behavior == :zips { tuple_piece } else { combination_piece }
      return @with_repeats(@make_rows(values.map(value => @members(value)), at, piece), all)
    }
    :zips => return @make_list(at, @make_list(at, @members(all), tuple_piece))
    :crosses | :combines => return @make_list(at, @make_list(at, @members(all), combination_piece))
    :enumerates => return @with_repeats(@make_rows([Value(), @members(first)], at), first)
    :makes_dict => return @make_dict(first, arguments, at)
    :makes_default_dict => return @make_default_dict(listed, others, at)
    :makes_dict_of_keys => {
      dict = @make_entries(@members(first), others, at)
      @state.heap.repeat_items(dict)
      return dict
    }
    :makes_record => return @with_fields(@make(at, :unknown), arguments)
    :copies => {
      duplicate = @with_fields(@shallow_copy(first, @kinds_of_copy(first), at), arguments)
      return duplicate.union(definitions_among(first.objects))
    }
    :replaces => return @replace_fields(first, arguments, at)
    :copies_deeply => return @copy_deeply(first, at)
    :gets_attribute => {
      found = @part(first, as_field(step), at).union(third)
      return if @is_supposing and step is not :key(_) {
        found.union(@found_by_name(first, at))
      } else {
        found
      }
    }
    :sets_attribute => @store(first, as_field(step), third, at)
    :gets => return @part(first, step, at).union(third)
    :lists_keys => return @make_list(at, @load(first, :any_key))
    :lists_values => return @with_repeats(@make_list(at, @part(first, :any_item, at)), first)
    :lists_entries => return @with_repeats(@make_rows(@entries(first, at), at), first)
    :appends | :inserts => {
      if behavior == :inserts { @reorder(first, at) }
      item = values.last() else Value()
      if not is_set_method(at) { @note_added(first, :any_item, item, listed.last()?.name()) }
      @store(first, :any_item, item, at)
    }
    :extends => @store_items(first, others, at)
    :updates => {
      @change(first, none, at)
      @update_entries(first, others, arguments)
    }
    :sets_default => {
      @change(first, step, at)
      @state.heap.insert(first, :any_key, values.get(1) else Value())
      filling = @filling_by(first, step, third)
      @note_added(first, step, third, listed.get(2)?.name())
      @state.heap.insert(first, step, third)
      @note_filling(first, filling)
      return @part(first, step, at)
    }
    :reorders => @reorder(first, at)
    :removes => {
      @reorder(first, at)
      @take_out(first, :any_item)
    }
    :pops => {
      popped = @part(first, step, at).union(third)
      @remove(first, step, at)
      if not @loops.is_empty() { @note_items(@loops.size - 1, popped, first) }
      return popped
    }
    :pops_entry => {
      @change(first, none, at)
      return @members(@make_rows(@entries(first, at), at))
    }
  }

  Value()
}

fn as_field(step: Step) -> Step {
  if step is :key(name) { :field(name) } else { :any_field }
}

// What `min` and `max` choose from.
fn Walk.choices(self, listed: [Passed]) -> Value {
  if listed is [only] and only.passing == :positional { return @members(only.value) }
  union_of(listed, each => @received(each))
}

// Calls a function that was passed to a builtin. None is allowed there, and does nothing.
fn Walk.call_back(
  edit self,
  function: Passed,
  items: [Value],
  at: Expr,
  containers: Value = Value(),
) -> ignorable Value {
  if function.value.is_empty() { return Value() }
  @call_on_each(
    items,
    containers,
    at,
    (walk, arguments) => walk.call_value(function, arguments, at),
  )
}

// Makes a call any number of times, each with one of the items for each argument.
fn Walk.call_on_each(
  edit self,
  items: [Value],
  containers: Value,  // that they come from
  at: Expr,
  call: fn(edit Walk, [Passed]) -> Value,
) -> Value {
  arguments = items.map(value => Passed { value, source: "each item", is_item: true })
  @begin_rounds(union_of(items, value => value), containers, none)
  results = @own(names.results(at.id))
  @write(results, Value())
  loop {
    var start = copy @state
    returned = call(edit self, arguments)
    @write(results, returned)
    has_set_aside = @end_round()
    has_grown = start.join(@state)
    @state = start
    if not has_grown and not has_set_aside { break }
  }

  @state.add_altered(@finish_rounds())
  @value_of(results)
}

// Nothing else refers to this object, or to anything inside it.
fn Walk.make_nested(edit self, at: Expr, kinds: [Kind]) -> Value {
  @state.heap.create(creation(at), Shape { kinds, is_open: true })
}

fn Walk.hold_arguments(edit self, error: Value, held: Value, at: Expr) -> ignorable Value {
  @state.heap.insert(error, :field("args"), @make_list(at, held, tuple_piece))
  error
}

// Makes a list of tuples.
fn Walk.make_rows(edit self, columns: [Value], at: Expr, piece: Size = tuple_piece) -> Value {
  row = @make(at, :tuple, piece)
  for position, column in columns { @state.heap.insert(row, :position(position), column) }
  @make_list(at, row)
}

fn Walk.entries(edit self, dict: Value, at: Expr) -> List<Value> {
  [@load(dict, :any_key), @part(dict, :any_item, at)]
}

fn Walk.make_entries(edit self, keys: Value, items: Value, at: Expr) -> Value {
  dict = @make(at, :dict)
  @state.heap.insert(dict, :any_key, keys)
  @state.heap.insert(dict, :any_item, items)
  dict
}

fn Walk.make_dict(edit self, source: Value, arguments: [Passed], at: Expr) -> Value {
  (sequences, mappings) = @split_sequences(source)
  dict = @shallow_copy(mappings, [:dict], at)
  @update_entries(dict, sequences, arguments)
  dict
}

fn Walk.make_default_dict(edit self, listed: [Passed], source: Value, at: Expr) -> Value {
  defaults = if listed.first() is some(factory) { @call_back(factory, [], at) } else { Value() }
  dict = @make_entries(Value(), defaults, at)
  @update_entries(dict, source, [])
  dict
}

// Returns the objects that are known to be lists, sets or tuples, and the rest.
fn Walk.split_sequences(self, value: Value) -> (Value, Value) {
  var sequences = Value(), rest = Value()
  for place in value.places() {
    edit side = if @kinds(place).any(kind => kind is :list | :tuple) { sequences } else { rest }
    side.add(:stored(place))
  }

  (sequences, rest)
}

// A dict takes a mapping, a list of pairs or keywords, and a set takes any items.
fn Walk.update_entries(edit self, target: Value, source: Value, arguments: [Passed]) {
  (sequences, mappings) = @split_sequences(source)
  if not mappings.is_empty() { @note_joined(target, [copy target, copy mappings]) }
  @state.heap.merge(target, @state.heap.contents(mappings))
  @note_filled(target, @state.heap.sweeps(source))
  pairs = @members(sequences)
  if @kinds_of(target) != [:dict] { @state.heap.insert(target, :member, pairs) }
  if @kinds_of(target) != [:list] {
    @state.heap.insert(target, :any_key, @unpack(pairs, 0))
    items = @unpack(pairs, 1)
    @state.heap.insert(target, :any_item, items)
    if not items.is_empty() {
      shared = @held_by(pairs, @state.heap.repeated(sequences)).1
      @state.heap.note_repeated(target, @inside(shared, items))
    }
  }

  @note_copy(target, source)
  for argument in arguments {
    match argument.passing {
      :keyword(name) => {
        @note_added(target, :key(name), argument.value, argument.name())
        @state.heap.assign(target, :key(name), argument.value)
      }
      :double_star => {
        @state.heap.merge(target, @state.heap.contents(argument.value))
        @note_copy(target, argument.value)
      }
      :positional | :star => {}
    }
  }
}

fn Walk.with_fields(edit self, take record: Value, arguments: [Passed]) -> Value {
  for argument in arguments {
    if argument.passing is :keyword(name) {
      @state.heap.assign(record, :field(name), argument.value)
    }
  }

  record
}
