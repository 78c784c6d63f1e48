// Builtins, unpacking and `*` take the items of the program's own objects by running their methods.
part of walk

// What a loop over these objects gets from their own methods.
fn Walk.own_items(edit self, owner: Value, at: Expr) -> Value {
  iterators = union_of(["__iter__", "__aiter__"], name => @call_special(owner, name, [], at))
  var items = @members(iterators)
  stepped = owner.union(iterators)
  for name in ["__next__", "__anext__"] { items.include(@call_special(stepped, name, [], at)) }

  indexed = @having_member(owner, "__getitem__")
    .filter(((_, class, _)) => @classes.member(class, "__iter__") is none)
  items.union(@own_entries(union_of(indexed, ((place, _, _)) => Value.at(place)), at))
}

// What indexing them gets from their own methods.
fn Walk.own_entries(edit self, owner: Value, at: Expr) -> Value {
  @call_special(owner, "__getitem__", [Value()], at)
}

// Adds a list that stands for those of the objects that have their own way to be looped over.
fn Walk.as_iterable(edit self, take value: Value, at: Expr) -> Value {
  items = @own_items(value, at)
  if items.is_empty() { value } else { value.union(@make_list(at, items, own_items_piece)) }
}

// The same, with a dict for those that can be indexed.
fn Walk.as_mapping(edit self, take value: Value, at: Expr) -> Value {
  items = @own_entries(value, at)
  if items.is_empty() { return value }
  dict = @make(at, :dict, own_entries_piece)
  @state.heap.insert(dict, :any_item, items)
  value.union(dict)
}

// The same as `as_iterable`, for an assignment that unpacks the value, and so reads it.
fn Walk.unpacked(edit self, value: Value, at: Expr) -> Value {
  @use_part(value, none, at)
  @as_iterable(value, at)
}

// Returns a builtin's positional arguments, with that done to those whose items it takes.
fn Walk.opened_for(edit self, behavior: Behavior, arguments: [Passed], at: Expr) -> List<Passed> {
  var opened = arguments.filter(each => each.passing is :positional | :star)
  count = opened.size
  for position, edit each in opened {
    if each.passing == :star or not behavior.takes_items_of(position, count) { continue }
    each.value = if behavior is :makes_dict | :updates {
      @as_iterable(@as_mapping(each.value, at), at)
    } else {
      @as_iterable(each.value, at)
    }
  }

  opened
}
