// The results that caches keep from one call to the next.
part of walk

fn Walk.lifetime_of_result(self, function: ScopeId) -> Lifetime {
  if @program.cache_of(function) is not none { return :cached(function) }
  if @program.is_cached_property(function) { :recomputed } else { :ordinary }
}

// Puts what a cached function has made in its cache, where its later calls will use it.
fn Walk.fill_cache(edit self, function: ScopeId, returned: Value) {
  cache = @program.cache_of(function) else return
  var made = Value(), earlier = Value()
  for place in returned.places() {
    if place.root.lifetime() == :cached(function) { made.add(:stored(place)) }
  }

  if @is_unchangeable(made) { return }

  // Code that ran before this function was called may have put other things in it.
  for place in @value_of(cache).places() {
    if place.root == :outer(cache) { earlier.add(:stored(place)) }
  }

  @state.heap.merge(made, Node { copy_of: earlier })
  @state.variables.get_or_insert(cache, Value()).include(made)
}

// A handwritten cache is a function that returns a new object, and leaves it in a global too.
fn Walk.note_loaded(edit self, function: ScopeId, exit: State, at: Expr) {
  returned = exit.variables.get(Variable { scope: function, name: names.returned }) else return
  left = exit.left_outside(function)
  if left.is_empty() { return }
  for root in exit.heap.roots_in(returned) {
    if root is :made(made) and left.has(root) { @notes.loaded.add((at.id, made.origin)) }
  }
}

fn Walk.is_unchangeable(self, value: Value) -> Bool {
  @kinds_of(Value.of_all(@state.heap.reach(value))).all(kind => kind.is_immutable())
}

// An object holds its cached properties from the start, since code that doesn't know its class
// reads them as fields.
fn Walk.fill_cached_properties(edit self, instance: Value, class: ScopeId, at: Expr) {
  for getter in @classes.all[class].cached_properties {
    var translation = @translation(getter, [Passed { value: copy instance }], at)
    if translation.lifetime == :recomputed { translation.lifetime = :ordinary }
    summary = @summary_of(getter)
    value = @take_exit(edit translation, summary.exit, false, at)
    @state.heap.insert(instance, :field(@program.scopes[getter].name), value)
  }
}

// A default or a cached result can go by a second place, which doesn't make it a second object.
fn without_doubles(value: Value) -> Value {
  Value.of_all(value.objects.filter(object => {
    :stored(place) = object else return true
    match place.root {
      :outer(variable) if names.kind(variable.name) == :default_or_cache => value.objects.size == 1
      else => place.root.lifetime() != :recomputed
    }
  }))
}

// Returns the place, if the changes all land on one object.
fn Walk.sure_place(self, landed: [Change]) -> Place? {
  all = union_of(landed, each => Value.at(each.place))
  without_doubles(all).only_place()
    else copy all.places().first_where(place => @is_in_cached_property(place))
}

fn Walk.is_in_cached_property(self, place: Place) -> Bool {
  place.path.any(step => step is :field(name) and @classes.cached_names.has(name))
}
