// A deep copy shares nothing with its source, but its parts share among themselves what the
// source's did. Where there's any such sharing, each of the source's objects gets a *twin*.
part of walk

// Twins are numbered from the source's own object, so any after this one is a part of the copy.
const outermost_twin = 1

fn Walk.copy_deeply(edit self, source: Value, at: Expr) -> Value {
  if @copy_with_sharing(source, at) is some(twin) { return twin }
  duplicate = @make_nested(at, @kinds_of_copy(source))
  var seen = copy source.objects
  @keep_code(Place { root: :made(creation(at)) }, source, edit seen, at)
  duplicate.union(definitions_among(source.objects))
}

// Returns none if the source's parts aren't seen to share anything.
fn Walk.copy_with_sharing(edit self, source: Value, at: Expr) -> Value? {
  (top, original) = @with_set_up(source)
  if not original.has_sharing() or original.is_tangled() { return none }

  // A loop may copy its own copies for ever, so those from its earlier rounds have one twin.
  var twins = Map<Root, Root>(), count: u32 = 0
  for root in Set.of(top.places().map(place => place.root) + original.trees.keys()) {
    is_old = root is :made(made) and made.twin > 0 and made.is_earlier
    if not is_old { count += 1 }
    piece = if root is :made(made) { made.piece } else { 0 }
    twin = if is_old { u32.max_value() } else { count }
    twins[root] = :made(Creation { ..creation(at, piece), twin })
  }

  for root, twin in twins {
    var tree = original.trees[root].value.renamed(each => twins.get(each) else each)
    if root is not :made(_) { tree.shape.kinds = @kinds(Place { root }) }

    // The copy itself mustn't be reported as a shallow one, though its source may be.
    if not is_copied_part(Place { root: twin }) { tree.shape.copied_at = none }
    @state.heap.adopt(twin, tree)
  }

  // It may take the twin of another container to show what's shared, and no caller gets that.
  duplicate = top.renamed(root => twins[root])
  @state.heap.note_repeated(duplicate, @held_by(@state.heap.load(duplicate, :any_item)).1)
  duplicate
}

// Returns the value and a heap of what it leads to, with what's been set up in its variables.
fn Walk.with_set_up(edit self, value: Value) -> (Value, Heap) {
  part = @state.heap.inside_of(value)
  holders = Set.of(part.trees.filter_map((root, _) => {
    if root is :outer(variable) and @set_up.state.variables.has(variable) { variable } else { none }
  }))

  if holders.is_empty() { return (value, part) }

  state = replace(edit @state, @set_up.state.part_for(holders))
  given = replace(edit @given.variables, holders)
  variables = Map.of_pairs([(@own(names.returned), value)])
  found = @take_setup(@function, State { variables, heap: part })
  inside = @state.heap.inside_of(found)
  @state = state
  @given.variables = given
  (found, inside)
}

// Whether it's a twin inside the copy. Those stand where a copy without twins has parts of no known
// kind, and so what their methods are given goes to unknown code too.
fn is_copied_part(place: Place) -> Bool { place.root is :made(made) and made.twin > outermost_twin }

fn definitions_among(objects: Set<Object>) -> Value {
  Value.of_all(objects.filter(object => object is :definition(_)))
}

// Gives a deep copy the functions and the classes that its source holds, in the same slots.
fn Walk.keep_code(edit self, duplicate: Place, source: Value, edit seen: Set<Object>, at: Expr) {
  for slot, held in @state.heap.contents(source).slots {
    @state.heap.insert(Value.at(duplicate), slot, @code_among(held.objects, at))
    inside = @code_among(@state.heap.reach(union_of(held.places(), Value.at)), at)
    if inside.is_empty() { continue }

    part = duplicate.child(slot)
    if seen.has_all(held.objects) {
      // There may be countless routes through shared data, so this one isn't followed again.
      for step in [Step.any_field, Step.any_item] {
        @state.heap.insert(Value.at(part.with_contents()), step, inside)
      }
    } else {
      seen.add_all(held.objects)
      @keep_code(part, held, edit seen, at)
    }
  }
}

// Returns the definitions, and a new object for each instance whose class may hold data.
fn Walk.code_among(edit self, objects: Set<Object>, at: Expr) -> Value {
  var code = definitions_among(objects)
  for object in objects {
    :stored(place) = object else continue
    for kind in @kinds(place) {
      if kind is :instance(class) and @may_hold_data(class) {
        shape = Shape { kinds: [kind], is_open: true, is_many: true }
        code.include(@state.heap.create(creation(at, first_class_piece + class), shape))
      }
    }
  }

  code
}

fn Walk.may_hold_data(edit self, class: ScopeId) -> Bool {
  @program.is_nested(class)
    or @classes.all[class].lineage.any(
      scope => @program.namespaces[scope].bindings.any(
        (name, _) => name != names.raised and @is_class_data(Variable { scope, name })
      )
    )
}
