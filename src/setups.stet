// A summary takes the shared variables that a function reads, and their items, to be different
// objects. Where they aren't, the function is walked once more, starting from the data that's been
// *set up* for it by the files' top levels, and by any function around it.
part of walk

// The variables whose set-up data a walk began with, and what they lead to by more than one route.
data Given { variables: Set<Variable> = Set(), shared: PlaceIndex = PlaceIndex.of(Set()) }

fn Walk.is_setting_up(self) -> Bool {
  // The second stage sets up nothing new but by way of makers.
  is_news =
    (not @is_supposing or @summary.has_made) and not @is_aside and @given.variables.is_empty()
  is_news and (@program.is_top_level(@function) or @program.has_inner_scope(@function))
}

// Keeps what a call finds in this scope's variables, since they may yet be given new values.
fn Walk.note_setup(edit self, reads: Set<Variable>) {
  if not @is_setting_up() { return }
  own = reads.filter(variable => @program.owner(variable.scope) == @function)
  if not own.is_empty() { @setup.join(@state.part_for(own)) }
}

// Adds what the scope leaves when it ends.
fn Walk.finish_setup(edit self) {
  if not @is_setting_up() { return }
  var end = copy @state
  end.join(@jumps.returns)
  @setup.join(if end.is_reachable { end } else { @jumps.raises })
}

// What all the scopes have set up, and the variables that are left out as too tangled.
pub data SetUp { state: State = State {}, tangled: Set<Variable> = Set() }

// Puts together what each scope has set up in the variables that others read. One file's data may
// be made from another's, in any order, so this goes on until it all has been.
pub fn link(
  program: Program,
  classes: Classes,
  summaries: [Frozen<Summary>],
  tables: Tables,
  setups: [State],
  is_for_copies: Bool = false,  // A copy counts whether or not it's read elsewhere.
) -> SetUp {
  set_up = SetUp {}
  marks = Marks { is_tracing: is_for_copies }
  var walk = Walk(program, classes, marks, summaries, tables, set_up)
  var reads = Set<Variable>(), tangled = Set<Variable>()
  for summary in summaries { reads.add_all(summary.reads) }
  var wanted = walk.holders_behind(reads)
  if is_for_copies {
    wanted.extend(
      setups
        .flat_map(each => each.variables.keys())
        .filter(each => names.kind(each.name) == :written)
    )
  }

  filled = List.filled_by(
    setups.size,
    scope => filled_by(program, scope, setups[scope]).intersection(wanted),
  )
  for scope, variables in filled {
    tangled.add_all(
      variables.filter(each => setups[scope].part_for(Set.of([each])).heap.is_tangled())
    )
  }

  parts =
    List.filled_by(setups.size, scope => setups[scope].part_for(filled[scope].difference(tangled)))
  for part in parts {
    for variable, _ in part.variables { walk.state.variables[variable] = Value() }
  }

  walk.given.variables = Set.of(walk.state.variables.keys())
  loop {
    var before = copy walk.state
    for scope, part in parts {
      if not filled[scope].is_empty() { walk.take_setup(scope, part) }
    }

    if not before.join(walk.state) { return SetUp { state: walk.take_state(), tangled } }
  }
}

// The variables that a scope sets up. A top level may also put data in another file's.
fn filled_by(program: Program, scope: ScopeId, setup: State) -> Set<Variable> {
  stored_in =
    setup.heap.trees.filter_map((root, _) => if root is :outer(variable) { variable } else { none })
  Set.of(setup.variables.keys() + stored_in).filter(variable => {
    owner = program.owner(variable.scope)
    owner == scope or (program.is_top_level(scope) and program.is_top_level(owner))
  })
}

// The variables that really have the data, which is another file's if a name is imported.
fn Walk.holders_behind(edit self, reads: Set<Variable>) -> Set<Variable> {
  var holders = Set<Variable>()
  for variable in reads {
    for place in @value_of(variable).places() {
      if place.root is :outer(holder) { holders.add(holder) }
    }
  }

  holders
}

fn Walk.take_setup(edit self, scope: ScopeId, setup: State) -> ignorable Value {
  site = @program.scopes[scope].site
  parameters = List.filled_by(@program.scopes[scope].parameters.size, index => {
    kinds = @classes.declared_kinds(scope, Place { root: :parameter(index) })
    @state.heap.create(
      Creation { site, origin: site, piece: index + 1, lifetime: :set_up },
      Shape { kinds, is_open: true },
    )
  })

  var translation = Translation { site, lifetime: :set_up, parameters }
  @take_exit(edit translation, setup, false, Expr { id: site, line: 1, form: :scalar([]) })
}

// Starts from the data that's been set up, in those variables that share some of it. Returns
// whether a call alters any of those.
fn Walk.begin_with_set_up(edit self) -> Bool {
  summary = @summaries[@function]
  drained = summary.drained.filter((variable, _) => @is_set_up_elsewhere(variable))
  if drained.is_empty() { return false }
  for variable, call in drained {
    if @set_up.tangled.has(variable) { @limit.give_up(call) }
  }

  holders = @holders_behind(summary.reads).filter(each => @is_set_up_elsewhere(each))
  @state = @set_up.state.part_for(holders)
  if @state.heap.is_tangled() {
    for _, call in drained { @limit.give_up(call) }
    return false
  }

  @given.variables = Set.of(@state.variables.keys())
  for holder in holders { @state.variables[holder] = @value_of(holder) }
  @given.shared = PlaceIndex.of(@state.heap.reach(@shared_in_variables()))
  @given.variables = holders.filter(
    each => @given.shared.overlaps_any(Value.of_all(@state.heap.reach(@state.variables[each])))
  )
  @state = @state.part_for(@given.variables)
  drained.any((variable, _) => @given.variables.has(variable))
}

// A default is evaluated again wherever it's used, which shows what it shares.
fn Walk.is_set_up_elsewhere(self, variable: Variable) -> Bool {
  not @is_default(variable) and @is_holder(variable) and @program.owner(variable.scope) != @function
}

// The objects that the variables are sure to lead to by more than one route. Two that are each just
// some item, as after `wet, dry = trials`, are taken to be different.
fn Walk.shared_in_variables(self) -> Value {
  var links = List<(Place, Bool)>()  // each with whether it leads to all that the place stands for
  var all = Value(), repeated = Value()
  for _, value in @state.variables {
    links.extend(value.places().map(place => (place, false)))
    all.include(value)
  }

  for root in @state.heap.roots_in(all) {
    tree = @state.heap.trees.get(root) else continue
    repeated.include(@state.heap.repeated(Value.at(Place { root })))
    if tree.shape.is_many { continue }
    for _, node in tree.nodes {
      links.extend(node.copy_of.places().map(place => (place, false)))
      for slot, held in node.slots {
        is_any = not slot.is_exact()
        links.extend(held.places().map(place => (place, is_any and tree.shape.sweeps > 0)))
      }
    }
  }

  items = links.map(((place, _)) => place).filter(place => not @state.heap.is_single(place))
  var (_, shared) = @held_by(union_of(items, Value.at), repeated)
  for root, group in links.group_by(((place, _)) => place.root) {
    is_sure = group.any(((place, is_all)) => is_all or @state.heap.is_single(place))
    if is_sure and group.size > 1 { shared.add(:stored(Place { root })) }
  }

  shared
}

// Puts what's been set up in place of the variables that stand for it.
fn Walk.as_given(self, take value: Value) -> Value {
  if @given.variables.is_empty() { return value }
  union_of(value.objects.keys(), object => match object {
    :stored(Place { root: :outer(variable), .. }) if @given.variables.has(variable) =>
      @state.variables.get(variable) else Value()
    else => Value.of(object)
  })
}

// Once it's begun with what was set up, only the data that's shared there is news.
fn Walk.is_news(self, place: Place) -> Bool {
  @given.variables.is_empty() or @given.shared.overlaps(place)
}

fn Walk.set_up_at(self, place: Place) -> Value {
  :outer(variable) = place.root else return Value()
  var value = @set_up.state.variables.get(variable) else Value()
  for step in place.path { value = @set_up.state.heap.load(value, step) }
  value
}

// Where nothing's declared of a shared variable's data, what's been set up there shows its kind.
fn Walk.seen_kinds(self, place: Place) -> List<Kind> {
  declared = @kinds(place)
  if place.is_deep or not declared.has(:unknown) { return declared }
  value = @set_up_at(place)
  if value.places().is_empty() { return declared }
  Set.of(value.places().flat_map(each => if each.root is :made(_) {
    @set_up.state.heap.kinds(each)
  } else {
    @kinds(each)
  })).into_list()
}

fn Walk.kinds_of_copy(self, source: Value) -> List<Kind> {
  if @is_supposing and source.only_place() is some(place) {
    @seen_kinds(place)
  } else {
    @kinds_of(source)
  }
}
