// A *maker* is code that's called for its result, and not by its name. The call counts as unknown
// code, but where the maker is shown, the result shares what it would in a direct call.
part of walk

// One that's inside this many others isn't followed.
const max_nesting = 20

// What the walks that follow makers, one inside another, tell each other.
data Making {
  known: List<(Place, Maker)> = [],  // what one call has put at the places that the function calls
  wrapped: List<ScopeId> = [],       // the functions whose own decorators are at work
  nesting: Int = 0,                  // the walks that are waiting for this one
  // each callee's summary for one set of known makers, which is worked out just once
  informed: Map<(ScopeId, List<(Place, Maker)>), Frozen<Summary>> = Map(),
}

// Runs the makers that a call may be of. Returns their results, and whether that's all of them.
fn Walk.run_makers(edit self, targets: Targets, arguments: [Passed], at: Expr) -> (Value, Bool) {
  makers = @makers_in(targets.callees.union(targets.fields), at)
    .filter(maker => not (maker.code is :definition(id) and targets.runs(id)))

  // The arguments have gone to unknown code already, and are reported for that.
  blanks = blanks_for(arguments.map(each => each.passing))
  sharing = makers.filter(maker => @may_share(maker))
  (union_of(sharing, maker => @run_maker(maker, blanks, at)), sharing.size == makers.size)
}

// Takes in what the maker makes, stores and uses. What it alters is for handed.stet to suppose.
fn Walk.run_maker(edit self, maker: Maker, arguments: [Passed], at: Expr) -> Value {
  if maker.code is :definition(id) and not @follows(id, at) { return Value() }
  if not @has_room_to_nest(at) { return Value() }

  var translation = Translation { site: at.id, lifetime: :ordinary, parameters: [] }
  bound = maker.bound.map(((passing, place)) => Passed {
    value: if place is some(held) { @translate(edit translation, held).value } else { Value() },
    passing,
  })

  var reads = Set<Variable>()
  made = @suppose_aside(aside => {
    var callee = Passed { value: Value.of(:maker(Frozen.of(copy maker))) }
    var given = copy bound + arguments
    match maker.code {
      :definition(id) => callee.value.add(:definition(id))
      :cache => return given[0].value
      :external(name) => callee.value = Value.of(:external(name))
      :copy_method => callee = Passed { value: Value(), attribute: (given.remove(0).value, "copy") }
    }

    result = aside.call_value(callee, given, at)
    reads = copy aside.summary.reads
    result
  })

  @summary.has_made = true
  reads.extend(maker.variables())
  @note_read_by_makers(reads)

  // What it has made and kept is a cache's.
  lasting = @state.heap.roots_in(union_of(reads.keys(), each => @value_of(each)))
  for root in @state.heap.roots_in(made).intersection(lasting) {
    if root is :made(new) and (new.site == at.id or maker.code == :cache) {
      @notes.loaded.add((new.site, new.origin))
    }
  }

  // That `partial` is unknown code is no reason to say that its maker uses altered data.
  exposed = @set_aside_if(
    each => each.change.certainty.is_out_of_sight() and maker.bound_at.has(each.cause)
  )
  for each in bound { @use_all(each.value, at) }
  @use_all(made, at)
  @state.add_altered(exposed)
  made
}

// The variables that a maker reads outlast its calls, though their function may have ended.
fn Walk.note_read_by_makers(edit self, variables: Set<Variable>) {
  for variable in variables {
    if names.kind(variable.name) is :held | :wrapped {
      @notes.made_from.include(@value_of(variable))
    }

    if @program.owner(variable.scope) != @function { @summary.read_by_makers.add(variable) }
  }
}

fn Walk.has_room_to_nest(edit self, at: Expr) -> Bool {
  if @making.nesting >= max_nesting { @limit.give_up(@location(at)) }
  @making.nesting < max_nesting
}

// Whether its result may share something with other data, or among its own parts.
fn Walk.may_share(edit self, maker: Maker, is_given_data: Bool = false) -> Bool {
  is_bound = is_given_data or maker.bound.any(((_, place)) => place is not none)
  :definition(id) = maker.code else return is_bound
  not maker.known.is_empty() or @returns_shared(id, is_bound)
}

fn Walk.returns_shared(edit self, id: ScopeId, is_bound: Bool) -> Bool {
  if @program.cache_of(id) is not none or not @layers_of(id).is_empty() { return true }
  if @program.is_class(id) { return is_bound or @copies_fetched_data(id) }

  exit = @summary_of(id).exit
  returned = exit.variables.get(Variable { scope: id, name: names.returned }) else return false
  if returned.places().is_empty() { return false }
  left = exit.left_outside(id)
  parameters = @program.scopes[id].parameters
  exit.heap.part_for(returned).has_sharing()
    or exit.heap.roots_in(returned).any(root => match root {
      :outer(variable) => not @classes.is_constant(variable)
      :parameter(index) => is_bound or parameters[index].fallback is not none
      :made(_) => root.is_cached() or left.has(root)
    })
}

// To follow every class whose objects lead to shared data made email three times slower.
fn Walk.copies_fetched_data(edit self, class: ScopeId) -> Bool {
  @callbacks(:definition(class)).objects.any(each => {
    :callback(builder, _) = each else return false
    heap = @summary_of(builder).exit.heap
    heap.copied_by(heap.all_held().objects).places().any(place => place.root is :outer(_))
  })
}

// Gives data a place that means the same in any function, as a captured variable's does.
fn Walk.hold(edit self, value: Value, source: Str, at: Expr, index: Size = 0) -> Place? {
  if value.is_empty() { return none }
  variable = @own(names.held(at.id, index, source))
  @write(variable, copy value)
  @summary.has_made = true
  Place { root: :outer(variable) }
}

// The maker that `stock.copy` is.
fn Walk.copier(edit self, owner: Value, at: Expr) -> Value {
  :attribute(written, _) = at.form else return Value()
  if owner.places().is_empty() or not @having_member(owner, "copy").is_empty() { return Value() }
  held = @hold(owner, fixed_spelling_of(written) else "the copied data", at)
  as_value([Maker { code: :copy_method, bound: [(:positional, held)] }])
}

fn as_value(makers: [Maker]) -> Value {
  union_of(makers, maker => Value.of(:maker(Frozen.of(copy maker))))
}

// A closure that calls what its function was passed goes along with the makers that those are.
fn Walk.closure_maker(edit self, closure: ScopeId, at: Expr) -> Value {
  if not @program.is_nested(closure) or @program.is_class(closure) { return Value() }
  var translation = @shared_translation(closure, at)
  known = @makers_at(edit translation, @summary_of(closure).called, at)
  maker = Maker { code: :definition(closure), known }
  if known.is_empty() { return Value() }

  // A loop may wrap a function again and again.
  if maker.wrapper_count() > max_nesting {
    @limit.give_up(@location(at))
    return Value()
  }

  as_value([maker])
}

// The makers that are worth following at some of a callee's places.
fn Walk.makers_at(
  edit self,
  edit translation: Translation,
  called: Value,
  at: Expr,
) -> List<(Place, Maker)> {
  called.places().flat_map(place => {
    // A finished function's variable has what all its calls were passed.
    if place.root is :outer(variable) and not @is_in_view(variable) { return [] }
    @makers_in(@translate(edit translation, place), at)
      .filter(maker => @may_share(maker))
      .map(maker => (place, maker))
  })
}

fn Walk.is_in_view(self, variable: Variable) -> Bool {
  variable.scope == @function or @program.is_inside(@function, variable.scope)
}

// Gives the call's callees their summaries for the makers that it hands them, before any step reads
// a summary. Returns those of the enclosing call, which mustn't be used to work these out.
fn Walk.inform_callees(
  edit self,
  targets: Targets,
  arguments: [Passed],
  at: Expr,
) -> Map<ScopeId, Frozen<Summary>> {
  enclosing = replace(edit @current.informed, Map())
  if not @is_supposing { return enclosing }
  @current.informed = Map.of_pairs(targets.receivers.filter_map((code, receiver) => {
    :function(id) = code else return none
    (id, try @informed_summary(id, targets.callees, with_receiver(receiver, "", arguments), at))
  }))

  enclosing
}

// Returns a summary of the callee for just this call, if it's handed makers that it calls.
fn Walk.informed_summary(
  edit self,
  callee: ScopeId,
  callees: Value,
  arguments: [Passed],
  at: Expr,
) -> Frozen<Summary>? {
  general = @summary_of(callee)
  if general.called.is_empty() { return none }

  // The call will make the containers of `*args` and `**kwargs` for itself.
  heap = copy @state.heap
  var translation = @translation(callee, arguments, at)
  var known = @makers_at(edit translation, general.called, at)
  @state.heap = heap
  for object in callees.objects {
    if object is :maker(maker) and maker.code == :definition(callee) { known.extend(maker.known) }
  }

  if known.is_empty() { return none }
  key = (callee, known)
  if @making.informed.get(key) is some(summary) { return summary }
  if not @follows(callee, at) or not @has_room_to_nest(at) { return none }

  // A recursive call gets the earlier summary, so it takes a second pass to see the next run.
  @making.informed[key] = general
  for _ in 0..if general.is_recursive { 2 } else { 1 } {
    summary = @summarize_knowing(callee, known)
    @making.informed[key] = summary
  }

  @making.informed[key]
}

// Whether the current call's callee has been summarized with the function as one of its makers.
fn Walk.is_known_maker(self, call: Supposed) -> Bool {
  call.is_wrapper
    or @making.informed.any(
      ((callee, known), _) => @current.informed.has(callee)
        and known.any(
          ((_, maker)) => maker.code is :definition(id)
            and (id == call.function or id == @program.class_of(call.function))
        )
    )
}

// A function that returns a maker gives it new data each time, so that's held anew for each call.
fn Walk.held_anew(
  edit self,
  take returned: Value,
  assigned: [(Variable, Value)],
  at: Expr,
) -> Value {
  if not returned.objects.any(object => object is :maker(_)) { return returned }
  union_of(returned.objects.keys(), object => {
    :maker(maker) = object else return Value.of(object)
    bound = maker.bound.map(((passing, place)) => {
      index = assigned.find_where(((variable, _)) => place?.root == :outer(variable))
        else return (passing, place)
      (variable, value) = assigned[index]
      source = names.source_of(variable.name) else return (passing, place)
      (passing, @hold(value, source, at, index))
    })

    as_value([Maker { ..maker.value, bound }])
  })
}
