// Finds the reasons why a `meant` mark mustn't accept an input that it names.
part of walk

fn Walk.is_marked(self, input: Input) -> Bool {
  @marks.is_tracing
    and @findings.inputs.get(input) is some(altered)
    and @marks.names(input, altered)
}

fn Walk.object_to(edit self, input: Input) {
  if @is_marked(input) { @findings.objections.add((input, :shared)) }
}

// Does so for what a call alters, as far as this function can see. Its callers look at the rest.
fn Walk.note_objections(edit self, input: Input, given: [Passed], impacts: [Impact]) {
  landed = impacts.flat_map(impact => impact.landed)
  sharing = @sharing()
  if impacts.any(impact => impact.is_shared)
      or landed.any(each => each.certainty == :untraced or sharing.overlaps(each.place)) {
    @object_to(input)
  }

  @log_meant(input, landed.map(each => each.place))

  if given.any(each => each.is_item) or landed.any(each => @is_from_cache(each.place)) {
    @findings.objections.add((input, :indirect))
  }

  // Where a builtin's items are all one object, there's no telling how often it has that.
  for items in given.filter(each => each.is_item) {
    repeated = if items.value.only_place() is none { Value() } else { copy items.value }
    shared = @holdings(items.value, repeated).shared
    if landed.any(each => shared.overlaps(each.place)) { @object_to(input) }
  }
}

fn Walk.is_from_cache(self, place: Place) -> Bool {
  @is_in_cached_property(place) or match place.root {
    :made(made) =>
      made.lifetime is :cached(_) | :recomputed or @notes.loaded.has((made.site, made.origin))
    :outer(variable) =>
      @program.cached_in(variable) is not none or names.kind(variable.name) == :wrapped
    :parameter(_) => false
  }
}

fn Walk.log_meant(edit self, input: Input, altered: [Place]) {
  if @findings.objections.has((input, :shared)) { return }
  for place in altered {
    if is_input(place) {
      @summary.copies.meant.get_or_insert(input, Value()).add(:stored(place))
    }
  }
}

// Logs the changes to this function's inputs that a copy shares, or may in a tangle.
fn Walk.log_if_shared(edit self, changes: [Change]) {
  if not @marks.is_tracing { return }
  unlogged = changes.filter(
    each => is_input(each.place) and not @summary.copies.changed.objects.has(:stored(each.place))
  )
  if unlogged.is_empty() { return }

  sharing = @sharing()
  for Change { place, certainty, .. } in unlogged {
    if certainty == :untraced or sharing.overlaps(place) {
      @summary.copies.changed.add(:stored(place))
    }
  }
}

// Sets the callee's copies against this call's inputs, and this function's against the marked calls
// in the callee. It comes before the callee's stores take effect.
fn Walk.trace_copies(edit self, edit translation: Translation, callee: Summary) {
  if not @marks.is_tracing { return }
  through_copies = @translate_all(edit translation, callee.copies.changed)
  @summary.copies.changed.include(union_of(through_copies.places().filter(is_input), Value.at))
  index = PlaceIndex.of(through_copies.objects)
  for each in @state.altered
      .filter(
        (each, objects) => each.input.site == translation.site and index.overlaps_any(objects)
      )
      .keys() {
    @object_to(each.input)
  }

  // What went to unknown code was logged as it went.
  var replayed = List<Change>()
  for _, changes in callee.changes.by_root {
    for change, _ in changes {
      if change.certainty.is_out_of_sight() { continue }
      objects = translation.known.get(change.place) else continue
      replayed.extend(objects.places().map(place => Change { place }))
    }
  }

  @log_if_shared(replayed)
  if callee.copies.meant.is_empty() { return }
  sharing = @sharing()
  for input, parts in callee.copies.meant {
    altered = @translate_all(edit translation, parts).places()
    if altered.any(place => sharing.overlaps(place)) {
      @findings.objections.add((input, :shared))
    } else {
      @log_meant(input, altered)
    }
  }
}

// A call that isn't followed settles nothing.
fn Walk.give_up_on_copies(edit self, callee: Summary, at: Expr) {
  if not @marks.is_tracing { return }
  for input, _ in callee.copies.meant { @findings.objections.add((input, :shared)) }
  for each in @state.altered.keys() {
    if each.input.site == at.id { @object_to(each.input) }
  }
}

// Where no caller is left to look at the shared data that marked calls alter, this looks at all
// that the scopes have set up. `meant` has that data.
pub fn objections_in_set_up(
  program: Program,
  classes: Classes,
  marks: Marks,
  set_up: SetUp,
  meant: Map<Input, Value>,
) -> Findings {
  tables = Tables()
  summaries = List<Frozen<Summary>>()
  var walk = Walk(program, classes, marks, summaries, tables, set_up)
  walk.state = copy set_up.state
  sharing = walk.sharing()
  var found = Findings {}
  for input, parts in meant {
    for place in parts.places() {
      :outer(variable) = place.root else continue
      var objects = walk.set_up_at(place).union(Value.at(place))
      if place.is_deep { objects = Value.of_all(set_up.state.heap.reach(objects)) }
      if set_up.tangled.has(variable) or objects.places().any(each => sharing.overlaps(each)) {
        found.objections.add((input, :shared))
      }
    }
  }

  found
}

// Takes in a rehearsal's objections, under the inputs that its reports go by.
fn Walk.take_objections(edit self, rehearsal: Rehearsal, reported_as: fn(Input) -> Input) {
  for (input, objection) in rehearsal.findings.objections {
    @findings.objections.add((reported_as(input), objection))
  }

  @summary.copies.changed.include(rehearsal.copies.changed)
  for input, parts in rehearsal.copies.meant { @log_meant(reported_as(input), parts.places()) }
}
