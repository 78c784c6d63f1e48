// Tells which containers are shallow copies, however they're written. Only a `meant` mark needs
// that, so it's done just while copies are traced for one.
part of walk

// Notes that a container has been given all that's in the source.
fn Walk.note_copy(edit self, container: Value, source: Value) {
  if not @marks.is_tracing or source.places().is_empty() { return }
  is_selection = @kinds_of(container).all(kind => kind is :list | :tuple) and @is_selection(source)
  @note_filling(container, if is_selection { :selected } else { :copied })
}

fn Walk.note_filling(edit self, container: Value, filling: Filling) {
  if @marks.is_tracing and filling != :plain { @state.heap.note_filling(container, filling) }
}

// Whether it's a sorted or filtered list that has no name, so that `list(…)` only spells it out.
fn Walk.is_selection(self, value: Value) -> Bool {
  @marks.is_tracing
    and not value.is_empty()
    and value.objects.all(
      each => each is :stored(place) and @state.heap.filling(place) == :selected
    )
    and not value.mentions(@held_roots())
}

// Notes how a builtin has filled a sequence with its arguments' items.
fn Walk.note_collected(edit self, made: Value, source: Value, at: Expr) {
  if not @marks.is_tracing { return }
  if at.form is :call(call)
      and @program.meaning(@scope, call.callee).objects.keys() is [:external(name)]
      and library.filling_of(name) is some(filling) {
    return @note_filling(made, filling)
  }

  @note_copy(made, source)
}

// What a store that's about to be made shows of its container. A handwritten copy puts a part in
// the slot that it was read from, as `new.stock = old.stock` does, or is filled by a loop.
fn Walk.filling_by(self, container: Value, step: Step, value: Value) -> Filling {
  if not @marks.is_tracing { return :plain }
  parts = Value.of_all(value.objects.difference(@state.heap.load(container, step).objects))
  if step.is_exact() {
    return if @was_read_at(step, parts) { :copied } else { :plain }
  }

  rounds = @loops.last() else return :plain
  if parts.places().all(place => rounds.has_made(place)) { return :plain }
  if rounds.is_selecting and @kinds_of(container) == [:list] { :selected } else { :copied }
}

// Notes the handwritten copies that an expression has just made, as `Plan(old.stock)` does.
fn Walk.note_made(edit self, value: Value, at: Expr) {
  if not @marks.is_tracing { return }
  for place in value.places() {
    if place.root is :made(made)
        and made.site == at.id
        and @state.heap.contents(Value.at(place)).slots
          .any((step, held) => @was_read_at(step, held)) {
      @note_filling(Value.at(place), :copied)
    }
  }
}

fn Walk.was_read_at(self, step: Step, parts: Value) -> Bool {
  parts.places().any(place => @notes.read_at.has((step, place)))
}

fn Walk.note_read(edit self, step: Step, parts: Value) {
  if @marks.is_tracing and step.is_exact() {
    @notes.read_at.extend(parts.places().map(place => (step, place)))
  }
}

// Notes the containers that are used as dicts, by one of their methods or by one of their own keys.
fn Walk.note_dicts(edit self, containers: Value, key: Value? = none) {
  if not @marks.is_tracing { return }
  @notes.dicts.extend(
    containers.places().filter(
      each => key is none
        or (key is some(given) and given.objects.has(:stored(each.child(:member))))
    )
  )
}

// Whether it's what a loop over a dict gives, so that a list of them is no copy.
fn Walk.is_key(self, part: Place) -> Bool {
  part.path.last() == :member
    and part.parent() is some(owner)
    and (@notes.dicts.has(owner) or @kinds(owner) == [:dict])
}

// Sets whether the innermost loop passes over some of its items here.
fn Walk.set_selecting(edit self, is_selecting: Bool) {
  if not @loops.is_empty() { @innermost_loop().is_selecting = is_selecting }
}
