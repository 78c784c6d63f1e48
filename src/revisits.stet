// A function may change one input and then read another. Only a caller can tell if they share data.
import ./places { Place, Step }
import ./syntax { Location }
import ./values { Object }

// One part of an input is read, or with no step its outer container.
pub data Visit { place: Place, step: Step? }

// It's last read there, after this many of the changes.
pub data Timing { at: Location, changes: Size }

pub type Revisits {
  pub readonly changed: Set<Place> = Set(),  // in the order in which the code first changes them
  pub readonly visits: Map<Visit, Timing> = Map(),
}

pub fn Revisits.new() -> Revisits { Revisits {} }

pub fn Revisits.note_change(edit self, place: Place) { @changed.add(place) }

// Removes and returns all but the first `count` changes.
pub fn Revisits.take_changes_after(edit self, count: Size) -> Set<Place> {
  later = Set.of(@changed.keys()[count..])
  @changed.retain(place => not later.has(place))
  later
}

// To read what the function knows that it has changed is nothing new.
pub fn Revisits.note_use(edit self, used: Set<Object>, step: Step?, at: Location) {
  inputs = used.keys()
    .filter_map(object => if object is :stored(place) and place.root is not :made(_) {
      place
    } else {
      none
    })

  if inputs.any(place => @changed.any(changed => changed.overlaps(place))) { return }
  for place in inputs {
    @visits[Visit { place, step }] = Timing { at, changes: @changed.size }
  }
}

// The same, for a callee's read, which may have come before some of the changes.
pub fn Revisits.note_visit(edit self, visit: Visit, timing: Timing) {
  if visit.place.root is :made(_) { return }
  for position in 0..timing.changes {
    if @changed.key_at(position).overlaps(visit.place) { return }
  }

  edit last = @visits.get_or_insert(visit, timing)
  if last.changes < timing.changes { last = timing }
}
