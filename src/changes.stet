// What a function does to an argument, and how deep a copy it takes to be safe from that.
import ./places { Place, Step }

// The surest comes first.
pub type Certainty =
  | known         // the code shows the change, though not every run need reach it
  | if_called     // by a function that isn't called by name, and may never be run
  | if_container  // an operator such as `+=`, which changes a list and only replaces a number
  | if_instance   // by a method of the right name, called on an object whose class isn't known
  | unknown_code  // code that we can't see was given it, and may change anything inside it
  | untraced      // it went into a structure that's too large to follow

pub fn Certainty.is_out_of_sight(self) -> Bool { self is :unknown_code | :untraced }

// `slot` is the field or the item that's set, if the rest of the object is left alone.
pub data Change {
  place: Place,
  slot: Step? = none,
  certainty: Certainty = :known,
  is_cleared: Bool = false,  // It's a doubt, and its line is marked harmless.
}

// Why a function may not be run: it's only handed over, or is just a method of the right name.
pub type Doubt = uncalled | guessed

// Restates a change as that of a function which may or may not be run.
pub fn Change.in_doubt(self, doubt: Doubt) -> Change {
  // It's never sure, and needs the same copy as it would in a direct call.
  claim result.certainty != :known
  claim every depth: Depth { protects(depth, result) == protects(depth, self) }

  match doubt {
    :uncalled if @certainty == :known => Change { ..self, certainty: :if_called }
    :guessed if not @certainty.is_out_of_sight() => Change { ..self, certainty: :if_instance }
    else => self
  }
}

// Restates a change to a container's contents as one to an item. It's none for the container
// itself.
pub fn Change.to_item(self) -> Change? {
  // It's just one level less deep, and no less sure.
  claim (result is none) == (@place.path.is_empty() and not @place.is_deep)
  claim if result is some(to_item) {
    to_item.certainty == @certainty
      and to_item.place.is_deep == @place.is_deep
      and to_item.place.path.size == max(@place.path.size - 1, 0)
  }

  if @place.path.is_empty() {
    return if @place.is_deep { self } else { none }
  }

  Change { ..self, place: Place { ..@place, path: @place.path[1..] } }
}

// Restates a change to an item as one to the container that has it at this step.
pub fn Change.within(self, step: Step) -> Change {
  // It's just one level deeper, and no less sure.
  claim result.certainty == @certainty
    and result.place.is_deep == @place.is_deep
    and result.place.path.size == @place.path.size + 1

  Change { ..self, place: Place { ..@place, path: [step] + @place.path } }
}

// How many levels of containers a copy duplicates. A shallow copy has one.
pub type Depth = levels(Int) | deep

// Says whether the original is safe when the change is made to a copy of this depth.
pub spec fn protects(depth: Depth, change: Change) -> Bool {
  match depth {
    :deep => true
    :levels(count) => change.certainty is not (:unknown_code | :untraced)
      and not change.place.is_deep
      and change.place.path.size < count
  }
}

pub fn needed_depth(changes: [Change]) -> Depth {
  // The copy is deep enough, and no shallower one would be.
  claim every change in changes { protects(result, change) }
  claim every count: Size {
    if changes.all(change => protects(:levels(count), change)) {
      result is :levels(needed) and needed <= count
    }
  }

  // Nobody is told that a shallow copy will do if something nested may change, or that any but a
  // deep one will if unknown code gets the data.
  claim if changes.any(change => change.place.path.size > 0) {
    result is :deep or (result is :levels(count) and count >= 2)
  }

  claim if changes.any(change => change.certainty == :unknown_code) { result == :deep }

  var levels = 0
  for change in changes {
    if change.place.is_deep or change.certainty.is_out_of_sight() { return :deep }
    levels = max(levels, change.place.path.size + 1)
  }

  :levels(levels)
}

pub table Verdict | wording: Str {
  harmless        | "not changed"
  in_doubt        | "may be changed"
  changed         | "changed"
}

pub fn verdict(changes: [Change]) -> Verdict {
  claim (result == :harmless) == changes.is_empty()
  claim (result == :changed) == changes.any(change => change.certainty == :known)
  claim if changes.any(change => change.certainty == :unknown_code) { result != :harmless }

  if changes.is_empty() { return :harmless }
  if changes.any(change => change.certainty == :known) { :changed } else { :in_doubt }
}
