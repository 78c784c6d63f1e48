// A doubt from a line that's marked harmless is *cleared*. It still goes from summary to summary,
// since it shows which functions are handed over, but it never lands in a report.
part of walk

// Restates a change as the mark on its line has it.
fn Walk.as_marked(self, take change: Change, cause: Location) -> Change {
  change.is_cleared = @marks.clears(change.certainty, cause)
  change
}

// Whether a harmless line has been given some of the input.
fn Walk.is_cleared(self, input: Root) -> Bool {
  @summary.changes.by_root.get(input) is some(logged)
    and logged.any((change, _) => change.is_cleared)
}

// That unknown code may change what a closure has captured covers what the closure itself does.
// Once that's cleared, the closure's own changes are needed in its place.
fn Walk.record_closures(edit self, handed: Set<Object>) {
  var translation = Translation { site: 0, lifetime: :ordinary, parameters: [] }
  for object in handed {
    :definition(closure) = object else continue
    captured = @captured_by(closure)
    if captured.is_empty() { continue }
    for root, changes in @summary_of(closure).changes.by_root {
      if not (root is :outer(variable) and captured.has(variable)) { continue }
      for change, cause in changes {
        if not change.is_cleared {
          _ = @replay(edit translation, change.in_doubt(:uncalled), cause)
        }
      }
    }
  }
}

// The objects that a callee gives to a method such as `add` only on lines that are marked harmless.
fn Walk.cleared_deposits(
  edit self,
  take translation: Translation,
  callee: Deposits,
) -> Set<Object> {
  var cleared = Value(), doubted = Value()
  for _, log in callee.all {
    for _, changes in log.by_root {
      for change, _ in changes {
        edit side = if change.is_cleared { cleared } else { doubted }
        side.include(@translate(edit translation, change.place))
      }
    }
  }

  cleared.objects.difference(doubted.objects)
}

// What a callee has put in an outside object, apart from those.
fn held_in_doubt(node: Node, cleared: Set<Object>) -> Value {
  if cleared.is_empty() { return node.held() }
  index = PlaceIndex.of(cleared)
  var held = Value.of_all(
    node.held().objects.filter(each => not (each is :stored(place) and index.has(place)))
  )
  for slot, value in node.slots {
    if slot is :field(_) | :any_field { held.include(value) }
  }

  held
}
