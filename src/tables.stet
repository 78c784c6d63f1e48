// Which functions a global or an enclosing function's variable may hold, at any time. A summary has
// only places for what's in those, so it can't tell what `SCENARIOS[name]()` runs. survey.stet
// finds what goes in these tables.
import ./places { Place, Variable }
import ./values { Object, Value }

// What's known of one variable. The places start at it.
type Table {
  functions: Map<Object, Value> = Map(),  // the places of each
  aliases: Set<(Place, Place)> = Set(),   // a place, and one in another variable with the same data
}

pub type Tables {
  by_variable: Map<Variable, Table> = Map(),
  dicts: Set<Place> = Set(),  // A `for` over one of these gives just its keys.
}

// Tangled data has countless names. Past this many, whole variables are taken to be shared.
const room_for_aliases = 16

pub fn Tables.new() -> Tables { Tables {} }

// Notes a function, or another variable's data. Returns whether that's news.
pub fn Tables.add(edit self, take place: Place, held: Object) -> ignorable Bool {
  :outer(variable) = place.root else panic("a table is in a variable")
  edit known = @by_variable.get_or_insert(variable, Table {})
  :stored(other) = held else return known.functions.get_or_insert(held, Value()).add(:stored(place))
  alias = (place, copy other)
  if known.aliases.size < room_for_aliases or known.aliases.has(alias) {
    return known.aliases.add(alias)
  }

  known.aliases.add((place.whole(), other.whole()))
}

pub fn Tables.add_dict(edit self, place: Place) { @dicts.add(place) }

// Returns the variables about which there's news.
pub fn Tables.join(edit self, other: Tables) -> Set<Variable> {
  @dicts.add_all(other.dicts)
  var grown = Set<Variable>()
  for variable, more in other.by_variable {
    rows = more.aliases.map(((place, alias)) => (place, Object.stored(alias)))
      + more.functions.map((function, at) => at.places().map(place => (place, function))).join([])
    for (place, held) in rows {
      if @add(place, held) { grown.add(variable) }
    }
  }

  grown
}

// Returns the functions that may be at the place, and notes the variables that it looks in.
pub fn Tables.look_up(self, place: Place, edit searched: Set<Variable>) -> Set<Object> {
  var found = Set<Object>(), wanted = Set.of([place]), next = 0
  while next < wanted.size {
    at = @with_keys(wanted.key_at(next))
    next += 1
    :outer(variable) = at.root else continue
    searched.add(variable)
    known = @by_variable.get(variable) else continue
    for function, places in known.functions {
      if places.objects.any(each => each is :stored(other) and other.overlaps(at)) {
        found.add(function)
      }
    }

    for (from, to) in known.aliases {
      if not from.may_hold(at) { continue }
      wanted.add(if wanted.size < room_for_aliases { moved(at, from, to) } else { to.whole() })
    }
  }

  found
}

// Restates a place by way of another name for the object at `from`.
fn moved(place: Place, from: Place, to: Place) -> Place {
  rest = place.path.last_items(max(place.path.size - from.path.size, 0))
  is_deep = place.is_deep or from.is_deep or to.is_deep
  Place {
    root: to.root,
    path: if from.is_deep or to.is_deep { to.path } else { to.path + rest },
    is_deep,
  }
}

fn Tables.with_keys(self, place: Place) -> Place {
  var fitted = Place { root: place.root }
  for step in place.path {
    fitted.path.push(if step == :member and @dicts.has(fitted) { :any_key } else { step })
  }

  Place { ..fitted, is_deep: place.is_deep }
}
