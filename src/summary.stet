// What a caller needs to know about a function.
import ./changes { Change, Depth, protects }
import ./findings { Input }
import ./places { Place, Root, Variable }
import ./revisits { Revisits }
import ./state { State }
import ./syntax { Location, ParameterKind }
import ./values { Value }

// The changes to what a function was given, each with the first line that makes it.
pub type ChangeLog { pub readonly by_root: Map<Root, Map<Change, Location>> = Map() }

const room_for_changes = 32

pub fn ChangeLog.new() -> ChangeLog { ChangeLog {} }

// Whether a copy of this depth protects the input from all that's logged for it.
spec fn ChangeLog.is_protected(self, root: Root, depth: Depth) -> Bool {
  logged = @by_root.get(root) else return true
  every change, _ in logged { protects(depth, change) }
}

// Returns whether the change is new.
pub fn ChangeLog.add(edit self, change: Change, cause: Location) -> ignorable Bool {
  // However crowded the log is, the argument isn't left looking harmless.
  claim @by_root.get(change.place.root) is some(logged) and logged.size > 0

  // Nor is its advice left too shallow, and no earlier change loses its place or its line.
  claim every depth: Depth {
    if @is_protected(change.place.root, depth) { protects(depth, change) }
  }

  claim every root, earlier in old @by_root {
    every each, line in earlier {
      @by_root.get(root) is some(logged) and logged.get(each) == line
    }
  }

  edit logged = @by_root.get_or_insert(change.place.root, Map())
  if logged.has(change) { return false }

  var kept = copy change
  if logged.size >= room_for_changes {
    kept.slot = none
    if logged.has(Change { ..kept, place: change.place.blurred() }) { return false }
    kept.place = change.place.coarsened(logged.size, room_for_changes)
    if logged.has(kept) { return false }
  }

  logged[kept] = cause
  true
}

// Keeps just what's done by the functions that a `map` of outside code may run.
pub fn ChangeLog.only_if_called(self) -> ChangeLog {
  var kept = ChangeLog()
  for _, logged in @by_root {
    for change, cause in logged {
      if change.certainty == :if_called { kept.add(change, cause) }
    }
  }

  kept
}

// The tuple or dict of `*args` or `**kwargs` is the function's own, so for those the changes are
// given as they affect each argument in it.
pub fn ChangeLog.to_argument(self, index: Size, kind: ParameterKind) -> Map<Change, Location> {
  claim if not kind.collects() and @by_root.get(:parameter(index)) is some(logged) {
    identical(result, logged)
  }

  claim if kind.collects() and @by_root.get(:parameter(index)) is some(logged) {
    every change, _ in logged {
      if change.to_item() is some(to_item) { result.has(to_item) }
    }
  }

  logged = @by_root.get(:parameter(index)) else return Map()
  if not kind.collects() { return logged }
  Map.of_pairs(logged.filter_map((change, cause) => (try change.to_item(), cause)))
}

// A change that a function itself makes to data that it fetched. The change's path starts at the
// holder, which is the global, the cache or the enclosing function's variable that has the data.
pub data FetchedChange {
  holder: Variable,
  change: Change,
  is_plain: Bool = false,  // It's written from the holder's own name.
}

// The first line that makes such a change, and all the places by which the changed object goes.
pub data Effect { cause: Location, objects: Value }

pub type FetchLog { pub readonly effects: Map<FetchedChange, Effect> = Map() }

pub fn FetchLog.new() -> FetchLog { FetchLog {} }

// Returns whether the log grew.
pub fn FetchLog.add(edit self, fetched: FetchedChange, effect: Effect) -> ignorable Bool {
  @effects.get_or_insert(fetched, Effect { ..effect, objects: Value() }).objects
    .include(effect.objects)
}

// The parts of fetched data that a function reads or sets. A deep place is read whole.
pub type UseLog { pub readonly by_holder: Map<Variable, Frozen<Value>> = Map() }

pub fn UseLog.new() -> UseLog { UseLog {} }

// Returns whether the log grew.
pub fn UseLog.add(edit self, holder: Variable, parts: Frozen<Value>) -> ignorable Bool {
  edit logged = @by_holder.get(holder) else {
    @by_holder[holder] = parts
    return true
  }

  logged != parts and logged.edit_value(all => all.include(parts.value))
}

pub fn UseLog.add_whole(edit self, holder: Variable) {
  @add(holder, Frozen.of(Value.at(Place { root: :outer(holder) }.whole())))
}

// A call such as `db.add(stock)`, on an input whose kind the function can't tell.
// There's no receiver once it's known to be an outside object.
pub data Deposit { receiver: Place?, method: Text }

// What each would do to the function's inputs, if its receiver were an outside object.
pub type Deposits { pub readonly all: Map<Deposit, ChangeLog> = Map() }

pub fn Deposits.new() -> Deposits { Deposits {} }

pub fn Deposits.add(edit self, take deposit: Deposit, change: Change, cause: Location) {
  // Code that walks a tree has countless receivers.
  if @all.size >= room_for_changes and not @all.has(deposit) {
    deposit.receiver = deposit.receiver?.blurred()
  }

  @all.get_or_insert(deposit, ChangeLog()).add(change, cause)
}

fn Deposits.join(edit self, other: Deposits) {
  for deposit, log in other.all {
    for _, changes in log.by_root {
      for change, cause in changes { @add(deposit, change, cause) }
    }
  }
}

// What a `meant` mark needs to know about the copies that are made in other functions.
pub data CopyLog {
  changed: Value = Value(),     // the parts of its inputs that it changes while a copy shares them
  handed_out: Value = Value(),  // shared parts that it gives its caller, who can't see the sharing
  // what the marked calls in it, or below it, alter in its inputs
  meant: Map<Input, Value> = Map(),
}

// Returns whether the log grew.
pub fn CopyLog.join(edit self, other: CopyLog) -> ignorable Bool {
  var has_grown = @changed.include(other.changed)
  if @handed_out.include(other.handed_out) { has_grown = true }
  for input, parts in other.meant {
    if @meant.get_or_insert(input, Value()).include(parts) { has_grown = true }
  }

  has_grown
}

pub data Summary {
  changes: ChangeLog = ChangeLog(),
  fetched: FetchLog = FetchLog(),
  reads: Set<Variable> = Set(),  // the data that it uses from other scopes
  uses: UseLog = UseLog(),
  revisits: Revisits = Revisits(),  // from the latest pass alone, since they're in order
  deposits: Deposits = Deposits(),
  copies: CopyLog = CopyLog {},
  looped: Value = Value(),  // the entries of its inputs that it changes one after another
  attributes: Value = Value(),  // those of its inputs that it reads, and that may be variables
  called: Value = Value(),  // the parts of its inputs that it calls for their results
  has_made: Bool = false,  // It has followed a maker, or one of its callees has.
  read_by_makers: Set<Variable> = Set(),  // the variables that outlast those makers' calls
  runs: Value = Value(),  // the parts of its arguments that it has outside code pass data to
  searched_by_name: Value = Value(),  // those of unknown class that it gives to `getattr`
  drained: Map<Variable, Location> = Map(),  // the first call that alters each variable's data
  exit: State = State.unreachable(),  // what it returns, and what it leaves in its inputs
  is_too_large: Bool = false,
  hands_out_functions: Bool = false,  // in its result, or by putting them in an argument
  // Following parts around a recursion takes many more passes, so it uses all that it reads.
  is_recursive: Bool = false,
}

pub fn Summary.changes_argument(self) -> Bool {
  @changes.by_root.any((root, _) => root is :parameter(_))
}

fn changed_places(changes: Map<Change, Location>) -> List<Place> {
  changes.filter_map((change, _) => if change.is_cleared { none } else { change.place })
}

// The places in its inputs that the function changes, stores in, keeps or returns.
pub fn Summary.visited_places(self) -> Set<Place> {
  var visited = Set<Place>()
  for _, changes in @changes.by_root { visited.extend(changed_places(changes)) }
  for _, value in @exit.variables { visited.extend(value.places()) }
  for _, tree in @exit.heap.trees {
    for place, node in tree.nodes {
      visited.add(place)
      for _, held in node.slots { visited.extend(held.places()) }
      for source in node.copy_of.places() {
        visited.extend([source.child(:any_item), source.child(:any_field)])
      }
    }
  }

  visited.filter(place => place.root is not :made(_))
}

// Whether a method changes what's in one of its object's fields, or hands out a part of that.
pub fn Summary.goes_below_fields(self) -> Bool {
  changed_places(@changes.to_argument(0, :ordinary)).any(place => not place.path.is_empty())
    or @visited_places()
      .any(place => place.root == :parameter(0) and (place.is_deep or place.path.size > 1))
}

// Every caller takes in the whole exit state, so one with more links than this isn't kept.
const room_for_links = 300

// Adds what another pass over the function found, and returns whether the summary grew.
pub fn Summary.join(edit self, take other: Summary, function: Location) -> Bool {
  var has_grown = not @reads.has_all(other.reads)
  if not @is_too_large {
    if @exit.join(other.exit) { has_grown = true }
    @is_too_large = @exit.heap.link_count() > room_for_links
    if @is_too_large { other.exit = replace(edit @exit, State.unreachable()) }
  }

  if @is_too_large {
    for root in other.exit.forget_links() {
      other.changes.add(Change { place: Place { root }.whole(), certainty: :untraced }, function)
    }

    if @exit.join(other.exit) { has_grown = true }
  }

  @reads.add_all(other.reads)

  // A caller gets these along with the changes that they go with, so they're no growth by
  // themselves.
  @revisits = other.revisits
  @looped.include(other.looped)
  @attributes.include(other.attributes)
  @called.include(other.called)
  @read_by_makers.add_all(other.read_by_makers)
  @deposits.join(other.deposits)
  for variable, call in other.drained { _ = @drained.get_or_insert(variable, call) }

  if @copies.join(other.copies) { has_grown = true }
  if other.has_made and not replace(edit @has_made, true) { has_grown = true }
  if @runs.include(other.runs) { has_grown = true }
  if @searched_by_name.include(other.searched_by_name) { has_grown = true }
  if other.hands_out_functions and not replace(edit @hands_out_functions, true) and @is_too_large {
    has_grown = true
  }

  for _, changes in other.changes.by_root {
    for change, cause in changes {
      if @changes.add(change, cause) { has_grown = true }
    }
  }

  @is_recursive = @is_recursive or other.is_recursive
  if @is_recursive or @is_too_large {
    for holder in @reads { other.uses.add_whole(holder) }
  }

  for holder, parts in other.uses.by_holder {
    if @uses.add(holder, parts) { has_grown = true }
  }

  for fetched, effect in other.fetched.effects {
    if @fetched.add(fetched, effect) { has_grown = true }
  }

  has_grown
}
