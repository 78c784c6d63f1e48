// Summarizes one function by stepping through it, with places in place of real objects.

// Python's syntax and builtins
part statements
part flow
part expressions
part builtins
part iteration
part records
part deep_copies

// Calls, and how a summary is applied at one
part calls
part methods
part invocation
part callees
part aliases
part hidden
part deposits

// Data that outlasts a call
part defaults
part caches
part fetched
part uses
part attributes
part setups

// What's altered, shared and used again
part reuse
part rounds
part repeats
part uncopied

// Code that isn't called by name, which indirect.stet introduces
part indirect
part handed
part named
part survey
part bound
part makers
part decorated

// Marks
part harmless
part copies
part sharing
part objections

// Walks inside a walk
part nested

import ./changes { Certainty, Change, Doubt }
import ./classes { Classes, Field }
import ./findings { Alteration, AlteredInput, Findings, Input, Route }
import ./heap { Filling, Heap, Kind, Link, Node, Shape, Tree }
import ./library { Behavior }
import ./limit { Candidate, Limit }
import ./marks { Marks }
import ./matching { Source }
import ./names
import ./places { Creation, Lifetime, Place, Root, Step, Variable }
import ./program { Program }
import ./revisits { Revisits, Timing, Visit }
import ./state { State }
import ./summary {
  ChangeLog, CopyLog, Deposit, Deposits, Effect, FetchLog, FetchedChange, Summary, UseLog,
}
import ./syntax {
  Argument, Arm, Attempt, Call, Entry, Exit, Expr, InPlace, Location, Loop, Operator, Parameter,
  Passing, ScopeId, Statement,
}
import ./tables { Tables }
import ./values { Maker, Object, PlaceIndex, Runnable, Value, union_of }

// The fields are grouped by how long they last. Some code is followed by a walk inside this one,
// and nested.stet says which groups go into such a walk and which come back.
type Walk {
  // What's known of the whole program. No walk changes it.
  program: read Program,
  classes: read Classes,
  marks: read Marks,
  summaries: [Frozen<Summary>],
  tables: read Tables,
  set_up: read SetUp,

  // What's being walked, and how.
  function: ScopeId,
  scope: ScopeId,              // the function, or the body of a class inside it
  is_supposing: Bool = false,  // It follows the functions that are handed over too.
  is_aside: Bool = false,      // It only looks at some code, for another walk of the function.

  // The data at the point that it has got to. An aside goes on from there.
  state: State = State {},
  given: Given = Given {},
  in_use: InUse = InUse {},

  // What it has spent on the calls in plain view, in earlier passes too, and on the supposed ones.
  effort: Int = 0,
  supposed_effort: Int = 0,

  // These are lent to each walk inside it that follows makers.
  limit: Limit = Limit.lenient(),
  making: Making = Making {},

  // These begin empty in every walk, and end with it.
  jumps: Jumps = Jumps {},
  loops: List<Rounds> = [],
  is_in_attempt: Bool = false,
  discarded: Size? = none,  // the expression whose value the current statement drops
  current: CurrentCall = CurrentCall {},
  notes: Notes = Notes {},

  // These begin empty too, and end up in its outcome.
  summary: Summary = Summary {},
  findings: Findings = Findings {},
  depends_on: Dependencies = Dependencies {},
  surveyed: Tables = Tables(),
  setup: State = State.unreachable(),
}

fn Walk.new(
  program: Program,
  classes: Classes,
  marks: Marks,
  summaries: [Frozen<Summary>],
  tables: Tables,
  set_up: SetUp,
  function: ScopeId = 0,  // It doesn't matter to a walk that runs no code.
) -> Walk {
  Walk { program, classes, marks, summaries, tables, set_up, function, scope: function }
}

// What a walk has learned along the way, and no other needs.
data Notes {
  sizes: Map<Creation, Size?> = Map(),  // of the lists and tuples that it writes out, until changed
  read_at: Set<(Step, Place)> = Set(),  // the parts that it has read by their keys
  dicts: Set<Place> = Set(),            // the inputs that it has used as dicts
  made_from: Value = Value(),           // the data that's held by the makers which it has run
  loaded: Set<(Size, Size)> = Set(),    // the sites and origins of what handwritten caches gave it
  has_exposed_captures: Bool = false,   // Unknown code has got at some by way of a closure.
  looked_up: Map<Place, Set<Object>> = Map(),
}

// A function has to be walked again when there's news of any of these.
pub data Dependencies { summaries: Set<ScopeId> = Set(), tables: Set<Variable> = Set() }

fn Dependencies.add_all(edit self, other: Dependencies) {
  @summaries.add_all(other.summaries)
  @tables.add_all(other.tables)
}

pub data Outcome {
  summary: Summary,
  findings: Findings,
  depends_on: Dependencies,
  surveyed: Tables,  // the functions that it has put in variables
  setup: State,      // what it leaves for the functions that read its variables
  effort: Int,
}

// Starting from the data that's been set up, a walk finds only what comes of the sharing in that.
pub type Start = afresh | set_up

pub fn summarize(
  program: Program,
  classes: Classes,
  marks: Marks,
  summaries: [Frozen<Summary>],
  tables: Tables,
  set_up: SetUp,
  edit limit: Limit,
  is_supposing: Bool,
  function: ScopeId,
  effort: Int,
  start: Start,
) -> Outcome {
  var walk = Walk(program, classes, marks, summaries, tables, set_up, function)
  walk.is_supposing = is_supposing
  walk.effort = effort
  swap(edit walk.limit, edit limit)

  var exit = State.unreachable()
  if start == :set_up {
    if walk.begin_with_set_up() { walk.run_body() }
  } else {
    walk.run_body()
    if is_supposing { walk.note_tables() }
    walk.finish_setup()
    if not program.is_top_level(function) { exit = walk.finish() }
  }

  swap(edit walk.limit, edit limit)
  walk.outcome(exit)
}

fn Walk.outcome(take self, take exit: State) -> Outcome {
  @summary.hands_out_functions = @is_supposing and hands_out_functions(exit, @function)
  @summary.exit = exit
  Outcome {
    summary: @summary,
    findings: @findings,
    depends_on: @depends_on,
    surveyed: @surveyed,
    setup: @setup,
    effort: @effort,
  }
}

fn Walk.run_body(edit self) {
  @enter()
  @run_all(@program.scopes[@function].body)
}

fn Walk.finish(edit self) -> State {
  @state.join(@take_jumps(:returns))

  // Callers really call what the decorator returned, which may do anything with their arguments.
  if @program.unknown_decorator(@function) is some(decorator) {
    count = @program.scopes[@function].parameters.size
    for index in 0..count {
      @expose(Value.at(Place { root: :parameter(index) }), @location(decorator))
    }

    returned = @make(decorator, :foreign)
    @state.variables.get_or_insert(@own(names.returned), Value()).include(returned)
  }

  if @program.cache_of(@function) is some(cache) { @summary.reads.add(cache) }
  if @marks.is_tracing { @log_handed_out() }
  var exit = @outliving(@take_state())
  exit.join(@outliving(@take_jumps(:raises)))
  exit
}

fn Walk.enter(edit self) {
  @write(@own(names.raised), Value())
  if @is_generator() {
    site = @program.scopes[@function].site
    @write(
      @own(names.returned),
      @state.heap.create(Creation { site, origin: site }, Shape { kinds: [:list] }),
    )
  }

  for index, parameter in @program.scopes[@function].parameters {
    var value = Value.at(Place { root: :parameter(index) })
    if index == 0
        and @program.class_of(@function) is some(class)
        and @program.role(@function) == :class_method {
      value = union_of(@classes.all[class].family, each => Value.of(:definition(each)))
    }

    @write(@own(parameter.name), value)
  }
}

fn Walk.location(self, at: Expr) -> Location { @program.location(@scope, at.line) }

fn Walk.own(self, name: Str) -> Variable { Variable { scope: @function, name } }

fn Walk.value_of(edit self, variable: Variable) -> Value {
  var value = @bound_value(variable)

  // It may be data, as in `from depots import STOCK`, and then it needs a place to be watched by.
  if value.objects.any(object => object is :external(name) and not library.is_known_prefix(name))
      and @program.is_imported_by_name(variable) {
    value.add(:stored(Place { root: :outer(variable) }))
    @summary.reads.add(variable)
  }

  value
}

fn Walk.is_import(self, place: Place) -> Bool {
  place.path.is_empty()
    and place.root is :outer(variable)
    and @program.is_imported_by_name(variable)
}

fn Walk.bound_value(edit self, variable: Variable) -> Value {
  assigned = @state.variables.get(variable) else Value()
  if @is_own(variable) and @state.variables.has(variable) { return assigned }
  outer = @program.outer_value(variable)
  if outer.objects.any(object => object is :stored(_)) { @summary.reads.add(variable) }
  @as_given(outer).union(assigned)
}

// Whether the state has all that the variable may hold.
fn Walk.is_own(self, variable: Variable) -> Bool {
  variable.scope == @function or @given.variables.has(variable)
}

fn Walk.write(edit self, variable: Variable, take value: Value) {
  claim identical(@summary.changes, old @summary.changes)
    and identical(@state.heap, old @state.heap)

  @state.placed.swap_remove(variable.name)
  if @is_own(variable) {
    @state.variables[variable] = value
  } else {
    @state.variables.get_or_insert(variable, Value()).include(value)
  }
}

fn Walk.kinds(self, place: Place) -> List<Kind> {
  if place.root is :made(_) {
    @state.heap.kinds(place)
  } else {
    @classes.declared_kinds(@function, place)
  }
}

fn Walk.kinds_of(self, value: Value) -> List<Kind> {
  if value.is_empty() { return [:scalar] }
  var kinds = List<Kind>()
  for object in value.objects {
    for kind in if object is :stored(place) { @kinds(place) } else { [:unknown] } {
      kinds.push_unique(kind)
    }
  }

  kinds
}

fn creation(at: Expr, piece: Size = 0) -> Creation {
  Creation { site: at.id, origin: at.id, piece }
}

fn Walk.make(edit self, at: Expr, kind: Kind, piece: Size = 0) -> Value {
  @state.heap.create(creation(at, piece), Shape { kinds: [kind], is_open: kind == :foreign })
}

fn Walk.make_list(edit self, at: Expr, items: Value, piece: Size = 0) -> Value {
  list = @make(at, :list, piece)
  @state.heap.insert(list, :any_item, items)
  @note_filled(list, 1)
  list
}

fn Walk.members(self, container: Value) -> Value { @state.heap.load(container, :member) }

// `has_run_code` says that the caller has dealt with properties and special methods.
fn Walk.load(edit self, from: Value, step: Step, has_run_code: Bool = false) -> Value {
  var found = @state.heap.load(from, step).union(@load_through_class(from, step, has_run_code))
  for object in from.objects {
    match (object, step) {
      (:external(name), :field(field)) if library.is_known_prefix("{name}.{field}") =>
        found.add(:external("{name}.{field}"))
      (:definition(class), :field(name))
        if @program.is_class(class) and @classes.member(class, name) is some(member) =>
          found.include(@value_of(member))
      (:definition(_), :field(_)) | (:external(_), _) => found.include(Value.unseen())
      (:module(path), :field(name)) => {
        found.include(@as_given(@program.module_member(path, name)))
        if @program.module_variable(path, name) is some(variable) and @program.is_bound(variable) {
          found.include(@value_of(variable))
        }
      }
      else => {}
    }
  }

  found
}

// What an assignment such as `a, b = pair` gives the target at this position.
fn Walk.unpack(self, from: Value, position: Size) -> Value {
  var found = @state.heap.load(from, :position(position))
  if @kinds_of(from).has(:dict) { found.include(@members(from)) }
  found
}

fn Walk.record(edit self, change: Change, cause: Location) {
  // An imported object can't hold an input that hasn't gone to unknown code already.
  is_imported = @is_import(Place { root: change.place.root })
  if change.place.root is not :made(_) and not is_imported and @summary.changes.add(change, cause) {
    if change.certainty == :known and not change.place.is_deep and not @is_supposing {
      @summary.revisits.note_change(change.place)
    }
  }

  if change.place.root is not :made(_) and change.certainty is :known | :if_called {
    for edit rounds in @loops { rounds.changed.add(change.place) }
  }

  if change.place.root is :made(made)
      and change.place.path.is_empty()
      and @state.heap.kinds(change.place) == [:list]
      and edit @notes.sizes.get(made) is some(size) {
    size = none
  }
}

fn Walk.change(edit self, target: Value, slot: Step?, at: Expr) {
  @make_changes(target.places().map(place => Change { place, slot }), at)
}

// Records what this function's own code does to one target.
fn Walk.make_changes(edit self, changes: [Change], at: Expr) {
  for change in changes {
    @record(change, @location(at))
    @log_use(change.place, change.slot)
  }

  @log_fetched(changes, @location(at), at)
  @log_if_shared(changes)
}

// After this change, any of a list's items may be at any position.
fn Walk.reorder(edit self, target: Value, at: Expr) {
  @change(target, none, at)
  @state.heap.reorder(target)
}

fn Walk.is_foreign(self, value: Value) -> Bool {
  value.objects.any(object => object is :external(_)) or @kinds_of(value).has(:foreign)
}

// The function or the class whose code comes along with the object.
fn Walk.closure_of(self, object: Object) -> ScopeId? {
  match object {
    :definition(id) => id
    :stored(place) if @state.heap.kinds(place) is [:instance(class)] => class
    else => none
  }
}

// Unknown code may change the value, anything inside it, and whatever a closure there has captured.
fn Walk.expose(
  edit self,
  take value: Value,
  cause: Location,
  certainty: Certainty = :unknown_code,
) -> ignorable List<Change> {
  reached = @state.heap.reach(value)
  var has_grown = false
  for object in reached {
    for variable in @captured_by(@closure_of(object) else continue) {
      @notes.has_exposed_captures = true
      if value.include(@value_of(variable)) { has_grown = true }
    }
  }

  if has_grown { return @expose(value, cause, certainty) }
  changes = reached.filter_map(object => if object is :stored(place) {
    @as_marked(Change { place, certainty }, cause)
  } else {
    none
  })

  if @marks.clears(certainty, cause) {
    for change in changes { @record(change, cause) }
    @record_closures(reached)
    return []
  }

  @log_if_shared(changes)
  for change in changes {
    @record(change, cause)
    if not @state.heap.is_open(change.place) {
      @state.heap.scramble(Value.at(change.place), Value.unseen())
    }
  }

  changes
}
