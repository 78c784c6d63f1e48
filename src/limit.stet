// How far the functions that are handed over or looked up are followed, and where that stopped.
// Work is counted in steps and not in seconds, so that every machine gives the same answer.
import ./syntax { Location, ScopeId }

// A step is to take in one item of a summary, or one object at a call. These take a few seconds.
pub const steps_for_all = 2_000_000

// Once those are spent, each function is followed at this many calls,
const calls_for_each = 64

// a method only if it uses or alters no more than this many pieces of shared data,
const shared_for_method = 15

// and a `getattr` only if it may find no more than this many functions.
const found_by_name = 32

// After this many more steps, a function that has stopped somewhere isn't gone over again,
pub const steps_for_tangles = 1_000_000

// unless that took no more than this many.
const steps_for_small_function = 2_000

// What one pass over a function took.
pub data Pass { steps: Int = 0, stops: Int = 0 }

pub type Limit {
  is_strict: Bool = false,
  steps_left: Int = 0,
  pub readonly so_far: Pass = Pass {},        // all the passes together
  followed: Map<ScopeId, Set<Size>> = Map(),  // the sites of each function's calls, if it's strict
  pub readonly gaps: Set<Location> = Set(),
}

// Follows everything, until the steps are spent.
pub fn Limit.lenient(steps: Int = steps_for_all) -> Limit { Limit { steps_left: steps } }

// Leaves out what's tangled, and so never runs out.
pub fn Limit.strict(steps: Int) -> Limit { Limit { is_strict: true, steps_left: steps } }

pub fn Limit.is_spent(self) -> Bool { not @is_strict and @steps_left < 0 }

pub fn Limit.spend(edit self, steps: Size) {
  @steps_left -= steps
  @so_far.steps += steps
}

pub fn Limit.since(self, earlier: Pass) -> Pass {
  Pass { steps: @so_far.steps - earlier.steps, stops: @so_far.stops - earlier.stops }
}

// Whether a function is gone over again, given its last pass.
pub fn Limit.repeats(self, last: Pass) -> Bool {
  // It refuses only where a gap has been noted already.
  claim result or last.stops != 0

  not @is_strict or @steps_left >= 0 or last.stops == 0 or last.steps <= steps_for_small_function
}

// A function that a call may run. `shared` counts the shared data that it uses or alters.
pub data Candidate { function: ScopeId, is_method: Bool, shared: Size, site: Size, at: Location }

pub fn Limit.follows(edit self, run: Candidate) -> Bool {
  // Nothing is left out in silence, and no earlier gap is forgotten.
  claim result or @gaps.has(run.at)
  claim @gaps.has_all(old @gaps)

  is_followed = if @is_strict {
    (not run.is_method or run.shared <= shared_for_method) and @has_room(run)
  } else {
    not @is_spent()
  }

  if not is_followed { @give_up(run.at) }
  is_followed
}

// Whether a `getattr` that may find this many functions is followed.
pub fn Limit.takes_all(edit self, functions: Size, at: Location) -> Bool {
  claim result or @gaps.has(at)
  claim @gaps.has_all(old @gaps)

  @spend(functions)
  is_taken = functions <= found_by_name or not (@is_strict or @is_spent())
  if not is_taken { @give_up(at) }
  is_taken
}

fn Limit.has_room(edit self, run: Candidate) -> Bool {
  edit sites = @followed.get_or_insert(run.function, Set())
  if sites.size < calls_for_each { sites.add(run.site) }
  sites.has(run.site)
}

pub fn Limit.give_up(edit self, at: Location) {
  @gaps.add(at)
  @so_far.stops += 1
}
