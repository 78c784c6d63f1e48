// Calls that alter an input, and the later uses of what they altered.
import ./changes { Certainty, Change, Doubt, verdict }
import ./places { Variable }
import ./syntax { Location, ScopeId }

// How an input gets to its function.
pub type Route =
  | direct
  | method_object  // It's the object of a method that isn't called by name.
  | bound          // Outside code passes it to every run.
  | mapped         // An outside object's `map` passes each run its own item.

// One input of one call. `callee` is none for unknown code. For that and for bound data, `index`
// counts the arguments and not the parameters.
pub data Input {
  site: Size,
  callee: ScopeId?,
  index: Size = 0,
  is_default: Bool = false,
  route: Route = :direct,
  holder: Variable? = none,  // It's no argument: the callee fetches it from this variable.
}

// Whether outside code was given it to pass to the function.
pub fn Input.is_passed_on(self) -> Bool { @route is :bound | :mapped and not @is_default }

// Whether the call itself passes it, as it does a method's object.
pub fn Input.is_argument(self) -> Bool { @route == :direct and not @is_default and @holder is none }

// The change's path starts at the input.
pub data Alteration { input: Input, change: Change, cause: Location }

pub fn Alteration.in_doubt(self, doubt: Doubt) -> Alteration {
  Alteration { ..self, change: @change.in_doubt(doubt) }
}

// The same alteration may be found by several routes, each with its own doubt.
fn Alteration.without_doubt(self) -> Alteration {
  Alteration { ..self, change: Change { ..@change, certainty: :known } }
}

pub type Reuse =
  | later(Location)
  | shared  // The call itself gets to the same object twice.

pub data AlteredInput {
  call: Location,
  callee: Text,
  argument: Text,  // or the name of a default's parameter, or of a holder
  is_default: Bool,
  is_bound: Bool,                // Every run of the callee gets it.
  is_replaceable: Bool,          // A copy can take `argument`'s place, and mend the call.
  copied_at: Location?,          // where the argument was made as a shallow copy
  changes: Set<Change> = Set(),  // all that the call does to it, whether or not that's seen again
  uncopied: Set<Text> = Set(),   // the variables that it leads to, and that a copy would share
}

// Why a `meant` mark mustn't accept an input.
pub type Objection =
  | shared    // The change may reach a part that a copy shares, or be seen within the call.
  | indirect  // It's a cache's data, or a builtin makes the call, so a `def`'s mark won't do.

pub data Findings {
  inputs: Map<Input, AlteredInput> = Map(),
  reuses: Map<Alteration, Reuse> = Map(),
  objections: Set<(Input, Objection)> = Set(),
}

// A call to report, with the line behind each change that's seen again.
pub data Finding {
  key: Input,
  input: AlteredInput,
  causes: Map<Change, Location> = Map(),
  reuses: List<Reuse> = [],
}

pub fn Finding.is_known(self) -> Bool {
  claim result == any change, _ in @causes { change.certainty == :known }

  verdict(@causes.keys()) == :changed
}

// What a copy has to protect against, which includes the changes that aren't seen again.
pub fn Finding.all_changes(self) -> List<Change> {
  claim every change: Change {
    result.has(change) == (@input.changes.has(change) or @causes.has(change))
  }

  @input.changes.keys() + @causes.keys()
}

// Whether it's any use to wrap the input in a copy, where the call spells it.
pub fn Finding.can_copy_in_call(self) -> Bool {
  @key.is_argument() and @input.is_replaceable and @input.uncopied.is_empty()
}

// Puts together what was found in each function. An input may be altered in one and used in
// another.
pub fn gather(all: [Findings]) -> List<Finding> {
  // Each change that's seen again is reported for its own input, and nothing is if there's none.
  claim every findings in all {
    every alteration, _ in findings.reuses {
      any finding in result {
        finding.causes.has(alteration.change) and is_recorded(all, alteration.input, finding.input)
      }
    }
  }

  claim result.is_empty() == every findings in all { findings.reuses.is_empty() }

  var inputs = Map<Input, AlteredInput>(), found = Map<Input, Finding>()
  for findings in all {
    invariant every input, altered in inputs { is_recorded(all, input, altered) }

    for input, altered in findings.inputs {
      invariant every each, recorded in inputs { is_recorded(all, each, recorded) }

      inputs[input] = altered
    }
  }

  for done, findings in all {
    invariant every input, finding in found { is_recorded(all, input, finding.input) }
    invariant every earlier in all[..done] {
      every each, _ in earlier.reuses { is_found(found, each) }
    }

    invariant found.is_empty() == every earlier in all[..done] { earlier.reuses.is_empty() }

    spec before = found
    for alteration, reuse in findings.reuses {
      invariant every input, finding in found { is_recorded(all, input, finding.input) }
      invariant every each: Alteration {
        if is_found(before, each) { is_found(found, each) }
      }

      invariant every each, _ in findings.reuses { _rest.has(each) or is_found(found, each) }
      invariant if findings.reuses.is_empty() { identical(found, before) }
      invariant if not before.is_empty() { not found.is_empty() }

      edit finding = found.get_or_insert_by(alteration.input, () => Finding {
        key: alteration.input,
        input: inputs[alteration.input],
      })

      finding.causes[alteration.change] = alteration.cause
      finding.reuses.push_unique(reuse)
    }
  }

  found.values().sorted_by(finding => (finding.input.call.file, finding.input.call.line))
}

spec fn is_recorded(all: [Findings], input: Input, altered: AlteredInput) -> Bool {
  any findings in all {
    findings.inputs.get(input) is some(each) and identical(each, altered)
  }
}

spec fn is_found(found: Map<Input, Finding>, alteration: Alteration) -> Bool {
  found.get(alteration.input) is some(finding) and finding.causes.has(alteration.change)
}

pub fn objections_in(all: [Findings]) -> Set<(Input, Objection)> {
  Set.of(all.flat_map(each => each.objections.keys()))
}

// The inputs that are reported, each with the lines that are blamed for altering it.
pub type Told { causes: Map<Input, Set<Location>> }

pub fn Told.of(all: [Findings]) -> Told {
  var causes = Map<Input, Set<Location>>()
  for findings in all {
    for each, _ in findings.reuses { causes.get_or_insert(each.input, Set()).add(each.cause) }
  }

  Told { causes }
}

// An input's report stays as it is, unless another line is sure to make a change that's seen again.
pub fn Told.has(self, alteration: Alteration) -> Bool {
  @causes.get(alteration.input) is some(lines)
    and (lines.has(alteration.cause) or alteration.change.certainty != :known)
}

// Returns what's new in the findings that come of supposing that functions are run. A change that
// was found by several routes is given by the surest. If they `are_direct`, nothing was supposed.
pub fn Told.additions(
  self,
  supposed: [Findings],
  accepted: Set<Input> = Set(),
  are_direct: Bool = false,
) -> List<Findings> {
  var inputs = Map<Input, read AlteredInput>(), copies = Map<Input, Location>()
  for found in supposed {
    for input, altered in found.inputs {
      inputs[input] = altered

      // Only one of the walks over a call may have seen where its input was copied.
      if altered.copied_at is some(at) { copies[input] = at }
    }
  }

  // A bound method's object has gone to unknown code, and may be reported for that.
  sites = Set.of(
    @causes
      .map((input, _) => input)
      .filter(each => each.holder is none and not each.is_passed_on() and not accepted.has(each))
      .map(each => each.site)
  )
  var surest = Map<Alteration, Certainty>()
  for alteration in supposed.flat_map(each => each.reuses.keys()) {
    if @has(alteration) { continue }
    if not are_direct and is_side_effect(alteration, inputs[alteration.input]) { continue }
    if alteration.input.route == :method_object and sites.has(alteration.input.site) { continue }
    certainty = alteration.change.certainty
    edit best = surest.get_or_insert(alteration.without_doubt(), certainty)
    if Int(certainty) < Int(best) { best = certainty }
  }

  // Behind a guess at a method, all that a call does depends on the types, and so does the advice.
  unguessed = Set.of(surest.filter((_, best) => best != :if_instance).map((each, _) => each.input))
  var described = Findings { objections: objections_in(supposed) }
  for Alteration { input, .. }, _ in surest {
    if @causes.has(input) { continue }
    var altered = AlteredInput { ..inputs[input], copied_at: copies.get(input) }
    if not unguessed.has(input) {
      altered.changes = Set.of(altered.changes.map(change => change.in_doubt(:guessed)))
    }

    described.inputs[input] = altered
  }

  added = supposed.map(
    found => found.reuses.filter(
      (each, _) => surest.get(each.without_doubt()) == each.change.certainty
    )
  )
  [described] + added.filter(each => not each.is_empty()).map(reuses => Findings { reuses })
}

// The calls that `additions` leaves out, because what they alter is too tangled to follow.
pub fn Told.untraced(self, supposed: [Findings]) -> List<Location> {
  lost = Set.of(
    supposed
      .flat_map(each => each.reuses.keys())
      .filter(
        each => each.change.certainty == :untraced
          and not each.input.is_passed_on()
          and not @has(each)
      )
      .map(each => each.input)
  )
  supposed.flat_map(found => found.inputs.filter_map((input, altered) => if lost.has(input) {
    altered.call
  } else {
    none
  }))
}

// Supposing may itself make a tangle. And where a closure has gone to unknown code, its run shows
// what it really does to its variables, so that run is no reason to say that they may be altered.
fn is_side_effect(alteration: Alteration, input: AlteredInput) -> Bool {
  if alteration.input.is_passed_on() { return false }
  match alteration.change.certainty {
    :untraced => true
    :unknown_code => not input.uncopied.is_empty()
    else => false
  }
}

// Keeps just the inputs that outside code passes on, with each change in doubt.
pub fn Findings.passed_on(self, doubt: Doubt) -> Findings {
  var kept = Findings { objections: @objections }
  for input, altered in @inputs {
    if not input.is_passed_on() { continue }
    changes = Set.of(altered.changes.map(change => change.in_doubt(doubt)))
    kept.inputs[input] = AlteredInput { ..altered, changes }
  }

  for alteration, reuse in @reuses {
    if alteration.input.is_passed_on() { kept.reuses[alteration.in_doubt(doubt)] = reuse }
  }

  kept
}

// Takes in a later pass over the same function. The earlier one's inputs are kept, since callers
// may still refer to them.
pub fn Findings.renew(edit self, take later: Findings) {
  for input, altered in later.inputs { @inputs[input] = altered }
  @reuses = later.reuses
  @objections.add_all(later.objections)
}

// Takes in what another walk has found, which knew more of its function's inputs.
pub fn Findings.include(edit self, other: Findings) {
  for input, altered in other.inputs { @inputs[input] = altered }
  for alteration, reuse in other.reuses { _ = @reuses.get_or_insert(alteration, reuse) }
  @objections.add_all(other.objections)
}
