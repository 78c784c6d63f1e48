// Calls that alter an input, and the later uses of what they altered.
import ./changes { Change, verdict }
import ./places { Variable }
import ./syntax { Location, ScopeId }

// One input of one call. `callee` is none for unknown code, and then `index` counts the arguments
// and not the parameters.
pub data Input {
  site: Size,
  callee: ScopeId?,
  index: Size = 0,
  is_default: Bool = false,
  holder: Variable? = none,  // It's no argument: the callee fetches it from this variable.
}

// The change's path starts at the input.
pub data Alteration { input: Input, change: Change, cause: Location }

pub type Reuse =
  | later(Location)
  | shared  // The call itself gets to the same object twice.

pub data AlteredInput {
  call: Location,
  callee: Text,
  argument: Text,  // or the name of a default's parameter, or of a holder
  is_default: Bool,
  copied_at: Location?,          // where the argument was made as a shallow copy
  changes: Set<Change> = Set(),  // all that the call does to it, whether or not that's seen again
  uncopied: Set<Text> = Set(),   // the variables that it leads to, and that a copy would share
}

pub data Findings {
  inputs: Map<Input, AlteredInput> = Map(),
  reuses: Map<Alteration, Reuse> = Map(),
}

// A call to report, with the line behind each change that's seen again.
pub data Finding {
  input: AlteredInput,
  causes: Map<Change, Location> = Map(),
  reuses: List<Reuse> = [],
}

pub fn Finding.is_known(self) -> Bool {
  claim result == any change, _ in @causes { change.certainty == :known }

  verdict(@causes.keys()) == :changed
}

// What a copy has to protect against, which includes the changes that aren't seen again.
pub fn Finding.all_changes(self) -> List<Change> {
  claim every change: Change {
    result.has(change) == (@input.changes.has(change) or @causes.has(change))
  }

  @input.changes.keys() + @causes.keys()
}

// Puts together what was found in each function. An input may be altered in one and used in
// another.
pub fn gather(all: [Findings]) -> List<Finding> {
  var inputs = Map<Input, AlteredInput>(), found = Map<Input, Finding>()
  for findings in all {
    for input, altered in findings.inputs { inputs[input] = altered }
  }

  for findings in all {
    for alteration, reuse in findings.reuses {
      edit finding =
        found.get_or_insert_by(alteration.input, () => Finding { input: inputs[alteration.input] })
      finding.causes[alteration.change] = alteration.cause
      finding.reuses.push_unique(reuse)
    }
  }

  found.values().sorted_by(finding => (finding.input.call.file, finding.input.call.line))
}

// Takes in a later pass over the same function. The earlier one's inputs are kept, since callers
// may still refer to them.
pub fn Findings.renew(edit self, take later: Findings) {
  for input, altered in later.inputs { @inputs[input] = altered }
  @reuses = later.reuses
}
