// The comments by which the user accepts a report, such as `# who-changed: meant stock`.
import ./changes { Certainty }
import ./findings { AlteredInput, Finding, Findings, Input, Objection }
import ./program { Program }
import ./syntax { Location, ScopeId }

const prefix = "who-changed:"

pub type Mark = meant(List<Text>) | shared(List<Text>) | harmless

pub data Marks {
  by_line: Map<Location, Mark> = Map(),
  ill_formed: List<Location> = [],
  parameters: Set<(ScopeId, Size)> = Set(),  // those that a `meant` on their function's line names
  has_harmless: Bool = false,
  // Copies are being traced, and each `meant` is taken to hold meanwhile.
  is_tracing: Bool = false,
  approved: Set<Input> = Set(),  // the inputs for which it did
}

pub fn read_from(program: Program) -> Marks {
  var marks = Marks {}
  for file, each in program.files {
    for comment in each.comments {
      at = Location { file, line: comment.line }
      mark = parse(comment.text)
      if mark is none or comment.text.count(prefix) > 1 { marks.ill_formed.push(at) }
      if mark is some(:harmless) { marks.has_harmless = true }
      if mark is some(found) { marks.by_line[at] = found }
    }
  }

  for id, scope in program.scopes {
    mark = marks.by_line.get(program.location(id, scope.line)) else continue
    :meant(names) = mark else continue
    for index, parameter in scope.parameters {
      if names.has(parameter.name) { marks.parameters.add((id, index)) }
    }
  }

  marks
}

// Returns the mark that a comment ends with.
fn parse(comment: Str) -> Mark? {
  last = try comment.cut_last('#').1
  words = (try last.trim().strip_prefix(prefix)).trim()
  if words == "harmless" { return :harmless }

  verb = try words.words().first()
  names: List<Text> = words.trim_prefix(verb).split(',').map(name => copy name.trim())
  if not names.all(name => is_name(name)) { return none }
  match verb {
    "meant" => :meant(names)
    "shared" => :shared(names)
    else => none
  }
}

// Whether one of the names is a whole word of an input's spelling.
fn covers(names: [Text], spelling: Str) -> Bool {
  spelling.bytes
    .split_where(byte => not is_in_word(byte))
    .any(word => names.any(name => name.bytes == word))
}

// A name may have letters from any script.
fn is_in_word(byte: u8) -> Bool {
  byte.is_letter() or byte.is_digit() or byte == '_' or byte > 127
}

fn is_name(text: Str) -> Bool {
  not text.is_empty() and not text[0].is_digit() and text.bytes.all(is_in_word)
}

// Whether a change that's made at this line is left out of the reports.
pub fn Marks.clears(self, certainty: Certainty, cause: Location) -> Bool {
  // It's never a change that the code shows, nor one on another line.
  claim if result {
    certainty is not (:known | :if_called) and @by_line.has(cause)
  }

  certainty is :unknown_code | :if_container and @by_line.get(cause) is some(:harmless)
}

// Whether the mark on the call's own line names the input.
fn Marks.names_at_call(self, altered: AlteredInput) -> Bool {
  mark = @by_line.get(altered.call) else return false
  mark is :meant(names) | :shared(names) and covers(names, altered.argument)
}

// Whether the mark on the callee's `def` names the parameter that it's passed to.
fn Marks.names_at_def(self, input: Input) -> Bool {
  callee = input.callee else return false
  input.is_argument() and @parameters.has((callee, input.index))
}

// Whether a mark names the input, whatever there is against that.
pub fn Marks.names(self, input: Input, altered: AlteredInput) -> Bool {
  @names_at_call(altered) or @names_at_def(input)
}

// Whether a `meant` mark holds for the input, given all that's been found against any.
pub fn Marks.approves(
  self,
  input: Input,
  altered: AlteredInput,
  objections: Set<(Input, Objection)>,
) -> Bool {
  not objections.has((input, :shared))
    and (@names_at_call(altered)
      or (@names_at_def(input) and not objections.has((input, :indirect))))
}

pub fn Marks.accepts(self, input: Input, altered: AlteredInput) -> Bool {
  // With no mark on the call's line, it's only ever an argument of a direct call.
  claim if result and not @by_line.has(altered.call) {
    input.route == :direct
      and not input.is_default
      and input.holder is none
      and input.callee is some(callee)
      and @parameters.has((callee, input.index))
  }

  // Only `shared` gets past an objection.
  claim if result and not @is_tracing and not @approved.has(input) {
    @by_line.get(altered.call) is some(:shared(names)) and covers(names, altered.argument)
  }

  is_shared = @names_at_call(altered) and @by_line[altered.call] is :shared(_)
  is_shared or (@names(input, altered) and (@is_tracing or @approved.has(input)))
}

pub fn Marks.accepted_in(self, all: [Findings]) -> Set<Input> {
  var accepted = Set<Input>()
  if @by_line.is_empty() { return accepted }
  for found in all {
    for input, altered in found.inputs {
      if @accepts(input, altered) { accepted.add(input) }
    }
  }

  accepted
}

// The marks that accept none of their line's reports, apart from a `meant` on one of the `defs`.
pub fn Marks.idle(self, found: [Finding], defs: Set<Location>) -> List<Location> {
  used = Set.of(
    found
      .filter(each => @names_at_call(each.input) and @accepts(each.key, each.input))
      .map(each => each.input.call)
  )
  @by_line
    .filter(
      (at, mark) => not used.has(at) and match mark {
        :meant(_) => not defs.has(at)
        :shared(_) => true
        :harmless => false
      }
    )
    .keys()
}
