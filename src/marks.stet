// The comments by which the user accepts a report, such as `# who-changed: meant stock`.
import ./changes { Certainty }
import ./findings { AlteredInput, Finding, Findings, Input, Objection }
import ./program { Program }
import ./syntax { Location }

const prefix = "who-changed:"

pub type Mark = meant(List<Text>) | shared(List<Text>) | harmless

pub data Marks {
  by_line: Map<Location, Mark> = Map(),
  ill_formed: List<Location> = [],
  has_meant: Bool = false,
  has_harmless: Bool = false,
  objections: Set<(Input, Objection)> = Set(),  // those that have been found so far
}

pub fn read_from(program: Program) -> Marks {
  var marks = Marks {}
  for file, each in program.files {
    for comment in each.comments {
      at = Location { file, line: comment.line }
      mark = parse(comment.text)
      if mark is none or comment.text.count(prefix) > 1 { marks.ill_formed.push(at) }
      if mark is some(:meant(_)) { marks.has_meant = true }
      if mark is some(:harmless) { marks.has_harmless = true }
      if mark is some(found) { marks.by_line[at] = found }
    }
  }

  marks
}

// Returns the mark that a comment ends with.
fn parse(comment: Str) -> Mark? {
  last = try comment.cut_last('#').1
  words = (try last.trim().strip_prefix(prefix)).trim()
  if words == "harmless" { return :harmless }

  verb = try words.words().first()
  names: List<Text> = words.trim_prefix(verb).split(',').map(name => copy name.trim())
  if not names.all(name => is_name(name)) { return none }
  match verb {
    "meant" => :meant(names)
    "shared" => :shared(names)
    else => none
  }
}

// Whether one of the names is a whole word of an input's spelling.
fn covers(names: [Text], spelling: Str) -> Bool {
  spelling.bytes
    .split_where(byte => not is_in_word(byte))
    .any(word => names.any(name => name.bytes == word))
}

// A name may have letters from any script.
fn is_in_word(byte: u8) -> Bool {
  byte.is_letter() or byte.is_digit() or byte == '_' or byte > 127
}

fn is_name(text: Str) -> Bool {
  not text.is_empty() and not text[0].is_digit() and text.bytes.all(is_in_word)
}

// Whether a change that's made at this line is left out of the reports.
pub fn Marks.clears(self, certainty: Certainty, cause: Location) -> Bool {
  certainty is :unknown_code | :if_container and @by_line.get(cause) is some(:harmless)
}

// Whether a `meant` mark names the input, whatever there is against that.
pub fn Marks.means(self, altered: AlteredInput) -> Bool {
  @by_line.get(altered.call) is some(:meant(names)) and covers(names, altered.argument)
}

pub fn Marks.accepts(self, input: Input, altered: AlteredInput) -> Bool {
  mark = @by_line.get(altered.call) else return false
  match mark {
    :shared(names) => covers(names, altered.argument)
    :meant(names) => covers(names, altered.argument) and not @objections.has((input, :shared))
    :harmless => false
  }
}

pub fn Marks.accepted_in(self, all: [Findings]) -> Set<Input> {
  var accepted = Set<Input>()
  if @by_line.is_empty() { return accepted }
  for found in all {
    for input, altered in found.inputs {
      if @accepts(input, altered) { accepted.add(input) }
    }
  }

  accepted
}

// The marks that were put there to accept a call's report, and accept none.
pub fn Marks.idle(self, found: [Finding]) -> List<Location> {
  used = Set.of(found.filter(each => @accepts(each.key, each.input)).map(each => each.input.call))
  @by_line.filter((at, mark) => mark != :harmless and not used.has(at)).keys()
}
