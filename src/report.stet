// Puts the analysis into words.
import printf
import ./analysis { Analysis }
import ./changes { Certainty, Change, Depth, needed_depth, verdict }
import ./program { Program }
import ./summary { Summary }
import ./syntax { Location, ScopeId }

// One line of a recursive function can change dozens of parts, and the first few show the pattern.
const parts_named = 3

pub fn write(program: Program, found: Analysis) -> Text {
  var lines = List<Text>()
  for id, scope in program.scopes {
    summary = found.summaries[id].value
    is_idle_lambda = scope.name == "<lambda>"
      and not summary.changes.by_root.any((root, _) => root is :parameter(_))
    if not scope.parameters.is_empty() and not is_idle_lambda {
      lines.append(function_lines(program, id, summary))
    }
  }

  lines.map(line => printf.replace_control_chars(line) + "\n").join("")
}

fn function_lines(program: Program, id: ScopeId, summary: Summary) -> List<Text> {
  scope = program.scopes[id]
  var lines: List<Text> = [
    "{position(program, program.location(id, scope.line))}: def {program.full_name(id)}",
  ]
  for index, parameter in scope.parameters {
    causes = summary.changes.to_argument(index, parameter.kind)
    name = if parameter.kind.collects() { "{parameter.name}[*]" } else { parameter.name }
    lines.push("  {name}: {judgment(causes.keys())}")
    lines.append(cause_lines(program, name, causes).map(line => "    {line}"))
  }

  lines
}

fn judgment(changes: [Change]) -> Text {
  claim (result == "not changed") == changes.is_empty()

  decided = verdict(changes)
  if decided == :harmless { decided.wording } else { "{decided.wording}; needs {advice(changes)}" }
}

fn advice(changes: [Change]) -> Text {
  safe = needed_depth(changes)
  least = needed_depth(changes.filter(change => change.certainty is :known | :unknown_code))
  if least == safe {
    copy_name(safe)
  } else {
    "{copy_name(least)}, or {copy_name(safe)} if the condition below holds"
  }
}

fn copy_name(depth: Depth) -> Text {
  match depth {
    :levels(0) => "no copy"
    :levels(1) => "a shallow copy (depth 1)"
    :levels(count) => "a copy of depth {count}"
    :deep => "a deep copy"
  }
}

// Returns a line for each line of code that's responsible.
fn cause_lines(program: Program, name: Str, causes: Map<Change, Location>) -> List<Text> {
  var groups = Map<(Location, Certainty), List<Text>>()
  for (change, cause) in causes
      .map((change, cause) => (change, cause))
      .sorted_by(((change, cause)) => (cause.file, cause.line, change.place.path.size)) {
    groups.get_or_insert((cause, change.certainty), []).push_unique(part_name(name, change))
  }

  groups.map(((cause, certainty), parts) => {
    named = parts.first_items(parts_named).join(", ")
      + if parts.size > parts_named { " and more" } else { "" }
    "{deed(certainty, named)} at {quotation(program, cause)}"
  })
}

fn deed(certainty: Certainty, parts: Str) -> Text {
  match certainty {
    :known => "changes {parts}"
    :if_container => "changes {parts}, if that's a list, set or dict,"
    :if_instance => "changes {parts}, if this class's method is the one called,"
    :unknown_code => "passes {parts} to unknown code"
  }
}

fn part_name(name: Str, change: Change) -> Text {
  place = change.place.spelling(name)
  if change.place.is_deep and change.certainty != :unknown_code { return "anything in {place}" }
  match change.slot {
    some(:field(field)) => "the field {place}.{field}"
    some(slot) if slot.is_exact() => "the entry {place}{slot.spelling()}"
    else => place
  }
}

fn position(program: Program, at: Location) -> Text { "{program.files[at.file].name}:{at.line}" }

fn quotation(program: Program, at: Location) -> Text {
  "{position(program, at)}: {program.files[at.file].lines[at.line - 1].trim()}"
}
