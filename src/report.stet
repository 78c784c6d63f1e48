// Puts the analysis into words.
import printf
import ./analysis { Analysis }
import ./changes { Certainty, Change, Depth, needed_depth, protects, verdict }
import ./findings { Finding }
import ./program { Program }
import ./summary { Summary }
import ./syntax { Location, Parameter, ScopeId }

// One line of a recursive function can change dozens of parts, and the first few show the pattern.
const parts_named = 3

// A tangle has hundreds of calls.
const gaps_named = 5

// How much of what was given has been read.
pub type Reading =
  | all
  | but_links  // A linked folder was passed over.
  | failed     // A file couldn't be read.

pub fn write(program: Program, found: Analysis, reading: Reading, suggests: Bool) -> Text {
  claim every line in all_lines(program, found, reading, suggests) {
    result.contains(as_printed(line))
  }

  claim result.ends_with(as_printed(conclusion(found, reading)))
  claim if result.ends_with("No altered input is used again.\n") {
    reading == :all and found.gaps.is_empty() and found.accepted == 0
  }

  var text = ""
  for line in all_lines(program, found, reading, suggests) { text.add(as_printed(line)) }

  // No other closing line ends as the plain all-clear does.
  spec closing = as_printed(conclusion(found, reading))
  prove text.ends_with(closing)
  prove if text.ends_with("No altered input is used again.\n") {
    conclusion(found, reading) == "No altered input is used again."
  } by {
    cases found.findings.is_empty()
  }

  text
}

fn as_printed(line: Str) -> Text {
  claim result == line + "\n" or line.chars.any(each => each.is_unsafe_to_print())

  printf.replace_control_chars(line) + "\n"
}

fn all_lines(program: Program, found: Analysis, reading: Reading, suggests: Bool) -> List<Text> {
  // Every named function that has parameters is written out, and so is every finding.
  claim every id, scope in program.scopes {
    if not scope.parameters.is_empty() and scope.name != "<lambda>" {
      id < found.summaries.size
        and every line in function_lines(program, id, found.summaries[id].value) {
          result.has(line)
        }
    }
  }

  claim every finding in found.findings {
    every line in finding_paragraph(program, finding, suggests) { result.has(line) }
  }

  claim every line in gap_lines(program, found.gaps) { result.has(line) }
  claim result.last() == conclusion(found, reading)
  claim if found.accepted > 0 {
    result.get(result.size - 2) == "Reports accepted by marks: {found.accepted}."
  }

  var lines = List<Text>()
  for id, scope in program.scopes {
    invariant every done, earlier in program.scopes[..id] {
      if not earlier.parameters.is_empty() and earlier.name != "<lambda>" {
        done < found.summaries.size
          and every line in function_lines(program, done, found.summaries[done].value) {
            lines.has(line)
          }
      }
    }

    summary = found.summaries[id].value
    is_idle_lambda = scope.name == "<lambda>" and not summary.changes_argument()
    if not scope.parameters.is_empty() and not is_idle_lambda {
      lines.append(function_lines(program, id, summary))
    }
  }

  for done, finding in found.findings {
    invariant every earlier in found.findings[..done] {
      every line in finding_paragraph(program, earlier, suggests) { lines.has(line) }
    }

    add_paragraph(edit lines, finding_paragraph(program, finding, suggests))
  }

  if not found.gaps.is_empty() { add_paragraph(edit lines, gap_lines(program, found.gaps)) }
  count: List<Text> = if found.accepted > 0 {
    ["Reports accepted by marks: {found.accepted}."]
  } else {
    []
  }

  add_paragraph(edit lines, count + [conclusion(found, reading)])
  lines
}

fn add_paragraph(edit lines: List<Text>, paragraph: [Text]) {
  if not lines.is_empty() { lines.push("") }
  lines.extend(paragraph)
}

fn conclusion(analysis: Analysis, reading: Reading) -> Text {
  spec is_clear = analysis.findings.is_empty()
  spec has_stopped = not analysis.gaps.is_empty()
  spec opening = if analysis.accepted == 0 { "No altered input" } else { "No other altered input" }
  claim (result == "No altered input is used again.")
    == (is_clear and reading == :all and not has_stopped and analysis.accepted == 0)
  claim (result == "No other altered input is used again.")
    == (is_clear and reading == :all and not has_stopped and analysis.accepted > 0)
  claim (result == "{opening} is used again in the code that was followed.")
    == (is_clear and reading != :failed and has_stopped)
  claim (result == "{opening} is used again in the files that were read.")
    == (is_clear and (reading == :failed or (reading == :but_links and not has_stopped)))
  spec sure = analysis.findings.count(finding => finding.is_known())
  spec unsure = analysis.findings.count(finding => not finding.is_known())
  claim if not is_clear {
    result == "Inputs that are used again: {sure} altered, {unsure} possibly altered."
  }

  found = analysis.findings
  if found.is_empty() {
    extent = match (reading, analysis.gaps.is_empty()) {
      (:all, true) => ""
      (:failed, _) | (:but_links, true) => " in the files that were read"
      (_, false) => " in the code that was followed"
    }

    other = if analysis.accepted > 0 { "other " } else { "" }
    return "No {other}altered input is used again{extent}."
  }

  known = found.count(finding => finding.is_known())
  "Inputs that are used again: {known} altered, {found.size - known} possibly altered."
}

fn gap_lines(program: Program, gaps: [Location]) -> List<Text> {
  // If there's any gap, a call is named.
  claim result.is_empty() == gaps.is_empty()
  claim if gaps.first() is some(at) { result.has("  stopped at {quotation(program, at)}") }

  if gaps.is_empty() { return [] }
  var lines: List<Text> = [
    "Some handed or looked-up functions are too tangled to follow, so reports may be missing.",
  ]
  lines.append(gaps.first_items(gaps_named).map(at => "  stopped at {quotation(program, at)}"))
  if gaps.size > gaps_named {
    lines.push("  and on {(gaps.size - gaps_named).with_noun("more line", "more lines")}")
  }

  lines
}

fn finding_paragraph(program: Program, finding: Finding, suggests: Bool) -> List<Text> {
  // The report stays whole, and gains at most a last line, only if that's asked for.
  spec plain = finding_lines(program, finding)
  claim result
    == if suggests and finding.can_copy_in_call() { plain + [suggestion(finding)] } else { plain }

  // Nobody is told to copy what the call doesn't pass, what all the runs would still share, or what
  // a copy doesn't protect.
  claim if finding.key.is_default
      or finding.key.holder is not none
      or finding.key.route != :direct
      or not finding.input.uncopied.is_empty() {
    result == plain
  }

  var lines = finding_lines(program, finding)
  if suggests and finding.can_copy_in_call() { lines.push(suggestion(finding)) }
  lines
}

// Where the advice depends on the types, this goes by the deeper copy.
fn suggestion(finding: Finding) -> Text {
  spec shallow = "  use copy.copy({finding.input.argument}) in this call"
  spec deep = "  use copy.deepcopy({finding.input.argument}) in this call"
  claim result == if needed_depth(finding.all_changes()) == :levels(1) { shallow } else { deep }

  // No change gets through the copy.
  claim result == deep or every change in finding.all_changes() { protects(:levels(1), change) }

  function = if needed_depth(finding.all_changes()) == :levels(1) { "copy" } else { "deepcopy" }
  "  use copy.{function}({finding.input.argument}) in this call"
}

fn finding_lines(program: Program, finding: Finding) -> List<Text> {
  // It begins with the call's own file and line, and ends with the advice on all that it changes.
  spec call = finding.input.call
  claim result.first() is some(heading)
    and heading.starts_with("{program.files[call.file].name}:{call.line}: {finding.input.callee} ")
  claim result.last() == "  needs {advice(finding.all_changes())}"

  // For bound data, the line above that says where the copy has to be made.
  claim if finding.input.is_bound {
    result.get(result.size - 2)
      == "  every run gets the same data, so the copy must be made inside {finding.input.callee}"
  }

  // In between is the line behind each change.
  claim every line in cause_lines(program, finding.input.argument, finding.causes) {
    result.has("  {line}")
  }

  input = finding.input
  verb = if finding.is_known() { "alters" } else { "may alter" }
  var details = cause_lines(program, input.argument, finding.causes)
  for reuse in finding.reuses {
    details.push(match reuse {
      :later(at) => "used again at {quotation(program, at)}"
      :shared => "used again within the call, since several items or arguments share it"
    })
  }

  if input.copied_at is some(at) and needed_depth(finding.causes.keys()) != :levels(1) {
    details.push("the shallow copy at {position(program, at)} protects only the outer container")
  }

  for name in input.uncopied {
    details.push("copying the input doesn't protect {name}, which needs a deep copy of its own")
  }

  if input.is_bound {
    details.push("every run gets the same data, so the copy must be made inside {input.callee}")
  }

  details.push("needs {advice(finding.all_changes())}")
  altered = if input.is_default { "its default {input.argument}" } else { input.argument }
  heading = "{position(program, input.call)}: {input.callee} {verb} {altered}, which is used again"
  [heading] + details.map(line => "  {line}")
}

fn function_lines(program: Program, id: ScopeId, summary: Summary) -> List<Text> {
  // Each parameter is judged on its own changes.
  claim every index, parameter in program.scopes[id].parameters {
    result.has(parameter_line(parameter, summary.changes.to_argument(index, parameter.kind).keys()))
  }

  scope = program.scopes[id]
  var lines: List<Text> = [
    "{position(program, program.location(id, scope.line))}: def {program.full_name(id)}",
  ]
  for index, parameter in scope.parameters {
    causes = summary.changes.to_argument(index, parameter.kind)
    lines.push(parameter_line(parameter, causes.keys()))
    lines.append(cause_lines(program, parameter_name(parameter), causes).map(line => "    {line}"))
  }

  lines
}

fn parameter_name(parameter: Parameter) -> Text {
  if parameter.kind.collects() { "{parameter.name}[*]" } else { parameter.name }
}

fn parameter_line(parameter: Parameter, changes: [Change]) -> Text {
  claim result.starts_with("  {parameter.name}") and result.ends_with(": {judgment(changes)}")

  "  {parameter_name(parameter)}: {judgment(changes)}"
}

fn judgment(changes: [Change]) -> Text {
  claim (result == "not changed") == changes.is_empty()
  claim if changes.any(change => change.certainty == :known) {
    result == "changed; needs {advice(changes)}"
  } else if not changes.is_empty() {
    result == "may be changed; needs {advice(changes)}"
  }

  decided = verdict(changes)
  if decided == :harmless { decided.wording } else { "{decided.wording}; needs {advice(changes)}" }
}

// What README.md calls each copy.
spec fn copy_words(depth: Depth) -> [u8] {
  :levels(count) = depth else return "a deep copy".bytes
  if count == 0 { return "no copy".bytes }
  if count == 1 {
    "a shallow copy (depth 1)".bytes
  } else {
    "a copy of depth ".bytes + signed_decimal(count)
  }
}

spec fn depends_on_types(change: Change) -> Bool {
  change.certainty is :if_container | :if_instance
}

fn advice(changes: [Change]) -> Text {
  // It names the depth that all the changes need. Where some depend on a type, and the rest need
  // less, that comes first.
  spec for_all = needed_depth(changes)
  spec for_any_types = needed_depth(changes.filter(change => not depends_on_types(change)))
  claim result.bytes
    == if for_any_types == for_all {
      copy_words(for_all)
    } else {
      copy_words(for_any_types)
        + ", or ".bytes
        + copy_words(for_all)
        + ", depending on the types".bytes
    }

  // Nobody reads that no copy, or a shallow one, will do when it won't.
  claim if result == "no copy" { changes.is_empty() }
  claim if result == "a shallow copy (depth 1)" {
    every change in changes { protects(:levels(1), change) }
  }

  claim if changes.any(change => change.certainty == :unknown_code) { result == "a deep copy" }

  safe = needed_depth(changes)
  least = needed_depth(
    changes.filter(change => change.certainty is :known | :if_called | :unknown_code | :untraced)
  )
  if least == safe {
    copy_name(safe)
  } else {
    "{copy_name(least)}, or {copy_name(safe)}, depending on the types"
  }
}

fn copy_name(depth: Depth) -> Text {
  claim result.bytes == copy_words(depth)

  match depth {
    :levels(0) => "no copy"
    :levels(1) => "a shallow copy (depth 1)"
    :levels(count) => "a copy of depth {count}"
    :deep => "a deep copy"
  }
}

// Returns a line for each line of code that's responsible.
fn cause_lines(program: Program, name: Str, causes: Map<Change, Location>) -> List<Text> {
  claim every _, cause in causes {
    any line in result { line.ends_with(" at {quotation(program, cause)}") }
  }

  var groups = Map<(Location, Certainty), List<Text>>()
  for (change, cause) in causes
      .map((change, cause) => (change, cause))
      .sorted_by(((change, cause)) => (cause.file, cause.line, change.place.path.size)) {
    groups.get_or_insert((cause, change.certainty), []).push_unique(part_name(name, change))
  }

  groups.map(((cause, certainty), parts) => {
    named = parts.first_items(parts_named).join(", ")
      + if parts.size > parts_named { " and more" } else { "" }
    "{deed(certainty, named)} at {quotation(program, cause)}"
  })
}

fn deed(certainty: Certainty, parts: Str) -> Text {
  match certainty {
    :known => "changes {parts}"
    :if_called => "changes {parts}, if it's called,"
    :if_container => "changes {parts}, if that's a list, set or dict,"
    :if_instance => "changes {parts}, if this class's method is the one called,"
    :untraced => "mixes {parts} with data that's too tangled to follow"
    :unknown_code => "passes {parts} to unknown code"
  }
}

fn part_name(name: Str, change: Change) -> Text {
  place = change.place.spelling(name)
  if change.place.is_deep and not change.certainty.is_out_of_sight() {
    return "anything in {place}"
  }

  match change.slot {
    some(:field(field)) => "the field {place}.{field}"
    some(slot) if slot.is_exact() => "the entry {place}{slot.spelling()}"
    else => place
  }
}

pub fn position(program: Program, at: Location) -> Text {
  "{program.files[at.file].name}:{at.line}"
}

fn quotation(program: Program, at: Location) -> Text {
  claim result.starts_with("{program.files[at.file].name}:{at.line}: ")

  "{position(program, at)}: {program.files[at.file].lines[at.line - 1].trim()}"
}
