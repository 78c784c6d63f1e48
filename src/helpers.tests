import ./analysis
import ./program { Program }

// Reads some files, each with its name.
pub fn program_of(files: [(Str, Str)]) -> Program {
  var program = Program()
  for (name, source) in files { program.add_file(name, source) }
  program
}

// Reads a program whose only file is plan.py.
pub fn plan_of(source: Str) -> Program { program_of([("plan.py", source)]) }

// Lists what the function named f may change. "?" marks a change that depends on a type, "!" one by
// unknown code, and "..." one that's any distance further down.
pub fn changed_by_f(source: Str) -> Text {
  program = plan_of(source)
  id = program.scopes.find_where(scope => scope.name == "f") else panic("the code defines f")
  summary = analysis.analyze(program).summaries[id]

  var parts = List<Text>()
  for index, parameter in program.scopes[id].parameters {
    for change, _ in summary.changes.to_argument(index, parameter.kind) {
      mark = match change.certainty {
        :known => if change.place.is_deep { "..." } else { "" }
        :if_called | :if_container | :if_instance => "?"
        :unknown_code | :untraced => "!"
      }

      parts.push_unique(change.place.spelling(parameter.name).replace("\"", "'") + mark)
    }
  }

  parts.sorted().join(" ")
}

// The same, for a function f(a, b) with this body.
pub fn changed_by(body: Str) -> Text {
  changed_by_f("import copy\ndef f(a, b):\n  " + body.replace("\n", "\n  "))
}
