import cli
import io
import system
import ./analysis
import ./folders
import ./marks { Marks }
import ./program { Program }
import ./report { Reading }
import ./syntax { Location }

// The user's code is only read.
claim never uses files except [files.read]
claim never uses programs

type Paths = List<cli.File> where it.size > 0

// Works out which Python functions change the lists and records that are passed to them, and how
// deep a copy would protect the caller. Exits with 1 if an altered input is used again, with 2 if
// a file can't be read, and with 3 if it found nothing but stopped early.
data Options {
  paths: Paths,    // Python files, or folders to search for them
  no_marks: Bool,  // ignore the `# who-changed:` comments that accept reports
  suggest: Bool,   // spell out the copy to paste in place of each reported input
}

Options is cli.Cli {
  paths as "PATH", no_marks as "--no-marks", suggest as "--suggest"
}

data Source { name: Text, location: Text, path: Path }

// Imports go by where a file is, and not by where the command was run. But a link that renames it
// gives the name that it's imported by, and a pipe is nowhere.
fn locate(given: cli.File) -> Text {
  written = given.text().trim_suffix("/")
  real = io.real_path(given.path()) catch _ { return written }
  name = written.split('/').last() else ""
  if name is "" | "." | ".." or real.ends_with("/{name}") { real } else { written }
}

fn find_sources(given: cli.File) -> List<Source> {
  location = locate(given)
  if io.stat(given.path())?.kind != :folder {
    return [Source { name: given.text().trim_prefix("./"), location, path: given.path() }]
  }

  io.walk(given.path(), folders.is_searched)
    .filter(entry => entry.name.ends_with(".py"))
    .filter(entry => entry.stat.kind != :folder and folders.linked_by(entry) is none)
    .map(entry => Source {
      name: folders.spelling(given, entry),
      location: "{location}/{entry.name}",
      path: entry.path,
    })
}

// Returns whether every file was read. Calls into one that wasn't count as unknown code.
fn load(edit loaded: Program, paths: [cli.File]) -> Bool {
  // Whatever goes wrong is said on standard error, and otherwise no file is left out.
  claim result
    == not (find_sources failed _
      or io.read failed _
      or Program.add_file failed _
      or any find_sources(_) returned sources { sources.is_empty() })
  claim result == not (io.print_error called)
  claim if result {
    find_sources.calls.size == paths.size and every find_sources(_) returned sources {
      every source in sources { loaded.has_file(source.location) }
    }
  }

  claim if result and not paths.is_empty() { not loaded.files.is_empty() }

  var problems = List<Text>(), seen = Set<Text>()
  for given in paths {
    invariant if problems.is_empty() {
      every location in seen { loaded.has_file(location) }
    }

    sources = find_sources(given) catch e {
      problems.push("{e.unquoted()}")
      continue
    }

    if sources.is_empty() { problems.push("{given.text()}: no Python files") }
    for source in sources {
      if not seen.add(source.location) { continue }
      loaded.add_file(source.name, io.read(source.path), source.location) catch e {
        problems.push(match e {
          io.Error(failure) => "{failure.unquoted()}"
          syntax.InvalidPython(invalid) => "{source.name}:{invalid.line}: {invalid.message}"
        })
      }
    }
  }

  for problem in problems { io.print_error("who-changed: {problem}") }
  problems.is_empty()
}

// Returns whether any linked folder was passed over.
fn name_links(paths: [cli.File]) -> Bool {
  claim any folders.passed_over(_) returned links {
    result == not links.is_empty() and io.print_error.calls.size == links.size
  }

  links = folders.passed_over(paths)
  for link in links {
    io.print_error("who-changed: {link}: linked folder, not searched")
  }

  not links.is_empty()
}

fn name_marks(loaded: Program, lines: [Location], problem: Str) {
  for at in lines {
    io.print_error("who-changed: {report.position(loaded, at)}: {problem}")
  }
}

// Prints the report, and returns the exit code.
fn check(paths: Paths, obeys_marks: Bool, suggests: Bool) -> u8 {
  // Unless it's 2, every file was read and the whole report was printed. Then it's 1 just if
  // something was found, and 0 just if nothing was and it didn't stop early.
  claim result <= 3
  claim if result != 2 {
    load returned true and any analysis.analyze(program) returned found {
      (result == 1) == not found.findings.is_empty()
        and (result == 0) == (found.findings.is_empty() and found.gaps.is_empty())
        and io.printed()
          == report.write(
            program,
            found,
            if name_links returned true { :but_links } else { :all },
            suggests,
          ).bytes
    }
  }

  // An unread file is never passed over, and nothing else but lost output gives 2.
  claim (result == 2) == (load returned false or io.write_stdout failed _)

  // Nobody gets the plain all-clear unless every file was read, and no folder was passed over.
  claim if io.printed() is some(out) and out.ends_with("No altered input is used again.\n") {
    load returned true and name_links returned false
  }

  // Nor does a run that stopped early get that, or exit with 0.
  claim every analysis.analyze(_) returned found {
    if not found.gaps.is_empty() {
      result != 0
        and not (io.printed() is some(out) and out.ends_with("No altered input is used again.\n"))
    }
  }

  var loaded = Program()
  is_complete = load(edit loaded, paths)
  has_links = name_links(paths)
  if loaded.files.is_empty() { return 2 }

  reading: Reading = if not is_complete { :failed } else if has_links { :but_links } else { :all }
  marked = if obeys_marks { marks.read_from(loaded) } else { Marks {} }
  name_marks(loaded, marked.ill_formed, "not a well-formed mark")
  found = analysis.analyze(loaded, marks: marked)
  name_marks(loaded, found.idle_marks, "this mark accepts no report")
  io.write_stdout(report.write(loaded, found, reading, suggests)) catch e {
    return io.report(2, "who-changed: output was lost: {e}")
  }

  if not is_complete { return 2 }
  if not found.findings.is_empty() { return 1 }
  if found.gaps.is_empty() { 0 } else { 3 }
}

fn main() -> u8 {
  claim cli.read<Options> failed _ or check returned result

  options = cli.read<Options>("who-changed") catch e { return cli.report(e) }
  check(options.paths, obeys_marks: not options.no_marks, suggests: options.suggest)
}
