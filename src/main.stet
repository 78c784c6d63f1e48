import cli
import io
import system
import ./analysis
import ./program { Program }
import ./report
import ./syntax

// The user's code is only read.
claim never uses files except [files.read]
claim never uses programs

type Paths = List<cli.File> where it.size > 0

// Works out which Python functions change the lists and records that are passed to them, and how
// deep a copy would protect the caller. Exits with 1 if an altered input is used again, and with 2
// if a file can't be read.
data Options {
  paths: Paths,  // Python files, or folders to search for them
}

Options is cli.Cli { paths as "PATH" }

data Source { name: Text, path: Path }

// Hidden folders and installed packages aren't the user's own code.
fn is_searched(folder: Str) -> Bool {
  folder.split('/').all(name => not name.starts_with(".") and name != "site-packages")
}

fn find_sources(given: cli.File) -> List<Source> {
  if io.stat(given.path())?.kind != :folder {
    return [Source { name: given.text().trim_prefix("./"), path: given.path() }]
  }

  folder = given.text().trim_suffix("/")
  io.walk(given.path(), is_searched)
    .filter(entry => entry.name.ends_with(".py") and entry.stat.kind != :folder)
    .map(entry => Source { name: "{folder}/{entry.name}".trim_prefix("./"), path: entry.path })
}

// Returns whether every file was read. Calls into one that wasn't count as unknown code.
fn load(edit loaded: Program, paths: [cli.File]) -> Bool {
  var problems = List<Text>(), seen = Set<Text>()
  for given in paths {
    sources = find_sources(given) catch e {
      problems.push("{e.unquoted()}")
      continue
    }

    if sources.is_empty() { problems.push("{given.text()}: no Python files") }
    for source in sources {
      if not seen.add(source.name) { continue }
      loaded.add_file(source.name, io.read(source.path)) catch e {
        problems.push(match e {
          io.Error(failure) => "{failure.unquoted()}"
          syntax.InvalidPython(invalid) => "{source.name}:{invalid.line}: {invalid.message}"
        })
      }
    }
  }

  for problem in problems { io.print_error("who-changed: {problem}") }
  problems.is_empty()
}

fn main() -> u8 {
  options = cli.read<Options>("who-changed") catch e { return cli.report(e) }
  var loaded = Program()
  is_complete = load(edit loaded, options.paths)
  if loaded.files.is_empty() { return 2 }

  found = analysis.analyze(loaded)
  io.write_stdout(report.write(loaded, found)) catch e {
    return io.report(2, "who-changed: output was lost: {e}")
  }

  if not is_complete { 2 } else if found.findings.is_empty() { 0 } else { 1 }
}
