// The command line, the files that are read, the summaries and the exit code. The folder tests/ has
// a file for each kind of report.
import file_details
import server/scenarios { CommandResult, main_host, run_command }

pub fn with_files(files: [(Str, Str)], scene: fn()) {
  scenarios.run(main, autostart: false, files: files.map(x => (x.0, x.1.bytes)), scene)
}

pub fn expect_report(source: Str, exit_code: u8, stdout: Str, stderr: Str = "") {
  with_files([("plan.py", source)], () => {
    expect run_command("plan.py") == CommandResult { exit_code, stdout, stderr }
  })
}

// Without --suggest, the output has to be the same but for the suggestions.
pub fn expect_suggestions(command: Str, source: Str, exit_code: u8, stdout: Str, stderr: Str = "") {
  plain = stdout.split('\n').filter(line => not line.starts_with("  use copy.")).join("\n")
  with_files([("plan.py", source)], () => {
    expect run_command(command) == CommandResult { exit_code, stdout, stderr }
    expect run_command(command.replace("--suggest", "").trim())
      == CommandResult { exit_code, stdout: plain, stderr }
  })
}

test "each argument is summarized" with scenarios {
  source = """
    def dispatch(stock, convoy, days, *routes, **options):
        days = days + 1
        options.pop("dry_run")
        stock["water"] -= convoy.load
        for route in routes:
            route.stops.pop()
        radio(convoy.crew)
    """
  expected = """
    plan.py:1: def dispatch
      stock: changed; needs a shallow copy (depth 1), or a copy of depth 2, depending on the types
        changes the entry stock["water"] at plan.py:4: stock["water"] -= convoy.load
        changes stock["water"], if that's a list, set or dict, at plan.py:4: stock["water"] -= convoy.load
      convoy: may be changed; needs a deep copy
        passes convoy.crew to unknown code at plan.py:7: radio(convoy.crew)
      days: not changed
      routes[*]: changed; needs a copy of depth 2
        changes routes[*].stops at plan.py:6: route.stops.pop()
      options[*]: not changed

    No altered input is used again.

    """
  with_files([("plan.py", source)], () => {
    expect run_command("plan.py") == CommandResult { stdout: expected }
  })
}

test "a folder's files are read together, and each only once" with scenarios {
  files = [
    ("p/plan.py", "import depots.stock as s\ndef run(x): s.drain(x)"),
    ("p/depots/stock.py", "def drain(y): y.pop()"),
    ("p/.venv/other.py", "not Python!"),
  ]
  with_files(files, () => {
    result = run_command("p p/plan.py")
    expect result.exit_code == 0 and result.stdout.count("def run") == 1
    expect result.stdout.contains("changes x at p/depots/stock.py:1: def drain(y): y.pop()")
  })
}

test "a file that can't be read is reported, and counts as unknown code" with scenarios {
  with_files(
    [
      ("a.py", "from b import g\ndef f(x): g(x)"),
      ("b.py", "\ndef g(x) pass"),
      ("empty/notes.txt", ""),
    ],
    () => {
      result = run_command("a.py b.py")
      expect result.exit_code == 2 and result.stderr == "who-changed: b.py:2: expected ':'\n"
      expect result.stdout.contains("passes x to unknown code")
      expect run_command("c.py")
        == CommandResult { exit_code: 2, stderr: "who-changed: c.py: no such file or folder\n" }
      expect run_command("empty")
        == CommandResult { exit_code: 2, stderr: "who-changed: empty: no Python files\n" }
      expect run_command("").exit_code == 2
    },
  )
}

test "the exit code and the closing line follow the findings and the unread files" with scenarios {
  (paths, is_all_read) =
    each(("a.py a.py", true), ("a.py broken.py", false), ("missing.py a.py", false), (".", false))
  extent = if is_all_read { "" } else { " in the files that were read" }
  (calls, code, closing) = each(
    ("", u8(0), "No altered input is used again{extent}."),
    ("f(x)", 1, "Inputs that are used again: 1 altered, 0 possibly altered."),
    ("f(x); g(x); g(x)", 1, "Inputs that are used again: 1 altered, 2 possibly altered."),
  )
  source = "def f(x): x.pop()\nx = [1]\n{calls}\nprint(x)"
  with_files([("a.py", source), ("broken.py", "def")], () => {
    result = run_command(paths)
    expect result.exit_code == if is_all_read { code } else { 2 }
    expect result.stdout.ends_with("\n\n{closing}\n")
    expect result.stderr.is_empty() == is_all_read
  })
}

test "the all-clear says so if a file wasn't read" with scenarios {
  files = [
    ("plan.py", "def total(stock):\n    return sum(stock.values())\n"),
    ("broken.py", "def drain(stock:\n"),
  ]
  expected = """
    plan.py:1: def total
      stock: not changed

    No altered input is used again in the files that were read.

    """
  with_files(files, () => {
    result = run_command("plan.py broken.py")
    expect result.exit_code == 2 and result.stdout == expected
    expect result.stderr.contains("broken.py")
  })
}

test "a script may import the file beside it, even in a package" with scenarios {
  files = [
    ("app/__init__.py", ""),
    ("app/depots.py", "STOCK = [[1]]\ndef attempt(): list(STOCK)[0].pop()"),
    ("app/main.py", "from depots import attempt\nattempt()\nattempt()"),
  ]
  with_files(files, () => {
    expect run_command("app").stdout.starts_with("app/main.py:2: attempt alters STOCK")
  })
}

test "a linked folder that's passed over is named" with scenarios {
  with_files([("app/plan.py", ""), ("depots/stock.py", "")], () => {
    main_host().edit_disk(disk => {
      with Fs, Disk, FileInfo, FileControl = edit disk {
        file_details.make_symlink("../depots", "app/depots") catch _ { panic("the name is free") }
      }
    })

    expect run_command("app") == CommandResult {
      stdout: "No altered input is used again in the files that were read.\n",
      stderr: "who-changed: app/depots: linked folder, not searched\n",
    }

    expect run_command("app depots")
      == CommandResult { stdout: "No altered input is used again.\n" }
  })
}

test "a folder's hidden folders and other files are passed over, and its globals are shared"
    with scenarios {
  depots = """
    STOCK = \{"north": \{"water": 500}}

    def drain(stock):
        stock["north"]["water"] -= 100
    """
  plan = """
    from depots import STOCK, drain

    drain(STOCK.copy())
    print(STOCK)
    """
  expected = """
    relief/depots.py:3: def drain
      stock: changed; needs a copy of depth 2
        changes the entry stock["north"]["water"] at relief/depots.py:4: stock["north"]["water"] -= 100

    relief/plan.py:3: drain alters STOCK.copy(), which is used again
      changes the entry STOCK.copy()["north"]["water"] at relief/depots.py:4: stock["north"]["water"] -= 100
      used again at relief/plan.py:4: print(STOCK)
      the shallow copy at relief/plan.py:3 protects only the outer container
      needs a copy of depth 2

    Inputs that are used again: 1 altered, 0 possibly altered.

    """
  files = [
    ("relief/depots.py", depots[..]),
    ("relief/plan.py", plan[..]),
    ("relief/.old/plan.py", "def broken(:\n"),
    ("relief/notes.txt", "Not Python.\n"),
  ]
  with_files(files, () => {
    expect run_command("relief") == CommandResult { exit_code: 1, stdout: expected }
  })
}

test "a folder with no Python files is refused" with scenarios {
  with_files([("relief/notes.txt", "Not Python.\n")], () => {
    expect run_command("relief")
      == CommandResult { exit_code: 2, stderr: "who-changed: relief: no Python files\n" }
  })
}

test "a rebound name, a handler and collected arguments are each summarized" with scenarios {
  source = """
    def reset(stock):
        stock = \{}
        stock["water"] = 0

    def refill(stock, spare):
        try:
            depot = stock["north"]
        except KeyError:
            depot = spare
        depot["water"] = 500

    def empty(*depots, **routes):
        for depot in depots:
            depot["water"] = 0
        routes["road"] = []
    """
  expected = """
    plan.py:1: def reset
      stock: not changed
    plan.py:5: def refill
      stock: changed; needs a copy of depth 2
        changes the entry stock["north"]["water"] at plan.py:10: depot["water"] = 500
      spare: changed; needs a shallow copy (depth 1)
        changes the entry spare["water"] at plan.py:10: depot["water"] = 500
    plan.py:12: def empty
      depots[*]: changed; needs a shallow copy (depth 1)
        changes the entry depots[*]["water"] at plan.py:14: depot["water"] = 0
      routes[*]: not changed

    No altered input is used again.

    """
  expect_report(source, 0, expected)
}
