// Which folders are searched for the user's code, and which are passed over.
import cli
import io

// Hidden folders and installed packages aren't the user's own code.
pub fn is_searched(folder: Str) -> Bool {
  folder.split('/').all(name => not name.starts_with(".") and name != "site-packages")
}

// Names an entry of a folder as the user would.
pub fn spelling(given: cli.File, entry: io.WalkEntry) -> Text {
  "{given.text().trim_suffix("/")}/{entry.name}".trim_prefix("./")
}

// Returns where the entry really leads, if it's a link to a folder. That may be outside the folders
// that were given, so nothing there is opened.
pub fn linked_by(entry: io.WalkEntry) -> Text? {
  if entry.stat.kind != :link { return none }
  path = entry.path.any_links()

  // A link that can't be followed leads to nothing that Python could import.
  (if io.stat(path)?.kind == :folder { io.real_path(path) } else { none }) catch _ { none }
}

// Names the linked folders in these, apart from those that lead to one that's searched anyway.
pub fn passed_over(paths: [cli.File]) -> List<Text> {
  var tops = List<Text>(), links = Map<Text, (Text, Text)>()  // by where each link really is
  for given in paths {
    // It's a file, or else `load` says what's wrong with it.
    (top, entries) = (io.real_path(given.path()), io.walk(given.path(), is_searched)) catch _ {
      continue
    }

    tops.push(top.trim_suffix("/"))
    for entry in entries.filter(each => is_searched(each.name)) {
      target = linked_by(entry) else continue
      _ = links.get_or_insert("{top}/{entry.name}", (spelling(given, entry), target))
    }
  }

  links.filter_map((_, (name, target)) => {
    is_covered =
      tops.any(top => "{target}/".strip_prefix("{top}/") is some(below) and is_searched(below))
    if is_covered { none } else { name }
  })
}
