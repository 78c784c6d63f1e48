// The analysis keeps some data in *hidden* variables, beside the user's own. Their names begin with
// "<", as no Python name can. Only this module and syntax.py know how they're spelled.

pub type NameKind =
  | written           // It's in the user's code.
  | temporary         // It has a value that the code gives no name, such as a function's result.
  | default_or_cache  // It has a parameter's default, or the results of a function with `@cache`.
  | held              // It has data that a maker holds.
  | wrapped           // It has the result of `cache(f)`, or what a decorator made of a function.

pub fn kind(name: Str) -> NameKind {
  if not name.starts_with("<") { return :written }
  if name.starts_with("<kept ") { return :default_or_cache }
  if name.starts_with("<held ") { return :held }
  if name.starts_with("<wrapped ") { :wrapped } else { :temporary }
}

// What a function returns.
pub const returned = "<returned>"

// What an `except … as` takes its value from.
pub const raised = "<raised>"

// What the calls by a builtin such as `map` return.
pub fn results(site: Size) -> Text { "<results {site}>" }

// This one has only a table, of the functions that callers pass to a parameter.
pub fn parameter_table(index: Size) -> Text { "<parameter {index}>" }

// syntax.py names a default in the same way.
pub fn cache(site: Size) -> Text { "<kept {site}>" }

// In these two, `source` is what a report calls the data.
pub fn held(site: Size, index: Size, source: Str) -> Text { "<held {site}.{index}>{source}" }

pub fn wrapped(site: Size, source: Str) -> Text { "<wrapped {site}>{source}" }

// Returns that source, for a variable that the second stage has made. No scope declares those.
pub fn source_of(name: Str) -> Str? {
  if kind(name) is :held | :wrapped { name.cut('>').1 } else { none }
}
