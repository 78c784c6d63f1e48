// What Python's own functions and methods do. Anything that isn't listed here is unknown code.
import ./syntax { Passing }
import ./heap { Filling, Kind }

// "It" is the first argument, or the object whose method is called.
pub type Behavior =
  | inspects       // looks only at its outer container
  | reads          // reads every argument, and returns a number or a string
  | lists_scalars  // the same, but returns a new list of them
  | loads          // returns new nested data
  | opens          // returns a file, or a writer to one
  | passes         // returns its last argument
  | raises         // makes an exception, which holds the arguments
  | collects       // returns a new list of the arguments' items
  | freezes        // collects them in a result that can't be changed
  | filters        // collects them, after calling its first argument on each
  | repeats        // returns a list that has it many times
  | maps           // returns a list of what its first argument returns
  | flattens       // returns a list of its items' items
  | iterates       // collects its items, or given two arguments, what the first returns
  | names_type
  | sees_variables  // can get at any of the caller's variables, as `eval` can
  | sums
  | picks      // returns one of its items, or one of the arguments
  | takes_one  // returns one of its items, or else its second argument
  | zips
  | crosses  // the same, but puts each item in several tuples
  | enumerates
  | combines  // returns a list of tuples of its items
  | makes_dict
  | makes_default_dict
  | makes_dict_of_keys
  | makes_record
  | copies
  | replaces  // the same, for a record that's given some new fields
  | copies_deeply
  | gets_attribute
  | sets_attribute
  | gets
  | lists_keys
  | lists_values
  | lists_entries
  | appends  // adds its last argument
  | inserts  // the same, but moves other items
  | extends
  | updates
  | sets_default
  | reorders  // moves items
  | removes   // the same, and takes some out
  | pops
  | pops_entry

const functions = by_name([
  (:inspects, "len bool id isinstance issubclass callable hasattr"),
  (:reads, "print input str repr ascii format int float complex bytes abs round pow divmod hash"),
  (:reads, "ord chr bin hex oct any all exit sys.exit json.dump json.dumps"),
  (:reads, "pprint.pprint pprint.pformat sys.stdout.write sys.stderr.write warnings.warn"),
  (:reads, "logging.debug logging.info logging.warning logging.error logging.exception"),
  (:reads, "random.random random.randint random.randrange random.uniform random.gauss random.seed"),
  (:reads, "statistics.mean statistics.fmean statistics.median statistics.stdev"),
  (:reads, "bisect.bisect bisect.bisect_left bisect.bisect_right"),
  (:lists_scalars, "range bytearray"),
  (:loads, "json.load json.loads tomllib.load tomllib.loads csv.reader csv.DictReader"),
  (:loads, "dataclasses.asdict dataclasses.astuple"),
  (:opens, "open csv.writer csv.DictWriter logging.getLogger"),
  (:passes, "typing.cast"),
  (:raises, "Exception ValueError TypeError KeyError IndexError LookupError RuntimeError OSError"),
  (
    :raises,
    "AssertionError AttributeError NotImplementedError FileNotFoundError StopIteration SystemExit",
  ),
  (:collects, "list set sorted reversed collections.deque random.sample random.choices"),
  (:collects, "itertools.chain itertools.islice itertools.cycle heapq.nsmallest heapq.nlargest"),
  (:repeats, "itertools.repeat"),
  (:iterates, "iter"),
  (:freezes, "tuple frozenset"),
  (:filters, "filter itertools.filterfalse itertools.takewhile itertools.dropwhile"),
  (:names_type, "type"),
  (:sees_variables, "eval exec locals globals vars"),
  (:maps, "map"),
  (:flattens, "itertools.chain.from_iterable"),
  (:sums, "sum"),
  (:picks, "min max"),
  (:takes_one, "next random.choice"),
  (:zips, "zip itertools.zip_longest"),
  (:crosses, "itertools.product"),
  (:enumerates, "enumerate"),
  (:combines, "itertools.combinations itertools.permutations itertools.pairwise"),
  (:makes_dict, "dict collections.OrderedDict collections.Counter"),
  (:makes_default_dict, "collections.defaultdict"),
  (:makes_dict_of_keys, "dict.fromkeys"),
  (:makes_record, "object types.SimpleNamespace"),
  (:copies, "copy.copy"),
  (:replaces, "dataclasses.replace"),
  (:copies_deeply, "copy.deepcopy"),
  (:gets_attribute, "getattr"),
  (:sets_attribute, "setattr delattr object.__setattr__"),
  (:inserts, "heapq.heappush bisect.insort bisect.insort_left bisect.insort_right"),
  (:reorders, "random.shuffle heapq.heapify"),
  (:pops, "heapq.heappop"),
])

// The methods of lists, sets, dicts and tuples, by their number of positional arguments. A call
// with any other number is to some other type's method, such as a database's `insert(row)`.
pub table container_method(name: Str, count: Int) -> Behavior? {
  "count" or "index" or "issubset" or "issuperset" or "isdisjoint" | 1 => :reads
  "union" or "intersection" or "difference" | _                        => :collects
  "copy"                                    | 0                        => :copies
  "_replace"                                | 0                        => :replaces
  "get"                                     | 1..=2                    => :gets
  "keys"                                    | 0                        => :lists_keys
  "values"                                  | 0                        => :lists_values
  "items"                                   | 0                        => :lists_entries
  "most_common"                             | 0..=1                    => :lists_entries
  "append" or "add"                         | 1                        => :appends
  "appendleft"                              | 1                        => :inserts
  "insert"                                  | 2                        => :inserts
  "extend"                                  | 1                        => :extends
  "update" or "subtract"                    | 0..=1                    => :updates
  "setdefault"                              | 1..=2                    => :sets_default
  "sort" or "reverse"                       | 0                        => :reorders
  "rotate" or "move_to_end"                 | 1                        => :reorders
  "clear"                                   | 0                        => :removes
  "remove" or "discard"                     | 1                        => :removes
  "difference_update" or "intersection_update" | 1                     => :removes
  "pop" or "popleft"                        | 0..=2                    => :pops
  "popitem"                                 | 0                        => :pops_entry
  _                                         | _                        => none
}

pub fn is_container_method(name: Str) -> Bool {
  [0, 1, 2].any(count => container_method(name, count) is not none)
}

// The methods of a container that take data in, whose names outside classes often have too.
pub fn takes_in(method: Str) -> Bool {
  method is "add" | "append" | "extend" | "update" | "setdefault"
}

// How one of a pool's maps passes each item to its function.
pub fn pool_map(method: Str) -> Passing? {
  match method {
    "map" | "imap" | "imap_unordered" | "map_async" => :positional
    "starmap" | "starmap_async" => :star
    else => none
  }
}

const text_methods = by_name([
  (:reads, "join format lower upper title capitalize casefold replace zfill encode decode"),
  (:reads, "strip lstrip rstrip ljust rjust center startswith endswith removeprefix removesuffix"),
  (:reads, "find rfind isdigit isalpha isalnum isspace islower isupper"),
  (:lists_scalars, "split rsplit splitlines partition rpartition"),
])

// These names are too common to trust on anything but what `:opens` returns.
const file_methods = by_name([
  (
    :reads,
    "read readline write writelines writerow writerows writeheader flush close seek __exit__",
  ),
  (:reads, "debug info warning error exception critical"),
  (:lists_scalars, "readlines"),
  (:passes, "__enter__"),
])

const plain_keywords = [
  "key", "reverse", "strict", "sep", "end", "file", "flush", "indent", "sort_keys", "ensure_ascii",
  "encoding", "newline", "mode", "delimiter", "fieldnames", "k", "weights", "maxlen", "maxsplit",
  "ndigits",
]

fn by_name(groups: [(Behavior, Str)]) -> Map<Text, Behavior> {
  var behaviors = Map<Text, Behavior>()
  for (behavior, names) in groups {
    for name in names.words() { behaviors[name] = behavior }
  }

  behaviors
}

// All the functions in these only read their arguments.
const scalar_modules = ["math", "os.path", "time"]

// Whether the dotted name is a known function, or leads to one.
pub fn is_known_prefix(name: Str) -> Bool {
  function(name) is not none or scalar_modules.has(name) or name is "sys.stdout" | "sys.stderr"
}

pub fn function(name: Str) -> Behavior? {
  if name.cut_last('.') is (module, some(_)) and scalar_modules.has(module) { return :reads }
  functions.get(name)
}

pub fn text_method(name: Str) -> Behavior? { text_methods.get(name) }

pub fn file_method(name: Str) -> Behavior? { file_methods.get(name) }

// For the functions that collect items, and make no copy by that. The plain ones only iterate.
pub fn filling_of(name: Str) -> Filling? {
  match name {
    "sorted" | "heapq.nsmallest" | "heapq.nlargest" | "random.sample" | "random.choices"
      | "itertools.islice" => :selected
    "iter" | "reversed" | "itertools.chain" | "itertools.cycle" => :plain
    else => none
  }
}

// Any other keyword could pass a hook or a filler, as `default=` does to json.dumps.
pub fn Behavior.understands(self, keyword: Str) -> Bool {
  match self {
    :makes_dict | :makes_record | :copies | :replaces | :updates => true
    :picks if keyword == "default" => true
    :repeats if keyword == "times" => true
    :enumerates if keyword == "start" => true
    else => plain_keywords.has(keyword)
  }
}

// These decorators pass arguments on untouched.
const plain_decorators = [
  "staticmethod", "classmethod", "property", "abc.abstractmethod", "dataclasses.dataclass",
  "functools.wraps", "functools.cached_property",
  "functools.total_ordering", "typing.overload", "typing.final", "typing.override",
]

// So do these, but they return the same object again.
pub const caching_decorators = ["functools.cache", "functools.lru_cache"]

pub fn is_plain_decorator(name: Str) -> Bool {
  plain_decorators.has(name) or caching_decorators.has(name)
}

// Whether what it returns, as a class's variable, runs a function on each of the class's objects.
pub fn makes_descriptor(name: Str) -> Bool {
  name is "property" | "functools.cached_property" | "functools.partialmethod"
}

// The standard numbers, dates, times, durations and paths, apart from Python's builtin ones.
const constant_types = [
  "decimal.Decimal", "fractions.Fraction", "numbers.Number", "numbers.Complex", "numbers.Real",
  "numbers.Rational", "numbers.Integral", "enum.IntEnum", "enum.IntFlag", "enum.Flag",
  "enum.StrEnum", "datetime.date", "datetime.time", "datetime.datetime", "datetime.timedelta",
  "datetime.timezone", "time.struct_time", "os.PathLike", "pathlib.Path", "pathlib.PosixPath",
  "pathlib.WindowsPath", "pathlib.PurePath", "pathlib.PurePosixPath", "pathlib.PureWindowsPath",
]

// Their class methods that make one.
const constant_makers = [
  "today", "now", "utcnow", "combine", "strptime", "fromisoformat", "fromordinal", "fromtimestamp",
  "cwd", "home",
]

// What a call returns, if the function is unknown code.
pub fn result_kind(name: Str) -> Kind {
  is_maker = name.cut_last('.') is (owner, some(method))
    and constant_types.has(owner)
    and constant_makers.has(method)
  if is_maker or constant_types.has(name) { :constant } else { :foreign }
}

// What an annotation that names this type says about a value.
pub fn type_kind(name: Str) -> Kind {
  match name {
    "int" | "float" | "complex" | "bool" | "str" | "bytes" | "decimal.Decimal"
      | "fractions.Fraction" => :scalar
    "list" | "set" | "typing.List" | "typing.Set" | "collections.deque" => :list
    "tuple" | "frozenset" | "typing.Tuple" => :tuple
    "dict" | "typing.Dict" | "collections.defaultdict" | "collections.OrderedDict" => :dict
    _ if constant_types.has(name) => :constant
    _ if name == "object" or name.starts_with("typing.") or name.starts_with("collections.") =>
      :unknown
    else => :foreign
  }
}

// Whether a class that inherits from this one gets no methods that could change data.
pub fn is_plain_base(name: Str) -> Bool {
  name is "object" | "abc.ABC" | "enum.Enum" | "typing.Generic" | "typing.Protocol"
      | "typing.NamedTuple"
    or function(name) == :raises
}

// Whether it returns what the object holds, or a shallow copy, and changes nothing.
pub fn Behavior.hands_out(self) -> Bool {
  self is :gets | :lists_values | :lists_entries | :copies | :replaces
}

// Whether a call counts as using all that's inside its arguments. The rest only pass it along.
pub fn Behavior.reads_contents(self) -> Bool {
  self is :reads | :lists_scalars | :loads | :raises | :sums | :picks | :collects | :iterates
    | :freezes | :filters | :flattens | :makes_dict | :copies | :replaces | :copies_deeply
    | :updates | :extends
}

// Whether it loops over the positional argument at this position, of `count`.
pub fn Behavior.takes_items_of(self, position: Int, count: Int) -> Bool {
  match self {
    :collects | :iterates | :freezes | :zips | :crosses => true
    :filters | :maps | :extends | :updates => position > 0
    :picks => count == 1
    :flattens | :sums | :takes_one | :enumerates | :combines | :makes_dict | :makes_dict_of_keys =>
      position == 0
    else => false
  }
}
