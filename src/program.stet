// The files that are analyzed together, and what each name in them refers to.
import ./library
import ./names
import ./places { Place, Variable }
import ./syntax { Comment, Expr, Hint, Import, Location, Parser, Scope, ScopeId, Statement }
import ./values { Value }

// `name` is how the user spells it, and `location` is where it really is.
pub data File {
  name: Text,
  location: Text,
  folder: List<Text>,
  lines: List<Text>,
  comments: List<Comment>,
  top: ScopeId,
}

// One way in which the code gives a name a value or a type. The scope is where that's written.
pub type Binding = assigned(ScopeId, Expr) | annotated(ScopeId, List<Hint>) | other

pub data Namespace {
  file: Size,
  bindings: Map<Text, List<Binding>> = Map(),
  star_imports: List<Import> = [],
}

pub type Program {
  pub readonly files: List<File> = [],
  pub readonly scopes: List<Scope> = [],
  pub readonly namespaces: List<Namespace> = [],  // one for each scope
  // by path, which for an __init__.py is its folder's
  pub readonly modules: Map<Text, ScopeId> = Map(),
  pub readonly lazy_sites: Set<Size> = Set(),  // where generators and views of dicts are made
  folders: Set<Text> = Set(),
  keepers: Map<Text, ScopeId> = Map(),  // the function that each default or cache belongs to
  next_id: Size = 0,
}

pub fn Program.new() -> Program { Program {} }

pub spec fn Program.has_file(self, location: Str) -> Bool {
  any file in @files { file.location == location }
}

pub fn Program.add_file(edit self, name: Str, source: [u8], found_at: Str? = none) {
  claim if succeeds { @has_file(found_at else name) }
  claim every other: Text {
    if (old self).has_file(other) { @has_file(other) }
  }

  location = found_at else name
  top = @scopes.size
  module = Parser.parse(source, top, @next_id)
  var folder: List<Text> =
    location.split('/').filter(piece => piece != "" and piece != ".").map(piece => copy piece)
  stem = copy (folder.pop() else "").trim_suffix(".py")
  @modules[if stem == "__init__" { folder.join("/") } else { below(folder.join("/"), stem) }] = top
  for size in 0..=folder.size { @folders.put(folder[..size].join("/")) }

  for _ in module.scopes { @namespaces.push(Namespace { file: @files.size }) }
  @files.push(File { name, location, folder, lines: module.lines, comments: module.comments, top })
  @scopes.extend(module.scopes)
  @lazy_sites.extend(module.lazy_sites)
  @next_id = module.next_id
  for offset, scope in module.scopes {
    id = top + offset
    @bind(id, names.raised, :other)
    for parameter in scope.parameters {
      @bind(id, parameter.name, :other)
      if parameter.fallback is some(default) { @keepers[default] = id }
    }

    if scope.kind is :generator | :class_body { @bind_cache(id, :other) }
    syntax.each_statement(scope.body, statement => @note_bindings(id, statement))
    parent = scope.parent else continue
    syntax.search_all(
      scope.decorators + scope.bases,
      statement => @note_bindings(parent, statement),
    )
  }
}

fn below(folder: Str, name: Str) -> Text {
  if folder == "" or name == "" { folder + name } else { "{folder}/{name}" }
}

fn Program.note_bindings(edit self, scope: ScopeId, statement: Statement) {
  match statement {
    :assign(targets, value) => for target in targets {
      @bind_target(scope, target, :assigned(scope, value))
    }
    :annotate(target, hints) => @bind_target(scope, target, :annotated(scope, hints))
    :update(target, _, _) | :delete(target) => @bind_target(scope, target, :other)
    :repeat(repeated) => if repeated.header is :each_item(target, _) {
      @bind_target(scope, target, :other)
    }
    :import_all(source) => @namespaces[scope].star_imports.push(source)
    :leave(:returns, value) if @scopes[scope].kind == :function =>
      @bind_cache(scope, :assigned(scope, value))
    :evaluate(_) | :branch(_) | :attempt(_) | :leave(_, _) => {}
  }
}

fn Program.bind_target(edit self, scope: ScopeId, target: Expr, take binding: Binding) {
  match target.form {
    :variable(name) => @bind(scope, name, binding)
    :list(items) | :tuple(items) => for item in items { @bind_target(scope, item, :other) }
    :starred(inner) => @bind_target(scope, inner, :other)
    else => {}
  }
}

fn Program.bind(edit self, scope: ScopeId, name: Str, take binding: Binding) {
  is_shared = @scopes[scope].global_names.has(name) or @scopes[scope].nonlocal_names.has(name)
  owner = if is_shared { @variable(scope, name).scope } else { scope }
  @namespaces[owner].bindings.get_or_insert(name, []).push(binding)
}

// Until all the files are read, there's no telling which decorators are caches.
fn Program.bind_cache(edit self, function: ScopeId, take binding: Binding) {
  if @scopes[function].decorators.is_empty() { return }
  cache = @cache_variable(function)
  @keepers[cache.name] = function
  @bind(cache.scope, cache.name, binding)
}

fn Program.cache_variable(self, function: ScopeId) -> Variable {
  enclosing = @scopes[function].parent else panic("a function is inside a module")
  Variable { scope: @owner(enclosing), name: names.cache(@scopes[function].site) }
}

// The function or the top level whose code runs this scope, which is itself unless it's a class.
pub fn Program.owner(self, scope: ScopeId) -> ScopeId {
  if not @is_class(scope) { return scope }
  @owner(@scopes[scope].parent else panic("a class is inside a module"))
}

// Returns the function whose results the variable keeps, if it's a cache.
pub fn Program.cached_in(self, variable: Variable) -> ScopeId? {
  function = try @keepers.get(variable.name)
  if @cache_variable(function) == variable { function } else { none }
}

// Returns a name such as "STOCK", "Depot.stock" or "load_stock()". A default has its parameter's.
pub fn Program.spelling(self, variable: Variable) -> Text {
  if names.source_of(variable.name) is some(source) { return source }
  if @cached_in(variable) is some(function) { return "{@full_name(function)}()" }
  if @keepers.get(variable.name) is some(function)
      and @scopes[function].parameters.first_where(each => each.fallback == variable.name)
        is some(parameter) {
    return parameter.name
  }

  if @is_class(variable.scope) {
    "{@full_name(variable.scope)}.{variable.name}"
  } else {
    variable.name
  }
}

// The hidden variable in which a cached function keeps its results, in the code that defines it.
pub fn Program.cache_of(self, function: ScopeId) -> Variable? {
  is_cached = library.caching_decorators.any(name => @has_decorator(function, name))
  if is_cached { @cache_variable(function) } else { none }
}

pub fn Program.default_expression(self, default: Variable) -> read Expr {
  [.., :assigned(_, written)] =
    @namespaces[default.scope].bindings[default.name] else panic("a default is assigned")
  written
}

pub fn Program.file_of(self, scope: ScopeId) -> read File { @files[@namespaces[scope].file] }

pub fn Program.location(self, scope: ScopeId, line: Size) -> Location {
  Location { file: @namespaces[scope].file, line }
}

// Returns a name such as "Depot.withdraw".
pub fn Program.full_name(self, id: ScopeId) -> Text {
  scope = @scopes[id]
  if scope.parent is some(parent) and @scopes[parent].kind != :top_level {
    "{@full_name(parent)}.{scope.name}"
  } else {
    scope.name
  }
}

// Finds the variable that a name means in a scope, by Python's rules.
pub fn Program.variable(self, scope: ScopeId, name: Str) -> Variable {
  var owner = scope
  while @scopes[owner].parent is some(parent) and not @scopes[owner].global_names.has(name) {
    is_visible = owner == scope or @scopes[owner].kind != :class_body
    if is_visible and @namespaces[owner].bindings.has(name) {
      return Variable { scope: owner, name }
    }

    owner = parent
  }

  Variable { scope: @file_of(scope).top, name }
}

pub fn Program.is_bound(self, variable: Variable) -> Bool {
  @namespaces[variable.scope].bindings.has(variable.name)
}

pub fn Program.is_imported_by_name(self, variable: Variable) -> Bool {
  @namespaces[variable.scope].bindings.get(variable.name) is some(bindings)
    and bindings.all(
      each => each is :assigned(_, Expr { form: :imported(source), .. })
        and source.member is not none
    )
}

// What a variable may hold, as far as code in another scope can tell.
pub fn Program.outer_value(self, variable: Variable) -> Value {
  if names.kind(variable.name) is :held | :wrapped {
    return Value.at(Place { root: :outer(variable) })
  }

  var seen = Set<Variable>()
  value = @look_up(variable, edit seen)
  if value.is_empty() { Value.of(:external(variable.name)) } else { value }
}

// `seen` ends the search where modules import each other.
fn Program.look_up(self, variable: Variable, edit seen: Set<Variable>) -> Value {
  var value = Value()
  if not seen.add(variable) { return value }
  namespace = @namespaces[variable.scope]
  if namespace.bindings.get(variable.name) is some(bindings) {
    for binding in bindings {
      match binding {
        :assigned(_, Expr { form: :definition(id), .. }) => value.add(:definition(id))
        :assigned(scope, Expr { form: :imported(source), .. }) =>
          value.include(@follow(scope, source, edit seen))
        :assigned(scope, written)
          if @is_class(scope) and @function_in(scope, written) is some(id) =>
            value.add(:definition(id))
        else => value.add(:stored(Place { root: :outer(variable) }))
      }
    }
  }

  for source in namespace.star_imports {
    path = @find_module(variable.scope, source) else {
      name = "{source.path.join(".")}.{variable.name}"
      if library.result_kind(name) == :constant or library.is_plain_decorator(name) {
        value.add(:external(name))
      }

      continue
    }

    value.include(@look_in(path, variable.name, edit seen))
  }

  value
}

// The function that a class is given as a method, by a lambda or as in `reset = clear`.
fn Program.function_in(self, class: ScopeId, written: Expr) -> ScopeId? {
  variable = match written.form {
    :block(_, Expr { form: :definition(id), .. }) => return id
    :variable(name) => @variable(class, name)
    :attribute(Expr { form: :variable(owner), .. }, name) => Variable {
      scope: try @defined_as(@variable(class, owner)),
      name,
    }
    else => return none
  }

  id = try @defined_as(variable)
  if @is_class(id) { none } else { id }
}

// The function or the class, if that's all that the variable is given.
fn Program.defined_as(self, variable: Variable) -> ScopeId? {
  [:assigned(_, Expr { form: :definition(id), .. })] =
    (try @namespaces[variable.scope].bindings.get(variable.name)) else return none
  id
}

pub fn Program.imported(self, scope: ScopeId, source: Import) -> Value {
  var seen = Set<Variable>()
  @follow(scope, source, edit seen)
}

fn Program.follow(self, scope: ScopeId, source: Import, edit seen: Set<Variable>) -> Value {
  if @find_module(scope, source) is some(path) {
    name = source.member else return Value.of(:module(path))
    value = @look_in(path, name, edit seen)
    if not value.is_empty() { return value }
  }

  module = ".".repeat(source.level) + source.path.join(".")
  Value.of(:external(if source.member is some(name) { "{module}.{name}" } else { module }))
}

pub fn Program.module_variable(self, path: Str, name: Str) -> Variable? {
  Variable { scope: try @modules.get(path), name }
}

pub fn Program.module_member(self, path: Str, name: Str) -> Value {
  var seen = Set<Variable>()
  value = @look_in(path, name, edit seen)
  if value.is_empty() { Value.of(:external("{path}.{name}")) } else { value }
}

fn Program.look_in(self, path: Str, name: Str, edit seen: Set<Variable>) -> Value {
  var value = if @module_variable(path, name) is some(variable) {
    @look_up(variable, edit seen)
  } else {
    Value()
  }

  if @has_module(below(path, name)) { value.add(:module(below(path, name))) }
  value
}

fn Program.has_module(self, path: Str) -> Bool { @modules.has(path) or @folders.has(path) }

// We don't know Python's search path, so an absolute import is looked for in the likeliest places
// first. A package is on the path only for a script that's run from inside it.
fn Program.find_module(self, scope: ScopeId, source: Import) -> Text? {
  file = @file_of(scope)
  wanted = source.path.join("/")
  if source.level > 0 {
    path = below(file.folder[..try Size.of(file.folder.size + 1 - source.level)].join("/"), wanted)
    return if @has_module(path) { path } else { none }
  }

  // A plain folder hides no standard module, and one that holds this file may just share a name.
  var enclosing: Text? = none
  for size in reverse 0..file.folder.size + 1 {
    base = file.folder[..size].join("/")
    path = below(base, wanted)
    if @modules.has(base) { continue }
    if @modules.has(path) { return path }
    if source.is_standard or not @folders.has(path) { continue }
    if not file.folder[size..].starts_with(source.path) { return path }
    enclosing = enclosing else path
  }

  if source.is_standard { return none }
  if @only_place(wanted, path => @modules.has(path)) is some(path) { return path }
  beside = below(file.folder.join("/"), wanted)
  if @has_module(beside) and @modules.get(beside) != file.top { return beside }
  enclosing else @only_place(wanted, path => @folders.has(path))
}

// Looks in every folder but the packages.
fn Program.only_place(self, wanted: Str, exists: fn(Str) -> Bool) -> Text? {
  bases = @folders.filter(base => not @modules.has(base) and exists(below(base, wanted)))
  if bases.size == 1 { below(bases.key_at(0), wanted) } else { none }
}

// What a dotted name means, such as a decorator or a type, without following any statements.
pub fn Program.meaning(self, scope: ScopeId, name: Expr) -> Value {
  match name.form {
    :variable(plain) => @outer_value(@variable(scope, plain))
    :attribute(owner, member) => values.union_of(
      @meaning(scope, owner).objects.keys(),
      object => match object {
        :module(path) => @module_member(path, member)
        :external(prefix) => Value.of(:external("{prefix}.{member}"))
        :definition(id) if @scopes[id].kind == :class_body =>
          @outer_value(Variable { scope: id, name: member })
        :definition(_) if member == "setter" or member == "deleter" =>
          Value.of(:external("property"))
        else => Value()
      },
    )
    else => Value()
  }
}

// Returns its dotted name, if it's from outside the program.
pub fn Program.decorator_name(self, decorated: ScopeId, decorator: Expr) -> Text? {
  name = if decorator.form is :call(call) { call.callee } else { decorator }
  if @meaning(try @scopes[decorated].parent, name).objects.keys() is [:external(found)] {
    found
  } else {
    none
  }
}

pub fn Program.is_plain_decorator(self, decorated: ScopeId, decorator: Expr) -> Bool {
  @decorator_name(decorated, decorator) is some(name) and library.is_plain_decorator(name)
}

pub fn Program.unknown_decorator(self, id: ScopeId) -> read Expr? {
  @scopes[id].decorators.first_where(each => not @is_plain_decorator(id, each))
}

pub fn Program.is_class(self, id: ScopeId) -> Bool { @scopes[id].kind == :class_body }

pub fn Program.is_top_level(self, id: ScopeId) -> Bool { @scopes[id].kind == :top_level }

pub fn Program.has_inner_scope(self, id: ScopeId) -> Bool { @scopes.get(id + 1)?.parent == id }

pub fn Program.class_of(self, method: ScopeId) -> ScopeId? {
  parent = try @scopes[method].parent
  if @is_class(parent) { parent } else { none }
}

pub fn Program.has_decorator(self, id: ScopeId, name: Str) -> Bool {
  @scopes[id].decorators.any(each => @decorator_name(id, each) is some(found) and found == name)
}

// How a function acts when it's found in a class.
pub type Role = method | static_method | class_method | property

pub fn Program.role(self, function: ScopeId) -> Role {
  if @has_decorator(function, "staticmethod") { return :static_method }
  if @has_decorator(function, "classmethod") { return :class_method }
  if @has_decorator(function, "property") or @has_decorator(function, "functools.cached_property") {
    :property
  } else {
    :method
  }
}

pub fn Program.is_cached_property(self, function: ScopeId) -> Bool {
  @has_decorator(function, "functools.cached_property")
    or (@role(function) == :property and @cache_of(function) is not none)
}

pub fn Program.definitions_in(self, scope: ScopeId) -> List<ScopeId> {
  var found = List<ScopeId>()
  for _, bindings in @namespaces[scope].bindings {
    for binding in bindings {
      if binding is :assigned(_, Expr { form: :definition(id), .. }) { found.push(id) }
    }
  }

  found
}

pub fn Program.is_inside(self, id: ScopeId, outer: ScopeId) -> Bool {
  @scopes[id].parent is some(parent) and (parent == outer or @is_inside(parent, outer))
}

// Whether it's a method, or is defined inside one.
pub fn Program.is_in_class(self, id: ScopeId) -> Bool {
  @scopes[id].parent is some(parent) and (@is_class(parent) or @is_in_class(parent))
}

// Whether there's a function around it, whose variables it could capture.
pub fn Program.is_nested(self, id: ScopeId) -> Bool {
  parent = @scopes[id].parent else return false
  @scopes[parent].kind is :function | :generator or @is_nested(parent)
}
