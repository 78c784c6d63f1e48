// The program's classes, and the types that its annotations and constructors imply.
part declared

import ./heap { Kind }
import ./library
import ./names
import ./places { Place, Step, Variable }
import ./program { Binding, Program }
import ./syntax { Expr, Hint, ScopeId }
import ./values { Object }

pub data Class {
  lineage: List<ScopeId>,      // itself and its ancestors, in the order in which they're searched
  outside_bases: List<Text>,   // the ancestors that aren't in the program
  family: List<ScopeId> = [],  // itself and its descendants
  cached_properties: List<ScopeId> = [],
}

pub type Classes {
  pub readonly all: Map<ScopeId, Class> = Map(),
  pub readonly by_member: Map<Text, List<ScopeId>> = Map(),
  pub readonly cached_names: Set<Text> = Set(),  // of all the cached properties
  // of the classes' and the modules' variables with data
  pub readonly data_names: Set<Text> = Set(),
  pub readonly field_names: Set<Text> = Set(),  // of what the classes declare, apart from methods
  fields: Map<Variable, List<Binding>> = Map(),
  declared: Declarations = Declarations {},
}

pub fn Classes.new(program: Program) -> Classes {
  var classes = Classes {}
  for id, scope in program.scopes {
    if scope.kind == :class_body { classes.add(program, id) }
    if program.class_of(id) is some(class) { classes.note_fields(program, class, id) }
  }

  for id in classes.all.keys() {
    for ancestor in copy classes.all[id].lineage { classes.all[ancestor].family.push(id) }
  }

  for field, bindings in classes.fields {
    if not bindings.any(each => each is :assigned(_, Expr { form: :definition(_), .. })) {
      classes.field_names.add(field.name)
    }
  }

  classes.declared = classes.declarations(program)
  for id, scope in program.scopes {
    if scope.kind is not (:class_body | :top_level) { continue }
    for name, _ in program.namespaces[id].bindings {
      if not program.outer_value(Variable { scope: id, name }).places().is_empty() {
        classes.data_names.add(name)
      }
    }
  }

  classes
}

fn Classes.add(edit self, program: Program, id: ScopeId) {
  var class = Class { lineage: [], outside_bases: [] }, seen = Set<ScopeId>()
  class.inherit(program, id, edit seen)
  class.cached_properties = class.lineage
    .flat_map(each => program.definitions_in(each))
    .filter(each => program.is_cached_property(each))
  for getter in class.cached_properties { @cached_names.add(program.scopes[getter].name) }
  @all[id] = class
  for name, bindings in program.namespaces[id].bindings {
    @by_member.get_or_insert(name, []).push(id)
    @fields[Variable { scope: id, name }] = bindings
  }
}

// Puts each class before its bases, and those from left to right.
fn Class.inherit(edit self, program: Program, id: ScopeId, edit seen: Set<ScopeId>) {
  if not seen.add(id) { return }
  scope = program.scopes[id]
  enclosing = scope.parent else panic("a class is inside a module")
  for _, base in reverse scope.bases {
    name = if base.form is :subscript(generic, _) { generic } else { base }
    match program.meaning(enclosing, name).objects.keys() {
      [:definition(ancestor)] if program.is_class(ancestor) =>
        @inherit(program, ancestor, edit seen)
      [:external(outside)] => @outside_bases.push(outside)
      else => @outside_bases.push("<computed>")
    }
  }

  @lineage.insert(0, id)
}

// Notes what a method assigns to `self.x`.
fn Classes.note_fields(edit self, program: Program, class: ScopeId, method: ScopeId) {
  receiver = program.scopes[method].parameters.first() else return
  syntax.each_statement(program.scopes[method].body, statement => {
    (target, binding) = match statement {
      :assign([only], value) => (copy only, Binding.assigned(method, value))
      :annotate(only, hints) => (copy only, Binding.annotated(method, hints))
      else => return
    }

    if target.form is :attribute(owner, name) and owner.form == :variable(receiver.name) {
      @fields.get_or_insert(Variable { scope: class, name }, []).push(binding)
    }
  })
}

// Finds a method or a class attribute. For `super()`, the search starts after a given ancestor.
pub fn Classes.member(self, class: ScopeId, name: Str, after: ScopeId? = none) -> Variable? {
  owners = try @by_member.get(name)
  lineage = @all[class].lineage
  start = if after is some(ancestor) { (try lineage.find(ancestor)) + 1 } else { 0 }
  Variable { scope: try lineage[start..].first_where(each => owners.has(each)), name }
}

// Whether the class gives its objects the name, as a member or as a field that its methods set.
pub fn Classes.declares(self, class: ScopeId, name: Str) -> Bool {
  @all[class].lineage.any(scope => @fields.has(Variable { scope, name }))
}

// Whether a class's variable holds code that's given the object, as after `water = property(get)`.
pub fn Classes.is_descriptor(self, program: Program, member: Variable) -> Bool {
  program.namespaces[member.scope].bindings[member.name].any(
    binding => binding is :assigned(scope, Expr { form: :call(call), .. })
      and program.meaning(scope, call.callee).objects.any(maker => match maker {
        :external(name) => library.makes_descriptor(name)
        :definition(class) if program.is_class(class) =>
          ["__get__", "__set__"].any(name => @member(class, name) is not none)
        else => false
      })
  )
}

// A kind, with the types of its items as they're written in `scope`.
data Typed { kind: Kind, scope: ScopeId = 0, arguments: List<List<Hint>> = [] }

fn untyped() -> List<Typed> { [Typed { kind: :unknown }] }

fn Classes.parameter_types(self, program: Program, function: ScopeId, index: Size) -> List<Typed> {
  parameter = program.scopes[function].parameters[index]
  if parameter.kind == :star { return [Typed { kind: :tuple }] }
  if parameter.kind == :double_star { return [Typed { kind: :dict }] }
  if index == 0
      and program.class_of(function) is some(class)
      and program.role(function) is :method | :property {
    return @all[class].family.map(each => Typed { kind: :instance(each) })
  }

  @hinted_types(
    program,
    program.scopes[function].parent else panic("a function is inside a module"),
    parameter.hints,
  )
}

fn Classes.part_types(self, program: Program, typed: Typed, step: Step) -> List<Typed> {
  match (typed.kind, step) {
    (:foreign | :constant, _) => [typed]
    (:instance(class), :field(name)) => @bound_types(
      program,
      @all[class].lineage.flat_map(scope => @fields.get(Variable { scope, name }) else []),
    )
    (:dict, :member | :any_key) if typed.arguments is [keys, _] =>
      @hinted_types(program, typed.scope, keys)
    (:dict, _) if typed.arguments is [_, items] => @hinted_types(program, typed.scope, items)
    (:list, _) if typed.arguments is [items] => @hinted_types(program, typed.scope, items)

    // We don't know where a type such as `Sequence[Ledger]` has its arguments, so any item may be
    // one.
    (:tuple | :unknown, :key(_) | :position(_) | :any_item | :member) => untyped()
      + typed.arguments
        .flat_map(hints => @hinted_types(program, typed.scope, hints))
        .filter(item => item.kind == :foreign)
    else => untyped()
  }
}

// What a variable's own annotation says, as in `stock: Ledger = stocks[0]`.
pub fn Classes.annotated_kinds(self, program: Program, variable: Variable) -> List<Kind> {
  bindings = program.namespaces[variable.scope].bindings[variable.name]
  @bound_types(program, bindings.filter(each => each is :annotated(_, _))).map(typed => typed.kind)
}

fn Classes.bound_types(self, program: Program, bindings: [Binding]) -> List<Typed> {
  var types = List<Typed>()
  for binding in bindings {
    match binding {
      :annotated(scope, hints) => return @hinted_types(program, scope, hints)
      :assigned(scope, value) => types.extend(@assigned_types(program, scope, value))
      :other => types.extend(untyped())
    }
  }

  if types.is_empty() { untyped() } else { types }
}

fn Classes.assigned_types(self, program: Program, scope: ScopeId, value: Expr) -> List<Typed> {
  kind: Kind = match value.form {
    :scalar([]) => return []  // None says nothing about what's assigned later.
    :text(_) | :position(_) => :scalar
    :list(_) => :list
    :dict(_) => :dict
    :variable(name)
      if program.scopes[scope].parameters.find_where(each => each.name == name) is some(index)
        and program.namespaces[scope].bindings[name].size == 1 =>
          return @parameter_types(program, scope, index)
    :call(call) => match program.meaning(scope, call.callee).objects.keys() {
      [:definition(id)] if program.is_class(id) => @kind_of(id)
      [:external(name)] if library.function(name) is none => library.result_kind(name)
      [:external(name)] if library.function(name) == :opens => :file
      else => :unknown
    }
    else => :unknown
  }

  [Typed { kind }]
}

fn Classes.holds_constant(
  self,
  program: Program,
  variable: Variable,
  edit seen: Set<Variable>,
) -> Bool {
  if not seen.add(variable) { return true }
  bindings = program.namespaces[variable.scope].bindings[variable.name]
  @bound_types(program, bindings).all(typed => typed.kind is :scalar | :constant)
    or bindings.all(binding => match binding {
      :assigned(scope, value) => @gives_constant(program, scope, value, edit seen)
      :annotated(_, _) => bindings.size > 1
      :other => false
    })
}

fn Classes.gives_constant(
  self,
  program: Program,
  scope: ScopeId,
  value: Expr,
  edit seen: Set<Variable>,
) -> Bool {
  match value.form {
    :text(_) | :position(_) | :scalar(_) => true
    :tuple(items) | :shortcut(items) =>
      items.all(item => @gives_constant(program, scope, item, edit seen))
    :operation(_, left, right) | :choice(_, left, right) => @gives_constant(
      program,
      scope,
      left,
      edit seen,
    ) and @gives_constant(program, scope, right, edit seen)
    :block(_, last) => @gives_constant(program, scope, last, edit seen)
    :call(call) => program.meaning(scope, call.callee).objects.keys() is [:external(name)]
      and (library.function(name) is some(:reads | :inspects)
        or library.result_kind(name) == :constant)
    else => match program.meaning(scope, value).objects.keys() {
      [:stored(Place { root: :outer(variable), .. })] =>
        @holds_constant(program, variable, edit seen)
      [:external(name)] => library.is_known_prefix(name)
      else => false
    }
  }
}

fn Classes.hinted_types(self, program: Program, scope: ScopeId, hints: [Hint]) -> List<Typed> {
  if hints.is_empty() { return untyped() }
  hints.flat_map(
    hint => @named_kinds(program.meaning(scope, hint.name).objects.keys())
      .map(kind => Typed { kind, scope, arguments: hint.arguments })
  )
}

fn Classes.named_kinds(self, meaning: [Object]) -> List<Kind> {
  match meaning {
    // Any class may follow a protocol, including one that we can't see.
    [:definition(id)]
      if @all.get(id) is some(class) and not class.outside_bases.has("typing.Protocol") =>
        class.family.map(each => @kind_of(each))
    [:external(name)] => [library.type_kind(name)]
    else => [:unknown]
  }
}

pub fn Classes.kind_of(self, class: ScopeId) -> Kind {
  if @all[class].outside_bases.has("typing.TypedDict") { :dict } else { :instance(class) }
}

// Returns the fields of a dataclass or a named tuple, in the order in which they're declared.
pub fn Classes.record_fields(self, program: Program, class: ScopeId) -> List<Field> {
  var fields = Map<Text, Field>()
  for _, ancestor in reverse @all[class].lineage {
    decorator = dataclass_decorator(program, ancestor)
    if decorator is none and not @is_named_tuple(class) { continue }

    var is_by_keyword = decorator is some(written) and flag(written, "kw_only") == true
    for name, bindings in program.namespaces[ancestor].bindings {
      some(:annotated(_, hints)) =
        bindings.first_where(each => each is :annotated(_, _)) else continue
      meaning = hints.flat_map(hint => program.meaning(ancestor, hint.name).objects.keys())
      if meaning is [:external("dataclasses.KW_ONLY")] {
        is_by_keyword = true
        continue
      }

      var field = Field {
        name,
        is_by_keyword,
        is_stored: meaning is not [:external("dataclasses.InitVar")],
      }

      if bindings.last() is some(:assigned(_, default)) { field.take_options(default) }
      fields[name] = field
    }
  }

  fields.values()
}

pub data Field {
  name: Text,
  is_by_keyword: Bool,
  is_stored: Bool,  // An InitVar goes to __post_init__ instead.
  is_argument: Bool = true,
  factory: ScopeId? = none,
}

fn Field.take_options(edit self, default: Expr) {
  @is_by_keyword = flag(default, "kw_only") else @is_by_keyword
  @is_argument = flag(default, "init") else true
  if option(default, "default_factory")?.form is some(:block(_, made))
      and made.form is :definition(id) {
    @factory = id
  }
}

fn dataclass_decorator(program: Program, class: ScopeId) -> read Expr? {
  program.scopes[class].decorators.first_where(
    each => program.decorator_name(class, each) == "dataclasses.dataclass"
  )
}

// The keyword argument of a call.
fn option(written: Expr, name: Str) -> read Expr? {
  :call(call) = written.form else return none
  (try call.arguments.first_where(each => each.passing == :keyword(name))).value
}

// To the parser, True and False are numbers.
fn flag(written: Expr, name: Str) -> Bool? {
  :position(number) = (try option(written, name)).form else return none
  number != 0
}

// Returns the __init__ that makes its objects, unless that's one that Python writes.
pub fn Classes.written_init(self, program: Program, class: ScopeId) -> Variable? {
  member = try @member(class, "__init__")
  lineage = @all[class].lineage
  is_replaced = lineage[..try lineage.find(member.scope)].any(
    each => dataclass_decorator(program, each) is some(written) and flag(written, "init") != false
  )
  if is_replaced { none } else { member }
}

pub fn Classes.is_named_tuple(self, class: ScopeId) -> Bool {
  @all[class].outside_bases.has("typing.NamedTuple")
}
