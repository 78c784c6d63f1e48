// The part of Python's syntax that matters to the analysis. syntax.py reads a file with Python's
// ast module, and rewrites the rest of the language in these terms.

// Modules, classes and functions are numbered across all the files.
pub type ScopeId = Size

// `file` is a position in the program's list of files.
pub data Location { file: Size, line: Size }

// No two expressions have the same id, even in different files.
pub data Expr { id: Size, line: Size, form: Form }

pub type Form =
  | text(Text)
  | position(Size)      // a whole number that can index a list
  | scalar(List<Expr>)  // reads these, and gives a number, a string, a Bool or None
  | variable(Text)
  | attribute(Expr, Text)
  | any_attribute(Expr)
  | subscript(Expr, Expr)
  | slice(Expr, List<Expr>)
  | list(List<Expr>)  // a set too
  | tuple(List<Expr>)
  | starred(Expr)
  | dict(List<Entry>)
  | operation(Operator, Expr, Expr)
  | choice(Expr, Expr, Expr)  // a test, and the value for each outcome
  | shortcut(List<Expr>)      // `and` or `or`
  | call(Call)
  | definition(ScopeId)
  | imported(Import)
  | yielded(Expr)
  | block(List<Statement>, Expr)  // runs the statements, and then gives the value

// An entry with no key is `**value`.
pub data Entry { key: Expr?, value: Expr }

// The operators that lists, sets or dicts have. `difference` stands for `-`, `&` and `^`.
pub table Operator | method: Str {
  add              | "add"
  multiply         | "mul"
  union            | "or"
  difference       | "sub"
}

// `method` is the "add" of __iadd__. `operator` is none if no list, set or dict has it.
pub data InPlace { method: Text, operator: Operator? }

// In a Call and an Argument, `source` is how the code spells the callee or the value.
pub data Call { callee: Expr, source: Text, arguments: List<Argument> }

pub data Argument {
  passing: Passing,
  value: Expr,
  source: Text,
  item_sources: List<Text>,  // for a sequence that's written out as `args=`, or a dict as `kwargs=`
}

pub type Passing = positional | keyword(Text) | star | double_star

// `level` counts the leading dots. `member` is the x of `from module import x`.
pub data Import {
  level: Size,
  path: List<Text>,
  member: Text?,
  is_standard: Bool,  // Python comes with a module of this name.
}

// One of the types that an annotation allows. `dict[str, A | B]` has the arguments [[str], [A, B]].
pub data Hint { name: Expr, arguments: List<List<Hint>> }

pub type Statement =
  | evaluate(Expr)
  | assign(List<Expr>, Expr)
  | annotate(Expr, List<Hint>)   // a target, and the types that it may have
  | update(Expr, InPlace, Expr)  // `+=` and the like
  | delete(Expr)
  | branch(List<Arm>)
  | repeat(Loop)
  | attempt(Attempt)
  | leave(Exit, Expr)
  | import_all(Import)

pub type Exit = returns | raises | breaks | continues

// The first arm whose test passes is run. An `else` has no test.
pub data Arm { condition: Expr?, body: List<Statement> }

pub data Loop { header: Header, body: List<Statement>, otherwise: List<Statement> }
pub type Header = each_item(Expr, Expr) | condition(Expr) | endless

pub data Attempt {
  body: List<Statement>,
  handlers: List<List<Statement>>,
  otherwise: List<Statement>,
  cleanup: List<Statement>,
}

pub type ParameterKind = positional_only | ordinary | keyword_only | star | double_star

pub fn ParameterKind.collects(self) -> Bool { self is :star | :double_star }

pub data Parameter {
  name: Text,
  kind: ParameterKind,
  hints: List<Hint>,          // what its annotation allows
  fallback: Text?,            // the hidden variable, in the enclosing scope, that holds its default
  is_optional: Bool = false,  // It has a default, if only a constant that needs no variable.
}

pub type ScopeKind = top_level | class_body | function | generator

pub data Scope {
  kind: ScopeKind,
  name: Text,
  line: Size,
  site: Size,  // an id that no expression has
  parent: ScopeId?,
  parameters: List<Parameter>,
  bases: List<Expr>,
  decorators: List<Expr>,
  global_names: List<Text>,
  nonlocal_names: List<Text>,
  body: List<Statement>,
}

pub data Comment { line: Size, text: Text }

pub data Module {
  scopes: List<Scope>,  // The first is the file's top level.
  lines: List<Text>,
  comments: List<Comment>,  // just those that have "who-changed:"
  lazy_sites: List<Size>,   // the ids of the code that makes generators and views of dicts
  next_id: Size,            // above the id of every expression
}

pub data InvalidPython { line: Size, message: Text }

pub port Parser {
  parse(source: [u8], first_scope: ScopeId, first_id: Size) readonly -> Module fails InvalidPython
}

// Visits the statements of one scope, including those inside other statements and expressions.
pub fn each_statement(body: [Statement], visit: fn(Statement)) {
  for statement in body {
    visit(statement)
    match statement {
      :evaluate(value) | :delete(value) | :annotate(value, _) | :leave(_, value) =>
        search(value, visit)
      :assign(targets, value) => {
        search_all(targets, visit)
        search(value, visit)
      }
      :update(target, _, value) => {
        search(target, visit)
        search(value, visit)
      }
      :branch(arms) => for arm in arms {
        if arm.condition is some(condition) { search(condition, visit) }
        each_statement(arm.body, visit)
      }
      :repeat(Loop { header, body: repeated, otherwise }) => {
        if header is :each_item(target, _) { search(target, visit) }
        if header is :each_item(_, value) | :condition(value) { search(value, visit) }
        each_statement(repeated, visit)
        each_statement(otherwise, visit)
      }
      :attempt(attempt) => {
        each_statement(attempt.body, visit)
        for handler in attempt.handlers { each_statement(handler, visit) }
        each_statement(attempt.otherwise, visit)
        each_statement(attempt.cleanup, visit)
      }
      :import_all(_) => {}
    }
  }
}

// Visits the statements inside some expressions.
pub fn search_all(expressions: [Expr], visit: fn(Statement)) {
  for expression in expressions { search(expression, visit) }
}

fn search(expression: Expr, visit: fn(Statement)) {
  match expression.form {
    :text(_) | :position(_) | :variable(_) | :definition(_) | :imported(_) => {}
    :scalar(items) | :list(items) | :tuple(items) | :shortcut(items) => search_all(items, visit)
    :attribute(inner, _) | :any_attribute(inner) | :starred(inner) | :yielded(inner) =>
      search(inner, visit)
    :subscript(left, right) | :operation(_, left, right) => {
      search(left, visit)
      search(right, visit)
    }
    :slice(inner, bounds) => {
      search(inner, visit)
      search_all(bounds, visit)
    }
    :dict(entries) => for entry in entries {
      if entry.key is some(key) { search(key, visit) }
      search(entry.value, visit)
    }
    :choice(condition, first, second) => {
      search(condition, visit)
      search(first, visit)
      search(second, visit)
    }
    :call(call) => {
      search(call.callee, visit)
      for argument in call.arguments { search(argument.value, visit) }
    }
    :block(body, value) => {
      each_statement(body, visit)
      search(value, visit)
    }
  }
}
