// A default is made once, where its function is defined, and is an input of each call that uses it.
part of walk

fn Walk.is_default(self, variable: Variable) -> Bool {
  names.kind(variable.name) == :default_or_cache and @program.cached_in(variable) is none
}

fn Walk.default_value(edit self, default: Variable) -> Value {
  if @state.variables.get(default) is some(assigned) { return assigned }
  stored = @value_of(default)
  if @is_aside { return stored }

  // A function or a number is no data, and new data that shares nothing is just the default itself.
  again = @evaluate_aside(default)
  if again.places().is_empty() { return again }
  shared = @state.heap.roots_in(again).filter(root => root is not :made(_) or root.is_cached())
  for root in shared {
    if root is :outer(variable) { @summary.reads.add(variable) }
  }

  if shared.is_empty() { stored } else { stored.union(again) }
}

// Returns the parameter's default, if a call with these arguments may use it, and it can change.
fn Walk.default_input(edit self, function: ScopeId, index: Size, arguments: [Passed]) -> Passed? {
  callee = @program.scopes[function]
  parameter = callee.parameters[index]
  default = Variable { scope: try callee.parent, name: try parameter.fallback }
  sources = matching.sources(callee.parameters, index, arguments.map(each => each.passing))
  if not matching.may_default(sources)
      or @classes.declared_kinds(function, Place { root: :parameter(index) }) == [:scalar]
      or @classes.is_constant(default) {
    return none
  }

  Passed { value: @default_value(default), source: parameter.name, is_variable: true }
}

fn Walk.use_defaults(edit self, function: ScopeId, arguments: [Passed], at: Expr) {
  for index in 0..@program.scopes[function].parameters.size {
    if @default_input(function, index, arguments) is some(default) { @use_all(default.value, at) }
  }
}
