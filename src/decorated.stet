// `@memoize` means the same as `load = memoize(load)`, and so does `@cache`. The first stage knows
// just one spelling of each, so the second follows the other by way of makers.
part of walk

// The hidden variables for what the program's own decorators have made of a function, outermost
// first.
fn Walk.layers_of(self, id: ScopeId) -> List<Variable> {
  @program.scopes[id].decorators.filter_map(decorator => {
    if @program.decorator_name(id, decorator) is not none { return none }
    Variable {
      scope: @program.owner(try @program.scopes[id].parent),
      name: names.wrapped(decorator.id, "{@program.full_name(id)}()"),
    }
  })
}

// Applies those decorators. One may put its function in a table, or return a wrapper.
fn Walk.note_decorated(edit self, id: ScopeId) {
  plain = @callbacks(:definition(id))
  var layers = @layers_of(id), inner = Value()
  @making.wrapped.push(id)
  for _, decorator in reverse @program.scopes[id].decorators {
    if @program.decorator_name(id, decorator) is not none { continue }
    decorated = Passed { value: (copy plain).union(inner) }
    result = @suppose_aside(aside => {
      callee = if decorator.form is :attribute(owner, name) {
        Passed { value: Value(), attribute: (aside.evaluate(owner), name) }
      } else {
        Passed { value: aside.evaluate(decorator) }
      }

      aside.call_value(callee, [copy decorated], decorator)
    })

    inner = Value.of_all(result.objects.difference(plain.objects))
    @write(layers.pop() else panic("each of them has a layer"), copy inner)
  }

  _ = @making.wrapped.pop()
}

// All the wrappers that calls of the functions run. One that's an object may fill its own cache.
fn Walk.wrappers_among(edit self, functions: [ScopeId]) -> List<Supposed> {
  layers = union_of(functions.flat_map(id => @layers_of(id)), layer => @value_of(layer))
  if layers.is_empty() { return [] }
  @plain_functions_among(layers.objects)
    .map(call => Supposed { ..call, owners: [], is_wrapper: true })
}

// Runs the wrappers of the functions that a call names, for their results.
fn Walk.run_wrappers(edit self, targets: Targets, arguments: [Passed], at: Expr) -> Value {
  var returned = Value()
  for code, receiver in targets.receivers {
    (:function(id) | :constructor(id)) = code else continue
    outermost = copy @layers_of(id).first() else continue
    given = with_receiver(receiver, "", arguments)
      .map(each => Passed { value: each.value, passing: each.passing })
    @making.wrapped.push(id)
    for maker in @makers_in(@value_of(outermost), at) {
      // A wrapper may keep its results in the object of a method.
      if @may_share(maker, is_given_data: true) { returned.include(@run_maker(maker, given, at)) }
    }

    _ = @making.wrapped.pop()
  }

  returned
}

// Whether it's in a cache that a decorator keeps for its wrapper. That has one result for all the
// calls, as a standard one does.
fn Walk.is_memoized(self, place: Place) -> Bool {
  place.root is :outer(variable)
    and not @is_in_view(variable)
    and not @is_passed_in(place)
    and not @program.is_top_level(@program.owner(variable.scope))
    and not @summaries[variable.scope].called.is_empty()
}

// The maker that a call of `cache` or `lru_cache` returns. It holds its one result from the start.
fn Walk.cache_maker(edit self, targets: Targets, arguments: [Passed], at: Expr) -> Value {
  is_cache = library.caching_decorators.any(
    name => targets.callees.objects.has(:external(name))
      or @is_call_of(at, "functools", name.trim_prefix("functools."))
  )
  if not is_cache { return Value() }

  // What `lru_cache(maxsize=1)` returns is yet to be given its function.
  function = arguments.first_where(
    each => each.passing == :positional and not each.value.is_empty()
  ) else return Value.of(:external("functools.cache"))

  makers = @makers_in(function.value, at)
  result = if makers.is_empty() {
    @make(at, :foreign, cached_result_piece)
  } else {
    union_of(makers, maker => @run_maker(maker, [], at))
  }

  if @is_unchangeable(result) { return Value() }
  cache = @own(names.wrapped(at.id, "{@name_given_to(at) else function.source}()"))
  @write(cache, result)
  @summary.has_made = true
  as_value([Maker { code: :cache, bound: [(:positional, Place { root: :outer(cache) })] }])
}

// The variable that the expression is assigned to.
fn Walk.name_given_to(self, at: Expr) -> Text? {
  for name, bindings in @program.namespaces[@scope].bindings {
    if bindings.any(each => each is :assigned(_, value) and value.id == at.id) { return name }
  }

  none
}
