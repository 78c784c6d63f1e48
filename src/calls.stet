// Works out what a call may run.
part of walk

// An evaluated argument or callee.
data Passed {
  value: Value,
  source: Text = "",  // how the code spells it, unless Python passes it by itself
  passing: Passing = :positional,
  is_variable: Bool = false,
  is_written: Bool = false,  // `source` is an expression in the call, and gives just this value.
  fixed_spelling: Text? = none,  // if it gives the same object each time that it's written
  is_item: Bool = false,  // A builtin or a `map` passes each item in turn.
  route: Route = :direct,
  may_reach_own_code: Bool = false,  // though the call counts as unknown code
  step: Step = :any_item,            // the item that it names when it's used as a key
  attribute: (Value, Text)? = none,  // its owner and its name, if it's written as `owner.name`
  items: List<Passed> = [],          // if it's written out as `args=` or `kwargs=`
}

// What's known of the call that's being made.
data CurrentCall {
  handed: Set<Supposed> = Set(),                    // the functions that it has been given to run
  informed: Map<ScopeId, Frozen<Summary>> = Map(),  // its callees' summaries, given their makers
}

type Code = function(ScopeId) | guess(ScopeId) | constructor(ScopeId) | builtin(Behavior) | unknown

// Each piece of code that a call may run, with the object that it's a method of, if it is one.
type Targets {
  receivers: Map<Code, Value?> = Map(),
  is_complete: Bool = true,
  // The unknown code may be one of the program's functions, as a callback may.
  may_be_own: Bool = false,
  callees: Value = Value(),  // the objects that are called, where those count as unknown code
  fields: Value = Value(),   // that a method call may be of, where its object's class isn't known
}

fn Targets.add(edit self, code: Code) { _ = @receivers.get_or_insert(code, none) }

fn Targets.runs(self, id: ScopeId) -> Bool {
  @receivers.has(:function(id)) or @receivers.has(:constructor(id))
}

fn Targets.add_method(edit self, code: Code, receiver: Value) {
  edit all = @receivers.get_or_insert(code, none)
  all = (all.take() else Value()).union(receiver)
}

fn Walk.call(edit self, call: Call, at: Expr) -> Value {
  :attribute(owner, name) = call.callee.form else {
    // A name that's called is no data, and needn't be watched.
    value = if call.callee.form is :variable(called) {
      @bound_value(@program.variable(@scope, called))
    } else {
      @evaluate(call.callee)
    }

    if @is_fetched(value) and @is_bound_method(value) { @log_exposed(value, at) }

    // Only a method that's called on it at once is followed.
    if call.source == "super" and @program.scopes[@function].parameters.first() is some(receiver) {
      return @run_unknown(
        [Passed { value: @value_of(@own(receiver.name)) }] + @evaluate_arguments(call),
        at,
      )
    }

    return @call_value(Passed { value, source: call.source }, @evaluate_arguments(call), at)
  }

  if owner.form is :call(inner)
      and inner.source == "super"
      and @program.class_of(@function) is some(class)
      and @program.scopes[@function].parameters.first() is some(receiver) {
    return @call_super(class, receiver.name, name, @evaluate_arguments(call), at)
  }

  method = Passed { value: Value(), source: call.source, attribute: (@evaluate(owner), name) }
  @call_value(method, @evaluate_arguments(call), at)
}

// Whether a value that's called may be a method of some data, as after `add = route.append`.
fn Walk.is_bound_method(self, callee: Value) -> Bool {
  callee.places().any(
    place => @kinds(place.top()).any(kind => kind is :list | :dict | :instance(_))
      or (place.path.last() is some(:field(name)) and library.is_container_method(name))
  )
}

fn Walk.evaluate_arguments(edit self, call: Call) -> List<Passed> {
  call.arguments.map(each => {
    var passed = Passed {
      value: Value(),
      source: each.source,
      passing: each.passing,
      is_variable: each.value.form is :variable(_),
      is_written: each.passing is :positional | :keyword(_),
      fixed_spelling: fixed_spelling_of(each.value),
      step: item_step(each.value),
    }

    if each.value.form is :attribute(inner, name) {
      owner = @evaluate(inner)
      passed.value = @part(owner, :field(name), each.value)
      passed.attribute = (owner, name)
    } else if @is_supposing
        and not each.item_sources.is_empty()
        and each.value.form is :list(items) | :tuple(items) {
      (passed.value, passed.items) = @display_arguments(items, each.item_sources, each.value)
    } else {
      passed.value = @evaluate(each.value)
    }

    if each.passing == :keyword("kwargs") { passed.items = written_values(each) }
    if each.passing == :star { passed.value = @as_iterable(passed.value, each.value) }
    if each.passing == :double_star { passed.value = @as_mapping(passed.value, each.value) }
    passed
  })
}

fn Walk.call_value(edit self, callee: Passed, arguments: [Passed], at: Expr) -> Value {
  var targets = Targets {}
  (receiver, name) = callee.attribute else {
    @find_code(callee.value, edit targets)
    return @run_targets(targets, "", arguments, at)
  }

  if receiver.is_empty() {
    targets.add_method(builtin_method(:scalar, name, arguments), Value())
  }

  for object in receiver.objects {
    match object {
      :stored(place) => @find_method(place, name, arguments, edit targets)
      :definition(class)
        if @program.is_class(class) and @classes.member(class, name) is some(member) =>
          @find_member(class, member, none, edit targets)
      else => @find_code(@load(Value.of(object), :field(name)), edit targets)
    }
  }

  if library.takes_in(name) and targets.receivers.any((code, _) => code is :builtin(_)) {
    @note_deposit(receiver, name, union_of(arguments, each => @received(each)), @location(at))
  }

  // What's called through a module or a class gets its own data, and not what's before the dot.
  is_written = not is_code(receiver)
  @run_targets(targets, callee.source.trim_suffix(".{name}"), arguments, at, is_written)
}

fn Walk.find_code(edit self, callee: Value, edit targets: Targets) {
  if callee.is_empty() { targets.add(:unknown) }
  for object in callee.objects {
    match object {
      :external(name) if library.function(name) is some(behavior) => targets.add(:builtin(behavior))
      :external(name) if library.caching_decorators.has(name) => {
        targets.add(:unknown)
        targets.callees.add(object)
      }
      :definition(id) =>
        targets.add(if @program.is_class(id) { :constructor(id) } else { :function(id) })
      :stored(place) if @is_import(place) => {}  // It's among the external objects too.
      :callback(_, _) => {
        targets.add(:unknown)
        targets.callees.add(object)
      }
      :stored(_) => {
        targets.add_method(:unknown, Value.of(object))
        targets.callees.add(object)
        targets.may_be_own = true
      }
      :maker(_) => targets.callees.add(object)  // The value says what else it is.
      :partial(_) | :external(_) | :module(_) => targets.add(:unknown)
    }
  }
}

fn builtin_method(kind: Kind, name: Str, arguments: [Passed]) -> Code {
  count = arguments.count(each => each.passing is :positional | :star)
  of_container = library.container_method(name, count)
  behavior = match kind {
    :list | :tuple | :dict => of_container
    :scalar => of_container else library.text_method(name)
    :file => library.file_method(name)
    :foreign | :constant | :instance(_) => none

    // Many types have a `format` or a `find`, so those aren't trusted with anything that can
    // change.
    :unknown if arguments.all(each => each.value.is_empty()) =>
      of_container else library.text_method(name)
    :unknown => of_container
  }

  if behavior is some(known) { :builtin(known) } else { :unknown }
}

// Runs each piece of code that the call may be of, and returns all that they may.
fn Walk.run_targets(
  edit self,
  targets: Targets,
  receiver_source: Str,
  arguments: [Passed],
  at: Expr,
  is_written: Bool = false,  // The call spells the receiver, as `super().visit()` doesn't.
) -> Value {
  // Calls are made inside this one, so it puts back what it found when it's done.
  passed = @traced_arguments(targets, arguments)
  enclosing = copy @in_use.passed
  @in_use.passed.include(passed)
  informed = @inform_callees(targets, arguments, at)

  @use_arguments(targets, arguments, at)
  supposed = if @is_supposing { @suppose_before(targets, arguments, at) } else { Supposition {} }

  var returned = copy supposed.made
  may_be_own = targets.may_be_own or arguments.any(each => @has_function(each.value))
  for code, receiver in targets.receivers {
    var all = with_receiver(receiver, receiver_source, arguments, is_written)
    for edit argument in all[all.size - arguments.size..] {
      argument.may_reach_own_code = may_be_own
    }

    returned.include(@run_code(code, targets, all, supposed.is_result_known, at))
  }

  if @is_supposing { @suppose_after(supposed, targets, returned, at) }
  @note_made(returned, at)
  @note_opened(passed, returned)
  @in_use.passed = enclosing
  @current.informed = informed
  returned.union(supposed.callables)
}

// All that the call is passed, if copies are being traced. Those count while the call lasts.
fn Walk.traced_arguments(self, targets: Targets, arguments: [Passed]) -> Value {
  if not @marks.is_tracing { return Value() }
  union_of(arguments, each => each.value)
    .union(union_of(targets.receivers.values(), each => each else Value()))
}

fn Walk.has_function(self, value: Value) -> Bool {
  value.objects.any(object => object is :definition(id) and not @program.is_class(id))
}

// Runs one of a call's targets. The arguments begin with its object, if it has one.
fn Walk.run_code(
  edit self,
  code: Code,
  targets: Targets,
  arguments: [Passed],
  is_result_known: Bool,
  at: Expr,
) -> Value {
  match code {
    :function(id) => {
      is_sole = targets.is_complete and targets.receivers.size == 1
      @run_function(id, arguments, if is_sole { :sole } else { :possible }, at)
    }
    :guess(id) if targets.receivers.has(:unknown) => {
      @name_likely_changes(id, arguments, at)
      Value()
    }
    :guess(id) => @run_function(id, arguments, :guessed, at)
    :constructor(class) => @construct(class, arguments, at)
    :builtin(behavior) if @understands(behavior, arguments) => @run_builtin(behavior, arguments, at)
    :builtin(_) | :unknown => {
      result = @run_unknown(arguments, at, callees: targets.callees)
      if is_result_known { Value() } else { result }
    }
  }
}

// What the second stage adds to a call. indirect.stet tells these kinds of code apart.
data Supposition {
  calls: List<Supposed> = [],     // that may be made in place of unknown code, or around a function
  mapped: List<Rehearsal> = [],   // the runs by an outside `map`
  made: Value = Value(),          // what makers and wrappers return
  is_result_known: Bool = false,  // That's all that the unknown code may return.
  callables: Value = Value(),     // the partials or the cache that the call returns
}

// These steps need the arguments as they are before unknown code has been taken to alter them.
fn Walk.suppose_before(edit self, targets: Targets, arguments: [Passed], at: Expr) -> Supposition {
  var supposed = Supposition { calls: @supposed_targets(targets, arguments, at) }

  // As in `use_arguments`, the uses come before anything is altered.
  @suppose_uses(supposed.calls, at)
  if targets.receivers.has(:unknown) {
    supposed.callables = @suppose_binding(arguments, at).union(@cache_maker(targets, arguments, at))
    supposed.mapped = @suppose_map(arguments, at)
  }

  // Makers and wrappers are run only for their results.
  if at.id == @discarded { return supposed }
  (made, is_all_made) = @run_makers(targets, arguments, at)
  supposed.is_result_known = is_all_made and not made.is_empty()
  supposed.made = made.union(@run_wrappers(targets, arguments, at))
  supposed
}

// These wait for the targets, which mustn't be taken to use what a supposed run alters. Only then
// is it known which functions they were handed, and what a `map` returns.
fn Walk.suppose_after(
  edit self,
  supposed: Supposition,
  targets: Targets,
  returned: Value,
  at: Expr,
) {
  for each in supposed.calls {
    if targets.receivers.has(:unknown) or each.is_wrapper {
      @state.add_altered(@suppose_run(each, at))
    }
  }

  @run_handed(at)
  for rehearsal in supposed.mapped { @watch_mapped(rehearsal, returned) }
}

fn with_receiver(
  receiver: Value?,
  source: Str,
  arguments: [Passed],
  is_written: Bool = false,
) -> List<Passed> {
  var all = List<Passed>()
  if receiver is some(value) { all.push(Passed { value, source, is_written }) }
  all.extend(arguments)
  all
}

// This comes before any target runs, so that one isn't taken to use what another has altered.
fn Walk.use_arguments(edit self, targets: Targets, arguments: [Passed], at: Expr) {
  for code, receiver in targets.receivers {
    (:function(id) | :guess(id)) = code else continue
    @use_fetched(id, is_followed: code is :function(_) and @effort <= max_effort, at)
    if @program.scopes[id].parameters.any(each => each.fallback is not none) {
      @use_defaults(id, with_receiver(receiver, "", arguments), at)
    }
  }

  is_builtin = targets.receivers.all(
    (code, _) => code is :guess(_) or (code is :builtin(behavior) and not behavior.reads_contents())
  )
  if is_builtin { return }

  for argument in arguments { @use_all(argument.value, at) }
  for code, receiver in targets.receivers {
    if receiver is some(value) { @use_all(value, at) }
    :function(id) = code else continue
    @use_variables(@summary_of(id).reads, at)
    @use_attributes(id, with_receiver(receiver, "", arguments), at)
  }
}

fn Walk.use_variables(edit self, variables: Set<Variable>, at: Expr) {
  for variable in variables {
    // A maker's data went to unknown code when the maker was bound or handed over.
    exposed = if names.kind(variable.name) == :held {
      @set_aside_if(each => each.change.certainty.is_out_of_sight())
    } else {
      Map()
    }

    @notice_all(@value_of(variable), :passed, at)
    @state.add_altered(exposed)
  }
}

// What it returns may be a part of an argument, but those are in doubt already.
fn Walk.run_unknown(
  edit self,
  arguments: [Passed],
  at: Expr,
  certainty: Certainty = :unknown_code,
  callees: Value = Value(),  // These are run just once, and not handed over.
) -> Value {
  cause = @location(at)
  for index, argument in arguments {
    change = Change { place: Place { root: :parameter(index) }.whole(), certainty }
    impact = Impact { change, cause, landed: @expose(@received(argument), cause, certainty) }
    @note_altered(Input { site: at.id, callee: none, index }, [argument], [impact], at)
  }

  if @is_supposing {
    given = union_of(arguments, each => @received(each))
    @hand_over(Value.of_all(given.objects.difference(callees.objects)))
  }

  if at.form is :call(call)
      and @program.meaning(@scope, call.callee).objects.keys() is [:external(name)] {
    return @make(at, library.result_kind(name), foreign_piece)
  }

  @make(at, :foreign, method_result_piece)
}

// The callee never gets the container of `*items` or `**options` itself.
fn Walk.received(self, argument: Passed) -> Value {
  match argument.passing {
    :positional | :keyword(_) => argument.value
    :star => @members(argument.value)
    :double_star => @state.heap.load(argument.value, :any_item)
  }
}
