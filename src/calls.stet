// Works out what a call may run.
part of walk

// An evaluated argument. `step` is the item that it names when it's used as a key.
data Passed { value: Value, source: Text, passing: Passing = :positional, step: Step = :any_item }

type Code = function(ScopeId) | builtin(Behavior) | unknown

// Each piece of code that a call may run, with the object that it's a method of, if it is one.
type Targets { receivers: Map<Code, Value?> = Map() }

fn Targets.add(edit self, code: Code) { _ = @receivers.get_or_insert(code, none) }

fn Targets.add_method(edit self, code: Code, receiver: Value) {
  edit all = @receivers.get_or_insert(code, none)
  all = (all.take() else Value()).union(receiver)
}

fn Walk.call(edit self, call: Call, at: Expr) -> Value {
  :attribute(owner, name) = call.callee.form else {
    callee = Passed { value: @evaluate(call.callee), source: call.source }
    return @call_value(callee, @evaluate_arguments(call), at)
  }

  receiver = Passed { value: @evaluate(owner), source: call.source.trim_suffix(".{name}") }
  @call_method(receiver, name, @evaluate_arguments(call), at)
}

fn Walk.evaluate_arguments(edit self, call: Call) -> List<Passed> {
  call.arguments.map(each => Passed {
    value: @evaluate(each.value),
    source: each.source,
    passing: each.passing,
    step: item_step(each.value),
  })
}

fn Walk.call_value(edit self, callee: Passed, arguments: [Passed], at: Expr) -> Value {
  var targets = Targets {}
  @find_code(callee.value, edit targets)
  @run_targets(targets, callee.source, arguments, at)
}

fn Walk.find_code(edit self, callee: Value, edit targets: Targets) {
  if callee.is_empty() { targets.add(:unknown) }
  for object in callee.objects {
    match object {
      :external(name) if library.function(name) is some(behavior) => targets.add(:builtin(behavior))
      :definition(id) if @program.scopes[id].kind != :class_body => targets.add(:function(id))
      :stored(_) => targets.add_method(:unknown, Value.of(object))
      else => targets.add(:unknown)
    }
  }
}

fn Walk.call_method(
  edit self,
  receiver: Passed,
  name: Str,
  arguments: [Passed],
  at: Expr,
) -> Value {
  var targets = Targets {}
  if receiver.value.is_empty() {
    targets.add_method(builtin_method(:scalar, name, arguments), Value())
  }

  for object in receiver.value.objects {
    one = Value.of(object)
    if object is :stored(place) {
      for kind in @kinds(place) {
        targets.add_method(builtin_method(kind, name, arguments), one)
      }
    } else {
      @find_code(@load(one, :field(name)), edit targets)
    }
  }

  @run_targets(targets, receiver.source, arguments, at)
}

fn builtin_method(kind: Kind, name: Str, arguments: [Passed]) -> Code {
  count = arguments.count(each => each.passing is :positional | :star)
  of_container = library.container_method(name, count)
  behavior = match kind {
    :list | :tuple | :dict => of_container
    :scalar => of_container else library.text_method(name)
    :file => library.file_method(name)
    :foreign | :instance(_) => none

    // Many types have a `format` or a `find`, so those aren't trusted with anything that can
    // change.
    :unknown if arguments.all(each => each.value.is_empty()) =>
      of_container else library.text_method(name)
    :unknown => of_container
  }

  if behavior is some(known) { :builtin(known) } else { :unknown }
}

fn Walk.run_targets(
  edit self,
  targets: Targets,
  receiver_source: Str,
  arguments: [Passed],
  at: Expr,
) -> Value {
  var returned = Value()
  for code, receiver in targets.receivers {
    var all = List<Passed>()
    if receiver is some(value) { all.push(Passed { value, source: receiver_source }) }
    all.extend(arguments)
    returned.include(match code {
      :function(id) => @run_function(id, all, targets.receivers.size == 1, at)
      :builtin(behavior) if is_understood(behavior, all) => @run_builtin(behavior, all, at)
      :builtin(_) | :unknown => @run_unknown(all, at)
    })
  }

  returned
}

// What it returns may be a part of an argument, but those are in doubt already.
fn Walk.run_unknown(edit self, arguments: [Passed], at: Expr) -> Value {
  for argument in arguments { @expose(@received(argument), @location(at)) }
  @make(at, :foreign, foreign_piece)
}

// The callee never gets the container of `*items` or `**options` itself.
fn Walk.received(self, argument: Passed) -> Value {
  match argument.passing {
    :positional | :keyword(_) => argument.value
    :star => @members(argument.value)
    :double_star => @state.heap.load(argument.value, :any_item)
  }
}
