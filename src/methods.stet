// Calls that go through the program's own classes.
part of walk

fn Walk.find_method(
  edit self,
  place: Place,
  name: Str,
  arguments: [Passed],
  edit targets: Targets,
) {
  receiver = Value.at(place)
  if @is_supposing and @is_of_any_class(place) {
    for id in @methods_named(name, arguments) { targets.callees.add(:callback(id, :guessed)) }
  }

  // What's given to a method of a deep copy's part goes to unknown code, whatever the parts share.
  is_hidden = is_copied_part(place) and arguments.any(each => not each.value.is_empty())
  for kind in if is_hidden { [Kind.unknown] } else { @kinds(place) } {
    :instance(class) = kind else {
      targets.add_method(builtin_method(kind, name, arguments), receiver)
      if kind == :unknown { @guess_methods(receiver, name, arguments, edit targets) }
      if kind == :unknown and @is_supposing and @classes.field_names.has(name) {
        targets.fields.include(@state.heap.load(receiver, :field(name)))
      }

      // An outside class's `get` or `copy` may well share what it holds, as a dict's does.
      if kind == :foreign
          and builtin_method(:dict, name, arguments) is :builtin(behavior)
          and behavior.hands_out() {
        targets.add_method(:builtin(behavior), receiver)
      }

      continue
    }

    if @classes.member(class, name) is some(member) {
      @find_member(class, member, receiver, edit targets)
    } else if @inherited_method(class, name, arguments) is some(code) {
      targets.add_method(code, receiver)
    } else {
      @find_code(@load(receiver, :field(name)), edit targets)
    }
  }
}

// An object of unknown type may belong to any class that has such a method.
fn Walk.guess_methods(
  edit self,
  receiver: Value,
  name: Str,
  arguments: [Passed],
  edit targets: Targets,
) {
  if not @classes.by_member.has(name) { return }
  targets.may_be_own = true
  for id in @methods_named(name, arguments) {
    if @program.role(id) == :method { targets.add_method(:guess(id), receiver) }
  }
}

// The code of `owner.name`, if it's a method. Otherwise that's known only as the object it holds.
fn Walk.bound_methods(self, owner: Value, name: Str) -> Value {
  var found = Value()
  if not @classes.by_member.has(name) { return found }
  for (_, _, member) in @having_member(owner, name) { found.include(@methods_in(member)) }
  if owner.places().any(place => @is_of_any_class(place)) {
    for id in @methods_named(name, []) { found.add(:callback(id, :guessed)) }
  }

  found
}

fn Walk.methods_in(self, member: Variable) -> Value {
  union_of(@program.outer_value(member).objects.keys(), object => match object {
    :definition(id) if not @program.is_class(id) and @program.role(id) != :property =>
      Value.of(:callback(id, :uncalled))
    else => Value()
  })
}

// The methods of any class that have this name, and take these arguments.
fn Walk.methods_named(self, name: Str, arguments: [Passed]) -> List<ScopeId> {
  var found = List<ScopeId>()
  for scope in @classes.by_member.get(name) else return found {
    for object in @program.outer_value(Variable { scope, name }).objects {
      :definition(id) = object else continue
      parameters = @program.scopes[id].parameters
      role = @program.role(id)
      room = if role == :static_method { parameters.size } else { parameters.size - 1 }
      has_room = room >= arguments.count(each => each.passing == :positional)
        or parameters.any(each => each.kind == :star)
      if has_room and role != :property { found.push(id) }
    }
  }

  found
}

// What a callback or an unknown method returns may be of one of the program's classes too.
fn Walk.is_of_any_class(self, place: Place) -> Bool {
  @kinds(place).has(:unknown) or is_unknown_result(place)
}

fn is_unknown_result(place: Place) -> Bool {
  place.root is :made(made) and made.piece == method_result_piece
}

// `receiver` is none if the member is called on the class itself.
fn Walk.find_member(
  edit self,
  class: ScopeId,
  member: Variable,
  receiver: Value?,
  edit targets: Targets,
) {
  if receiver is some(value) and @classes.is_descriptor(@program, member) {
    targets.add_method(:unknown, value)
  }

  for object in @value_of(member).objects {
    id = if object is :definition(found) and not @program.is_class(found) {
      found
    } else {
      @find_code(Value.of(object), edit targets)
      continue
    }

    // An abstract method that nothing here overrides is implemented in code that we can't see.
    is_elsewhere =
      @program.has_decorator(id, "abc.abstractmethod") and @classes.all[class].family.size == 1
    code = if is_elsewhere { Code.unknown } else { :function(id) }
    match (@program.role(id), receiver) {
      (:class_method, _) => targets.add_method(code, Value.of(:definition(class)))
      (:static_method, _) | (_, none) => targets.add(code)
      (:method, some(value)) => targets.add_method(code, value)
      (:property, some(value)) => {
        targets.add_method(:unknown, value)
        targets.may_be_own = true
      }
    }
  }
}

// Returns none if the class has no outside base that could have the method.
fn Walk.inherited_method(self, class: ScopeId, name: Str, arguments: [Passed]) -> Code? {
  bases = @classes.all[class].outside_bases.filter(base => not library.is_plain_base(base))
  if name == "_replace" { return :builtin(:replaces) }
  if name == "_asdict" { return :unknown }
  match bases {
    [] => none
    [base] => builtin_method(library.type_kind(base), name, arguments)
    else => :unknown
  }
}

fn Walk.inherits_from_outside(self, place: Place, method: Str) -> Bool {
  @kinds(place).any(
    kind => kind is :instance(class)
      and @classes.member(class, method) is none
      and @classes.all[class].outside_bases.any(
        base => not library.is_plain_base(base) and library.type_kind(base) == :foreign
      )
  )
}

fn Walk.call_super(
  edit self,
  class: ScopeId,
  receiver_name: Str,
  name: Str,
  arguments: [Passed],
  at: Expr,
) -> Value {
  receiver = @value_of(@own(receiver_name))
  var targets = Targets {}
  for descendant in @classes.all[class].family {
    if @classes.member(descendant, name, after: class) is some(member) {
      @find_member(descendant, member, receiver, edit targets)
    } else {
      of_object = if name == "__init__" { Code.builtin(:inspects) } else { :unknown }
      targets.add_method(@inherited_method(descendant, name, arguments) else of_object, receiver)
    }
  }

  @run_targets(targets, receiver_name, arguments, at)
}

// Lists the instances among these objects whose class has this member.
fn Walk.having_member(self, value: Value, name: Str) -> List<(Place, ScopeId, Variable)> {
  if not @classes.by_member.has(name) { return [] }
  value.places().flat_map(place => @kinds(place).filter_map(kind => {
    :instance(class) = kind else return none
    (place, class, try @classes.member(class, name))
  }))
}

// Runs a method such as __setitem__, for the objects that are known to have one.
fn Walk.call_special(
  edit self,
  owner: Value,
  name: Str,
  operands: [Value],
  at: Expr,
) -> ignorable Value {
  var targets = Targets { is_complete: false }
  for (place, class, member) in @having_member(owner, name) {
    @find_member(class, member, Value.at(place), edit targets)
  }

  if targets.receivers.is_empty() { return Value() }
  @run_targets(targets, "", operands.map(value => Passed { value }), at)
}

// Runs a property's getter, or its setter if it's given a value.
fn Walk.call_property(
  edit self,
  owner: Value,
  name: Str,
  operands: [Value],
  at: Expr,
) -> ignorable Value {
  var targets = Targets { is_complete: false }
  for (place, _, member) in @having_member(owner, name) {
    if @classes.is_descriptor(@program, member) { targets.add_method(:unknown, Value.at(place)) }
    for object in @program.outer_value(member).objects {
      if object is :definition(id)
          and @program.role(id) == :property
          and @program.scopes[id].parameters.size == operands.size + 1 {
        targets.add_method(:function(id), Value.at(place))
      }
    }
  }

  @run_targets(targets, "", operands.map(value => Passed { value }), at)
}

// Such a name is taken to be an object's own field, which its attribute hooks leave alone. To run
// them on these too made unittest four times slower.
fn is_private(name: Str) -> Bool { name.starts_with("_") }

// The objects whose __getattr__ may be asked for the field.
fn Walk.lacking_field(self, value: Value, name: Str) -> Value {
  if is_private(name) { return Value() }
  lacking = @having_member(value, "__getattr__").filter(((place, class, _)) => {
    is_set = @state.heap.contents(Value.at(place)).slots.has(:field(name))
    not is_set and not @classes.declares(class, name)
  })

  union_of(lacking, ((place, _, _)) => Value.at(place))
}

// The members of an object's class that may decide what the step gives. A position may be that of
// an item that's unpacked.
fn reading_methods(step: Step) -> List<Str> {
  match step {
    :field(field) => [field]
    :member => ["__iter__", "__aiter__", "__getitem__"]
    :position(_) => ["__getitem__", "__iter__"]
    else => ["__getitem__"]
  }
}

// What a step gives by way of the object's class. A bound method holds its object, and a property
// or a __getitem__ may return any part of it.
fn Walk.load_through_class(edit self, from: Value, step: Step, has_run_code: Bool) -> Value {
  var found = Value(), holders = Value()
  for (place, _, member) in reading_methods(step).flat_map(name => @having_member(from, name)) {
    if @classes.is_descriptor(@program, member) { holders.add(:stored(place)) }
    for object in @class_value(member).objects {
      if object is :definition(id) and not @program.is_class(id) {
        is_bound_method = step is :field(_) and @program.role(id) != :property
        if is_bound_method or not has_run_code { holders.add(:stored(place)) }
      } else {
        found.add(object)
      }
    }
  }

  if step is :field(name) and not has_run_code { holders.include(@lacking_field(from, name)) }
  if step is :field(name) and (name == "__dict__" or library.is_container_method(name)) {
    for place in from.places() {
      if name == "__dict__" or @kinds(place).any(kind => kind.is_container()) {
        holders.add(:stored(place))
      }
    }
  }

  found.union(Value.of_all(@state.heap.reach(holders)))
}

// A name that a class only annotates is a field of its instances, and has no value in the class.
fn Walk.class_value(edit self, member: Variable) -> Value {
  bindings = @program.namespaces[member.scope].bindings[member.name]
  is_field = bindings.all(each => each is :annotated(_, _))
    or @classes.record_fields(@program, member.scope).any(field => field.name == member.name)
  if is_field { Value() } else { @value_of(member) }
}

fn Walk.construct(edit self, class: ScopeId, arguments: [Passed], at: Expr) -> Value {
  if @classes.kind_of(class) == :dict { return @run_builtin(:makes_dict, arguments, at) }

  instance = @make_instance(class, at)
  if @program.unknown_decorator(class) is not none
      or @classes.member(class, "__new__") is not none {
    _ = @run_unknown(arguments, at)
  }

  fields = @classes.record_fields(@program, class)
  if @classes.written_init(@program, class) is some(member) {
    var targets = Targets {}
    @find_member(class, member, instance, edit targets)
    _ = @run_targets(targets, "", arguments, at)
  } else if not fields.is_empty() {
    @fill_record(instance, class, fields, arguments, at)
  } else if @inherited_method(class, "__init__", arguments) is none {
    @hold_arguments(instance, union_of(arguments, each => @received(each)), at)
  } else {
    if @is_supposing { @suppose_args(arguments, at) }
    @state.heap.scramble(instance, @run_unknown(arguments, at))
  }

  @fill_cached_properties(instance, class, at)
  instance
}

fn Walk.make_instance(edit self, class: ScopeId, at: Expr) -> Value {
  if @program.cache_of(class) is none { return @make(at, :instance(class)) }
  site = @program.scopes[class].site
  instance = @state.heap.create(
    Creation { site, origin: site, lifetime: :cached(class) },
    Shape { kinds: [:instance(class)] },
  )
  @fill_cache(class, instance)
  instance
}
