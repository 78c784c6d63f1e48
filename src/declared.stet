// The walk asks for a place's types millions of times, and a base class in an annotation stands for
// its whole family. So each type is worked out once, along with the types of its parts.
part of classes

// A position in `Declarations.rows`.
type TypeId = Size

// `fields` has those that a class declares, and `parts` has each of `part_steps`.
data Row { kind: Kind, fields: Map<Text, List<TypeId>>, parts: Map<Step, List<TypeId>> }

const part_steps = [Step.any_field, Step.any_item, Step.any_key, Step.member]

data Declarations {
  rows: List<Row> = [],
  parameters: Map<(ScopeId, Size), List<TypeId>> = Map(),
  variables: Map<Variable, List<TypeId>> = Map(),
  constants: Set<Variable> = Set(),
}

// Gives each type the next id when it's first met.
fn numbered(types: [Typed], edit ids: Map<Typed, TypeId>) -> List<TypeId> {
  Set.of(types.map(typed => {
    next = ids.size
    copy ids.get_or_insert(typed, next)
  })).into_list()
}

fn Classes.declarations(self, program: Program) -> Declarations {
  var all = Declarations {}, ids = Map<Typed, TypeId>()
  for id, scope in program.scopes {
    for index in 0..scope.parameters.size {
      all.parameters[(id, index)] = numbered(@parameter_types(program, id, index), edit ids)
    }

    for name, bindings in program.namespaces[id].bindings {
      variable = Variable { scope: id, name }
      types = if program.is_imported_by_name(variable) {
        [Typed { kind: :foreign }]
      } else {
        @bound_types(program, bindings)
      }

      all.variables[variable] = numbered(types, edit ids)
      var seen = Set<Variable>()
      if @holds_constant(program, variable, edit seen) { all.constants.add(variable) }
    }
  }

  names = @fields.keys().group_by(field => field.scope)
  while all.rows.size < ids.size {
    typed = copy ids.key_at(all.rows.size)
    var row = Row { kind: typed.kind, fields: Map(), parts: Map() }
    for step in part_steps {
      row.parts[step] = numbered(@part_types(program, typed, step), edit ids)
    }

    if typed.kind is :instance(class) {
      for Variable { name, .. } in @all[class].lineage.flat_map(scope => names.get(scope) else []) {
        row.fields[name] = numbered(@part_types(program, typed, :field(name)), edit ids)
      }
    }

    all.rows.push(row)
  }

  all
}

fn Row.part(self, step: Step) -> [TypeId] {
  if step is :field(name) and @fields.get(name) is some(types) { return types }
  @parts[step.blurred()]
}

// Returns what the code declares about a place in one of the function's inputs.
pub fn Classes.declared_kinds(self, function: ScopeId, place: Place) -> List<Kind> {
  var types = match place.root {
    :parameter(index) => copy @declared.parameters[(function, index)]
    :outer(variable) if names.kind(variable.name) is :held | :wrapped => return [:unknown]
    :outer(variable) => copy @declared.variables[variable]
    :made(_) => return [:unknown]
  }

  for step in place.path {
    var parts = Set<TypeId>()
    for id in types { parts.extend(@declared.rows[id].part(step)) }
    types = parts.into_list()
  }

  Set.of(types.map(id => {
    kind = @declared.rows[id].kind
    if place.is_deep and kind is not (:scalar | :constant | :foreign) { Kind.unknown } else { kind }
  })).into_list()
}

// Whether the code shows that a variable holds only what can't change, such as a number.
pub fn Classes.is_constant(self, variable: Variable) -> Bool { @declared.constants.has(variable) }
