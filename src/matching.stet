// Matches a call's arguments to a function's parameters.
import ./places { Step }
import ./syntax { Parameter, Passing }

pub data Source {
  argument: Size,
  taken_from: Step? = none,  // the part of a `*items` or `**options` argument
  put_in: Step? = none,      // its place in a `*args` or `**kwargs` parameter
}

// Returns the arguments that the parameter at this index may get.
pub fn sources(parameters: [Parameter], index: Size, passings: [Passing]) -> List<Source> {
  require index < parameters.size

  parameter = parameters[index]
  first_star = passings.find(:star) else passings.size
  is_by_position = parameter.kind is :positional_only | :ordinary
  if is_by_position and index < first_star and passings[index] == :positional {
    return [Source { argument: index }]
  }

  if takes_keyword(parameter, parameter.name)
      and passings.find(:keyword(parameter.name)) is some(argument) {
    return [Source { argument }]
  }

  var found = List<Source>()
  for argument, passing in passings {
    found.push(match (parameter.kind, passing) {
      (:star, :positional) if argument > first_star => Source { argument, put_in: :any_item }
      (:star, :positional) if argument >= index => Source {
        argument,
        put_in: :position(argument - index),
      }
      (:star, :star) => Source { argument, taken_from: :member, put_in: :any_item }
      (:double_star, :keyword(name))
        if not parameters.any(each => takes_keyword(each, name)) => Source {
          argument,
          put_in: :key(name),
        }
      (:double_star, :double_star) => Source { argument, taken_from: :any_item, put_in: :any_item }
      (:ordinary | :keyword_only, :double_star) => Source {
        argument,
        taken_from: :key(parameter.name),
      }
      (_, :star) if is_by_position and argument == first_star and index >= argument => Source {
        argument,
        taken_from: :position(index - argument),
      }
      (_, :star) if is_by_position => Source { argument, taken_from: :member }
      (_, :positional) if is_by_position and argument > first_star => Source { argument }
      else => continue
    })
  }

  found
}

fn takes_keyword(parameter: Parameter, name: Str) -> Bool {
  parameter.kind is :ordinary | :keyword_only and parameter.name == name
}

// Whether a parameter with these sources could still be left to its default.
pub fn may_default(found: [Source]) -> Bool { found.all(source => source.taken_from is not none) }

// Outside code may put arguments of its own between those that a function was given already and the
// items of `args=`. Returns each such run of arguments that leaves no required parameter unfilled.
pub fn placings(
  parameters: [Parameter],
  earlier: [Passing],
  items: [Passing],
) -> List<List<Passing>> {
  // What's been given by keyword ends the parameters that can be filled by position.
  room = parameters.find_where(
    each => each.kind is not (:positional_only | :ordinary) or earlier.has(:keyword(each.name))
  ) else parameters.size
  required = parameters[..room].count(each => not each.is_optional)
  has_star = parameters.get(room)?.kind == :star
  filled = earlier.count(each => each == :positional)
  count = items.count(each => each == :positional)

  var found = List<List<Passing>>()
  for start in filled..=max(room, filled) {
    is_enough = start + count >= required or items.has(:star) or earlier.has(:double_star)
    if not is_enough or (start + count > room and not has_star) { continue }
    var leading = List.filled(start - filled, Passing.positional)
    if start >= room { leading.push(:star) }  // They may be anywhere in `*args`.
    found.push(leading)
  }

  found
}
