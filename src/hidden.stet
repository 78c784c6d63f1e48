// A callee that doesn't know an object's class takes `depot.water` or `depot["north"] = 0` at face
// value. Its caller may know that a property or a special method goes further down.
part of walk

const changing_methods = [
  "__setitem__", "__delitem__", "__iadd__", "__isub__", "__imul__", "__ior__", "__iand__",
  "__ixor__",
]

// Returns a change to all of the first object on the way whose own code does so.
fn Walk.hidden_change(
  edit self,
  edit translation: Translation,
  callee: ScopeId,
  change: Change,
) -> Change? {
  if change.certainty.is_out_of_sight() or @classes.all.is_empty() { return none }

  path = change.place.path
  var owner = Place { root: change.place.root }
  for size in 0..=path.size {
    if size > 0 { owner.path.push(path[size - 1]) }
    for class in @classes_at(edit translation, owner) {
      is_hidden = match (path.get(size), change.slot) {
        (some(:field(name)), _) if not is_private(name) and not @classes.declares(class, name) =>
          @goes_further(class, "__getattr__")
        (some(step), _) => reading_methods(step).any(name => @goes_further(class, name))
        (none, some(:field(name))) => @goes_further(class, name)
          or (not is_private(name) and @goes_further(class, "__setattr__"))
        (none, _) => changing_methods.any(name => @goes_further(class, name))
      }

      if is_hidden and not @classes.declared_kinds(callee, owner).has(:instance(class)) {
        return Change { ..change, place: owner.with_contents(), slot: none }
      }
    }
  }

  none
}

// The classes that the caller knows for the objects at one of the callee's places.
fn Walk.classes_at(edit self, edit translation: Translation, place: Place) -> List<ScopeId> {
  if translation.classes.get(place) is some(known) { return known }
  classes = @kinds_of(@translate(edit translation, place))
    .filter_map(kind => if kind is :instance(class) { class } else { none })
  translation.classes[place] = classes
  classes
}

// Whether it's a property or a special method that gets to more than its object's own fields.
fn Walk.goes_further(edit self, class: ScopeId, name: Str) -> Bool {
  member = @classes.member(class, name) else return false
  @program.outer_value(member).objects.any(
    object => object is :definition(id)
      and (name.starts_with("__") or @program.role(id) == :property)
      and @summary_of(id).goes_below_fields()
  )
}
