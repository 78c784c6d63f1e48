// Supposes that `getattr(plans, name)` may be any of the object's methods, or a module's functions.
part of walk

// The functions that a computed name may find.
fn Walk.found_by_name(edit self, owner: Value, at: Expr) -> Value {
  var found = Value()
  for object in owner.union(union_of(owner.places(), place => @set_up_code(place))).objects {
    match object {
      :module(path) => found.include(@functions_of_module(path))
      :definition(class) if @program.is_class(class) => found.include(@methods_of(class))
      :stored(place) => {
        for kind in @seen_kinds(place) {
          if kind == :unknown and place.root is :parameter(_) {
            @summary.searched_by_name.add(object)
          }

          :instance(class) = kind else continue
          methods = @methods_of(class)
          found.include(methods)

          // A bound method holds its object, which matters only if it changes something there.
          if methods.objects.any(each => each is :callback(id, _) and @changes_held_data(id)) {
            found.add(object)
          }
        }
      }
      else => {}
    }
  }

  if @limit.takes_all(found.objects.size, @location(at)) { found } else { Value() }
}

// A shared variable may hold a module or a class, as after `plans = scenarios`.
fn Walk.set_up_code(self, place: Place) -> Value {
  Value.of_all(@set_up_at(place).objects.filter(object => object is :module(_) | :definition(_)))
}

fn Walk.methods_of(self, class: ScopeId) -> Value {
  names = @classes.all[class].lineage.flat_map(scope => @names_to_find(scope))
  union_of(names.filter_map(name => @classes.member(class, name)), member => @methods_in(member))
}

fn Walk.functions_of_module(self, path: Str) -> Value {
  scope = @program.modules.get(path) else return Value()
  union_of(@names_to_find(scope), name => @methods_in(Variable { scope, name }))
}

fn Walk.names_to_find(self, scope: ScopeId) -> List<Text> {
  @program.namespaces[scope].bindings.keys()
    .filter(name => not name.starts_with("__") and names.kind(name) == :written)
}

// A helper may not know the class of what it's given. If it calls what it finds there, or gives
// that to unknown code, then its caller has handed it all the methods.
fn Walk.hand_over_by_name(edit self, edit translation: Translation, callee: Summary, at: Expr) {
  for place in callee.searched_by_name.places() {
    found = place.child(:any_field)
    is_run = callee.changes.by_root.get(place.root) is some(changes)
      and changes.any((each, _) => each.certainty.is_out_of_sight() and each.place.overlaps(found))
    if is_run {
      methods = @found_by_name(@translate(edit translation, place), at)
      @current.handed.extend(@functions_among(methods.objects))
    }
  }
}
