// A function that can't tell what `db` is takes `db.add(stock)` for a set's. Its caller may know
// that it's an outside object, whose method is unknown code.
part of walk

// Notes what a method is given, for those of its receivers that only a caller can tell the kind of.
fn Walk.note_deposit(edit self, receiver: Value, method: Str, given: Value, cause: Location) {
  for each in @unsure_receivers(receiver) {
    @log_deposit(Deposit { receiver: each, method }, given, cause)
  }
}

fn Walk.unsure_receivers(self, receiver: Value) -> List<Place> {
  receiver.places().filter(
    place => place.root is not :made(_) and not place.is_deep and @kinds(place).has(:unknown)
  )
}

fn Walk.log_deposit(edit self, deposit: Deposit, given: Value, cause: Location) {
  var changes = List<Change>()
  for object in @state.heap.reach(given) {
    if object is :stored(place) and place.root is not :made(_) {
      changes.push(@as_marked(Change { place, certainty: :unknown_code }, cause))
    }
  }

  for change in changes { @summary.deposits.add(deposit, change, cause) }
  @log_if_shared(changes.filter(change => not change.is_cleared))
}

// In a tangle, a receiver may be all sorts of objects, and that shows nothing of what it is.
const few_receivers = 4

// Returns what a callee gives to the objects that are seen here to be outside ones, by its inputs.
// It's found by a copy of the translation, which would else remember what it saw before the
// changes.
fn Walk.take_deposits(
  edit self,
  edit translation: Translation,
  callee: Summary,
) -> Map<Root, List<Impact>> {
  if callee.deposits.all.is_empty() { return Map() }
  impacts = @follow_deposits(copy translation, callee.deposits)
  if @marks.has_harmless {
    translation.cleared = @cleared_deposits(copy translation, callee.deposits)
  }

  impacts
}

fn Walk.follow_deposits(
  edit self,
  take translation: Translation,
  callee: Deposits,
) -> Map<Root, List<Impact>> {
  var impacts = Map<Root, List<Impact>>()
  for deposit, log in callee.all {
    receiver = if deposit.receiver is some(place) {
      without_unseen(@translate(edit translation, place))
    } else {
      Value()
    }

    if receiver.objects.size > few_receivers { continue }

    // `replay_stores` puts the other outside objects in this function's summary, but not these.
    is_inherited = deposit.receiver is none
      or receiver.places().any(place => @inherits_from_outside(place, deposit.method))
    is_outside = is_inherited or @is_foreign(receiver)
    if not is_outside and @unsure_receivers(receiver).is_empty() { continue }

    for root, changes in log.by_root {
      for change, cause in changes {
        given = @translate(edit translation, change.place)
        @note_deposit(receiver, deposit.method, given, cause)
        if is_inherited {
          @log_deposit(Deposit { ..deposit, receiver: none }, given, cause)
        }

        if not is_outside { continue }

        if @is_supposing { @hand_over(given) }
        if change.is_cleared {
          @expose(given, cause)
          continue
        }

        landed = given.places().map(place => Change { place, certainty: :unknown_code })
        impacts.get_or_insert(root, []).push(Impact { change, cause, landed })
      }
    }
  }

  impacts
}

// Watches the inputs that a call has only given to outside objects.
fn Walk.note_deposited(
  edit self,
  callee: ScopeId,
  deposited: Map<Root, List<Impact>>,
  arguments: [Passed],
  at: Expr,
) {
  for root, impacts in deposited {
    match root {
      :parameter(index) => @note_argument(callee, index, arguments, impacts, at)
      :outer(holder) => for impact in impacts { @note_holder(callee, holder, impact, at) }
      :made(_) => panic("a deposit is of an input")
    }
  }
}
