fn change_at(path: [Step], certainty: Certainty = :known) -> Change {
  Change { place: Place { root: :parameter(0), path }, certainty }
}

expect needed_depth([]) == :levels(0)
expect needed_depth([change_at([])]) == :levels(1)
expect needed_depth([change_at([:member, :key("stops")]), change_at([])]) == :levels(3)
expect needed_depth([change_at([]), change_at([], :unknown_code)]) == :deep

expect verdict([]) == :harmless
expect verdict([change_at([], :unknown_code)]) == :in_doubt
expect verdict([change_at([], :if_container), change_at([])]) == :changed
