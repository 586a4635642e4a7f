// Proves what a request can and can't find. Nothing calls this.
part of commands

// **I never get one matrix's elements for another's.** Pieces are recorded and read by id, and two
// requests only find the same id if they have the same owner, name, label, attempt and step.
pub proof fn matrices_are_never_confused(
  state: State,
  one: Session,
  first: Target,
  other: Session,
  second: Target,
) {
  require state.is_valid()

  claim if one.find(state, first) returns a
      and other.find(state, second) returns b
      and a.id == b.id {
    one.owner == other.owner and first == second
  }
}

// **A step that was given up stays gone until its name is dropped.** So no slow worker can make it
// the draft again, and no piece can seal it.
pub fn stays_gone(edit state: State, key: SeriesKey, version: Version, change: Change) {
  claim if succeeds and (old state).series_of(key).is_gone(version) and change != :drop(key) {
    state.series_of(key).is_gone(version)
  }

  change.apply_to(edit state)
}

// Nor can a request find it.
pub proof fn gone_is_unknown(state: State, session: Session, target: Target) {
  require state.series_of((session.owner, target.name)).is_gone(target.version)

  claim session.find(state, target) fails Rejection.unknown
  claim session.status(state, target) fails Rejection.unknown
}
