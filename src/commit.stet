// Saves a request's change to the store.
import error
import server/rules
import ./rejection { Rejection }
import ./reserve
import ./state { database, State }

// A change that discards pieces is how an owner frees a full disk, so it has to work on one.
pub type Effect = takes_space | frees_space

const insufficient_storage = 507  // The store reports its failures with HTTP's statuses.

// Whether the store failed for lack of disk or memory.
pub fn is_full(failure: error.Error) -> Bool { failure.status == insufficient_storage }

// The change is on disk when this returns.
pub inline fn commit(effect: Effect, change: pure fn(edit State) fails Rejection) {
  try_once(effect, change) catch error.Error(e) {
    if effect is :takes_space or not is_full(e) or not e.had_no_effect() { fail e }
    _loan = reserve.borrow()
    try_once(effect, change)
  }
}

inline fn try_once(effect: Effect, change: pure fn(edit State) fails Rejection) {
  database.change(rules.no_caller(), (state, tx) => {
    if effect is :frees_space { tx.allow_when_full() }
    change(edit state)
  })
}
