// These tests break each rule in `State.rules` on purpose. The mutations never do, so nothing else
// would notice if a rule were weakened or removed. The same works for a rule that you add.

import ./donor { Details }

const ruth = Donor { details: Details { name: "Ruth" } }

// Returns whether the rules let `user_id` make this edit, starting from a State in which Ann has
// one donor.
fn is_allowed(user_id: Str, role: Int = 0, make_edit: fn(edit State)) -> Bool {
  var before = State {}
  before.donors.insert("1", Private("ann", ruth))
  var after = copy before, tx = saved_state.fake_tx(user_id, Moment.epoch(), role)
  make_edit(edit after)
  saved_state.run_rules(before, after, edit tx)
  tx.broken_rule is none  // It's an Error, whose text() is the rule's message, or else its name.
}

test "only a coordinator sets someone else's name" {
  expect is_allowed("ann", current => current.names.put("ann", "Ann"))
  expect not is_allowed("bo", current => current.names.put("ann", "Ann"))
  expect is_allowed("bo", Role.coordinator.rank(), current => current.names.put("ann", "Ann"))
}

test "only a coordinator adds, removes or assigns a donor" {
  expect not is_allowed("ann", current => current.donors.put("2", Private("ann", ruth)))
  expect not is_allowed("ann", current => current.donors.remove("1"))
  expect not is_allowed("bo", current => current.donors.put("1", Private("bo", ruth)))
  expect is_allowed("cy", Role.coordinator.rank(), current => current.donors.remove("1"))
}

test "only a coordinator changes the settings" {
  expect not is_allowed("ann", current => { current.settings.pacing.after_update = 0 })
  expect is_allowed("cy", Role.coordinator.rank(), current => {
    current.settings.pacing.after_update = 0
  })
}
