// These tests break each rule in `State.rules` on purpose. The mutations never do, so nothing else
// would notice if a rule were weakened or removed.
import ../share/samples { Sample }

// Returns whether the rules let `user_id` make this edit, starting from a State in which Ann hosts
// a game.
fn is_allowed(user_id: Str, role: Int = 0, make_edit: fn(edit State)) -> Bool {
  var before = State {}
  before.games.insert("1", Private("1", hosted_by("ann")))
  var after = copy before, tx = saved_state.fake_tx(user_id, Moment.epoch(), role)
  make_edit(edit after)
  saved_state.run_rules(before, after, edit tx)
  tx.broken_rule is none  // It's an Error, whose text() is the rule's message, or else its name.
}

test "only staff can set someone else's name" {
  expect is_allowed("ann", current => current.names.put("ann", "Ann"))
  expect not is_allowed("bo", current => current.names.put("ann", "Ann"))
  expect is_allowed("bo", Role.staff.rank(), current => current.names.put("ann", "Ann"))
}

fn hosted_by(facilitator: Str) -> Game {
  Game {
    title: "Dry Valley",
    facilitator,
    hosted_at: Moment.epoch(),
    valley: Sample.three_farms.valley(),
  }
}

test "only its facilitator can host, change or delete a game" {
  expect is_allowed("ann", current => current.games.remove("1"))
  expect not is_allowed("bo", current => current.games.remove("1"))
  expect is_allowed("bo", current => current.games.put("2", Private("2", hosted_by("bo"))))
  expect not is_allowed("bo", current => current.games.put("2", Private("2", hosted_by("ann"))))
}
