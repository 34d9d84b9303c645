// These tests break each rule in `State.rules` on purpose. The mutations never do, so nothing else
// would notice if a rule were weakened or removed.
import ../share/samples { Sample }

// Ann facilitates. Bo plays the first village, Cy the second, and the third is free.
fn sample_game() -> Game {
  Game {
    title: "Dry Valley",
    facilitator: "ann",
    hosted_at: Moment.epoch(),
    invitation: "CODE",
    valley: Sample.three_farms.valley(),
    players: [some("bo"), some("cy"), none],
  }
}

// Returns the name of the rule that this edit breaks, or "" if it's allowed.
fn broken_by(user_id: Str, before: State, role: Int = 0, make_edit: fn(edit State)) -> Text {
  var after = copy before, tx = saved_state.fake_tx(user_id, Moment.epoch(), role)
  make_edit(edit after)
  saved_state.run_rules(before, after, edit tx)
  tx.broken_rule.map(rule => "{rule.text()}") else ""
}

fn state_with(game: Game) -> State {
  var current = State {}
  current.save_game("1", game)
  current
}

fn broken_in(game: Game, user_id: Str, make_edit: fn(edit Game)) -> Text {
  var edited = copy game
  make_edit(edit edited)
  broken_by(user_id, state_with(game), current => current.save_game("1", edited))
}

test "only staff can set someone else's name" {
  expect broken_by("ann", State {}, current => current.names.put("ann", "Ann")) == ""
  expect broken_by("bo", State {}, current => current.names.put("ann", "Ann")) != ""
  expect broken_by("bo", State {}, Role.staff.rank(), current => current.names.put("ann", "Ann"))
    == ""
}

test "only its facilitator can host or delete a game" {
  empty = Game { ..sample_game(), players: [none, none, none] }
  expect broken_by("ann", State {}, current => current.save_game("1", empty)) == ""
  expect broken_by("bo", State {}, current => current.save_game("1", empty)).contains("host")
  expect broken_by("ann", state_with(empty), current => current.games.remove("1")) == ""
  expect broken_by("bo", state_with(empty), current => current.games.remove("1")).contains("delete")
}

test "only the facilitator can change the map" {
  expect broken_in(sample_game(), "ann", game => game.valley.ground[0] = :meadow) == ""
  expect broken_in(sample_game(), "bo", game => game.valley.ground[0] = :meadow).contains("map")
  expect broken_in(sample_game(), "bo", game => game.invitation = "MINE").contains("map")
  expect broken_in(sample_game(), each("ann", "bo"), game => game.facilitator = "bo") != ""
}

test "nobody is put in a game by someone else" {
  expect broken_in(sample_game(), "di", game => game.players[2] = "di") == ""
  expect broken_in(sample_game(), "ann", game => game.players[2] = "di").contains("put in a game")
  expect broken_by("ann", State {}, current => current.save_game("1", sample_game())) != ""
}

test "only the facilitator can take away someone else's village" {
  expect broken_in(sample_game(), each("ann", "bo"), game => game.players[0] = none) == ""
  expect broken_in(sample_game(), "cy", game => game.players[0] = none).contains("take away")
  expect broken_in(sample_game(), "di", game => game.players[0] = "di").contains("take away")
}
