// These tests break each rule in `State.rules` on purpose. The mutations never do, so nothing else
// would notice if a rule were weakened or removed.
import ../share/groups { Group }
import ../share/proposals { Proposal }
import ../share/samples { Sample }
import ../share/terms { Terms }
import ../share/valleys { Village }
import ./bargain { Bargain }
import ./game { PlaceInClass }
import ./rules/bargain_rules { proposals_in }
import ./rules/changes { inside }

// Ann facilitates. Bo plays the first village, Cy the second, and the third is free.
fn sample_game() -> Game {
  Game {
    title: "Dry Valley",
    facilitator: "ann",
    hosted_at: Moment.epoch(),
    invitation: "CODE",
    valley: Sample.three_farms.valley(),
    players: [some("bo"), some("cy"), none],
  }
}

// Returns the name of the rule that this edit breaks, or "" if it's allowed.
fn broken_by(user_id: Str, before: State, role: Int = 0, make_edit: fn(edit State)) -> Text {
  var after = copy before, tx = saved_state.fake_tx(user_id, Moment.epoch(), role)
  make_edit(edit after)
  saved_state.run_rules(before, after, edit tx)
  tx.broken_rule.map(rule => "{rule.text()}") else ""
}

fn state_with(game: Game) -> State {
  var current = State {}
  current.save_game("1", game)
  current
}

fn broken_in(game: Game, user_id: Str, make_edit: fn(edit Game)) -> Text {
  var edited = copy game
  make_edit(edit edited)
  broken_by(user_id, state_with(game), current => current.save_game("1", edited))
}

test "only staff can set someone else's name" {
  expect broken_by("ann", State {}, current => current.names.put("ann", "Ann")) == ""
  expect broken_by("bo", State {}, current => current.names.put("ann", "Ann")) != ""
  expect broken_by("bo", State {}, Role.staff.rank(), current => current.names.put("ann", "Ann"))
    == ""
}

test "only its facilitator can host or delete a game" {
  empty = Game { ..sample_game(), players: [none, none, none] }
  expect broken_by("ann", State {}, current => current.save_game("1", empty)) == ""
  expect broken_by("bo", State {}, current => current.save_game("1", empty)).contains("host")
  expect broken_by("ann", state_with(empty), current => current.games.remove("1")) == ""
  expect broken_by("bo", state_with(empty), current => current.games.remove("1")).contains("delete")
}

test "only the facilitator can change the map" {
  expect broken_in(sample_game(), "ann", game => game.valley.ground[0] = :meadow) == ""
  expect broken_in(sample_game(), "bo", game => game.valley.ground[0] = :meadow).contains("map")
  expect broken_in(sample_game(), "bo", game => game.invitation = "MINE").contains("map")
  expect broken_in(sample_game(), each("ann", "bo"), game => game.facilitator = "bo") != ""
  expect broken_in(sample_game(), each("ann", "mal"), game => game.hosted_at += 1h) != ""
}

test "nobody is put in a game by someone else" {
  expect broken_in(sample_game(), "di", game => game.players[2] = "di") == ""
  expect broken_in(sample_game(), "ann", game => game.players[2] = "di").contains("didn't choose")
  expect broken_by("ann", State {}, current => current.save_game("1", sample_game())) != ""
}

test "the facilitator can't give a player another village" {
  expect broken_in(sample_game(), "ann", game => game.players.swap(0, each(1, 2)))
    .contains("didn't choose")
  expect broken_in(sample_game(), "ann", game => game.valley.villages.swap(0, 1))
    .contains("didn't choose")

  // This removes Ashby but the last seat, so Bo and Cy would each slide to the next village.
  slide = broken_in(sample_game(), "ann", game => {
    game.remove_village(0)
    game.players = [some("bo"), some("cy")]
  })

  expect slide.contains("didn't choose")
}

test "a village only moves while it has no player, not even the facilitator" {
  played = Game { ..sample_game(), players: [some("bo"), some("ann"), none] }
  expect broken_in(played, "ann", game => game.valley.villages[each(0, 1)].square = 0)
    .contains("didn't choose")
  expect broken_in(played, "ann", game => game.valley.villages.swap(1, 2)).contains("didn't choose")
  expect broken_in(played, "ann", game => game.valley.villages[2].square = 0) == ""
}

test "a player keeps a village that's renamed or renumbered, and may choose another" {
  expect broken_in(sample_game(), "ann", game => game.valley.villages[0].name = "Aston") == ""
  expect broken_in(sample_game(), "ann", game => game.remove_village(0)) == ""
  expect broken_in(sample_game(), "bo", game => game.players.swap(0, 2)) == ""
}

test "only the facilitator can take away someone else's village" {
  expect broken_in(sample_game(), each("ann", "bo"), game => game.players[0] = none) == ""
  expect broken_in(sample_game(), "cy", game => game.players[0] = none).contains("take away")
  expect broken_in(sample_game(), "di", game => game.players[0] = "di").contains("take away")
}

test "a private row's owner is its game's id" {
  before = state_with(sample_game())
  expect broken_by("mal", before, it => it.games.put("1", Private("2", sample_game())))
    .contains("owner")
  expect broken_by("bo", before, it => it.talk.put(("1", 1), Private("2", remark_by("bo"))))
    .contains("owner")
}

// ## Table talk

fn remark_by(author: Str) -> Remark {
  Remark { author, text: "I'll pay it all", said_at: Moment.epoch() }
}

fn say(edit current: State, number: Int, author: Str) {
  current.talk.put(("1", number), Private("1", remark_by(author)))
}

// Bo has made all of these remarks.
fn state_with_talk(count: Int) -> State {
  var current = state_with(sample_game())
  for number in 1..=count { say(edit current, number, "bo") }
  current
}

test "nobody's words are put in another's mouth" {
  expect broken_by("bo", state_with_talk(0), it => say(edit it, 1, "bo")) == ""
  expect broken_by("ann", state_with_talk(0), it => say(edit it, 1, "bo")).contains("mouth")
}

test "only a game's own people add to its talk" {
  member = each("ann", "cy")
  expect broken_by(member, state_with_talk(1), it => say(edit it, 2, member)) == ""
  expect broken_by("mal", state_with_talk(1), it => say(edit it, 2, "mal")).contains("own people")
  expect broken_by("bo", State {}, it => say(edit it, 1, "bo")).contains("own people")
}

test "nobody removes a remark, or writes over it" {
  expect broken_by(each("ann", "cy", "mal"), state_with_talk(2), it => it.talk.remove(("1", 1)))
    .contains("stands")
  expect broken_by("cy", state_with_talk(2), it => say(edit it, 1, "cy")).contains("stands")
}

test "a remark isn't dropped, however many newer ones it has" {
  count = each(2, 199, 200, 1000)
  trimmed = broken_by("cy", state_with_talk(count), it => {
    say(edit it, count + 1, "cy")
    it.talk.remove(("1", each(1, 2)))
  })

  expect trimmed.contains("stands")
}

test "a new remark leaves no gap before it" {
  expect broken_by("cy", state_with_talk(2), it => say(edit it, 4, "cy")).contains("in its place")
}

test "a game's talk is deleted with it" {
  expect broken_by("ann", state_with_talk(1), it => it.games.remove("1")).contains("deleted with")
  with_its_talk = broken_by("ann", state_with_talk(1), it => {
    it.games.remove("1")
    it.talk.remove(("1", 1))
  })

  expect with_its_talk == ""
}

// ## Bargaining

fn seated_game() -> Game {
  Game { ..sample_game(), players: [some("bo"), some("cy"), some("di")] }
}

// Bo has proposed to share with Cy.
fn open_game() -> Game {
  var game = seated_game()
  game.open_bargaining()
  change_bargain(edit game, bargain => bargain.propose(0, Terms.of(Group.first(2), [55, 65])))
  game
}

fn change_bargain<E>(edit game: Game, change: fn(edit Bargain) fails E) {
  if edit game.bargain is some(bargain) { change(edit bargain) }
}

fn broken_by_move<E>(game: Game, user_id: Str, make_move: fn(edit Bargain) fails E) -> Text {
  var edited = copy game
  change_bargain(edit edited, make_move)
  broken_by(user_id, state_with(game), current => current.save_game("1", edited))
}

test "bargaining opens with every village played, at the true prices" {
  true_prices = Bargain { prices: [0, 90, 100, 120, 60, 140, 150, 170] }
  wrong_prices = Bargain { prices: [0, 90, 100, 120, 60, 140, 150, 160] }
  expect broken_in(seated_game(), "ann", game => game.bargain = true_prices) == ""
  expect broken_in(seated_game(), "bo", game => game.bargain = true_prices)
    .contains("opens or ends")
  expect broken_in(seated_game(), "ann", game => game.bargain = wrong_prices)
    .contains("true prices")
  expect broken_in(sample_game(), "ann", game => game.bargain = true_prices).contains("true prices")
  expect broken_by_move(open_game(), "bo", bargain => bargain.end()).contains("opens or ends")
}

test "bargaining doesn't open for a lone village" {
  var lone = seated_game()
  for village in [2, 1] { lone.remove_village(village) }
  expect broken_in(lone, "ann", game => game.bargain = Bargain { prices: [0, 90] })
    .contains("bargaining opens")
}

test "the map, prices and players are fixed once bargaining opens" {
  expect broken_in(open_game(), "ann", game => game.valley.spring = 0).contains("fixed")
  expect broken_in(open_game(), "ann", game => game.players[1] = "ann").contains("fixed")
  expect broken_in(open_game(), "ann", game => game.bargain = none).contains("fixed")
  expect broken_by_move(open_game(), "ann", bargain => bargain.prices[7] = 1).contains("fixed")
}

test "terms never change, and a deal is never undone" {
  dearer = Terms.of(Group.first(2), [20, 100])
  expect broken_by_move(open_game(), "bo", it => it.proposals[0].terms = dearer).contains("terms")

  dealt = half_dealt_game()
  reopened = proposals_in(open_game())
  expect broken_by_move(dealt, "cy", it => it.proposals = reopened).contains("never undone")
  expect broken_by_move(dealt, "ann", it => it.proposals = []).contains("never undone")
}

test "only a village's player speaks for it" {
  alone = Terms.of(Group.only(1), [0, 100])
  (user_id, move) = (each("ann", "bo", "cy"), each("accept", "decline", "propose"))
  broken = broken_by_move(open_game(), user_id, bargain => match move {
    "accept" => bargain.accept(1, 0)
    "decline" => bargain.decline(1, 0)
    else => bargain.propose(1, alone)
  })

  expect if user_id == "cy" { broken == "" } else { broken.contains("speaks for it") }
}

test "a village can't decline a proposal that doesn't name it" {
  expect broken_by_move(open_game(), "di", it => it.proposals[0].status = :declined(2))
    .contains("speaks for it")
}

test "only a deal or the game's end makes a proposal lapse" {
  anyone = each("ann", "bo", "cy", "di", "mal")
  expect broken_by_move(open_game(), anyone, it => it.proposals[0].status = :lapsed)
    .contains("lapse")
}

test "a deal makes a proposal lapse only if they share a village" {
  (cy_alone, di_alone) = (Terms.of(Group.only(1), [0, 100]), Terms.of(Group.only(2), [0, 0, 60]))
  expect broken_by_move(open_game(), "cy", bargain => bargain.propose(1, cy_alone)) == ""
  expect broken_by_move(open_game(), "ann", bargain => bargain.end()) == ""

  unrelated = broken_by_move(open_game(), "di", bargain => {
    bargain.propose(2, di_alone)
    bargain.proposals[0].status = :lapsed
  })

  expect unrelated.contains("lapse")
}

// ## The end

fn ended_game() -> Game {
  var game = open_game()
  change_bargain(edit game, bargain => bargain.end())
  game
}

// Bo and Cy have a deal, and Di has none.
fn half_dealt_game() -> Game {
  var game = open_game()
  change_bargain(edit game, bargain => bargain.accept(1, 0))
  game
}

fn fully_dealt_game() -> Game {
  var game = half_dealt_game()
  change_bargain(edit game, bargain => bargain.propose(2, Terms.of(Group.only(2), [0, 0, 60])))
  game
}

test "a game that's over stays as it ended" {
  expect broken_by_move(ended_game(), "ann", it => it.was_ended = false).contains("stays as it")
  expect broken_by_move(open_game(), "ann", it => it.was_ended = true).contains("stays as it")
  expect broken_by_move(each(ended_game(), fully_dealt_game()), "ann", it => it.end()) == ""

  withdrawn = Proposal { ..proposals_in(open_game())[0], status: :declined(0) }
  expect broken_by_move(
    each(ended_game(), fully_dealt_game()),
    "bo",
    it => it.proposals.push(withdrawn),
  ).contains("stays as it")
}

fn broken_by_deleting(game: Game) -> Text {
  broken_by("ann", state_with(game), current => current.games.remove("1"))
}

test "a game isn't deleted in mid-bargain" {
  for game in [open_game(), half_dealt_game()] {
    expect broken_by_deleting(game).contains("mid-bargain")
  }

  for game in [seated_game(), ended_game(), fully_dealt_game()] {
    expect broken_by_deleting(game) == ""
  }
}

// ## Classes

// Ann facilitates two tables. At table 1, Bo and Cy play the first two villages.
fn class_state() -> State {
  var current = State {}
  current.save_class("c", sample_class())
  current.save_game("1", Game { ..empty_table(1), players: [some("bo"), some("cy"), none] })
  current.save_game("2", empty_table(2))
  current
}

fn sample_class() -> Class {
  Game { title, facilitator, hosted_at, valley, .. } = sample_game()
  Class { title, facilitator, hosted_at, invitation: "CODE", valley, tables: ["1", "2"] }
}

fn empty_table(number: Int) -> Game {
  table = PlaceInClass { class_id: "c", number }
  Game { ..sample_game(), invitation: none, players: [none, none, none], table }
}

fn edit_game(edit current: State, id: Str, make_edit: fn(edit Game)) {
  var game = inside(current.games.get(id)) else panic("the test saved it")
  make_edit(edit game)
  current.save_game(id, game)
}

fn broken_at(id: Str, user_id: Str, make_edit: fn(edit Game)) -> Text {
  broken_by(user_id, class_state(), current => edit_game(edit current, id, make_edit))
}

test "a table's map only loses villages that have no player, down to two" {
  expect broken_at("1", "ann", game => game.remove_village(2)) == ""
  for broken in [
    broken_at("1", "ann", game => game.remove_village(0)),
    broken_at("2", "ann", game => game.valley.ground[0] = :meadow),
    broken_at("2", "ann", game => game.valley.spring = 0),
    broken_at("2", "ann", game => game.valley.villages[0].square = 0),
    broken_at("2", "ann", game => game.rename_village(0, "Aston")),
    broken_at("2", "ann", game => game.add_village(Village { name: "Dunmere", square: 0 })),
    broken_at("2", "ann", game => {
      for village in [2, 1] { game.remove_village(village) }
    }),
  ] {
    expect broken.contains("down to two")
  }
}

fn edit_class(edit current: State, make_edit: fn(edit Class)) {
  var class = inside(current.classes.get("c")) else panic("the test saved it")
  make_edit(edit class)
  current.save_class("c", class)
}

fn broken_in_class(before: State, user_id: Str, make_edit: fn(edit Class)) -> Text {
  broken_by(user_id, before, current => edit_class(edit current, make_edit))
}

fn host_class(edit current: State) {
  current.save_class("c", sample_class())
  for number in 1..=2 { current.save_game("{number}", empty_table(number)) }
}

fn end_class(edit current: State) {
  edit_class(edit current, class => class.has_ended = true)
  for id in ["1", "2"] {
    edit_game(edit current, id, game => game = game.after_class())
  }
}

fn ended_class_state() -> State {
  var current = class_state()
  end_class(edit current)
  current
}

test "only its facilitator can host, change or delete a class" {
  expect broken_by("ann", State {}, current => host_class(edit current)) == ""
  expect broken_by("bo", State {}, it => it.save_class("c", sample_class())).contains("a class")
  expect broken_in_class(class_state(), "ann", class => class.invitation = "NEW") == ""
  expect broken_in_class(class_state(), "bo", class => class.invitation = "NEW")
    .contains("only its")
  expect broken_by("bo", class_state(), current => end_class(edit current)).contains("only its")
  expect broken_by("bo", class_state(), it => it.classes.remove("c")).contains("only its")
  expect broken_by("ann", class_state(), it => it.classes.put("c", Private("1", sample_class())))
    .contains("owner")
}

test "a class keeps its map and its tables, and never reopens" {
  for broken in [
    broken_in_class(class_state(), "ann", class => class.valley.spring = 0),
    broken_in_class(class_state(), "ann", class => class.tables.swap(0, 1)),
    broken_in_class(class_state(), "ann", class => class.facilitator = "bo"),
    broken_in_class(ended_class_state(), "ann", class => class.has_ended = false),
  ] {
    expect broken.contains("never reopens")
  }
}

test "a table comes and goes only with its class" {
  for broken in [
    broken_by("ann", class_state(), it => it.save_game("3", empty_table(3))),
    broken_by("ann", State {}, it => it.save_game("1", empty_table(1))),
    broken_by("ann", class_state(), it => it.remove_game("2")),
    broken_at("2", "ann", game => game.table = none),
    broken_at("2", "ann", game => game.table = PlaceInClass { class_id: "c", number: 1 }),
  ] {
    expect broken.contains("only with its class")
  }
}

test "a class is hosted, ended and deleted with all its tables" {
  expect broken_by("ann", class_state(), current => end_class(edit current)) == ""
  deleted = broken_by("ann", class_state(), current => {
    current.classes.remove("c")
    for id in ["1", "2"] { current.remove_game(id) }
  })

  on_another_map = broken_by("ann", State {}, current => {
    host_class(edit current)
    edit_game(edit current, "2", game => game.valley.spring = 0)
  })

  expect deleted == ""
  for broken in [
    on_another_map,
    broken_by("ann", State {}, it => it.save_class("c", sample_class())),
    broken_in_class(class_state(), "ann", class => class.has_ended = true),
    broken_by("ann", class_state(), it => it.classes.remove("c")),
  ] {
    expect broken.contains("with all its tables")
  }
}

test "a table stops when its class ends, and for good" {
  var short = class_state()
  edit_game(edit short, "1", game => game.remove_village(2))
  var ended = copy short, opened = copy short
  end_class(edit ended)
  prices = [0, 90, 100, 120]
  edit_game(edit opened, "1", game => game.bargain = Bargain { prices })
  still_bargaining = broken_by("ann", opened, current => {
    end_class(edit current)
    edit_game(edit current, "1", game => game.bargain = Bargain { prices })
  })

  for broken in [
    still_bargaining,
    broken_at("2", "ann", game => game = game.after_class()),
    broken_by("ann", ended, it => edit_game(edit it, "1", game => game.bargain = Bargain {
      prices,
    })),
    broken_by("di", ended, it => edit_game(edit it, "2", game => game.players[0] = "di")),
    broken_by("ann", ended, it => it.save_game("2", empty_table(2))),
  ] {
    expect broken.contains("for good")
  }
}

test "nobody has two seats in a class" {
  expect broken_at("2", "di", game => game.players[0] = "di") == ""
  expect broken_at("2", "bo", game => game.players[0] = "bo").contains("two seats")
  moved = broken_by("bo", class_state(), current => {
    edit_game(edit current, "1", game => game.players[0] = none)
    edit_game(edit current, "2", game => game.players[0] = "bo")
  })

  both_at_once = broken_by("di", class_state(), current => {
    for id in ["1", "2"] { edit_game(edit current, id, game => game.players[2] = "di") }
  })

  expect moved == "" and both_at_once.contains("two seats")
}
