// One game, from setting up to the last deal.
import calls { CallError }
import ../share/grid { Square }
import ../share/groups { VillageNumber }
import ../share/proposals { is_in_a_deal }
import ../share/survey { Survey }
import ../share/valleys { Valley, Village, VillageName }
import ./bargain { Bargain }

// A form shows the message that follows each `where`.
pub type Title = Text
  where not it.is_blank() and it.char_count() <= 60, "Enter a title of up to 60 characters."

// A table is `not_played` if its class ended before it opened.
pub type Stage = setting_up | bargaining | finished | not_played

// A game in a class is one of its tables, and this says which. They're numbered from 1.
pub data PlaceInClass { class_id: Text, number: Int, class_has_ended: Bool = false }

// `facilitator` and `players` are user ids, and `players` is by village.
pub data Game {
  title: Title,
  facilitator: Text,
  hosted_at: Moment,
  invitation: Text?,  // none for a table of a class
  valley: Valley,
  players: List<Text?>,
  bargain: Bargain? = none,     // none until the bargaining opens
  table: PlaceInClass? = none,  // none outside a class
}
  where players.size == valley.villages.size,
    play_once(players),
    table is none or (invitation is none and players.all(player => player != facilitator))

// Whether nobody plays two villages.
pub fn play_once(players: [Text?]) -> Bool {
  every i, one in players {
    every j, other in players { i == j or one is none or one != other }
  }
}

// Whether this person is the facilitator or a player.
pub fn Game.includes(self, user_id: Str) -> Bool {
  claim result == (user_id == @facilitator or any player in @players { player == user_id })

  user_id == @facilitator or @village_of(user_id) is not none
}

pub fn Game.village_of(self, user_id: Str) -> VillageNumber? {
  claim if result is some(number) {
    @players[number] == user_id
  } else {
    @players.all(player => player != user_id)
  }

  @players.find_where(player => player == user_id)
}

pub fn Game.stage(self) -> Stage {
  // The rules see to it that a game opens with a price for each group, and keeps those.
  require @bargain is none or @bargain?.prices.size == Int(@valley.everyone().bits) + 1
  claim (result is (:setting_up | :not_played)) == (@bargain is none)
  claim (result is :not_played) == (@bargain is none and @table?.class_has_ended == true)

  // A game ends when the facilitator ends it, or when every village is in a deal.
  claim if @bargain is some(opened) {
    (result is :finished)
      == (opened.was_ended
        or every number in 0..@valley.villages.size { is_in_a_deal(opened.proposals, number) })
  }

  bargain = @bargain else return if @class_has_ended() { :not_played } else { :setting_up }
  if bargain.is_over() { :finished } else { :bargaining }
}

fn Game.class_has_ended(self) -> Bool { @table?.class_has_ended == true }

// ## Setting up

pub fn Game.check_setting_up(self) {
  if @bargain is not none {
    fail calls.invalid("The bargaining has opened, so the map and the players are fixed.")
  }

  if @class_has_ended() {
    fail calls.invalid("The class has ended, so this table won't be played.")
  }
}

// Until bargaining opens, calls name a village and don't number it, since removing one renumbers
// the rest.
pub fn Game.village_named(self, name: Str) -> VillageNumber {
  @find_village(name) else fail no_longer_there(name)
}

fn Game.find_village(self, name: Str) -> VillageNumber? {
  @valley.villages.find_where(village => village.name == name)
}

fn no_longer_there(name: Str) -> CallError {
  calls.invalid("The facilitator has just renamed or removed {name}.")
}

// Gives someone the village that they picked, in place of any that they had. `shown_on` is the
// square on which their page showed it. A class's invitation sends none, since a table's villages
// never move.
// allow(slow-guard): there are eight players at most.
pub fn Game.seat(edit self, user_id: Str, name: Str, shown_on: Square?) {
  claim never panics
  claim if succeeds { (old self).is_reseated_as(self, user_id) }

  @check_setting_up()
  number = @check_pick(user_id, name, shown_on)
  if @village_of(user_id) is some(earlier) { @players[earlier] = none }
  @players[number] = Text(user_id)
}

// Returns the village's number, or fails with the first reason why this person can't have it.
fn Game.check_pick(self, user_id: Str, name: Str, shown_on: Square?) -> VillageNumber {
  match @find_village(name) {
    some(number) if shown_on is some(square) and square != @valley.villages[number].square => {
      now_on = grid.name_of(@valley.villages[number].square)
      fail calls.invalid("{name} has moved to {now_on}. Look at the map, and choose again.")
    }
    _ if @table is not none and user_id == @facilitator =>
      fail calls.forbidden("You see every table of your class, so you can't play at one.")
    none => fail no_longer_there(name)
    some(number) if @players[number] is some(player) and player != user_id =>
      fail calls.invalid("Someone has just taken {name}. Choose another village.")
    some(number) => number
  }
}

// Whether nothing has changed but this person's seat, in a game that's setting up.
pub spec fn Game.is_reseated_as(self, now: Game, user_id: Str) -> Bool {
  @bargain is none
    and now.bargain is none
    and @table?.class_has_ended != true
    and identical((now.title, now.facilitator, now.hosted_at), (@title, @facilitator, @hosted_at))
    and identical((now.invitation, now.valley, now.table), (@invitation, @valley, @table))
    and every number, player in now.players {
      player == @players[number]
        or (@players[number] is none and player == user_id)
        or (@players[number] == user_id and player is none)
    }
}

// allow(slow-guard): there are eight players at most.
pub fn Game.unseat(edit self, number: VillageNumber) {
  @check_setting_up()
  @players[number] = none
}

// allow(slow-guard): there are eight villages at most.
pub fn Game.add_village(edit self, take village: Village) {
  @valley.villages.push(village)
  @players.push(none)
}

pub fn Game.rename_village(edit self, number: VillageNumber, name: VillageName) {
  claim every i, was in old @valley.villages { @valley.villages[i].square == was.square }

  @valley.villages[number].name = name
}

// allow(slow-guard): there are eight villages at most.
pub fn Game.remove_village(edit self, number: VillageNumber) {
  _ = @valley.villages.remove(number)
  _ = @players.remove(number)
}

// ## Bargaining

// Prices every group once, so that no later move has to.
pub fn Game.open_bargaining(edit self) {
  if @bargain is not none { fail calls.invalid("The bargaining has already opened.") }
  @check_setting_up()
  if @players.size < 2 { fail calls.invalid("A game needs at least two villages.") }
  if @players.find(none) is some(number) {
    fail calls.invalid("{@valley.villages[number].name} has no player yet.")
  }

  @bargain = Bargain { prices: Survey(@valley).prices() }
}

// Whether `now` is this game just after its bargaining has opened.
pub spec fn Game.has_opened_as(self, now: Game) -> Bool {
  @bargain is none
    and @table?.class_has_ended != true
    and @players.size >= 2
    and @players.all(player => player is not none)
    and now.bargain is some(bargain)
    and identical(now, Game { ..self, bargain: now.bargain })
    and bargain.prices == Survey(@valley).prices()
    and bargain.proposals.is_empty()
    and not bargain.was_ended
}

pub fn Game.opened_bargain(self) -> Bargain {
  @bargain else fail calls.invalid("The bargaining hasn't opened yet.")
}

// This table once its class has ended, which ends its bargaining or else leaves it not played.
// allow(slow-guard): there are eight players at most.
pub fn Game.after_class(self) -> Game {
  claim if @table is not none { @has_ended_as(result) }

  var game = copy self
  if edit game.table is some(table) { table.class_has_ended = true }
  if edit game.bargain is some(bargain) { bargain.end() }
  game
}

pub spec fn Game.has_ended_as(self, now: Game) -> Bool {
  identical(now, Game { ..self, bargain: now.bargain, table: now.table })
    and @table is some(table)
    and identical(now.table, some(PlaceInClass { ..table, class_has_ended: true }))
    and match (@bargain, now.bargain) {
      (some(was), some(ended)) => was.has_ended_as(ended)
      (none, none) => true
      else => false
    }
}
