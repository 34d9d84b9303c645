// The facilitator's changes to a game's map. Where a call takes a `village`, that's its name.
import calls { Seen }
import unicode
import server/backend { User }
import ../share/grid { Square }
import ../share/groups { VillageNumber, max_villages }
import ../share/samples { stock_names }
import ../share/valleys { Terrain, Valley, Village, VillageName }
import ./access
import ./game { Game }
import ./rules/game_rules
import ./seats { Seat, seat_at }
import ./state { State, game_in }

export mutation paint(user: User, edit db: State, id: Text, square: Square, terrain: Terrain) {
  var game = editable(db, user, id)
  game.valley.ground[square] = terrain
  db.save_game(id, game)
}

export mutation move_spring(user: User, edit db: State, id: Text, square: Square) {
  var game = editable(db, user, id)
  check_free(game.valley, square)
  game.valley.spring = square
  db.save_game(id, game)
}

// It gets a name that's free, which the facilitator can then change.
export mutation add_village(user: User, edit db: State, id: Text, square: Square) {
  var game = editable(db, user, id)
  if game.valley.villages.size == max_villages {
    fail calls.invalid("A game has room for {max_villages} villages.")
  }

  check_free(game.valley, square)
  name = stock_names.first_where(it => find_name(game.valley, it) is none)
    else panic("there's a stock name for each village")

  game.add_village(Village { name, square })
  db.save_game(id, game)
}

export mutation move_village(user: User, edit db: State, id: Text, village: Text, square: Square) {
  var game = editable(db, user, id)
  number = game.village_named(village)
  if game.players[number] is not none {
    fail calls.invalid("{village} has a player. To move it, free the seat first.")
  }

  check_free(game.valley, square)
  game.valley.villages[number].square = square
  db.save_game(id, game)
}

// This can't undo a renaming from another tab, since the old name would no longer be found.
export mutation rename_village(
  user: User,
  edit db: State,
  id: Text,
  village: Text,
  name: VillageName,
) {
  var game = editable(db, user, id)
  number = game.village_named(village)
  if as_read(name).is_empty() { fail calls.invalid("Enter a name.", field: "name") }
  trimmed = VillageName.of(unicode.trim(name)) else panic("a name that can be read isn't blank")
  if find_name(game.valley, trimmed) is some(other) and other != number {
    fail calls.invalid("Another village has that name.", field: "name")
  }

  spec was = game
  game.rename_village(number, trimmed)

  // The proof of `State.rules` doesn't find this by itself.
  prove game_rules.players_chose_their_villages(was, game, user.id)
  db.save_game(id, game)
}

// Its player leaves the game with it, so this is refused if that isn't who the facilitator saw.
export mutation remove_village(user: User, edit db: State, id: Text, seen: Seen<Seat>) {
  var game = access.facilitated(db, user, id)
  game.check_setting_up()
  number = game.village_named(seen.value.village)
  seen.check_unchanged(seat_at(db.names, user, game, number))
  if game.table is not none { check_table_can_spare(game, number) }
  game.remove_village(number)
  db.save_game(id, game)
}

// In a class, a village is only removed so that a short table can play.
fn check_table_can_spare(game: Game, number: VillageNumber) {
  if game.players[number] is not none {
    fail calls.invalid("{game.valley.villages[number].name} has a player, so it can't be removed.")
  }

  if game.players.size <= 2 { fail calls.invalid("A table keeps at least two villages.") }
}

fn editable(db: State, user: User, id: Str) -> Game {
  claim if succeeds { identical(game_in(db.games, id), some(result)) }

  game = access.facilitated(db, user, id)
  if game.table is not none { fail calls.invalid("A class's map can't be edited.") }
  game.check_setting_up()
  game
}

fn check_free(valley: Valley, square: Square) {
  if valley.name_at(square) is some(name) { fail calls.invalid("{name} is on that square.") }
}

// Two names count as the same if they'd be read as the same.
fn find_name(valley: Valley, name: Str) -> Int? {
  valley.villages.find_where(village => as_read(village.name) == as_read(name))
}

// A page shows any run of spaces as one, and some characters not at all.
fn as_read(name: Str) -> Text {
  var visible = ""
  for letter in name.chars {
    if not unicode.is_default_ignorable(letter) { visible.push_char(letter) }
  }

  unicode.name_key(unicode.words(visible).join(" "))
}
