// Who plays which village.
import calls { Seen }
import server/backend { After, Tx, User }
import ../share/groups { VillageNumber }
import ../share/valleys { Valley, Village }
import ./access
import ./account
import ./game { Game }
import ./invitations
import ./state { Names, State }

// `village` and `player` are both names. Two people may share one, so the facilitator, who decides
// about them, also gets their `player_id`.
pub data Seat { key village: Text, player: Text?, player_id: Text? = none }

// What someone with an invitation may see. They get `game_id` once they're in the game.
pub data Invitation {
  title: Text,
  facilitator: Text,
  valley: Valley,
  seats: List<Seat>,
  game_id: Text?,
}

pub fn seats_of(names: Names, user: User, game: Game) -> List<Seat> {
  List.filled_by(game.players.size, number => seat_at(names, user, game, number))
}

pub fn seat_at(names: Names, user: User, game: Game, number: VillageNumber) -> Seat {
  Seat {
    village: game.valley.villages[number].name,
    player: game.players[number].map(id => account.name_of(names, id)),
    player_id: if game.facilitator == user.id { game.players[number] } else { none },
  }
}

export query invitation(user: User, db: State, code: Text) -> Invitation {
  (id, game) = access.invited_to(db, code)
  Invitation {
    title: game.title,
    facilitator: account.name_of(db.names, game.facilitator),
    valley: game.valley,
    seats: seats_of(db.names, user, game),
    game_id: if game.includes(user.id) { id } else { none },
  }
}

// `village` is as the page showed it at the press. Returns the game's id.
export mutation join(user: User, edit db: State, code: Text, village: Village) -> Text {
  (id, found) = access.invited_to(db, code)
  var game = copy found
  game.seat(user.id, village.name, village.square)
  db.save_game(id, game)
  id
}

// For the facilitator, or a player who would rather have another village.
export mutation choose(user: User, edit db: State, id: Text, village: Village) {
  var game = access.game(db, user, id)
  game.seat(user.id, village.name, village.square)
  db.save_game(id, game)
}

export mutation leave(user: User, edit db: State, id: Text) {
  var game = access.game(db, user, id)
  number = game.village_of(user.id) else return
  game.unseat(number)
  db.save_game(id, game)
}

export mutation remove_player(user: User, edit db: State, id: Text, seen: Seen<Seat>) {
  var game = access.facilitated(db, user, id)
  number = game.village_named(seen.value.village)
  seen.check_unchanged(seat_at(db.names, user, game, number))
  game.unseat(number)
  db.save_game(id, game)
}

// The old invitation stops working, so that someone who was removed can't come back with it.
export mutation replace_invitation(_user: User, id: Text) -> After<NewInvitation, ()> {
  After(NewInvitation { id, code: invitations.new_code() })
}

data NewInvitation { id: Text, code: Text }

NewInvitation is backend.Change {
  fn save(self, user: User, edit db: State, edit _tx: Tx) {
    var game = access.facilitated(db, user, @id)
    if game.table is not none {
      fail calls.invalid("A table has no invitation but its class's.")
    }

    game.invitation = @code
    db.save_game(@id, game)
  }
}
