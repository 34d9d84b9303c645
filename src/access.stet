// Who may see and do what. Queries and mutations get their rows from these functions, and don't
// test the user themselves.
import calls
import server/backend { User }
import server/private_rows
import ../share/groups { VillageNumber }
import ./game { Game }
import ./invitations
import ./state { Remark, State }

// Returns none unless the user is this game's facilitator or one of its players.
pub fn find_game(db: State, user: User, id: Str) -> Game? {
  claim if result is some(found) { found.includes(user.id) }

  // Each of its people gets the whole game.
  claim if db.games.row(id)?.read(private_rows.read_as(id)) is some(saved)
      and saved.includes(user.id) {
    result == saved
  } else {
    result is none
  }

  stored = try db.games.get(id)
  found = try stored.read(private_rows.read_as(id))
  if found.includes(user.id) { copy found } else { none }
}

// A stranger gets the same answer as for a game that doesn't exist.
pub fn game(db: State, user: User, id: Str) -> Game {
  find_game(db, user, id)
    else fail calls.not_found("That game has been deleted, or you aren't in it.")
}

pub fn facilitated(db: State, user: User, id: Str) -> Game {
  claim if succeeds { result.facilitator == user.id }

  found = game(db, user, id)
  if found.facilitator != user.id { fail calls.forbidden("Only the facilitator can do that.") }
  found
}

// The only village that the user may speak for.
pub fn own_village(game: Game, user: User) -> VillageNumber {
  claim if succeeds { game.players[result] == user.id }

  game.village_of(user.id) else fail calls.forbidden("Only a village's player can do that.")
}

// Returns the game that this code lets someone into, and its id. A code lasts until the bargaining
// opens.
pub fn invited_to(db: State, code: Str) -> (Text, Game) {
  claim if succeeds {
    result.1.invitation == invitations.tidy(code) and result.1.bargain is none
  }

  wanted = invitations.tidy(code)
  if db.games.find(it => it.invitation, wanted) is some((id, stored))
      and stored.read(private_rows.read_as(id)) is some(found)
      and found.invitation == wanted
      and found.bargain is none {
    return (copy id, copy found)
  }

  fail calls.not_found("That invitation is wrong or has been replaced, or its game has begun.")
}

// The user's games, by id.
pub fn games_of(db: State, user: User) -> List<(Text, Game)> {
  ids = db.games.all_with_key(it => it.member, user.id).keys()
  ids.filter_map(id => some((copy id, try find_game(db, user, id))))
}

pub fn hosted_count(db: State, user: User) -> Int {
  games_of(db, user).count(((_, found)) => found.facilitator == user.id)
}

// A game's table talk, with each remark's number.
pub fn remarks(db: State, user: User, id: Str) -> List<(Int, Remark)> {
  claim if not result.is_empty() { find_game(db, user, id) is not none }

  if find_game(db, user, id) is none { return [] }
  reader = private_rows.read_as(id)
  var found = List<(Int, Remark)>()
  for row in db.talk.all().under(id) {
    if row.value().read(reader) is some(remark) { found.push((row.key().1, remark)) }
  }

  found
}
