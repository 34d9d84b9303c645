// Who may see and do what. Queries and mutations get their rows from these functions, and don't
// test the user themselves.
import calls
import server/backend { User }
import server/private_rows
import ./game { Game }
import ./state { State }

// Returns none unless the user is this game's facilitator or one of its players.
pub fn find_game(db: State, user: User, id: Str) -> Game? {
  claim if result is some(found) { found.includes(user.id) }

  stored = try db.games.get(id)
  found = try stored.read(private_rows.read_as(id))
  if found.includes(user.id) { copy found } else { none }
}

// A stranger gets the same answer as for a game that doesn't exist.
pub fn game(db: State, user: User, id: Str) -> Game {
  find_game(db, user, id)
    else fail calls.not_found("That game has been deleted, or you aren't in it.")
}

// The user's games, by id.
pub fn games_of(db: State, user: User) -> List<(Text, Game)> {
  ids = db.games.all_with_key(it => it.member, user.id).keys()
  ids.filter_map(id => some((copy id, try find_game(db, user, id))))
}
