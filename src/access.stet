// Who may see and do what. Queries and mutations get their rows from these functions, and don't
// test the user themselves.
import calls
import server/backend { User }
import server/private_rows { Private, Reader }
import ../share/groups { VillageNumber }
import ./class { Class }
import ./game { Game }
import ./invitations
import ./state { Remark, State }

// Returns none unless the user is this game's facilitator or one of its players.
pub fn find_game(db: State, user: User, id: Str) -> Game? {
  claim if result is some(found) { found.includes(user.id) }

  // Each of its people gets the whole game.
  claim if saved_game(db, id) is some(saved) and saved.includes(user.id) {
    result == saved
  } else {
    result is none
  }

  stored = try db.games.get(id)
  found = try stored.read(private_rows.read_as(id))
  if found.includes(user.id) { copy found } else { none }
}

pub spec fn saved_game(db: State, id: Str) -> Game? {
  db.games.row(id)?.read(private_rows.read_as(id))
}

// A stranger gets the same answer as for a game that doesn't exist.
pub fn game(db: State, user: User, id: Str) -> Game {
  find_game(db, user, id)
    else fail calls.not_found("That game has been deleted, or you aren't in it.")
}

pub fn facilitated(db: State, user: User, id: Str) -> Game {
  claim if succeeds { result.facilitator == user.id }

  found = game(db, user, id)
  if found.facilitator != user.id { fail calls.forbidden("Only the facilitator can do that.") }
  found
}

// The only village that the user may speak for.
pub fn own_village(game: Game, user: User) -> VillageNumber {
  claim if succeeds { game.players[result] == user.id }

  game.village_of(user.id) else fail calls.forbidden("Only a village's player can do that.")
}

// Returns the game that this code lets someone into, and its id. A code lasts until the bargaining
// opens.
pub fn invited_to(db: State, code: Str) -> (Text, Game) {
  claim if succeeds {
    result.1.invitation == invitations.tidy(code) and result.1.bargain is none
  }

  claim if succeeds { saved_game(db, result.0) == result.1 }
  claim every id: Text {
    if saved_game(db, id) is some(saved)
        and saved.invitation == invitations.tidy(code)
        and saved.bargain is none {
      succeeds and result.0 == id
    }
  }

  wanted = invitations.tidy(code)
  if db.games.find(it => it.invitation, wanted) is some((id, stored))
      and stored.read(private_rows.read_as(id)) is some(found)
      and found.invitation == wanted
      and found.bargain is none {
    return (copy id, copy found)
  }

  fail calls.not_found("That invitation is wrong or has been replaced, or its game has begun.")
}

// The user's games, by id.
pub fn games_of(db: State, user: User) -> List<(Text, Game)> {
  found = game_ids(db, user).map(id => (copy id, find_game(db, user, id)))
  leave_out_missing(found)
}

fn leave_out_missing<T: Copy + Owned>(found: [(Text, T?)]) -> List<(Text, T)> {
  found.filter_map(((id, row)) => some((copy id, copy try row)))
}

// The claims pin this list down, so that privacy_proof.stet can compare it between two stores.
pub fn game_ids(db: State, user: User) -> List<Text> {
  claim result.strictly_sorted((one, other) => one < other)
  claim every id: Text {
    result.has(id)
      == (db.games.row(id) is some(stored)
        and stored.read(private_rows.read_as(stored.owner))?.includes(user.id) == true)
  }

  db.games.all_with_key(it => it.member, user.id).keys()
}

pub fn hosted_count(db: State, user: User) -> Int {
  // With a claim to go by, the proof of the rules needn't look into the index, where it gets lost.
  claim result >= 0

  games_of(db, user).count(((_, found)) => found.facilitator == user.id)
}

// A game's table talk, with each remark's number.
pub fn remarks(db: State, user: User, id: Str) -> List<(Int, Remark)> {
  claim if not result.is_empty() { find_game(db, user, id) is not none }

  // Each of the game's people gets all of it.
  claim every number: Int {
    if find_game(db, user, id) is not none
        and db.talk.row((id, number))?.read(private_rows.read_as(id)) is some(remark) {
      result.has((number, remark))
    }
  }

  // They get nothing else, and nothing twice, so the limits can count these.
  claim result.strictly_sorted((one, other) => one.0 < other.0)
  claim every said in result {
    db.talk.row((id, said.0))?.read(private_rows.read_as(id)) == said.1
  }

  if find_game(db, user, id) is none { return [] }
  open_remarks(talk_rows(db, id), private_rows.read_as(id))
}

// This is pub for privacy_proof.stet. A reply mustn't use it, since even its size is a secret.
pub fn talk_rows(db: State, id: Str) -> List<((Text, Int), Private<Remark>)> {
  claim result.strictly_sorted((one, other) => one.0 < other.0)
  claim every row in result { row.0.0 == id and db.talk.row(row.0) == row.1 }
  claim every key: (Text, Int) {
    if key.0 == id and db.talk.row(key) is some(stored) { result.has((key, stored)) }
  }

  db.talk.all().under(id).to_list()
}

fn open_remarks(rows: [((Text, Int), Private<Remark>)], reader: Reader) -> List<(Int, Remark)> {
  claim every row in rows {
    if row.1.read(reader) is some(remark) { result.has((row.0.1, remark)) }
  }

  claim every said in result {
    any row in rows { row.0.1 == said.0 and row.1.read(reader) == said.1 }
  }

  claim if rows.strictly_sorted((one, other) => one.0.1 < other.0.1) {
    result.strictly_sorted((one, other) => one.0 < other.0)
  }

  rows.filter_map(((key, stored)) => some((key.1, copy try stored.read(reader))))
}

// ## Classes

// Returns none unless the user is this class's facilitator.
pub fn find_class(db: State, user: User, id: Str) -> Class? {
  claim if saved_class(db, id) is some(saved) and saved.facilitator == user.id {
    result == saved
  } else {
    result is none
  }

  stored = try db.classes.get(id)
  found = try stored.read(private_rows.read_as(id))
  if found.facilitator == user.id { copy found } else { none }
}

pub spec fn saved_class(db: State, id: Str) -> Class? {
  db.classes.row(id)?.read(private_rows.read_as(id))
}

// Anyone else gets the same answer as for a class that doesn't exist.
pub fn class(db: State, user: User, id: Str) -> Class {
  find_class(db, user, id)
    else fail calls.not_found("That class has been deleted, or you aren't its facilitator.")
}

// The classes that the user hosts, by id.
pub fn classes_of(db: State, user: User) -> List<(Text, Class)> {
  ids = db.classes.all_with_key(it => it.facilitator, user.id).keys()
  leave_out_missing(ids.map(id => (copy id, find_class(db, user, id))))
}

// Returns the class that this code lets someone into, and its id. A code lasts until the class
// ends.
pub fn invited_to_class(db: State, code: Str) -> (Text, Class) {
  claim if succeeds {
    result.1.invitation == invitations.tidy(code) and not result.1.has_ended
  }

  claim if succeeds { saved_class(db, result.0) == result.1 }

  wanted = invitations.tidy(code)
  if db.classes.find(it => it.invitation, wanted) is some((id, stored))
      and stored.read(private_rows.read_as(id)) is some(found)
      and found.invitation == wanted
      and not found.has_ended {
    return (copy id, copy found)
  }

  fail calls.not_found("That invitation is wrong or has been replaced, or its class has ended.")
}

// One of a class's tables. `id` is its game's.
pub data Table { id: Text, number: Int, game: Game }

// The tables that a class's invitation shows, which are those that haven't opened.
pub fn waiting_tables(db: State, code: Str) -> List<Table> {
  (_, class) = invited_to_class(db, code)
  number_tables(class, class.tables.map(id => unopened(db, id)))
}

fn unopened(db: State, id: Str) -> Game? {
  found = try any_game(db, id)
  if found.bargain is none { found } else { none }
}

// Returns a class and all its tables, for the comparison alone. That's for its facilitator, and
// once it has ended, for everyone with a seat.
pub fn compared(db: State, user: User, id: Str) -> (Class, List<Table>) {
  claim if succeeds {
    result.0.facilitator == user.id
      or (result.0.has_ended and own_table(db, user, result.0) is not none)
  }

  if db.classes.get(id) is some(stored) and stored.read(private_rows.read_as(id)) is some(class) {
    is_seated = own_table(db, user, class) is not none
    if class.facilitator == user.id or (is_seated and class.has_ended) {
      return (copy class, number_tables(class, class.tables.map(it => any_game(db, it))))
    }

    if is_seated {
      fail calls.forbidden("You can see the comparison once the class has ended.")
    }
  }

  fail calls.not_found("That class has been deleted, or you aren't in it.")
}

// This doesn't ask who wants it, so the claim in main.stet lists its callers.
fn any_game(db: State, id: Str) -> Game? {
  stored = try db.games.get(id)
  copy try stored.read(private_rows.read_as(id))
}

// The table at which the user has a seat.
pub fn own_table(db: State, user: User, class: Class) -> Table? {
  found = class.tables.map(id => find_game(db, user, id))
  number_tables(class, found).first_where(it => it.game.village_of(user.id) is not none)
}

// `found` has a game, or none, for each of the class's tables.
fn number_tables(class: Class, found: [Game?]) -> List<Table> {
  var tables = List<Table>()
  for i, row in found {
    if row is some(game) {
      tables.push(Table { id: class.tables[i], number: i + 1, game })
    }
  }

  tables
}
