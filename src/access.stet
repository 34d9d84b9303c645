// Who may see and do what. Queries and mutations get their rows from these functions, and don't
// test the user themselves.
import calls
import server/backend { User }
import server/private_rows { Private, Reader }
import ../share/groups { VillageNumber }
import ./class { Class }
import ./game { Game }
import ./invitations
import ./state { Games, Remark, State, game_in }

// Returns none unless the user is this game's facilitator or one of its players.
pub fn find_game(db: State, user: User, id: Str) -> Game? {
  // Each of its people gets the whole game, and anyone else gets nothing.
  claim if game_in(db.games, id) is some(saved) and saved.includes(user.id) {
    result == saved
  } else {
    result is none
  }

  stored = try db.games.get(id)
  found = try stored.read(private_rows.read_as(id))
  if found.includes(user.id) { copy found } else { none }
}

// A stranger gets the same answer as for a game that doesn't exist.
pub fn game(db: State, user: User, id: Str) -> Game {
  find_game(db, user, id)
    else fail calls.not_found("That game has been deleted, or you aren't in it.")
}

pub fn facilitated(db: State, user: User, id: Str) -> Game {
  claim if succeeds { result.facilitator == user.id }

  found = game(db, user, id)
  if found.facilitator != user.id { fail calls.forbidden("Only the facilitator can do that.") }
  found
}

// The only village that the user may speak for.
pub fn own_village(game: Game, user: User) -> VillageNumber {
  claim if succeeds { game.players[result] == user.id }

  game.village_of(user.id) else fail calls.forbidden("Only a village's player can do that.")
}

// Returns the game that this code lets someone into, and its id. A code lasts until the bargaining
// opens.
pub fn invited_to(db: State, code: Str) -> (Text, Game) {
  claim if succeeds {
    result.1.invitation == invitations.tidy(code)
      and result.1.bargain is none
      and result.1.table is none
  }

  claim if succeeds { game_in(db.games, result.0) == result.1 }
  claim every id: Text {
    if game_in(db.games, id) is some(saved)
        and saved.invitation == invitations.tidy(code)
        and saved.bargain is none {
      succeeds and result.0 == id
    }
  }

  wanted = invitations.tidy(code)
  if db.games.find(it => it.invitation, wanted) is some((id, stored))
      and stored.read(private_rows.read_as(id)) is some(found)
      and found.invitation == wanted
      and found.bargain is none {
    return (copy id, copy found)
  }

  fail calls.not_found("That invitation is wrong or has been replaced, or its game has begun.")
}

// The user's games, by id.
pub fn games_of(db: State, user: User) -> List<(Text, Game)> {
  found = game_ids(db, user).map(id => (copy id, find_game(db, user, id)))
  leave_out_missing(found)
}

fn leave_out_missing<T: Copy + Owned>(found: [(Text, T?)]) -> List<(Text, T)> {
  found.filter_map(((id, row)) => some((copy id, copy try row)))
}

// The claims pin this list down, so that privacy_proof.stet can compare it between two stores.
pub fn game_ids(db: State, user: User) -> List<Text> {
  claim result.strictly_sorted((one, other) => one < other)
  claim every id: Text {
    result.has(id)
      == (db.games.row(id) is some(stored)
        and stored.read(private_rows.read_as(stored.owner))?.includes(user.id) == true)
  }

  db.games.all_with_key(it => it.member, user.id).keys()
}

pub fn hosted_count(db: State, user: User) -> Int {
  // With a claim to go by, the proof of the rules needn't look into the index, where it gets lost.
  claim result >= 0

  games_of(db, user).count(((_, found)) => found.facilitator == user.id)
}

// A game's table talk, with each remark's number.
pub fn remarks(db: State, user: User, id: Str) -> List<(Int, Remark)> {
  claim if not result.is_empty() { find_game(db, user, id) is not none }

  // Each of the game's people gets all of it.
  claim every number: Int {
    if find_game(db, user, id) is not none
        and db.talk.row((id, number))?.read(private_rows.read_as(id)) is some(remark) {
      result.has((number, remark))
    }
  }

  // They get nothing else, and nothing twice, so the limits can count these.
  claim result.strictly_sorted((one, other) => one.0 < other.0)
  claim every said in result {
    db.talk.row((id, said.0))?.read(private_rows.read_as(id)) == said.1
  }

  if find_game(db, user, id) is none { return [] }
  open_remarks(talk_rows(db, id), private_rows.read_as(id))
}

// This is pub for privacy_proof.stet. A reply mustn't use it, since even its size is a secret.
pub fn talk_rows(db: State, id: Str) -> List<((Text, Int), Private<Remark>)> {
  claim result.strictly_sorted((one, other) => one.0 < other.0)
  claim every row in result { row.0.0 == id and db.talk.row(row.0) == row.1 }
  claim every key: (Text, Int) {
    if key.0 == id and db.talk.row(key) is some(stored) { result.has((key, stored)) }
  }

  db.talk.all().under(id).to_list()
}

fn open_remarks(rows: [((Text, Int), Private<Remark>)], reader: Reader) -> List<(Int, Remark)> {
  claim every row in rows {
    if row.1.read(reader) is some(remark) { result.has((row.0.1, remark)) }
  }

  claim every said in result {
    any row in rows { row.0.1 == said.0 and row.1.read(reader) == said.1 }
  }

  claim if rows.strictly_sorted((one, other) => one.0.1 < other.0.1) {
    result.strictly_sorted((one, other) => one.0 < other.0)
  }

  rows.filter_map(((key, stored)) => some((key.1, copy try stored.read(reader))))
}

// ## Classes

// Returns none unless the user is this class's facilitator.
pub fn find_class(db: State, user: User, id: Str) -> Class? {
  claim if saved_class(db, id) is some(saved) and saved.facilitator == user.id {
    result == saved
  } else {
    result is none
  }

  stored = try db.classes.get(id)
  found = try stored.read(private_rows.read_as(id))
  if found.facilitator == user.id { copy found } else { none }
}

pub spec fn saved_class(db: State, id: Str) -> Class? {
  db.classes.row(id)?.read(private_rows.read_as(id))
}

// Anyone else gets the same answer as for a class that doesn't exist.
pub fn class(db: State, user: User, id: Str) -> Class {
  find_class(db, user, id)
    else fail calls.not_found("That class has been deleted, or you aren't its facilitator.")
}

// The classes that the user hosts, by id.
pub fn classes_of(db: State, user: User) -> List<(Text, Class)> {
  found = class_ids(db, user).map(id => (copy id, find_class(db, user, id)))
  leave_out_missing(found)
}

// The claims pin this list down, as those of `game_ids` do.
pub fn class_ids(db: State, user: User) -> List<Text> {
  claim result.strictly_sorted((one, other) => one < other)
  claim every id: Text {
    result.has(id)
      == (db.classes.row(id) is some(stored)
        and stored.read(private_rows.read_as(stored.owner))?.facilitator == user.id)
  }

  db.classes.all_with_key(it => it.facilitator, user.id).keys()
}

// Returns the class that this code lets someone into, and its id. A code lasts until the class
// ends.
pub fn invited_to_class(db: State, code: Str) -> (Text, Class) {
  claim if succeeds {
    result.1.invitation == invitations.tidy(code) and not result.1.has_ended
  }

  claim if succeeds { saved_class(db, result.0) == result.1 }
  claim every id: Text {
    if saved_class(db, id) is some(saved)
        and saved.invitation == invitations.tidy(code)
        and not saved.has_ended {
      succeeds and result.0 == id
    }
  }

  wanted = invitations.tidy(code)
  if db.classes.find(it => it.invitation, wanted) is some((id, stored))
      and stored.read(private_rows.read_as(id)) is some(found)
      and found.invitation == wanted
      and not found.has_ended {
    return (copy id, copy found)
  }

  fail calls.not_found("That invitation is wrong or has been replaced, or its class has ended.")
}

// One of a class's tables, with the whole of its game. `id` is the game's.
pub data Table { id: Text, number: Int, game: Game }

pub spec fn Table.is_in(self, games: Games) -> Bool { identical(game_in(games, @id), some(@game)) }

// Whether this is one of the class's tables, as it's saved.
pub spec fn is_table(db: State, class_id: Str, class: Class, it: Table) -> Bool {
  class.tables.has(it.id)
    and it.is_in(db.games)
    and it.game.table?.class_id == class_id
    and it.game.table?.number == it.number
    and it.game.facilitator == class.facilitator
}

// All the tables of a class that the user hosts.
pub fn tables(db: State, user: User, class_id: Str) -> List<Table> {
  claim if succeeds {
    saved_class(db, class_id) is some(hosted)
      and hosted.facilitator == user.id
      and result.size == hosted.tables.size
      and every i, it in result {
        it.id == hosted.tables[i] and is_table(db, class_id, hosted, it)
      }
  }

  hosted = class(db, user, class_id)
  hosted.tables.map(id => table(db, class_id, hosted, id))
}

// The tables that a class's invitation shows, which are those that haven't opened.
pub fn waiting_tables(db: State, class_id: Str, class: Class) -> List<Table> {
  // So that a caller can't get them with a Class that it has made up, or one that has ended.
  proved require saved_class(db, class_id) == class and not class.has_ended
  claim every it in result {
    is_table(db, class_id, class, it) and it.game.bargain is none
  }

  claim identical(result, present(class.tables.map(id => saved_if_waiting(db, id))))

  present(class.tables.map(id => if_waiting(table(db, class_id, class, id))))
}

pub spec fn saved_table(db: State, id: Str) -> Table? {
  game = try game_in(db.games, id)
  Table { id, number: (try game.table).number, game }
}

pub spec fn saved_if_waiting(db: State, id: Str) -> Table? { if_waiting(try saved_table(db, id)) }

fn if_waiting(take found: Table) -> Table? {
  if found.game.bargain is none { found } else { none }
}

// The table at which the user has a seat.
pub fn own_table(db: State, user: User, class_id: Str, class: Class) -> Table? {
  claim if result is some(own) {
    is_table(db, class_id, class, own) and own.game.players.has(user.id)
  }

  claim every id in class.tables {
    game_in(db.games, id) is some(saved)
      and (result?.id == id or saved.players.all(player => player != user.id))
  }

  found = present(class.tables.map(id => if_seated(user, table(db, class_id, class, id))))
  own = try found.first()
  if found.any(other => other.id != own.id) { panic("nobody has two seats in a class") }
  copy own
}

fn if_seated(user: User, take found: Table) -> Table? {
  if found.game.village_of(user.id) is none { none } else { found }
}

fn present(found: [Table?]) -> List<Table> {
  claim every it in result {
    any row in found { identical(row, some(it)) }
  }

  claim every row in found {
    if row is some(it) {
      any kept in result { identical(kept, it) }
    }
  }

  found.filter_map(it => copy it)
}

// Returns a class and all its tables, for the comparison alone. That's for its facilitator, and
// once it has ended, for everyone with a seat.
pub fn compared(db: State, user: User, id: Str) -> (Class, List<Table>) {
  claim if succeeds {
    identical(saved_class(db, id), some(result.0))
      and result.1.size == result.0.tables.size
      and every i, it in result.1 { identical(saved_table(db, result.0.tables[i]), some(it)) }
  }

  if db.classes.get(id) is some(stored) and stored.read(private_rows.read_as(id)) is some(class) {
    is_seated = own_table(db, user, id, class) is not none
    if class.facilitator == user.id or (is_seated and class.has_ended) {
      return (copy class, class.tables.map(it => table(db, id, class, it)))
    }

    if is_seated {
      fail calls.forbidden("You can see the comparison once the class has ended.")
    }
  }

  fail calls.not_found("That class has been deleted, or you aren't in it.")
}

// This doesn't ask who wants it, so the claim in main.stet lists its callers. The rules keep a
// table in step with its class, but their proof starts from any rows at all, so that's tested here.
fn table(db: State, class_id: Str, class: Class, id: Str) -> Table {
  claim result.id == id and (is_table(db, class_id, class, result) or not class.tables.has(id))
  claim identical(saved_table(db, id), some(result))

  if db.games.get(id) is some(stored)
      and stored.read(private_rows.read_as(id)) is some(game)
      and game.table is some(place)
      and place.class_id == class_id
      and game.facilitator == class.facilitator {
    return Table { id, number: place.number, game }
  }

  panic("a class has all its tables")
}
