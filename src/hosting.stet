// Starting a game, or a class.
import calls
import codec
import server/backend { After, Tx, User }
import server/private_rows { Private }
import ../share/samples { Sample }
import ../share/valleys { Valley }
import ./access
import ./class { Class }
import ./game { Game }
import ./invitations
import ./state { Games, State, game_in }

pub type Title = game.Title
pub type TableCount = class.TableCount

// This keeps one person from filling the server.
const max_hosted = 100

// Returns the new game's id.
export mutation host(_user: User, title: Title, map: Sample) -> After<NewGame, Text> {
  After(NewGame { title, map, keys: Keys() })
}

// Hosts a new game on the map of one that the user is in. Its players have to be invited afresh.
export mutation host_again(_user: User, id: Text) -> After<Rematch, Text> {
  After(Rematch { earlier_id: id, keys: Keys() })
}

data Keys { id: Text, invitation: Text }

fn Keys.new() -> Keys { Keys { id: new_id(), invitation: invitations.new_code() } }

// An id is random, so that it doesn't count other people's games.
fn new_id() -> Text { codec.hex(Random.bytes(12)) }

data NewGame { title: Title, map: Sample, keys: Keys }

NewGame is backend.Change {
  fn save(self, user: User, edit db: State, edit tx: Tx) -> Text {
    add_game(edit db, user, tx.now, @keys, @title, @map.valley())
  }
}

data Rematch { earlier_id: Text, keys: Keys }

Rematch is backend.Change {
  fn save(self, user: User, edit db: State, edit tx: Tx) -> Text {
    earlier = access.game(db, user, @earlier_id)
    title = Title.of("{earlier.title}, again") else earlier.title
    add_game(edit db, user, tx.now, @keys, title, earlier.valley)
  }
}

// allow(slow-guard): there are eight players at most.
fn add_game(
  edit db: State,
  user: User,
  now: Moment,
  keys: Keys,
  title: Title,
  valley: Valley,
) -> Text {
  if access.hosted_count(db, user) >= max_hosted {
    fail calls.invalid("You host {max_hosted} games. Delete one to make room.")
  }

  hosted = Game {
    title,
    facilitator: user.id,
    hosted_at: now,
    invitation: keys.invitation,
    valley,
    players: List.filled(valley.villages.size, none),
  }

  db.games.insert(keys.id, Private(keys.id, hosted))

  // For the proof that nobody has two seats in a class.
  prove game_in(db.games, keys.id) is some(saved) and saved.table is none
  keys.id
}

// ## Classes

// A ready-made map, or that of the game with this id.
pub type MapSource = sample(Sample) | game(Text)

// Returns the new class's id.
export mutation host_class(
  _user: User,
  title: Title,
  table_count: TableCount,
  map: MapSource,
) -> After<NewClass, Text> {
  After(NewClass { title, map, keys: Keys(), tables: List.filled_by(table_count, _ => new_id()) })
}

data NewClass { title: Title, map: MapSource, keys: Keys, tables: List<Text> }

NewClass is backend.Change {
  fn save(self, user: User, edit db: State, edit tx: Tx) -> Text {
    valley = match @map {
      :sample(sample) => sample.valley()
      :game(id) => access.game(db, user, id).valley
    }

    if valley.villages.size < 2 {
      fail calls.invalid("A class needs a map with at least two villages.")
    }

    room = max_hosted - access.hosted_count(db, user)
    if @tables.size > room {
      fail calls.invalid(
        "You can host {max_hosted} games, and each table counts as one. You have room for {room} more."
      )
    }

    hosted = Class {
      title: @title,
      facilitator: user.id,
      hosted_at: tx.now,
      invitation: @keys.invitation,
      valley,
      tables: @tables,
    }

    add_tables(edit db.games, @keys.id, hosted)
    db.classes.insert(@keys.id, Private(@keys.id, hosted))
    @keys.id
  }
}

fn add_tables(edit games: Games, class_id: Str, class: Class) {
  claim has_added(old games, games, class_id, class, class.tables.size)

  for done, id in class.tables {
    invariant has_added(old games, games, class_id, class, done)

    games.insert(id, Private(id, class.empty_table(class_id, done + 1)))
  }
}

// Whether the class's first tables have been added, and nothing else has changed.
spec fn has_added(before: Games, after: Games, class_id: Str, class: Class, count: Int) -> Bool {
  every i, id in class.tables {
    i >= count
      or (before.row(id) is none
        and is_empty_table(after, id, class_id, class)
        and game_in(after, id)?.table?.number == i + 1)
  }
    and every id: Text {
      identical(after.row(id), before.row(id))
        or (before.row(id) is none
          and class.tables.has(id)
          and is_empty_table(after, id, class_id, class))
    }
}

spec fn is_empty_table(games: Games, id: Str, class_id: Str, class: Class) -> Bool {
  game_in(games, id) is some(game)
    and game.facilitator == class.facilitator
    and identical(game.valley, class.valley)
    and every player in game.players { player is none }
    and game.bargain is none
    and game.table?.class_id == class_id
    and game.table?.class_has_ended == false
}
