// Starting a game, or a class.
import calls
import codec
import server/backend { After, Tx, User }
import server/private_rows { Private }
import ../share/samples { Sample }
import ../share/valleys { Valley }
import ./access
import ./class { Class }
import ./game { ClassTable, Game }
import ./invitations
import ./state { State }

pub type Title = game.Title
pub type TableCount = class.TableCount

// This keeps one person from filling the server.
const max_hosted = 100

// Returns the new game's id.
export mutation host(_user: User, title: Title, map: Sample) -> After<NewGame, Text> {
  After(NewGame { title, map, keys: Keys() })
}

// Hosts a new game on the map of one that the user is in. Its players have to be invited afresh.
export mutation host_again(_user: User, id: Text) -> After<Rematch, Text> {
  After(Rematch { earlier_id: id, keys: Keys() })
}

data Keys { id: Text, invitation: Text }

fn Keys.new() -> Keys { Keys { id: new_id(), invitation: invitations.new_code() } }

// An id is random, so that it doesn't count other people's games.
fn new_id() -> Text { codec.hex(Random.bytes(12)) }

data NewGame { title: Title, map: Sample, keys: Keys }

NewGame is backend.Change {
  fn save(self, user: User, edit db: State, edit tx: Tx) -> Text {
    add_game(edit db, user, tx.now, @keys, @title, @map.valley())
  }
}

data Rematch { earlier_id: Text, keys: Keys }

Rematch is backend.Change {
  fn save(self, user: User, edit db: State, edit tx: Tx) -> Text {
    earlier = access.game(db, user, @earlier_id)
    title = Title.of("{earlier.title}, again") else earlier.title
    add_game(edit db, user, tx.now, @keys, title, earlier.valley)
  }
}

// allow(slow-guard): there are eight players at most.
fn add_game(
  edit db: State,
  user: User,
  now: Moment,
  keys: Keys,
  title: Title,
  valley: Valley,
) -> Text {
  if access.hosted_count(db, user) >= max_hosted {
    fail calls.invalid("You host {max_hosted} games. Delete one to make room.")
  }

  hosted = Game {
    title,
    facilitator: user.id,
    hosted_at: now,
    invitation: keys.invitation,
    valley,
    players: List.filled(valley.villages.size, none),
  }

  db.games.insert(keys.id, Private(keys.id, hosted))
  keys.id
}

// ## Classes

// A ready-made map, or that of the game with this id.
pub type MapSource = sample(Sample) | game(Text)

// Returns the new class's id.
export mutation host_class(
  _user: User,
  title: Title,
  table_count: TableCount,
  map: MapSource,
) -> After<NewClass, Text> {
  After(NewClass { title, map, keys: Keys(), tables: List.filled_by(table_count, _ => new_id()) })
}

data NewClass { title: Title, map: MapSource, keys: Keys, tables: List<Text> }

NewClass is backend.Change {
  // allow(slow-guard): there are eight players at most.
  fn save(self, user: User, edit db: State, edit tx: Tx) -> Text {
    valley = match @map {
      :sample(sample) => sample.valley()
      :game(id) => access.game(db, user, id).valley
    }

    if valley.villages.size < 2 {
      fail calls.invalid("A class needs a map with at least two villages.")
    }

    room = max_hosted - access.hosted_count(db, user)
    if @tables.size > room {
      fail calls.invalid(
        "You can host {max_hosted} games, and each table counts as one. You have room for {room} more."
      )
    }

    (title, facilitator, hosted_at) = (@title, user.id, tx.now)
    for i, id in @tables {
      game = Game {
        title,
        facilitator,
        hosted_at,
        invitation: none,
        valley,
        players: List.filled(valley.villages.size, none),
        table: ClassTable { class_id: @keys.id, number: i + 1 },
      }

      db.games.insert(id, Private(id, game))
    }

    hosted = Class {
      title,
      facilitator,
      hosted_at,
      invitation: @keys.invitation,
      valley,
      tables: @tables,
    }

    db.classes.insert(@keys.id, Private(@keys.id, hosted))
    @keys.id
  }
}
