// Starting a game.
import calls
import codec
import server/backend { After, Tx, User }
import server/private_rows { Private }
import ../share/samples { Sample }
import ../share/valleys { Valley }
import ./access
import ./game { Game }
import ./invitations
import ./state { State }

pub type Title = game.Title

// This keeps one person from filling the server.
const max_hosted = 100

// Returns the new game's id.
export mutation host(_user: User, title: Title, map: Sample) -> After<NewGame, Text> {
  After(NewGame { title, map, keys: Keys() })
}

// Hosts a new game on the map of one that the user is in. Its players have to be invited afresh.
export mutation host_again(_user: User, id: Text) -> After<Rematch, Text> {
  After(Rematch { earlier_id: id, keys: Keys() })
}

// A game's id is random, so that it doesn't count other people's games.
data Keys { id: Text, invitation: Text }

fn Keys.new() -> Keys {
  Keys { id: codec.hex(Random.bytes(12)), invitation: invitations.new_code() }
}

data NewGame { title: Title, map: Sample, keys: Keys }

NewGame is backend.Change {
  fn save(self, user: User, edit db: State, edit tx: Tx) -> Text {
    add_game(edit db, user, tx.now, @keys, @title, @map.valley())
  }
}

data Rematch { earlier_id: Text, keys: Keys }

Rematch is backend.Change {
  fn save(self, user: User, edit db: State, edit tx: Tx) -> Text {
    earlier = access.game(db, user, @earlier_id)
    title = Title.of("{earlier.title}, again") else earlier.title
    add_game(edit db, user, tx.now, @keys, title, earlier.valley)
  }
}

// allow(slow-guard): there are eight players at most.
fn add_game(
  edit db: State,
  user: User,
  now: Moment,
  keys: Keys,
  title: Title,
  valley: Valley,
) -> Text {
  if access.hosted_count(db, user) >= max_hosted {
    fail calls.invalid("You host {max_hosted} games. Delete one to make room.")
  }

  hosted = Game {
    title,
    facilitator: user.id,
    hosted_at: now,
    invitation: keys.invitation,
    valley,
    players: List.filled(valley.villages.size, none),
  }

  db.games.insert(keys.id, Private(keys.id, hosted))
  keys.id
}
