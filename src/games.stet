// Hosting a game, listing one's own, and looking at one.
import codec
import server/backend { After, Tx, User }
import server/private_rows { Private }
import ../share/samples { Sample }
import ../share/valleys { Valley }
import ./access
import ./account
import ./game { Game }
import ./state { State }

pub type Title = game.Title

pub data ListedGame {
  key id: Text,
  title: Text,
  facilitator: Text,
  hosted_at: Moment,
  valley: Valley,
}

// A game as one of its people sees it.
pub data GameView { id: Text, title: Text, facilitator: Text, valley: Valley }

// Gives the newest first.
export query mine(user: User, db: State) -> List<ListedGame> {
  listed = access.games_of(db, user).map(((id, saved)) => ListedGame {
    id,
    title: saved.title,
    facilitator: account.name_of(db, saved.facilitator),
    hosted_at: saved.hosted_at,
    valley: saved.valley,
  })

  listed.sorted_by(it => it.hosted_at).reversed()
}

export query one(user: User, db: State, id: Text) -> GameView {
  saved = access.game(db, user, id)
  GameView {
    id,
    title: saved.title,
    facilitator: account.name_of(db, saved.facilitator),
    valley: saved.valley,
  }
}

// Returns the new game's id, which is random so that it doesn't count other people's games.
export mutation host(_user: User, title: Title, map: Sample) -> After<NewGame, Text> {
  After(NewGame { id: codec.hex(Random.bytes(12)), title, valley: map.valley() })
}

data NewGame { id: Text, title: Title, valley: Valley }

NewGame is backend.Change {
  fn save(self, user: User, edit db: State, edit tx: Tx) -> Text {
    hosted = Game { title: @title, facilitator: user.id, hosted_at: tx.now, valley: @valley }
    db.games.insert(@id, Private(@id, hosted))
    @id
  }
}
