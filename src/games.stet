// Hosting a game, and listing one's own.
import codec
import server/backend { After, Tx, User }
import server/private_rows { Private }
import ./access
import ./account
import ./game { Game }
import ./state { State }

pub type Title = game.Title

pub data ListedGame { key id: Text, title: Text, facilitator: Text, hosted_at: Moment }

// Gives the newest first.
export query mine(user: User, db: State) -> List<ListedGame> {
  listed = access.games_of(db, user).map(((id, saved)) => ListedGame {
    id,
    title: saved.title,
    facilitator: account.name_of(db, saved.facilitator),
    hosted_at: saved.hosted_at,
  })

  listed.sorted_by(it => it.hosted_at).reversed()
}

// Returns the new game's id, which is random so that it doesn't count other people's games.
export mutation host(_user: User, title: Title) -> After<NewGame, Text> {
  After(NewGame { id: codec.hex(Random.bytes(12)), title })
}

data NewGame { id: Text, title: Title }

NewGame is backend.Change {
  fn save(self, user: User, edit db: State, edit tx: Tx) -> Text {
    hosted = Game { title: @title, facilitator: user.id, hosted_at: tx.now }
    db.games.insert(@id, Private(@id, hosted))
    @id
  }
}
