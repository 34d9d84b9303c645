// A game's table talk, which everyone in the game can read.
import server/backend { Tx, User }
import server/private_rows { Private }
import ../share/groups { VillageNumber }
import ./access
import ./account
import ./game { Game }
import ./state { Names, Remark, State }

pub type RemarkText = state.RemarkText

// Older remarks are dropped, so that a game can't grow without end.
const remarks_kept = 200

pub data ShownRemark {
  key number: Int,
  author: Text,
  village: VillageNumber?,
  is_mine: Bool,
  text: Text,
  said_at: Moment,
}

// Gives the oldest first.
export query list(user: User, db: State, id: Text) -> List<ShownRemark> {
  game = access.game(db, user, id)
  show(db.names, user, game, access.remarks(db, user, id))
}

fn show(names: Names, user: User, game: Game, remarks: [(Int, Remark)]) -> List<ShownRemark> {
  remarks.map(((number, remark)) => ShownRemark {
    number,
    author: account.name_of(names, remark.author),
    village: game.village_of(remark.author),
    is_mine: remark.author == user.id,
    text: remark.text,
    said_at: remark.said_at,
  })
}

export mutation say(user: User, edit db: State, edit tx: Tx, id: Text, text: RemarkText) {
  _ = access.game(db, user, id)
  latest = db.talk.all().under(id).reversed().limit(1).keys()
  number = (latest.first()?.1 else 0) + 1
  db.talk.insert((id, number), Private(id, Remark { author: user.id, text, said_at: tx.now }))
  db.talk.remove((id, number - remarks_kept))
}
