// A game's table talk, which everyone in the game can read.
import calls
import server/backend { Tx, User }
import server/private_rows { Private }
import ../share/groups { VillageNumber }
import ../share/talk_limits { max_remarks_before_opening, max_remarks_each }
import ./access
import ./account
import ./game { Game }
import ./state { Names, Remark, State }

pub type RemarkText = state.RemarkText

pub data ShownRemark {
  key number: Int,
  author: Text,
  village: VillageNumber?,
  is_mine: Bool,
  text: Text,
  said_at: Moment,
}

// Gives the oldest first.
export query list(user: User, db: State, id: Text) -> List<ShownRemark> {
  game = access.game(db, user, id)
  show(db.names, user, game, access.remarks(db, user, id))
}

fn show(names: Names, user: User, game: Game, remarks: [(Int, Remark)]) -> List<ShownRemark> {
  remarks.map(((number, remark)) => ShownRemark {
    number,
    author: account.name_of(names, remark.author),
    village: game.village_of(remark.author),
    is_mine: remark.author == user.id,
    text: remark.text,
    said_at: remark.said_at,
  })
}

export mutation say(user: User, edit db: State, edit tx: Tx, id: Text, text: RemarkText) {
  game = access.game(db, user, id)
  earlier = access.remarks(db, user, id)
  check_limits(game, earlier, user.id)
  remark = Remark { author: user.id, text, said_at: tx.now }
  db.talk.insert((id, next_number(earlier)), Private(id, remark))
}

// This isn't their count plus one, since a game from before the limits has lost its oldest remarks.
fn next_number(earlier: [(Int, Remark)]) -> Int { (earlier.last()?.0 else 0) + 1 }

fn check_limits(game: Game, earlier: [(Int, Remark)], user_id: Str) {
  if earlier.count(((_, remark)) => remark.author == user_id) >= max_remarks_each {
    fail calls.invalid("You've sent all {max_remarks_each} of your messages in this game.")
  }

  if game.bargain is none and earlier.size >= max_remarks_before_opening {
    fail calls.invalid(
      "The table has sent the {max_remarks_before_opening} messages that it may send before the bargaining opens."
    )
  }
}
