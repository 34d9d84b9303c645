// Hosting a game, listing one's own, and looking at one.
import codec
import server/backend { After, Tx, User }
import server/private_rows { Private }
import ../share/groups { VillageNumber }
import ../share/proposals { Proposal }
import ../share/samples { Sample }
import ../share/valleys { Valley }
import ./access
import ./account
import ./game { Game, Stage }
import ./invitations
import ./seats { Seat, seats_of }
import ./state { State }

pub type Title = game.Title

pub data ListedGame {
  key id: Text,
  title: Text,
  facilitator: Text,
  hosted_at: Moment,
  valley: Valley,
}

// A game as one of its people sees it.
pub data GameView {
  id: Text,
  title: Text,
  facilitator: Text,
  valley: Valley,
  seats: List<Seat>,
  my_village: VillageNumber?,
  is_facilitator: Bool,
  invitation: Text?,  // for the facilitator, while it works
  stage: Stage,
  proposals: List<Proposal>,
}

// Gives the newest first.
export query mine(user: User, db: State) -> List<ListedGame> {
  listed = access.games_of(db, user).map(((id, saved)) => ListedGame {
    id,
    title: saved.title,
    facilitator: account.name_of(db, saved.facilitator),
    hosted_at: saved.hosted_at,
    valley: saved.valley,
  })

  listed.sorted_by(it => it.hosted_at).reversed()
}

export query one(user: User, db: State, id: Text) -> GameView {
  saved = access.game(db, user, id)
  is_facilitator = saved.facilitator == user.id
  GameView {
    id,
    title: saved.title,
    facilitator: account.name_of(db, saved.facilitator),
    valley: saved.valley,
    seats: seats_of(db, saved),
    my_village: saved.village_of(user.id),
    is_facilitator,
    invitation: if is_facilitator and saved.bargain is none { saved.invitation } else { none },
    stage: saved.stage(),
    proposals: saved.bargain?.proposals else [],
  }
}

// Returns the new game's id.
export mutation host(_user: User, title: Title, map: Sample) -> After<NewGame, Text> {
  After(NewGame(title, map.valley()))
}

data NewGame { id: Text, invitation: Text, title: Title, valley: Valley }

// The id is random, so that it doesn't count other people's games.
fn NewGame.new(title: Title, valley: Valley) -> NewGame {
  NewGame { id: codec.hex(Random.bytes(12)), invitation: invitations.new_code(), title, valley }
}

NewGame is backend.Change {
  // allow(slow-guard): there are eight players at most.
  fn save(self, user: User, edit db: State, edit tx: Tx) -> Text {
    hosted = Game {
      title: @title,
      facilitator: user.id,
      hosted_at: tx.now,
      invitation: @invitation,
      valley: @valley,
      players: List.filled(@valley.villages.size, none),
    }

    db.games.insert(@id, Private(@id, hosted))
    @id
  }
}
