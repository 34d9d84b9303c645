// Listing one's games, looking at one, and deleting it.
import calls { Seen }
import server/backend { User }
import ../share/groups { VillageNumber }
import ../share/proposals { Proposal }
import ../share/valleys { Valley }
import ./access
import ./account
import ./game { PlaceInClass, Game, Stage }
import ./seats { Seat, seats_of }
import ./state { Names, State }

pub data ListedGame {
  key id: Text,
  title: Text,
  facilitator: Text,
  hosted_at: Moment,
  valley: Valley,
  stage: Stage,
  my_village: Text?,
  waiting_count: Int,  // how many proposals wait for this person's answer
  table_number: Int?,  // in a class
}

// A game as one of its people sees it.
pub data GameView {
  id: Text,
  title: Text,
  facilitator: Text,
  valley: Valley,
  seats: List<Seat>,
  my_village: VillageNumber?,
  is_facilitator: Bool,
  invitation: Text?,  // for the facilitator, while it works
  stage: Stage,
  proposals: List<Proposal>,
  table: PlaceInClass?,
}

// Gives the newest first. A class's facilitator, who has no village there, gets the class from
// `classes.mine` in place of its tables.
export query mine(user: User, db: State) -> List<ListedGame> {
  listed = access.games_of(db, user).map(((id, saved)) => listing(db.names, user, id, saved))
  listed
    .filter(it => it.table_number is none or it.my_village is not none)
    .sorted_by(it => it.hosted_at)
    .reversed()
}

fn listing(names: Names, user: User, id: Str, saved: Game) -> ListedGame {
  mine = saved.village_of(user.id)
  proposals = saved.bargain?.proposals else []
  ListedGame {
    id,
    title: saved.title,
    facilitator: account.name_of(names, saved.facilitator),
    hosted_at: saved.hosted_at,
    valley: saved.valley,
    stage: saved.stage(),
    my_village: mine.map(village => Text(saved.valley.villages[village].name)),
    waiting_count: proposals.count(it => mine is some(village) and it.waits_for(village)),
    table_number: saved.table?.number,
  }
}

pub data ListedMap { key game_id: Text, title: Text, valley: Valley }

// The maps of the user's games and tables, newest first. A class's tables mostly share theirs.
export query maps(user: User, db: State) -> List<ListedMap> {
  distinct_maps(access.games_of(db, user))
}

fn distinct_maps(games: [(Text, Game)]) -> List<ListedMap> {
  var found = List<ListedMap>()
  for (id, saved) in reverse games.sorted_by(it => it.1.hosted_at) {
    if not found.any(it => it.title == saved.title and it.valley == saved.valley) {
      found.push(ListedMap { game_id: id, title: saved.title, valley: saved.valley })
    }
  }

  found
}

export query one(user: User, db: State, id: Text) -> GameView {
  saved = access.game(db, user, id)
  is_facilitator = saved.facilitator == user.id
  GameView {
    id,
    title: saved.title,
    facilitator: account.name_of(db.names, saved.facilitator),
    valley: saved.valley,
    seats: seats_of(db.names, user, saved),
    my_village: saved.village_of(user.id),
    is_facilitator,
    invitation: if is_facilitator and saved.bargain is none { saved.invitation } else { none },
    stage: saved.stage(),
    proposals: saved.bargain?.proposals else [],
    table: saved.table,
  }
}

// A game whose bargaining is open has to be ended first, so that its players see how it came out.
export mutation delete(user: User, edit db: State, id: Text, seen: Seen<Stage>) {
  saved = access.facilitated(db, user, id)
  if saved.table is not none {
    fail calls.invalid("A table is only deleted with its class.")
  }

  stage = saved.stage()
  seen.check_unchanged(stage)
  if stage is :bargaining { fail calls.invalid("End the game before you delete it.") }
  db.remove_game(id)
}
