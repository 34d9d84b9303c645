// A class as its facilitator sees and runs it.
import calls { Seen }
import server/backend { User }
import ../share/proposals { settled }
import ../share/valleys { Valley }
import ./access
import ./deals
import ./game { Game, Stage }
import ./seats { Seat, seats_of }
import ./state { Names, State }

pub data ListedClass {
  key id: Text,
  title: Text,
  hosted_at: Moment,
  valley: Valley,
  table_count: Int,
  has_ended: Bool,
}

// `id` is the table's game id, and `settled_count` is how many of its villages have a deal.
pub data TableSummary {
  key id: Text,
  number: Int,
  stage: Stage,
  seats: List<Seat>,
  settled_count: Int,
}

pub data ClassView {
  id: Text,
  title: Text,
  valley: Valley,
  invitation: Text?,  // none once the class has ended
  tables: List<TableSummary>,
}

// The classes that the user hosts.
export query mine(user: User, db: State) -> List<ListedClass> {
  access.classes_of(db, user).map(((id, class)) => ListedClass {
    id,
    title: class.title,
    hosted_at: class.hosted_at,
    valley: class.valley,
    table_count: class.tables.size,
    has_ended: class.has_ended,
  })
}

export query one(user: User, db: State, id: Text) -> ClassView {
  class = access.class(db, user, id)
  var tables = List<TableSummary>()
  for i, game_id in class.tables {
    tables.push(summary(db.names, user, game_id, i + 1, access.facilitated(db, user, game_id)))
  }

  ClassView {
    id,
    title: class.title,
    valley: class.valley,
    invitation: if class.has_ended { none } else { class.invitation },
    tables,
  }
}

fn summary(names: Names, user: User, id: Str, number: Int, game: Game) -> TableSummary {
  TableSummary {
    id,
    number,
    stage: game.stage(),
    seats: seats_of(names, user, game),
    settled_count: settled(game.bargain?.proposals else []).size(),
  }
}

// `seen` has the full tables that the page showed. Any other may have changed, or filled, since.
export mutation open_full(user: User, edit db: State, id: Text, seen: Seen<List<TableSummary>>) {
  tables = one(user, db, id).tables.filter(table => seen.value.any(it => it.id == table.id))
  seen.check_unchanged(
    tables,
    "One of those tables has just changed, so none was opened. Look again.",
  )
  if tables.is_empty() { fail calls.invalid("No table is full yet.") }
  for table in tables { deals.open(user, edit db, table.id, Seen.of(table.seats)) }
}

export mutation end(user: User, edit db: State, id: Text) {
  var class = access.class(db, user, id)
  for game_id in class.tables {
    var game = access.facilitated(db, user, game_id)
    game.end_with_class()
    db.save_game(game_id, game)
  }

  class.has_ended = true
  db.save_class(id, class)
}

// `seen` has each table's stage.
export mutation delete(user: User, edit db: State, id: Text, seen: Seen<List<Stage>>) {
  tables = one(user, db, id).tables
  seen.check_unchanged(tables.map(table => table.stage))
  if tables.first_where(table => table.stage is :bargaining) is some(table) {
    fail calls.invalid("Table {table.number} is bargaining. End it before you delete the class.")
  }

  for table in tables { db.remove_game(table.id) }
  db.classes.remove(id)
}
