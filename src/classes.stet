// A class as its facilitator sees and runs it.
import calls { Seen }
import server/backend { User }
import ../share/proposals { settled }
import ../share/valleys { Valley }
import ./access { Table }
import ./class { Class }
import ./game { Stage }
import ./seats { Seat, seats_of }
import ./state { Names, State }
import ./table_edits

pub data ListedClass {
  key id: Text,
  title: Text,
  hosted_at: Moment,
  valley: Valley,
  table_count: Int,
  has_ended: Bool,
}

// `id` is the table's game id, and `settled_count` is how many of its villages have a deal.
pub data TableSummary {
  key id: Text,
  number: Int,
  stage: Stage,
  seats: List<Seat>,
  settled_count: Int,
}

pub data ClassView {
  id: Text,
  title: Text,
  valley: Valley,
  invitation: Text?,  // none just if the class has ended, which is how the page can tell
  tables: List<TableSummary>,
}

// The classes that the user hosts.
export query mine(user: User, db: State) -> List<ListedClass> {
  listings(access.classes_of(db, user))
}

fn listings(classes: [(Text, Class)]) -> List<ListedClass> {
  classes.map(((id, class)) => ListedClass {
    id,
    title: class.title,
    hosted_at: class.hosted_at,
    valley: class.valley,
    table_count: class.tables.size,
    has_ended: class.has_ended,
  })
}

export query one(user: User, db: State, id: Text) -> ClassView {
  class = access.class(db, user, id)
  ClassView {
    id,
    title: class.title,
    valley: class.valley,
    invitation: if class.has_ended { none } else { class.invitation },
    tables: summaries(db.names, user, access.tables(db, user, id)),
  }
}

fn summaries(names: Names, user: User, tables: [Table]) -> List<TableSummary> {
  claim result.size == tables.size and every i, it in result {
    it.id == tables[i].id
      and (tables[i].game.facilitator != user.id
        or it.seats.map(seat => seat.player_id) == tables[i].game.players)
  }

  tables.map(table => TableSummary {
    id: table.id,
    number: table.number,
    stage: table.game.stage(),
    seats: seats_of(names, user, table.game),
    settled_count: settled(table.game.bargain?.proposals else []).size(),
  })
}

// `seen` has the full tables that the page showed. Any other may have changed, or filled, since.
export mutation open_full(user: User, edit db: State, id: Text, seen: Seen<List<TableSummary>>) {
  tables = access.tables(db, user, id).filter(table => seen.value.any(it => it.id == table.id))
  seen.check_unchanged(
    summaries(db.names, user, tables),
    "One of those tables has just changed, so none was opened. Look again.",
  )
  if tables.is_empty() { fail calls.invalid("No table is full yet.") }
  table_edits.open(edit db.games, user, tables)
}

export mutation end(user: User, edit db: State, id: Text) {
  var class = access.class(db, user, id)
  tables = access.tables(db, user, id)
  table_edits.end(edit db.games, user, id, tables)
  class.has_ended = true
  db.save_class(id, class)
}

// `seen` has each table's stage.
export mutation delete(user: User, edit db: State, id: Text, seen: Seen<List<Stage>>) {
  tables = access.tables(db, user, id)
  seen.check_unchanged(tables.map(table => table.game.stage()))
  if tables.first_where(table => table.game.stage() is :bargaining) is some(table) {
    fail calls.invalid("Table {table.number} is bargaining. End it before you delete the class.")
  }

  table_edits.remove(edit db, tables)
  db.classes.remove(id)
}
