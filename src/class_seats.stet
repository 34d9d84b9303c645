// Who sits where in a class. Within one table, seats.stet has the rest.
import calls
import server/backend { After, Tx, User }
import ../share/valleys { Valley }
import ./access { Table }
import ./account
import ./invitations
import ./seats { Seat, seats_of }
import ./state { Names, State }
import ./table_edits

pub data WaitingTable { key number: Int, seats: List<Seat> }

pub data OwnSeat { game_id: Text, table_number: Int, village: Text, has_opened: Bool }

// What someone with a class's invitation may see. Only its facilitator gets `class_id`.
pub data ClassInvitation {
  title: Text,
  facilitator: Text,
  valley: Valley,
  tables: List<WaitingTable>,
  own_seat: OwnSeat?,
  class_id: Text?,
}

export query invitation(user: User, db: State, code: Text) -> ClassInvitation {
  (id, class) = access.invited_to_class(db, code)
  ClassInvitation {
    title: class.title,
    facilitator: account.name_of(db.names, class.facilitator),
    valley: class.valley,
    tables: show(db.names, user, access.waiting_tables(db, id, class)),
    own_seat: own_seat(user, access.own_table(db, user, id, class)),
    class_id: if class.facilitator == user.id { id } else { none },
  }
}

fn show(names: Names, user: User, tables: [Table]) -> List<WaitingTable> {
  tables.map(it => WaitingTable { number: it.number, seats: seats_of(names, user, it.game) })
}

fn own_seat(user: User, table: Table?) -> OwnSeat? {
  Table { id, number, game } = try table
  OwnSeat {
    game_id: id,
    table_number: number,
    village: game.valley.villages[try game.village_of(user.id)].name,
    has_opened: game.bargain is not none,
  }
}

// `village` is a name. Gives up any other seat that the user has in the class, and returns the
// table's game id.
export mutation join(
  user: User,
  edit db: State,
  code: Text,
  table_number: Int,
  village: Text,
) -> Text {
  (class_id, class) = access.invited_to_class(db, code)
  earlier = access.own_table(db, user, class_id, class)
  if earlier is some(own) and own.game.bargain is not none {
    fail calls.invalid("Your table has opened, so you can't take another seat.")
  }

  table = numbered(access.waiting_tables(db, class_id, class), table_number)
    else fail calls.invalid("Table {table_number} isn't waiting for players. Choose another.")
  table_edits.sit(edit db.games, user, class, table, village, earlier)
  table.id
}

fn numbered(tables: [Table], number: Int) -> Table? {
  claim if result is some(found) {
    found.number == number and any it in tables { identical(it, found) }
  }

  tables.first_where(it => it.number == number)
}

// Fills the fullest table first, so that as many as possible can open. Returns the table's game id.
export mutation join_anywhere(user: User, edit db: State, code: Text) -> Text {
  (class_id, class) = access.invited_to_class(db, code)
  if access.own_table(db, user, class_id, class) is some(own) { return own.id }
  table = nearest_to_full(access.waiting_tables(db, class_id, class))
    else fail calls.invalid("No village is free at any table.")
  free = table.game.players.find(none) else panic("it has a free village")
  table_edits.sit(edit db.games, user, class, table, table.game.valley.villages[free].name, none)
  table.id
}

fn nearest_to_full(tables: [Table]) -> Table? {
  claim (result is none) == tables.all(it => free_count(it) == 0)
  claim if result is some(found) {
    free_count(found) > 0 and any it in tables { identical(it, found) }
  }

  claim if result is some(found) {
    every it in tables {
      free_count(it) == 0
        or free_count(it) > free_count(found)
        or (free_count(it) == free_count(found) and it.number >= found.number)
    }
  }

  tables.filter(it => free_count(it) > 0).min_by(it => (free_count(it), it.number))
}

fn free_count(table: Table) -> Int { table.game.players.count(player => player is none) }

// The old invitation stops working, and those who have a seat keep it.
export mutation replace_invitation(_user: User, id: Text) -> After<NewInvitation, ()> {
  After(NewInvitation { id, code: invitations.new_code() })
}

data NewInvitation { id: Text, code: Text }

NewInvitation is backend.Change {
  fn save(self, user: User, edit db: State, edit _tx: Tx) {
    var class = access.class(db, user, @id)
    if class.has_ended { fail calls.invalid("The class has ended.") }
    class.invitation = @code
    db.save_class(@id, class)
  }
}
