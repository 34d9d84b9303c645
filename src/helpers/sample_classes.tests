// Helpers that host a class and run it, by calls to the server.
import calls { Seen }
import tasks
import server/scenarios { TestClient }
import ../../share/samples { Sample, stock_names }
import ../../share/terms { Share }
import ../../share/valleys { VillageName }
import ../account { joined }
import ../class { TableCount }
import ../class_seats
import ../classes { ClassView, TableSummary }
import ../deals
import ../game { Stage, Title }
import ../hosting
import ../maps
import ./sample_games { paying }

with scenarios

// Flo facilitates. `tables` has each table's game id.
pub data Room { id: Text, code: Text, flo: TestClient, tables: List<Text> }

pub fn hosted_class(
  flo: TestClient,
  count: TableCount,
  map: Sample = :three_farms,
  title: Title = "Economics 101",
) -> Room {
  room_of(flo, flo.send(Server.hosting.host_class(title, count, :sample(map))))
}

pub fn room_of(flo: TestClient, id: Str) -> Room {
  shown = flo.send(Server.classes.one(id))
  code = shown.invitation else panic("a facilitator gets it")
  Room { id, code, flo, tables: shown.tables.map(it => copy it.id) }
}

pub fn Room.shown(self) -> ClassView { @flo.send(Server.classes.one(@id)) }

// The game id of the table with this number.
pub fn Room.table(self, number: Int) -> Text { @tables[number - 1] }

pub fn Room.seat(self, guest: TestClient, table_number: Int, village: Str) {
  id = guest.send(Server.class_seats.join(@code, table_number, village))
  expect id == @table(table_number)
}

// Seats a new account in each of the table's first villages, and returns them.
pub fn Room.fill(self, table_number: Int, count: Int = 3) -> List<TestClient> {
  seats = @shown().tables[table_number - 1].seats
  List.filled_by(count, i => {
    guest = joined("{["ann", "bo", "cy"][i]}{table_number}")
    @seat(guest, table_number, seats[i].village)
    guest
  })
}

// Returns this many new accounts, each of which has pressed "Seat me anywhere".
pub fn Room.seat_anywhere(self, count: Int) -> List<TestClient> {
  guests = List.filled_by(count, i => joined("guest{i}"))
  for guest in guests { _ = guest.send(Server.class_seats.join_anywhere(@code)) }
  guests
}

// A line for each table, with "-" for a free village.
pub fn Room.seating(self) -> List<Text> {
  @shown().tables.map(table => table.seats.map(seat => seat.player else "-").join(" "))
}

// Removes the village at this place in the table's list, as the facilitator's page now shows it.
pub fn Room.remove_village(self, table_number: Int, village: Int) {
  seat = @shown().tables[table_number - 1].seats[village]
  @flo.send(Server.maps.remove_village(@table(table_number), Seen.of(seat)))
}

// What the facilitator's page would send with "Open the full tables".
pub fn Room.full_tables(self) -> Seen<List<TableSummary>> {
  waiting = @shown().tables.filter(it => it.stage is :setting_up)
  Seen.of(waiting.filter(it => it.seats.all(seat => seat.player is not none)))
}

pub fn Room.open_full(self) { @flo.send(Server.classes.open_full(@id, @full_tables())) }

pub fn Room.stages(self) -> List<Stage> { @shown().tables.map(table => table.stage) }

pub fn Room.delete(self) { @flo.send(Server.classes.delete(@id, Seen.of(@stages()))) }

// Has the villages that pay something deal at these shares.
pub fn Room.deal(self, table_number: Int, players: [TestClient], shares: [Share]) {
  id = @table(table_number)
  payers = paying(shares).group.members().map(village => copy players[village])
  number = payers[0].send(Server.deals.propose(id, paying(shares)))
  for partner in payers[1..] { partner.send(Server.deals.accept(id, number)) }
}

// ## Classes that several tests start from

// Tables 1, 3 and 5 have finished. At table 2 Cole Hill has no deal, table 4 has only an open
// proposal, table 5 lost Cole Hill, and table 6 has one player. Returns each table's players too.
pub fn six_tables() -> (Room, List<List<TestClient>>) {
  room = hosted_class(joined("flo"), 6)
  players = List.filled_by(6, i => room.fill(i + 1, [3, 3, 3, 3, 2, 1][i]))
  room.remove_village(5, 2)
  room.open_full()
  room.deal(1, players[0], [54, 66, 50])
  room.deal(2, players[1], [50, 70])
  room.deal(3, players[2], [75, 85, 10])
  _ = players[3][0].send(Server.deals.propose(room.table(4), paying([55, 65])))
  room.deal(5, players[4], [60, 60])
  (room, players)
}

// 161 people press "Seat me anywhere" at once. Returns the ended class, and one of its players.
pub fn twenty_long_valleys() -> (Room, TestClient) {
  room = hosted_class(joined("flo"), 20, :long_valley)
  guests = List.filled_by(161, i => joined("guest{i}"))
  anywhere = Server.class_seats.join_anywhere(room.code)
  replies = tasks.map_index(161, i => guests[i].post_call(anywhere))
  expect replies.count(reply => reply.status() == 200) == 160
  expect replies.count(reply => reply.contains("No village is free at any table.")) == 1

  seated = room.shown().tables.flat_map(table => table.seats.filter_map(seat => copy seat.player))
  expect Set.of(seated).size == 160
  room.open_full()
  room.flo.send(Server.classes.end(room.id))
  (
    room,
    copy guests[replies.find_where(reply => reply.status() == 200) else panic("one is seated")],
  )
}

// Two empty tables on The Long Valley, whose eight villages have names of the greatest length.
pub fn long_named_class() -> Room {
  flo = joined("flo")
  sketch = flo.send(Server.hosting.host("Sketch", :long_valley))
  for i, name in stock_names {
    long_name = VillageName.of("Wommermouthaw{i}") else panic("it has 14 characters")
    flo.send(Server.maps.rename_village(sketch, name, long_name))
  }

  room_of(flo, flo.send(Server.hosting.host_class("Economics 101", 2, :game(sketch))))
}
