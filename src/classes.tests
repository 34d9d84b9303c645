// Hosting and running a class, by calls to the server.
import calls { Seen }
import server/scenarios { TestClient }
import ../share/samples { Sample }
import ./account { joined }
import ./class_seats
import ./class { TableCount }
import ./deals { open_as }
import ./games
import ./hosting
import ./main { play }
import ./maps
import ./seats { hosted }

with scenarios

// Flo facilitates. `tables` has each table's game id.
pub data Room { id: Text, code: Text, flo: TestClient, tables: List<Text> }

pub fn hosted_class(flo: TestClient, count: TableCount, map: Sample = :three_farms) -> Room {
  id = flo.send(Server.hosting.host_class("Economics 101", count, :sample(map)))
  shown = flo.send(Server.classes.one(id))
  code = shown.invitation else panic("a facilitator gets it")
  Room { id, code, flo, tables: shown.tables.map(it => copy it.id) }
}

pub fn Room.shown(self) -> ClassView { @flo.send(Server.classes.one(@id)) }

// The game id of the table with this number.
pub fn Room.table(self, number: Int) -> Text { @tables[number - 1] }

pub fn Room.seat(self, guest: TestClient, table_number: Int, village: Str) {
  id = guest.send(Server.class_seats.join(@code, table_number, village))
  expect id == @table(table_number)
}

// Seats a new account in each of the table's first villages, and returns them.
pub fn Room.fill(self, table_number: Int, count: Int = 3) -> List<TestClient> {
  seats = @shown().tables[table_number - 1].seats
  List.filled_by(count, i => {
    guest = joined("{["ann", "bo", "cy"][i]}{table_number}")
    @seat(guest, table_number, seats[i].village)
    guest
  })
}

// A line for each table, with "-" for a free village.
pub fn Room.seating(self) -> List<Text> {
  @shown().tables.map(table => table.seats.map(seat => seat.player else "-").join(" "))
}

test "a class has numbered tables with no invitations, and its facilitator's list has it once" {
  play(() => {
    room = hosted_class(joined("flo"), 3)
    expect room.shown().tables.map(it => (it.number, it.stage, it.seats.size, it.settled_count))
      == [(1, :setting_up, 3, 0), (2, :setting_up, 3, 0), (3, :setting_up, 3, 0)]

    second = room.flo.send(Server.games.one(room.table(2)))
    expect second.table?.number == 2 and second.invitation is none
    expect second.valley == Sample.three_farms.valley()
    expect room.flo.send(Server.classes.mine()).map(it => it.table_count) == [3]
    expect room.flo.send(Server.games.mine()).is_empty()

    mal = joined("mal")
    expect mal.send(Server.classes.mine()).is_empty()
    expect mal.send(Server.classes.one(room.id)) fails e and e.kind is :not_found
  })
}

// The page's own types can't hold a wrong count, so this writes the call by hand.
fn status_for(flo: TestClient, count: Int) -> Int {
  body = `{"title":"Big","map":{"sample":"three_farms"},"table_count":` + "{count}}"
  flo.post("/_calls/hosting/host_class", body).status()
}

test "a class has 2 to 20 tables" {
  play(() => {
    flo = joined("flo")
    expect [-1, 1, 2, 20, 21].map(count => status_for(flo, count)) == [400, 400, 200, 200, 400]
    expect flo.send(Server.classes.mine()).size == 2
  })
}

test "a class's map needs at least two villages" {
  play(() => {
    flo = joined("flo")
    expect hosted_class(flo, 2, :open_meadow) fails e and e.message.contains("at least two")
    earlier = flo.send(Server.hosting.host("Sketch", :open_meadow))
    host = Server.hosting.host_class("Economics 101", 2, :game(earlier))
    flo.send(Server.maps.add_village(earlier, 0))
    expect flo.send(host) fails e and e.message.contains("at least two")
    flo.send(Server.maps.add_village(earlier, 1))
    _ = flo.send(host)
  })
}

test "each table counts toward the 100 games that one person can host" {
  play(() => {
    flo = joined("flo")
    host = Server.hosting.host("Dry Valley", :three_farms)
    for _ in 0..95 { _ = flo.send(host) }
    expect hosted_class(flo, 6) fails e and e.message.contains("room for 5")
    expect flo.send(Server.games.mine()).size == 95 and flo.send(Server.classes.mine()).is_empty()

    _ = hosted_class(flo, 5)
    expect flo.send(host) fails e and e.message.contains("Delete one")
    expect hosted_class(flo, 2) fails e and e.kind is :invalid
  })
}

test "a class keeps the map of an earlier game, which its facilitator has to be in" {
  play(() => {
    (ann, flo) = (joined("ann"), joined("flo"))
    (earlier, code) = hosted(ann)
    ann.send(Server.maps.paint(earlier, 5, :rock))
    host = Server.hosting.host_class("Economics 101", 2, :game(earlier))
    expect flo.send(host) fails e and e.kind is :not_found

    _ = flo.send(Server.seats.join(code, "Ashby"))
    (id, valley) = (flo.send(host), flo.send(Server.games.one(earlier)).valley)
    ann.send(Server.maps.paint(earlier, 5, :woods))
    if each(true, false) { ann.send(Server.games.delete(earlier, Seen.of(:setting_up))) }
    shown = flo.send(Server.classes.one(id))
    expect shown.valley == valley and valley.ground[5] is :rock
    for table in shown.tables {
      expect flo.send(Server.games.one(table.id)).valley == valley
      expect table.seats.all(seat => seat.player is none)
    }
  })
}

test "no table's map can be edited, and no table is deleted alone" {
  play(() => {
    room = hosted_class(joined("flo"), 2)
    id = room.table(each(1, 2))
    for call in [
      Server.maps.paint(id, 0, :meadow),
      Server.maps.move_spring(id, 0),
      Server.maps.add_village(id, 0),
      Server.maps.move_village(id, "Ashby", 0),
      Server.maps.rename_village(id, "Ashby", "Mine"),
    ] {
      expect room.flo.send(call) fails e and e.message == "A class's map can't be edited."
    }

    expect room.flo.send(Server.games.delete(id, Seen.of(:setting_up))) fails e
      and e.message == "A table is only deleted with its class."
  })
}

// Removes the village at this place in the table's list, as the facilitator's page now shows it.
pub fn Room.remove_village(self, table_number: Int, village: Int) {
  seat = @shown().tables[table_number - 1].seats[village]
  @flo.send(Server.maps.remove_village(@table(table_number), Seen.of(seat)))
}

test "a short table loses a village that has no player, down to two, and the others keep it" {
  play(() => {
    room = hosted_class(joined("flo"), 3)
    _ = room.fill(3, 2)
    expect room.remove_village(3, 0) fails e and e.message.contains("Ashby has a player")
    room.remove_village(3, 2)
    open_as(room.flo, room.table(3))
    expect room.seating() == ["- - -", "- - -", "ann3 bo3"]

    room.remove_village(1, 0)
    expect room.remove_village(1, 0) fails e and e.message.contains("at least two villages")
    expect room.shown().valley == Sample.three_farms.valley()
  })
}
