// Hosting and running a class, by calls to the server.
import calls { Seen }
import tasks
import server/scenarios { TestClient }
import ../share/samples { Sample }
import ./account { joined, namesake }
import ./class_seats
import ./deals
import ./games
import ./helpers/sample_classes { hosted_class, six_tables }
import ./helpers/sample_games { ashby, cole_hill, hosted, open_as }
import ./hosting
import ./main { play }
import ./maps
import ./seats
import ./talk

with scenarios

test "a class has numbered tables with no invitations, and its facilitator's list has it once" {
  play(() => {
    room = hosted_class(joined("flo"), 3)
    expect room.shown().tables.map(it => (it.number, it.stage, it.seats.size, it.settled_count))
      == [(1, :setting_up, 3, 0), (2, :setting_up, 3, 0), (3, :setting_up, 3, 0)]

    second = room.flo.send(Server.games.one(room.table(2)))
    expect second.table?.number == 2 and second.invitation is none
    expect second.valley == Sample.three_farms.valley()
    expect room.flo.send(Server.classes.mine()).map(it => it.table_count) == [3]
    expect room.flo.send(Server.games.mine()).is_empty()

    mal = joined("mal")
    expect mal.send(Server.classes.mine()).is_empty()
    expect mal.send(Server.classes.one(room.id)) fails e and e.kind is :not_found
  })
}

// The page's own types can't hold a wrong count, so this writes the call by hand.
fn status_for(flo: TestClient, count: Int) -> Int {
  body = `{"title":"Big","map":{"sample":"three_farms"},"table_count":` + "{count}}"
  flo.post("/_calls/hosting/host_class", body).status()
}

test "a class has 2 to 20 tables" {
  play(() => {
    flo = joined("flo")
    expect [-1, 1, 2, 20, 21].map(count => status_for(flo, count)) == [400, 400, 200, 200, 400]
    expect flo.send(Server.classes.mine()).size == 2
  })
}

test "a class's map needs at least two villages" {
  play(() => {
    flo = joined("flo")
    expect hosted_class(flo, 2, :open_meadow) fails e and e.message.contains("at least two")
    earlier = flo.send(Server.hosting.host("Sketch", :open_meadow))
    host = Server.hosting.host_class("Economics 101", 2, :game(earlier))
    flo.send(Server.maps.add_village(earlier, 0))
    expect flo.send(host) fails e and e.message.contains("at least two")
    flo.send(Server.maps.add_village(earlier, 1))
    _ = flo.send(host)
  })
}

test "each table counts toward the 100 games that one person can host" {
  play(() => {
    flo = joined("flo")
    host = Server.hosting.host("Dry Valley", :three_farms)
    for _ in 0..95 { _ = flo.send(host) }
    expect hosted_class(flo, 6) fails e and e.message.contains("room for 5")
    expect flo.send(Server.games.mine()).size == 95 and flo.send(Server.classes.mine()).is_empty()

    _ = hosted_class(flo, 5)
    expect flo.send(host) fails e and e.message.contains("Delete one")
    expect hosted_class(flo, 2) fails e and e.kind is :invalid
  })
}

test "a class keeps the map of an earlier game, which its facilitator has to be in" {
  play(() => {
    (ann, flo) = (joined("ann"), joined("flo"))
    (earlier, code) = hosted(ann)
    ann.send(Server.maps.paint(earlier, 5, :rock))
    host = Server.hosting.host_class("Economics 101", 2, :game(earlier))
    expect flo.send(host) fails e and e.kind is :not_found

    _ = flo.send(Server.seats.join(code, ashby))
    (id, valley) = (flo.send(host), flo.send(Server.games.one(earlier)).valley)
    ann.send(Server.maps.paint(earlier, 5, :woods))
    if each(true, false) { ann.send(Server.games.delete(earlier, Seen.of(:setting_up))) }
    shown = flo.send(Server.classes.one(id))
    expect shown.valley == valley and valley.ground[5] is :rock
    for table in shown.tables {
      expect flo.send(Server.games.one(table.id)).valley == valley
      expect table.seats.all(seat => seat.player is none)
    }
  })
}

test "no table's map can be edited, and no table is deleted alone" {
  play(() => {
    room = hosted_class(joined("flo"), 2)
    id = room.table(each(1, 2))
    for call in [
      Server.maps.paint(id, 0, :meadow),
      Server.maps.move_spring(id, 0),
      Server.maps.add_village(id, 0),
      Server.maps.move_village(id, "Ashby", 0),
      Server.maps.rename_village(id, "Ashby", "Mine"),
    ] {
      expect room.flo.send(call) fails e and e.message == "A class's map can't be edited."
    }

    expect room.flo.send(Server.games.delete(id, Seen.of(:setting_up))) fails e
      and e.message == "A table is only deleted with its class."
  })
}

test "a short table loses a village that has no player, down to two, and the others keep it" {
  play(() => {
    room = hosted_class(joined("flo"), 3)
    _ = room.fill(3, 2)
    expect room.remove_village(3, 0) fails e and e.message.contains("Ashby has a player")
    room.remove_village(3, 2)
    open_as(room.flo, room.table(3))
    expect room.seating() == ["- - -", "- - -", "ann3 bo3"]

    room.remove_village(1, 0)
    expect room.remove_village(1, 0) fails e and e.message.contains("at least two villages")
    expect room.shown().valley == Sample.three_farms.valley()
  })
}

// ## Opening, ending and deleting

test "the full tables open together, unless one of them has changed since the page showed it" {
  play(() => {
    room = hosted_class(joined("flo"), 3)
    expect room.open_full() fails e and e.message == "No table is full yet."
    (first_sam, second_sam) = (namesake("Sam", "sam1"), namesake("Sam", "sam2"))
    (ann, _, _) = (room.fill(1)[0], room.fill(2, 2), room.fill(3, 1))
    room.seat(first_sam, 2, "Cole Hill")
    as_it_was = room.full_tables()
    first_sam.send(Server.seats.leave(room.table(2)))
    room.seat(second_sam, 2, "Cole Hill")
    expect room.flo.send(Server.classes.open_full(room.id, as_it_was)) fails e
      and e.code == "changed_elsewhere"
    expect room.stages() == [:setting_up, :setting_up, :setting_up]

    as_it_is = room.full_tables()
    expect ann.send(Server.classes.open_full(room.id, as_it_is)) fails e and e.kind is :not_found
    room.seat(joined("late"), 3, "Brook End")
    room.flo.send(Server.classes.open_full(room.id, as_it_is))
    expect room.stages() == [:bargaining, :bargaining, :setting_up]
    expect first_sam.send(Server.class_seats.invitation(room.code)).tables.map(it => it.number)
      == [3]

    expect room.seat(ann, 3, "Cole Hill") fails e and e.kind is :invalid
    room.flo.send(Server.deals.end(room.table(1)))
    expect room.seat(ann, 3, "Cole Hill") fails e and e.kind is :invalid
    expect room.remove_village(3, 0) fails e and e.kind is :invalid
    room.remove_village(3, 2)
    open_as(room.flo, room.table(3))
    expect room.seating() == ["ann1 bo1 cy1", "ann2 bo2 Sam", "ann3 late"]
  })
}

test "a table that fills after the page was drawn stays waiting, and one that has opened is a change" {
  play(() => {
    room = hosted_class(joined("flo"), 3)
    _ = (room.fill(1), room.fill(2))
    both = room.full_tables()
    open_as(room.flo, room.table(2))
    expect room.flo.send(Server.classes.open_full(room.id, both)) fails e
      and e.code == "changed_elsewhere"

    just_one = room.full_tables()
    _ = room.fill(3)
    room.flo.send(Server.classes.open_full(room.id, just_one))
    expect room.stages() == [:bargaining, :bargaining, :setting_up]
  })
}

test "ending a class ends its invitation and its bargaining, and the rest aren't played" {
  play(() => {
    (room, players) = six_tables()
    expect room.shown().tables.map(it => it.settled_count) == [3, 2, 3, 0, 2, 0]
    expect players[0][0].send(Server.classes.end(room.id)) fails e and e.kind is :not_found
    room.flo.send(Server.classes.end(room.id))
    expect room.stages() == [:finished, :finished, :finished, :finished, :finished, :not_played]
    expect room.flo.send(Server.games.one(room.table(4))).proposals[0].status is :lapsed

    late = joined("late")
    expect room.shown().invitation is none
    expect late.send(Server.class_seats.invitation(room.code)) fails e and e.kind is :not_found
    expect late.send(Server.class_seats.join_anywhere(room.code)) fails e and e.kind is :not_found
    expect room.seat(late, 6, "Cole Hill") fails e and e.kind is :not_found
    expect room.flo.send(Server.class_seats.replace_invitation(room.id)) fails e
      and e.message == "The class has ended."
  })
}

test "a table that wasn't played never opens or changes, even if it was full" {
  play(() => {
    room = hosted_class(joined("flo"), 2)
    (ann, _) = (room.fill(1, 1)[0], room.fill(2))
    (seen, anns_seat) = (room.full_tables(), Seen.of(room.shown().tables[0].seats[0]))
    room.flo.send(Server.classes.end(room.id))
    expect room.flo.send(Server.classes.open_full(room.id, seen)) fails e
      and e.code == "changed_elsewhere"
    expect open_as(room.flo, room.table(2)) fails e and e.message.contains("won't be played")
    expect room.remove_village(1, 2) fails e and e.message.contains("won't be played")
    for (member, call) in [
      (copy room.flo, Server.seats.remove_player(room.table(1), anns_seat)),
      (copy ann, Server.seats.choose(room.table(1), cole_hill)),
      (copy ann, Server.seats.leave(room.table(1))),
    ] {
      expect member.send(call) fails e and e.message.contains("won't be played")
    }

    ann.send(Server.talk.say(room.table(1), "Next time"))
  })
}

test "a class doesn't end by itself when every table has finished" {
  play(() => {
    room = hosted_class(joined("flo"), 2)
    _ = (room.fill(1), room.fill(2))
    room.open_full()
    for id in room.tables { room.flo.send(Server.deals.end(id)) }
    expect room.shown().invitation == room.code
    expect joined("late").send(Server.class_seats.join_anywhere(room.code)) fails e
      and e.message == "No village is free at any table."
  })
}

test "a class is deleted with its tables and their talk, but not while any is bargaining" {
  play(() => {
    (room, players) = six_tables()
    for i, id in room.tables { players[i][0].send(Server.talk.say(id, "Hello")) }
    expect room.delete() fails e and e.message.contains("Table 2 is bargaining")
    expect room.flo.send(Server.games.delete(room.table(1), Seen.of(:finished))) fails e
      and e.kind is :invalid

    if each(true, false) {
      room.flo.send(Server.classes.end(room.id))
    } else {
      for number in [2, 4] { room.flo.send(Server.deals.end(room.table(number))) }
    }

    by_a_player = Server.classes.delete(room.id, Seen.of(room.stages()))
    expect players[0][0].send(by_a_player) fails e and e.kind is :not_found
    room.delete()
    expect room.flo.send(Server.classes.mine()).is_empty()
    for i, id in room.tables {
      expect players[i][0].send(Server.games.mine()).is_empty()
      expect room.flo.send(Server.talk.list(id)) fails e and e.kind is :not_found
    }
  })
}

test "when opening the full tables races the class's end, no table is left bargaining" {
  play(() => {
    room = hosted_class(joined("flo"), 2)
    _ = (room.fill(1), room.fill(2))
    calls = [Server.classes.open_full(room.id, room.full_tables()), Server.classes.end(room.id)]
    simulate(only: [], () => {
      replies = tasks.map_index(2, i => room.flo.post_call(calls[i]))
      stage = if replies[0].status() == 200 { Stage.finished } else { Stage.not_played }
      expect replies[1].status() == 200 and room.stages() == [stage, stage]
    })
  })
}

test "the full tables open all or none, even if the server crashes or its disk fails" {
  play(() => {
    room = hosted_class(joined("flo"), 2)
    _ = (room.fill(1), room.fill(2))
    call = Server.classes.open_full(room.id, room.full_tables())
    _ = simulate(() => room.flo.post_call(call))
    expect room.stages()[0] == room.stages()[1]
  })
}
