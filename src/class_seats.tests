// Joining a class, by calls to the server.
import calls { Seen }
import tasks
import server/scenarios
import ../share/valleys { Village }
import ./account { joined }
import ./deals
import ./games
import ./helpers/sample_classes { Room, hosted_class }
import ./helpers/sample_games { ashby, brook_end, open_as }
import ./main { play }
import ./seats

with scenarios

test "guests pick a seat, or are seated at the table that's nearest to full" {
  play(() => {
    room = hosted_class(joined("flo"), 3)
    guests = ["ann", "bo", "cy", "di", "ed"].map(name => joined(name))
    room.seat(guests[0], 2, "Brook End")
    anywhere = Server.class_seats.join_anywhere(room.code)
    expect guests[1..].map(guest => guest.send(anywhere)) == [2, 2, 1, 1].map(it => room.table(it))
    expect room.seating() == ["di ed -", "bo ann cy", "- - -"]

    expect guests[4].send(anywhere) == room.table(1)
    room.seat(guests[0], 3, "Cole Hill")
    expect room.seating() == ["di ed -", "bo - cy", "- - ann"]
    expect guests[0].send(Server.games.mine()).map(it => it.table_number) == [some(3)]
    expect guests[0].send(Server.games.one(room.table(2))) fails e and e.kind is :not_found
  })
}

test "a guest who is refused a seat keeps the one that they had" {
  play(() => {
    room = hosted_class(joined("flo"), 2)
    (ann, _) = (room.fill(1, 1)[0], room.fill(2, 1))
    for (number, village) in [(2, "Ashby"), (2, "Nowhere"), (0, "Brook End"), (3, "Brook End")] {
      expect room.seat(ann, number, village) fails e and e.kind is :invalid
    }

    expect room.seating() == ["ann1 - -", "ann2 - -"]
    room.seat(ann, 1, "Cole Hill")
    expect room.seating() == ["- - ann1", "ann2 - -"]
  })
}

test "a class's facilitator can take no seat" {
  play(() => {
    room = hosted_class(joined("flo"), 2)
    expect room.seat(room.flo, 1, "Ashby") fails e and e.kind is :forbidden
    expect room.flo.send(Server.class_seats.join_anywhere(room.code)) fails e
      and e.kind is :forbidden
    expect room.flo.send(Server.seats.choose(room.table(2), ashby)) fails e and e.kind is :forbidden
    expect room.flo.send(Server.class_seats.invitation(room.code)).class_id == room.id
  })
}

test "a class's facilitator is told that they can't play, unless their pick has the wrong square" {
  play(() => {
    room = hosted_class(joined("flo"), 2)
    _ = room.fill(1, 1)
    cant_play = "You see every table of your class, so you can't play at one."
    for village in [ashby, Village { name: "Nowhere", square: 0 }] {
      expect room.seat(room.flo, 1, village.name) fails e and e.message == cant_play
      expect room.flo.send(Server.seats.choose(room.table(1), village)) fails e
        and e.message == cant_play
    }

    misplaced = Village { ..ashby, square: 0 }
    expect room.flo.send(Server.seats.choose(room.table(1), misplaced)) fails e
      and e.message == "Ashby has moved to I3. Look at the map, and choose again."
  })
}

test "an opened table leaves the invitation, and its players sit nowhere else" {
  play(() => {
    room = hosted_class(joined("flo"), 2)
    (ann, _) = (room.fill(1)[0], room.fill(2, 1))
    open_as(room.flo, room.table(1))
    if each(true, false) { room.flo.send(Server.deals.end(room.table(1))) }
    expect room.seat(ann, 2, "Cole Hill") fails e and e.message.contains("Your table has opened")
    expect ann.send(Server.class_seats.join_anywhere(room.code)) == room.table(1)

    shown = joined("mal").send(Server.class_seats.invitation(room.code.lower_ascii()))
    expect (shown.title, shown.facilitator) == ("Economics 101", "flo")
    expect shown.own_seat is none and shown.class_id is none
    expect shown.tables.map(it => it.number) == [2]
    expect shown.tables[0].seats[0] == Seat { village: "Ashby", player: "ann2" }
  })
}

test "only the facilitator replaces a class's invitation, and its tables have none" {
  play(() => {
    room = hosted_class(joined("flo"), 2)
    (ann, mal) = (room.fill(1, 1)[0], joined("mal"))
    replace = Server.class_seats.replace_invitation(room.id)
    expect ann.send(replace) fails e and e.kind is :not_found
    expect room.flo.send(Server.seats.replace_invitation(room.table(1))) fails e
      and e.kind is :invalid
    expect mal.send(Server.seats.join(room.code, brook_end)) fails e and e.kind is :not_found

    room.flo.send(replace)
    expect mal.send(Server.class_seats.invitation(room.code)) fails e and e.kind is :not_found
    expect room.seat(mal, 2, "Ashby") fails e and e.kind is :not_found
    Room { ..room, code: room.shown().invitation else "" }.seat(mal, 2, "Ashby")
    expect room.seating() == ["ann1 - -", "mal - -"]
  })
}

test "someone who asks for several seats at once ends up with one" {
  play(() => {
    (room, ann) = (hosted_class(joined("flo"), 3), joined("ann"))
    simulate(only: [], () => {
      replies = tasks.map_index(3, i => ann.post_call(match i {
        0 => Server.class_seats.join_anywhere(room.code)
        else => Server.class_seats.join(room.code, i + 1, "Ashby")
      }))

      expect replies.all(reply => reply.status() == 200)
      expect room.seating().count(line => line.contains("ann")) == 1
    })
  })
}

test "when a move to another table races the opening of the first, just one of them happens" {
  play(() => {
    room = hosted_class(joined("flo"), 2)
    ann = room.fill(1)[0]
    seen = Seen.of(room.shown().tables[0].seats)
    simulate(only: [], () => {
      replies = tasks.map_index(2, i => match i {
        0 => room.flo.post_call(Server.deals.open(room.table(1), seen))
        else => ann.post_call(Server.class_seats.join(room.code, 2, "Ashby"))
      })

      expect replies.count(reply => reply.status() == 200) == 1
      expect room.seating()
        == if replies[0].status() == 200 {
          ["ann1 bo1 cy1", "- - -"]
        } else {
          ["- bo1 cy1", "ann1 - -"]
        }
    })
  })
}
