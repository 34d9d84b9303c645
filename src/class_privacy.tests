// Each of these plays a scene twice, changing only a secret, and fails if any route then sends an
// outsider something different.
import server/scenarios { Reply, TestClient, anonymous }
import server/two_worlds
import ./account { joined, signed_in }
import ./class_seats
import ./classes
import ./comparison
import ./deals
import ./games
import ./helpers/sample_classes { Room, hosted_class }
import ./helpers/sample_games { ashby, paying }
import ./hosting
import ./main { play }
import ./people { invited }
import ./seats
import ./talk

with scenarios

// Tables 1 and 2 are bargaining, and table 3 is waiting. Returns the first two's players.
fn two_open_tables() -> (Room, List<TestClient>, List<TestClient>) {
  room = hosted_class(joined("flo"), 3)
  (first, second) = (room.fill(1), room.fill(2))
  room.open_full()
  (room, first, second)
}

fn look_at_table_2(room: Room) -> Reply { room.flo.post_call(Server.games.one(room.table(2))) }

// Their replies are compared too. These are the calls whose arguments have to agree.
fn pry(room: Room, outsider: TestClient) {
  _ = outsider.post_call(Server.class_seats.invitation(room.code))
  _ = outsider.post_call(Server.class_seats.join(room.code, 2, "Ashby"))
  _ = outsider.post_call(Server.comparison.of_class(room.id))
  _ = outsider.post_call(Server.hosting.host_class("Mine", 2, :game(room.table(2))))
}

test "until a class ends, nothing that another table does changes what a player or a guest gets" {
  set_time_limit(5m)
  two_worlds.run(play, worlds => {
    (room, first, second) = two_open_tables()
    outsiders = [copy first[0], invited("guest").0]
    _ = worlds.secretly(owner: second[0], outsiders: outsiders, () => {
      second[0].send(Server.talk.say(room.table(2), "Shall we all share?"))
      room.deal(2, second, [54, 66, 50])
      look_at_table_2(room)
    })

    for outsider in outsiders { pry(room, outsider) }
  })
}

// Either way Ashby and Brook End pay 50 and 70, and Cole Hill builds alone.
test "once a class has ended, a player gets only what the comparison shows of another table" {
  set_time_limit(5m)
  two_worlds.run(play, worlds => {
    (room, first, second) = two_open_tables()
    _ = worlds.secretly_either(
      owner: second[0],
      outsiders: [copy first[0], invited("guest").0],
      () => {
        room.deal(2, second, [50, 70])
        look_at_table_2(room)
      },
      () => {
        second[2].send(Server.talk.say(room.table(2), "I'm off"))
        _ = second[1].send(Server.deals.propose(room.table(2), paying([54, 66, 50])))
        room.deal(2, second, [0, 0, 60])
        room.deal(2, second, [50, 70])
        look_at_table_2(room)
      },
    )

    room.flo.send(Server.classes.end(room.id))
    pry(room, first[0])
  })
}

test "another table's game and talk are refused as if they didn't exist, before and after the end" {
  play(() => {
    (room, first, _) = two_open_tables()
    if each(true, false) { room.flo.send(Server.classes.end(room.id)) }
    ask = first[0]
    for (real, missing) in [
      (ask.post_call(Server.games.one(room.table(2))), ask.post_call(Server.games.one("none"))),
      (ask.post_call(Server.talk.list(room.table(2))), ask.post_call(Server.talk.list("none"))),
    ] {
      expect real.status() == 404 and real.body == missing.body
    }
  })
}

test "nobody without a seat or the invitation can tell that a class exists, even an admin" {
  set_time_limit(5m)
  two_worlds.run(play, worlds => {
    (flo, ann, bo) = (joined("flo"), joined("ann"), joined("bo"))
    outsiders = [invited("mal").0, signed_in("admin"), anonymous()]
    _ = hosted_class(outsiders[0], 2)
    secret = worlds.secretly(owner: flo, outsiders: outsiders, () => {
      room = hosted_class(flo, 2)
      room.remove_village(1, 2)
      for guest in [copy ann, copy bo] {
        _ = guest.send(Server.class_seats.join_anywhere(room.code))
      }

      room.open_full()
      flo.send(Server.classes.end(room.id))
      flo.post_call(Server.classes.one(room.id))
    })

    (id, table) = (secret.text_at("id"), secret.text_at("tables.1.id"))
    for outsider in outsiders {
      _ = outsider.post_call(Server.comparison.of_class(id))
      _ = outsider.post_call(Server.seats.choose(table, ashby))
      _ = outsider.post_call(Server.seats.replace_invitation(table))
      _ = outsider.post_call(Server.deals.propose(table, paying([90])))
    }
  })
}
