// A class's comparison, by calls to the server. helpers/sample_games.tests has the prices.
import tasks
import server/scenarios { TestClient, kill, start }
import ../share/samples { Sample }
import ../share/splits
import ../share/survey { Survey }
import ./account { joined, signed_in }
import ./classes
import ./helpers/sample_classes { Room, hosted_class, six_tables, twenty_long_valleys }
import ./main { play }

with scenarios

fn compared(room: Room, viewer: TestClient) -> Comparison {
  viewer.send(Server.comparison.of_class(room.id))
}

fn rows(shown: Comparison) -> List<Text> {
  shown.results.map(it => {
    pays = it.pays.map(amount => amount.map(crowns => "{crowns}") else "-").join(" ")
    together = it.partnerships.map(group => shown.valley.names_of(group)).join("; ")
    "{it.number} | {pays} | {together} | {it.total} | {it.above_least} | {it.objection_count}"
  })
}

fn spreads(shown: Comparison) -> List<(Int, Int, Int)> {
  shown.spreads.filter_map(found => found.map(it => (it.lowest, it.mean_in_tenths, it.highest)))
}

test "until a class ends, only its facilitator gets the comparison, of the finished tables" {
  play(() => {
    (room, players) = six_tables()
    shown = compared(room, room.flo)
    expect shown.results.map(it => it.number) == [1, 3, 5] and shown.own_table is none
    expect spreads(shown) == [(54, 645, 75), (66, 755, 85), (10, 300, 50)]
    for table in players {
      expect compared(room, table[0]) fails e and e.kind is :forbidden
    }
  })
}

test "once a class has ended, everyone with a seat gets the comparison, also after a restart" {
  play(() => {
    (room, players) = six_tables()
    room.flo.send(Server.classes.end(room.id))
    kill()
    start([])
    expect rows(compared(room, room.flo)) == [
      "1 | 54 66 50 | Ashby, Brook End and Cole Hill | 170 | 0 | 0",
      "2 | 50 70 60 | Ashby and Brook End | 180 | 10 | 0",
      "3 | 75 85 10 | Ashby, Brook End and Cole Hill | 170 | 0 | 1",
      "4 | 90 100 60 |  | 250 | 80 | 3",
      "5 | 60 60 - | Ashby and Brook End | 120 | 0 | 0",
    ]

    shown = compared(room, room.flo)
    expect spreads(shown) == [(50, 673, 90), (66, 803, 100), (10, 450, 60)]
    for i, table in players {
      for player in table {
        expect compared(room, player) == Comparison { ..shown, own_table: i + 1 }
      }
    }

    for outsider in [joined("mal"), signed_in("admin")] {
      expect compared(room, outsider) fails e and e.kind is :not_found
    }
  })
}

test "a table that lost its first village is compared by village, and counts toward no mean" {
  play(() => {
    room = hosted_class(joined("flo"), 2)
    expect compared(room, room.flo).results.is_empty()
    room.remove_village(2, 0)
    players = room.fill(2, 2)
    room.open_full()
    room.deal(2, players, [110, 40])
    shown = compared(room, room.flo)
    expect rows(shown) == ["2 | - 110 40 | Brook End and Cole Hill | 150 | 0 | 1"]
    expect shown.spreads == [none, none, none]
  })
}

test "deals are listed in the map's order, and building alone isn't one of them" {
  play(() => {
    room = hosted_class(joined("flo"), 2, :high_pass)
    players = room.seat_anywhere(5)
    room.open_full()
    survey = Survey(Sample.high_pass.valley())
    for group in [Group.of([1, 2]), Group.of([0, 4])] {
      room.deal(1, players, splits.split(survey, group, :equally).shares)
    }

    room.deal(1, players, splits.split(survey, Group.only(3), :equally).shares)
    expect compared(room, room.flo).results[0].partnerships == [Group.of([0, 4]), Group.of([1, 2])]
  })
}

test "the largest class fills at once, opens, ends and is compared" {
  set_time_limit(5m)
  play(() => {
    (room, player) = twenty_long_valleys()
    expect compared(room, player).results.map(it => (it.total, it.above_least, it.objection_count))
      == List.filled(20, (550, 240, 232))
  })
}
