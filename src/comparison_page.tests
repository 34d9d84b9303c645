// What the comparison's page shows.
import calls { Seen }
import test_tabs { BrowserTab, css }
import server/scenarios
import ../share/groups { Group }
import ../share/samples { Sample, stock_names }
import ../share/splits { split }
import ../share/survey { Survey }
import ./account { joined }
import ./classes
import ./helpers/pages { lines, soon_shows }
import ./helpers/sample_classes {
  hosted_class, long_named_class, room_of, six_tables, twenty_long_valleys,
}
import ./helpers/sample_games { hosted }
import ./hosting
import ./main { play }
import ./maps
import ./seats { Seat }

with scenarios, test_tabs

test "the facilitator's comparison keeps up, and its spreads are blank until a table counts" {
  play(() => {
    room = hosted_class(joined("flo"), 2)
    players = room.fill(2)
    room.open_full()
    tab = room.flo.open_tab("/classes/{room.id}")
    tab.click("Compare the tables")
    expect tab.is_visible("No table has finished.")
    expect lines(tab, ".spreads")
      == ["Ashby | 90 |  |  | ", "Brook End | 100 |  |  | ", "Cole Hill | 60 |  |  | "]

    room.deal(2, players, [54, 66, 50])
    expect soon_shows(tab, "All three")
    expect lines(tab, ".spreads")[0] == "Ashby | 90 | 54 | 54.0 | 54"
    tab.click("Back to the class")
    expect tab.address() == "/classes/{room.id}"
  })
}

test "once the class ends, a player's table leads to the comparison, with that table marked" {
  play(() => {
    (room, players) = six_tables()
    own = each(2, 6)
    tab = players[own - 1][0].open_tab("/games/{room.table(own)}")
    expect not tab.is_visible("Compare the tables")
    room.flo.send(Server.classes.end(room.id))
    expect soon_shows(tab, "Compare the tables")
    tab.click("Compare the tables")
    expect tab.texts(css(".results th"))[1..4] == ["Ashby", "Brook End", "Cole Hill"]
    expect lines(tab, ".results") == [
      "Table 1 | 54 | 66 | 50 | All three | 170 | 0 | 0",
      "Table 2{if own == 2 { " Yours" } else { "" }} | 50 | 70 | 60 | Ashby and Brook End | 180 | 10 | 0",
      "Table 3 | 75 | 85 | 10 | All three | 170 | 0 | 1",
      "Table 4 | 90 | 100 | 60 | None | 250 | 80 | 3",
      "Table 5 | 60 | 60 | No Cole Hill | Ashby and Brook End | 120 | 0 | 0",
    ]

    expect tab.texts(css(".results .lost")) == ["No Cole Hill"]
    expect lines(tab, ".spreads") == [
      "Ashby | 90 | 50 | 67.3 | 90",
      "Brook End | 100 | 66 | 80.3 | 100",
      "Cole Hill | 60 | 10 | 45.0 | 60",
    ]
    expect tab.has_text(css("main"), "Your table, table 6, wasn't played.") == (own == 6)
    for name in ["flo", "ann1", "ann2", "bo2"] { expect not tab.has_text(css("main"), name) }
  })
}

test "on a map of two villages, the comparison sets the pair's deal beside building alone" {
  play(() => {
    flo = joined("flo")
    (earlier, _) = hosted(flo)
    flo.send(Server.maps.remove_village(earlier, Seen.of(Seat {
      village: "Cole Hill",
      player: none,
    })))

    room = room_of(flo, flo.send(Server.hosting.host_class("Economics 101", 2, :game(earlier))))
    (first, second) = (room.fill(1, 2), room.fill(2, 2))
    room.open_full()
    room.deal(1, first, [95, 25])
    room.deal(2, second, [90])
    flo.send(Server.classes.end(room.id))
    tab = flo.open_tab("/classes/{room.id}/comparison")
    expect lines(tab, ".results") == [
      "Table 1 | 95 | 25 | Ashby and Brook End | 120 | 0 | 1",
      "Table 2 | 90 | 100 | None | 190 | 70 | 0",
    ]
    expect lines(tab, ".spreads")
      == ["Ashby | 90 | 90 | 92.5 | 95", "Brook End | 100 | 25 | 62.5 | 100"]
  })
}

test "every figure of the largest class is in sight across a phone and a projector" {
  set_time_limit(5m)
  play(() => {
    (room, player) = twenty_long_valleys()
    tab = player.open_tab("/classes/{room.id}/comparison")
    rows = lines(tab, ".results")
    expect rows.size == 20 and rows.all(row => row.ends_with("| None | 550 | 240 | 232"))
    expect_all_in_sight(tab, 20)

    // On a phone each row is a card, which labels each of its figures.
    last_row = List.filled_by(8, i => css(".results tbody tr:last-child td:nth-child({i + 2})"))
    expect last_row.map(cell => tab.attribute(cell, "data-label") else "")
      == stock_names.map(name => Text(name))
  })
}

test "every figure of the comparison is in sight with the longest names and several deals" {
  set_time_limit(2m)
  play(() => {
    room = long_named_class()
    room.remove_village(2, 3)
    guests = room.seat_anywhere(15)
    room.open_full()
    survey = Survey(Sample.long_valley.valley())
    for group in [Group.of([1, 2, 7]), Group.of([0, 4]), Group.of([3, 5, 6])] {
      room.deal(1, guests[7..], split(survey, group, :equally).shares)
    }

    room.flo.send(Server.classes.end(room.id))
    expect_all_in_sight(guests[0].open_tab("/classes/{room.id}/comparison"), 2)
  })
}

// The class has eight villages. Nothing needs scrolling sideways.
fn expect_all_in_sight(tab: BrowserTab, row_count: Int) {
  for (width, height) in [(1920, 1080), (1024, 768), (360, 800)] {
    tab.resize(width, height)
    cells = tab.bounding_boxes(css("tbody td"))
    expect cells.size == row_count * 13 + 8 * 5
    for cell in cells {
      expect cell.x >= 0.0 and cell.x + cell.width <= F64(width) and cell.height >= 14.0
    }
  }
}
