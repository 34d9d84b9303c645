// The card "Beside the other tables". helpers/sample_games.tests has the prices.
import test_tabs { BrowserTab, css }
import server/scenarios { TestClient, kill, start, wait }
import ../share/samples { stock_names }
import ./account { joined }
import ./classes
import ./deals
import ./games
import ./helpers/pages { answer, lines, soon_shows }
import ./helpers/sample_classes {
  Room, hosted_class, long_named_class, six_tables, twenty_long_valleys,
}
import ./helpers/sample_games { open_game }
import ./main { play }

with scenarios, test_tabs

fn tab_at(room: Room, table_number: Int, viewer: TestClient) -> BrowserTab {
  viewer.open_tab("/games/{room.table(table_number)}")
}

fn card(tab: BrowserTab) -> List<Text> { lines(tab, ".beside") }

fn has_card(tab: BrowserTab) -> Bool { tab.has_text(css("main"), "Beside the other tables") }

fn has_no_others(tab: BrowserTab) -> Bool {
  tab.texts(css(".beside p")) == ["No other table to compare with."]
    and tab.count(css(".beside table")) == 0
}

test "the facilitator's card keeps up as other tables finish, and an unfinished table has none" {
  play(() => {
    (room, _) = six_tables()
    tab = tab_at(room, 1, room.flo)
    expect tab.texts(css(".beside th"))
      == ["Village", "Pays here", "Mean there", "Less there", "Same there", "More there"]
    expect card(tab) == [
      "Ashby | 54 | 75.0 | 0 | 0 | 1",
      "Brook End | 66 | 85.0 | 0 | 0 | 1",
      "Cole Hill | 50 | 10.0 | 1 | 0 | 0",
    ]

    second = tab_at(room, 2, room.flo)
    second.click("End the game")
    answer(second, "End it")
    expect soon_shows(tab, "Compared with 2 other finished tables")
    expect card(tab) == [
      "Ashby | 54 | 62.5 | 1 | 0 | 1",
      "Brook End | 66 | 77.5 | 0 | 0 | 2",
      "Cole Hill | 50 | 35.0 | 1 | 0 | 1",
    ]
    expect card(second)[0] == "Ashby | 50 | 64.5 | 0 | 0 | 2"

    tab.visit("/games/{room.table(4)}")
    tab.click("Standings")
    expect not has_card(tab)
  })
}

test "a player is sent no figures until the class ends, and then gets them without a reload" {
  play(() => {
    (room, players) = six_tables()
    tab = tab_at(room, 1, players[0][0])
    room.flo.send(Server.deals.end(room.table(2)))
    wait(15s)
    expect tab.texts(css(".beside > *"))
      == ["Beside the other tables", "You can see this once the class has ended."]
    expect not tab.received_text().contains("75,85,10")

    room.flo.send(Server.classes.end(room.id))
    expect soon_shows(tab, "Compared with 3 other finished tables")
    expect tab.received_text().contains("75,85,10")
    expect card(tab) == [
      "Ashby Yours | 54 | 71.7 | 1 | 0 | 2",
      "Brook End | 66 | 85.0 | 0 | 0 | 3",
      "Cole Hill | 50 | 43.3 | 1 | 0 | 2",
    ]
  })
}

test "in an outage the card says so, and then it catches up" {
  play(() => {
    (room, _) = six_tables()
    tab = tab_at(room, 1, room.flo)
    tab.click("Talk")
    tab.set_network(:offline)
    tab.click("Results")
    wait(1m)
    expect tab.has_text(css(".beside"), "can't be reached") and not has_no_others(tab)

    room.flo.send(Server.deals.end(room.table(2)))
    tab.set_network(:ok)
    wait(1m)
    expect card(tab)[0] == "Ashby | 54 | 62.5 | 1 | 0 | 1"
  })
}

test "a table that made no deal has a card, also after a restart, and the comparison is as it was" {
  play(() => {
    (room, players) = six_tables()
    room.flo.send(Server.classes.end(room.id))
    kill()
    start([])
    tab = tab_at(room, 4, players[3][2])
    expect card(tab) == [
      "Ashby | 90 | 59.7 | 3 | 0 | 0",
      "Brook End | 100 | 73.7 | 3 | 0 | 0",
      "Cole Hill Yours | 60 | 40.0 | 2 | 1 | 0",
    ]

    tab.click("Compare the tables")
    expect tab.texts(css(".spreads td:nth-child(4)")) == ["67.3", "80.3", "45.0"]
  })
}

test "a table with no others says so, and one that wasn't played has no card" {
  play(() => {
    (room, players) = six_tables()
    room.flo.send(Server.classes.end(room.id))
    for viewer in [copy room.flo, copy players[4][0]] {
      expect has_no_others(tab_at(room, 5, viewer))
    }

    for viewer in [copy room.flo, copy players[5][0]] {
      tab = tab_at(room, 6, viewer)
      expect tab.has_text(css("main"), "Not played") and not has_card(tab)
    }
  })
}

test "a finished game outside a class has no card" {
  play(() => {
    game = open_game()
    game.flo.send(Server.deals.end(game.id))
    tab = game.tab_of(each(copy game.flo, copy game.ann))
    expect tab.is_visible("Could anyone have done better?") and not has_card(tab)
  })
}

test "a table that lost a village is set only beside those that lost the same one" {
  play(() => {
    room = hosted_class(joined("flo"), 3)
    for i, village in [0, 0, 2] { room.remove_village(i + 1, village) }
    players = List.filled_by(3, i => room.fill(i + 1, 2))
    room.open_full()
    room.deal(1, players[0], [95, 55])
    room.deal(3, players[2], [60, 60])
    room.flo.send(Server.classes.end(room.id))
    tab = tab_at(room, 1, players[0][1])
    expect card(tab)
      == ["Brook End | 95 | 100.0 | 0 | 0 | 1", "Cole Hill Yours | 55 | 60.0 | 0 | 0 | 1"]
    expect has_no_others(tab_at(room, 3, players[2][0]))

    // A village has the color that it has in the results above.
    for part in [".standings", ".beside"] {
      expect tab.texts(css("{part} .named:has(.village-0)"))[0].starts_with("Brook End")
    }
  })
}

test "a mean's half is rounded up, and tables that paid the same are counted so" {
  play(() => {
    room = hosted_class(joined("flo"), 5)
    players = List.filled_by(5, i => room.fill(i + 1))
    room.open_full()
    room.deal(1, players[0], [54, 66, 50])
    room.deal(2, players[1], [50, 70, 50])
    room.deal(3, players[2], [51, 69, 50])
    room.deal(4, players[3], [51, 69, 50])
    room.deal(5, players[4], [53, 67, 50])
    room.flo.send(Server.classes.end(room.id))
    expect card(tab_at(room, 1, room.flo)) == [
      "Ashby | 54 | 51.3 | 4 | 0 | 0",
      "Brook End | 66 | 68.8 | 0 | 0 | 4",
      "Cole Hill | 50 | 50.0 | 0 | 4 | 0",
    ]
  })
}

test "in the largest class, every figure can be read with its village and its heading" {
  set_time_limit(5m)
  play(() => {
    (room, player) = twenty_long_valleys()
    expected = List.filled_by(8, i => {
      alone = [70, 40, 90, 70, 60, 90, 40, 90][i]
      "{stock_names[i]} | {alone} | {alone}.0 | 0 | 19 | 0"
    })

    for table_number in [1, 20] {
      expect card(tab_at(room, table_number, room.flo)) == expected
    }

    tab = player.open_tab("/games/{player.send(Server.games.mine())[0].id}")
    expect card(tab).map(line => line.replace(" Yours", "")) == expected
    expect_readable(tab)
  })
}

test "every figure on the card can be read on a map with the longest names" {
  set_time_limit(2m)
  play(() => {
    room = long_named_class()
    guests = room.seat_anywhere(16)
    room.open_full()
    room.flo.send(Server.classes.end(room.id))
    expect_readable(tab_at(room, 1, guests[0]))
  })
}

// The table has eight villages. They fit on the screen with their headings, nothing is cut off, and
// each figure is under its heading, and by its own village rather than the next.
fn expect_readable(tab: BrowserTab) {
  for (width, height) in [(1280, 800), (960, 700), (360, 640), (320, 640)] {
    tab.resize(width, height)
    expect not tab.overflows_horizontally(css(".beside, .beside div, .beside td"))
    table = tab.bounding_box(css(".beside table"))
    expect table.x >= 0.0 and table.x + table.width <= F64(width)
    expect table.height <= F64(height - 60)  // The bar at the top takes the rest.
    (headings, cells) =
      (tab.bounding_boxes(css(".beside th")), tab.bounding_boxes(css(".beside td")))
    expect cells.size == 8 * 6
    for i, cell in cells {
      (column, village) = (i % 6, cells[i - i % 6])
      if column == 0 { continue }
      expect cell.x == headings[column].x and cell.width == headings[column].width
      expect cell.height >= 14.0 and village.y <= cell.y <= village.y + village.height + 1.0
    }
  }
}
