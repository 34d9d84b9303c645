// What a class's facilitator and its guests see.
import test_tabs { BrowserTab, css }
import server/scenarios { wait }
import ../share/samples { Sample }
import ./account { joined, namesake }
import ./classes
import ./helpers/pages { answer, question, soon_shows }
import ./helpers/sample_classes { Room, hosted_class, six_tables }
import ./helpers/sample_games { hosted }
import ./hosting
import ./main { play }
import ./maps
import ./seats

with scenarios, test_tabs

fn class_tab(room: Room) -> BrowserTab { room.flo.open_tab("/classes/{room.id}") }

fn stages(tab: BrowserTab) -> List<Text> { tab.texts(css(".class-tables .badge")) }

test "someone hosts a class, and their list of games shows it once" {
  play(() => {
    flo = joined("flo")
    _ = hosted(flo)
    tab = flo.open_tab("/")
    tab.click("Host a class")
    tab.type("Title", "Economics 101")
    tab.type("Tables, from 2 to 20", each("1", "21"))
    tab.click("Set the tables")
    expect tab.is_visible("A class has 2 to 20 tables.")

    tab.type("Tables, from 2 to 20", "4")
    tab.click("The High Pass")
    tab.click("Set the tables")
    expect tab.is_visible("0 of 20 seats are taken.") and stages(tab).size == 4
    wait(1s)
    _ = flo.send(Server.hosting.host("Friday", :ring))
    tab.visit("/")
    expect tab.texts(css(".games h3")) == ["Friday", "Economics 101", "Dry Valley"]
    tab.click(css(".tile", showing: "A class of 4 tables"))
    expect stages(tab).size == 4
  })
}

test "the maps on offer are those with two villages, and an earlier class's is there once" {
  play(() => {
    flo = joined("flo")
    _ = hosted_class(flo, 3, :ring)
    wait(1s)
    sketch = flo.send(Server.hosting.host("Sketch", :open_meadow))
    flo.send(Server.maps.add_village(sketch, 0))
    tab = flo.open_tab("/host/class")
    ready_made: List<Text> = ["Three Farms", "The High Pass", "The Long Valley", "The Ring"]
    expect tab.texts(css(".tile strong")) == ready_made + ["Economics 101"]

    flo.send(Server.maps.add_village(sketch, 1))
    tab.reload()
    expect tab.texts(css(".tile strong")) == ready_made + ["Sketch", "Economics 101"]
    tab.type("Title", "Monday")
    tab.type("Tables, from 2 to 20", "2")
    tab.click("Sketch")
    tab.click("Set the tables")
    expect tab.is_visible("0 of 4 seats are taken.")
  })
}

test "the class page shows each table's stage, players and deals, and keeps up" {
  play(() => {
    room = hosted_class(joined("flo"), 2)
    tab = class_tab(room)
    expect tab.is_visible("0 of 6 seats are taken.") and tab.is_disabled("Open the full tables")
    (players, _) = (room.fill(1), room.fill(2, 1))
    expect soon_shows(tab, "4 of 6 seats are taken.")
    expect tab.texts(css(".players li")) == [
      "ann1 Ashby",
      "bo1 Brook End",
      "cy1 Cole Hill",
      "ann2 Ashby",
      "No player Brook End",
      "No player Cole Hill",
    ]
    expect not tab.is_visible("Open table 2")

    tab.click("Open table 1")
    answer(tab, "Open it")
    room.deal(1, players, [50, 70])
    expect soon_shows(tab, "2 of 3") and stages(tab) == ["Bargaining", "Setting up"]
    expect not tab.is_visible("Delete")
    tab.click("End table 1")
    answer(tab, "End it")
    expect stages(tab) == ["Finished", "Setting up"]
    expect players[0].open_tab("/classes/{room.id}").has_text(css("h1"), "aren't its facilitator")
  })
}

// The village's entry at one of the class page's tables, if it has this color.
fn entry(table_number: Int, village: Str, color: Int) -> Text {
  css("tbody tr:nth-child({table_number}) .players li:has(.village-{color})", showing: village)
}

test "a village has the same color and column at every table, whichever others were lost" {
  set_time_limit(2m)
  play(() => {
    map = each(Sample.three_farms, Sample.long_valley)
    room = hosted_class(joined("flo"), 3, map)
    lost = [0, 0, 2]
    for i, village in lost { room.remove_village(i + 1, village) }
    _ = room.fill(1, 2)
    tab = class_tab(room)
    for width in [1280, 600, 360] {
      tab.resize(width, 800)
      for number, village in map.valley().villages {
        tables = [1, 2, 3].filter(it => lost[it - 1] != number)
        expect tab.count(css(".players .village-{number}")) == tables.size
        lefts = tables.map(it => tab.bounding_box(entry(it, village.name, number)).x)
        expect lefts.all(left => left == lefts[0])
      }
    }
  })
}

test "the page opens the tables that were full at the press, unless one of those changes" {
  play(() => {
    room = hosted_class(joined("flo"), 3)
    (first_sam, second_sam) = (namesake("Sam", "sam1"), namesake("Sam", "sam2"))
    _ = (room.fill(1), room.fill(2, 2), room.fill(3, 2))
    room.seat(first_sam, 2, "Cole Hill")
    tab = class_tab(room)
    tab.click("Open the full tables")
    expect tab.is_visible("Open tables 1, 2?")
    first_sam.send(Server.seats.leave(room.table(2)))
    room.seat(second_sam, 2, "Cole Hill")
    wait(10s)
    answer(tab, "Open")
    expect tab.has_text(css("body"), "changed") and room.stages().all(it => it is :setting_up)

    tab.click("Open the full tables")
    room.seat(first_sam, 3, "Cole Hill")
    wait(10s)
    answer(tab, "Open")
    expect stages(tab) == ["Bargaining", "Bargaining", "Setting up"]
  })
}

test "the facilitator replaces the invitation, ends the class and deletes it" {
  play(() => {
    (room, _) = six_tables()
    tab = class_tab(room)
    expect tab.texts(css(".code")) == [copy room.code]
    tab.click("Replace")
    answer(tab, "Replace it")
    expect room.shown().invitation != room.code
    expect room.shown().invitation == tab.texts(css(".code"))[0]

    tab.click("End the class")
    answer(tab, "End it")
    expect stages(tab) == List<Text>.filled(5, "Finished") + ["Not played"]
    expect tab.is_visible("The class has ended.") and tab.count(css(".code")) == 0
    expect not tab.is_visible("Open the full tables") and not tab.is_visible("Open table 6")
    tab.click("Delete")
    expect question(tab) == [
      "Delete Economics 101?",
      "Its tables, their deals and their talk will be gone for everyone.",
    ]
    answer(tab, "Delete it")
    expect tab.address() == "/" and tab.has_text(css(".empty"), "No games yet")
  })
}

// ## Guests, and a table's own page

test "a guest finds a class by its code or its link, picks a seat, and picks another" {
  play(() => {
    room = hosted_class(joined("flo"), 3)
    _ = room.fill(1)
    room.open_full()
    room.remove_village(3, 0)
    tab = joined("di").open_tab("/")
    tab.type(
      "Invitation code",
      each(copy room.code, "https://app.example/classes/join/{room.code}"),
    )
    tab.click("Find the game")
    expect tab.is_visible("flo invites you to play")
    expect tab.texts(css(".card h2")) == ["Table 2", "Table 3"]
    expect tab.texts(css(".card:last-child small"))
      == ["No player yet · 100 alone", "No player yet · 60 alone"]

    tab.click("Play Brook End at table 2")
    expect tab.texts(css("h1")) == ["Economics 101, table 2"]
    tab.back()
    expect tab.is_visible("You play Brook End at table 2. Go to it.")
    tab.click("Play Cole Hill at table 3")
    expect room.seating() == ["ann1 bo1 cy1", "- - -", "- di"]
    tab.visit("/")
    expect tab.texts(css(".tile .row > span")) == ["Setting up", "You play Cole Hill at table 3"]
  })
}

test "a full class's invitation says so, and shows each table's villages in the class's colors" {
  play(() => {
    room = hosted_class(joined("flo"), 2)
    room.remove_village(1, 0)
    room.remove_village(2, 2)
    _ = (room.fill(1, 2), room.fill(2, 2))
    tab = joined("di").open_tab("/classes/join/{room.code}")
    expect tab.texts(css(".alert")) == ["No village is free at any table."]
    expect tab.texts(css(".card :is(h2, strong, small)")) == [
      "Table 1", "Brook End", "ann1 · 100 alone", "Cole Hill", "bo1 · 60 alone",
      "Table 2", "Ashby", "ann2 · 90 alone", "Brook End", "bo2 · 100 alone",
    ]
    expect tab.texts(css(".seats li:has(.village-1) strong")) == ["Brook End", "Brook End"]

    tab.click("Seat me anywhere")
    expect tab.texts(css("[role=alert]")) == ["No village is free at any table. Dismiss"]
    expect room.seating() == ["ann1 bo1", "ann2 bo2"]
  })
}

test "the invitation offers no other seat to an opened table's player, or to the facilitator" {
  play(() => {
    room = hosted_class(joined("flo"), 2)
    _ = room.fill(2, 2)
    tab = joined("di").open_tab("/classes/join/{room.code}")
    tab.click("Seat me anywhere")
    expect tab.address() == "/games/{room.table(2)}"
    room.open_full()
    tab.visit("/classes/join/{room.code}")
    expect tab.is_visible("You play Cole Hill at table 2. Go to it.")
    expect tab.count(css(".seats li")) == 3 and tab.count(css(".seats button")) == 0

    flo = room.flo.open_tab("/classes/join/{room.code}")
    expect flo.count(css("main button")) == 0
    flo.click("You're this class's facilitator. Go to it.")
    expect flo.address() == "/classes/{room.id}"
  })
}

test "at a table, the facilitator can't edit the map or play, but removes a free village" {
  play(() => {
    room = hosted_class(joined("flo"), 2)
    _ = room.fill(2, 1)
    tab = class_tab(room)
    tab.click("Table 2")
    expect tab.count(css(".square")) == 0 and tab.count(css(".code")) == 0
    expect not tab.is_visible("Delete")
    expect tab.texts(css(".seats button"))
      == ["Free the seat", "Remove the village", "Remove the village"]
    tab.click("Remove Cole Hill from this table")
    answer(tab, "Remove it")
    expect tab.texts(css(".seats button")) == ["Free the seat"]
    tab.click("Back to the class")
    expect tab.is_visible("1 of 5 seats are taken.")
  })
}

test "a table that wasn't played says so, and its seats have no buttons" {
  play(() => {
    room = hosted_class(joined("flo"), 2)
    tab = room.fill(1, 1)[0].open_tab("/games/{room.table(1)}")
    expect tab.texts(css(".seats button")) == ["Leave", "Play", "Play"]
    room.flo.send(Server.classes.end(room.id))
    expect soon_shows(tab, "You play Ashby. Not played: the class ended before this table opened.")
    expect tab.count(css(".seats button")) == 0
    tab.visit("/")
    expect tab.texts(css(".badge")) == ["Not played"]
  })
}
