import test_tabs { css }
import server/scenarios { TestClient }
import ../share/samples { Sample }
import ./account { joined }
import ./games
import ./helpers/pages { answer, question }
import ./helpers/sample_games { ashby, cole_hill, hosted, seated_game }
import ./main { play }
import ./seats
import ./hosting

with scenarios

fn names(member: TestClient, id: Str) -> List<Text> {
  member.send(Server.games.one(id)).seats.map(seat => "{seat.village}:{seat.player else ""}")
}

test "a player can't change the map" {
  play(() => {
    (ann, bo) = (joined("ann"), joined("bo"))
    (id, code) = hosted(ann)
    _ = bo.send(Server.seats.join(code, ashby))
    for call in [
      Server.maps.paint(id, 0, :meadow),
      Server.maps.move_spring(id, 0),
      Server.maps.add_village(id, 0),
      Server.maps.move_village(id, "Ashby", 0),
      Server.maps.rename_village(id, "Ashby", "Mine"),
      Server.maps.remove_village(id, Seen.of(Seat { village: "Ashby", player: "bo" })),
    ] {
      expect bo.send(call) fails e and e.message == "Only the facilitator can do that."
    }
  })
}

test "there are eight villages at most, each with its own square and name" {
  play(() => {
    ann = joined("ann")
    (id, _) = hosted(ann)
    expect ann.send(Server.maps.add_village(id, 49)) fails e
      and e.message == "The spring is on that square."
    expect ann.send(Server.maps.move_spring(id, 32)) fails e
      and e.message == "Ashby is on that square."
    expect ann.send(Server.maps.move_village(id, "Cole Hill", 32)) fails e and e.kind is :invalid
    expect ann.send(Server.maps.rename_village(id, "Cole Hill", " ASHBY ")) fails e
      and e.message == "Another village has that name."

    for square in 0..5 { ann.send(Server.maps.add_village(id, square)) }
    expect ann.send(Server.maps.add_village(id, 5)) fails e and e.message.contains("room for 8")
  })
}

test "a second space doesn't make a name different, and a name can't be invisible" {
  play(() => {
    ann = joined("ann")
    (id, _) = hosted(ann)
    expect ann.send(Server.maps.rename_village(id, "Ashby", "Brook  End")) fails e
      and e.message == "Another village has that name."
    expect ann.send(Server.maps.rename_village(id, "Ashby", "\u{200e}")) fails e
      and e.message == "Enter a name."
  })
}

// None of these changes what a reader sees.
table Disguise   | text: Str {
  nothing        | ""
  zero_width     | "\u{200b}"
  direction_mark | "\u{200e}"
  soft_hyphen    | "\u{ad}"
}

table Gap    | text: Str {
  space      | " "
  two_spaces | "  "
  no_break   | "\u{a0}"
  tab        | "\t"
  new_line   | "\n"
}

test "a name is found however it's spaced or disguised, and a different one isn't" (
  hidden: [Disguise; 4],
  gap: Gap,
) {
  valley = Sample.three_farms.valley()
  [first, second, third, last] = hidden.map(it => it.text) else never
  expect find_name(valley, "{first}Bro{second}ok{gap.text}{third}END{last}") == 1
  expect find_name(valley, "{first}Brook{second}End") is none
  expect find_name(valley, "Brook{gap.text}Énd{last}") is none
}

test "removing a village leaves the other players in theirs" {
  play(() => {
    (ann, bo) = (joined("ann"), joined("bo"))
    (id, code) = hosted(ann)
    _ = bo.send(Server.seats.join(code, cole_hill))
    as_it_was = Seen.of(Seat { village: "Cole Hill", player: none })
    expect ann.send(Server.maps.remove_village(id, as_it_was)) fails e
      and e.code == "changed_elsewhere"
    ann.send(Server.maps.remove_village(id, Seen.of(Seat { village: "Ashby", player: none })))
    expect names(bo, id) == ["Brook End:", "Cole Hill:bo"]
    expect bo.send(Server.seats.choose(id, ashby)) fails e and e.message.contains("removed Ashby")
  })
}

test "removing a village that has a player asks first, and takes just that player out of the game"
    with test_tabs {
  play(() => {
    game = seated_game()
    tab = game.tab_of(game.flo)
    tab.click("I3, Ashby")
    tab.click("Remove")
    expect question(tab) == ["Remove Ashby?", "ann plays it, and will have to choose another."]
    answer(tab, "Cancel")
    expect names(game.ann, game.id) == ["Ashby:ann", "Brook End:bo", "Cole Hill:cy"]

    tab.click("Remove")
    answer(tab, "Remove it")
    expect names(game.bo, game.id) == ["Brook End:bo", "Cole Hill:cy"]
    expect game.ann.send(Server.games.one(game.id)) fails e
      and e.message == "That game has been deleted, or you aren't in it."
  })
}

// A5 is square 48.
test "a village that has a player can be renamed, but only moves once its seat is freed"
    with test_tabs {
  play(() => {
    (ann, bo) = (joined("ann"), joined("bo"))
    (id, code) = hosted(ann)
    _ = bo.send(Server.seats.join(code, cole_hill))
    expect ann.send(Server.maps.move_village(id, "Cole Hill", 48)) fails e
      and e.message == "Cole Hill has a player. To move it, free the seat first."
    tab = ann.open_tab("/games/{id}")
    expect tab.is_visible("bo · 60 alone")

    tab.click("E8, Cole Hill")
    expect tab.texts(css(".hint p")) == ["It has a player. To move it, free the seat first."]
    tab.click("A5, meadow")
    expect tab.has_text(css("body"), "Cole Hill has a player. To move it, free the seat first.")

    tab.click("E8, Cole Hill")
    tab.type("Village name", "Coal Hill")
    tab.click("Rename")
    expect names(bo, id) == ["Ashby:", "Brook End:", "Coal Hill:bo"]

    tab.click("Remove bo")
    answer(tab, "Remove")
    tab.click("E8, Coal Hill")
    expect tab.texts(css(".hint p")) == ["Press a square to move it, or"]
    tab.click("A5, meadow")
    expect tab.is_visible("A5, Coal Hill") and tab.is_visible("No player yet · 10 alone")
  })
}

// I3 is square 32.
test "a facilitator can't move the village that they play, but can change the rest of the map" {
  play(() => {
    ann = joined("ann")
    (id, _) = hosted(ann)
    ann.send(Server.seats.choose(id, ashby))
    expect ann.send(Server.maps.move_village(id, "Ashby", 0)) fails e
      and e.message == "Ashby has a player. To move it, free the seat first."
    ann.send(Server.maps.move_village(id, "Brook End", 0))
    ann.send(Server.maps.move_spring(id, 1))
    ann.send(Server.maps.paint(id, 32, :rock))
    valley = ann.send(Server.games.one(id)).valley
    expect valley.villages.map(it => it.square) == [32, 0, 88]
    expect valley.spring == 1 and valley.ground[32] is :rock
  })
}

test "the facilitator draws a map, and its prices follow" with test_tabs {
  play(() => {
    ann = joined("ann")
    tab = ann.open_tab("/games/{ann.send(Server.hosting.host("Mine", :open_meadow))}")
    tab.click("F5, meadow")
    tab.click("F7, meadow")
    expect tab.texts(css(".seats small"))
      == ["No player yet · 30 alone", "No player yet · 50 alone"]

    tab.click("Rock")
    tab.click("F7, Brook End")
    tab.click("Woods")
    tab.click("D5, meadow")
    expect tab.texts(css(".seats small"))
      == ["No player yet · 40 alone", "No player yet · 90 alone"]

    tab.click("Villages")
    tab.click("C5, The spring")
    tab.click("F4, meadow")
    tab.click("F5, Ashby")
    tab.click("G4, meadow")
    expect tab.is_visible("One network for every village costs 80 crowns.")

    tab.click("G4, Ashby")
    tab.type("Village name", "Zennor")
    tab.click("Rename")
    tab.click("F7, Brook End")
    tab.click("Remove")
    expect tab.texts(css(".seats strong")) == ["Zennor"]
  })
}

test "the map can be drawn from the keyboard" with test_tabs {
  play(() => {
    ann = joined("ann")
    tab = ann.open_tab("/games/{hosted(ann).0}")
    tab.focus("A1, rock")
    for key in ["down", "left", "right", "right", "enter"] { tab.press(key) }
    expect tab.is_focused("C2, Dunmere")
  })
}

test "dragging paints each square that it crosses, and hovering paints none" with test_tabs {
  play(() => {
    ann = joined("ann")
    tab = ann.open_tab("/games/{ann.send(Server.hosting.host("Mine", :open_meadow))}")
    tab.click("Rock")
    tab.hover("A1, meadow")
    tab.pointer_down()
    for square in [1, 2] { tab.hover(css("#square-{square}")) }
    tab.pointer_up()
    tab.hover("D1, meadow")
    tab.reload()
    expect [0, 1, 2, 3].map(square => tab.name_of(css("#square-{square}")))
      == ["A1, rock", "B1, rock", "C1, rock", "D1, meadow"]
  })
}

// A square is 60 wide, so B1's corner is at 60 0, and the middle of C5 is at 150 270.
test "the ground, the spring and a village are drawn where they are" with test_tabs {
  play(() => {
    ann = joined("ann")
    id = ann.send(Server.hosting.host("Mine", :open_meadow))
    ann.send(Server.maps.paint(id, 1, :woods))
    ann.send(Server.maps.paint(id, 12, :rock))
    ann.send(Server.maps.add_village(id, 107))
    tab = ann.open_tab("/games/{id}")
    expect tab.attribute(css(".board .woods"), "d") == "M60 0h60v60h-60z"
    expect tab.attribute(css(".board .rock"), "d") == "M0 60h60v60h-60z"
    expect tab.attribute(css(".spring"), "transform") == "translate(150 270)"
    expect tab.attribute(css(".village"), "transform") == "translate(690 510)"
    expect tab.texts(css(".legend li"))[1..] == ["Meadow 10", "Woods 20", "Rock 50"]
  })
}
