// Someone presses "Play" on a page that has missed the facilitator's changes to the map. Cole Hill
// starts on E8, which is square 88. L9 is 107, and L1 is 11.
import tasks
import test_tabs { BrowserTab, css }
import server/scenarios { TestClient, wait }
import ../share/valleys { Village }
import ./account { joined }
import ./games
import ./helpers/sample_games { ashby, brook_end, cole_hill, hosted, open_as }
import ./main { play }
import ./maps
import ./seats

with scenarios, test_tabs

fn pick_late(tab: BrowserTab, changes: fn()) {
  expect tab.is_visible("No player yet · 60 alone")
  tab.set_network(:offline)
  changes()
  tab.click("Play Cole Hill")
  tab.set_network(:ok)
  wait(15s)
}

fn villages_of(person: TestClient) -> List<Text> {
  person.send(Server.games.mine()).filter_map(game => copy game.my_village)
}

test "a guest is told that the village has moved, and one more press gives it to them" {
  play(() => {
    (flo, ann) = (joined("flo"), joined("ann"))
    (id, code) = hosted(flo)
    tab = ann.open_tab("/join/{code}")
    pick_late(tab, () => flo.send(Server.maps.move_village(id, "Cole Hill", 107)))
    expect villages_of(ann).is_empty() and tab.has_text(css("body"), "Cole Hill has moved")
    expect tab.is_visible("No player yet · 160 alone")

    tab.click("Play Cole Hill")
    expect villages_of(ann) == ["Cole Hill"] and tab.is_visible("ann · 160 alone")
  })
}

test "a player or a facilitator who picks a village that has moved is told, and keeps their own" {
  play(() => {
    flo = joined("flo")
    (id, code) = hosted(flo)
    person = if each(true, false) { joined("bo") } else { copy flo }
    _ = person.send(Server.seats.join(code, ashby))
    tab = person.open_tab(each(Text("/games/{id}"), Text("/join/{code}")))
    pick_late(tab, () => flo.send(Server.maps.move_village(id, "Cole Hill", 107)))
    expect villages_of(person) == ["Ashby"] and tab.has_text(css("body"), "Cole Hill has moved")
  })
}

test "a village that has moved back can be picked, whatever else was moved or painted" {
  play(() => {
    (flo, ann) = (joined("flo"), joined("ann"))
    (id, code) = hosted(flo)
    tab = ann.open_tab("/join/{code}")
    pick_late(tab, () => {
      flo.send(Server.maps.move_village(id, "Cole Hill", 107))
      flo.send(Server.maps.move_village(id, "Cole Hill", 88))
      flo.send(Server.maps.move_village(id, "Ashby", 11))
      flo.send(Server.maps.paint(id, 88, :woods))
    })

    expect villages_of(ann) == ["Cole Hill"] and tab.is_visible("ann · 70 alone")
  })
}

test "a late pick is told whether its village has moved, been taken or gone, or the game has opened" {
  play(() => {
    (flo, ann) = (joined("flo"), joined("ann"))
    (id, code) = hosted(flo)
    _ = ann.send(Server.seats.join(code, ashby))
    moved_cole_hill = Village { ..cole_hill, square: 107 }
    flo.send(Server.maps.move_village(id, "Cole Hill", 107))
    _ = joined("cy").send(Server.seats.join(code, moved_cole_hill))
    flo.send(Server.maps.move_village(id, "Brook End", 11))
    flo.send(Server.maps.rename_village(id, "Brook End", "Beck"))
    for (picked, refusal) in [
      (cole_hill, "Cole Hill has moved to L9. Look at the map, and choose again."),
      (moved_cole_hill, "Someone has just taken Cole Hill. Choose another village."),
      (brook_end, "The facilitator has just renamed or removed Brook End."),
    ] {
      expect ann.send(Server.seats.join(code, picked)) fails e and e.message == refusal
      expect ann.send(Server.seats.choose(id, picked)) fails e and e.message == refusal
      expect villages_of(ann) == ["Ashby"]
    }

    _ = joined("bo").send(Server.seats.join(code, Village { name: "Beck", square: 11 }))
    open_as(flo, id)
    expect ann.send(Server.seats.choose(id, cole_hill)) fails e
      and e.message == "The bargaining has opened, so the map and the players are fixed."
    expect villages_of(ann) == ["Ashby"]
  })
}

test "when a pick races a move, just one of them happens" {
  play(() => {
    (flo, ann) = (joined("flo"), joined("ann"))
    (id, code) = hosted(flo)
    simulate(only: [], () => {
      replies = tasks.map_index(2, i => match i {
        0 => ann.post_call(Server.seats.join(code, cole_hill))
        else => flo.post_call(Server.maps.move_village(id, "Cole Hill", 107))
      })

      shown = flo.send(Server.games.one(id))
      (player, square) = (shown.seats[2].player, shown.valley.villages[2].square)
      if replies[0].status() == 200 {
        expect replies[1].contains("has a player") and player == "ann" and square == 88
      } else {
        expect replies[0].contains("has moved to L9") and player is none and square == 107
      }
    })
  })
}
