// The facilitator stays on one page while people come and go, and then decides about them.
import test_tabs { BrowserTab, css }
import server/scenarios { TestClient, wait }
import ./account { joined, namesake }
import ./classes { hosted_class }
import ./deals { open_as, seated_table }
import ./games
import ./main { play }
import ./seats { hosted }

with scenarios, test_tabs

// Lets the page show the news, and settle, since it drops a press on a button that has just moved.
fn watch() { wait(5s) }

fn decide(tab: BrowserTab, button: Str, answer: Str) {
  tab.click(button)
  tab.click(css("dialog button", text: answer))
}

// The page takes a question back, and says so, if the button that asked it has gone meanwhile.
pub fn confirm_if_asked(tab: BrowserTab, answer: Str) {
  if tab.count(css("dialog")) > 0 { tab.click(css("dialog button", text: answer)) }
}

fn is_refused(tab: BrowserTab) -> Bool { tab.has_text(css("body"), "changed") }

test "one press opens the bargaining with the guests whom the facilitator saw sit down" {
  play(() => {
    flo = joined("flo")
    (id, code) = hosted(flo)
    tab = flo.open_tab("/games/{id}")
    for (name, village) in [("ann", "Ashby"), ("bo", "Brook End"), ("cy", "Cole Hill")] {
      _ = joined(name).send(Server.seats.join(code, village))
      watch()
    }

    decide(tab, "Open the bargaining", "Open it")
    expect not is_refused(tab) and flo.send(Server.games.one(id)).stage is :bargaining
  })
}

test "so it does at a table that has refilled, from its own page or the class's" {
  play(() => {
    room = hosted_class(joined("flo"), 2)
    (address, button) = each(
      (Text("/games/{room.table(1)}"), "Open the bargaining"),
      (Text("/classes/{room.id}"), "Open table 1"),
    )
    tab = room.flo.open_tab(address)
    players = room.fill(1)
    watch()
    players[2].send(Server.seats.leave(room.table(1)))
    watch()
    room.seat(joined("di"), 1, "Cole Hill")
    watch()
    decide(tab, button, "Open it")
    expect not is_refused(tab) and room.stages() == [:bargaining, :setting_up]
  })
}

test "one press frees the seat of someone who has come back" {
  play(() => {
    (flo, ann) = (joined("flo"), joined("ann"))
    (id, code) = hosted(flo)
    tab = flo.open_tab("/games/{id}")
    for _ in 0..2 {
      _ = ann.send(Server.seats.join(code, "Ashby"))
      watch()
      decide(tab, "Remove ann", "Remove")
      expect not is_refused(tab) and ann.send(Server.games.mine()).is_empty()
    }
  })
}

test "one press removes a table's village after its player has left" {
  play(() => {
    room = hosted_class(joined("flo"), 2)
    tab = room.flo.open_tab("/games/{room.table(1)}")
    guest = copy room.fill(1, 1)[0]
    watch()
    guest.send(Server.seats.leave(room.table(1)))
    watch()
    decide(tab, "Remove Ashby from this table", "Remove it")
    expect not is_refused(tab) and tab.texts(css(".seats strong")) == ["Brook End", "Cole Hill"]
  })
}

test "a press is refused if another Sam takes the seat while its question is open" {
  play(() => {
    (table, first, second) = (seated_table(), namesake("Sam", "sam1"), namesake("Sam", "sam2"))
    table.bo.send(Server.seats.leave(table.id))
    _ = first.send(Server.seats.join(table.code, "Brook End"))
    is_opening = each(true, false)
    (button, answer) = if is_opening {
      ("Open the bargaining", "Open it")
    } else {
      ("Remove Sam", "Remove")
    }

    tab = table.tab_of(table.flo)
    tab.click(button)
    first.send(Server.seats.leave(table.id))
    watch()
    _ = second.send(Server.seats.join(table.code, "Brook End"))
    watch()
    confirm_if_asked(tab, answer)
    expect is_refused(tab) and second.send(Server.games.one(table.id)).stage is :setting_up

    tab.click("Dismiss")
    decide(tab, button, answer)
    stages = second.send(Server.games.mine()).map(game => game.stage)
    expect not is_refused(tab)
      and if is_opening { stages == [:bargaining] } else { stages.is_empty() }
  })
}
