// Two accounts are both named Sam, and the second takes Ashby from the first.
import calls { Seen }
import test_tabs { BrowserTab, css }
import server/scenarios { TestClient, wait }
import ./account { namesake }
import ./deals
import ./games
import ./helpers/pages { answer }
import ./helpers/sample_games { Table, ashby, seated_table }
import ./main { play }
import ./maps
import ./seats { Seat }

with scenarios

table Decision  | confirmation: Str {
  free_the_seat | "Remove"
  remove_ashby  | "Remove it"
  open          | "Open it"
}

fn hand_over_ashby(table: Table, from: TestClient, to: TestClient) {
  from.send(Server.seats.leave(table.id))
  _ = to.send(Server.seats.join(table.code, ashby))
}

fn Decision.send(self, table: Table, shown: List<Seat>) {
  table.flo.send(match self {
    :free_the_seat => Server.seats.remove_player(table.id, Seen.of(shown[0]))
    :remove_ashby => Server.maps.remove_village(table.id, Seen.of(shown[0]))
    :open => Server.deals.open(table.id, Seen.of(shown))
  })
}

fn Decision.begin(self, tab: BrowserTab) {
  match self {
    :free_the_seat => tab.click("Remove Sam")
    :remove_ashby => tab.click(css(".hint button", text: "Remove"))
    :open => tab.click("Open the bargaining")
  }
}

fn waits_in_ashby(sam: TestClient) -> Bool {
  sam.send(Server.games.mine())
    .any(game => game.my_village == "Ashby" and game.stage is :setting_up)
}

test "a decision about one Sam is refused once another Sam has the seat" {
  play(() => {
    (table, first, second) = (seated_table(), namesake("Sam", "sam1"), namesake("Sam", "sam2"))
    hand_over_ashby(table, table.ann, first)
    as_it_was = table.flo.send(Server.games.one(table.id)).seats
    hand_over_ashby(table, first, second)

    decision = Decision.all[each(0..3)]
    expect decision.send(table, as_it_was) fails e and e.code == "changed_elsewhere"
    expect waits_in_ashby(second)
    expect not table.flo.post_call(Server.games.one(table.id)).contains("example.com")
    decision.send(table, table.flo.send(Server.games.one(table.id)).seats)
    expect not waits_in_ashby(second)
  })
}

test "the page stops that decision too, whether or not it has heard of the change" with test_tabs {
  play(() => {
    (table, first, second) = (seated_table(), namesake("Sam", "sam1"), namesake("Sam", "sam2"))
    hand_over_ashby(table, table.ann, first)
    tab = table.tab_of(table.flo)
    tab.click("I3, Ashby")
    decision = Decision.all[each(0..3)]
    decision.begin(tab)

    has_heard = each(true, false)
    if not has_heard { tab.set_network(:offline) }
    hand_over_ashby(table, first, second)
    wait(10s)
    if not has_heard { tab.set_network(:ok) }
    answer(tab, decision.confirmation)
    expect waits_in_ashby(second) and tab.has_text(css("body"), "changed")

    wait(30s)
    decision.begin(tab)
    answer(tab, decision.confirmation)
    expect not waits_in_ashby(second)
  })
}
