import test_tabs { css, open_tab }
import server/scenarios { anonymous, kill, start, wait }
import ./account { join_by_form, joined }
import ./main { play }

with scenarios

test "a game is hosted once, even if the call is sent again after a restart" {
  play(() => {
    ann = joined("ann")
    same_call = ann.with_header("idempotency-key", "k1")
    id = same_call.send(Server.games.host("Dry Valley", :three_farms))
    kill()
    start([])
    expect same_call.send(Server.games.host("Dry Valley", :three_farms)) == id
    expect ann.send(Server.games.mine()).size == 1
    expect joined("bo").send(Server.games.mine()).is_empty()
    expect anonymous().send(Server.games.mine()) fails e and e.kind is :signed_out
  })
}

test "someone joins, hosts games, and sees the newest first" with test_tabs {
  play(() => {
    tab = open_tab("/")
    join_by_form(tab, "ann")
    expect tab.has_text(css(".empty"), "No games yet")
    for title in ["Monday", "Tuesday", "Friday"] {
      tab.click("Host a game")
      tab.type("Title", title)
      tab.click("Set the table")
      wait(1s)
      tab.visit("/")
    }

    expect tab.texts(css(".games h3")) == ["Friday", "Tuesday", "Monday"]
  })
}

test "a new game shows its map, and the network for all its villages" with test_tabs {
  play(() => {
    tab = joined("ann").open_tab("/host")
    tab.type("Title", "Friday")
    tab.click("The High Pass")
    tab.click("Set the table")
    expect tab.texts(css(".board .village .name"))
      == ["Alder", "Birkdale", "Crag Foot", "Dunmere", "Elmstead"]
    expect tab.texts(css("figcaption p")) == ["One network for every village costs 230 crowns."]
    expect joined("bo")
      .open_tab("{tab.address()}")
      .is_visible("That game has been deleted, or you aren't in it.")
  })
}
