import test_tabs { css, open_tab }
import server/scenarios { anonymous, kill, start, wait }
import ./account { join_by_form, joined }
import ./main { play }

with scenarios

test "a game is hosted once, even if the call is sent again after a restart" {
  play(() => {
    ann = joined("ann")
    same_call = ann.with_header("idempotency-key", "k1")
    id = same_call.send(Server.games.host("Dry Valley"))
    kill()
    start([])
    expect same_call.send(Server.games.host("Dry Valley")) == id
    expect ann.send(Server.games.mine()).size == 1
    expect joined("bo").send(Server.games.mine()).is_empty()
    expect anonymous().send(Server.games.mine()) fails e and e.kind is :signed_out
  })
}

test "someone joins, hosts games, and sees the newest first" with test_tabs {
  play(() => {
    tab = open_tab("/")
    join_by_form(tab, "ann")
    expect tab.has_text(css(".empty"), "No games yet")
    for title in ["Monday", "Tuesday", "Friday"] {
      tab.type("Title", title)
      tab.click("Host a game")
      wait(1s)
      tab.visit("/")
    }

    expect tab.texts(css(".games h3")) == ["Friday", "Tuesday", "Monday"]
  })
}
