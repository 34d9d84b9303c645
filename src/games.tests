import test_tabs { css, open_tab }
import server/scenarios { anonymous, kill, start, wait }
import ../share/terms { Share }
import ./account { join_by_form, joined }
import ./deals
import ./helpers/pages { answer, question }
import ./helpers/sample_games { open_game }
import ./hosting { Title }
import ./main { play }
import ./talk

with scenarios

test "a game is hosted once, even if the call is sent again after a restart" {
  play(() => {
    ann = joined("ann")
    same_call = ann.with_header("idempotency-key", "k1")
    id = same_call.send(Server.hosting.host("Dry Valley", :three_farms))
    kill()
    start([])
    expect same_call.send(Server.hosting.host("Dry Valley", :three_farms)) == id
    expect ann.send(Server.games.mine()).size == 1
    expect joined("bo").send(Server.games.mine()).is_empty()
    expect anonymous().send(Server.games.mine()) fails e and e.kind is :signed_out
  })
}

test "someone joins, hosts games, and sees the newest first" with test_tabs {
  play(() => {
    tab = open_tab("/")
    join_by_form(tab, "ann")
    expect tab.has_text(css(".empty"), "No games yet")
    for title in ["Monday", "Tuesday", "Friday"] {
      tab.click("Host a game")
      tab.type("Title", title)
      tab.click("Set the table")
      wait(1s)
      tab.visit("/")
    }

    expect tab.texts(css(".games h3")) == ["Friday", "Tuesday", "Monday"]
  })
}

test "a new game shows its map, and the network for all its villages" with test_tabs {
  play(() => {
    tab = joined("ann").open_tab("/host")
    tab.type("Title", "Friday")
    tab.click("The High Pass")
    tab.click("Set the table")
    expect tab.texts(css(".board .village .name"))
      == ["Alder", "Birkdale", "Crag Foot", "Dunmere", "Elmstead"]
    expect tab.texts(css("figcaption p")) == ["One network for every village costs 230 crowns."]
    expect joined("bo")
      .open_tab("{tab.address()}")
      .is_visible("That game has been deleted, or you aren't in it.")
  })
}

test "each game's card says where it stands for that person" with test_tabs {
  play(() => {
    game = open_game()
    _ = game.propose(game.ann, [55, 65])
    _ = game.propose(game.cy, [55, 65, 50])
    expect game.bo.open_tab("/").texts(css(".tile .row > span"))
      == ["2 to answer", "You play Brook End"]
    expect game.ann.open_tab("/").texts(css(".badge")) == ["1 to answer"]
    expect game.flo.open_tab("/").texts(css(".tile .row > span"))
      == ["Bargaining", "You facilitate"]
  })
}

test "only the facilitator deletes a game, and not while the bargaining is open" with test_tabs {
  play(() => {
    game = open_game()
    game.ann.send(Server.talk.say(game.id, "Hello"))
    delete = Server.games.delete(game.id, Seen.of(:bargaining))
    expect game.flo.send(delete) fails e and e.message == "End the game before you delete it."
    game.flo.send(Server.deals.end(game.id))
    expect game.ann.send(delete) fails e and e.kind is :forbidden

    tab = game.tab_of(game.flo)
    tab.click("Delete")
    expect question(tab)
      == ["Delete Dry Valley?", "Its map, its deals and its talk will be gone for everyone."]
    answer(tab, "Delete it")
    expect tab.address() == "/" and game.ann.send(Server.games.mine()).is_empty()
  })
}

test "a player hosts a finished game's map again, with nobody in it yet" with test_tabs {
  play(() => {
    game = open_game()
    game.flo.send(Server.deals.end(game.id))
    tab = game.tab_of(game.ann)
    expect not tab.is_visible("Delete")
    tab.click("Host a new game on this map")
    expect tab.texts(css("h1")) == ["Dry Valley, again"]
    expect tab.is_visible("You're the facilitator. 3 villages need a player.")
    expect joined("mal").send(Server.hosting.host_again(game.id)) fails e and e.kind is :not_found
  })
}

fn title_of(length: Int) -> Title { Title.of("T".repeat(length)) else panic("it's short enough") }

test "a game that's hosted again has \", again\" after its title, if that fits in 60 characters" {
  play(() => {
    ann = joined("ann")
    for (length, ending) in [(53, ", again"), (54, "")] {
      earlier = ann.send(Server.hosting.host(title_of(length), :three_farms))
      id = ann.send(Server.hosting.host_again(earlier))
      expect ann.send(Server.games.one(id)).title == "{title_of(length)}{ending}"
    }
  })
}

test "a title of 61 characters is refused, with the limit" with test_tabs {
  play(() => {
    ann = joined("ann")
    tab = ann.open_tab("/host")
    tab.type("Title", "T".repeat(61))
    tab.click("Set the table")
    expect tab.is_visible("Enter a title of up to 60 characters.")

    // The page's own types can't hold this title, so the call is written by hand.
    body = `{"map":"three_farms","title":"` + "T".repeat(61) + `"}`
    reply = ann.post("/_calls/hosting/host", body)
    expect reply.status() == 400 and reply.contains("Enter a title of up to 60 characters.")
    expect ann.send(Server.games.mine()).is_empty()
  })
}

test "someone who hosts 100 games has to delete one first" {
  play(() => {
    ann = joined("ann")
    host = Server.hosting.host("Dry Valley", :three_farms)
    ids = List.filled_by(100, _ => ann.send(host))
    expect ann.send(host) fails e and e.message.contains("Delete one")
    ann.send(Server.games.delete(ids[0], Seen.of(:setting_up)))
    _ = ann.send(host)
  })
}

test "a game isn't over while any one village has no deal" {
  play(() => {
    game = open_game()
    players = [copy game.ann, copy game.bo, copy game.cy]
    alone: List<List<Share>> = [[90], [0, 100], [0, 0, 60]]
    last = each(0..3)
    for village in 0..3 {
      if village != last { _ = game.propose(players[village], alone[village]) }
    }

    expect game.flo.send(Server.games.one(game.id)).stage is :bargaining
    _ = game.propose(players[last], alone[last])
    expect game.flo.send(Server.games.one(game.id)).stage is :finished
  })
}
