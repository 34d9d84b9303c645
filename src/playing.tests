// The bargaining, through each person's page. helpers/sample_games.tests has the prices.
import test_tabs { BrowserTab, css }
import server/scenarios { wait }
import ../share/terms { Share }
import ./deals
import ./helpers/pages { answer, piped_squares, soon_shows }
import ./helpers/sample_games { open_game, seated_game }
import ./main { play }

with scenarios, test_tabs

fn accept(tab: BrowserTab, number: Int) {
  tab.click("Accept proposal {number}")
  answer(tab, "Accept")
}

fn fill_in_pair(anns_tab: BrowserTab) {
  anns_tab.click("Make a proposal")
  anns_tab.click("Include Brook End")
}

test "a split is proposed, objected to, countered and accepted" {
  play(() => {
    game = seated_game()
    (flo, ann) = (game.tab_of(game.flo), game.tab_of(game.ann))
    expect not ann.is_visible("Open the bargaining") and ann.count(css(".tools")) == 0
    flo.click("Open the bargaining")
    answer(flo, "Open it")
    expect soon_shows(ann, "The bargaining is open.")
    expect ann.texts(css(".tag")) == ["90", "100", "60"]

    fill_in_pair(ann)
    ann.click("Include Cole Hill")
    for (name, share) in [("Ashby", "40"), ("Brook End", "65"), ("Cole Hill", "65")] {
      ann.type("{name} pays", share)
    }

    ann.click("Propose")

    cy = game.tab_of(game.cy)
    expect cy.is_visible("You play Cole Hill. 1 proposal waits for your answer.")
    expect cy.is_visible("by Ashby, for 170 crowns")
    expect cy.texts(css(".pays")) == ["40", "65", "65"]
    expect cy.texts(css(".gain")) == ["saves 50", "saves 35", "loses 5"]
    expect cy.texts(css(".proposal .status")) == ["Accepted", "Waiting", "Waiting"]
    expect cy.texts(css(".objection strong")) == ["Cole Hill"]

    cy.click("Counter proposal 1")
    cy.type("Cole Hill pays", "55")
    cy.click("Make up the difference with Ashby")
    cy.click("Propose")
    cy.click("Decline proposal 1")
    answer(cy, "Decline")
    expect soon_shows(flo, "Show 1 closed proposal") and not flo.is_visible("Accept")
    expect flo.texts(css(".pays")) == ["50", "65", "55"]
    flo.click("Show 1 closed proposal")
    expect flo.is_visible("Declined by Cole Hill")

    expect soon_shows(ann, "Show 1 closed proposal")
    accept(ann, 2)
    expect game.statuses()[1] is :open and ann.is_visible("Back out of proposal 2")
    accept(game.tab_of(game.bo), 2)
    expect soon_shows(cy, "Cole Hill has a deal with Ashby and Brook End, and pays 55 crowns.")
  })
}

test "an overcharged pair sees its own network, and breaks away" {
  play(() => {
    game = open_game()
    _ = game.propose(game.cy, [75, 85, 10])
    ann = game.tab_of(game.ann)
    ann.click(css(".objection"))
    expect ann.is_visible("Charged 160, could build for 120")
    expect piped_squares(ann, "breakaway") == "C5 D5 E5 F5 G5 H5 I3 I4 I5 J5 K5 K6"
    ann.click("Break away")
    ann.click("Propose")
    accept(game.tab_of(game.bo), 2)
    expect game.statuses() == [:lapsed, :binds]

    cy = game.tab_of(game.cy)
    expect cy.texts(css(".tag")) == ["55", "65", "60"]
    expect piped_squares(cy, "built") == "C5 D5 E5 F5 G5 H5 I3 I4 I5 J5 K5 K6"
    cy.click("Make a proposal")
    expect cy.is_disabled("Include Ashby")
    cy.click("Build alone")
    answer(cy, "Build it")
    expect cy.is_visible("Cole Hill builds alone, and pays 60 crowns.")
  })
}

test "an acceptance that's overtaken by another deal is refused, with the reason" {
  play(() => {
    game = open_game()
    _ = game.propose(game.ann, [55, 65])
    _ = game.propose(game.ann, [85, 0, 55])
    (bo, cy) = (game.tab_of(game.bo), game.tab_of(game.cy))
    cy.set_network(:late_request(2s))
    accept(cy, 2)
    bo.click("Accept proposal 1")
    expect bo.is_visible("Accept proposal 1, and pay 65 crowns?")
    answer(bo, "Accept")
    expect soon_shows(
      cy,
      "That proposal has lapsed, since one of its villages joined another deal.",
    )
    expect game.statuses() == [:binds, :lapsed]
  })
}

test "a half-written proposal outlasts other people's moves, and says when a partner has gone" {
  play(() => {
    game = open_game()
    ann = game.tab_of(game.ann)
    fill_in_pair(ann)
    ann.type("Ashby pays", "30")
    ann.type("Brook End pays", "90")
    _ = game.propose(game.bo, [0, 100])
    expect soon_shows(ann, "Leave out Brook End, now in a deal.") and ann.is_disabled("Propose")
    expect ann.value("Ashby pays") == "30"
  })
}

test "a half-written proposal is still there after a look at the rules" {
  play(() => {
    game = open_game()
    ann = game.tab_of(game.ann)
    fill_in_pair(ann)
    ann.type("Ashby pays", "30")
    ann.click("How to play")
    ann.back()
    ann.click("Make a proposal")
    expect ann.value("Ashby pays") == "30" and ann.is_checked("Include Brook End")
  })
}

test "a proposal is made once, whatever the network does" {
  play(() => {
    game = open_game()
    ann = game.tab_of(game.ann)
    fill_in_pair(ann)
    ann.set_network(each(:lost_request(1), :lost_reply(1), :repeat(5s)))
    ann.click("Propose")
    wait(45s)
    expect game.statuses() == [:open] and ann.texts(css(".pays")) == ["60", "60"]
    ann.click("Withdraw proposal 1")
    answer(ann, "Withdraw")
    expect soon_shows(ann, "No proposal is open.")
  })
}

test "a player is told when a proposal that names them closes, and nobody else is" {
  play(() => {
    game = open_game()
    _ = game.propose(game.ann, [55, 65])
    _ = game.propose(game.ann, [85, 0, 55])
    (ann, cy) = (game.tab_of(game.ann), game.tab_of(game.cy))
    game.bo.send(Server.deals.decline(game.id, 0))
    expect soon_shows(ann, "Proposal 1 was turned down by Brook End.")
    expect soon_shows(cy, "Show 1 closed proposal") and cy.count(css(".toast")) == 0
    _ = game.propose(game.ann, [90])
    expect soon_shows(cy, "Proposal 2 has lapsed, since a village in it made another deal.")
  })
}

test "a partner is told that a proposal was withdrawn, and not that it was turned down" {
  play(() => {
    game = open_game()
    _ = game.propose(game.ann, [55, 65])
    bo = game.tab_of(game.bo)
    game.ann.send(Server.deals.decline(game.id, 0))
    expect soon_shows(bo, "Proposal 1 was withdrawn by Ashby.")
  })
}

test "whoever closes a proposal, the notice, the card and a late answer's refusal agree on how" {
  play(() => {
    game = open_game()
    players = [copy game.ann, copy game.bo, copy game.cy]
    (proposer, closer) = (each(0..3), each(0..3))
    _ = game.propose(players[proposer], [55, 65, 50])
    watcher = players[(closer + 1) % 3]
    tab = game.tab_of(watcher)
    players[closer].send(Server.deals.decline(game.id, 0))
    expect soon_shows(tab, "Show 1 closed proposal")
    tab.click("Show 1 closed proposal")
    refusal = watcher.post_call(Server.deals.accept(game.id, 0))
    for says_withdrawn in [
      tab.has_text(css(".toast"), "withdrawn"),
      tab.has_text(css(".proposal .badge"), "Withdrawn"),
      refusal.contains("withdrawn"),
    ] {
      expect says_withdrawn == (closer == proposer)
    }
  })
}

test "the map draws the proposal that waits for a player, or another that they ask for" {
  play(() => {
    game = open_game()
    _ = game.propose(game.ann, [85, 0, 55])
    _ = game.propose(game.ann, [55, 65])
    bo = game.tab_of(game.bo)
    expect bo.is_visible("Proposal 2 brings water to Ashby and Brook End for 120 crowns.")
    expect piped_squares(bo, "proposed") == "C5 D5 E5 F5 G5 H5 I3 I4 I5 J5 K5 K6"
    bo.click("Draw proposal 1")
    expect bo.texts(css(".tag")) == ["85", "55"] and not bo.is_visible("Accept proposal 1")
    game.cy.send(Server.deals.decline(game.id, 0))
    expect soon_shows(bo, "Proposal 2 brings water")
  })
}

test "the map moves on from a proposal that was replaced while the player was away" {
  play(() => {
    game = open_game()
    _ = game.propose(game.ann, [55, 65])
    bo = game.tab_of(game.bo)
    bo.click("Draw proposal 1")
    bo.hide()
    game.ann.send(Server.deals.decline(game.id, 0))
    _ = game.propose(game.ann, [20, 100])
    bo.show()
    expect soon_shows(bo, "Show 1 closed proposal") and bo.texts(css(".pays")) == ["20", "100"]
    expect bo.texts(css(".tag")) == ["20", "100"]
  })
}

type Move = propose | withdraw_oldest | withdraw_newest

// In each round Bo draws the newest proposal, and then misses two of Ann's moves.
test "the map shows an open proposal's shares, whatever moves were missed" (
  rounds: [(Move, Move); 3],
) {
  set_time_limit(2m)
  play(() => {
    game = open_game()
    var open: List<Int> = [game.propose(game.ann, [55, 65])], share: Share = 20
    bo = game.tab_of(game.bo)
    for (first, second) in rounds {
      if open.last() is some(number) { bo.click("Draw proposal {number + 1}") }
      bo.hide()
      for move in [first, second] {
        if open.is_empty() or (move is :propose and open.size < 3) {
          share += 1
          open.push(game.propose(game.ann, [share, 120 - share]))
        } else {
          at = if move is :withdraw_oldest { 0 } else { open.size - 1 }
          game.ann.send(Server.deals.decline(game.id, open.remove(at)))
        }
      }

      bo.show()
      wait(2s)
      expect bo.texts(css(".tag"))
        == if open.is_empty() { ["90", "100", "60"] } else { bo.texts(css(".shown .pays")) }
    }
  })
}
