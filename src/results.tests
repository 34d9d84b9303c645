// What people see when a game ends. helpers/sample_games.tests has the prices.
import tasks
import test_tabs { BrowserTab, css }
import server/scenarios
import ./deals
import ./helpers/pages { answer, soon_shows }
import ./helpers/sample_games { open_game, open_game_on, paying }
import ./main { play }

with scenarios, test_tabs

// Each village's price alone, its payment and its saving.
fn figures(tab: BrowserTab) -> Text { tab.texts(css(".standings td:nth-child(n+3)")).join(" ") }

fn deal_names(tab: BrowserTab) -> List<Text> { tab.texts(css(".standings td:nth-child(2)")) }

test "when the facilitator ends a game, a village with no deal builds alone" {
  play(() => {
    game = open_game()
    game.cy.send(Server.deals.accept(game.id, game.propose(game.ann, [85, 0, 55])))
    (flo, bo) = (game.tab_of(game.flo), game.tab_of(game.bo))
    bo.click("Standings")
    expect deal_names(bo) == ["Proposal 1", "No deal yet", "Proposal 1"]
    expect not bo.is_visible("End the game")
    bo.click("Make a proposal")

    flo.click("End the game")
    answer(flo, "End it")
    expect soon_shows(bo, "Brook End has no deal, so it builds alone.")
    expect figures(bo) == "90 85 5 100 100 0 60 55 5"
    expect bo.texts(css(".stats dd")) == ["250", "240", "170"]
    expect bo.texts(css(".tag")) == ["85", "100", "55"] and bo.count(css(".pipes.built")) == 2
    expect bo.texts(css(".objection small"))
      == ["Charged 185, could build for 120", "Charged 155, could build for 150"]
    expect bo.is_visible("One network for everyone would have cost 70 crowns less.")

    bo.click("See a split that no group would leave")
    expect bo.is_visible("No smaller group could build for less.")
    expect bo.is_visible("The network costs 170") and not bo.is_visible("Propose")
  })
}

test "a game ends by itself when every village is in a deal" {
  play(() => {
    game = open_game()
    flo = game.tab_of(game.flo)
    number = game.propose(game.ann, [20, 100, 50])
    for player in [copy game.bo, copy game.cy] { player.send(Server.deals.accept(game.id, number)) }

    expect soon_shows(flo, "Between you, you paid the least that's possible.")
    expect figures(flo) == "90 20 70 100 100 0 60 50 10"
    expect flo.is_visible("No smaller group could build for less.")
  })
}

test "Standings and then Results name each village's deal, or say that it builds alone" {
  play(() => {
    game = open_game()
    _ = game.propose(game.cy, [0, 0, 60])
    number = game.propose(game.ann, [50, 70])
    tab = game.tab_of(game.flo)
    tab.click("Standings")
    expect deal_names(tab) == ["No deal yet", "No deal yet", "Builds alone"]
    expect tab.texts(css(".stats div:nth-child(2) > *")) == ["As it stands", "250"]

    game.bo.send(Server.deals.accept(game.id, number))
    expect soon_shows(tab, "Results")
    expect deal_names(tab) == ["Proposal 2", "Proposal 2", "Builds alone"]
    expect figures(tab) == "90 50 40 100 70 30 60 60 0"
    expect tab.texts(css(".stats div:nth-child(2) > *")) == ["Paid in all", "180"]
  })
}

test "on a map with no stable split, the results don't offer one" {
  play(() => {
    (id, players) = open_game_on(:ring)
    players[0].send(Server.deals.end(id))
    tab = players[1].open_tab("/games/{id}")
    expect tab.has_text(css(".standings"), "some group could build for less")
    expect not tab.is_visible("See a split that no group would leave")
  })
}

test "eight players accept one proposal all at once" {
  play(() => {
    (id, players) = open_game_on(:long_valley)
    number = players[0].send(Server.deals.propose(id, paying([35, 25, 50, 35, 30, 50, 35, 50])))
    replies = tasks.map_index(7, i => players[i + 1].post_call(Server.deals.accept(id, number)))
    expect replies.all(reply => reply.status() == 200)
    tab = players[7].open_tab("/games/{id}")
    expect tab.texts(css(".stats dd")) == ["550", "310", "310"]
    expect tab.texts(css(".tag")) == ["35", "25", "50", "35", "30", "50", "35", "50"]
  })
}
