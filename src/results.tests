// What people see when a game ends. deals.tests has the prices.
import test_tabs { BrowserTab, css }
import server/scenarios
import ./deals { open_table }
import ./main { play }
import ./playing { soon_shows }

with scenarios, test_tabs

// Each village's price alone, its payment and its saving.
fn figures(tab: BrowserTab) -> Text { tab.texts(css(".standings td:nth-child(n+3)")).join(" ") }

test "when the facilitator ends a game, a village with no deal builds alone" {
  play(() => {
    table = open_table()
    table.cy.send(Server.deals.accept(table.id, table.propose(table.ann, [85, 0, 55])))
    (flo, bo) = (table.tab_of(table.flo), table.tab_of(table.bo))
    bo.click("Standings")
    expect bo.texts(css(".standings td:nth-child(2)"))
      == ["Proposal 1", "No deal yet", "Proposal 1"]
    expect not bo.is_visible("End the game")
    bo.click("Make a proposal")

    flo.click("End the game")
    flo.click("End it")
    expect soon_shows(bo, "Brook End has no deal, so it builds alone.")
    expect figures(bo) == "90 85 5 100 100 0 60 55 5"
    expect bo.texts(css(".stats dd")) == ["250", "240", "170"]
    expect bo.texts(css(".tag")) == ["85", "100", "55"] and bo.count(css(".pipes.built")) == 2
    expect bo.texts(css(".objection small"))
      == ["Charged 185, could build for 120", "Charged 155, could build for 150"]
    expect bo.is_visible("One network for everyone would have cost 70 crowns less.")

    bo.click("See a split that no group would leave")
    expect bo.is_visible("No smaller group could build for less.")
    expect bo.is_visible("The network costs 170") and not bo.is_visible("Propose")
  })
}

test "a game ends by itself when every village is in a deal" {
  play(() => {
    table = open_table()
    flo = table.tab_of(table.flo)
    number = table.propose(table.ann, [20, 100, 50])
    for player in [copy table.bo, copy table.cy] {
      player.send(Server.deals.accept(table.id, number))
    }

    expect soon_shows(flo, "Between you, you paid the least that's possible.")
    expect figures(flo) == "90 20 70 100 100 0 60 50 10"
    expect flo.is_visible("No smaller group could build for less.")
  })
}
