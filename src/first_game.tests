// Follows "Your first game" in README.md, step by step. Change the two together.
import test_tabs { css, open_tab }
import server/scenarios
import ./account { join_by_form }
import ./helpers/pages { answer, lines, question, watch }
import ./main { play }

with scenarios, test_tabs

test "the README's first game runs as it's shown" {
  play(() => {
    ann = open_tab("/")
    join_by_form(ann, "Ann")
    ann.click("Host a game")
    ann.type("Title", "Friday")
    ann.click("Set the table")
    expect ann.texts(css(".seats small"))
      == ["No player yet · 90 alone", "No player yet · 100 alone", "No player yet · 60 alone"]

    ann.click("E8, Cole Hill")
    ann.click("Remove")
    expect ann.is_visible("One network for every village costs 120 crowns.")
    ann.click("Play Ashby")

    ann.click("Copy the link")
    link = ann.copied() else panic("it was just copied")
    bo = open_tab(link[link.find_bytes("/join/") else panic("it's an invitation")..], browser: "bo")
    join_by_form(bo, "Bo")
    bo.click("Play Brook End")
    watch()
    ann.click("Open the bargaining")
    answer(ann, "Open it")

    ann.click("Make a proposal")
    ann.click("Include Brook End")
    ann.type("Ashby pays", "10")
    ann.type("Brook End pays", "110")
    ann.click("Propose")
    watch()
    expect bo.is_visible("1 smaller group could build for less")
    expect bo.texts(css(".objection :is(strong, small)"))
      == ["Brook End", "Charged 110, could build for 100"]

    bo.click("Counter proposal 1")
    bo.click("By what each adds")
    expect bo.value("Ashby pays") == "55" and bo.value("Brook End pays") == "65"
    expect bo.is_visible("No smaller group could build for less.")
    bo.click("Propose")
    watch()
    ann.click("Accept proposal 2")
    expect question(ann)[0] == "Accept proposal 2, and pay 55 crowns?"
    answer(ann, "Accept")
    watch()

    for tab in [ann, bo] {
      expect tab.texts(css(".stats div"))
        == ["Each alone 190", "Paid in all 120", "Least possible 120"]
      expect lines(tab, ".standings")
        == ["Ashby Ann | Proposal 2 | 90 | 55 | 35", "Brook End Bo | Proposal 2 | 100 | 65 | 35"]
      expect tab.is_visible("Between you, you paid the least that's possible.")
    }
  })
}
