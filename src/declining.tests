// "Decline", "Withdraw" and "Back out" close a proposal for good, so each asks first.
import test_tabs { BrowserTab, css }
import server/scenarios { wait }
import ./deals { Table, open_table }
import ./main { play }
import ./watched_seats { confirm_if_asked }

with scenarios, test_tabs

// Brook End and then Cole Hill each make Ashby an offer.
fn two_offers() -> Table {
  table = open_table()
  _ = table.propose(table.bo, [50, 70])
  _ = table.propose(table.cy, [85, 0, 55])
  table
}

fn answer(tab: BrowserTab, label: Str) { tab.click(css("dialog button", text: label)) }

fn closed_badges(tab: BrowserTab, link: Str) -> List<Text> {
  tab.click(link)
  tab.texts(css(".proposal .badge:not(.primary)"))
}

test "a press that lands on the next proposal's Decline names that one, and can be cancelled" {
  play(() => {
    table = two_offers()
    (ann, bo) = (table.tab_of(table.ann), table.tab_of(table.bo))
    first_decline = css(".proposal:first-of-type button", text: "Decline")
    expect ann.name_of(first_decline) == "Decline proposal 1"
    bo.click("Withdraw proposal 1")
    expect table.statuses() == [:open, :open]
    answer(bo, "Withdraw")
    wait(5s)

    ann.click(first_decline)
    expect ann.is_visible("Decline proposal 2 by Cole Hill, in which you'd pay 85 crowns?")
    answer(ann, "Cancel")
    expect table.statuses() == [:declined(1), :open]
    ann.click(first_decline)
    answer(ann, "Decline")
    expect closed_badges(ann, "Show 2 closed proposals") == ["Withdrawn", "Declined by Ashby"]
  })
}

test "if a proposal is withdrawn while the question is open, no answer closes the next" {
  play(() => {
    table = two_offers()
    ann = table.tab_of(table.ann)
    ann.click("Decline proposal 1")
    if each(true, false) { ann.set_network(:offline) }
    table.bo.send(Server.deals.decline(table.id, 0))
    wait(5s)
    confirm_if_asked(ann, each("Decline", "Cancel"))
    ann.set_network(:ok)
    wait(15s)
    expect table.statuses() == [:declined(1), :open]
    expect closed_badges(ann, "Show 1 closed proposal") == ["Withdrawn"]
  })
}
