// "Decline", "Withdraw" and "Back out" close a proposal for good, so each asks first.
import test_tabs { BrowserTab, css }
import server/scenarios { wait }
import ./deals
import ./helpers/pages { answer, answer_if_asked }
import ./helpers/sample_games { Table, open_table, paying }
import ./main { play }
import ./games

with scenarios, test_tabs

// Brook End and then Cole Hill each make Ashby an offer.
fn two_offers() -> Table {
  table = open_table()
  _ = table.propose(table.bo, [50, 70])
  _ = table.propose(table.cy, [85, 0, 55])
  table
}

fn closed_badges(tab: BrowserTab, link: Str) -> List<Text> {
  tab.click(link)
  tab.texts(css(".proposal .badge:not(.primary)"))
}

test "a press that lands on the next proposal's Decline names that one, and can be cancelled" {
  play(() => {
    table = two_offers()
    (ann, bo) = (table.tab_of(table.ann), table.tab_of(table.bo))
    first_decline = css(".proposal:first-of-type button", text: "Decline")
    expect ann.name_of(first_decline) == "Decline proposal 1"
    bo.click("Withdraw proposal 1")
    expect table.statuses() == [:open, :open]
    answer(bo, "Withdraw")
    wait(5s)

    ann.click(first_decline)
    expect ann.is_visible("Decline proposal 2 by Cole Hill, in which you'd pay 85 crowns?")
    answer(ann, "Cancel")
    expect table.statuses() == [:declined(1), :open]
    ann.click(first_decline)
    answer(ann, "Decline")
    expect closed_badges(ann, "Show 2 closed proposals") == ["Withdrawn", "Declined by Ashby"]
  })
}

test "if a proposal is withdrawn while the question is open, no answer closes the next" {
  play(() => {
    table = two_offers()
    ann = table.tab_of(table.ann)
    ann.click("Decline proposal 1")
    if each(true, false) { ann.set_network(:offline) }
    table.bo.send(Server.deals.decline(table.id, 0))
    wait(5s)
    answer_if_asked(ann, each("Decline", "Cancel"))
    ann.set_network(:ok)
    wait(15s)
    expect table.statuses() == [:declined(1), :open]
    expect closed_badges(ann, "Show 1 closed proposal") == ["Withdrawn"]
  })
}

// ## Any of the three, whatever the others do meanwhile

// Ashby's button for each of the first four of `five_proposals`, and what its question says.
table Closing | verb: Str     | answer: Str | proposer: Str | share: Int {
  first_offer | "Decline"     | "Decline"   | "Brook End"   | 50
  next_offer  | "Decline"     | "Decline"   | "Cole Hill"   | 85
  own         | "Withdraw"    | "Withdraw"  | "Ashby"       | 55
  accepted    | "Back out of" | "Back out"  | "Cole Hill"   | 54
}

fn five_proposals() -> Table {
  table = two_offers()
  _ = table.propose(table.ann, [55, 65])
  table.ann.send(Server.deals.accept(table.id, table.propose(table.cy, [54, 66, 50])))
  _ = table.propose(table.bo, [0, 95, 55])
  table
}

type Rival = bo | cy
type Number = Int where 0 <= it < 5
type Move = accept(Rival, Number) | decline(Rival, Number) | propose | end
type Moves = List<Move> where it.size <= 3

// A move that the rules refuse is no news, which is a case too.
fn make(table: Table, move: Move) {
  rivals = [copy table.bo, copy table.cy]
  _ = match move {
    :accept(rival, number) => rivals[Int(rival)].post_call(Server.deals.accept(table.id, number))
    :decline(rival, number) => rivals[Int(rival)].post_call(Server.deals.decline(table.id, number))
    :propose => table.bo.post_call(Server.deals.propose(table.id, paying([40, 80])))
    :end => table.flo.post_call(Server.deals.end(table.id))
  }
}

test "a press closes nothing but the open proposal that its question named, once it's confirmed" (
  closing: Closing,
  meanwhile: Moves,
  hears_meanwhile: Bool,
  confirms: Bool,
) {
  set_time_limit(2m)
  number = Int(closing)
  play(() => {
    table = five_proposals()
    ann = table.tab_of(table.ann)
    ann.click("{closing.verb} proposal {number + 1}")
    expect table.statuses().all(status => status is :open)
    for words in [
      Text("{closing.verb} proposal {number + 1} by {closing.proposer}"),
      "you'd pay {closing.share} crowns",
      "closes it for everyone",
    ] {
      expect ann.has_text(css("dialog"), words)
    }

    if not hears_meanwhile { ann.set_network(:offline) }
    for move in meanwhile { make(table, move) }
    wait(5s)
    var expected = table.flo.send(Server.games.one(table.id)).proposals
    if confirms and expected[number].status is :open { expected[number].status = :declined(0) }
    answer_if_asked(ann, if confirms { closing.answer } else { "Cancel" })
    ann.set_network(:ok)
    wait(15s)
    expect table.flo.send(Server.games.one(table.id)).proposals == expected
  })
}
