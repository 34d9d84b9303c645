// "Decline", "Withdraw" and "Back out" close a proposal for good, so each asks first.
import test_tabs { BrowserTab, css }
import server/scenarios { wait }
import ./deals
import ./helpers/pages { answer, answer_if_asked }
import ./helpers/sample_games { SampleGame, open_game, paying }
import ./main { play }
import ./games

with scenarios, test_tabs

// Brook End and then Cole Hill each make Ashby an offer.
fn two_offers() -> SampleGame {
  game = open_game()
  _ = game.propose(game.bo, [50, 70])
  _ = game.propose(game.cy, [85, 0, 55])
  game
}

fn closed_badges(tab: BrowserTab, link: Str) -> List<Text> {
  tab.click(link)
  tab.texts(css(".proposal .badge:not(.primary)"))
}

test "a press that lands on the next proposal's Decline names that one, and can be cancelled" {
  play(() => {
    game = two_offers()
    (ann, bo) = (game.tab_of(game.ann), game.tab_of(game.bo))
    first_decline = css(".proposal:first-of-type button", text: "Decline")
    expect ann.name_of(first_decline) == "Decline proposal 1"
    bo.click("Withdraw proposal 1")
    expect game.statuses() == [:open, :open]
    answer(bo, "Withdraw")
    wait(5s)

    ann.click(first_decline)
    expect ann.is_visible("Decline proposal 2 by Cole Hill, in which you'd pay 85 crowns?")
    answer(ann, "Cancel")
    expect game.statuses() == [:declined(1), :open]
    ann.click(first_decline)
    answer(ann, "Decline")
    expect closed_badges(ann, "Show 2 closed proposals") == ["Withdrawn", "Declined by Ashby"]
  })
}

test "if a proposal is withdrawn while the question is open, no answer closes the next" {
  play(() => {
    game = two_offers()
    ann = game.tab_of(game.ann)
    ann.click("Decline proposal 1")
    if each(true, false) { ann.set_network(:offline) }
    game.bo.send(Server.deals.decline(game.id, 0))
    wait(5s)
    answer_if_asked(ann, each("Decline", "Cancel"))
    ann.set_network(:ok)
    wait(15s)
    expect game.statuses() == [:declined(1), :open]
    expect closed_badges(ann, "Show 1 closed proposal") == ["Withdrawn"]
  })
}

// ## Any of the three, whatever the others do meanwhile

// Ashby's button for each of the first four of `five_proposals`, and what its question says.
table Closing | verb: Str     | answer: Str | proposer: Str | share: Int {
  first_offer | "Decline"     | "Decline"   | "Brook End"   | 50
  next_offer  | "Decline"     | "Decline"   | "Cole Hill"   | 85
  own         | "Withdraw"    | "Withdraw"  | "Ashby"       | 55
  accepted    | "Back out of" | "Back out"  | "Cole Hill"   | 54
}

fn five_proposals() -> SampleGame {
  game = two_offers()
  _ = game.propose(game.ann, [55, 65])
  game.ann.send(Server.deals.accept(game.id, game.propose(game.cy, [54, 66, 50])))
  _ = game.propose(game.bo, [0, 95, 55])
  game
}

type Rival = bo | cy
type Number = Int where 0 <= it < 5
type Move = accept(Rival, Number) | decline(Rival, Number) | propose | end
type Moves = List<Move> where it.size <= 3

// A move that the rules refuse is no news, which is a case too.
fn make(game: SampleGame, move: Move) {
  rivals = [copy game.bo, copy game.cy]
  _ = match move {
    :accept(rival, number) => rivals[Int(rival)].post_call(Server.deals.accept(game.id, number))
    :decline(rival, number) => rivals[Int(rival)].post_call(Server.deals.decline(game.id, number))
    :propose => game.bo.post_call(Server.deals.propose(game.id, paying([40, 80])))
    :end => game.flo.post_call(Server.deals.end(game.id))
  }
}

test "a press closes nothing but the open proposal that its question named, once it's confirmed" (
  closing: Closing,
  meanwhile: Moves,
  hears_meanwhile: Bool,
  confirms: Bool,
) {
  set_time_limit(2m)
  number = Int(closing)
  play(() => {
    game = five_proposals()
    ann = game.tab_of(game.ann)
    button: Text = "{closing.verb} proposal {number + 1}"
    expect ann.texts(button) == [closing.answer]
    ann.click(button)
    expect game.statuses().all(status => status is :open)
    for words in [
      Text("{closing.verb} proposal {number + 1} by {closing.proposer}"),
      "you'd pay {closing.share} crowns",
      "closes it for everyone",
    ] {
      expect ann.has_text(css("dialog"), words)
    }

    if not hears_meanwhile { ann.set_network(:offline) }
    for move in meanwhile { make(game, move) }
    wait(5s)
    var expected = game.flo.send(Server.games.one(game.id)).proposals
    if confirms and expected[number].status is :open { expected[number].status = :declined(0) }
    answer_if_asked(ann, if confirms { closing.answer } else { "Cancel" })
    ann.set_network(:ok)
    wait(15s)
    expect game.flo.send(Server.games.one(game.id)).proposals == expected
  })
}
