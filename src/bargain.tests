import ../share/proposals { Status }
import ../share/terms { Share }
import ./helpers/sample_games { paying }

// Four villages, where a group pays 60 and then 40 for each village in it.
fn new_bargain() -> Bargain {
  Bargain { prices: List.filled_by(16, bits => 60 + 40 * bits.count_ones()) }
}

fn statuses(bargain: Bargain) -> List<Status> { bargain.proposals.map(it => it.status) }

test "a deal binds with its last acceptance, and accepting twice counts once" {
  var bargain = new_bargain()
  bargain.propose(0, paying([60, 60, 60]))
  bargain.accept(1, 0)
  bargain.accept(each(0, 1), 0)
  expect statuses(bargain) == [:open]
  bargain.accept(2, 0)
  expect statuses(bargain) == [:binds] and not bargain.is_over()
  expect bargain.decline(1, 0) fails e and e.message == "That deal already binds."
}

test "accepting different terms for the same group makes no deal" {
  var bargain = new_bargain()
  bargain.propose(0, paying([60, 80]))
  bargain.propose(1, paying([80, 60]))
  expect statuses(bargain) == [:open, :open]
}

test "a deal makes only the proposals that name its villages lapse" {
  var bargain = new_bargain()
  bargain.propose(0, paying([70, 70]))
  bargain.propose(1, paying([0, 70, 70]))
  bargain.propose(2, paying([0, 0, 70, 70]))
  bargain.accept(1, 0)
  expect statuses(bargain) == [:binds, :lapsed, :open]
  expect bargain.accept(2, 1) fails e and e.message.contains("has lapsed")
  expect bargain.propose(2, paying([0, 60, 80])) fails e and e.message.contains("One of those")
  expect bargain.propose(0, paying([100])) fails e and e.message.contains("Your village is already")
  bargain.accept(3, 2)
  expect bargain.is_over()
}

test "a village that has accepted can still back out" {
  var bargain = new_bargain()
  bargain.propose(0, paying([60, 60, 60]))
  bargain.accept(1, 0)
  bargain.decline(1, 0)
  expect bargain.accept(2, 0) fails e and e.message == "That proposal has been declined."
}

test "terms that can't be a deal are refused, with the reason" {
  var bargain = new_bargain()
  expect bargain.propose(0, paying([70, 69])) fails e
    and e.message == "The shares add up to 139, but the network costs 140."
  expect bargain.propose(0, paying([70, 71])) fails e and e.message.contains("add up to 141")
  expect bargain.propose(2, paying([70, 70])) fails e and e.kind is :forbidden
  expect bargain.propose(0, paying([70, 0, 0, 0, 70])) fails e and e.message.contains("no such")
  bargain.propose(0, paying([70, 70]))
  expect bargain.propose(1, paying([70, 70])) fails e and e.message.contains("already on the table")
  expect bargain.accept(2, 0) fails e and e.kind is :forbidden
  expect bargain.accept(1, each(-1, 1)) fails e and e.kind is :not_found
}

test "a village that has reached a limit can still build alone" {
  var bargain = new_bargain()
  for number in 0..max_proposals {
    if number >= max_open {
      expect bargain.propose(0, paying([139, 1])) fails e and e.message.contains("Withdraw one")
      bargain.decline(0, number - max_open)
    }

    bargain.propose(0, paying([number + 1, 139 - number]))
  }

  expect bargain.propose(0, paying([139, 1])) fails e and e.message.contains("all 60")
  bargain.propose(0, paying([100]))
  expect bargain.proposals.last()?.status == :binds
}

test "ending the game keeps its deals, and closes the rest" {
  var bargain = new_bargain()
  bargain.propose(0, paying([100]))
  bargain.propose(1, paying([0, 70, 70]))
  bargain.end()
  expect statuses(bargain) == [:binds, :lapsed]
  expect bargain.accept(2, 1) fails e and e.message == "This game has ended."
  expect bargain.propose(3, paying([0, 0, 0, 100])) fails e and e.message == "This game has ended."
}

type Player = Int where 0 <= it < 4
type Partners = u8 where it < 16
type Move = propose(Partners) | accept(u8) | decline(u8)

// This keeps its own record of who has said yes to what, and doesn't trust `accepted`.
test "in any game, a village is in one deal at most, which it accepted" (
  moves: List<(Player, Move)>,
) {
  var bargain = new_bargain(), said_yes = Set<(Int, Int)>()
  for (village, move) in moves {
    number = make_move(edit bargain, village, move) catch _ { continue }
    if move is :decline(_) {
      _ = said_yes.swap_remove((village, number))
    } else {
      _ = said_yes.add((village, number))
    }
  }

  var in_a_deal = List<Int>()
  for number, proposal in bargain.proposals {
    members = proposal.terms.group.members()
    expect (proposal.status is :binds) == members.all(village => said_yes.has((village, number)))
    if proposal.status is not :binds { continue }
    for village in members { in_a_deal.push(village) }
  }

  expect Set.of(in_a_deal).size == in_a_deal.size
}

// Returns the number of the proposal that the move was about.
fn make_move(edit bargain: Bargain, village: Player, move: Move) -> Int {
  count = bargain.proposals.size
  match move {
    :propose(bits) => {
      var shares: List<Share> = [40, 40, 40, 40]
      shares[village] = 100
      bargain.propose(village, Terms.of(Group { bits }.plus(Group.only(village)), shares))
      count
    }
    :accept(choice) => {
      bargain.accept(village, choice % max(count, 1))
      choice % count
    }
    :decline(choice) => {
      bargain.decline(village, choice % max(count, 1))
      choice % count
    }
  }
}
