// The bargaining in one game: what's been proposed, and how each move changes it.
import calls
import ../share/groups { Group, VillageNumber, max_villages }
import ../share/proposals { Proposal, is_in_a_deal, settled }
import ../share/terms { Terms }

// These keep one player from burying the others' proposals, or filling the server.
pub const max_open = 3
pub const max_proposals = 60

// `prices` is by each group's bits. A proposal's number is its place in the list.
pub data Bargain { prices: List<Int>, proposals: List<Proposal> = [], was_ended: Bool = false }
  where add_up(prices, proposals), are_exclusive(proposals)

// Whether each proposal's shares add up to exactly its group's price.
pub fn add_up(prices: [Int], proposals: [Proposal]) -> Bool {
  proposals.all(proposal => prices.get(proposal.terms.group.bits) == proposal.terms.total())
}

// Whether a village that's in a deal is in no other, nor in a proposal that could become one.
pub fn are_exclusive(proposals: [Proposal]) -> Bool {
  every i, deal in proposals {
    deal.status is not :binds or every j, other in proposals {
      i == j
        or other.status is not (:binds | :open)
        or not deal.terms.group.overlaps(other.terms.group)
    }
  }
}

// It's over when the facilitator ends it, or when every village is in a deal.
pub fn Bargain.is_over(self) -> Bool { @was_ended or settled(@proposals).bits == @prices.size - 1 }

// Proposing counts as accepting, so a village that proposes to build alone is bound at once.
// allow(slow-guard): a game has few proposals.
pub fn Bargain.propose(edit self, village: VillageNumber, terms: Terms) {
  claim never panics
  claim succeeds == old @may_propose(village, terms)
  claim @was_ended == old @was_ended and @prices == old @prices
  claim if succeeds {
    @proposals.size == old @proposals.size + 1
      and @proposals.last() is some(made)
      and (made.terms, made.proposer, made.accepted) == (terms, village, Group.only(village))
  }

  // Until the game is over, no limit and nobody's proposals can stop a village from building alone.
  claim if terms.group == Group.only(village)
      and old @prices.get(terms.group.bits) == terms.total() {
    old @is_over() or is_in_a_deal(@proposals, village)
  }

  // An earlier proposal only changes by lapsing, and just when the new one binds one of its
  // villages.
  claim if succeeds {
    @proposals[old @proposals.size].status is (:open | :binds)
      and every number, was in old @proposals {
        @proposals[number] == after_move(was, @proposals[old @proposals.size])
      }
  }

  @check_terms(village, terms)
  if terms.group.size() > 1 { @check_room(village, terms) }
  @proposals.push(Proposal { proposer: village, terms, accepted: groups.nobody, status: :open })
  @record_acceptance(village, @proposals.size - 1)
}

// The limits are those in README.md, and not the code's own constants.
pub spec fn Bargain.may_propose(self, village: VillageNumber, terms: Terms) -> Bool {
  is_fair = terms.group.has(village) and @prices.get(terms.group.bits) == terms.total()
  are_free = every other in 0..max_villages {
    not terms.group.has(other) or not is_in_a_deal(@proposals, other)
  }

  has_room = @proposals.all(other => other.status is not :open or other.terms != terms)
    and @proposals.count(it => it.proposer == village) < 60
    and @proposals.count(it => it.proposer == village and it.status is :open) < 3

  not @is_over() and is_fair and are_free and (terms.group == Group.only(village) or has_room)
}

fn Bargain.check_terms(self, village: VillageNumber, terms: Terms) {
  if @is_over() { fail calls.invalid("This game has ended.") }
  if not terms.group.has(village) {
    fail calls.forbidden("You can only propose a partnership that your village is in.")
  }

  price = @prices.get(terms.group.bits) else fail calls.invalid("There's no such village.")
  taken = settled(@proposals)
  if taken.has(village) { fail calls.invalid("Your village is already in a deal.") }
  if taken.overlaps(terms.group) {
    fail calls.invalid("One of those villages is already in a deal.")
  }

  if terms.total() != price {
    fail calls.invalid("The shares add up to {terms.total()}, but the network costs {price}.")
  }
}

// Building alone binds at once, so only a partnership counts toward the limits.
fn Bargain.check_room(self, village: VillageNumber, terms: Terms) {
  if @proposals.any(other => other.status is :open and other.terms == terms) {
    fail calls.invalid("Those exact terms are already on the table.")
  }

  if @proposals.count(it => it.proposer == village) >= max_proposals {
    fail calls.invalid(
      "You've made all {max_proposals} of your proposals. You can still accept one, or build alone."
    )
  }

  if @proposals.count(it => it.proposer == village and it.status is :open) >= max_open {
    fail calls.invalid("You have {max_open} proposals open. Withdraw one first.")
  }
}

pub fn Bargain.accept(edit self, village: VillageNumber, number: Int) {
  claim never panics
  claim succeeds == old @is_open_to(village, number)
  claim if succeeds { @proposals[number].accepted.has(village) }

  // It accepts for no other village, and in no other proposal.
  claim @proposals.size == old @proposals.size
  claim every i, was in old @proposals {
    every other in 0..max_villages {
      (@proposals[i].accepted.has(other) == was.accepted.has(other)
          or (i, other) == (number, village))
        and (@proposals[i].status == :declined(other)) == (was.status == :declined(other))
    }
  }

  @check_open_to(village, number)
  @record_acceptance(village, number)
}

// Any village that's named can do this until the deal binds, even one that has accepted. That's how
// a proposer withdraws.
// allow(slow-guard): a game has few proposals.
pub fn Bargain.decline(edit self, village: VillageNumber, number: Int) {
  claim never panics
  claim succeeds == old @is_open_to(village, number)
  claim if succeeds { @proposals[number].status == :declined(village) }
  claim every other, was in old @proposals { other == number or @proposals.get(other) == was }

  @check_open_to(village, number)
  @proposals[number].status = :declined(village)
}

// allow(slow-guard): a game has few proposals.
pub fn Bargain.end(edit self) {
  claim never panics
  claim @is_over() and @proposals.all(proposal => proposal.status is not :open)
  claim (old self).has_ended_as(self)

  @proposals = @proposals.map(proposal => lapse_if(proposal, true))
  @was_ended = true
}

// Whether `now` is this bargain with its open proposals lapsed.
pub spec fn Bargain.has_ended_as(self, now: Bargain) -> Bool {
  now.was_ended
    and identical(now.prices, @prices)
    and now.proposals.size == @proposals.size
    and every number, it in now.proposals {
      was = @proposals[number]
      identical((it.proposer, it.terms, it.accepted), (was.proposer, was.terms, was.accepted))
        and it.status == if was.status is :open { :lapsed } else { was.status }
    }
}

// What becomes of another proposal, once a move has left the one that it was about as `moved`.
spec fn after_move(other: Proposal, moved: Proposal) -> Proposal {
  is_beaten = moved.status is :binds and moved.terms.group.overlaps(other.terms.group)
  if other.status is :open and is_beaten { Proposal { ..other, status: :lapsed } } else { other }
}

pub spec fn Bargain.is_open_to(self, village: VillageNumber, number: Int) -> Bool {
  @proposals.get(number) is some(proposal)
    and proposal.status is :open
    and proposal.terms.group.has(village)
}

fn Bargain.check_open_to(self, village: VillageNumber, number: Int) {
  proposal = @proposals.get(number) else fail calls.not_found("There's no such proposal.")
  if not proposal.names(village) {
    fail calls.forbidden("That proposal doesn't name your village.")
  }

  match proposal.status {
    :open => {}
    :binds => fail calls.invalid("That deal already binds.")
    :declined(by) if by == proposal.proposer =>
      fail calls.invalid("That proposal has been withdrawn.")
    :declined(_) => fail calls.invalid("That proposal has been declined.")
    :lapsed if @was_ended => fail calls.invalid("This game has ended.")
    :lapsed =>
      fail calls.invalid("That proposal has lapsed, since one of its villages joined another deal.")
  }
}

// The last acceptance makes a deal, and every other open proposal that names its villages lapses.
// allow(slow-guard): a game has few proposals.
fn Bargain.record_acceptance(edit self, village: VillageNumber, number: Int) {
  proved require @is_open_to(village, number)

  proposal = copy @proposals[number]
  accepted = proposal.accepted.plus(Group.only(village))
  binds = accepted == proposal.terms.group
  var after =
    @proposals.map(other => lapse_if(other, binds and other.terms.group.overlaps(accepted)))
  after[number] = Proposal { ..proposal, accepted, status: if binds { :binds } else { :open } }
  @proposals = after
}

fn lapse_if(proposal: Proposal, is_too_late: Bool) -> Proposal {
  if is_too_late and proposal.status is :open {
    Proposal { ..proposal, status: :lapsed }
  } else {
    proposal
  }
}
