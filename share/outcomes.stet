// How a game came out, and how else it might have.
import ./bills { Bill, find_split }
import ./groups { Group, VillageNumber }
import ./objections { objections_to }
import ./proposals { Proposal, deal_of, is_in_a_deal }
import ./splits { split }
import ./survey { Survey }
import ./terms { Terms }

// The deal that this village is in, or else what it would take to build alone.
pub fn terms_for(survey: Survey, proposals: [Proposal], village: VillageNumber) -> Terms {
  claim is_due(survey, proposals, village, result.shares[village])

  deal_of(proposals, village)?.terms else split(survey, Group.only(village), :equally)
}

// What every village pays if no more deals are made.
pub fn payments(survey: Survey, proposals: [Proposal]) -> Terms {
  claim result.group == survey.valley.everyone()
  claim every village in 0..survey.valley.villages.size {
    is_due(survey, proposals, village, result.shares[village])
  }

  // Nobody pays more than it would alone, unless it has accepted that very amount.
  claim every village in 0..survey.valley.villages.size {
    result.shares[village] <= survey.price(Group.only(village)) or any proposal in proposals {
      proposal.accepted.has(village) and proposal.terms.shares[village] == result.shares[village]
    }
  }

  everyone = survey.valley.everyone()
  amounts = everyone.members().map(village => terms_for(survey, proposals, village).shares[village])
  Terms.of(everyone, amounts)
}

// Whether this is the village's share of its deal, or its price alone if it has no deal.
spec fn is_due(survey: Survey, proposals: [Proposal], village: VillageNumber, amount: Int) -> Bool {
  if not is_in_a_deal(proposals, village) { return amount == survey.price(Group.only(village)) }
  any deal in proposals {
    deal.status is :binds and deal.terms.group.has(village) and deal.terms.shares[village] == amount
  }
}

// Whether these terms pay for one network for everyone, and no group could build for less.
spec fn is_stable(survey: Survey, terms: Terms) -> Bool {
  terms.group == survey.valley.everyone()
    and terms.total() == survey.price(terms.group)
    and every part: Group {
      not part.is_part_of(terms.group) or terms.charge(part) <= survey.price(part)
    }
}

// Finds a way to split one network for everyone that overcharges no smaller group. Some maps have
// none.
pub fn find_stable_split(survey: Survey) -> Terms? {
  claim if result is none {
    every terms: Terms { not is_stable(survey, terms) }
  }

  claim if result is some(found) { objections_to(survey, found).is_empty() }
  claim if result is some(found) {
    found.group == survey.valley.everyone() and found.total() == survey.price(found.group)
  }

  even = even_out(survey)
  if objections_to(survey, even).is_empty() { return even }

  (everyone, price) = (even.group, survey.price(even.group))
  found = try find_split(Bill { payers: everyone, amount: price, caps: survey.prices() })
  if found.group != everyone
      or found.total() != price
      or not objections_to(survey, found).is_empty() {
    panic("a split that's found keeps to its caps")
  }

  found
}

// Starts from the Shapley value, and moves a crown at a time while that helps. That nearly always
// ends in a stable split, and a fairer one than the first that `find_split` comes to.
fn even_out(survey: Survey) -> Terms {
  claim result.group == survey.valley.everyone() and result.total() == survey.price(result.group)

  everyone = survey.valley.everyone()
  parts = everyone.parts()
  var terms = split(survey, everyone, :by_contribution)
  while best_transfer(survey, parts, terms) is some((from, to)) {
    terms.shares[from] -= 1
    terms.shares[to] += 1
  }

  terms
}

// Returns the two villages between which moving a crown would most lower the groups' unrest.
fn best_transfer(survey: Survey, parts: [Group], terms: Terms) -> (VillageNumber, VillageNumber)? {
  excesses = parts.map(part => terms.charge(part) - survey.price(part))
  var best: (VillageNumber, VillageNumber)? = none, least = excesses.sum(unrest)
  for from in terms.group.members() {
    if terms.shares[from] == 0 { continue }
    for to in terms.group.members() {
      var total = 0
      for i, part in parts {
        total += unrest(excesses[i] - Int(part.has(from)) + Int(part.has(to)))
      }

      if total < least { (best, least) = (some((from, to)), total) }
    }
  }

  best
}

// Squaring makes one badly overcharged group count for more than several that barely are.
fn unrest(excess: Int) -> Int { max(excess, 0).pow(2) }
