// A proposal, and how far it has got.
import ./groups { Group, VillageNumber, max_villages }
import ./terms { Terms }

// One that `binds` is a deal. One has `lapsed` if a village in it joined another deal, or if the
// game ended first.
pub type Status = open | binds | declined(by: VillageNumber) | lapsed

pub data Proposal { proposer: VillageNumber, terms: Terms, accepted: Group, status: Status }
  where terms.group.has(proposer),
    accepted.is_within(terms.group),
    // A deal binds when every village in it has accepted these terms, and only then.
    (status is :binds) == (accepted == terms.group)

pub fn Proposal.names(self, village: VillageNumber) -> Bool { @terms.group.has(village) }

// Whether it's open, and this village has yet to answer.
pub fn Proposal.waits_for(self, village: VillageNumber) -> Bool {
  @status is :open and @names(village) and not @accepted.has(village)
}

pub spec fn is_in_a_deal(proposals: [Proposal], village: VillageNumber) -> Bool {
  any deal in proposals { deal.status is :binds and deal.terms.group.has(village) }
}

// Returns the deal that this village is in.
pub fn deal_of(proposals: [Proposal], village: VillageNumber) -> Proposal? {
  proposals.first_where(proposal => proposal.status is :binds and proposal.names(village))
}

// The villages that are in a deal.
pub fn settled(proposals: [Proposal]) -> Group {
  claim every proposal in proposals {
    if proposal.status is :binds { proposal.terms.group.is_within(result) }
  }

  claim every village in 0..max_villages { result.has(village) == is_in_a_deal(proposals, village) }

  var villages = groups.nobody
  for proposal in proposals {
    if proposal.status is :binds { villages = villages.plus(proposal.terms.group) }
  }

  villages
}
