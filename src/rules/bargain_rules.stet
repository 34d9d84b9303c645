// How proposals and deals may change, and how a game ends. The numbers are those in NOTES.md.
import server/saved_state { Tx }
import ../../share/groups { VillageNumber, max_villages }
import ../../share/proposals { Proposal }
import ../game { Game }
import ../state { State }
import ./changes { all_edits, all_games }

pub fn keep(before: State, after: State, user_id: Str, edit tx: Tx) {
  // Rules 4 and 7.
  kept_terms = tx.keeps_rule(
    "terms never change, and a deal is never undone",
    all_edits(before, after, (was, now) => proposals_stand(proposals_in(was), proposals_in(now))),
  )
  proved require kept_terms

  // Rule 15.
  kept_lapses = tx.keeps_rule(
    "only a deal or the game's end makes a proposal lapse",
    all_games(before, after, (was, now) => lapses_have_a_cause(was, now)),
  )
  proved require kept_lapses

  // Rule 16.
  kept_ending = tx.keeps_rule(
    "a game that's over stays as it ended",
    all_games(before, after, (was, now) => the_end_is_final(was, now)),
  )
  proved require kept_ending

  // Rule 7.
  kept_deleting = tx.keeps_rule(
    "a game isn't deleted in mid-bargain",
    all_games(before, after, (was, now) => outlasts_its_bargaining(was, now)),
  )
  proved require kept_deleting

  // Rule 6.
  kept_answers = tx.keeps_rule(
    "only a village's player speaks for it",
    all_games(before, after, (was, now) => players_speak_for_themselves(was, now, user_id)),
  )
  proved require kept_answers
}

// Whether every proposal still has its terms, and each one that had closed is just as it was.
fn proposals_stand(earlier: [Proposal], later: [Proposal]) -> Bool {
  every number, was in earlier {
    later.get(number) is some(now)
      and now.terms == was.terms
      and now.proposer == was.proposer
      and (was.status is :open or now == was)
  }
}

// Whether a proposal has only lapsed because the game was ended, or one of its villages is in a
// deal.
fn lapses_have_a_cause(was: Game?, now: Game?) -> Bool {
  (earlier, later) = (proposals_in(was), proposals_in(now))
  was_ended(now) or every number, proposal in later {
    proposal.status is not :lapsed
      or earlier.get(number)?.status == :lapsed
      or later.any(
        deal => deal.status is :binds and deal.terms.group.overlaps(proposal.terms.group)
      )
  }
}

pub fn was_ended(game: Game?) -> Bool { game?.bargain?.was_ended == true }

// Whether a game that was ended still is, with no proposal open, and nothing new has been proposed
// after the end or by a village that has a deal. With `proposals_stand`, that fixes its results.
fn the_end_is_final(was: Game?, now: Game?) -> Bool {
  if now is none { return true }
  (earlier, later) = (proposals_in(was), proposals_in(now))
  if was_ended(was) { return was_ended(now) and later.size == earlier.size }
  if was_ended(now) and later.any(proposal => proposal.status is :open) { return false }
  every number, proposal in later {
    number < earlier.size or not has_deal(earlier, proposal.proposer)
  }
}

// Whether a game that has been deleted hadn't opened, or was over.
fn outlasts_its_bargaining(was: Game?, now: Game?) -> Bool {
  (some(game), none) = (was, now) else return true
  bargain = game.bargain else return true
  bargain.was_ended
    or every village in 0..game.players.size { has_deal(bargain.proposals, village) }
}

fn has_deal(proposals: [Proposal], village: VillageNumber) -> Bool {
  proposals.any(deal => deal.status is :binds and deal.terms.group.has(village))
}

// Whether whatever a village has newly proposed, accepted or declined was its own player's doing,
// in a proposal that names it.
fn players_speak_for_themselves(was: Game?, now: Game?, user_id: Str) -> Bool {
  game = now else return true
  earlier = proposals_in(was)
  every number, proposal in proposals_in(game) {
    every village in 0..max_villages {
      not has_spoken(village, earlier.get(number), proposal)
        or (game.players.get(village) == some(some(user_id)) and proposal.terms.group.has(village))
    }
  }
}

fn has_spoken(village: VillageNumber, earlier: Proposal?, now: Proposal) -> Bool {
  declined = now.status == :declined(village)
  was = earlier else return now.proposer == village or now.accepted.has(village) or declined
  now.accepted.has(village) != was.accepted.has(village) or (declined and was.status != now.status)
}

pub fn proposals_in(game: Game?) -> List<Proposal> {
  found = game else return []
  found.bargain?.proposals else []
}
