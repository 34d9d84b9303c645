// Proves that the server takes every valid move, and saves the move that was asked for. A server
// that refused everything would still keep `State.rules`. Nothing calls this code.
import server/backend { User }
import ../share/groups { VillageNumber }
import ../share/proposals { Proposal }
import ../share/terms { Terms }
import ./access
import ./bargain { Bargain }
import ./deals
import ./state { State }

// The game's bargain, and the village that this user plays in it.
fn place_of(db: State, user: User, id: Str) -> (Bargain, VillageNumber)? {
  game = try access.find_game(db, user, id)
  (try game.bargain, try game.village_of(user.id))
}

fn proposal_in(db: State, user: User, id: Str, number: Int) -> Proposal? {
  game = try access.find_game(db, user, id)
  copy try (try game.bargain).proposals.get(number)
}

pub fn a_valid_proposal_is_saved(
  edit db: State,
  user: User,
  id: Text,
  terms: Terms,
) -> ProofOnly<Bool> fails nothing {
  claim result

  place = place_of(db, user, id)
  spec is_valid = place is some((bargain, village)) and bargain.may_propose(village, terms)
  number = deals.propose(user, edit db, id, terms) catch _ { return proof_only(not is_valid) }
  saved = proposal_in(db, user, id, number)
  proof_only(is_valid and saved?.terms == terms and saved?.proposer == place?.1)
}

pub fn a_valid_acceptance_is_saved(
  edit db: State,
  user: User,
  id: Text,
  number: Int,
) -> ProofOnly<Bool> fails nothing {
  claim result

  place = place_of(db, user, id)
  spec is_valid = place is some((bargain, village)) and bargain.is_open_to(village, number)
  deals.accept(user, edit db, id, number) catch _ { return proof_only(not is_valid) }
  saved = proposal_in(db, user, id, number)
  proof_only(is_valid and place is some((_, village)) and saved?.accepted.has(village) == true)
}

pub fn a_valid_refusal_is_saved(
  edit db: State,
  user: User,
  id: Text,
  number: Int,
) -> ProofOnly<Bool> fails nothing {
  claim result

  place = place_of(db, user, id)
  spec is_valid = place is some((bargain, village)) and bargain.is_open_to(village, number)
  deals.decline(user, edit db, id, number) catch _ { return proof_only(not is_valid) }
  saved = proposal_in(db, user, id, number)
  proof_only(is_valid and place is some((_, village)) and saved?.status == :declined(village))
}

pub fn the_facilitator_can_end_a_game(edit db: State, user: User, id: Text) -> ProofOnly<Bool>
    fails nothing {
  claim result

  found = access.find_game(db, user, id)
  spec is_valid = found is some(game) and game.facilitator == user.id and game.bargain is not none
  deals.end(user, edit db, id) catch _ { return proof_only(not is_valid) }
  saved = access.find_game(db, user, id)
  proof_only(is_valid and saved?.bargain?.was_ended == true)
}
