// Proves that the server takes every valid move, and saves the move that was asked for. A server
// that refused everything would still keep `State.rules`. Nothing calls this code.
import server/backend { User }
import ../share/groups { VillageNumber }
import ../share/proposals { Proposal }
import ../share/terms { Terms }
import ./access
import ./bargain { Bargain }
import ./deals
import ./game { Game }
import ./seats
import ./state { State }

// ## Taking a village

spec fn is_free_for(game: Game, user: User, name: Str) -> Bool {
  game.bargain is none and any number, village in game.valley.villages {
    village.name == name and (game.players[number] is none or game.players[number] == user.id)
  }
}

spec fn plays(game: Game?, user: User, name: Str) -> Bool {
  game is some(found) and any number, village in found.valley.villages {
    village.name == name and found.players[number] == user.id
  }
}

pub fn a_guest_gets_the_free_village_they_ask_for(
  edit db: State,
  user: User,
  code: Text,
  name: Text,
) -> ProofOnly<Bool> fails nothing {
  claim result

  (id, game) = access.invited_to(db, code) catch _ {
    _ = seats.join(user, edit db, code, name) catch _ { return proof_only(true) }
    return proof_only(false)
  }

  spec is_valid = is_free_for(game, user, name)
  joined = seats.join(user, edit db, code, name) catch _ { return proof_only(not is_valid) }
  saved = access.find_game(db, user, id)
  proof_only(is_valid and joined == id and plays(saved, user, name))
}

pub fn a_member_gets_the_free_village_they_ask_for(
  edit db: State,
  user: User,
  id: Text,
  name: Text,
) -> ProofOnly<Bool> fails nothing {
  claim result

  found = access.find_game(db, user, id)
  spec is_valid = found is some(game) and is_free_for(game, user, name)
  seats.choose(user, edit db, id, name) catch _ { return proof_only(not is_valid) }
  saved = access.find_game(db, user, id)
  proof_only(is_valid and plays(saved, user, name))
}

// ## Bargaining

// The game's bargain, and the village that this user plays in it.
fn place_of(db: State, user: User, id: Str) -> (Bargain, VillageNumber)? {
  game = try access.find_game(db, user, id)
  (try game.bargain, try game.village_of(user.id))
}

fn proposal_in(db: State, user: User, id: Str, number: Int) -> Proposal? {
  game = try access.find_game(db, user, id)
  copy try (try game.bargain).proposals.get(number)
}

pub fn a_valid_proposal_is_saved(
  edit db: State,
  user: User,
  id: Text,
  terms: Terms,
) -> ProofOnly<Bool> fails nothing {
  claim result

  place = place_of(db, user, id)
  spec is_valid = place is some((bargain, village)) and bargain.may_propose(village, terms)
  number = deals.propose(user, edit db, id, terms) catch _ { return proof_only(not is_valid) }
  saved = proposal_in(db, user, id, number)
  proof_only(is_valid and saved?.terms == terms and saved?.proposer == place?.1)
}

pub fn a_valid_acceptance_is_saved(
  edit db: State,
  user: User,
  id: Text,
  number: Int,
) -> ProofOnly<Bool> fails nothing {
  claim result

  place = place_of(db, user, id)
  spec is_valid = place is some((bargain, village)) and bargain.is_open_to(village, number)
  deals.accept(user, edit db, id, number) catch _ { return proof_only(not is_valid) }
  saved = proposal_in(db, user, id, number)
  proof_only(is_valid and place is some((_, village)) and saved?.accepted.has(village) == true)
}

pub fn a_valid_refusal_is_saved(
  edit db: State,
  user: User,
  id: Text,
  number: Int,
) -> ProofOnly<Bool> fails nothing {
  claim result

  place = place_of(db, user, id)
  spec is_valid = place is some((bargain, village)) and bargain.is_open_to(village, number)
  deals.decline(user, edit db, id, number) catch _ { return proof_only(not is_valid) }
  saved = proposal_in(db, user, id, number)
  proof_only(is_valid and place is some((_, village)) and saved?.status == :declined(village))
}

pub fn the_facilitator_can_end_a_game(edit db: State, user: User, id: Text) -> ProofOnly<Bool>
    fails nothing {
  claim result

  found = access.find_game(db, user, id)
  spec is_valid = found is some(game) and game.facilitator == user.id and game.bargain is not none
  deals.end(user, edit db, id) catch _ { return proof_only(not is_valid) }
  saved = access.find_game(db, user, id)
  proof_only(is_valid and saved?.bargain?.was_ended == true)
}
