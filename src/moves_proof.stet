// Proves that the server takes every valid move, and saves the move that was asked for. A server
// that refused everything would still keep `State.rules`. Nothing calls this code.
import calls { Seen }
import server/backend { Tx, User }
import server/private_rows { Private }
import ../share/grid { Square }
import ../share/groups { VillageNumber }
import ../share/proposals { Proposal }
import ../share/terms { Terms }
import ../share/valleys { Terrain, Village, VillageName }
import ./access
import ./bargain { Bargain }
import ./deals
import ./game { Game }
import ./games
import ./maps
import ./seats { Seat }
import ./state { Remark, RemarkText, State, game_in }
import ./talk

// ## Taking a village
// `picked` has the name and the square that the page showed. Nothing else on the map counts.

spec fn is_free_for(game: Game, user: User, picked: Village) -> Bool {
  may_sit =
    game.table is none or (game.facilitator != user.id and game.table?.class_has_ended == false)
  may_sit and game.bargain is none and any number, village in game.valley.villages {
    village == picked and (game.players[number] is none or game.players[number] == user.id)
  }
}

spec fn plays(game: Game?, user: User, picked: Village) -> Bool {
  game is some(found) and any number, village in found.valley.villages {
    village == picked and found.players[number] == user.id
  }
}

pub fn a_guest_gets_the_free_village_they_ask_for(
  edit db: State,
  user: User,
  code: Text,
  picked: Village,
) -> ProofOnly<Bool> fails nothing {
  claim result

  (id, game) = access.invited_to(db, code) catch _ {
    _ = seats.join(user, edit db, code, picked) catch _ { return proof_only(true) }
    return proof_only(false)
  }

  spec is_valid = is_free_for(game, user, picked)
  joined = seats.join(user, edit db, code, picked) catch _ { return proof_only(not is_valid) }
  saved = access.find_game(db, user, id)
  proof_only(is_valid and joined == id and plays(saved, user, picked))
}

pub fn a_member_gets_the_free_village_they_ask_for(
  edit db: State,
  user: User,
  id: Text,
  picked: Village,
) -> ProofOnly<Bool> fails nothing {
  claim result

  found = access.find_game(db, user, id)
  spec is_valid = found is some(game) and is_free_for(game, user, picked)
  seats.choose(user, edit db, id, picked) catch _ { return proof_only(not is_valid) }
  saved = access.find_game(db, user, id)
  proof_only(is_valid and plays(saved, user, picked))
}

// ## Changing the map
// The rules take any change to a caller's own seat for their choice, so they'd let a map edit move
// a facilitator who plays.

pub type MapEdit =
  | paint(Square, Terrain)
  | move_spring(Square)
  | move_village(Text, Square)
  | rename_village(Text, VillageName)

pub fn a_map_edit_moves_no_player(
  edit db: State,
  user: User,
  id: Text,
  change: MapEdit,
) -> ProofOnly<Bool> fails nothing {
  claim result

  was = access.find_game(db, user, id) else return proof_only(true)
  {
    match change {
      :paint(square, terrain) => maps.paint(user, edit db, id, square, terrain)
      :move_spring(square) => maps.move_spring(user, edit db, id, square)
      :move_village(village, square) => maps.move_village(user, edit db, id, village, square)
      :rename_village(village, name) => maps.rename_village(user, edit db, id, village, name)
    }
  } catch _ {
    return proof_only(true)
  }

  spec is_kept = game_in(db.games, id)?.players == was.players
  proof_only(is_kept)
}

pub fn a_new_village_moves_no_player(
  edit db: State,
  user: User,
  id: Text,
  square: Square,
) -> ProofOnly<Bool> fails nothing {
  claim result

  was = access.find_game(db, user, id) else return proof_only(true)
  maps.add_village(user, edit db, id, square) catch _ { return proof_only(true) }
  spec is_kept = game_in(db.games, id)?.players == was.players + [none]
  proof_only(is_kept)
}

pub fn removing_a_village_moves_no_player(
  edit db: State,
  user: User,
  id: Text,
  seen: Seen<Seat>,
) -> ProofOnly<Bool> fails nothing {
  claim result

  was = access.find_game(db, user, id) else return proof_only(true)
  maps.remove_village(user, edit db, id, seen) catch _ { return proof_only(true) }
  gone = was.valley.villages.find_where(it => it.name == seen.value.village)
    else return proof_only(false)
  spec is_kept = game_in(db.games, id) is some(now)
    and now.players == was.players[..gone] + was.players[gone + 1..]
    and now.valley.villages == was.valley.villages[..gone] + was.valley.villages[gone + 1..]
  proof_only(is_kept)
}

// ## Deciding about people
// The page was drawn from the store as it was `earlier`, and anything may have happened since.

// Returns the seats on this user's page, and the ids of the people who were in them.
fn page_of(earlier: State, user: User, id: Text) -> (List<Seat>, List<Text?>)? {
  game = try access.find_game(earlier, user, id)
  page = games.one(user, earlier, id) catch _ { return none }
  (page.seats, game.players)
}

pub fn only_the_person_shown_is_removed(
  earlier: State,
  edit db: State,
  user: User,
  id: Text,
  seen: Seen<Seat>,
  with_village: Bool,
) -> ProofOnly<Bool> fails nothing {
  claim result

  (shown, people) = page_of(earlier, user, id) else return proof_only(true)
  place = shown.find(seen.value) else return proof_only(true)
  was = access.find_game(db, user, id) else return proof_only(true)
  {
    if with_village {
      maps.remove_village(user, edit db, id, seen)
    } else {
      seats.remove_player(user, edit db, id, seen)
    }
  } catch _ {
    return proof_only(true)
  }

  spec are_others_kept = game_in(db.games, id) is some(now) and every player in was.players {
    player is none or player == people[place] or now.players.has(player)
  }

  proof_only(are_others_kept)
}

pub fn bargaining_opens_with_the_people_shown(
  earlier: State,
  edit db: State,
  user: User,
  id: Text,
  seen: Seen<List<Seat>>,
) -> ProofOnly<Bool> fails nothing {
  claim result

  (shown, people) = page_of(earlier, user, id) else return proof_only(true)
  if seen.value != shown { return proof_only(true) }
  deals.open(user, edit db, id, seen) catch _ { return proof_only(true) }
  spec are_the_same = game_in(db.games, id)?.players == people
  proof_only(are_the_same)
}

// ## Bargaining

// The game's bargain, and the village that this user plays in it.
fn place_of(db: State, user: User, id: Str) -> (Bargain, VillageNumber)? {
  game = try access.find_game(db, user, id)
  (try game.bargain, try game.village_of(user.id))
}

fn proposal_in(db: State, user: User, id: Str, number: Int) -> Proposal? {
  game = try access.find_game(db, user, id)
  copy try (try game.bargain).proposals.get(number)
}

pub fn a_valid_proposal_is_saved(
  edit db: State,
  user: User,
  id: Text,
  terms: Terms,
) -> ProofOnly<Bool> fails nothing {
  claim result

  place = place_of(db, user, id)
  spec is_valid = place is some((bargain, village)) and bargain.may_propose(village, terms)
  number = deals.propose(user, edit db, id, terms) catch _ { return proof_only(not is_valid) }
  saved = proposal_in(db, user, id, number)
  proof_only(is_valid and saved?.terms == terms and saved?.proposer == place?.1)
}

pub fn a_valid_acceptance_is_saved(
  edit db: State,
  user: User,
  id: Text,
  number: Int,
) -> ProofOnly<Bool> fails nothing {
  claim result

  place = place_of(db, user, id)
  spec is_valid = place is some((bargain, village)) and bargain.is_open_to(village, number)
  deals.accept(user, edit db, id, number) catch _ { return proof_only(not is_valid) }
  saved = proposal_in(db, user, id, number)
  proof_only(is_valid and place is some((_, village)) and saved?.accepted.has(village) == true)
}

pub fn a_valid_refusal_is_saved(
  edit db: State,
  user: User,
  id: Text,
  number: Int,
) -> ProofOnly<Bool> fails nothing {
  claim result

  place = place_of(db, user, id)
  spec is_valid = place is some((bargain, village)) and bargain.is_open_to(village, number)
  deals.decline(user, edit db, id, number) catch _ { return proof_only(not is_valid) }
  saved = proposal_in(db, user, id, number)
  proof_only(is_valid and place is some((_, village)) and saved?.status == :declined(village))
}

pub fn the_facilitator_can_end_a_game(edit db: State, user: User, id: Text) -> ProofOnly<Bool>
    fails nothing {
  claim result

  found = access.find_game(db, user, id)
  spec is_valid = found is some(game) and game.facilitator == user.id and game.bargain is not none
  deals.end(user, edit db, id) catch _ { return proof_only(not is_valid) }
  saved = access.find_game(db, user, id)
  proof_only(is_valid and saved?.bargain?.was_ended == true)
}

// ## Talking

// So once the bargaining is open, nothing that the others say can silence someone.
pub fn a_remark_within_the_limits_is_saved(
  edit db: State,
  edit tx: Tx,
  user: User,
  id: Text,
  text: RemarkText,
) -> ProofOnly<Bool> fails nothing {
  claim result

  (found, earlier) = (access.find_game(db, user, id), access.remarks(db, user, id))
  spec is_valid = found is some(game)
    and earlier.count(((_, remark)) => remark.author == user.id) < 100
    and (game.bargain is not none or earlier.size < 200)
  spec before = db.talk
  talk.say(user, edit db, edit tx, id, text) catch _ { return proof_only(not is_valid) }
  sent = Private(id, Remark { author: user.id, text, said_at: tx.now })
  spec is_added = any number: Int {
    before.row((id, number)) is none and db.talk.row((id, number)) == sent
  }

  proof_only(is_valid and is_added)
}
