// How a game or a class may change. `State.rules` applies these to every change, and each is given
// the game as it `was` and as it is `now`. They don't call the game's own methods, so that a slip
// in one of those can't be in its rule too.
import ../share/grid { Square }
import ../share/groups { VillageNumber, max_villages }
import ../share/proposals { Proposal }
import ../share/survey { Survey }
import ./class { Class }
import ./game { PlaceInClass, Game }

// Whether only the facilitator has changed the map, or opened or ended the bargaining.
pub fn facilitator_is_in_charge(was: Game, now: Game, user_id: Str) -> Bool {
  now.facilitator == was.facilitator
    and now.hosted_at == was.hosted_at
    and (user_id == was.facilitator
      or (now.title == was.title
        and now.invitation == was.invitation
        and now.valley == was.valley
        and now.bargain?.was_ended == was.bargain?.was_ended))
}

// Whether each player's village is on the square where they had it, unless they've just chosen it.
// A change to the map is never a choice, so it can't move a facilitator who plays either.
pub fn players_chose_their_villages(was: Game?, now: Game?, user_id: Str) -> Bool {
  game = now else return true
  may_choose = was is none or was?.valley == game.valley
  every number, player in game.players {
    player is none
      or (player == user_id and may_choose)
      or played_on(was, player, game.valley.villages[number].square)
  }
}

// Villages are renumbered and renamed, so one is known by its square.
fn played_on(game: Game?, player: Text?, square: Square) -> Bool {
  earlier = game else return false
  any number, chosen in earlier.valley.villages {
    earlier.players[number] == player and chosen.square == square
  }
}

// Whether the other players are where they were, unless the facilitator made the change.
pub fn others_keep_their_villages(was: Game, now: Game, user_id: Str) -> Bool {
  user_id == was.facilitator or every village, player in was.players {
    player is none or player == user_id or now.players.get(village) == some(player)
  }
}

// Whether the map, the prices and the players are as they were when the bargaining opened.
pub fn map_prices_and_players_are_fixed(was: Game, now: Game) -> Bool {
  bargain = was.bargain else return true
  now.valley == was.valley and now.players == was.players and now.bargain?.prices == bargain.prices
}

// Whether bargaining that has just opened has two or more villages, a player for each, and the
// map's own prices.
pub fn opens_properly(was: Game?, now: Game?) -> Bool {
  game = now else return true
  bargain = game.bargain else return true
  if was is some(earlier) and earlier.bargain is not none { return true }
  game.players.size >= 2
    and game.players.all(player => player is not none)
    and bargain.prices == Survey(game.valley).prices()
}

// Whether every proposal still has its terms, and each one that had closed is just as it was.
pub fn proposals_stand(earlier: [Proposal], later: [Proposal]) -> Bool {
  every number, was in earlier {
    later.get(number) is some(now)
      and now.terms == was.terms
      and now.proposer == was.proposer
      and (was.status is :open or now == was)
  }
}

// Whether a proposal has only lapsed because the game was ended, or one of its villages is in a
// deal.
pub fn lapses_have_a_cause(was: Game?, now: Game?) -> Bool {
  (earlier, later) = (proposals_in(was), proposals_in(now))
  was_ended(now) or every number, proposal in later {
    proposal.status is not :lapsed
      or earlier.get(number)?.status == :lapsed
      or later.any(
        deal => deal.status is :binds and deal.terms.group.overlaps(proposal.terms.group)
      )
  }
}

fn was_ended(game: Game?) -> Bool { game?.bargain?.was_ended == true }

// Whether a game that was ended still is, with no proposal open, and nothing new has been proposed
// after the end or by a village that has a deal. With `proposals_stand`, that fixes its results.
pub fn the_end_is_final(was: Game?, now: Game?) -> Bool {
  if now is none { return true }
  (earlier, later) = (proposals_in(was), proposals_in(now))
  if was_ended(was) { return was_ended(now) and later.size == earlier.size }
  if was_ended(now) and later.any(proposal => proposal.status is :open) { return false }
  every number, proposal in later {
    number < earlier.size or not has_deal(earlier, proposal.proposer)
  }
}

// Whether a game that has been deleted hadn't opened, or was over.
pub fn outlasts_its_bargaining(was: Game?, now: Game?) -> Bool {
  (some(game), none) = (was, now) else return true
  bargain = game.bargain else return true
  bargain.was_ended
    or every village in 0..game.players.size { has_deal(bargain.proposals, village) }
}

fn has_deal(proposals: [Proposal], village: VillageNumber) -> Bool {
  proposals.any(deal => deal.status is :binds and deal.terms.group.has(village))
}

// Whether whatever a village has newly proposed, accepted or declined was its own player's doing,
// in a proposal that names it.
pub fn players_speak_for_themselves(earlier: [Proposal], now: Game, user_id: Str) -> Bool {
  every number, proposal in proposals_in(now) {
    every village in 0..max_villages {
      not has_spoken(village, earlier.get(number), proposal)
        or (now.players.get(village) == some(some(user_id)) and proposal.terms.group.has(village))
    }
  }
}

fn has_spoken(village: VillageNumber, earlier: Proposal?, now: Proposal) -> Bool {
  declined = now.status == :declined(village)
  was = earlier else return now.proposer == village or now.accepted.has(village) or declined
  now.accepted.has(village) != was.accepted.has(village) or (declined and was.status != now.status)
}

pub fn is_in_game(game: Game?, user_id: Str) -> Bool {
  found = game else return false
  found.facilitator == user_id or found.players.any(player => player == user_id)
}

pub fn proposals_in(game: Game?) -> List<Proposal> {
  found = game else return []
  found.bargain?.proposals else []
}

// ## Classes

// Whether all that has changed is the invitation or the ending of a class that hadn't ended.
pub fn class_stands(was: Class, now: Class) -> Bool {
  if was.has_ended { return now == was }
  now == Class { ..was, invitation: now.invitation, has_ended: now.has_ended }
}

// Whether this is a new class's table with that number, on the class's own map.
pub fn is_set_for(game: Game?, class_id: Str, class: Class, number: Int) -> Bool {
  found = game else return false
  found.table == PlaceInClass { class_id, number }
    and found.facilitator == class.facilitator
    and found.valley == class.valley
}

// Whether a game is still the same table of the same class, or still in none.
pub fn table_keeps_its_place(was: Game, now: Game) -> Bool {
  now.table?.class_id == was.table?.class_id and now.table?.number == was.table?.number
}

pub fn class_has_ended(game: Game?) -> Bool { game?.table?.class_has_ended == true }

// Whether a table whose class has ended isn't bargaining, and has the map and the players that it
// had then.
pub fn table_rests_after_its_class(was: Game, now: Game) -> Bool {
  if not class_has_ended(now) { return not class_has_ended(was) }
  now.valley == was.valley
    and now.players == was.players
    and if was.bargain is none {
      now.bargain is none
    } else {
      was_ended(now) or class_has_ended(was)
    }
}

pub fn is_seated(game: Game?, user_id: Str) -> Bool {
  found = game else return false
  any _, player in found.players { player == user_id }
}

// Whether a table's map has lost nothing but villages that had no player, and still has two.
pub fn table_keeps_its_map(was: Game, now: Game) -> Bool {
  if was.table is none or now.valley == was.valley { return true }
  now.valley.ground == was.valley.ground
    and now.valley.spring == was.valley.spring
    and now.valley.villages.size >= 2
    and now.valley.villages.all(village => was.valley.villages.has(village))
    and every number, village in was.valley.villages {
      was.players[number] is none or now.valley.villages.has(village)
    }
}
