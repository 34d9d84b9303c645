// Who may change a game's map and its seats, and until when. The numbers are those in NOTES.md.
import server/private_rows { Private }
import server/saved_state { Tx }
import ../../share/grid { Square }
import ../../share/survey { Survey }
import ../game { Game }
import ../state { State }
import ./changes { all_edits, all_games, inside }

pub fn keep(before: State, after: State, user_id: Str, edit tx: Tx) {
  // Rule 10.
  kept_hosting = tx.keeps_rule(
    "only its facilitator can host or delete a game",
    after.games.all_changes(
      before.games,
      (_, was, now) => facilitator_hosts_and_deletes(was, now, user_id),
    ),
  )
  proved require kept_hosting

  // Rule 10.
  kept_running = tx.keeps_rule(
    "only the facilitator changes the map, or opens or ends a game",
    all_edits(before, after, (was, now) => facilitator_edits_opens_and_ends(was, now, user_id)),
  )
  proved require kept_running

  // Rule 9.
  kept_choices = tx.keeps_rule(
    "nobody is given a village that they didn't choose",
    all_games(before, after, (was, now) => players_chose_their_villages(was, now, user_id)),
  )
  proved require kept_choices

  // Rule 10.
  kept_others_seats = tx.keeps_rule(
    "only the facilitator can take away someone else's village",
    all_edits(before, after, (was, now) => others_keep_their_villages(was, now, user_id)),
  )
  proved require kept_others_seats

  // Rule 11.
  kept_fixed_map = tx.keeps_rule(
    "the map, prices and players are fixed once bargaining opens",
    all_edits(before, after, (was, now) => map_prices_and_players_are_fixed(was, now)),
  )
  proved require kept_fixed_map

  // Rule 11, and the prices that rule 1 goes by.
  kept_opening = tx.keeps_rule(
    "bargaining opens with every village played, at the true prices",
    all_games(before, after, (was, now) => opens_full_at_true_prices(was, now)),
  )
  proved require kept_opening
}

// Whether a game that has just been hosted or deleted is this user's.
fn facilitator_hosts_and_deletes(was: Private<Game>?, now: Private<Game>?, user_id: Str) -> Bool {
  (was is not none and now is not none) or inside(was else now)?.facilitator == user_id
}

// Whether only the facilitator has changed the map, or opened or ended the bargaining.
fn facilitator_edits_opens_and_ends(was: Game, now: Game, user_id: Str) -> Bool {
  now.facilitator == was.facilitator
    and now.hosted_at == was.hosted_at
    and (user_id == was.facilitator
      or (now.title == was.title
        and now.invitation == was.invitation
        and now.valley == was.valley
        and now.bargain?.was_ended == was.bargain?.was_ended))
}

// Whether each player's village is on the square where they had it, unless they've just chosen it.
// A change to the map is never a choice, so it can't move a facilitator who plays either.
// This is pub for a step of its proof in maps.stet.
pub fn players_chose_their_villages(was: Game?, now: Game?, user_id: Str) -> Bool {
  game = now else return true
  may_choose = was is none or was?.valley == game.valley
  every number, player in game.players {
    player is none
      or (player == user_id and may_choose)
      or played_on(was, player, game.valley.villages[number].square)
  }
}

// Villages are renumbered and renamed, so one is known by its square.
fn played_on(game: Game?, player: Text?, square: Square) -> Bool {
  earlier = game else return false
  any number, chosen in earlier.valley.villages {
    earlier.players[number] == player and chosen.square == square
  }
}

// Whether the other players are where they were, unless the facilitator made the change.
fn others_keep_their_villages(was: Game, now: Game, user_id: Str) -> Bool {
  user_id == was.facilitator or every village, player in was.players {
    player is none or player == user_id or now.players.get(village) == some(player)
  }
}

// Whether the map, the prices and the players are as they were when the bargaining opened.
fn map_prices_and_players_are_fixed(was: Game, now: Game) -> Bool {
  bargain = was.bargain else return true
  now.valley == was.valley and now.players == was.players and now.bargain?.prices == bargain.prices
}

// Whether bargaining that has just opened has two or more villages, a player for each, and the
// map's own prices.
fn opens_full_at_true_prices(was: Game?, now: Game?) -> Bool {
  game = now else return true
  bargain = game.bargain else return true
  if was is some(earlier) and earlier.bargain is not none { return true }
  game.players.size >= 2
    and game.players.all(player => player is not none)
    and bargain.prices == Survey(game.valley).prices()
}
