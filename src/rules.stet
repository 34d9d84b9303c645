// How a game may change. `State.rules` applies these to every change, and each is given the game
// as it `was` and as it is `now`. They don't call the game's own methods, so that a slip in one of
// those can't be in its rule too.
import ./game { Game }

// Whether only the facilitator has changed what's theirs to change.
pub fn facilitator_is_in_charge(was: Game, now: Game, user_id: Str) -> Bool {
  now.facilitator == was.facilitator
    and (user_id == was.facilitator
      or (now.title == was.title and now.invitation == was.invitation and now.valley == was.valley))
}

// Whether everyone who is newly in the game put themselves there.
pub fn players_chose_to_play(earlier: [Text?], players: [Text?], user_id: Str) -> Bool {
  players.all(player => player is none or player == user_id or earlier.has(player))
}

// Whether the other players are where they were, unless the facilitator made the change.
pub fn others_keep_their_villages(was: Game, now: Game, user_id: Str) -> Bool {
  user_id == was.facilitator or every village, player in was.players {
    player is none or player == user_id or now.players.get(village) == some(player)
  }
}
