// How a game's table talk may change. All four of these keep rule 17 in NOTES.md.
import server/private_rows { Private }
import server/saved_state { Tx }
import ../game { Game }
import ../state { Remark, State }
import ./changes { inside }

// A remark is none before it's added, and after it's removed.
type Row = Private<Remark>?

pub fn keep(before: State, after: State, user_id: Str, edit tx: Tx) {
  kept_authors = tx.keeps_rule(
    "nobody's words are put in another's mouth",
    after.talk.all_changes(before.talk, (_, _, now) => is_in_own_name(now, user_id)),
  )
  proved require kept_authors

  kept_speakers = tx.keeps_rule(
    "only a game's own people add to its talk",
    after.talk.all_changes(
      before.talk,
      (key, _, now) => is_from_its_game(after, key.0, now, user_id),
    ),
  )
  proved require kept_speakers

  kept_remarks = tx.keeps_rule(
    "a remark stands in its place until its game goes",
    after.talk.all_changes(
      before.talk,
      (key, was, now) => stands_in_its_place(after, key, was, now),
    ),
  )
  proved require kept_remarks

  kept_deleting = tx.keeps_rule(
    "a game's talk is deleted with it",
    after.games.all_changes(before.games, (id, _, now) => takes_its_talk(after, id, now)),
  )
  proved require kept_deleting
}

fn is_in_own_name(now: Row, user_id: Str) -> Bool { now is none or inside(now)?.author == user_id }

// Whether the user who has just saved a remark is the game's facilitator or one of its players.
fn is_from_its_game(after: State, id: Str, now: Row, user_id: Str) -> Bool {
  if now is none { return true }
  game = inside(after.games.get(id)) else return false
  game.facilitator == user_id or game.players.any(player => player == user_id)
}

// Whether a new remark follows the last, and any other change is the removal of one whose game has
// gone. Remarks are numbered without gaps, so that none can be slipped in between two others.
fn stands_in_its_place(after: State, key: (Text, Int), was: Row, now: Row) -> Bool {
  (id, number) = key
  if was is none { return number == 1 or after.talk.has((id, number - 1)) }
  now is none and not after.games.has(id)
}

// Whether a game that has been deleted has left no talk behind.
fn takes_its_talk(after: State, id: Str, now: Private<Game>?) -> Bool {
  now is not none or after.talk.count_under(id) == 0
}
