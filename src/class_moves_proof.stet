// Proves what a class's own calls do, as moves_proof.stet does for a game's. Nothing calls this
// code.
import calls { Seen }
import server/backend { User }
import ./access
import ./class_seats
import ./classes { TableSummary }
import ./state { State, game_in }

// The page was drawn from the store as it was `earlier`, and anything may have happened since. `id`
// is any game's.
pub fn just_the_tables_shown_open_with_the_people_shown(
  earlier: State,
  edit db: State,
  user: User,
  class_id: Text,
  seen: Seen<List<TableSummary>>,
  id: Text,
) -> ProofOnly<Bool> fails nothing {
  claim result

  page = classes.one(user, earlier, class_id) catch _ { return proof_only(true) }
  shown = seen.value.first_where(it => it.id == id)
  if shown is some(table) and not page.tables.has(table) { return proof_only(true) }
  spec was = game_in(db.games, id)
  classes.open_full(user, edit db, class_id, seen) catch _ { return proof_only(true) }
  spec now = game_in(db.games, id)
  spec is_as_shown = if shown is none {
    identical(now, was)
  } else {
    now?.bargain is not none and now?.players == game_in(earlier.games, id)?.players
  }

  proof_only(is_as_shown)
}

pub fn a_guest_gets_the_seat_they_pick(
  edit db: State,
  user: User,
  code: Text,
  number: Int,
  name: Text,
) -> ProofOnly<Bool> fails nothing {
  claim result

  id = class_seats.join(user, edit db, code, number, name) catch _ { return proof_only(true) }
  spec is_seated = game_in(db.games, id) is some(game)
    and game.table?.number == number
    and any i, village in game.valley.villages {
      village.name == name and game.players[i] == user.id
    }

  proof_only(is_seated)
}
