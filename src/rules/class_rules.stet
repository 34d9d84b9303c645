// How a class and its tables may change. A table is a game, so the other rules hold for it too. The
// numbers are those in NOTES.md.
import server/saved_state { Tx }
import ../class { Class }
import ../game { Game, PlaceInClass }
import ../state { State }
import ./bargain_rules { was_ended }
import ./changes { all_edits, inside }

pub fn keep(before: State, after: State, user_id: Str, edit tx: Tx) {
  // Rule 20.
  kept_table_maps = tx.keeps_rule(
    "a table's map only loses villages that have no player, down to two",
    all_edits(before, after, (was, now) => table_keeps_its_map(was, now)),
  )
  proved require kept_table_maps

  // Rules 18 and 21.
  kept_hosting = tx.keeps_rule(
    "only its facilitator can host, change or delete a class",
    after.classes.all_changes(
      before.classes,
      (_, was, now) => is_hosted_by(inside(was else now), user_id),
    ),
  )
  proved require kept_hosting

  // Rules 20 and 21.
  kept_class = tx.keeps_rule(
    "a class keeps its map and its tables, and never reopens",
    after.classes.all_changes(
      before.classes,
      (_, was, now) => keeps_its_map_and_tables(inside(was), inside(now)),
    ),
  )
  proved require kept_class

  // Rule 18.
  kept_table_places = tx.keeps_rule(
    "a table comes and goes only with its class",
    after.games.all_changes(
      before.games,
      (id, was, now) => stays_with_its_class(before, after, id, inside(was), inside(now)),
    ),
  )
  proved require kept_table_places

  // Rules 18 and 21.
  kept_all_tables = tx.keeps_rule(
    "a class is hosted, ended and deleted with all its tables",
    after.classes.all_changes(
      before.classes,
      (id, was, now) => brings_its_tables(after, id, inside(was), inside(now)),
    ),
  )
  proved require kept_all_tables

  // Rule 21.
  kept_ending = tx.keeps_rule(
    "a table stops when its class ends, and for good",
    all_edits(
      before,
      after,
      (was, now) => table_rests_after_its_class(was, now) and ends_with_its_class(after, was, now),
    ),
  )
  proved require kept_ending

  // Rule 19. By rule 9, the only person who can be new to a table is the caller.
  kept_one_seat = tx.keeps_rule(
    "nobody has two seats in a class",
    after.games.all_changes(
      before.games,
      (id, was, now) => sits_nowhere_else(after, id, inside(was), inside(now), user_id),
    ),
  )
  proved require kept_one_seat
}

// Whether a table's map has lost nothing but villages that had no player, and still has two.
fn table_keeps_its_map(was: Game, now: Game) -> Bool {
  if was.table is none or now.valley == was.valley { return true }
  now.valley.ground == was.valley.ground
    and now.valley.spring == was.valley.spring
    and now.valley.villages.size >= 2
    and now.valley.villages.all(village => was.valley.villages.has(village))
    and every number, village in was.valley.villages {
      was.players[number] is none or now.valley.villages.has(village)
    }
}

fn is_hosted_by(class: Class?, user_id: Str) -> Bool { class?.facilitator == user_id }

// Whether all that has changed is the invitation or the ending of a class that hadn't ended.
fn keeps_its_map_and_tables(was: Class?, now: Class?) -> Bool {
  (some(earlier), some(class)) = (was, now) else return true
  if earlier.has_ended { return class == earlier }
  class == Class { ..earlier, invitation: class.invitation, has_ended: class.has_ended }
}

// Whether a new table is one that a new class lists, and a deleted one's class has gone too.
fn stays_with_its_class(before: State, after: State, id: Str, was: Game?, now: Game?) -> Bool {
  match (was, now) {
    (some(earlier), some(game)) => table_keeps_its_place(earlier, game)
    (none, some(game)) => game.table is none
      or (class_of(before, game) is none and class_of(after, game)?.tables.has(id) == true)
    (some(game), none) => class_of(after, game) is none
    (none, none) => true
  }
}

// Whether a game is still the same table of the same class, or still in none.
fn table_keeps_its_place(was: Game, now: Game) -> Bool {
  now.table?.class_id == was.table?.class_id and now.table?.number == was.table?.number
}

fn class_of(db: State, game: Game) -> Class? { inside(db.classes.get((try game.table).class_id)) }

// Whether each table of a class that was just hosted, ended or deleted has been too.
fn brings_its_tables(after: State, id: Str, was: Class?, now: Class?) -> Bool {
  match (was, now) {
    (none, some(class)) => every i, game_id in class.tables {
      is_set_for(inside(after.games.get(game_id)), id, class, i + 1)
    }
    (some(earlier), some(class)) => class.has_ended == earlier.has_ended
      or every _, game_id in class.tables { class_has_ended(inside(after.games.get(game_id))) }
    (some(class), none) => class.tables.all(game_id => not after.games.has(game_id))
    (none, none) => true
  }
}

// Whether this is a new class's table with that number, on the class's own map.
fn is_set_for(game: Game?, class_id: Str, class: Class, number: Int) -> Bool {
  found = game else return false
  found.table == PlaceInClass { class_id, number }
    and found.facilitator == class.facilitator
    and found.valley == class.valley
}

fn class_has_ended(game: Game?) -> Bool { game?.table?.class_has_ended == true }

// Whether a table whose class has ended isn't bargaining, and has the map and the players that it
// had then.
fn table_rests_after_its_class(was: Game, now: Game) -> Bool {
  if not class_has_ended(now) { return not class_has_ended(was) }
  now.valley == was.valley
    and now.players == was.players
    and if was.bargain is none {
      now.bargain is none
    } else {
      was_ended(now) or class_has_ended(was)
    }
}

// Whether a table that has just been marked as ended is in a class that really has.
fn ends_with_its_class(after: State, was: Game, now: Game) -> Bool {
  class_has_ended(was) == class_has_ended(now) or class_of(after, now)?.has_ended == true
}

// Whether this player, if they're new to a table, has no seat at another of its class.
fn sits_nowhere_else(after: State, id: Str, was: Game?, now: Game?, user_id: Str) -> Bool {
  // With this, the proof for a game outside a class needn't look at the loop.
  claim if now?.table is none { result }

  game = now else return true
  class = class_of(after, game) else return true
  if is_seated(was, user_id) or not is_seated(game, user_id) { return true }
  every _, other in class.tables {
    other == id or not is_seated(inside(after.games.get(other)), user_id)
  }
}

fn is_seated(game: Game?, user_id: Str) -> Bool {
  found = game else return false
  any _, player in found.players { player == user_id }
}
