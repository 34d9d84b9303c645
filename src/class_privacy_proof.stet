// Proves who sees what of a class, in the way that privacy_proof.stet does for a game. Each table
// is a game, so those proofs cover its own page and its talk. Nothing calls this code.
import calls { Seen }
import server/backend { User }
import server/private_rows { Private }
import ./access { Table }
import ./class { Class }
import ./class_seats
import ./classes { TableSummary }
import ./comparison
import ./game { Game, Stage }
import ./invitations
import ./privacy_proof { Secret, is_outside, outcome }
import ./state { State, game_in }

// ## Nobody without a seat or the invitation can tell that a class exists

// Returns a store that has the class, and one that's otherwise the same.
fn with_and_without(db: State, id: Str, class: Class) -> (State, State) {
  var one = copy db, other = copy db
  one.save_class(id, class)
  other.classes.remove(id)
  (one, other)
}

pub fn only_its_facilitator_finds_it(
  db: State,
  user: User,
  id: Text,
  class: Class,
) -> ProofOnly<Bool> fails nothing {
  claim result

  if class.facilitator == user.id { return proof_only(true) }
  (one, other) = with_and_without(db, id, class)
  (first, second) =
    (outcome(() => classes.one(user, one, id)), outcome(() => classes.one(user, other, id)))
  proof_only(first is :refused(_) and identical(first, second))
}

pub fn it_is_listed_for_nobody_else(
  db: State,
  user: User,
  id: Text,
  class: Class,
) -> ProofOnly<Bool> fails nothing {
  claim result

  if class.facilitator == user.id { return proof_only(true) }
  (one, other) = with_and_without(db, id, class)
  (ids, other_ids) = (access.class_ids(one, user), access.class_ids(other, user))
  proof same_members_sorted(ids, other_ids, (a, b) => a < b)
  (first, second) =
    (outcome(() => classes.mine(user, one)), outcome(() => classes.mine(user, other)))
  proof_only(identical(first, second))
}

pub fn its_comparison_takes_a_seat(db: State, user: User, id: Text, class: Class) -> ProofOnly<Bool>
    fails nothing {
  claim result

  (one, other) = with_and_without(db, id, class)
  if class.facilitator == user.id { return proof_only(true) }
  spec has_no_seat = every game_id in class.tables {
    game_in(db.games, game_id) is some(game) and is_outside(user, game)
  }

  first = outcome(() => comparison.of_class(user, one, id))
  second = outcome(() => comparison.of_class(user, other, id))
  proof_only(not has_no_seat or (first is :refused(_) and identical(first, second)))
}

// Its own invitation is no use either, once it has ended.
pub fn no_other_code_finds_the_class(
  db: State,
  id: Text,
  class: Class,
  code: Text,
) -> ProofOnly<Bool> fails nothing {
  claim result

  if class.invitation == invitations.tidy(code) and not class.has_ended { return proof_only(true) }
  (one, other) = with_and_without(db, id, class)
  first = outcome(() => access.invited_to_class(one, code))
  second = outcome(() => access.invited_to_class(other, code))
  proof_only(identical(first, second))
}

// Each mutation that names a class, apart from `replace_invitation`, which saves in a later step.
pub type ClassChange = open_full(Seen<List<TableSummary>>) | end | delete(Seen<List<Stage>>)

fn make(edit db: State, user: User, id: Text, change: ClassChange) {
  match change {
    :open_full(seen) => classes.open_full(user, edit db, id, seen)
    :end => classes.end(user, edit db, id)
    :delete(seen) => classes.delete(user, edit db, id, seen)
  }
}

pub fn a_change_to_it_is_refused_as_if_it_were_missing(
  db: State,
  user: User,
  id: Text,
  class: Class,
  change: ClassChange,
) -> ProofOnly<Bool> fails nothing {
  claim result

  if class.facilitator == user.id { return proof_only(true) }
  var (one, other) = with_and_without(db, id, class)

  // allow(lost-edit): only the refusal is compared.
  first = outcome(() => make(edit one, user, id, change))

  // allow(lost-edit): only the refusal is compared.
  second = outcome(() => make(edit other, user, id, change))
  proof_only(first is :refused(_) and identical(first, second))
}

// ## A player learns nothing of another table

// Returns two stores in which a table that the user is outside has bargained and talked in any two
// ways.
fn two_histories(db: State, user: User, secret: Secret, twin: Game) -> (State, State)? {
  if not is_outside(user, secret.game) or not is_outside(user, twin) { return none }
  if secret.game.bargain is none or twin.bargain is none { return none }
  var one = copy db, other = copy db
  one.save_game(secret.id, secret.game)
  one.talk.put((secret.id, secret.number), Private(secret.id, secret.remark))
  other.save_game(secret.id, twin)
  (one, other)
}

pub fn the_invitation_hides_an_opened_table(
  db: State,
  user: User,
  secret: Secret,
  twin: Game,
  code: Text,
  pick: (Int, Text)?,
) -> ProofOnly<Bool> fails nothing {
  claim result

  (one, other) = two_histories(db, user, secret, twin) else return proof_only(true)
  found = outcome(() => access.invited_to_class(one, code))
  found_too = outcome(() => access.invited_to_class(other, code))
  prove identical(found, found_too)
  if found is :replied((id, class)) {
    prove every game_id: Text {
      identical(access.saved_if_waiting(one, game_id), access.saved_if_waiting(other, game_id))
    }

    prove identical(
      class.tables.map(it => access.saved_if_waiting(one, it)),
      class.tables.map(it => access.saved_if_waiting(other, it)),
    )
    (own, own_too) =
      (access.own_table(one, user, id, class), access.own_table(other, user, id, class))
    prove identical(own, own_too)
    (waiting, waiting_too) =
      (access.waiting_tables(one, id, class), access.waiting_tables(other, id, class))
    prove identical(waiting, waiting_too)
  }

  first = outcome(() => class_seats.invitation(user, one, code))
  second = outcome(() => class_seats.invitation(user, other, code))
  prove identical(first, second)
  (joined, joined_too) =
    (outcome(() => join_in(one, user, code, pick)), outcome(() => join_in(other, user, code, pick)))
  proof_only(identical(first, second) and identical(joined, joined_too))
}

// Takes the table and the village that are picked, or else a seat anywhere.
fn join_in(db: State, user: User, code: Text, pick: (Int, Text)?) -> Text {
  var edited = copy db

  // allow(lost-edit): only the reply is compared.
  match pick {
    some((number, village)) => class_seats.join(user, edit edited, code, number, village)
    none => class_seats.join_anywhere(user, edit edited, code)
  }
}

pub fn no_player_gets_the_comparison_early(
  db: State,
  user: User,
  secret: Secret,
  twin: Game,
  id: Text,
  class: Class,
) -> ProofOnly<Bool> fails nothing {
  claim result

  if class.has_ended or class.facilitator == user.id { return proof_only(true) }
  (one, other) = two_histories(with_and_without(db, id, class).0, user, secret, twin)
    else return proof_only(true)
  (own, own_too) =
    (access.own_table(one, user, id, class), access.own_table(other, user, id, class))
  prove identical(own, own_too)
  first = outcome(() => comparison.of_class(user, one, id))
  second = outcome(() => comparison.of_class(user, other, id))
  proof_only(first is :refused(_) and identical(first, second))
}

pub fn the_comparison_tells_only_a_tables_row(
  db: State,
  user: User,
  secret: Secret,
  twin: Game,
  id: Text,
  class: Class,
) -> ProofOnly<Bool> fails nothing {
  claim result

  (one, other) = two_histories(with_and_without(db, id, class).0, user, secret, twin)
    else return proof_only(true)
  (some(table), some(twin_table)) =
    (as_table(secret.id, secret.game), as_table(secret.id, twin)) else return proof_only(true)
  if comparison.result_of(class.valley, table) != comparison.result_of(class.valley, twin_table) {
    return proof_only(true)
  }

  (own, own_too) =
    (access.own_table(one, user, id, class), access.own_table(other, user, id, class))
  prove identical(own, own_too)
  prove identical(access.saved_class(one, id), some(class))
  prove identical(access.saved_class(other, id), some(class))
  found = outcome(() => access.compared(one, user, id))
  found_too = outcome(() => access.compared(other, user, id))
  if found is :replied((got, tables)) and found_too is :replied((got_too, tables_too)) {
    prove identical(got, class) and identical(got_too, class)
    prove tables.size == class.tables.size and tables_too.size == class.tables.size
    prove identical(access.saved_table(one, secret.id), some(table))
    prove identical(access.saved_table(other, secret.id), some(twin_table))
    prove every game_id: Text {
      game_id == secret.id
        or identical(access.saved_table(one, game_id), access.saved_table(other, game_id))
    }

    prove every i, it in tables {
      if class.tables[i] == secret.id {
        identical(it, table) and identical(tables_too[i], twin_table)
      } else {
        identical(it, tables_too[i])
      }
    }

    rows = tables.map(it => comparison.result_of(class.valley, it))
    rows_too = tables_too.map(it => comparison.result_of(class.valley, it))
    prove every i, row in rows { identical(row, rows_too[i]) }
    prove identical(rows, rows_too)
  }

  first = outcome(() => comparison.of_class(user, one, id))
  second = outcome(() => comparison.of_class(user, other, id))
  proof_only(identical(first, second))
}

fn as_table(id: Str, game: Game) -> Table? { Table { id, number: (try game.table).number, game } }
