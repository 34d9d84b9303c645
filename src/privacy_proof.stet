// Proves who sees what. Most of these make a call on two stores that differ only in a secret, and
// compare the replies or the refusals. Nothing calls this code. Add each new export here.
import calls { Seen }
import server/backend { Tx, User }
import server/private_rows { Private }
import ../share/grid { Square }
import ../share/terms { Terms }
import ../share/valleys { Terrain, Village, VillageName }
import ./access
import ./deals
import ./game { Game, Stage }
import ./games
import ./invitations
import ./maps
import ./seats { Seat }
import ./state { Names, Remark, RemarkText, State, game_in }
import ./talk

pub type Outcome<T, E> = replied(T) | refused(E)

pub fn outcome<T, E>(call: fn() -> T fails E) -> Outcome<T, E> {
  :replied(call() catch failure { return :refused(failure) })
}

// This doesn't call `Game.includes`, or a slip there would be in the proof too.
pub fn is_outside(user: User, game: Game) -> Bool {
  game.facilitator != user.id and game.players.all(player => player != user.id)
}

// ## Someone outside a game can't tell that it exists

// A game, and any one of its remarks.
pub data Secret { id: Text, game: Game, number: Int, remark: Remark }

// Returns a store that has the secret, and one that's otherwise the same.
fn two_stores(db: State, secret: Secret) -> (State, State) {
  var one = copy db, other = copy db
  one.save_game(secret.id, secret.game)
  one.talk.put((secret.id, secret.number), Private(secret.id, secret.remark))
  other.games.remove(secret.id)
  (one, other)
}

pub fn no_id_finds_it(db: State, user: User, secret: Secret, id: Text) -> ProofOnly<Bool>
    fails nothing {
  claim result

  if not is_outside(user, secret.game) { return proof_only(true) }
  (one, other) = two_stores(db, secret)
  (first, second) =
    (outcome(() => games.one(user, one, id)), outcome(() => games.one(user, other, id)))
  proof_only(identical(first, second))
}

pub fn its_talk_is_hidden(db: State, user: User, secret: Secret, id: Text) -> ProofOnly<Bool>
    fails nothing {
  claim result

  if not is_outside(user, secret.game) { return proof_only(true) }
  (one, other) = two_stores(db, secret)
  (rows, other_rows) = (access.talk_rows(one, id), access.talk_rows(other, id))
  if id != secret.id {
    proof same_members_sorted(rows, other_rows, (a, b) => a.0 < b.0)
  }

  (first, second) =
    (outcome(() => talk.list(user, one, id)), outcome(() => talk.list(user, other, id)))
  proof_only(identical(first, second))
}

pub fn it_is_not_listed(db: State, user: User, secret: Secret) -> ProofOnly<Bool> fails nothing {
  claim result

  if not is_outside(user, secret.game) { return proof_only(true) }
  (one, other) = two_stores(db, secret)
  (ids, other_ids) = (access.game_ids(one, user), access.game_ids(other, user))
  proof same_members_sorted(ids, other_ids, (a, b) => a < b)
  (first, second) = (outcome(() => games.mine(user, one)), outcome(() => games.mine(user, other)))
  proof_only(identical(first, second))
}

pub fn its_map_is_not_offered(db: State, user: User, secret: Secret) -> ProofOnly<Bool>
    fails nothing {
  claim result

  if not is_outside(user, secret.game) { return proof_only(true) }
  (one, other) = two_stores(db, secret)
  (ids, other_ids) = (access.game_ids(one, user), access.game_ids(other, user))
  proof same_members_sorted(ids, other_ids, (a, b) => a < b)
  (first, second) = (outcome(() => games.maps(user, one)), outcome(() => games.maps(user, other)))
  proof_only(identical(first, second))
}

// Its own invitation is no use either, once the bargaining has opened.
pub fn no_other_code_finds_it(db: State, user: User, secret: Secret, code: Text) -> ProofOnly<Bool>
    fails nothing {
  claim result

  if secret.game.invitation == invitations.tidy(code) and secret.game.bargain is none {
    return proof_only(true)
  }

  (one, other) = two_stores(db, secret)
  first = outcome(() => seats.invitation(user, one, code))
  second = outcome(() => seats.invitation(user, other, code))
  proof_only(identical(first, second))
}

// Each mutation that names a game, apart from `host_again` and `replace_invitation`, which save in
// a later step that can't be called from here.
pub type Change =
  | paint(Square, Terrain)
  | move_spring(Square)
  | add_village(Square)
  | move_village(Text, Square)
  | rename_village(Text, VillageName)
  | remove_village(Seen<Seat>)
  | choose(Village)
  | leave
  | remove_player(Seen<Seat>)
  | open(Seen<List<Seat>>)
  | propose(Terms)
  | accept(Int)
  | decline(Int)
  | end
  | say(RemarkText)
  | delete(Seen<Stage>)

fn make(edit db: State, edit tx: Tx, user: User, id: Text, change: Change) {
  match change {
    :paint(square, terrain) => maps.paint(user, edit db, id, square, terrain)
    :move_spring(square) => maps.move_spring(user, edit db, id, square)
    :add_village(square) => maps.add_village(user, edit db, id, square)
    :move_village(village, square) => maps.move_village(user, edit db, id, village, square)
    :rename_village(village, name) => maps.rename_village(user, edit db, id, village, name)
    :remove_village(seen) => maps.remove_village(user, edit db, id, seen)
    :choose(village) => seats.choose(user, edit db, id, village)
    :leave => seats.leave(user, edit db, id)
    :remove_player(seen) => seats.remove_player(user, edit db, id, seen)
    :open(seen) => deals.open(user, edit db, id, seen)
    :propose(terms) => _ = deals.propose(user, edit db, id, terms)
    :accept(number) => deals.accept(user, edit db, id, number)
    :decline(number) => deals.decline(user, edit db, id, number)
    :end => deals.end(user, edit db, id)
    :say(text) => talk.say(user, edit db, edit tx, id, text)
    :delete(seen) => games.delete(user, edit db, id, seen)
  }
}

pub fn a_change_is_refused_as_if_it_were_missing(
  db: State,
  edit tx: Tx,
  user: User,
  secret: Secret,
  change: Change,
) -> ProofOnly<Bool> fails nothing {
  claim result

  if not is_outside(user, secret.game) { return proof_only(true) }
  var (one, other) = two_stores(db, secret)

  // allow(lost-edit): only the refusal is compared.
  first = outcome(() => make(edit one, edit tx, user, secret.id, change))

  // allow(lost-edit): only the refusal is compared.
  second = outcome(() => make(edit other, edit tx, user, secret.id, change))
  proof_only(first is :refused(_) and identical(first, second))
}

// ## An invitation shows only a game's title, its facilitator's name, its map and who plays

// The two games may differ in all else, even in their ids and in which accounts have those names.
pub fn an_invitation_shows_no_more(
  db: State,
  user: User,
  secret: Secret,
  twin: Secret,
  code: Text,
) -> ProofOnly<Bool> fails nothing {
  claim result

  are_alike = look_alike(db.names, secret.game, twin.game)
  if not (are_alike and only_holds(user, secret.game, code) and only_holds(user, twin.game, code)) {
    return proof_only(true)
  }

  (one, other) = (two_stores(db, secret).0, two_stores(db, twin).0)
  prove game_in(one.games, secret.id) == secret.game
  prove game_in(other.games, twin.id) == twin.game
  first = outcome(() => seats.invitation(user, one, code))
  second = outcome(() => seats.invitation(user, other, code))
  proof_only(first is :replied(_) and identical(first, second))
}

fn look_alike(names: Names, one: Game, other: Game) -> Bool {
  (one.title, one.valley) == (other.title, other.valley)
    and names.get(one.facilitator) == names.get(other.facilitator)
    and every village, player in one.players {
      player.map(id => names.get(id)) == other.players[village].map(id => names.get(id))
    }
}

fn only_holds(user: User, game: Game, code: Str) -> Bool {
  is_outside(user, game) and game.invitation == invitations.tidy(code) and game.bargain is none
}

// ## Its own people see all of it

pub fn its_people_see_it(db: State, user: User, secret: Secret) -> ProofOnly<Bool> fails nothing {
  claim result

  if is_outside(user, secret.game) { return proof_only(true) }
  (one, _) = two_stores(db, secret)
  shown = games.one(user, one, secret.id) catch _ { return proof_only(false) }
  proof_only(
    shown.valley == secret.game.valley
      and shown.proposals == (secret.game.bargain?.proposals else [])
  )
}

pub fn its_people_hear_it(db: State, user: User, secret: Secret) -> ProofOnly<Bool> fails nothing {
  claim result

  if is_outside(user, secret.game) { return proof_only(true) }
  (one, _) = two_stores(db, secret)
  said = access.remarks(one, user, secret.id)
  prove said.has((secret.number, secret.remark))
  heard = talk.list(user, one, secret.id) catch _ { return proof_only(false) }
  proof_only(heard.any(it => it.number == secret.number and it.text == secret.remark.text))
}
