// What the server saves, and the rules that it follows. Rows are held in memory, and each change is
// synced to a log on disk before the reply is sent.
import server/members
import server/private_rows { Private }
import server/saved_state
import server/store
import ./class { Class }
import ./game { Game }
import ./roles { Role }
import ./rules { proposals_in }

// A form shows the message that follows each `where`.
pub type UserName = Text
  where not it.is_blank() and it.char_count() <= 100, "Enter a name of up to 100 characters."

pub type RemarkText = Text
  where not it.is_blank() and it.char_count() <= 300, "Enter a message of up to 300 characters."

// What builds a reply is given just the names, so that it can't look at any other game.
pub type Names = store.Table<Text, UserName>

// `author` is a user id.
pub data Remark { author: Text, text: RemarkText, said_at: Moment }

pub data GameIndexes { member: store.Index<Text>, invitation: store.Index<Text> }

pub GameIndexes is store.Indexes<Text, Private<Game>> {
  fn add_keys(edit self, _id: Text, stored: Private<Game>) {
    claim every code: Text {
      @invitation.has(code)
        == ((old @invitation).has(code) or stored.read_for_index(@member).invitation == code)
    }

    claim every person: Text {
      @member.has(person)
        == ((old @member).has(person) or stored.read_for_index(@member).includes(person))
    }

    game = stored.read_for_index(@member)
    if game.invitation is some(code) { @invitation.add_unique(code) }
    @member.add(game.facilitator)
    for player in game.players {
      if player is some(id) and id != game.facilitator { @member.add(id) }
    }
  }
}

pub type Games = store.Table<Text, Private<Game>, store.InMemory, GameIndexes>

// A game as it's saved, whoever may see it. Only claims and proofs can call this.
pub spec fn game_in(games: Games, id: Str) -> Game? {
  games.row(id)?.read(private_rows.read_as(id))
}

pub data ClassIndexes { facilitator: store.Index<Text>, invitation: store.Index<Text> }

pub ClassIndexes is store.Indexes<Text, Private<Class>> {
  fn add_keys(edit self, _id: Text, stored: Private<Class>) {
    class = stored.read_for_index(@facilitator)
    @facilitator.add(class.facilitator)
    @invitation.add_unique(class.invitation)
  }
}

// A private row's owner is its game's or its class's id, and access.stet says who may look inside.
pub type State {
  // By user id. Show these to others, and not email addresses.
  pub names: store.Table<Text, UserName> = store.Table(),
  // by id
  pub games: store.Table<Text, Private<Game>, store.InMemory, GameIndexes> = store.Table(),
  // By game id and then number.
  pub talk: store.Table<(Text, Int), Private<Remark>> = store.Table(),
  // by id
  pub classes: store.Table<Text, Private<Class>, store.InMemory, ClassIndexes> = store.Table(),
}

pub State is store.Tables

pub fn State.save_game(edit self, id: Str, take game: Game) { @games.put(id, Private(id, game)) }

pub fn State.remove_game(edit self, id: Str) {
  @games.remove(id)
  _ = @talk.remove_range(:under(id))
}

pub fn State.save_class(edit self, id: Str, take class: Class) {
  @classes.put(id, Private(id, class))
}

pub const database = saved_state.Database<State>.new()

// Users sign in with an email address that they've shown is theirs. Their session is in a cookie.
pub const store_options: saved_state.Options = saved_state.Options {
  members: members.Options {
    token_transport: :cookie,
    names: :confirmed_emails,
    // So that an admin who leaves can be removed by another. Any admin can then demote or disable
    // the rest, so say that in your README.
    top_role: Role.admin.rank(),
  },
}

pub State is saved_state.Stored {
  keeps_members = true
  keeps_jobs = true
  staff_role = Role.staff.rank()  // The lowest rank for an export that takes `Staff`.

  // This runs after every change, whichever mutation, job or sign-up made it. If a rule is broken,
  // nothing is saved. state.tests breaks each one on purpose.
  fn rules(before: State, after: State, edit tx: saved_state.Tx) {
    State { names, games, talk, classes } = after

    only_own_name = names.all_changes(before.names, (member_id, _, _) => member_id == tx.user_id)
    tx.guard_rule(
      "only staff can set someone else's name",
      only_own_name or tx.role >= Role.staff.rank(),
    )

    user_id = copy tx.user_id
    is_own = games.all_changes(before.games, (_, was, now) => {
      (was is not none and now is not none) or inside(was else now)?.facilitator == user_id
    })

    kept_is_own = tx.keeps_rule("only its facilitator can host or delete a game", is_own)
    proved require kept_is_own

    is_in_charge =
      all_edits(before, after, (was, now) => rules.facilitator_is_in_charge(was, now, user_id))
    kept_is_in_charge =
      tx.keeps_rule("only the facilitator changes the map, or opens or ends a game", is_in_charge)
    proved require kept_is_in_charge

    is_willing = games.all_changes(before.games, (_, was, now) => {
      rules.players_chose_their_villages(inside(was), inside(now), user_id)
    })

    kept_is_willing = tx.keeps_rule("nobody is given a village that they didn't choose", is_willing)
    proved require kept_is_willing

    is_polite =
      all_edits(before, after, (was, now) => rules.others_keep_their_villages(was, now, user_id))
    kept_is_polite =
      tx.keeps_rule("only the facilitator can take away someone else's village", is_polite)
    proved require kept_is_polite

    is_fixed =
      all_edits(before, after, (was, now) => rules.map_prices_and_players_are_fixed(was, now))
    kept_is_fixed =
      tx.keeps_rule("the map, prices and players are fixed once bargaining opens", is_fixed)
    proved require kept_is_fixed

    is_priced = games.all_changes(
      before.games,
      (_, was, now) => rules.opens_properly(inside(was), inside(now)),
    )
    kept_is_priced =
      tx.keeps_rule("bargaining opens with every village played, at the true prices", is_priced)
    proved require kept_is_priced

    is_lasting = all_edits(
      before,
      after,
      (was, now) => rules.proposals_stand(proposals_in(was), proposals_in(now)),
    )
    kept_is_lasting = tx.keeps_rule("terms never change, and a deal is never undone", is_lasting)
    proved require kept_is_lasting

    has_cause = games.all_changes(before.games, (_, was, now) => {
      rules.lapses_have_a_cause(inside(was), inside(now))
    })

    kept_has_cause =
      tx.keeps_rule("only a deal or the game's end makes a proposal lapse", has_cause)
    proved require kept_has_cause

    is_final = games.all_changes(before.games, (_, was, now) => {
      rules.the_end_is_final(inside(was), inside(now))
    })

    kept_is_final = tx.keeps_rule("a game that's over stays as it ended", is_final)
    proved require kept_is_final

    is_played_out = games.all_changes(before.games, (_, was, now) => {
      rules.outlasts_its_bargaining(inside(was), inside(now))
    })

    kept_is_played_out = tx.keeps_rule("a game isn't deleted in mid-bargain", is_played_out)
    proved require kept_is_played_out

    is_consented = games.all_changes(before.games, (_, was, now) => {
      game = inside(now) else return true
      rules.players_speak_for_themselves(proposals_in(inside(was)), game, user_id)
    })

    kept_is_consented = tx.keeps_rule("only a village's player speaks for it", is_consented)
    proved require kept_is_consented

    is_author =
      talk.all_changes(before.talk, (_, _, now) => now is none or inside(now)?.author == user_id)
    kept_is_author = tx.keeps_rule("nobody's words are put in another's mouth", is_author)
    proved require kept_is_author

    is_at_the_table = talk.all_changes(before.talk, (key, _, now) => {
      now is none or rules.is_in_game(inside(games.get(key.0)), user_id)
    })

    kept_is_at_the_table =
      tx.keeps_rule("only a game's own people add to its talk", is_at_the_table)
    proved require kept_is_at_the_table

    // Remarks are numbered without gaps, so that none can be slipped in between two others.
    is_on_record = talk.all_changes(before.talk, (key, was, now) => {
      (id, number) = key
      if was is none { return number == 1 or talk.has((id, number - 1)) }
      now is none and not games.has(id)
    })

    kept_is_on_record =
      tx.keeps_rule("a remark stands in its place until its game goes", is_on_record)
    proved require kept_is_on_record

    is_tidy =
      games.all_changes(before.games, (id, _, now) => now is not none or talk.count_under(id) == 0)
    kept_is_tidy = tx.keeps_rule("a game's talk is deleted with it", is_tidy)
    proved require kept_is_tidy

    is_same_map = all_edits(before, after, (was, now) => rules.table_keeps_its_map(was, now))
    kept_is_same_map = tx.keeps_rule(
      "a table's map only loses villages that have no player, down to two",
      is_same_map,
    )
    proved require kept_is_same_map

    is_own_class = classes.all_changes(before.classes, (_, was, now) => {
      inside(was else now)?.facilitator == user_id
    })

    kept_is_own_class =
      tx.keeps_rule("only its facilitator can host, change or delete a class", is_own_class)
    proved require kept_is_own_class

    is_same_class = classes.all_changes(before.classes, (_, old_row, new_row) => {
      (some(was), some(now)) = (inside(old_row), inside(new_row)) else return true
      rules.class_stands(was, now)
    })

    kept_is_same_class =
      tx.keeps_rule("a class keeps its map and its tables, and never reopens", is_same_class)
    proved require kept_is_same_class

    is_in_place = games.all_changes(before.games, (id, was, now) => {
      stays_with_its_class(before, after, id, inside(was), inside(now))
    })

    kept_is_in_place = tx.keeps_rule("a table comes and goes only with its class", is_in_place)
    proved require kept_is_in_place

    is_whole = classes.all_changes(before.classes, (id, was, now) => {
      brings_its_tables(after, id, inside(was), inside(now))
    })

    kept_is_whole =
      tx.keeps_rule("a class is hosted, ended and deleted with all its tables", is_whole)
    proved require kept_is_whole

    is_at_rest = all_edits(before, after, (was, now) => {
      rules.table_rests_after_its_class(was, now)
        and (rules.class_has_ended(was) == rules.class_has_ended(now)
          or class_of(after, now)?.has_ended == true)
    })

    kept_is_at_rest = tx.keeps_rule("a table stops when its class ends, and for good", is_at_rest)
    proved require kept_is_at_rest

    // By the rule on choosing, the only person who can be new to a table is the caller.
    is_only_seat = games.all_changes(before.games, (id, was, now) => {
      sits_nowhere_else(after, id, inside(was), inside(now), user_id)
    })

    kept_is_only_seat = tx.keeps_rule("nobody has two seats in a class", is_only_seat)
    proved require kept_is_only_seat

    // Under any other owner, a row would be hidden from its own people.
    is_filed = games.all_changes(before.games, (id, _, now) => now is none or now?.owner == id)
      and talk.all_changes(before.talk, (key, _, now) => now is none or now?.owner == key.0)
      and classes.all_changes(before.classes, (id, _, now) => now is none or now?.owner == id)
    kept_is_filed = tx.keeps_rule("a private row's owner is its game's or its class's id", is_filed)
    proved require kept_is_filed
  }
}

// Tests each game that has changed, apart from those that were added or deleted.
fn all_edits(before: State, after: State, is_allowed: fn(Game, Game) -> Bool) -> Bool {
  after.games.all_changes(before.games, (_, old_row, new_row) => {
    (some(was), some(now)) = (inside(old_row), inside(new_row)) else return true
    is_allowed(was, now)
  })
}

fn class_of(db: State, game: Game) -> Class? { inside(db.classes.get((try game.table).class_id)) }

// Whether a new table is one that a new class lists, and a deleted one's class has gone too.
fn stays_with_its_class(before: State, after: State, id: Str, was: Game?, now: Game?) -> Bool {
  match (was, now) {
    (some(earlier), some(game)) => rules.table_keeps_its_place(earlier, game)
    (none, some(game)) => game.table is none
      or (class_of(before, game) is none and class_of(after, game)?.tables.has(id) == true)
    (some(game), none) => class_of(after, game) is none
    (none, none) => true
  }
}

// Whether each table of a class that was just hosted, ended or deleted has been too.
fn brings_its_tables(after: State, id: Str, was: Class?, now: Class?) -> Bool {
  match (was, now) {
    (none, some(class)) => every i, game_id in class.tables {
      rules.is_set_for(inside(after.games.get(game_id)), id, class, i + 1)
    }
    (some(earlier), some(class)) => class.has_ended == earlier.has_ended
      or every _, game_id in class.tables {
        rules.class_has_ended(inside(after.games.get(game_id)))
      }
    (some(class), none) => class.tables.all(game_id => not after.games.has(game_id))
    (none, none) => true
  }
}

// Whether this player, if they're new to a table, has no seat at another of its class.
fn sits_nowhere_else(after: State, id: Str, was: Game?, now: Game?, user_id: Str) -> Bool {
  claim if now?.table is none { result }

  game = now else return true
  class = class_of(after, game) else return true
  if rules.is_seated(was, user_id) or not rules.is_seated(game, user_id) { return true }
  every _, other in class.tables {
    other == id or not rules.is_seated(inside(after.games.get(other)), user_id)
  }
}

// This is for the rules alone, as the claim in main.stet checks.
fn inside<T: Copy>(row: Private<T>?) -> T? {
  stored = try row
  stored.read(private_rows.read_as(stored.owner))
}
