// What the server saves, and the rules that it follows. Rows are held in memory, and each change is
// synced to a log on disk before the reply is sent.
import server/members
import server/private_rows { Private }
import server/saved_state
import server/store
import ./class { Class }
import ./game { Game }
import ./roles { Role }
import ./rules/bargain_rules
import ./rules/class_rules
import ./rules/game_rules
import ./rules/talk_rules

// A form shows the message that follows each `where`.
pub type UserName = Text
  where not it.is_blank() and it.char_count() <= 100, "Enter a name of up to 100 characters."

pub type RemarkText = Text
  where not it.is_blank() and it.char_count() <= 300, "Enter a message of up to 300 characters."

// What builds a reply is given just the names, so that it can't look at any other game.
pub type Names = store.Table<Text, UserName>

// `author` is a user id.
pub data Remark { author: Text, text: RemarkText, said_at: Moment }

pub data GameIndexes { member: store.Index<Text>, invitation: store.Index<Text> }

pub GameIndexes is store.Indexes<Text, Private<Game>> {
  fn add_keys(edit self, _id: Text, stored: Private<Game>) {
    claim every code: Text {
      @invitation.has(code)
        == ((old @invitation).has(code) or stored.read_for_index(@member).invitation == code)
    }

    claim every person: Text {
      @member.has(person)
        == ((old @member).has(person) or stored.read_for_index(@member).includes(person))
    }

    game = stored.read_for_index(@member)
    if game.invitation is some(code) { @invitation.add_unique(code) }
    @member.add(game.facilitator)
    for player in game.players {
      if player is some(id) and id != game.facilitator { @member.add(id) }
    }
  }
}

pub type Games = store.Table<Text, Private<Game>, store.InMemory, GameIndexes>

// A game as it's saved, whoever may see it. Only claims and proofs can call this.
pub spec fn game_in(games: Games, id: Str) -> Game? {
  games.row(id)?.read(private_rows.read_as(id))
}

pub data ClassIndexes { facilitator: store.Index<Text>, invitation: store.Index<Text> }

pub ClassIndexes is store.Indexes<Text, Private<Class>> {
  fn add_keys(edit self, _id: Text, stored: Private<Class>) {
    class = stored.read_for_index(@facilitator)
    @facilitator.add(class.facilitator)
    @invitation.add_unique(class.invitation)
  }
}

// A private row's owner is its game's or its class's id, and access.stet says who may look inside.
pub type State {
  // By user id. Show these to others, and not email addresses.
  pub names: store.Table<Text, UserName> = store.Table(),
  // by id
  pub games: store.Table<Text, Private<Game>, store.InMemory, GameIndexes> = store.Table(),
  // By game id and then number.
  pub talk: store.Table<(Text, Int), Private<Remark>> = store.Table(),
  // by id
  pub classes: store.Table<Text, Private<Class>, store.InMemory, ClassIndexes> = store.Table(),
}

pub State is store.Tables

pub fn State.save_game(edit self, id: Str, take game: Game) { @games.put(id, Private(id, game)) }

pub fn State.remove_game(edit self, id: Str) {
  @games.remove(id)
  _ = @talk.remove_range(:under(id))
}

pub fn State.save_class(edit self, id: Str, take class: Class) {
  @classes.put(id, Private(id, class))
}

pub const database = saved_state.Database<State>.new()

// Users sign in with an email address that they've shown is theirs. Their session is in a cookie.
pub const store_options: saved_state.Options = saved_state.Options {
  members: members.Options {
    token_transport: :cookie,
    names: :confirmed_emails,
    // So that an admin who leaves can be removed by another. Any admin can then demote or disable
    // the rest, so say that in your README.
    top_role: Role.admin.rank(),
  },
}

pub State is saved_state.Stored {
  keeps_members = true
  keeps_jobs = true
  staff_role = Role.staff.rank()  // The lowest rank for an export that takes `Staff`.

  // This runs after every change, whichever mutation, job or sign-up made it. If a rule is broken,
  // nothing is saved. state.tests breaks each one on purpose.
  //
  // A rule is only proved if the result of `keeps_rule` has a name, and the next line requires it.
  // So each is written out in that way, here and in rules/.
  fn rules(before: State, after: State, edit tx: saved_state.Tx) {
    State { names, games, talk, classes } = after

    // Accounts. This one is checked on every change, and isn't proved.
    only_own_name = names.all_changes(before.names, (member_id, _, _) => member_id == tx.user_id)
    tx.guard_rule(
      "only staff can set someone else's name",
      only_own_name or tx.role >= Role.staff.rank(),
    )

    // The numbers are those of the rules in NOTES.md.
    user_id = copy tx.user_id
    game_rules.keep(before, after, user_id, edit tx)     // 9 to 11
    bargain_rules.keep(before, after, user_id, edit tx)  // 4, 6, 7, 15 and 16
    talk_rules.keep(before, after, user_id, edit tx)     // 17
    class_rules.keep(before, after, user_id, edit tx)    // 18 to 21

    // Rule 12. Under any other owner, a row would be hidden from its own people.
    kept_owners = tx.keeps_rule(
      "a private row's owner is its game's or its class's id",
      games.all_changes(before.games, (id, _, now) => now is none or now?.owner == id)
        and talk.all_changes(before.talk, (key, _, now) => now is none or now?.owner == key.0)
        and classes.all_changes(before.classes, (id, _, now) => now is none or now?.owner == id),
    )
    proved require kept_owners
  }
}
