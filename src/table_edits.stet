// The edits that change several of a class's tables at once. The proof of `State.rules` can't
// follow their loops, so each claims what it does to every game.
import server/backend { User }
import server/private_rows { Private }
import ./access { Table }
import ./class { Class }
import ./state { Games, State, game_in }

// Seats the user at `table`, and frees their seat at the one where they sat `earlier`.
pub fn sit(
  edit games: Games,
  user: User,
  class: Class,
  table: Table,
  village_name: Str,
  earlier: Table?,
) {
  proved require table.is_in(games) and (earlier is none or earlier?.is_in(games) == true)
  proved require every id in class.tables { earlier?.id == id or is_away(games, id, user) }
  claim if succeeds {
    every id: Text {
      identical(games.row(id), (old games).row(id))
        or (game_in(old games, id) is some(was)
          and game_in(games, id) is some(now)
          and was.is_reseated_as(now, user.id)
          and (id == table.id or is_away(games, id, user)))
    }
  }

  claim if succeeds {
    every id in class.tables { id == table.id or is_away(games, id, user) }
  }

  claim if succeeds {
    game_in(games, table.id) is some(now)
      and table.game.is_reseated_as(now, user.id)
      and any i, it in now.valley.villages { it.name == village_name and now.players[i] == user.id }
  }

  var game = copy table.game
  game.seat(user.id, village_name, none)
  games.put(table.id, Private(table.id, game))
  if earlier is some(own) and own.id != table.id {
    var left = copy own.game
    left.unseat(access.own_village(left, user))
    games.put(own.id, Private(own.id, left))
  }
}

spec fn is_away(games: Games, id: Str, user: User) -> Bool {
  game_in(games, id) is some(game) and every player in game.players { player != user.id }
}

pub fn open(edit games: Games, user: User, tables: [Table]) {
  proved require are_hosted(games, user, tables)
  claim every id: Text {
    identical(games.row(id), (old games).row(id))
      or (has_opened(old games, games, user, id) and any it in tables { it.id == id })
  }

  claim if succeeds {
    every it in tables { has_opened(old games, games, user, it.id) }
  }

  for done, table in tables {
    invariant every id: Text {
      identical(games.row(id), (old games).row(id))
        or (has_opened(old games, games, user, id) and any it in tables { it.id == id })
    }

    invariant every it in tables[..done] { has_opened(old games, games, user, it.id) }

    var game = copy table.game
    game.open_bargaining()
    games.put(table.id, Private(table.id, game))
  }
}

spec fn are_hosted(games: Games, user: User, tables: [Table]) -> Bool {
  every it in tables { it.is_in(games) and it.game.facilitator == user.id }
}

spec fn has_opened(before: Games, after: Games, user: User, id: Str) -> Bool {
  game_in(before, id) is some(was)
    and game_in(after, id) is some(now)
    and was.facilitator == user.id
    and was.has_opened_as(now)
}

pub fn end(edit games: Games, user: User, class_id: Str, tables: [Table]) {
  proved require are_hosted(games, user, tables)
    and tables.all(it => it.game.table?.class_id == class_id)
  claim every id: Text {
    identical(games.row(id), (old games).row(id)) or has_ended(old games, games, user, class_id, id)
  }

  claim every it in tables { has_ended(old games, games, user, class_id, it.id) }

  for done, table in tables {
    invariant every id: Text {
      identical(games.row(id), (old games).row(id))
        or has_ended(old games, games, user, class_id, id)
    }

    invariant every it in tables[..done] { has_ended(old games, games, user, class_id, it.id) }

    games.put(table.id, Private(table.id, table.game.after_class()))
  }
}

spec fn has_ended(before: Games, after: Games, user: User, class_id: Str, id: Str) -> Bool {
  game_in(before, id) is some(was)
    and was.facilitator == user.id
    and was.table?.class_id == class_id
    and game_in(after, id) is some(now)
    and was.has_ended_as(now)
}

// Their talk goes too.
pub fn remove(edit db: State, tables: [Table]) {
  claim has_removed(old db, db, tables)

  for done, table in tables {
    invariant has_removed(old db, db, tables[..done])

    db.remove_game(table.id)
  }
}

spec fn has_removed(before: State, after: State, tables: [Table]) -> Bool {
  identical(after.names, before.names)
    and identical(after.classes, before.classes)
    and every id: Text {
      after.games.row(id) == if tables.any(it => it.id == id) { none } else { before.games.row(id) }
    }
    and every key: (Text, Int) {
      after.talk.row(key)
        == if tables.any(it => it.id == key.0) { none } else { before.talk.row(key) }
    }
}
