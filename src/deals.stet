// Opening the bargaining, the players' moves, and ending it.
import calls { Seen }
import server/backend { User }
import ../share/terms { Terms }
import ./access
import ./seats { Seat, seats_of }
import ./state { State }

// The players are fixed from here on, so they have to be the ones that the facilitator saw.
export mutation open(user: User, edit db: State, id: Text, seen: Seen<List<Seat>>) {
  var game = access.facilitated(db, user, id)
  seen.check_unchanged(seats_of(db.names, user, game))
  game.open_bargaining()
  db.save_game(id, game)
}

// Returns the proposal's number.
export mutation propose(user: User, edit db: State, id: Text, terms: Terms) -> Int {
  var game = access.game(db, user, id)
  var bargain = game.opened_bargain()
  number = bargain.proposals.size
  bargain.propose(access.own_village(game, user), terms)
  game.bargain = bargain
  db.save_game(id, game)
  number
}

// A proposal's terms never change, so its number says exactly what's being accepted.
export mutation accept(user: User, edit db: State, id: Text, number: Int) {
  var game = access.game(db, user, id)
  var bargain = game.opened_bargain()
  bargain.accept(access.own_village(game, user), number)
  game.bargain = bargain
  db.save_game(id, game)
}

export mutation decline(user: User, edit db: State, id: Text, number: Int) {
  var game = access.game(db, user, id)
  var bargain = game.opened_bargain()
  bargain.decline(access.own_village(game, user), number)
  game.bargain = bargain
  db.save_game(id, game)
}

// Each village that has no deal then builds alone.
export mutation end(user: User, edit db: State, id: Text) {
  var game = access.facilitated(db, user, id)
  var bargain = game.opened_bargain()
  bargain.end()
  game.bargain = bargain
  db.save_game(id, game)
}
