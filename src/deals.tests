// The bargaining, by calls to the server. helpers/sample_games.tests has the prices.
import tasks
import server/scenarios { Reply, kill, start }
import ./account { joined, signed_in }
import ./games
import ./helpers/sample_games {
  SampleGame, ashby, cole_hill, open_as, open_game, paying, seated_game,
}
import ./main { play }
import ./maps
import ./seats
import ./hosting

with scenarios

test "only the facilitator opens the bargaining, with the players they saw in every village" {
  play(() => {
    SampleGame { id, code, flo, ann, cy, .. } = seated_game()
    expect ann.send(Server.deals.propose(id, paying([90]))) fails e
      and e.message.contains("hasn't opened")
    expect open_as(ann, id) fails e and e.kind is :forbidden

    seen = Seen.of(flo.send(Server.games.one(id)).seats)
    cy.send(Server.seats.leave(id))
    expect open_as(flo, id) fails e and e.message == "Cole Hill has no player yet."
    _ = joined("mal").send(Server.seats.join(code, cole_hill))
    expect flo.send(Server.deals.open(id, seen)) fails e and e.code == "changed_elsewhere"
    open_as(flo, id)
    expect open_as(flo, id) fails e and e.message.contains("already opened")

    empty = flo.send(Server.hosting.host("Empty", :open_meadow))
    expect open_as(flo, empty) fails e and e.message.contains("at least two villages")
  })
}

test "once bargaining opens, the map and the players can't change, and the invitation is spent" {
  play(() => {
    SampleGame { id, code, flo, ann, .. } = open_game()
    anns_seat = Seen.of(flo.send(Server.games.one(id)).seats[0])
    for call in [
      Server.maps.paint(id, 0, :meadow),
      Server.maps.move_spring(id, 0),
      Server.maps.add_village(id, 0),
      Server.maps.move_village(id, "Ashby", 0),
      Server.maps.rename_village(id, "Ashby", "Mine"),
      Server.maps.remove_village(id, anns_seat),
      Server.seats.remove_player(id, anns_seat),
      Server.seats.choose(id, ashby),
    ] {
      expect flo.send(call) fails e and e.message.contains("are fixed")
    }

    expect ann.send(Server.seats.leave(id)) fails e and e.message.contains("are fixed")
    expect joined("mal").send(Server.seats.invitation(code)) fails e and e.kind is :not_found
  })
}

test "nobody answers for a village that isn't theirs" {
  play(() => {
    game = open_game()
    number = game.propose(game.ann, [55, 65])
    (stranger, admin) = (joined("mal"), signed_in("admin"))
    for call in [Server.deals.accept(game.id, number), Server.deals.decline(game.id, number)] {
      expect game.flo.send(call) fails e and e.message == "Only a village's player can do that."
      expect game.cy.send(call) fails e and e.message == "That proposal doesn't name your village."
      expect stranger.send(call) fails e and e.kind is :not_found
      expect admin.send(call) fails e and e.kind is :not_found
    }

    expect game.propose(game.flo, [90]) fails e and e.kind is :forbidden
    expect game.propose(game.cy, [90]) fails e and e.kind is :forbidden
    expect game.ann.send(Server.deals.end(game.id)) fails e and e.kind is :forbidden
    expect game.statuses() == [:open]
  })
}

test "a facilitator who plays no village can't propose, before the bargaining opens or after" {
  play(() => {
    game = seated_game()
    expect game.propose(game.flo, [90]) fails e and e.message == "The bargaining hasn't opened yet."
    open_as(game.flo, game.id)
    expect game.propose(game.flo, [90]) fails e
      and e.message == "Only a village's player can do that."
    expect game.statuses().is_empty()
  })
}

// The page's own types can't hold these mistakes, so this writes the call by hand.
fn post_shares(game: SampleGame, shares: Str) -> Reply {
  terms = `{"group":{"bits":3},"shares":[` + shares + ",0,0,0,0,0]}"
  game.ann.post("/_calls/deals/propose", `{"id":"` + game.id + `","terms":` + terms + "}")
}

test "shares that aren't whole, are negative or charge an outsider are refused" {
  play(() => {
    game = open_game()
    for shares in ["59.5,60.5,0", "-10,130,0", "50,50,20"] {
      expect post_shares(game, shares).status() == 400
    }

    expect post_shares(game, "50,70,0").status() == 200
  })
}

test "when three pairs all accept at once, exactly one deal binds" {
  play(() => {
    game = open_game()
    _ = game.propose(game.ann, [55, 65])
    _ = game.propose(game.bo, [0, 95, 55])
    _ = game.propose(game.cy, [85, 0, 55])
    partners = [copy game.bo, copy game.cy, copy game.ann]
    simulate(only: [], () => {
      replies = tasks.map_index(3, i => partners[i].post_call(Server.deals.accept(game.id, i)))
      expect replies.count(reply => reply.status() == 200) == 1
      expect replies.count(reply => reply.contains("has lapsed")) == 2
      expect game.statuses().count(status => status is :binds) == 1
    })
  })
}

test "when an acceptance races a withdrawal, whoever is told that it worked is right" {
  play(() => {
    game = open_game()
    _ = game.propose(game.ann, [55, 65])
    simulate(only: [], () => {
      replies = tasks.map_index(2, i => match i {
        0 => game.bo.post_call(Server.deals.accept(game.id, 0))
        else => game.ann.post_call(Server.deals.decline(game.id, 0))
      })

      expect replies.count(reply => reply.status() == 200) == 1
      expect game.statuses()[0] == if replies[0].status() == 200 { :binds } else { :declined(0) }
    })
  })
}

test "when the last acceptance races the game's end, the results match what each was told" {
  play(() => {
    game = open_game()
    _ = game.propose(game.ann, [55, 65])
    simulate(only: [], () => {
      replies = tasks.map_index(2, i => match i {
        0 => game.bo.post_call(Server.deals.accept(game.id, 0))
        else => game.flo.post_call(Server.deals.end(game.id))
      })

      expect replies[1].status() == 200
      if replies[0].status() == 200 {
        expect game.statuses() == [:binds]
      } else {
        expect replies[0].contains("This game has ended.") and game.statuses() == [:lapsed]
      }
    })
  })
}

test "when opening races a player's leaving or the game's deletion, just one of them happens" {
  play(() => {
    game = seated_game()
    seen = Seen.of(game.flo.send(Server.games.one(game.id)).seats)
    is_leaving = each(true, false)
    simulate(only: [], () => {
      replies = tasks.map_index(2, i => match i {
        0 => game.flo.post_call(Server.deals.open(game.id, seen))
        _ if is_leaving => game.cy.post_call(Server.seats.leave(game.id))
        else => game.flo.post_call(Server.games.delete(game.id, Seen.of(:setting_up)))
      })

      expect replies.count(reply => reply.status() == 200) == 1
      expect replies.all(reply => reply.status() < 500)
      stages = game.cy.send(Server.games.mine()).map(listed => listed.stage)
      expect if replies[0].status() == 200 { stages == [:bargaining] } else { stages.is_empty() }
    })
  })
}

test "a proposal is saved once, even if the server crashes or its disk fails" {
  play(() => {
    game = open_game()
    same_call = game.ann.with_header("idempotency-key", "first-offer")
    _ = simulate(() => same_call.post_call(Server.deals.propose(game.id, paying([55, 65]))))
    expect game.propose(same_call, [55, 65]) == 0
    expect game.statuses() == [:open]
  })
}

test "acceptances last through a restart" {
  play(() => {
    game = open_game()
    number = game.propose(game.ann, [55, 65, 50])
    game.bo.send(Server.deals.accept(game.id, number))
    kill()
    start([])
    game.cy.send(Server.deals.accept(game.id, number))
    expect game.ann.send(Server.games.one(game.id)).stage is :finished
  })
}
