import tasks
import test_tabs { css }
import server/scenarios { TestClient, kill, start, wait }
import ../share/samples { Sample }
import ./account { joined }
import ./helpers/pages { soon_shows }
import ./helpers/sample_games { ashby, hosted, open_as, open_game, seated_game }
import ./main { play }
import ./seats

with scenarios

test "a remark reaches the others, and is counted until they've read it" with test_tabs {
  play(() => {
    game = open_game()
    (ann, bo) = (game.tab_of(game.ann), game.tab_of(game.bo))
    ann.click("Talk")
    for text in ["55 is my limit", "Well, 56"] {
      ann.type("Message", text)
      ann.click("Send")
    }

    expect soon_shows(bo, "Talk (2)") and ann.value("Message") == ""
    bo.click("Talk (2)")
    expect bo.texts(css(".remark p")) == ["55 is my limit", "Well, 56"]
    expect bo.texts(css(".remark strong")) == ["ann", "ann"]
    bo.click("Proposals")
    expect not bo.has_text(css("[role=tablist]"), "(")
  })
}

test "a half-written remark is still there after a look at the proposals" with test_tabs {
  play(() => {
    game = open_game()
    ann = game.tab_of(game.ann)
    ann.click("Talk")
    ann.type("Message", "I could go as high as")
    ann.click("Proposals")
    ann.click("Talk")
    expect ann.value("Message") == "I could go as high as"
  })
}

test "a remark that's slow to send is cleared once it's sent, unless the next is begun"
    with test_tabs {
  play(() => {
    game = open_game()
    ann = game.tab_of(game.ann)
    ann.click("Talk")
    ann.type("Message", "55 is my limit")
    ann.set_network(:late_reply(1s))
    ann.click("Send")
    ann.click("Proposals")
    ann.click("Talk")
    next = each("", "Well,")
    if not next.is_empty() { ann.type("Message", next) }
    wait(5s)
    expect ann.texts(css(".remark p")) == ["55 is my limit"] and ann.value("Message") == next
  })
}

test "a stranger, or a player who has left, can neither read the talk nor add to it" {
  play(() => {
    game = seated_game()
    game.cy.send(Server.talk.say(game.id, "Sorry, I have to go"))
    game.cy.send(Server.seats.leave(game.id))
    for outsider in [joined("mal"), copy game.cy] {
      expect outsider.send(Server.talk.list(game.id)) fails e and e.kind is :not_found
      expect outsider.send(Server.talk.say(game.id, "Hello")) fails e and e.kind is :not_found
    }

    expect game.flo.send(Server.talk.list(game.id)).map(it => copy it.author) == ["cy"]
  })
}

// ## Limits

const own_limit = "You've sent all 100 of your messages in this game."

const table_limit =
  "The table has sent the 200 messages that it may send before the bargaining opens."

fn chatter(member: TestClient, id: Str, count: Int) {
  for number in 1..=count { member.send(Server.talk.say(id, "{number}")) }
}

test "a promise outlasts all that the others may say, and a restart" with test_tabs {
  set_time_limit(2m)
  play(() => {
    game = open_game()
    game.ann.send(Server.talk.say(game.id, "I'll pay 65"))
    for member in [copy game.bo, copy game.cy, copy game.flo] {
      chatter(member, game.id, 89)
      tab = game.tab_of(member)
      tab.click("Talk")
      expect tab.count(css(".allowance")) == 0
      tab.type("Message", "90")
      tab.click("Send")
      expect tab.texts(css(".allowance")) == ["You have 10 messages left in this game."]
      tab.close()

      chatter(member, game.id, 10)
      expect chatter(member, game.id, 1) fails e and e.message == own_limit
    }

    if each(false, true) {
      kill()
      start([])
    }

    for member in [copy game.ann, copy game.bo, copy game.cy, copy game.flo] {
      tab = game.tab_of(member)
      tab.click("Talk")
      shown = tab.texts(css(".remark p"))
      expect shown.size == 301 and shown[..2] == ["I'll pay 65", "1"]
      tab.close()
    }

    chatter(game.ann, game.id, 1)
  })
}

test "coming back renews nobody's messages, and opening lifts only the table's limit" {
  play(() => {
    game = seated_game()
    chatter(game.ann, game.id, 100)
    game.ann.send(Server.seats.leave(game.id))
    _ = game.ann.send(Server.seats.join(game.code, ashby))
    expect chatter(game.ann, game.id, 1) fails e and e.message == own_limit

    chatter(game.bo, game.id, 100)
    expect chatter(game.cy, game.id, 1) fails e and e.message == table_limit
    expect chatter(game.bo, game.id, 1) fails e and e.message == own_limit

    open_as(game.flo, game.id)
    chatter(game.cy, game.id, 1)
    expect chatter(game.ann, game.id, 1) fails e and e.message == own_limit
    expect game.flo.send(Server.talk.list(game.id)).size == 201

    // Each game has its own count.
    chatter(game.ann, hosted(game.ann).0, 1)
  })
}

test "a message over either limit stays in its box, with the reason" with test_tabs {
  set_time_limit(2m)
  play(() => {
    game = seated_game()
    chatter(game.bo, game.id, 100)
    chatter(game.ann, game.id, 99)
    (ann, cy) = (game.tab_of(game.ann), game.tab_of(game.cy))
    expect ann.texts(css(".allowance")) == ["You have 1 message left in this game."]
    width = ann.bounding_box("Message").width
    for text in ["My last word", "And another thing"] {
      ann.type("Message", text)
      ann.click("Send")
    }

    expect ann.bounding_box("Message").width == width
    expect ann.texts(css(".allowance")) == ["You have 0 messages left in this game."]
    expect ann.has_text(css(".talk form"), own_limit)
      and ann.value("Message") == "And another thing"

    cy.type("Message", "Hello")
    cy.click("Send")
    expect cy.has_text(css(".talk form"), table_limit) and cy.value("Message") == "Hello"
    open_as(game.flo, game.id)
    expect soon_shows(cy, "The bargaining is open.")
    cy.click("Talk")
    cy.click("Send")
    expect cy.texts(css(".remark p"))[199..] == ["My last word", "Hello"]
  })
}

test "when several messages race for the last place under a limit, just one is sent" {
  set_time_limit(2m)
  play(() => {
    game = seated_game()
    is_alone = each(true, false)
    chatter(game.ann, game.id, 99)
    if not is_alone { chatter(game.bo, game.id, 100) }
    senders = [copy game.ann, copy game.cy, copy game.flo]
    simulate(only: [], () => {
      replies = tasks.map_index(3, i => {
        senders[if is_alone { 0 } else { i }].post_call(Server.talk.say(game.id, "Me!"))
      })

      expect replies.count(reply => reply.status() == 200) == 1
      expect replies.count(it => it.contains(if is_alone { own_limit } else { table_limit })) == 2
      expect game.flo.send(Server.talk.list(game.id)).size == if is_alone { 100 } else { 200 }
    })
  })
}

// Such a game kept its latest 200, so their numbers needn't start at 1.
test "in a game from before the limits, the remarks that it kept count, and keep their numbers" {
  var game = Game {
    title: "Dry Valley",
    facilitator: "flo",
    hosted_at: Moment.epoch(),
    invitation: "CODE",
    valley: Sample.three_farms.valley(),
    players: [some("ann"), some("bo"), some("cy")],
  }

  kept = List.filled_by(200, i => {
    author = if i < 99 { "ann" } else { "bo" }
    (301 + i, Remark { author, text: "Well?", said_at: Moment.epoch() })
  })

  expect next_number(kept) == 501 and next_number([]) == 1
  expect check_limits(game, kept, "ann") fails e and e.message == table_limit
  game.open_bargaining()
  check_limits(game, kept, "ann")
  expect check_limits(game, kept, "bo") fails e and e.message == own_limit
}
