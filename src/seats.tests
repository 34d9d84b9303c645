import tasks
import test_tabs { css, open_tab }
import server/scenarios { TestClient, becomes_true }
import ./account { join_by_form, joined }
import ./games
import ./helpers/pages { answer, soon_shows }
import ./helpers/sample_games { ashby, cole_hill, hosted, seated_game }
import ./main { play }
import ./maps
import ./talk

with scenarios

fn players(member: TestClient, id: Str) -> List<Text> {
  member.send(Server.games.one(id)).seats.map(seat => seat.player else "")
}

test "someone with the invitation takes a village, changes to another, and leaves" {
  play(() => {
    (ann, bo) = (joined("ann"), joined("bo"))
    (id, code) = hosted(ann)
    expect bo.send(Server.seats.invitation(code)).game_id is none
    expect bo.send(Server.seats.choose(id, ashby)) fails e and e.kind is :not_found
    expect bo.send(Server.seats.join(code.lower_ascii(), ashby)) == id
    expect bo.send(Server.games.mine()).size == 1
    expect bo.send(Server.games.one(id)).invitation is none

    bo.send(Server.seats.choose(id, cole_hill))
    ann.send(Server.seats.choose(id, ashby))
    expect players(bo, id) == ["ann", "", "bo"]
    expect ann.send(Server.games.mine()).size == 1
    bo.send(Server.seats.leave(id))
    expect bo.send(Server.games.one(id)) fails e and e.kind is :not_found
  })
}

test "of four people who want one village at once, one gets it and the rest are told" {
  play(() => {
    (_, code) = hosted(joined("ann"))
    rivals = ["bo", "cy", "di", "ed"].map(name => joined(name))
    simulate(only: [], () => {
      replies = tasks.map_index(4, i => rivals[i].post_call(Server.seats.join(code, ashby)))
      expect replies.count(reply => reply.status() == 200) == 1
      expect replies.count(reply => reply.contains("Someone has just taken Ashby")) == 3
    })
  })
}

test "the facilitator removes only the player they saw, who can't return by a replaced invitation" {
  play(() => {
    (ann, bo, cy) = (joined("ann"), joined("bo"), joined("cy"))
    (id, code) = hosted(ann)
    _ = bo.send(Server.seats.join(code, ashby))
    remove_bo = Server.seats.remove_player(id, Seen.of(ann.send(Server.games.one(id)).seats[0]))
    expect bo.send(remove_bo) fails e and e.message == "Only the facilitator can do that."
    expect bo.send(Server.seats.replace_invitation(id)) fails e and e.kind is :forbidden
    ann.send(remove_bo)
    _ = cy.send(Server.seats.join(code, ashby))
    expect ann.send(remove_bo) fails e and e.code == "changed_elsewhere"

    ann.send(Server.seats.replace_invitation(id))
    expect bo.send(Server.seats.join(code, cole_hill)) fails e and e.kind is :not_found
    expect players(ann, id) == ["cy", "", ""]
  })
}

// ## Through the page

test "a player types the code and takes a village, and the facilitator sees it" with test_tabs {
  play(() => {
    ann = joined("ann")
    (id, code) = hosted(ann)
    (host_tab, tab) = (ann.open_tab("/games/{id}"), joined("bo").open_tab("/"))
    expect host_tab.texts(css(".code")) == [code]
    host_tab.click("Copy the link")
    expect host_tab.copied()?.ends_with("/join/{code}") == true

    tab.type("Invitation code", "WRONG")
    tab.click("Find the game")
    expect tab.has_text(css("form"), "That invitation is wrong")
    tab.type("Invitation code", code)
    tab.click("Find the game")
    expect tab.texts(css(".seats small"))
      == ["No player yet · 90 alone", "No player yet · 100 alone", "No player yet · 60 alone"]
    tab.click("Play Brook End")
    expect tab.address() == "/games/{id}" and tab.count(css(".code")) == 0
    expect becomes_true(15s, () => host_tab.is_visible("bo · 100 alone"))

    host_tab.click("Remove bo")
    answer(host_tab, "Remove")
    expect becomes_true(15s, () => tab.has_text(css("h1"), "you aren't in it"))
  })
}

test "an invitation says whose game it is, and shows no talk and no email address" with test_tabs {
  play(() => {
    (id, code) = hosted(joined("ann"))
    bo = joined("bo")
    _ = bo.send(Server.seats.join(code, ashby))
    bo.send(Server.talk.say(id, "Leave Cole Hill out"))

    tab = joined("cy").open_tab("/join/{code}")
    expect tab.texts(css("main > header > *")) == ["Dry Valley", "ann invites you to play"]
    expect tab.texts(css(".board .village .name")) == ["Ashby", "Brook End", "Cole Hill"]
    expect tab.is_visible("bo · 90 alone")
    received = tab.received_text()
    expect received.contains("Dry Valley")
    expect not received.contains("Leave Cole Hill out") and not received.contains("@example.com")
  })
}

// C5 is square 50.
test "an invitation says when no village is free, and offers one as soon as it's added"
    with test_tabs {
  play(() => {
    game = seated_game()
    di = joined("di")
    (tab, anns_tab) = (di.open_tab("/join/{game.code}"), game.ann.open_tab("/join/{game.code}"))
    expect tab.texts(css(".alert")) == ["No village is free. Ask the facilitator to add one."]
    expect tab.count(css(".seats button")) == 0
    expect anns_tab.texts(css(".alert")) == ["You're already in this game. Go to it."]

    game.flo.send(Server.maps.add_village(game.id, 50))
    expect soon_shows(tab, "Dunmere") and tab.count(css(".alert")) == 0
    expect tab.texts(css(".seats li:last-child :is(strong, small)"))
      == ["Dunmere", "No player yet · 10 alone"]
    tab.click("Play Dunmere")
    expect tab.address() == "/games/{game.id}"
    expect players(di, game.id) == ["ann", "bo", "cy", "di"]
  })
}

test "a code or a link that's pasted from a slide or a chat finds its game" with test_tabs {
  play(() => {
    (_, code) = hosted(joined("ann"))
    tab = joined("bo").open_tab("/")
    link: Text = "https://app.example/join/{code}"
    tab.type(
      "Invitation code",
      each("{code}\u{a0}", code.replace("-", " – "), "{link}/", "{link}?from=chat", copy link),
    )

    tab.click("Find the game")
    expect tab.is_visible("Play Ashby")
  })
}

test "a visitor who opens an invitation joins the site, and comes back to it" with test_tabs {
  play(() => {
    (_, code) = hosted(joined("ann"))
    tab = open_tab("/join/{code}")
    join_by_form(tab, "bo")
    tab.click("Play Ashby")
    tab.click("Leave Ashby")
    answer(tab, "Leave")
    expect tab.has_text(css(".empty"), "No games yet")
  })
}
