// The facilitator stays on one page while people come and go, and then decides about them.
import test_tabs { BrowserTab, css }
import server/scenarios { TestClient, wait }
import ./account { joined }
import ./deals
import ./games
import ./helpers/handovers {
  Holder, Place, Press, Seating, empty_seating, full_seating, is_refused, seating_in,
}
import ./helpers/pages { answer, answer_if_asked, is_asking, watch }
import ./helpers/sample_classes { hosted_class }
import ./helpers/sample_games { ashby, brook_end, cole_hill, hosted, open_as, seated_game }
import ./main { play }
import ./seats { Seat }

with scenarios, test_tabs

test "one press opens the bargaining with the guests whom the facilitator saw sit down" {
  play(() => {
    flo = joined("flo")
    (id, code) = hosted(flo)
    tab = flo.open_tab("/games/{id}")
    for (name, village) in [("ann", ashby), ("bo", brook_end), ("cy", cole_hill)] {
      _ = joined(name).send(Server.seats.join(code, village))
      watch()
    }

    tab.click("Open the bargaining")
    answer(tab, "Open it")
    expect not is_refused(tab) and flo.send(Server.games.one(id)).stage is :bargaining
  })
}

test "one press opens a table that has refilled, from its own page or the class's" {
  play(() => {
    room = hosted_class(joined("flo"), 2)
    (address, button) = each(
      (Text("/games/{room.table(1)}"), "Open the bargaining"),
      (Text("/classes/{room.id}"), "Open table 1"),
    )
    tab = room.flo.open_tab(address)
    players = room.fill(1)
    watch()
    players[2].send(Server.seats.leave(room.table(1)))
    watch()
    room.seat(joined("di"), 1, "Cole Hill")
    watch()
    tab.click(button)
    answer(tab, "Open it")
    expect not is_refused(tab) and room.stages() == [:bargaining, :setting_up]
  })
}

test "one press frees the seat of someone who has come back" {
  play(() => {
    (flo, ann) = (joined("flo"), joined("ann"))
    (id, code) = hosted(flo)
    tab = flo.open_tab("/games/{id}")
    for _ in 0..2 {
      _ = ann.send(Server.seats.join(code, ashby))
      watch()
      tab.click("Remove ann")
      answer(tab, "Remove")
      expect not is_refused(tab) and ann.send(Server.games.mine()).is_empty()
    }
  })
}

test "one press removes a table's village after its player has left" {
  play(() => {
    room = hosted_class(joined("flo"), 2)
    tab = room.flo.open_tab("/games/{room.table(1)}")
    guest = copy room.fill(1, 1)[0]
    watch()
    guest.send(Server.seats.leave(room.table(1)))
    watch()
    tab.click("Remove Ashby from this table")
    answer(tab, "Remove it")
    expect not is_refused(tab) and tab.texts(css(".seats strong")) == ["Brook End", "Cole Hill"]
  })
}

test "one press in the map editor removes a village whose player has left, with no question" {
  play(() => {
    game = seated_game()
    tab = game.tab_of(game.flo)
    tab.click("I3, Ashby")
    game.ann.send(Server.seats.leave(game.id))
    watch()
    tab.click("Remove")
    expect not is_refused(tab) and tab.texts(css(".seats strong")) == ["Brook End", "Cole Hill"]
  })
}

test "a press is refused if a namesake takes the seat while its question is open" {
  play(() => {
    flo = joined("flo")
    var seating = full_seating(flo)
    is_opening = each(true, false)
    (button, yes) = if is_opening {
      ("Open the bargaining", "Open it")
    } else {
      ("Remove Pat", "Remove")
    }

    tab = flo.open_tab("/games/{seating.id}")
    tab.click(button)
    seating.hand_over(1, :nobody)
    seating.hand_over(1, :second)
    answer_if_asked(tab, yes)
    second = seating.guest(1, :second)
    expect is_refused(tab) and second.send(Server.games.one(seating.id)).stage is :setting_up

    tab.click("Dismiss")
    tab.click(button)
    answer(tab, yes)
    stages = second.send(Server.games.mine()).map(game => game.stage)
    expect not is_refused(tab)
      and if is_opening { stages == [:bargaining] } else { stages.is_empty() }
  })
}

// ## Any press, after any comings and goings

fn opens(press: Press) -> Bool {
  press is (:open_game | :open_table | :open_from_class | :open_full_tables)
}

// Returns a game with no players, and the facilitator's page that has this button.
fn set_up_for(press: Press, flo: TestClient) -> (Seating, BrowserTab) {
  if not press.is_in_class {
    seating = empty_seating(flo)
    return (copy seating, flo.open_tab("/games/{seating.id}"))
  }

  room = hosted_class(flo, 2)
  is_on_class_page = press is (:open_from_class | :open_full_tables)
  address = if is_on_class_page { "/classes/{room.id}" } else { "/games/{room.table(1)}" }
  (seating_in(room), flo.open_tab(address))
}

type Handovers = List<(Place, Holder)> where it.size <= 4

test "a press works just if the seats that it's about are as the page showed them" (
  press: Press,
  before: Handovers,
  meanwhile: Handovers,
  hears_meanwhile: Bool,
) {
  set_time_limit(2m)
  play(() => {
    flo = joined("flo")
    var (seating, tab) = set_up_for(press, flo)
    if press is :remove_from_map { tab.click("I3, Ashby") }
    for (place, holder) in before { seating.hand_over(place, holder) }
    concerned = if opens(press) { 3 } else { 1 }
    for place in 0..concerned {
      if press is :remove_at_table {
        seating.hand_over(place, :nobody)
      } else if seating.holders[place] is :nobody {
        seating.hand_over(place, :first)
      }
    }

    tab.click(press.button)
    shown = copy seating.holders[..concerned]
    if not hears_meanwhile { tab.set_network(:offline) }
    for (place, holder) in meanwhile { seating.hand_over(place, holder) }
    was_asked = is_asking(tab)
    expect was_asked
      or meanwhile.any(((place, holder)) => place < concerned and holder != shown[place])

    was = flo.send(Server.games.one(seating.id))
    answer_if_asked(tab, press.answer)
    tab.set_network(:ok)
    wait(15s)
    now = flo.send(Server.games.one(seating.id))
    if not was_asked or seating.holders[..concerned] != shown {
      expect is_refused(tab) and now == was
      return
    }

    expect not is_refused(tab) and (now.stage is :bargaining) == opens(press)
    expect now.seats == match press {
      :free_the_seat => [Seat { village: "Ashby", player: none }] + was.seats[1..]
      :remove_from_map | :remove_at_table => was.seats[1..]
      else => was.seats
    }
  })
}

test "deleting works just if the game or the class has got no further than the page showed" {
  play(() => {
    (is_class, is_played_meanwhile) = (each(true, false), each(true, false))
    game = seated_game()
    room = hosted_class(game.flo, 2)
    _ = room.fill(1)
    id = if is_class { room.table(1) } else { copy game.id }
    tab = game.flo.open_tab(if is_class { "/classes/{room.id}" } else { "/games/{id}" })
    if is_played_meanwhile { tab.click("Delete") }
    open_as(game.flo, id)
    if not is_played_meanwhile { watch() }
    game.flo.send(Server.deals.end(id))
    watch()
    if not is_played_meanwhile { tab.click("Delete") }
    answer_if_asked(tab, "Delete it")
    expect is_refused(tab) == is_played_meanwhile
    expect (game.flo.post_call(Server.games.one(id)).status() == 200) == is_played_meanwhile
  })
}
