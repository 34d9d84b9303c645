// Two accounts are both named Sam, and the second takes Ashby from the first.
import calls { Seen }
import test_tabs
import server/scenarios { TestClient, wait }
import ./account { joined }
import ./deals
import ./games
import ./helpers/handovers { Press, full_seating, is_refused }
import ./helpers/pages { answer }
import ./main { play }
import ./maps
import ./seats { Seat }

with scenarios

// Makes the call that the page would, if it showed these seats.
fn send(flo: TestClient, press: Press, id: Str, shown: List<Seat>) {
  flo.send(match press {
    :free_the_seat => Server.seats.remove_player(id, Seen.of(shown[0]))
    :remove_from_map => Server.maps.remove_village(id, Seen.of(shown[0]))
    else => Server.deals.open(id, Seen.of(shown))
  })
}

fn waits_in_ashby(sam: TestClient) -> Bool {
  sam.send(Server.games.mine())
    .any(game => game.my_village == "Ashby" and game.stage is :setting_up)
}

test "a decision about one Sam is refused once another Sam has the seat" {
  play(() => {
    flo = joined("flo")
    var seating = full_seating(flo)
    (id, second) = (copy seating.id, seating.guest(0, :second))
    as_it_was = flo.send(Server.games.one(id)).seats
    seating.hand_over(0, :second)

    press = each(Press.free_the_seat, Press.remove_from_map, Press.open_game)
    expect send(flo, press, id, as_it_was) fails e and e.code == "changed_elsewhere"
    expect waits_in_ashby(second)
    expect not flo.post_call(Server.games.one(id)).contains("example.com")
    send(flo, press, id, flo.send(Server.games.one(id)).seats)
    expect not waits_in_ashby(second)
  })
}

test "a press about one Sam doesn't fall on another, even if the page is offline" with test_tabs {
  play(() => {
    flo = joined("flo")
    var seating = full_seating(flo)
    second = seating.guest(0, :second)
    tab = flo.open_tab("/games/{seating.id}")
    tab.click("I3, Ashby")
    press = each(Press.free_the_seat, Press.remove_from_map, Press.open_game)
    tab.click(press.button)

    has_heard = each(true, false)
    if not has_heard { tab.set_network(:offline) }
    seating.hand_over(0, :second)
    wait(5s)
    if not has_heard { tab.set_network(:ok) }
    answer(tab, press.answer)
    expect waits_in_ashby(second) and is_refused(tab)

    wait(30s)
    tab.click(press.button)
    answer(tab, press.answer)
    expect not waits_in_ashby(second)
  })
}
