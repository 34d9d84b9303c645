// The facilitator stays on one page while people come and go, and then decides about them.
import test_tabs { BrowserTab, css }
import server/scenarios { TestClient, wait }
import ../share/samples { Sample }
import ./account { joined, namesake }
import ./class_seats
import ./deals
import ./games
import ./helpers/pages { answer, answer_if_asked, is_asking }
import ./helpers/sample_classes { hosted_class }
import ./helpers/sample_games { ashby, brook_end, cole_hill, hosted, open_as, seated_table }
import ./main { play }
import ./seats { Seat }

with scenarios, test_tabs

// Lets the page show the news, and settle, since it drops a press on a button that has just moved.
fn watch() { wait(5s) }

fn is_refused(tab: BrowserTab) -> Bool { tab.has_text(css("body"), "changed") }

test "one press opens the bargaining with the guests whom the facilitator saw sit down" {
  play(() => {
    flo = joined("flo")
    (id, code) = hosted(flo)
    tab = flo.open_tab("/games/{id}")
    for (name, village) in [("ann", ashby), ("bo", brook_end), ("cy", cole_hill)] {
      _ = joined(name).send(Server.seats.join(code, village))
      watch()
    }

    tab.click("Open the bargaining")
    answer(tab, "Open it")
    expect not is_refused(tab) and flo.send(Server.games.one(id)).stage is :bargaining
  })
}

test "so it does at a table that has refilled, from its own page or the class's" {
  play(() => {
    room = hosted_class(joined("flo"), 2)
    (address, button) = each(
      (Text("/games/{room.table(1)}"), "Open the bargaining"),
      (Text("/classes/{room.id}"), "Open table 1"),
    )
    tab = room.flo.open_tab(address)
    players = room.fill(1)
    watch()
    players[2].send(Server.seats.leave(room.table(1)))
    watch()
    room.seat(joined("di"), 1, "Cole Hill")
    watch()
    tab.click(button)
    answer(tab, "Open it")
    expect not is_refused(tab) and room.stages() == [:bargaining, :setting_up]
  })
}

test "one press frees the seat of someone who has come back" {
  play(() => {
    (flo, ann) = (joined("flo"), joined("ann"))
    (id, code) = hosted(flo)
    tab = flo.open_tab("/games/{id}")
    for _ in 0..2 {
      _ = ann.send(Server.seats.join(code, ashby))
      watch()
      tab.click("Remove ann")
      answer(tab, "Remove")
      expect not is_refused(tab) and ann.send(Server.games.mine()).is_empty()
    }
  })
}

test "one press removes a table's village after its player has left" {
  play(() => {
    room = hosted_class(joined("flo"), 2)
    tab = room.flo.open_tab("/games/{room.table(1)}")
    guest = copy room.fill(1, 1)[0]
    watch()
    guest.send(Server.seats.leave(room.table(1)))
    watch()
    tab.click("Remove Ashby from this table")
    answer(tab, "Remove it")
    expect not is_refused(tab) and tab.texts(css(".seats strong")) == ["Brook End", "Cole Hill"]
  })
}

test "so does one in the map editor, which has nothing to ask then" {
  play(() => {
    table = seated_table()
    tab = table.tab_of(table.flo)
    tab.click("I3, Ashby")
    table.ann.send(Server.seats.leave(table.id))
    watch()
    tab.click("Remove")
    expect not is_refused(tab) and tab.texts(css(".seats strong")) == ["Brook End", "Cole Hill"]
  })
}

test "a press is refused if another Sam takes the seat while its question is open" {
  play(() => {
    (table, first, second) = (seated_table(), namesake("Sam", "sam1"), namesake("Sam", "sam2"))
    table.bo.send(Server.seats.leave(table.id))
    _ = first.send(Server.seats.join(table.code, brook_end))
    is_opening = each(true, false)
    (button, yes) = if is_opening {
      ("Open the bargaining", "Open it")
    } else {
      ("Remove Sam", "Remove")
    }

    tab = table.tab_of(table.flo)
    tab.click(button)
    first.send(Server.seats.leave(table.id))
    watch()
    _ = second.send(Server.seats.join(table.code, brook_end))
    watch()
    answer_if_asked(tab, yes)
    expect is_refused(tab) and second.send(Server.games.one(table.id)).stage is :setting_up

    tab.click("Dismiss")
    tab.click(button)
    answer(tab, yes)
    stages = second.send(Server.games.mine()).map(game => game.stage)
    expect not is_refused(tab)
      and if is_opening { stages == [:bargaining] } else { stages.is_empty() }
  })
}

// ## Any press, after any comings and goings

table Press        | is_in_class: Bool | button: Str                    | answer: Str {
  open_game        | false             | "Open the bargaining"          | "Open it"
  open_table       | true              | "Open the bargaining"          | "Open it"
  open_from_class  | true              | "Open table 1"                 | "Open it"
  open_full_tables | true              | "Open the full tables"         | "Open"
  free_the_seat    | false             | "Remove Sam"                   | "Remove"
  remove_from_map  | false             | "Remove"                       | "Remove it"
  remove_at_table  | true              | "Remove Ashby from this table" | "Remove it"
}

// The others are about Ashby alone.
fn Press.opens(self) -> Bool {
  self is (:open_game | :open_table | :open_from_class | :open_full_tables)
}

type Place = Int where 0 <= it < 3

// Each village has two guests of its own, who are namesakes.
type Holder = nobody | first | second

// `guests` has each village's first and second guest, and `holders` says who has it now.
data Seating {
  id: Text,
  code: Text,
  is_in_class: Bool,
  guests: List<TestClient>,
  holders: List<Holder>,
}

fn Seating.guest(self, place: Place, holder: Holder) -> TestClient? {
  if holder is :nobody { none } else { @guests[2 * place + Int(holder) - 1] }
}

fn Seating.hand_over(edit self, place: Place, holder: Holder) {
  if @holders[place] == holder { return }
  if @guest(place, @holders[place]) is some(guest) { guest.send(Server.seats.leave(@id)) }
  if @guest(place, holder) is some(guest) {
    village = Sample.three_farms.valley().villages[place]
    _ = guest.send(
      if @is_in_class {
        Server.class_seats.join(@code, 1, village.name)
      } else {
        Server.seats.join(@code, village)
      }
    )
  }

  @holders[place] = holder
  watch()
}

// Returns an empty table, and the facilitator's page that has this button.
fn set_up_for(press: Press, flo: TestClient) -> (Seating, BrowserTab) {
  guests = List.filled_by(6, i => namesake(["Sam", "Pat", "Lee"][i / 2], "guest{i}"))
  holders = List.filled(3, Holder.nobody)
  if not press.is_in_class {
    (id, code) = hosted(flo)
    return (Seating { id, code, is_in_class: false, guests, holders }, flo.open_tab("/games/{id}"))
  }

  room = hosted_class(flo, 2)
  (id, is_on_class_page) = (room.table(1), press is (:open_from_class | :open_full_tables))
  tab = flo.open_tab(if is_on_class_page { "/classes/{room.id}" } else { "/games/{id}" })
  (Seating { id, code: room.code, is_in_class: true, guests, holders }, tab)
}

type Handovers = List<(Place, Holder)> where it.size <= 4

test "a press works just if the seats that it's about are as the page showed them" (
  press: Press,
  before: Handovers,
  meanwhile: Handovers,
  hears_meanwhile: Bool,
) {
  set_time_limit(2m)
  play(() => {
    flo = joined("flo")
    var (seating, tab) = set_up_for(press, flo)
    if press is :remove_from_map { tab.click("I3, Ashby") }
    for (place, holder) in before { seating.hand_over(place, holder) }
    concerned = if press.opens() { 3 } else { 1 }
    for place in 0..concerned {
      if press is :remove_at_table {
        seating.hand_over(place, :nobody)
      } else if seating.holders[place] is :nobody {
        seating.hand_over(place, :first)
      }
    }

    tab.click(press.button)
    shown = copy seating.holders[..concerned]
    if not hears_meanwhile { tab.set_network(:offline) }
    for (place, holder) in meanwhile { seating.hand_over(place, holder) }
    was_asked = is_asking(tab)
    expect was_asked
      or meanwhile.any(((place, holder)) => place < concerned and holder != shown[place])

    was = flo.send(Server.games.one(seating.id))
    answer_if_asked(tab, press.answer)
    tab.set_network(:ok)
    wait(15s)
    now = flo.send(Server.games.one(seating.id))
    if not was_asked or seating.holders[..concerned] != shown {
      expect is_refused(tab) and now == was
      return
    }

    expect not is_refused(tab) and (now.stage is :bargaining) == press.opens()
    expect now.seats == match press {
      :free_the_seat => [Seat { village: "Ashby", player: none }] + was.seats[1..]
      :remove_from_map | :remove_at_table => was.seats[1..]
      else => was.seats
    }
  })
}

test "deleting works just if the game or the class has got no further than the page showed" {
  play(() => {
    (is_class, is_played_meanwhile) = (each(true, false), each(true, false))
    table = seated_table()
    room = hosted_class(table.flo, 2)
    _ = room.fill(1)
    id = if is_class { room.table(1) } else { copy table.id }
    tab = table.flo.open_tab(if is_class { "/classes/{room.id}" } else { "/games/{id}" })
    if is_played_meanwhile { tab.click("Delete") }
    open_as(table.flo, id)
    if not is_played_meanwhile { watch() }
    table.flo.send(Server.deals.end(id))
    watch()
    if not is_played_meanwhile { tab.click("Delete") }
    answer_if_asked(tab, "Delete it")
    expect is_refused(tab) == is_played_meanwhile
    expect (table.flo.post_call(Server.games.one(id)).status() == 200) == is_played_meanwhile
  })
}
