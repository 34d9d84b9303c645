// Helpers for seats that change hands, even between namesakes, and for the facilitator's presses
// that are about them.
import test_tabs { BrowserTab, css }
import server/scenarios { TestClient }
import ../../share/samples { Sample }
import ../account { namesake }
import ../class_seats
import ../seats
import ./pages { watch }
import ./sample_classes { Room }
import ./sample_games { hosted }

with scenarios

// A village of Three Farms, by its number.
pub type Place = Int where 0 <= it < 3

// Each village has two guests of its own. Ashby's are both Sam, Brook End's Pat and Cole Hill's
// Lee.
pub type Holder = nobody | first | second

// `guests` has each village's first and second guest, and `holders` says who has it now.
pub data Seating {
  id: Text,
  code: Text,
  is_in_class: Bool,
  guests: List<TestClient>,
  holders: List<Holder> = [:nobody, :nobody, :nobody],
}

fn new_guests() -> List<TestClient> {
  List.filled_by(6, i => namesake(["Sam", "Pat", "Lee"][i / 2], "guest{i}"))
}

// A new game with no players.
pub fn empty_seating(facilitator: TestClient) -> Seating {
  (id, code) = hosted(facilitator)
  Seating { id, code, is_in_class: false, guests: new_guests() }
}

// A new game in which each village's first guest has it.
pub fn full_seating(facilitator: TestClient) -> Seating {
  var seating = empty_seating(facilitator)
  for place in 0..3 { seating.hand_over(place, :first) }
  seating
}

// Table 1 of a new class.
pub fn seating_in(room: Room) -> Seating {
  Seating { id: room.table(1), code: room.code, is_in_class: true, guests: new_guests() }
}

pub fn Seating.guest(self, place: Place, holder: Holder) -> TestClient {
  require holder is not :nobody

  @guests[2 * place + Int(holder) - 1]
}

pub fn Seating.hand_over(edit self, place: Place, holder: Holder) {
  earlier = @holders[place]
  if earlier == holder { return }
  if earlier is not :nobody { @guest(place, earlier).send(Server.seats.leave(@id)) }
  if holder is not :nobody {
    village = Sample.three_farms.valley().villages[place]
    joining = if @is_in_class {
      Server.class_seats.join(@code, 1, village.name)
    } else {
      Server.seats.join(@code, village)
    }

    _ = @guest(place, holder).send(joining)
  }

  @holders[place] = holder
  watch()
}

// Those that remove something are about Ashby. `answer` confirms the press's question.
pub table Press    | is_in_class: Bool | button: Str                    | answer: Str {
  open_game        | false             | "Open the bargaining"          | "Open it"
  open_table       | true              | "Open the bargaining"          | "Open it"
  open_from_class  | true              | "Open table 1"                 | "Open it"
  open_full_tables | true              | "Open the full tables"         | "Open"
  free_the_seat    | false             | "Remove Sam"                   | "Remove"
  remove_from_map  | false             | "Remove"                       | "Remove it"
  remove_at_table  | true              | "Remove Ashby from this table" | "Remove it"
}

// Whether the page says that something has changed since the press.
pub fn is_refused(tab: BrowserTab) -> Bool { tab.has_text(css("body"), "changed") }
