// Sets up a game by generated steps, on the server and on a plain model of NOTES.md, and compares
// them after each. It shows that valid steps work, and who can see the game as people come and go.
import calls { Seen }
import server/scenarios { TestClient, kill, start }
import ../share/grid { Square }
import ../share/valleys { Village, VillageName }
import ./account { joined }
import ./deals
import ./games
import ./helpers/sample_games { hosted }
import ./main { play }
import ./maps
import ./seats { Seat }

with scenarios

// Flo facilitates.
type Person = flo | ann | bo | cy

// A village is picked by its place in the list, wrapping round.
type Pick = Int where 0 <= it < 3

// A late page has missed every move, and shows each village where it started.
type Page = current | late

type Step =
  | join(Person, Pick, Page)
  | choose(Person, Pick, Page)
  | leave(Person)
  | remove_player(Person, Pick)
  | remove_village(Person, Pick)
  | rename(Person, Pick)
  | move(Person, Pick)
  | move_back(Person, Pick)
  | replace_invitation(Person)
  | open(Person)
  | restart

type Steps = List<Step> where it.size <= 20

// The squares are by village, and `is_invited` is whether the first invitation is still the game's
// own.
data Model {
  seats: List<Seat>,
  squares: List<Square>,
  first_squares: List<Square>,
  is_open: Bool = false,
  is_invited: Bool = true,
}

fn Model.has(self, person: Person) -> Bool {
  person is :flo or @seats.any(seat => seat.player == person.name)
}

fn Model.may_edit(self, person: Person) -> Bool { person is :flo and not @is_open }

fn Model.place(self, pick: Pick) -> Int { pick % @seats.size }

fn Model.shown(self, pick: Pick, page: Page) -> Village {
  place = @place(pick)
  name = VillageName.of(@seats[place].village) else panic("it's short")
  Village { name, square: if page is :late { @first_squares[place] } else { @squares[place] } }
}

fn Model.has_moved(self, pick: Pick) -> Bool {
  @squares[@place(pick)] != @first_squares[@place(pick)]
}

fn Model.may_pick(self, person: Person, pick: Pick, page: Page) -> Bool {
  is_free = (@seats[@place(pick)].player else person.name) == person.name
  not @is_open and is_free and not (page is :late and @has_moved(pick))
}

fn Model.may_move(self, person: Person, pick: Pick) -> Bool {
  @may_edit(person) and @seats[@place(pick)].player is none
}

fn Model.empty_square(self) -> Square {
  for square in 0..4 {
    if not @squares.has(square) { return square }
  }

  panic("there are three villages at most")
}

fn Model.allows(self, step: Step) -> Bool {
  match step {
    :join(person, pick, page) => @is_invited and @may_pick(person, pick, page)
    :choose(person, pick, page) => @has(person) and @may_pick(person, pick, page)
    :leave(person) => @has(person) and (not @is_open or @seats.all(it => it.player != person.name))
    :remove_player(person, _) | :remove_village(person, _) | :rename(person, _) => @may_edit(person)
    :move(person, pick) => @may_move(person, pick)
    :move_back(person, pick) => @may_move(person, pick) and @has_moved(pick)
    :replace_invitation(person) => person is :flo
    :open(person) =>
      @may_edit(person) and @seats.size >= 2 and @seats.all(it => it.player is not none)
    :restart => true
  }
}

fn Model.unseat(edit self, person: Person) {
  for edit seat in @seats {
    if seat.player == person.name { seat.player = none }
  }
}

fn Model.apply(edit self, step: Step, new_name: Str) {
  match step {
    :join(person, pick, _) | :choose(person, pick, _) => {
      @unseat(person)
      @seats[@place(pick)].player = Text(person.name)
    }
    :leave(person) => @unseat(person)
    :remove_player(_, pick) => @seats[@place(pick)].player = none
    :remove_village(_, pick) => {
      _ = @squares.remove(@place(pick))
      _ = @first_squares.remove(@place(pick))
      _ = @seats.remove(@place(pick))
    }
    :rename(_, pick) => @seats[@place(pick)].village = new_name
    :move(_, pick) => @squares[@place(pick)] = @empty_square()
    :move_back(_, pick) => @squares[@place(pick)] = @first_squares[@place(pick)]
    :replace_invitation(_) => @is_invited = false
    :open(_) => @is_open = true
    :restart => {}
  }
}

data Lobby { id: Text, code: Text, clients: List<TestClient> }

fn Lobby.client(self, person: Person) -> TestClient { @clients[Int(person)] }

fn Lobby.send(self, model: Model, step: Step, new_name: VillageName) {
  shown = @client(:flo).send(Server.games.one(@id)).seats
  match step {
    :join(person, pick, page) =>
      _ = @client(person).send(Server.seats.join(@code, model.shown(pick, page)))
    :choose(person, pick, page) =>
      @client(person).send(Server.seats.choose(@id, model.shown(pick, page)))
    :leave(person) => @client(person).send(Server.seats.leave(@id))
    :remove_player(person, pick) =>
      @client(person).send(Server.seats.remove_player(@id, Seen.of(shown[model.place(pick)])))
    :remove_village(person, pick) =>
      @client(person).send(Server.maps.remove_village(@id, Seen.of(shown[model.place(pick)])))
    :rename(person, pick) => @client(person)
      .send(Server.maps.rename_village(@id, model.seats[model.place(pick)].village, new_name))
    :move(person, pick) => {
      village = model.seats[model.place(pick)].village
      @client(person).send(Server.maps.move_village(@id, village, model.empty_square()))
    }
    :move_back(person, pick) => {
      first = model.shown(pick, :late)
      @client(person).send(Server.maps.move_village(@id, first.name, first.square))
    }
    :replace_invitation(person) => @client(person).send(Server.seats.replace_invitation(@id))
    :open(person) => @client(person).send(Server.deals.open(@id, Seen.of(shown)))
    :restart => {
      kill()
      start([])
    }
  }
}

fn Lobby.compare_with(self, model: Model) {
  for person in Person.all {
    client = @client(person)
    expect client.send(Server.games.mine()).size == Int(model.has(person))
    if model.has(person) {
      shown = client.send(Server.games.one(@id))
      expect shown.seats.map(seat => Seat { ..seat, player_id: none }) == model.seats
      expect person is :flo or shown.seats == model.seats
      expect (shown.stage is :bargaining) == model.is_open
      expect shown.valley.villages.map(village => village.square) == model.squares
      expect shown.my_village == model.seats.find_where(seat => seat.player == person.name)
      expect (shown.invitation is not none) == model.may_edit(person)
    } else {
      expect client.send(Server.games.one(@id)) fails e and e.kind is :not_found
    }
  }

  invitation = @client(:cy).post_call(Server.seats.invitation(@code))
  expect invitation.status() == if model.is_invited and not model.is_open { 200 } else { 404 }
}

fn follow(steps: [Step]) {
  clients = Person.all.map(person => joined(person.name))
  (id, code) = hosted(clients[0])
  lobby = Lobby { id, code, clients }
  var model = Model {
    seats: ["Ashby", "Brook End", "Cole Hill"].map(village => Seat { village, player: none }),
    squares: [32, 70, 88],
    first_squares: [32, 70, 88],
  }

  for number, step in steps {
    if model.seats.is_empty() { return }
    new_name = VillageName.of("Village {number}") else panic("it's short")
    if model.allows(step) {
      lobby.send(model, step, new_name)
      model.apply(step, new_name)
    } else {
      expect lobby.send(model, step, new_name) fails e
        and e.kind is (:invalid | :forbidden | :not_found)
    }

    lobby.compare_with(model)
  }
}

// Random steps seldom move a village, fill a game or open it, so some runs begin there.
type Start = empty | moved | full | opened

fn steps_to(from: Start) -> List<Step> {
  match from {
    :empty => []
    :moved => [:join(:ann, 0, :current), :move(:flo, 1), :move(:flo, 2)]
    :full => [:join(:ann, 0, :current), :join(:bo, 1, :current), :join(:cy, 2, :current)]
    :opened => [
      :join(:ann, 0, :current), :join(:bo, 1, :current), :choose(:flo, 2, :current), :open(:flo),
    ]
  }
}

test "setting up a game agrees with a plain model" (from: Start, steps: Steps) {
  set_time_limit(2m)
  play(() => follow(steps_to(from) + steps))
}
