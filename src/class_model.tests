// Runs a class by generated steps, on the server and on a plain model of NOTES.md, and
// compares them after each.
import server/scenarios { TestClient, kill, start }
import ./account { joined }
import ./class_seats
import ./classes
import ./comparison
import ./deals
import ./game { Stage }
import ./games
import ./helpers/sample_classes { Room, hosted_class }
import ./helpers/sample_games { ashby, brook_end, cole_hill, open_as }
import ./main { play }
import ./seats

with scenarios

// Flo facilitates.
type Person = flo | ann | bo | cy | di | ed

// A table or a village, by its place in the list. A village's wraps round.
type Pick = Int where 0 <= it < 3

type Step =
  | join(Person, table: Pick, village: Pick)
  | anywhere(Person)
  | choose(Person, table: Pick, village: Pick)
  | leave(Person, table: Pick)
  | remove_village(table: Pick, village: Pick)
  | open(table: Pick)
  | open_full
  | end(table: Pick)
  | end_class
  | restart

type Steps = List<Step> where it.size <= 20

data Place { village: Text, player: Person? = none }
data ModelTable { places: List<Place>, stage: Stage = :setting_up }
data Model { tables: List<ModelTable>, has_ended: Bool = false }

fn ModelTable.free(self) -> Int { @places.count(it => it.player is none) }
fn ModelTable.waits(self) -> Bool { @stage is :setting_up }
fn ModelTable.place(self, pick: Pick) -> Int { pick % @places.size }

fn Model.table_of(self, person: Person) -> Int? {
  @tables.find_where(table => table.places.any(it => it.player == person))
}

fn Model.unseat(edit self, person: Person) {
  for edit table in @tables {
    for edit place in table.places {
      if place.player == person { place.player = none }
    }
  }
}

fn Model.seat(edit self, person: Person, table: Int, place: Int) -> Bool {
  if person is :flo or not @tables[table].waits() { return false }
  if (@tables[table].places[place].player else person) != person { return false }
  if @table_of(person) is some(own) and not @tables[own].waits() { return false }
  @unseat(person)
  @tables[table].places[place].player = person
  true
}

fn Model.seat_anywhere(edit self, person: Person) -> Bool {
  if @has_ended { return false }
  if @table_of(person) is not none { return true }
  for free in 1..=3 {
    table = @tables.find_where(it => it.waits() and it.free() == free) else continue
    place = @tables[table].places.find_where(it => it.player is none) else panic("one is free")
    return @seat(person, table, place)
  }

  false
}

fn Model.open(edit self, table: Int) -> Bool {
  if not @tables[table].waits() or @tables[table].free() > 0 { return false }
  @tables[table].stage = :bargaining
  true
}

// Returns whether the step is allowed.
fn Model.apply(edit self, step: Step) -> Bool {
  match step {
    :join(person, table, pick) => return @seat(person, table, @tables[table].place(pick))
    :anywhere(person) => return @seat_anywhere(person)
    :choose(person, table, pick) =>
      return @table_of(person) == table and @seat(person, table, @tables[table].place(pick))
    :leave(:flo, _) | :restart => {}
    :leave(person, table) => {
      if @table_of(person) != table or not @tables[table].waits() { return false }
      @unseat(person)
    }
    :remove_village(table, pick) => {
      edit found = @tables[table]
      place = found.place(pick)
      if not found.waits() or found.places.size == 2 { return false }
      if found.places[place].player is not none { return false }
      _ = found.places.remove(place)
    }
    :open(table) => return @open(table)
    :open_full => {
      var count = 0
      for table in 0..3 { count += Int(@open(table)) }
      return count > 0
    }
    :end(table) => {
      if @tables[table].stage is (:setting_up | :not_played) { return false }
      @tables[table].stage = :finished
    }
    :end_class => {
      @has_ended = true
      for edit table in @tables {
        if table.stage is :bargaining { table.stage = :finished }
        if table.stage is :setting_up { table.stage = :not_played }
      }
    }
  }

  true
}

fn Model.village(self, table: Pick, pick: Pick) -> Text {
  @tables[table].places[@tables[table].place(pick)].village
}

fn send(room: Room, clients: [TestClient], model: Model, step: Step) {
  match step {
    :join(person, table, pick) =>
      room.seat(clients[Int(person)], table + 1, model.village(table, pick))
    :anywhere(person) => _ = clients[Int(person)].send(Server.class_seats.join_anywhere(room.code))
    :choose(person, table, pick) => {
      village = [ashby, brook_end, cole_hill].first_where(
        it => it.name == model.village(table, pick)
      ) else panic("it's on Three Farms")
      clients[Int(person)].send(Server.seats.choose(room.tables[table], village))
    }
    :leave(person, table) => clients[Int(person)].send(Server.seats.leave(room.tables[table]))
    :remove_village(table, pick) => room.remove_village(table + 1, model.tables[table].place(pick))
    :open(table) => open_as(room.flo, room.tables[table])
    :open_full => room.open_full()
    :end(table) => room.flo.send(Server.deals.end(room.tables[table]))
    :end_class => room.flo.send(Server.classes.end(room.id))
    :restart => {
      kill()
      start([])
    }
  }
}

fn numbers_at(model: Model, stage: Stage) -> List<Int> {
  [1, 2, 3].filter(number => model.tables[number - 1].stage == stage)
}

fn compare(room: Room, clients: [TestClient], model: Model) {
  for i, table in room.shown().tables {
    expect table.stage == model.tables[i].stage
    expect table.seats.map(it => "{it.village} {it.player else ""}")
      == model.tables[i].places.map(it => "{it.village} {it.player?.name else ""}")
  }

  invitation = Server.class_seats.invitation(room.code)
  if model.has_ended {
    expect clients[1].send(invitation) fails e and e.kind is :not_found
  } else {
    expect clients[1].send(invitation).tables.map(it => it.number) == numbers_at(model, :setting_up)
  }

  for person in Person.all {
    (client, own) = (clients[Int(person)], model.table_of(person).map(it => it + 1))
    expect client.send(Server.games.mine()).map(it => it.table_number)
      == [own].filter(it => it is not none)
    comparison = Server.comparison.of_class(room.id)
    if person is :flo or (own is not none and model.has_ended) {
      shown = client.send(comparison)
      expect shown.own_table == own
        and shown.results.map(it => it.number) == numbers_at(model, :finished)
    } else {
      expect client.post_call(comparison).status() == if own is none { 404 } else { 403 }
    }
  }
}

fn follow(steps: [Step]) {
  clients = Person.all.map(person => joined(person.name))
  room = hosted_class(clients[0], 3)
  places = ["Ashby", "Brook End", "Cole Hill"].map(village => Place { village })
  var model = Model { tables: List.filled(3, ModelTable { places }) }
  for step in steps {
    var next = copy model
    if next.apply(step) {
      send(room, clients, model, step)
      model = next
    } else {
      expect send(room, clients, model, step) fails e
        and e.kind is (:invalid | :forbidden | :not_found)
    }

    compare(room, clients, model)
  }
}

// Random steps seldom fill a table, so some runs begin further on.
type Start = empty | nearly_full | one_open

fn steps_to(from: Start) -> List<Step> {
  nearly_full: List<Step> = [
    :remove_village(1, 0), :join(:ann, 1, 1), :join(:bo, 2, 0), :join(:cy, 2, 2),
  ]
  match from {
    :empty => []
    :nearly_full => nearly_full
    :one_open => nearly_full + [:anywhere(:di), :open_full, :anywhere(:ed)]
  }
}

test "running a class agrees with a plain model" (from: Start, steps: Steps) {
  set_time_limit(2m)
  play(() => follow(steps_to(from) + steps))
}
