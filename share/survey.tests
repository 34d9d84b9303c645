import ./networks { cost_of, serves }
import ./samples { Sample }
import ./valleys { Village }

// Worked out by hand from the drawing. The main runs east along row 5.
test "each group's price in Three Farms" {
  survey = Survey(Sample.three_farms.valley())
  (ashby, brook_end, cole_hill) = (0, 1, 2)
  expect survey.price(Group.of([])) == 0
  expect survey.price(Group.of([ashby])) == 90
  expect survey.price(Group.of([brook_end])) == 100
  expect survey.price(Group.of([cole_hill])) == 60
  expect survey.price(Group.of([ashby, brook_end])) == 120
  expect survey.price(Group.of([ashby, cole_hill])) == 140
  expect survey.price(Group.of([brook_end, cole_hill])) == 150
  expect survey.price(Group.of([ashby, brook_end, cole_hill])) == 170
}

test "every network in the samples serves its group at its price, with no square piped twice" {
  survey = Survey(each(Sample.three_farms, Sample.high_pass, Sample.long_valley).valley())
  for bits, price in survey.prices() {
    group = Group { bits: u8(bits) }
    pipes = survey.network(group)
    expect serves(survey.valley, pipes, group) and cost_of(survey.valley, pipes) == price
    expect Set.of(pipes.map(pipe => pipe.to)).size == pipes.size
  }
}

test "a network branches on an empty square when that's cheaper" {
  villages = [Village { name: "North", square: 15 }, Village { name: "South", square: 63 }]
  valley = Valley { ground: List.filled(square_count, Terrain.meadow), spring: 36, villages }
  expect Survey(valley).price(valley.everyone()) == 30 + 20 + 20
}

// ## A slow model
// This tries every set of squares in a corner that's three by four. The rest is rock, so a network
// could only gain by leaving the corner if a way round were shorter, which it never is.

const corner: [Square] = [0, 1, 2, 3, 12, 13, 14, 15, 24, 25, 26, 27]

type CornerPlace = Int where 0 <= it < 12

fn flooded(spring: Square, squares: [Square]) -> List<Square> {
  var wet: List<Square> = [spring]
  for _ in squares {
    for square in squares {
      if not wet.has(square) and wet.any(it => distance(it, square) == 1) { wet.push(square) }
    }
  }

  wet
}

fn cheapest_by_trying_all(valley: Valley) -> Int {
  var best = Int.max_value()
  for choice in 0..(1 << corner.size) {
    var squares = List<Square>()
    for i, square in corner {
      if (choice >> i) & 1 == 1 { squares.push(square) }
    }

    cost = squares.sum(square => valley.ground[square].price)
    if cost >= best or not valley.villages.all(it => squares.has(it.square)) { continue }
    wet = flooded(valley.spring, squares)
    if valley.villages.all(it => wet.has(it.square)) { best = cost }
  }

  best
}

test "no set of squares is cheaper" (terrain: [Terrain; 12], places: [CornerPlace; 6]) {
  var ground = List.filled(square_count, Terrain.rock), villages = List<Village>()
  for i, square in corner { ground[square] = terrain[i] }
  for place in Set.of(places[1..]) {
    if place != places[0] {
      villages.push(Village { name: "{place}", square: corner[place] })
    }
  }

  valley = Valley { ground, spring: corner[places[0]], villages }
  expect Survey(valley).price(valley.everyone()) == cheapest_by_trying_all(valley)
}
