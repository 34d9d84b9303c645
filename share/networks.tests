import ./samples { Sample }

// In Three Farms the spring is at B5, and Cole Hill is at E8.
fn along(squares: [Square]) -> List<Pipe> {
  List.filled_by(squares.size - 1, i => Pipe { from: squares[i], to: squares[i + 1] })
}

const to_cole_hill: [Square] = [49, 50, 51, 63, 75, 87, 88]

test "a pipe costs the price of the square that it's laid into" {
  expect cost_of(Sample.three_farms.valley(), along(to_cole_hill)) == 5 * 10 + 20
}

test "a network serves only the villages that it reaches from the spring" {
  (valley, cole_hill) = (Sample.three_farms.valley(), Group.only(2))
  expect serves(valley, along(to_cole_hill), cole_hill)
  expect not serves(valley, along(to_cole_hill), Group.of([0, 2]))
  expect not serves(valley, along(to_cole_hill[1..]), cole_hill)
  expect not serves(valley, along(to_cole_hill[..6]), cole_hill)
}

test "a pipe can't go diagonally, or off one edge and in at the other" {
  valley = Sample.three_farms.valley()
  expect not flows(valley, along([49, 62]))
  expect not flows(valley, along([49, 48, 47]))
}
