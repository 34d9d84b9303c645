// The grid's squares, which are numbered row by row from the top left.

pub const columns = 12
pub const rows = 9
pub const square_count = columns * rows

pub type Square = Int where 0 <= it < square_count

pub fn column_of(square: Square) -> Int { square % columns }
pub fn row_of(square: Square) -> Int { square / columns }

// How many steps it takes to get from one to the other, with none of them diagonal.
pub fn distance(from: Square, to: Square) -> Int {
  (column_of(from) - column_of(to)).abs() + (row_of(from) - row_of(to)).abs()
}

pub fn neighbors(square: Square) -> List<Square> {
  claim every other in 0..square_count { result.has(other) == (distance(square, other) == 1) }

  var found = List<Square>()
  if row_of(square) > 0 { found.push(square - columns) }
  if column_of(square) > 0 { found.push(square - 1) }
  if column_of(square) < columns - 1 { found.push(square + 1) }
  if row_of(square) < rows - 1 { found.push(square + columns) }
  found
}

pub fn column_name(column: Int) -> Text { "{Char(u8('A' + column))}" }

// The name that the map's edges give it, such as "C4".
pub fn name_of(square: Square) -> Text { "{column_name(column_of(square))}{row_of(square) + 1}" }

expect name_of(0) == "A1" and name_of(38) == "C4" and name_of(107) == "L9"
expect neighbors(11) == [10, 23]
