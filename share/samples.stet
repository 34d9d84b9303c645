// The maps that a facilitator can start from.
import ./valleys { Valley, from_drawing }

pub table Sample | title: Str        | summary: Str {
  three_farms    | "Three Farms"     | "3 villages. A gentle first game."
  high_pass      | "The High Pass"   | "5 villages, and one good way through the rock."
  long_valley    | "The Long Valley" | "8 villages, for a full table."
  ring           | "The Ring"        | "3 villages, and no split that pleases everyone."
  open_meadow    | "Open Meadow"     | "Just a spring. Draw the rest yourself."
}

pub fn Sample.valley(self) -> Valley {
  match self {
    :three_farms => from_drawing(three_farms, ["Ashby", "Brook End", "Cole Hill"])
    :high_pass => from_drawing(high_pass, ["Alder", "Birkdale", "Crag Foot", "Dunmere", "Elmstead"])
    :long_valley => from_drawing(long_valley, stock_names)
    :ring => from_drawing(ring, ["Westgate", "Eastgate", "Underhill"])
    :open_meadow => from_drawing(open_meadow, [])
  }
}

pub const stock_names: List<valleys.VillageName> = [
  "Ashby", "Brook End", "Cole Hill", "Dunmere", "Elmstead", "Fernlea", "Gorse Top", "Hollin",
]

const three_farms = """
  ^^tt.....ttt
  ^tt.......tt
  tt......1..t
  t...tt......
  .*..........
  ....tt....2.
  t..ttt^.....
  tt..3t^^...t
  ttt..^^^^.tt
  """

const high_pass = """
  tt..^^^..ttt
  t.1.^^^..2.t
  ....t^^t....
  .....^^t..tt
  .*...tt...3.
  ....^^^.....
  tt..^^^t.^^.
  tt.5.^^t4.^t
  ttt..^^t..tt
  """

const long_valley = """
  ^^^tt..^^^tt
  ^1.tt.2.^^3.
  t.....t.....
  tt.^^.tt..^^
  .4..^*.t..5.
  ..t..t..^...
  t.tt...^^t.t
  .6.t^.7.^t8.
  ...^^^..tt..
  """

const ring = """
  ttttttttttt^
  t^1.....2^t^
  t^.^^.^^.^^^
  t^.^^.^^.^^t
  t^...*...^tt
  t^.^^^^^.^tt
  t^.^^^^^.^tt
  t^...3...^tt
  tt^^^^^^^ttt
  """

const open_meadow = """
  ............
  ............
  ............
  ............
  ..*.........
  ............
  ............
  ............
  ............
  """

expect Sample.all.map(sample => sample.valley().villages.size) == [3, 5, 8, 3, 0]
expect Sample.three_farms.valley().spring == 49
