// A game's map: the ground, the spring and the villages.
import ./grid { Square, square_count }
import ./groups { Group, max_villages }

// `price` is what it costs, in crowns, to lay a pipe into a square. A game saves its groups' prices
// when it opens, and the page works them out again, so changing these would need an upgrade.
pub table Terrain | price: Int | label: Str {
  meadow          | 10         | "Meadow"
  woods           | 20         | "Woods"
  rock            | 50         | "Rock"
}

pub type VillageName = Text
  where not it.is_blank() and it.char_count() <= 14, "Enter a name of up to 14 characters."

pub data Village { name: VillageName, square: Square }

pub data Valley { ground: List<Terrain>, spring: Square, villages: List<Village> }
  where ground.size == square_count,
    villages.size <= max_villages,
    villages.all(village => village.square != spring),
    are_distinct(villages)

// Whether each village has a square and a name of its own.
pub fn are_distinct(villages: [Village]) -> Bool {
  every i, one in villages {
    every j, other in villages {
      i == j or (one.square != other.square and one.name != other.name)
    }
  }
}

pub fn Valley.price_of(self, square: Square) -> Int { @ground[square].price }

pub fn Valley.everyone(self) -> Group { Group.first(@villages.size) }

// Such as "Ashby, Brook End and Cole Hill".
pub fn Valley.names_of(self, group: Group) -> Text {
  var names = group.members().map(village => Text(@villages[village].name))
  last = names.pop() else return ""
  if names.is_empty() { last } else { "{names.join(", ")} and {last}" }
}

// What stands on this square, in words that can start a sentence.
pub fn Valley.name_at(self, square: Square) -> Text? {
  if square == @spring { return "The spring" }
  Text((try @villages.first_where(village => village.square == square)).name)
}

// Reads a map that's drawn in text. A dot is meadow, "t" is woods and "^" is rock. The spring is
// "*", and a digit is the village at that place in `names`, counting from 1.
pub fn from_drawing(drawing: Str, names: [VillageName]) -> Valley {
  marks = drawing.bytes.filter(mark => not mark.is_space())
  ground = marks.map(mark => match mark {
    't' => Terrain.woods
    '^' => Terrain.rock
    else => Terrain.meadow
  })

  var villages = List<Village>()
  for i, name in names {
    square = marks.find(u8('1' + i)) else panic("each village has to be drawn")
    villages.push(Village { name, square })
  }

  Valley { ground, spring: marks.find('*') else panic("the spring has to be drawn"), villages }
}
