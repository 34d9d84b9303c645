// A class: several tables that play on one map, behind one invitation. Each table is a Game.
import ../share/valleys { Valley }
import ./game { PlaceInClass, Game, Title }

// A form shows the message that follows the `where`.
pub type TableCount = Int where 2 <= it <= 20, "A class has 2 to 20 tables."

// `facilitator` is a user id, and `tables` has each table's game id, from table 1 on. `valley`
// keeps every village, whichever a table has lost.
pub data Class {
  title: Title,
  facilitator: Text,
  hosted_at: Moment,
  invitation: Text,
  valley: Valley,
  tables: List<Text>,
  has_ended: Bool = false,
} where 2 <= tables.size <= 20, valley.villages.size >= 2

// allow(slow-guard): there are eight players at most.
pub fn Class.empty_table(self, class_id: Str, number: Int) -> Game {
  Game {
    title: @title,
    facilitator: @facilitator,
    hosted_at: @hosted_at,
    invitation: none,
    valley: @valley,
    players: List.filled(@valley.villages.size, none),
    table: PlaceInClass { class_id, number },
  }
}
