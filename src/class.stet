// A class: several tables that play on one map, behind one invitation. Each table is a Game.
import ../share/valleys { Valley }
import ./game { Title }

// A form shows the message that follows the `where`.
pub type TableCount = Int where 2 <= it <= 20, "A class has 2 to 20 tables."

// `facilitator` is a user id, and `tables` has each table's game id, from table 1 on. `valley`
// keeps every village, whichever a table has lost.
pub data Class {
  title: Title,
  facilitator: Text,
  hosted_at: Moment,
  invitation: Text,
  valley: Valley,
  tables: List<Text>,
  has_ended: Bool = false,
} where 2 <= tables.size <= 20, valley.villages.size >= 2
