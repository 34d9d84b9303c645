// One game, from setting the table to the last deal.
import ../share/valleys { Valley }

// A form shows the message that follows each `where`.
pub type Title = Text
  where not it.is_blank() and it.char_count() <= 60, "Enter a title of up to 60 characters."

pub data Game { title: Title, facilitator: Text, hosted_at: Moment, valley: Valley }

// Whether this person is the facilitator or a player.
pub fn Game.includes(self, user_id: Str) -> Bool { user_id == @facilitator }
