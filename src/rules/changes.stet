// What a change did, for the rules in this folder to look at. Each of their checks is given a row
// as it `was` and as it is `now`. They don't call a game's own methods, so that a slip in one of
// those can't be in its rule too.
import server/private_rows { Private }
import ../game { Game }
import ../state { State }

// Tests each game that has changed. It's none before it's hosted, and after it's deleted.
pub fn all_games(before: State, after: State, is_allowed: fn(Game?, Game?) -> Bool) -> Bool {
  after.games.all_changes(before.games, (_, was, now) => is_allowed(inside(was), inside(now)))
}

// Tests each game that has changed, apart from those that were hosted or deleted.
pub fn all_edits(before: State, after: State, is_allowed: fn(Game, Game) -> Bool) -> Bool {
  after.games.all_changes(before.games, (_, old_row, new_row) => {
    (some(was), some(now)) = (inside(old_row), inside(new_row)) else return true
    is_allowed(was, now)
  })
}

// This is for the rules alone, as the claim in main.stet checks.
pub fn inside<T: Copy>(row: Private<T>?) -> T? {
  stored = try row
  stored.read(private_rows.read_as(stored.owner))
}
