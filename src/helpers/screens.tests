// Helpers for measuring a game's page in Chromium.
import test_tabs { BoundingBox, BrowserTab, open_blank_tab }
import server/scenarios { TestClient }

with scenarios, test_tabs

// Touch makes the lettering larger than a narrow window alone does.
pub fn game_on_screen(member: TestClient, id: Str, has_touch: Bool) -> BrowserTab {
  member.open_tab("/how-to-play").close()  // This gives their browser its cookies.
  tab = open_blank_tab(member.name)
  if has_touch { tab.add_touch_screen() }
  tab.visit("/games/{id}")
  tab
}

// Whether none of it is off either side of a window this wide.
pub fn is_across(box: BoundingBox, width: Int) -> Bool {
  box.x >= 0.0 and box.x + box.width <= F64(width)
}

pub type Width = Int where 320 <= it <= 1920

// The ends of the range, and each side of every width at which the layout changes.
pub const edge_widths: List<Width> = [320, 480, 481, 640, 641, 768, 769, 959, 960, 1920]
