// Measures Standings and Results in Chromium, to see that no name hides what a village pays.
import test_tabs { BrowserTab, css }
import server/scenarios { wait }
import ../share/valleys { VillageName }
import ./account { namesake }
import ./deals { Table, open_as, seated_table }
import ./main { play }
import ./maps
import ./screens { game_on_screen, is_across }
import ./seats
import ./state { UserName }

with scenarios, test_tabs

// `pays` and `saves` are by village.
fn expect_in_sight(tab: BrowserTab, width: Int, pays: [Int], saves: [Int]) {
  tab.resize(width, 800)
  expect not tab.overflows_horizontally(css("html, .standings, .standings :has(> table)"))
  for (place, heading, figures) in [(4, "Pays", pays), (5, "Saves", saves)] {
    (cells, top) =
      (css(".standings td:nth-child({place})"), css(".standings th:nth-child({place})"))
    expect tab.texts(cells) == figures.map(figure => "{figure}")
    expect not tab.overflows_horizontally(cells)
    boxes = tab.bounding_boxes(cells)
    expect boxes.all(box => is_across(box, width))
    if width <= 768 {
      // Each row is a card here, where a cell has its heading on a line over its figure.
      expect tab.count(css(".standings td[data-label={heading}]")) == figures.size
      expect boxes.all(box => box.height >= 36.0)
    } else {
      expect tab.texts(top) == [heading] and not tab.overflows_horizontally(top)
      above = tab.bounding_box(top)
      expect boxes.all(box => box.x == above.x and box.width == above.width)
      expect boxes.all(box => box.height < 200.0)
    }
  }
}

// Brook End gets this name and this player, and the bargaining opens.
fn table_with(village: VillageName, player: UserName) -> Table {
  (seated, bo) = (seated_table(), namesake(player, "maria"))
  seated.bo.send(Server.seats.leave(seated.id))
  _ = bo.send(Server.seats.join(seated.code, "Brook End"))
  seated.flo.send(Server.maps.rename_village(seated.id, "Brook End", village))
  open_as(seated.flo, seated.id)
  Table { ..seated, bo }
}

test "a long name hides neither what the villages pay nor what they save" {
  set_time_limit(2m)
  play(() => {
    table = if each(true, false) {
      table_with("Brook End", "María Fernanda González Rodríguez")
    } else {
      table_with("WWWWWWWWWWWWWW", UserName.of("W".repeat(100)) else panic("it's the longest"))
    }

    has_touch = each(false, true)
    widths = if has_touch { [320, 360, 768] } else { [1024, 1280, 1920] }
    tab = game_on_screen(table.bo, table.id, has_touch)
    tab.click("Standings")
    for width in widths { expect_in_sight(tab, width, [90, 100, 60], [0, 0, 0]) }

    number = table.propose(table.ann, [54, 66, 50])
    table.bo.send(Server.deals.accept(table.id, number))
    table.cy.send(Server.deals.accept(table.id, number))
    wait(5s)
    for width in widths { expect_in_sight(tab, width, [54, 66, 50], [36, 34, 10]) }
  })
}
