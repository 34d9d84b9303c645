// Measures maps in Chromium, on a desktop and on a phone, to see that nothing covers anything else.
import test_tabs { BoundingBox, BrowserTab, css }
import server/scenarios { TestClient }
import ../share/grid { Square }
import ../share/samples { Sample }
import ../share/valleys { Village, VillageName }
import ./account { joined }
import ./deals
import ./games
import ./helpers/sample_games { open_as, paying }
import ./hosting
import ./main { play }
import ./maps
import ./seats

with scenarios, test_tabs

// Returns the id of an open game on Open Meadow, in which the host plays the first village.
fn opened_with(host: TestClient, spring: Square, squares: [Square], names: [VillageName]) -> Text {
  id = host.send(Server.hosting.host("Crowded", :open_meadow))
  game = host.send(Server.games.one(id))
  if spring != game.valley.spring { host.send(Server.maps.move_spring(id, spring)) }
  for number, square in squares {
    host.send(Server.maps.add_village(id, square))
    stock_name = host.send(Server.games.one(id)).seats[number].village
    host.send(Server.maps.rename_village(id, stock_name, names[number]))
    player = if number == 0 { copy host } else { joined("player{number}") }
    _ = player.send(Server.seats.join(game.invitation else panic("the host gets it"), Village {
      name: names[number],
      square,
    }))
  }

  open_as(host, id)
  id
}

fn boxes(tab: BrowserTab, selector: Str) -> List<BoundingBox> {
  target = css(".board {selector}")
  if tab.count(target) == 0 { [] } else { tab.bounding_boxes(target) }
}

fn distance(one: BoundingBox, other: BoundingBox) -> F64 {
  across = (one.x + one.width / 2.0) - (other.x + other.width / 2.0)
  down = (one.y + one.height / 2.0) - (other.y + other.height / 2.0)
  (across * across + down * down).sqrt()
}

fn expect_legible(tab: BrowserTab) {
  for (width, height) in [(1280, 800), (390, 800)] {
    tab.resize(width, height)
    (houses, tags, figures) =
      (boxes(tab, ".house"), boxes(tab, ".tag rect"), boxes(tab, ".tag text"))
    others = boxes(tab, ".name") + boxes(tab, ".edge") + boxes(tab, ".spring circle")
    expect_apart(boxes(tab, "text"))
    expect_apart(houses + others)
    expect_apart(tags + others)
    expect tags.is_empty() or tags.size == houses.size
    for village, tag in tags {
      expect figures[village].width < tag.width and figures[village].height.round() >= 11.0
      expect distance(figures[village], tag) < 2.0
      for other, house in houses {
        if other == village { continue }
        expect not tag.overlaps(house) and distance(tag, houses[village]) < distance(tag, house)
      }
    }
  }
}

fn expect_apart(all: [BoundingBox]) {
  for i, one in all {
    expect all[i..].filter(other => other.overlaps(one)) == [one]
  }
}

test "villages on F2, G2, H2 and G3 can all be read, with their shares" {
  set_time_limit(2m)
  play(() => {
    ann = joined("ann")
    id = opened_with(ann, 50, [17, 18, 19, 30], ["Ashby", "Brook End", "Cole Hill", "Dunmere"])
    _ = ann.send(Server.deals.propose(id, paying([20, 20, 25, 25])))
    tab = ann.open_tab("/games/{id}")
    expect tab.texts(css(".tag")) == ["20", "20", "25", "25"]
    expect tab.texts(css(".initial")) == ["A", "B", "C", "D"]
    expect_legible(tab)
    expect tab.texts(css(".board .name")) == ["Spring", "Ashby", "Cole Hill", "Dunmere"]
  })
}

test "eight villages in the block from A1 to D2 can all be read, with the longest names" {
  set_time_limit(2m)
  play(() => {
    ann = joined("ann")
    rest = each("WWWWWWWWWWWWW", "pper Millford")
    names = ["A", "B", "C", "D", "E", "F", "G", "H"].map(
      initial => VillageName.of("{initial}{rest}") else panic("it has 14 letters")
    )
    id = opened_with(ann, 50, [0, 1, 2, 3, 12, 13, 14, 15], names)
    _ = ann.send(Server.deals.propose(id, paying([9, 10, 11, 12, 13, 14, 15, 16])))
    tab = ann.open_tab("/games/{id}")
    expect tab.texts(css(".tag")) == ["9", "10", "11", "12", "13", "14", "15", "16"]
    expect_legible(tab)
  })
}

test "the ready-made maps keep all of their names, with figures and without" {
  set_time_limit(2m)
  play(() => {
    ann = joined("ann")
    tab = ann.open_tab("/")
    for sample in Sample.all {
      villages = sample.valley().villages
      names = [Text("Spring")] + villages.map(village => Text(village.name))
      tab.visit("/games/{ann.send(Server.hosting.host("Ready", sample))}")
      expect tab.texts(css(".board .name")) == names
      expect_legible(tab)
      if villages.is_empty() { continue }

      tab.visit("/how-to-play")
      tab.type("Map", sample.name)
      expect tab.texts(css(".board .name")) == names and tab.count(css(".tag")) == villages.size
      expect_legible(tab)
    }
  })
}

test "letters that hang low or stand tall cover nothing on the map" {
  set_time_limit(2m)
  play(() => {
    ann = joined("ann")
    names: List<VillageName> = [
      "عين الماء0", "A1", "A2", "A3", "A4", "A5", "🏠🏠🏠🏠6", "عين الماء7",
    ]
    id = opened_with(ann, 52, [16, 51, 0, 3, 26, 40, 48, 27], names)
    expect_legible(ann.open_tab("/games/{id}"))
    expect_legible(ann.open_tab("/games/{ann.send(Server.hosting.host_again(id))}"))
  })
}

// ## Any crowded map

table Spelling | text: Str {
  short        | "A"
  ordinary     | "Hollin "
  narrow       | "Illililililil"
  wide         | "WWWWWWWWWWWWW"
  spaced       | "Top     End "
  cyrillic     | "Жуковщина"
  arabic       | "عين الماء"
  emoji        | "🏠🏠🏠🏠"
}

// The spring and the villages stand in a patch of 5 by 5 squares, which may be at any edge.
type Spot = Int where 0 <= it < 25

test "nothing is covered on a crowded map, even by the largest figures" (
  corner: Square,
  spots: [Spot; 9],
  spellings: [Spelling; 8],
) {
  set_time_limit(2m)
  (left, top) = (min(corner % 12, 7), min(corner / 12, 4))
  var free: List<Square> = List.filled_by(25, i => (top + i / 5) * 12 + left + i % 5)
  var squares = List<Square>()
  for spot in spots { squares.push(free.remove(spot % free.size)) }
  names = List.filled_by(8, i => VillageName.of("{spellings[i].text}{i}") else panic("it fits"))
  play(() => {
    ann = joined("ann")
    id = opened_with(ann, squares[0], squares[1..], names)
    tab = ann.open_tab("/games/{id}")
    expect tab.count(css(".tag")) == 8
    expect_legible(tab)

    for village in 1..8 { tab.click(css(".village.village-{village} .initial")) }
    for village in 1..=8 {
      tab.type(css(".shares li:nth-child({village}) .amount input"), "9999")
    }

    expect tab.count(css(".tag", text: "9999")) == 8
    expect_legible(tab)

    // The same map, before it has figures.
    tab.visit("/games/{ann.send(Server.hosting.host_again(id))}")
    expect_legible(tab)
  })
}
