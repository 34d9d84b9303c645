// Measures Standings and Results in Chromium, to see that no name hides what a village pays.
import test_tabs { BrowserTab, css }
import server/scenarios { wait }
import ../share/grid { square_count }
import ../share/groups { Group }
import ../share/samples { Sample, stock_names }
import ../share/survey { Survey }
import ../share/terms { Share }
import ../share/valleys { Village, VillageName }
import ./account { joined, namesake }
import ./deals
import ./games
import ./helpers/sample_games { SampleGame, brook_end, open_as, paying, seated_game }
import ./hosting
import ./main { play }
import ./maps
import ./helpers/screens { Width, edge_widths, game_on_screen, is_across }
import ./seats
import ./state { UserName }

with scenarios, test_tabs

// `pays` and `saves` are by village.
fn expect_in_sight(tab: BrowserTab, width: Int, pays: [Int], saves: [Int]) {
  tab.resize(width, 800)
  expect not tab.overflows_horizontally(css("html, .standings :has(> table)"))
  for (place, heading, figures) in [(4, "Pays", pays), (5, "Saves", saves)] {
    (cells, top) =
      (css(".standings td:nth-child({place})"), css(".standings th:nth-child({place})"))
    expect tab.texts(cells) == figures.map(figure => "{figure}")
    expect not tab.overflows_horizontally(cells)
    boxes = tab.bounding_boxes(cells)
    expect boxes.all(box => is_across(box, width))
    if width <= 768 {
      // Each row is a card here, where a cell has its heading on a line over its figure.
      expect tab.count(css(".standings td[data-label={heading}]")) == figures.size
      expect boxes.all(box => box.height >= 36.0)
    } else {
      words = css(".standings th button", text: heading)
      expect tab.texts(top) == [heading] and not tab.overflows_horizontally(words)
      expect is_across(tab.bounding_box(words), width)
      above = tab.bounding_box(top)
      expect boxes.all(box => box.x == above.x and box.width == above.width)
      expect boxes.all(box => box.height < 200.0)
    }
  }
}

// Brook End gets this name and this player, and the bargaining opens.
fn game_with(village: VillageName, player: UserName) -> SampleGame {
  (seated, bo) = (seated_game(), namesake(player, "maria"))
  seated.bo.send(Server.seats.leave(seated.id))
  _ = bo.send(Server.seats.join(seated.code, brook_end))
  seated.flo.send(Server.maps.rename_village(seated.id, "Brook End", village))
  open_as(seated.flo, seated.id)
  SampleGame { ..seated, bo }
}

test "a long name hides neither what the villages pay nor what they save" {
  set_time_limit(2m)
  play(() => {
    game = if each(true, false) {
      game_with("Brook End", "María Fernanda González Rodríguez")
    } else {
      game_with("WWWWWWWWWWWWWW", UserName.of("W".repeat(100)) else panic("it's the longest"))
    }

    has_touch = each(false, true)
    widths = if has_touch { [320, 360, 768] } else { [1024, 1280, 1920] }
    tab = game_on_screen(game.bo, game.id, has_touch)
    tab.click("Standings")
    for width in widths { expect_in_sight(tab, width, [90, 100, 60], [0, 0, 0]) }

    number = game.propose(game.ann, [54, 66, 50])
    game.bo.send(Server.deals.accept(game.id, number))
    game.cy.send(Server.deals.accept(game.id, number))
    wait(5s)
    for width in widths { expect_in_sight(tab, width, [54, 66, 50], [36, 34, 10]) }
  })
}

// ## Any names, at any width

// A name repeats one of these. The last two are among the widest characters that there are.
table Spelling | unit: Str {
  wide         | "W"
  narrow       | "i"
  words        | "María "
  arabic       | "عين "
  backwards    | "A\u{202e}"
  emoji        | "🏠"
  long_dash    | "⸻"
  ligature     | "﷽"
}

fn spelled(spelling: Spelling, length: Int) -> Text {
  var name = ""
  for letter in spelling.unit.repeat(length).chars {
    if name.char_count() < length { name.push_char(letter) }
  }

  name
}

type VillageLength = Int where 1 <= it <= 14
type PlayerLength = Int where 1 <= it <= 100

test "no names hide a payment, at any width" (
  village: (Spelling, VillageLength),
  player: (Spelling, PlayerLength),
  width: Width,
  has_touch: Bool,
  has_ended: Bool,
) {
  set_time_limit(2m)
  play(() => {
    game = game_with(
      VillageName.of(spelled(village.0, village.1)) else panic("it's within the limit"),
      UserName.of(spelled(player.0, player.1)) else panic("it's within the limit"),
    )
    game.bo.send(Server.deals.accept(game.id, game.propose(game.ann, [5, 115])))
    if has_ended { game.flo.send(Server.deals.end(game.id)) }
    tab = game_on_screen(game.bo, game.id, has_touch)
    if not has_ended { tab.click("Standings") }
    expect_in_sight(tab, width, [5, 115, 60], [85, -15, 0])
  })
}

test "eight of the longest names hide no payment, even with figures in the thousands" {
  set_time_limit(2m)
  play(() => {
    spelling = each(Spelling.wide, Spelling.ligature)
    flo = joined("flo")
    id = flo.send(Server.hosting.host("Rock", :long_valley))
    for square in 0..square_count { flo.send(Server.maps.paint(id, square, :rock)) }
    code = flo.send(Server.games.one(id)).invitation else panic("a facilitator gets it")
    players = List.filled_by(8, i => {
      name = VillageName.of("{spelled(spelling, 13)}{i}") else panic("it has 14 characters")
      flo.send(Server.maps.rename_village(id, stock_names[i], name))
      player = namesake(UserName.of(spelled(spelling, 100)) else panic("it has 100"), "player{i}")
      _ = player.send(Server.seats.join(code, Village {
        ..Sample.long_valley.valley().villages[i],
        name,
      }))

      player
    })

    open_as(flo, id)
    survey = Survey(flo.send(Server.games.one(id)).valley)
    whole = survey.price(survey.valley.everyone())
    pays: List<Share> = [Share.of(whole - 7) else panic("it's a price"), 1, 1, 1, 1, 1, 1, 1]
    saves = List.filled_by(8, i => survey.price(Group.only(i)) - pays[i])
    expect pays[0] >= 1000 and saves[0] < -900
    number = players[0].send(Server.deals.propose(id, paying(pays)))
    for player in players[1..] { player.send(Server.deals.accept(id, number)) }
    tab = game_on_screen(players[0], id, each(true, false))
    for width in edge_widths { expect_in_sight(tab, width, pays.map(it => Int(it)), saves) }
  })
}
