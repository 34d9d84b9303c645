// Measures a game's four tabs in Chromium. The last is the only sign that someone has written.
import test_tabs { BrowserTab, css }
import server/scenarios { wait }
import ../share/terms { Share }
import ./deals
import ./helpers/sample_games { open_game, open_game_on, paying }
import ./main { play }
import ./helpers/screens { edge_widths, game_on_screen, is_across }
import ./talk

with scenarios, test_tabs

fn expect_tabs(tab: BrowserTab, width: Int, labels: [Str]) {
  tab.resize(width, 740)
  expect tab.texts(css("[role=tab]")) == labels.map(label => Text(label))
  expect not tab.overflows_horizontally(css("html, [role=tablist], [role=tab]"))
  (row, boxes) = (tab.bounding_box(css("[role=tablist]")), tab.bounding_boxes(css("[role=tab]")))
  for i, box in boxes {
    expect is_across(box, width) and not boxes[..i].any(other => other.overlaps(box))
    expect row.y <= box.y and box.y + box.height <= row.y + row.height + 1.0
  }
}

test "on a touch phone, all four tabs are in sight with their counts" {
  set_time_limit(2m)
  play(() => {
    game = open_game()
    ann = game_on_screen(game.ann, game.id, true)
    _ = game.propose(game.bo, [50, 70])
    for number in 1..=3 { game.bo.send(Server.talk.say(game.id, "Message {number}")) }
    wait(5s)
    for width in [320, 360, 375, 390, 412] {
      expect_tabs(ann, width, ["Proposals (1)", "Make a proposal", "Standings", "Talk (3)"])
    }

    ann.tap("Talk (3)")
    expect ann.texts(css(".remark p")) == ["Message 1", "Message 2", "Message 3"]
    expect_tabs(ann, 320, ["Proposals (1)", "Make a proposal", "Standings", "Talk"])
  })
}

test "all four tabs are in sight at any width, with every label and the longest counts" {
  set_time_limit(3m)
  play(() => {
    (id, players) = open_game_on(:long_valley)
    tab = game_on_screen(players[1], id, each(true, false))
    tab.hide()
    for village, player in players {
      for extra in 1..=3 {
        var shares: List<Share> = [35, 25, 50, 35, 30, 50, 35, 50]
        shares[village] += extra
        shares[(village + 1) % 8] -= extra
        _ = player.send(Server.deals.propose(id, paying(shares)))
      }
    }

    for number in 1..=100 { players[0].send(Server.talk.say(id, "{number}")) }
    tab.show()
    expect_at_any_width(tab, ["Proposals (24)", "Make a proposal", "Standings", "Talk (100)"])
    _ = players[1].send(Server.deals.propose(id, paying([0, 40])))
    expect_at_any_width(tab, ["Proposals", "Try a split", "Standings", "Talk (100)"])
    players[0].send(Server.deals.end(id))
    expect_at_any_width(tab, ["Proposals", "Try a split", "Results", "Talk (100)"])
  })
}

// The labels wrap at different widths on a phone, so it tries those closely.
fn expect_at_any_width(tab: BrowserTab, labels: [Str]) {
  wait(5s)
  for width in 320..480 by 8 { expect_tabs(tab, width, labels) }
  for width in edge_widths { expect_tabs(tab, width, labels) }
}
