// Nothing that a player has typed is lost while the page is open, wherever they look meanwhile.
import test_tabs { BrowserTab, css }
import server/scenarios { wait }
import ./deals
import ./helpers/sample_games { SampleGame, open_as, seated_game }
import ./hosting
import ./main { play }
import ./talk

with scenarios, test_tabs

type Detour = proposals | standings | how_to_play | another_game | others_move | game_ends

// The tabs' labels change with the game, so these go by their places.
fn open_panel(tab: BrowserTab, place: Int) { tab.click(css("[role=tab]:nth-child({place})")) }

fn take_detour(game: SampleGame, tab: BrowserTab, detour: Detour) {
  match detour {
    :proposals => open_panel(tab, 1)
    :standings => open_panel(tab, 3)
    :how_to_play => {
      tab.click("How to play")
      tab.back()
    }
    :another_game => {
      tab.click("Pipeline Villages")
      tab.click(css(".tile h3", text: "Next week"))
      expect tab.value("Message") == ""
      tab.back()
      tab.back()
    }
    :others_move => game.bo.send(Server.talk.say(game.id, "Well?"))
    :game_ends => game.flo.send(Server.deals.end(game.id))
  }

  wait(2s)
}

test "a remark and a split are as they were typed, after any detours" (detours: [Detour; 4]) {
  set_time_limit(2m)
  play(() => {
    game = seated_game()
    _ = game.ann.send(Server.hosting.host("Next week", :ring))
    ann = game.tab_of(game.ann)
    ann.type("Message", "Shall we")
    open_as(game.flo, game.id)
    wait(2s)
    ann.click("Make a proposal")
    ann.click("Include Brook End")
    ann.type("Ashby pays", "30")
    for detour in detours {
      take_detour(game, ann, detour)
      open_panel(ann, 2)
      expect ann.value("Ashby pays") == "30" and ann.value("Brook End pays") == "60"
      open_panel(ann, 4)
      expect ann.value("Message") == "Shall we"
    }
  })
}
