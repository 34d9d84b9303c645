// The buttons that move a game on from one stage to the next.
import router
import ../../src/deals
import ../../src/games { GameView }
import ../../src/hosting
import ./presses { as_shown }
import ./questions { confirm_deleting, confirm_ending, confirm_opening }

pub view GameButtons(game: GameView) {
  fn open() {
    seen = as_shown(game.seats)
    if await confirm_opening("Open the bargaining?") { await Server.deals.open(game.id, seen) }
  }

  fn end() {
    if await confirm_ending("End the game now?") { await Server.deals.end(game.id) }
  }

  fn delete() {
    seen = as_shown(game.stage)
    if await confirm_deleting(game.title, "Its map, its deals and its talk") {
      await Server.games.delete(game.id, seen)
      router.replace("/")
    }
  }

  fn host_again() {
    id = await Server.hosting.host_again(game.id)
    router.push("/games/{id}")
  }

  <div class="row end">
    if game.table is some(table) {
      if game.is_facilitator {
        <a class="button ghost" href="/classes/{table.class_id}">"Back to the class"</a>
      }
      if table.class_has_ended {
        <a class="button primary" href="/classes/{table.class_id}/comparison">
          "Compare the tables"
        </a>
      }
    } else if game.is_facilitator and game.stage is not :bargaining {
      <button class="ghost" on.click={await delete()}>"Delete"</button>
    }
    match game.stage {
      :setting_up if game.is_facilitator => {
        is_ready = game.seats.size >= 2 and game.seats.all(seat => seat.player is not none)
        <button class="primary" disabled={not is_ready} on.click={await open()}>
          "Open the bargaining"
        </button>
      }
      :bargaining if game.is_facilitator => <button on.click={await end()}>"End the game"</button>
      :finished => <button on.click={await host_again()}>"Host a new game on this map"</button>
      else => {}
    }
  </div>
}
