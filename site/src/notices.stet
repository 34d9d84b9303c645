// Tells a player when someone else closes a proposal that names their village. Its card moves out
// of sight then, and they might not notice.
import widgets/toasts
import ../../share/groups { VillageNumber }
import ../../share/proposals { Status }
import ../../src/games { GameView }

pub view Notices(game: GameView, mine: VillageNumber) {
  live statuses = game.proposals.map(proposal => proposal.status)
  var known = @statuses

  task announce {
    restart on @statuses

    for number, status in @statuses {
      if @known.get(number) != :open or not game.proposals[number].names(mine) { continue }
      if news(game, mine, status) is some(words) { toasts.show("Proposal {number + 1} {words}.") }
    }

    @known = @statuses
  }
}

fn news(game: GameView, mine: VillageNumber, status: Status) -> Text? {
  match status {
    :binds => "is now a deal"
    :declined(by) if by != mine => "was turned down by {game.seats[by].village}"
    :lapsed if game.stage is :bargaining => "has lapsed, since a village in it made another deal"
    else => none
  }
}
