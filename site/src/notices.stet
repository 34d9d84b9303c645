// Tells a player when someone else closes a proposal that names their village. Its card moves out
// of sight then, and they might not notice.
import widgets/toasts
import ../../share/groups { VillageNumber }
import ../../share/proposals { Proposal }
import ../../src/games { GameView }

pub view Notices(game: GameView, mine: VillageNumber) {
  live statuses = game.proposals.map(proposal => proposal.status)
  var known = @statuses

  task announce {
    restart on @statuses

    for number, proposal in game.proposals {
      if @known.get(number) != :open or not proposal.names(mine) { continue }
      if news(game, mine, proposal) is some(words) { toasts.show("Proposal {number + 1} {words}.") }
    }

    @known = @statuses
  }
}

fn news(game: GameView, mine: VillageNumber, proposal: Proposal) -> Text? {
  match proposal.status {
    :binds => "is now a deal"
    :declined(by) if by == mine => none
    :declined(by) if by == proposal.proposer => "was withdrawn by {game.seats[by].village}"
    :declined(by) => "was turned down by {game.seats[by].village}"
    :lapsed if game.stage is :bargaining => "has lapsed, since a village in it made another deal"
    else => none
  }
}
