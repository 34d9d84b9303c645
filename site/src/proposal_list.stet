// A game's proposals: those that are open, then the deals, and then the rest if they're asked for.
import ../../share/proposals { Status }
import ../../share/survey { Survey }
import ../../src/games { GameView }
import ./composer { Offer }
import ./pictures { Focus }
import ./proposal_card { ProposalCard }

type Shelf = open | deals | closed

table shelf_for(status: Status) -> Shelf {
  :open  => :open
  :binds => :deals
  else   => :closed
}

pub view ProposalList(
  game: GameView,
  survey: Survey,
  focus: Focus?,
  on.show: Focus,
  on.rework: Offer,
) {
  var shows_closed = false

  <div class="panel" tabindex="-1">
    for shelf in Shelf.all {
      count = game.proposals.count(proposal => shelf_for(proposal.status) == shelf)
      match shelf {
        :open if count == 0 and game.stage is :bargaining => <p class="empty">
          "No proposal is open. Press villages on the map to see what they'd pay together."
        </p>
        :deals if count > 0 => <h2>"Deals that bind"</h2>
        :closed if count > 0 => {
          <button
            class="link"
            aria-expanded={@shows_closed}
            on.click={@shows_closed = not @shows_closed}
          >
            "{if @shows_closed { "Hide" } else { "Show" }} {count.with_noun("closed proposal", "closed proposals")}"
          </button>
        }
        else => {}
      }
      if shelf is not :closed or @shows_closed {
        for number, proposal in game.proposals if shelf_for(proposal.status) == shelf key number {
          <ProposalCard
            game={game}
            survey={survey}
            number={number}
            proposal={proposal}
            focus={focus}
            on.show={on.show(value)}
            on.rework={on.rework(value)}
          />
        }
      }
    }
  </div>
}
