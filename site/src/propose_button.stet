// The button that sends an offer, and the reason if it can't be sent.
import widgets/dialog
import ../../share/groups { Group, VillageNumber }
import ../../share/proposals { settled }
import ../../share/survey { Survey }
import ../../src/deals
import ../../src/games { GameView }
import ./composer { Offer }

// `on.done` gets the new proposal's number.
pub view ProposeButton(
  game: GameView,
  survey: Survey,
  offer: Offer,
  mine: VillageNumber,
  on.done: Int,
) {
  live is_alone = offer.group == Group.only(mine)
  live gone = offer.group.minus(game.valley.everyone().minus(settled(game.proposals)))

  fn propose() {
    terms = offer.terms()
    if @is_alone {
      question = "Build alone, and pay {terms.total()} crowns?"
      detail = "This binds at once, and you can't join a deal afterward."
      if not await dialog.confirm(question, detail: detail, accept: "Build it") { return }
    }

    number = await Server.deals.propose(game.id, terms)
    await on.done(number)
  }

  <div class="row propose">
    <button
      class.primary={not @is_alone}
      disabled={
        not offer.group.has(mine) or not @gone.is_empty() or offer.problem(survey) is not none
      }
      on.click={await propose()}
    >
      if @is_alone { "Build alone" } else { "Propose" }
    </button>
    <p class="muted">
      if not @gone.is_empty() {
        "Leave out {game.valley.names_of(@gone)}, now in a deal."
      } else if not offer.group.has(mine) {
        "You can only propose a partnership that {game.seats[mine].village} is in."
      } else if @is_alone {
        "Or tick some partners, and share the cost."
      } else {
        "Proposing counts as accepting."
      }
    </p>
  </div>
}
