// One proposal: who would pay what, who has answered, and who could do better.
import icons { Icon }
import page { Window }
import widgets/dialog
import ../../share/groups { Group, VillageNumber }
import ../../share/proposals { Proposal }
import ../../share/survey { Survey }
import ../../src/deals
import ../../src/games { GameView }
import ./board { Emblem }
import ./composer { Offer }
import ./objection_list { ObjectionList, Saving }
import ./pictures { Focus }

// `on.rework` asks for these terms to be put in the form, to start a new proposal from.
pub view ProposalCard(
  game: GameView,
  survey: Survey,
  number: Int,
  proposal: Proposal,
  focus: Focus?,
  on.show: Focus,
  on.rework: Offer,
) {
  live is_shown = focus?.number == number
  live breakaway = if @is_shown and focus is some(it) { it.breakaway } else { none }

  <article id="proposal-{number + 1}" class="card proposal" class.shown={@is_shown}>
    <header>
      <hgroup>
        <h3>"Proposal {number + 1}"</h3>
        <p>"by {game.seats[proposal.proposer].village}, for {proposal.terms.total()} crowns"</p>
      </hgroup>
      <StatusBadge game={game} proposal={proposal}/>
      <button
        class="ghost small"
        aria-label="Draw proposal {number + 1}"
        aria-pressed={@is_shown and @breakaway is none}
        on.click={
          on.show(Focus { number })
          Window.scroll_into_view("map")
        }
      >
        <Icon name={icons.map}/><span class="wide-only">"Draw"</span>
      </button>
    </header>
    <ul class="shares">
      for village in proposal.terms.group.members() {
        <PartnerRow game={game} survey={survey} proposal={proposal} village={village}/>
      }
    </ul>
    if proposal.status is :open and game.my_village is some(mine) and proposal.names(mine) {
      <div class="row">
        <Answers game={game} number={number} proposal={proposal} mine={mine}/>
        <button
          class="ghost"
          aria-label="Counter proposal {number + 1}"
          on.click={on.rework(Offer.from(proposal.terms))}
        >
          "Counter"
        </button>
        if @breakaway is some(group) and group.has(mine) {
          <button
            class="ghost"
            on.click={on.rework(Offer.suggested(survey, group, :by_contribution))}
          >
            "Break away"
          </button>
        }
      </div>
    }
    if proposal.terms.group.size() > 1 {
      <ObjectionList
        survey={survey}
        terms={proposal.terms}
        drawn={@breakaway}
        on.draw={on.show(Focus { number, breakaway: value })}
      />
    }
  </article>
}

view StatusBadge(game: GameView, proposal: Proposal) {
  match proposal.status {
    :open
      if game.my_village is some(mine) and proposal.waits_for(mine) => <span class="badge primary">
        "For you to answer"
      </span>
    :open => {}
    :binds => <span class="badge success">"Deal"</span>
    :declined(by) if by == proposal.proposer => <span class="badge">"Withdrawn"</span>
    :declined(by) => <span class="badge">"Declined by {game.seats[by].village}"</span>
    :lapsed => <span class="badge">"Lapsed"</span>
  }
}

view PartnerRow(game: GameView, survey: Survey, proposal: Proposal, village: VillageNumber) {
  live seat = game.seats[village]
  live share = proposal.terms.shares[village]

  <li class.mine={game.my_village == village}>
    <Emblem number={village} name={@seat.village}/>
    <span class="who">
      {@seat.village}
      <small>
        if game.my_village == village { "you" } else { {@seat.player else ""} }
      </small>
    </span>
    if proposal.status is :open {
      if proposal.accepted.has(village) {
        <span class="status success">"Accepted"</span>
      } else {
        <span class="status">"Waiting"</span>
      }
    }
    <Saving amount={survey.price(Group.only(village)) - @share}/>
    <strong class="pays">"{@share}"</strong>
  </li>
}

// What it's called when a village closes a proposal. `verb` goes before the proposal's number.
table Refusal | label: Str | verb: Str {
  decline     | "Decline"  | "Decline"
  withdraw    | "Withdraw" | "Withdraw"
  back_out    | "Back out" | "Back out of"
}

fn refusal_by(village: VillageNumber, proposal: Proposal) -> Refusal {
  if proposal.proposer == village { return :withdraw }
  if proposal.accepted.has(village) { :back_out } else { :decline }
}

view Answers(game: GameView, number: Int, proposal: Proposal, mine: VillageNumber) {
  live refusal = refusal_by(mine, proposal)

  // Cards move as others close, so each question repeats what's being answered.
  fn accept() {
    question = "Accept proposal {number + 1}, and pay {proposal.terms.shares[mine]} crowns?"
    detail = "It binds as soon as every village in it has accepted, and can't be undone after that."
    if await dialog.confirm(question, detail: detail, accept: "Accept") {
      await Server.deals.accept(game.id, number)
    }
  }

  fn decline() {
    (proposer, share) = (game.seats[proposal.proposer].village, proposal.terms.shares[mine])
    question =
      "{@refusal.verb} proposal {number + 1} by {proposer}, in which you'd pay {share} crowns?"
    detail = "This closes it for everyone, and can't be undone."
    if await dialog.confirm(
      question,
      detail: detail,
      accept: @refusal.label,
      is_destructive: true,
    ) {
      await Server.deals.decline(game.id, number)
    }
  }

  if proposal.waits_for(mine) {
    <button class="primary" aria-label="Accept proposal {number + 1}" on.click={await accept()}>
      "Accept"
    </button>
  }
  <button aria-label="{@refusal.verb} proposal {number + 1}" on.click={await decline()}>
    {@refusal.label}
  </button>
}
