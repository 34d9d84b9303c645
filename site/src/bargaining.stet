// A game whose bargaining has opened: the map, and beside it a panel with tabs.
import widgets/dialog
import widgets/tabs
import ../../share/groups { Group, VillageNumber }
import ../../share/proposals { settled }
import ../../share/survey { Survey }
import ../../src/deals
import ../../src/games { GameView }
import ./composer { Composer, Offer }
import ./deal_map { DealMap, Picture }
import ./proposal_card { Focus }
import ./proposal_list { ProposalList }

type Tab = proposals | split

pub view Bargaining(game: GameView, survey: Survey) {
  var tab = Tab.proposals
  var offer = Offer.suggested(survey, game.my_village.map(it => Group.only(it)) else groups.nobody)
  var chosen: Focus? = none

  live deals = game.proposals.filter(it => it.status is :binds).map(it => copy it.terms)
  live taken = if game.stage is :finished { groups.nobody } else { settled(game.proposals) }
  live may_propose =
    game.stage is :bargaining and game.my_village is some(mine) and not @taken.has(mine)
  live open_count = game.proposals.count(it => it.status is :open)
  live focus = @chosen else first_to_answer(game)
  live picture = if @tab is :split {
    @offer.picture(survey, @deals)
  } else {
    picture_of(game, @focus)
  }

  // When the proposal that was chosen closes, the map moves on from it.
  live open_choice = @chosen is some(it) and game.proposals[it.number].status is :open
  task move_on {
    restart on @open_count

    if not @open_choice { @chosen = none }
  }

  fn press(village: VillageNumber) {
    if @taken.has(village) and not @offer.group.has(village) { return }
    if @tab is :split or not @offer.group.has(village) { @offer = @offer.toggled(survey, village) }
    @tab = :split
  }

  <div class="table">
    <DealMap survey={survey} picture={@picture} on.press={press(value)}/>
    <div class="panel">
      <tabs.Tabs
        id="panel"
        aria-label="Panel"
        items={Tab.all}
        selected={@tab}
        on.select={@tab = value}
      >
        view label(item) {
          match item {
            :proposals => if @open_count > 0 { "Proposals ({@open_count})" } else { "Proposals" }
            :split => if @may_propose { "Make a proposal" } else { "Try a split" }
          }
        }
      </tabs.Tabs>
      <tabs.Panel id="panel">
        match @tab {
          :proposals => {
            <ProposalList
              game={game}
              survey={survey}
              focus={@focus}
              on.show={@chosen = value}
              on.rework={
                @offer = value
                @tab = :split
              }
            />
          }
          :split => {
            <Composer survey={survey} offer={edit @offer} taken={@taken}>
              if @may_propose and game.my_village is some(mine) {
                <ProposeButton
                  game={game}
                  survey={survey}
                  offer={@offer}
                  mine={mine}
                  on.done={
                    @chosen = Focus { number: value }
                    @tab = :proposals
                  }
                />
              }
            </Composer>
          }
        }
      </tabs.Panel>
    </div>
  </div>
}

// The oldest proposal that waits for this person, or else the oldest that's open.
fn first_to_answer(game: GameView) -> Focus? {
  waiting = game.proposals.find_where(it => game.my_village is some(mine) and it.waits_for(mine))
  Focus { number: try (waiting else game.proposals.find_where(it => it.status is :open)) }
}

fn picture_of(game: GameView, focus: Focus?) -> Picture {
  built = game.proposals.filter(it => it.status is :binds).map(it => copy it.terms)
  if focus is some(Focus { number, breakaway }) and game.proposals.get(number) is some(proposal) {
    names = game.valley.names_of(proposal.terms.group)
    caption = "Proposal {number + 1} brings water to {names} for {proposal.terms.total()} crowns."
    return Picture { caption, built, terms: proposal.terms, breakaway }
  }

  Picture {
    caption: "Each figure is what that village pays in its deal, or else would pay alone.",
    built,
  }
}

// `on.done` gets the new proposal's number.
view ProposeButton(
  game: GameView,
  survey: Survey,
  offer: Offer,
  mine: VillageNumber,
  on.done: Int,
) {
  live is_alone = offer.group == Group.only(mine)
  live gone = offer.group.minus(game.valley.everyone().minus(settled(game.proposals)))

  fn propose() {
    terms = offer.terms()
    if @is_alone {
      question = "Build alone, and pay {terms.total()} crowns?"
      detail = "This binds at once, and you can't join a deal afterward."
      if not await dialog.confirm(question, detail: detail, accept: "Build it") { return }
    }

    number = await Server.deals.propose(game.id, terms)
    await on.done(number)
  }

  <div class="row propose">
    <button
      class.primary={not @is_alone}
      disabled={
        not offer.group.has(mine) or not @gone.is_empty() or offer.problem(survey) is not none
      }
      on.click={await propose()}
    >
      if @is_alone { "Build alone" } else { "Propose" }
    </button>
    <p class="muted">
      if not @gone.is_empty() {
        "Leave out {game.valley.names_of(@gone)}, now in a deal."
      } else if not offer.group.has(mine) {
        "You can only propose a partnership that {game.seats[mine].village} is in."
      } else if @is_alone {
        "Or tick some partners, and share the cost."
      } else {
        "Proposing counts as accepting."
      }
    </p>
  </div>
}
