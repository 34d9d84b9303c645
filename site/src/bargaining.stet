// A game whose bargaining has opened: the map, and beside it a panel with tabs.
import widgets/dialog
import widgets/tabs
import ../../share/groups { Group, VillageNumber }
import ../../share/outcomes { terms_for }
import ../../share/proposals { settled }
import ../../share/survey { Survey }
import ../../share/terms { Terms }
import ../../src/deals
import ../../src/games { GameView }
import ../../src/talk { ShownRemark }
import ./composer { Composer, Offer }
import ./deal_map { DealMap, Picture }
import ./proposal_card { Focus }
import ./proposal_list { ProposalList }
import ./standings { Standings }
import ./table_talk { TableTalk }

type Tab = proposals | split | standings | talk

pub view Bargaining(game: GameView, survey: Survey, remarks: [ShownRemark]) {
  var tab = if game.stage is :finished { Tab.standings } else { Tab.proposals }
  var offer = Offer.suggested(survey, game.my_village.map(it => Group.only(it)) else groups.nobody)
  var chosen: Focus? = none
  var regret: Group? = none  // the objection to the outcome that's on the map

  live built = built_in(game, survey)
  live taken = if game.stage is :finished { groups.nobody } else { settled(game.proposals) }
  live may_propose =
    game.stage is :bargaining and game.my_village is some(mine) and not @taken.has(mine)
  live open_count = game.proposals.count(it => it.status is :open)
  live focus = @chosen else first_to_answer(game)
  live picture = match @tab {
    :proposals | :talk => picture_of(game, @built, @focus)
    :split => @offer.picture(survey, @built)
    :standings => Picture { ..picture_of(game, @built, none), breakaway: @regret }
  }

  // When the proposal that was chosen closes, the map moves on from it.
  live open_choice = @chosen is some(it) and game.proposals[it.number].status is :open
  task move_on {
    restart on @open_count

    if not @open_choice { @chosen = none }
  }

  live is_finished = game.stage is :finished
  task show_results {
    run while @is_finished

    @tab = :standings
  }

  live latest_remark = remarks.last()?.number else 0
  var read_through = @latest_remark
  live unread = remarks.count(remark => remark.number > @read_through and not remark.is_mine)
  task mark_read {
    run while @tab is :talk
    restart on @latest_remark

    @read_through = @latest_remark
  }

  fn press(village: VillageNumber) {
    if @taken.has(village) and not @offer.group.has(village) { return }
    if @tab is :split or not @offer.group.has(village) { @offer = @offer.toggled(survey, village) }
    @tab = :split
  }

  <div class="table">
    <DealMap survey={survey} picture={@picture} on.press={press(value)}/>
    <div class="panel">
      <tabs.Tabs
        id="panel"
        aria-label="Panel"
        items={Tab.all}
        selected={@tab}
        on.select={@tab = value}
      >
        view label(item) {
          match item {
            :proposals => if @open_count > 0 { "Proposals ({@open_count})" } else { "Proposals" }
            :talk => if @unread > 0 { "Talk ({@unread})" } else { "Talk" }
            :standings => if game.stage is :finished { "Results" } else { "Standings" }
            :split => if @may_propose { "Make a proposal" } else { "Try a split" }
          }
        }
      </tabs.Tabs>
      <tabs.Panel id="panel">
        match @tab {
          :proposals => {
            <ProposalList
              game={game}
              survey={survey}
              focus={@focus}
              on.show={@chosen = value}
              on.rework={
                @offer = value
                @tab = :split
              }
            />
          }
          :split => {
            <Composer survey={survey} offer={edit @offer} taken={@taken}>
              if @may_propose and game.my_village is some(mine) {
                <ProposeButton
                  game={game}
                  survey={survey}
                  offer={@offer}
                  mine={mine}
                  on.done={
                    @chosen = Focus { number: value }
                    @tab = :proposals
                  }
                />
              }
            </Composer>
          }
          :talk => <TableTalk game={game} remarks={remarks}/>
          :standings => {
            <Standings
              game={game}
              survey={survey}
              drawn={@regret}
              on.draw={@regret = value}
              on.explore={
                @offer = Offer.from(value)
                @tab = :split
              }
            />
          }
        }
      </tabs.Panel>
    </div>
  </div>
}

// The oldest proposal that waits for this person, or else the oldest that's open.
fn first_to_answer(game: GameView) -> Focus? {
  waiting = game.proposals.find_where(it => game.my_village is some(mine) and it.waits_for(mine))
  Focus { number: try (waiting else game.proposals.find_where(it => it.status is :open)) }
}

// The deals that bind. Once the game has ended, every other village builds alone.
fn built_in(game: GameView, survey: Survey) -> List<Terms> {
  deals = game.proposals.filter(it => it.status is :binds).map(it => copy it.terms)
  if game.stage is not :finished { return deals }
  left_out = game.valley.everyone().minus(settled(game.proposals))
  deals + left_out.members().map(village => terms_for(survey, game.proposals, village))
}

fn picture_of(game: GameView, built: List<Terms>, focus: Focus?) -> Picture {
  if focus is some(Focus { number, breakaway }) and game.proposals.get(number) is some(proposal) {
    names = game.valley.names_of(proposal.terms.group)
    caption = "Proposal {number + 1} brings water to {names} for {proposal.terms.total()} crowns."
    return Picture { caption, built, terms: proposal.terms, breakaway }
  }

  caption = if game.stage is :finished {
    "These are the pipes that were built, and what each village paid. Each deal lays its own."
  } else {
    "Each figure is what that village pays in its deal, or else would pay alone."
  }

  Picture { caption, built }
}

// `on.done` gets the new proposal's number.
view ProposeButton(
  game: GameView,
  survey: Survey,
  offer: Offer,
  mine: VillageNumber,
  on.done: Int,
) {
  live is_alone = offer.group == Group.only(mine)
  live gone = offer.group.minus(game.valley.everyone().minus(settled(game.proposals)))

  fn propose() {
    terms = offer.terms()
    if @is_alone {
      question = "Build alone, and pay {terms.total()} crowns?"
      detail = "This binds at once, and you can't join a deal afterward."
      if not await dialog.confirm(question, detail: detail, accept: "Build it") { return }
    }

    number = await Server.deals.propose(game.id, terms)
    await on.done(number)
  }

  <div class="row propose">
    <button
      class.primary={not @is_alone}
      disabled={
        not offer.group.has(mine) or not @gone.is_empty() or offer.problem(survey) is not none
      }
      on.click={await propose()}
    >
      if @is_alone { "Build alone" } else { "Propose" }
    </button>
    <p class="muted">
      if not @gone.is_empty() {
        "Leave out {game.valley.names_of(@gone)}, now in a deal."
      } else if not offer.group.has(mine) {
        "You can only propose a partnership that {game.seats[mine].village} is in."
      } else if @is_alone {
        "Or tick some partners, and share the cost."
      } else {
        "Proposing counts as accepting."
      }
    </p>
  </div>
}
