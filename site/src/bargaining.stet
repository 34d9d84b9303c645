// A game whose bargaining has opened: the map, and beside it a panel with tabs.
import widgets/tabs
import ../../share/groups { Group, VillageNumber }
import ../../share/proposals { settled }
import ../../share/survey { Survey }
import ../../src/games { GameView }
import ../../src/talk { ShownRemark }
import ./composer { Composer, Offer }
import ./deal_map { DealMap, Picture }
import ./notices { Notices }
import ./other_tables_card { OtherTablesCard }
import ./pictures { Focus, built_in, first_to_answer, picture_of }
import ./proposal_list { ProposalList }
import ./propose_button { ProposeButton }
import ./standings { Standings }
import ./table_talk { TableTalk }

type Tab = proposals | split | standings | talk

// Each game's split as it was left, by id, so that it outlasts a visit to another screen.
var kept_offers = Map<Text, Offer>()

pub view Bargaining(game: GameView, survey: Survey, remarks: [ShownRemark]) {
  var tab = if game.stage is :finished { Tab.standings } else { Tab.proposals }
  var offer = @kept_offers.get(game.id)
    else Offer.suggested(survey, game.my_village.map(it => Group.only(it)) else groups.nobody)
  var chosen: Focus? = none
  var regret: Group? = none  // the objection to the outcome that's on the map

  live built = built_in(game, survey)
  live taken = if game.stage is :finished { groups.nobody } else { settled(game.proposals) }
  live may_propose =
    game.stage is :bargaining and game.my_village is some(mine) and not @taken.has(mine)
  live open_count = game.proposals.count(it => it.status is :open)
  live focus = @chosen else first_to_answer(game)
  live picture = match @tab {
    :proposals | :talk => picture_of(game, @built, @focus)
    :split => @offer.picture(survey, @built)
    :standings => Picture { ..picture_of(game, @built, none), breakaway: @regret }
  }

  task keep_offer {
    restart on @offer

    @kept_offers[game.id] = @offer
  }

  // At any news, the map moves on from a proposal that has closed. Several moves may come at once.
  live statuses = game.proposals.map(proposal => proposal.status)
  task move_on {
    restart on @statuses

    if @chosen is some(it)
        and game.proposals.get(it.number) is some(shown)
        and shown.status is not :open {
      @chosen = none
    }
  }

  live is_finished = game.stage is :finished
  task show_results {
    run while @is_finished

    @tab = :standings
  }

  live latest_remark = remarks.last()?.number else 0
  var read_through = @latest_remark
  live unread = remarks.count(remark => remark.number > @read_through and not remark.is_mine)
  task mark_read {
    run while @tab is :talk
    restart on @latest_remark

    @read_through = @latest_remark
  }

  fn rework(start: Offer) {
    @offer = start
    @tab = :split
  }

  fn press(village: VillageNumber) {
    if @taken.has(village) and not @offer.group.has(village) { return }
    if @tab is :split or not @offer.group.has(village) { @offer = @offer.toggled(survey, village) }
    @tab = :split
  }

  if game.my_village is some(mine) { <Notices game={game} mine={mine}/> }
  <div class="table">
    <DealMap survey={survey} picture={@picture} on.press={press(value)}/>
    <div class="panel">
      <tabs.Tabs
        id="panel"
        aria-label="Panel"
        items={Tab.all}
        selected={@tab}
        on.select={@tab = value}
      >
        view label(item) {
          match item {
            :proposals => if @open_count > 0 { "Proposals ({@open_count})" } else { "Proposals" }
            :talk => if @unread > 0 { "Talk ({@unread})" } else { "Talk" }
            :standings => if game.stage is :finished { "Results" } else { "Standings" }
            :split => if @may_propose { "Make a proposal" } else { "Try a split" }
          }
        }
      </tabs.Tabs>
      <tabs.Panel id="panel">
        match @tab {
          :proposals => {
            <ProposalList
              game={game}
              survey={survey}
              focus={@focus}
              on.show={@chosen = value}
              on.rework={rework(value)}
            />
          }
          :split => {
            <Composer survey={survey} offer={edit @offer} taken={@taken}>
              if @may_propose and game.my_village is some(mine) {
                <ProposeButton
                  game={game}
                  survey={survey}
                  offer={@offer}
                  mine={mine}
                  on.done={
                    @chosen = Focus { number: value }
                    @tab = :proposals
                  }
                />
              }
            </Composer>
          }
          :talk => <TableTalk game={game} remarks={remarks}/>
          :standings => {
            <Standings
              game={game}
              survey={survey}
              drawn={@regret}
              on.draw={@regret = value}
              on.explore={rework(Offer.from(value))}
            />
            if @is_finished { <OtherTablesCard game={game}/> }
          }
        }
      </tabs.Panel>
    </div>
  </div>
}
