// What each village pays, and once the game has ended, how that compares with what was possible.
import fields
import extra/data_table
import ../../share/groups { Group, VillageNumber }
import ../../share/outcomes { find_stable_split, payments, terms_for }
import ../../share/survey { Survey }
import ../../share/terms { Terms }
import ../../src/games { GameView }
import ./board { Emblem }
import ./objection_list { ObjectionList }

pub data StandingsLine {
  number: Int,
  village: Text,
  player: Text,
  deal: Text,
  alone: Int,
  pays: Int,
  saves: Int,
}

pub StandingsLine is fields.Fields

fn standings(game: GameView, survey: Survey) -> List<StandingsLine> {
  game.valley.everyone().members().map(village => {
    terms = terms_for(survey, game.proposals, village)
    (alone, pays) = (survey.price(Group.only(village)), terms.shares[village])
    seat = game.seats[village]
    StandingsLine {
      number: village,
      village: seat.village,
      player: seat.player else "",
      deal: deal_name(game, village),
      alone,
      pays,
      saves: alone - pays,
    }
  })
}

fn deal_name(game: GameView, village: VillageNumber) -> Text {
  number = game.proposals.find_where(it => it.status is :binds and it.names(village))
    else return if game.stage is :finished { "Builds alone" } else { "No deal yet" }

  if game.proposals[number].terms.group.size() == 1 {
    "Builds alone"
  } else {
    "Proposal {number + 1}"
  }
}

// `drawn` is the objection that's on the map. `on.explore` asks to see other terms in the form.
pub view Standings(
  game: GameView,
  survey: Survey,
  drawn: Group?,
  on.draw: Group?,
  on.explore: Terms,
) {
  live rows = standings(game, survey)
  live columns = [
    data_table.column("village", "Village"),
    data_table.column("deal", "Deal"),
    data_table.column("alone", "Alone", cell_class: "wide-only"),
    data_table.column("pays", "Pays"),
    data_table.column("saves", "Saves"),
  ]
  live table = data_table.table(@rows, row => copy row.village, @columns)

  <div class="panel standings">
    <dl class="stats">
      <div><dt>"Each alone"</dt><dd>"{@rows.sum(row => row.alone)}"</dd></div>
      <div>
        <dt>
          if game.stage is :finished { "Paid in all" } else { "As it stands" }
        </dt>
        <dd>"{@rows.sum(row => row.pays)}"</dd>
      </div>
      <div><dt>"Least possible"</dt><dd>"{survey.price(survey.valley.everyone())}"</dd></div>
    </dl>
    <data_table.Table table={@table} label="Villages">
      view cell(row, field) {
        match field {
          "village" => {
            <span class="named">
              <Emblem number={row.number} name={row.village}/>
              <span class="names"><span>{row.village}</span> <small>{row.player}</small></span>
            </span>
          }
          else => "{@table.cell_text(row, field)}"
        }
      }
    </data_table.Table>
    if game.stage is :finished {
      <section class="card">
        <h2>"Could anyone have done better?"</h2>
        <ObjectionList
          survey={survey}
          terms={payments(survey, game.proposals)}
          drawn={drawn}
          on.draw={on.draw(value)}
        />
        <StableSplit
          survey={survey}
          paid={@rows.sum(row => row.pays)}
          on.explore={on.explore(value)}
        />
      </section>
    }
  </div>
}

view StableSplit(survey: Survey, paid: Int, on.explore: Terms) {
  live stable = find_stable_split(survey)
  live missed = paid - survey.price(survey.valley.everyone())

  <p>
    if @missed > 0 {
      "One network for everyone would have cost {@missed} crowns less."
    } else {
      "Between you, you paid the least that's possible."
    }
  </p>
  if @stable is some(terms) {
    <div><button on.click={on.explore(terms)}>"See a split that no group would leave"</button></div>
  } else {
    <p class="muted">
      "On this map, however one network is split in whole crowns, some group could build for less."
    </p>
  }
}
