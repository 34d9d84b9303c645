// How each village of a class's finished table did, beside the other tables. Its figures come from
// the comparison, so it shows nobody more than that does, or any sooner.
import fields
import extra/data_table
import ../../share/means { tenths_text }
import ../../src/comparison { Comparison, TableResult }
import ../../src/games { GameView }
import ./board { Emblem }
import ./other_tables { others_of, placing_of }

pub view OtherTablesCard(game: GameView) {
  table = game.table else return

  <section class="card beside">
    <h2>"Beside the other tables"</h2>
    if game.is_facilitator or table.class_has_ended {
      <Fetched game={game} class_id={table.class_id}/>
    } else {
      <p class="muted">"You can see this once the class has ended."</p>
    }
  </section>
}

view Fetched(game: GameView, class_id: Text) {
  live fetched = Server.comparison.of_class(class_id)

  if @fetched is some(shown) {
    // The table's row may come a moment after the news that it has finished.
    own = shown.results.first_where(it => it.number == game.table?.number) else return
    <Placings game={game} shown={shown} own={own}/>
  } else if @fetched.failure is some(failure) {
    <p class="alert warning">{failure.message}</p>
  }
}

// `number` is the village's at this table.
pub data PlacingLine {
  number: Int,
  village: Text,
  pays: Int,
  mean: Text,
  less: Int,
  same: Int,
  more: Int,
}

pub PlacingLine is fields.Fields

fn lines_of(game: GameView, shown: Comparison, own: TableResult) -> List<PlacingLine> {
  game.valley.everyone().members().filter_map(number => {
    village = game.valley.villages[number]
    place = shown.valley.villages.find(village) else panic("a table only loses villages")
    it = try placing_of(own, shown.results, place)
    PlacingLine {
      number,
      village: village.name,
      pays: it.pays,
      mean: tenths_text(it.mean_in_tenths),
      less: it.less,
      same: it.same,
      more: it.more,
    }
  })
}

view Placings(game: GameView, shown: Comparison, own: TableResult) {
  live other_count = others_of(own, shown.results).size
  live lines = lines_of(game, shown, own)
  live columns = [
    data_table.column("village", "Village", sortable: false),
    data_table.column("pays", "Pays here", sortable: false),
    data_table.column("mean", "Mean there", sortable: false, numeric: true),
    data_table.column("less", "Less there", sortable: false),
    data_table.column("same", "Same there", sortable: false),
    data_table.column("more", "More there", sortable: false),
  ]
  live table = data_table.table(@lines, line => copy line.village, @columns)

  if @other_count == 0 {
    <p class="muted">"No other table to compare with."</p>
    return
  }
  <p class="muted">
    "Compared with {@other_count.with_noun("other finished table", "other finished tables")} with the same villages. "
    "The last three figures count those where a village pays less than here, the same and more."
  </p>
  <data_table.Table table={@table} label="Villages, here and at the other tables" cards={false}>
    view cell(line, field) {
      match field {
        "village" => <span class="named">
          <Emblem number={line.number} name={line.village}/>
          <span>
            {line.village}
            if game.my_village == line.number {
              " " <span class="badge primary yours">"Yours"</span>
            }
          </span>
        </span>
        else => "{@table.cell_text(line, field)}"
      }
    }
  </data_table.Table>
}
