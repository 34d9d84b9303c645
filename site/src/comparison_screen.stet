// A class's finished tables, side by side. It has a screen of its own, which names no people, so
// that it can go on a projector.
import fields
import extra/data_table
import ../../share/groups { Group }
import ../../share/means { tenths_text }
import ../../share/survey { Survey }
import ../../share/terms { Share }
import ../../share/valleys { Valley }
import ../../src/comparison { Comparison, Spread, TableResult }
import ./board { Emblem }
import ./layout { Shell }

view ComparisonScreen(id: Text) at "/classes/{id}/comparison" in Shell {
  live shown = await Server.comparison.of_class(id)

  <title>"{@shown.title}, compared"</title>
  <main class="game comparison">
    <header>
      <hgroup>
        <h1>{@shown.title}</h1>
        <p>
          "What each village pays at each finished table, in crowns."
          if @shown.own_table is some(own) and @shown.results.all(it => it.number != own) {
            " Your table, table {own}, wasn't played."
          }
        </p>
      </hgroup>
      if @shown.own_table is none {
        <a class="button ghost end" href="/classes/{id}">"Back to the class"</a>
      }
    </header>
    <Results shown={@shown}/>
    <header>
      <hgroup>
        <h2>"Village by village"</h2>
        <p>"The lowest, mean and highest count only finished tables that kept every village."</p>
      </hgroup>
    </header>
    <Spreads shown={@shown}/>
  </main>
}

pub data ResultLine {
  number: Int,
  pays: List<Share?>,  // none for a village that the table lost
  together: Text,
  total: Int,
  above_least: Int,
  objection_count: Int,
}

pub ResultLine is fields.Fields

fn line_of(valley: Valley, it: TableResult) -> ResultLine {
  ResultLine {
    number: it.number,
    pays: it.pays,
    together: together(valley, it.partnerships),
    total: it.total,
    above_least: it.above_least,
    objection_count: it.objection_count,
  }
}

const whole_maps = ["All three", "All four", "All five", "All six", "All seven", "All eight"]

fn together(valley: Valley, partnerships: [Group]) -> Text {
  count = valley.villages.size
  if partnerships.is_empty() { return "None" }
  if partnerships == [valley.everyone()] and count > 2 { return whole_maps[count - 3] }
  partnerships.map(group => valley.names_of(group)).join("; ")
}

view Results(shown: Comparison) {
  live lines = shown.results.map(it => line_of(shown.valley, it))
  live has_long_names = shown.valley.villages.any(it => it.name.char_count() > 9)

  // A village's column is known by the village's number.
  live columns = [data_table.column("table", "Table", has_data: false)]
    + List.filled_by(shown.valley.villages.size, village => {
      data_table.column(
        "{village}",
        shown.valley.villages[village].name,
        numeric: true,
        has_data: false,
      )
    })
    + [
      data_table.column("together", "Dealt together", sortable: false, cell_class: "wrap"),
      data_table.column("total", "Total", sortable: false),
      data_table.column("above_least", "Above the least", sortable: false),
      data_table.column(
        "objection_count",
        "Smaller groups that could build for less",
        sortable: false,
      ),
    ]
  live table = data_table.table(@lines, line => "{line.number}", @columns)

  <data_table.Table
    table={@table}
    label="Finished tables"
    empty="No table has finished."
    class={if @has_long_names { "results pin-first long-names" } else { "results pin-first" }}
  >
    view cell(line, field) {
      if field.to_int() is some(village) {
        if line.pays[village] is some(amount) {
          <span>"{amount}"</span>
        } else {
          <span class="lost">"No {shown.valley.villages[village].name}"</span>
        }
      } else if field == "table" {
        "Table {line.number}"
        if shown.own_table == line.number { " " <span class="badge primary yours">"Yours"</span> }
      } else {
        "{@table.cell_text(line, field)}"
      }
    }
  </data_table.Table>
}

pub data SpreadLine {
  number: Int,
  village: Text,
  alone: Int,
  lowest: Text,
  mean: Text,
  highest: Text,
}

pub SpreadLine is fields.Fields

view Spreads(shown: Comparison) {
  // The survey is only worked out once, and not each time that a table finishes.
  live valley = shown.valley
  live survey = Survey(@valley)
  live lines = @valley.everyone().members().map(village => {
    spread = shown.spreads[village]
    SpreadLine {
      number: village,
      village: @valley.villages[village].name,
      alone: @survey.price(Group.only(village)),
      lowest: spread.map(it => "{it.lowest}") else "",
      mean: spread.map(it => tenths_text(it.mean_in_tenths)) else "",
      highest: spread.map(it => "{it.highest}") else "",
    }
  })

  live columns = [
    data_table.column("village", "Village", sortable: false),
    data_table.column("alone", "Alone", sortable: false),
    data_table.column("lowest", "Lowest", sortable: false, numeric: true),
    data_table.column("mean", "Mean", sortable: false, numeric: true),
    data_table.column("highest", "Highest", sortable: false, numeric: true),
  ]
  live table = data_table.table(@lines, line => copy line.village, @columns)

  <data_table.Table table={@table} label="Villages" cards={false} class="spreads">
    view cell(line, field) {
      match field {
        "village" => <span class="named">
          <Emblem number={line.number} name={line.village}/>{line.village}
        </span>
        else => "{@table.cell_text(line, field)}"
      }
    }
  </data_table.Table>
}
