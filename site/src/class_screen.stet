// A class, as its facilitator runs it.
import fields
import router
import extra/data_table
import widgets/dialog
import ../../share/valleys { Valley }
import ../../src/class_seats
import ../../src/classes { ClassView, TableSummary }
import ../../src/deals
import ./board { Emblem }
import ./invitation_parts { InvitationCard }
import ./layout { Shell }
import ./presses { as_shown }
import ./questions { confirm_deleting, confirm_ending, confirm_opening }
import ./stage_badge { StageBadge }

view ClassScreen(id: Text) at "/classes/{id}" in Shell {
  live class = await Server.classes.one(id)

  <title>{@class.title}</title>
  <main class="game">
    <header>
      <hgroup><h1>{@class.title}</h1><p role="status">{situation(@class)}</p></hgroup>
      <ClassButtons shown={@class}/>
    </header>
    <div class="panel">
      if @class.invitation is some(code) {
        <InvitationCard
          code={code}
          path="/classes/join/{code}"
          on.replace={await Server.class_seats.replace_invitation(id)}
        />
      }
      <Tables valley={@class.valley} tables={@class.tables}/>
    </div>
  </main>
}

// A class has an invitation for just as long as it runs, so `classes.one` sends no other sign.
fn has_ended(class: ClassView) -> Bool { class.invitation is none }

fn situation(class: ClassView) -> Text {
  if has_ended(class) { return "The class has ended." }
  seats = class.tables.flat_map(table => copy table.seats)
  "{seats.count(seat => seat.player is not none)} of {seats.size} seats are taken."
}

fn can_open(table: TableSummary) -> Bool {
  table.stage is :setting_up and table.seats.all(seat => seat.player is not none)
}

view ClassButtons(shown: ClassView) {
  live full_tables = shown.tables.filter(can_open)

  fn open_full() {
    seen = as_shown(@full_tables)
    numbers = seen.value.map(table => "{table.number}").join(", ")
    question = if seen.value.size == 1 { "Open table {numbers}?" } else { "Open tables {numbers}?" }
    detail = "Their players can't change after this. Latecomers can still join the other tables."
    if await dialog.confirm(question, detail: detail, accept: "Open") {
      await Server.classes.open_full(shown.id, seen)
    }
  }

  fn end() {
    detail = "The invitation and all bargaining will end, and tables that haven't opened never will. Everyone with a seat will see the comparison."
    if await dialog.confirm(
      "End the class now?",
      detail: detail,
      accept: "End it",
      is_destructive: true,
    ) {
      await Server.classes.end(shown.id)
    }
  }

  fn delete() {
    seen = as_shown(shown.tables.map(table => table.stage))
    if await confirm_deleting(shown.title, "Its tables, their deals and their talk") {
      await Server.classes.delete(shown.id, seen)
      router.replace("/")
    }
  }

  <div class="row end">
    if shown.tables.all(table => table.stage is not :bargaining) {
      <button class="ghost" on.click={await delete()}>"Delete"</button>
    }
    <a class="button" class.primary={has_ended(shown)} href="/classes/{shown.id}/comparison">
      "Compare the tables"
    </a>
    if not has_ended(shown) {
      <button on.click={await end()}>"End the class"</button>
      <button class="primary" disabled={@full_tables.is_empty()} on.click={await open_full()}>
        "Open the full tables"
      </button>
    }
  </div>
}

pub data TableLine { number: Int }

pub TableLine is fields.Fields

view Tables(valley: Valley, tables: [TableSummary]) {
  live columns = [
    data_table.column("table", "Table", has_data: false),
    data_table.column("stage", "Stage", cell_class: "card-top", has_data: false),
    data_table.column("players", "Players", cell_class: "wrap", has_data: false),
    data_table.column("deals", "Villages with a deal", has_data: false),
    data_table.actions_column("Open or end", width: 96),
  ]
  live lines = tables.map(it => TableLine { number: it.number })
  live table = data_table.table(@lines, line => "{line.number}", @columns)

  <data_table.Table table={@table} label="Tables" class="class-tables">
    view cell(line, field) {
      summary = tables[line.number - 1]
      match field {
        "table" => <a href="/games/{summary.id}">"Table {summary.number}"</a>
        "stage" => <StageBadge stage={summary.stage}/>
        "players" => <Players valley={valley} table={summary}/>
        "deals" => "{summary.settled_count} of {summary.seats.size}"
        else => <TableButton table={summary}/>
      }
    }
  </data_table.Table>
}

// This goes by the class's map, so that a village has the same color and column at every table.
view Players(valley: Valley, table: TableSummary) {
  <ul class="players">
    for number, village in valley.villages key number {
      if table.seats.first_where(it => it.village == village.name) is some(seat) {
        <li class="named" class.muted={seat.player is none}>
          <Emblem number={number} name={seat.village}/>
          <span>{seat.player else "No player"} <small>{seat.village}</small></span>
        </li>
      } else {
        <li aria-hidden="true"></li>
      }
    }
  </ul>
}

view TableButton(table: TableSummary) {
  fn open() {
    seen = as_shown(table.seats)
    if await confirm_opening("Open table {table.number}?") {
      await Server.deals.open(table.id, seen)
    }
  }

  fn end() {
    if await confirm_ending("End table {table.number} now?") { await Server.deals.end(table.id) }
  }

  match table.stage {
    :setting_up if can_open(table) => <button
      class="small"
      aria-label="Open table {table.number}"
      on.click={await open()}
    >
      "Open"
    </button>
    :bargaining => <button
      class="small"
      aria-label="End table {table.number}"
      on.click={await end()}
    >
      "End"
    </button>
    else => {}
  }
}
