// How a class's tables came out, side by side. It names no people.
import server/backend { User }
import ../share/groups { Group, VillageNumber }
import ../share/proposals { deal_of }
import ../share/terms { Share, Terms }
import ../share/valleys { Valley }
import ./access { Table }
import ./bargain { Bargain }
import ./state { State }

// Villages are numbered as on the class's map, whichever the table has lost.
pub data TableResult {
  key number: Int,
  pays: List<Share?>,  // none for a village that it lost
  partnerships: List<Group>,
  total: Int,
  above_least: Int,
  objection_count: Int,
}

// What one village paid, over the tables that kept every village.
pub data Spread { lowest: Int, mean_in_tenths: Int, highest: Int }

// `spreads` is by village.
pub data Comparison {
  title: Text,
  valley: Valley,
  results: List<TableResult>,
  spreads: List<Spread?>,
  own_table: Int?,  // none for the facilitator
}

export query of_class(user: User, db: State, id: Text) -> Comparison {
  (class, tables) = access.compared(db, user, id)
  results = tables.filter_map(table => result_of(class.valley, table))
  Comparison {
    title: class.title,
    valley: class.valley,
    results,
    spreads: List.filled_by(class.valley.villages.size, village => spread_of(results, village)),
    own_table: access.own_table(db, user, id, class)?.number,
  }
}

// Returns none unless the table has finished. This runs again after every save, for everyone who is
// looking, so it goes by the prices that the table saved and doesn't survey its map.
pub fn result_of(class_valley: Valley, table: Table) -> TableResult? {
  if table.game.stage() is not :finished { return none }
  (valley, bargain) = (table.game.valley, try table.game.bargain)
  everyone = valley.everyone()
  paid = Terms.of(everyone, everyone.members().map(village => payment(bargain, village)))
  places = class_valley.villages.map(village => valley.villages.find(village))
  TableResult {
    number: table.number,
    pays: places.map(place => place.map(village => paid.shares[village])),
    partnerships: partnerships(bargain, places),
    total: paid.total(),
    above_least: paid.total() - bargain.prices[everyone.bits],
    objection_count: everyone.parts().count(part => bargain.prices[part.bits] < paid.charge(part)),
  }
}

fn payment(bargain: Bargain, village: VillageNumber) -> Share {
  deal_of(bargain.proposals, village)?.terms.shares[village]
    else bargain.prices[Group.only(village).bits]
}

// `places` has each of the class's villages' numbers at this table. The deals go in the map's
// order, which doesn't tell who dealt first.
fn partnerships(bargain: Bargain, places: [Int?]) -> List<Group> {
  bargain.proposals
    .filter(it => it.status is :binds and it.terms.group.size() > 1)
    .map(deal => renumbered(deal.terms.group, places))
    .sorted_by(group => group.bits.trailing_zeros())
}

fn renumbered(group: Group, places: [Int?]) -> Group {
  var found = groups.nobody
  for village, place in places {
    if place is some(number) and group.has(number) { found = found.plus(Group.only(village)) }
  }

  found
}

// Returns none if no finished table kept every village.
fn spread_of(results: [TableResult], village: VillageNumber) -> Spread? {
  whole = results.filter(it => it.pays.all(amount => amount is not none))
  spread(whole.filter_map(it => it.pays[village]))
}

fn spread(amounts: [Share]) -> Spread? {
  (lowest, highest, count) = (try amounts.min(), try amounts.max(), amounts.size)
  Spread { lowest, mean_in_tenths: (20 * amounts.sum() + count) / (2 * count), highest }
}

expect spread([]) is none
expect spread([54, 50, 75, 90]) == Spread { lowest: 50, mean_in_tenths: 673, highest: 90 }
expect spread([0, 0, 1])?.mean_in_tenths == 3 and spread([0, 1, 1])?.mean_in_tenths == 7
