// How a class's tables came out, side by side. It names no people.
import server/backend { User }
import ../share/groups { Group, VillageNumber, max_villages }
import ../share/means { mean_in_tenths }
import ../share/proposals { Proposal, deal_of, is_in_a_deal }
import ../share/terms { Share, Terms }
import ../share/valleys { Valley }
import ./access { Table }
import ./bargain { Bargain }
import ./class { Class }
import ./state { State }

// Villages are numbered as on the class's map, whichever the table has lost.
pub data TableResult {
  key number: Int,
  pays: List<Share?>,  // none for a village that it lost
  partnerships: List<Group>,
  total: Int,
  above_least: Int,
  objection_count: Int,
}

// What one village paid, over the tables that kept every village.
pub data Spread { lowest: Int, mean_in_tenths: Int, highest: Int }

// `spreads` is by village.
pub data Comparison {
  title: Text,
  valley: Valley,
  results: List<TableResult>,
  spreads: List<Spread?>,
  own_table: Int?,  // none for the facilitator
}

export query of_class(user: User, db: State, id: Text) -> Comparison {
  (class, tables) = access.compared(db, user, id)
  rows = tables.map(table => result_of(class.valley, table))
  put_together(class, rows, access.own_table(db, user, id, class)?.number)
}

fn put_together(class: Class, rows: [TableResult?], own_table: Int?) -> Comparison {
  results = rows.filter_map(row => copy row)
  Comparison {
    title: class.title,
    valley: class.valley,
    results,
    spreads: List.filled_by(class.valley.villages.size, village => spread_of(results, village)),
    own_table,
  }
}

// Returns none unless the table has finished. This runs again after every save, for everyone who is
// looking, so it goes by the prices that the table saved and doesn't survey its map.
pub fn result_of(class_valley: Valley, table: Table) -> TableResult? {
  if table.game.stage() is not :finished { return none }
  (valley, bargain) = (table.game.valley, try table.game.bargain)
  (paid, places) = (paid_at(valley, bargain), places_at(class_valley, valley))
  TableResult {
    number: table.number,
    pays: places.map(place => place.map(village => paid.shares[village])),
    partnerships: partnerships(bargain, places),
    total: paid.total(),
    above_least: paid.total() - bargain.prices[valley.everyone().bits],
    objection_count: objection_count(bargain.prices, paid),
  }
}

pub fn paid_at(valley: Valley, bargain: Bargain) -> Terms {
  claim result.group == valley.everyone()
  claim every village in 0..valley.villages.size {
    result.shares[village] == payment(bargain, village)
  }

  Terms.of(valley.everyone(), List.filled_by(valley.villages.size, it => payment(bargain, it)))
}

fn payment(bargain: Bargain, village: VillageNumber) -> Share {
  claim every deal in bargain.proposals {
    if deal.status is :binds and deal.terms.group.has(village) {
      result == deal.terms.shares[village]
    }
  }

  claim is_in_a_deal(bargain.proposals, village)
    or result == bargain.prices[Group.only(village).bits]

  deal_of(bargain.proposals, village)?.terms.shares[village]
    else bargain.prices[Group.only(village).bits]
}

pub fn objection_count(prices: [Int], paid: Terms) -> Int {
  paid.group.parts().count(part => prices[part.bits] < paid.charge(part))
}

// The number that each of the class's villages has at a table, or none if it was removed there.
pub fn places_at(class_valley: Valley, valley: Valley) -> List<VillageNumber?> {
  claim result.size == class_valley.villages.size
  claim every i, village in class_valley.villages {
    (result[i] is none) == not valley.villages.has(village)
      and every number, kept in valley.villages { (kept == village) == (result[i] == number) }
  }

  class_valley.villages.map(village => valley.villages.find(village).map(it => VillageNumber(it)))
}

// The deals go in the map's order, which doesn't tell who dealt first.
fn partnerships(bargain: Bargain, places: [VillageNumber?]) -> List<Group> {
  claim every group in result {
    any deal in bargain.proposals {
      is_partnership(deal) and is_renumbered(deal.terms.group, places, group)
    }
  }

  claim every deal in bargain.proposals {
    if is_partnership(deal) {
      any group in result { is_renumbered(deal.terms.group, places, group) }
    }
  }

  bargain.proposals
    .filter(it => it.status is :binds and it.terms.group.size() > 1)
    .map(deal => renumbered(deal.terms.group, places))
    .sorted_by(group => group.bits.trailing_zeros())
}

spec fn is_partnership(it: Proposal) -> Bool { it.status is :binds and it.terms.group.size() >= 2 }

spec fn is_renumbered(was: Group, places: [VillageNumber?], now: Group) -> Bool {
  every village in 0..max_villages {
    now.has(village) == (places.get(village) is some(some(number)) and was.has(number))
  }
}

fn renumbered(group: Group, places: [VillageNumber?]) -> Group {
  claim is_renumbered(group, places, result)

  var found = groups.nobody
  for village, place in places {
    invariant is_renumbered(group, places[..village], found)

    if place is some(number) and group.has(number) { found = found.plus(Group.only(village)) }
  }

  found
}

// Returns none if no finished table kept every village.
fn spread_of(results: [TableResult], village: VillageNumber) -> Spread? {
  whole = results.filter(it => it.pays.all(amount => amount is not none))
  spread(whole.filter_map(it => it.pays[village]))
}

fn spread(amounts: [Share]) -> Spread? {
  claim (result is none) == amounts.is_empty()
  claim if result is some(it) {
    amounts.has(it.lowest)
      and amounts.has(it.highest)
      and every amount in amounts { it.lowest <= amount <= it.highest }
  }

  // The true mean is less than half a tenth above this one, and no more than half a tenth below.
  claim if result is some(it) {
    (2 * it.mean_in_tenths - 1) * amounts.size
      <= 20 * amounts.sum()
      < (2 * it.mean_in_tenths + 1) * amounts.size
  }

  (lowest, highest) = (try amounts.min(), try amounts.max())
  Spread { lowest, mean_in_tenths: mean_in_tenths(amounts), highest }
}

expect spread([]) is none
expect spread([54, 50, 75, 90]) == Spread { lowest: 50, mean_in_tenths: 673, highest: 90 }
expect spread([0, 0, 1])?.mean_in_tenths == 3 and spread([0, 1, 1])?.mean_in_tenths == 7
