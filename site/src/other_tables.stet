// Sets one row of a class's comparison beside the other rows that have just the same villages.
import ../../share/means { mean_in_tenths }
import ../../share/terms { Share }
import ../../src/comparison { TableResult }

// What a village pays here, and at how many of the other tables it pays less, the same and more.
pub data Placing { pays: Share, mean_in_tenths: Int, less: Int, same: Int, more: Int }

pub fn others_of(own: TableResult, results: [TableResult]) -> List<TableResult> {
  results.filter(it => it.number != own.number and losses(it) == losses(own))
}

fn losses(result: TableResult) -> List<Bool> { result.pays.map(amount => amount is none) }

// `village` is numbered as on the class's map. Returns none if the table lost it, or has no others.
pub fn placing_of(own: TableResult, results: [TableResult], village: Int) -> Placing? {
  require 0 <= village < own.pays.size

  pays = try own.pays[village]
  amounts =
    others_of(own, results).map(it => it.pays[village] else panic("it has this village too"))
  if amounts.is_empty() { return none }
  Placing {
    pays,
    mean_in_tenths: mean_in_tenths(amounts),
    less: amounts.count(amount => amount < pays),
    same: amounts.count(amount => amount == pays),
    more: amounts.count(amount => amount > pays),
  }
}
