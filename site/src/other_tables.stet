// Sets one row of a class's comparison beside the other rows that have just the same villages.
import ../../share/means { mean_in_tenths }
import ../../share/terms { Share }
import ../../src/comparison { TableResult }

// What a village pays here, and at how many of the other tables it pays less, the same and more.
pub data Placing { pays: Share, mean_in_tenths: Int, less: Int, same: Int, more: Int }

pub fn others_of(own: TableResult, results: [TableResult]) -> List<TableResult> {
  claim result == results.filter(it => is_other(own, it))
  claim every it in result { it.number != own.number }

  results.filter(it => it.number != own.number and losses(it) == losses(own))
}

fn losses(row: TableResult) -> List<Bool> { row.pays.map(amount => amount is none) }

spec fn is_other(own: TableResult, it: TableResult) -> Bool {
  it.number != own.number
    and it.pays.size == own.pays.size
    and every village, amount in own.pays { (amount is none) == (it.pays[village] is none) }
}

// `village` is numbered as on the class's map. Returns none if the table lost it, or has no others.
pub fn placing_of(own: TableResult, results: [TableResult], village: Int) -> Placing? {
  require 0 <= village < own.pays.size
  claim never panics except [mean_in_tenths]  // Its sum could overflow, but not over 19 tables.
  spec others = others_of(own, results)
  claim (result is none) == (own.pays[village] is none or others.is_empty())
  claim if result is some(it) { it.less + it.same + it.more == others.size }
  claim if result is some(it) {
    own.pays[village] == it.pays
      and it.less == others.count(row => row.pays[village] is some(paid) and paid < it.pays)
      and it.same == others.count(row => row.pays[village] == it.pays)
      and it.more == others.count(row => row.pays[village] is some(paid) and paid > it.pays)
  }

  // The true mean is less than half a tenth above this one, and no more than half a tenth below.
  claim if result is some(it) {
    (2 * it.mean_in_tenths - 1) * others.size
      <= 20 * others.sum(row => row.pays[village] else 0)
      < (2 * it.mean_in_tenths + 1) * others.size
  }

  pays = try own.pays[village]
  amounts =
    others_of(own, results).map(it => it.pays[village] else panic("it has this village too"))
  if amounts.is_empty() { return none }
  Placing {
    pays,
    mean_in_tenths: mean_in_tenths(amounts),
    less: amounts.count(amount => amount < pays),
    same: amounts.count(amount => amount == pays),
    more: amounts.count(amount => amount > pays),
  }
}
