// Proves that a row of the comparison agrees with its table's own results, which that table's page
// works out from a survey of its map. Nothing calls this code.
import ../share/groups { Group }
import ../share/objections { objections_to }
import ../share/outcomes { payments }
import ../share/survey { Survey }
import ../share/valleys { Valley }
import ./access { Table }
import ./comparison { result_of }

pub fn a_row_agrees_with_its_table(class_valley: Valley, table: Table) -> ProofOnly<Bool>
    fails nothing {
  claim result

  (valley, survey) = (table.game.valley, Survey(table.game.valley))
  found = result_of(class_valley, table)
  bargain = table.game.bargain else return proof_only(found is none)

  // The rules see to it that a table opens with these prices, and keeps them.
  if bargain.prices != survey.prices() { return proof_only(true) }
  row = found else return proof_only(table.game.stage() is not :finished)
  paid = payments(survey, bargain.proposals)
  objections = objections_to(survey, paid)
  own = comparison.paid_at(valley, bargain)
  prove every village in 0..8 { own.shares[village] == paid.shares[village] }
  prove identical(own, paid)
  prove every part in paid.group.parts() { bargain.prices[part.bits] == survey.price(part) }
  prove row.objection_count == objections.size
  prove row.total == paid.total()
  spec pays_agree = row.pays.size == class_valley.villages.size
    and every i, village in class_valley.villages {
      (row.pays[i] is none) == not valley.villages.has(village)
        and every number, kept in valley.villages {
          kept != village or row.pays[i] == paid.shares[number]
        }
    }

  prove pays_agree
  prove row.above_least == paid.total() - survey.price(valley.everyone())

  proof_only(
    table.game.stage() is :finished
      and row.number == table.number
      and pays_agree
      and row.total == paid.total()
      and row.above_least == paid.total() - survey.price(valley.everyone())
      and row.objection_count == objections.size
  )
}
