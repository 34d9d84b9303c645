// The smaller groups that a proposal overcharges.
import ./groups { Group }
import ./networks { Pipe, cost_of, serves }
import ./survey { Survey, nothing_is_cheaper }
import ./terms { Terms }

// These villages are charged more than the price of a network of their own.
pub data Objection { group: Group, charged: Int, price: Int }

pub fn Objection.saving(self) -> Int { @charged - @price }

// Gives the largest saving first, and of equal savings the smallest group.
pub fn objections_to(survey: Survey, terms: Terms) -> List<Objection> {
  require terms.group.is_within(survey.valley.everyone())
  claim every objection in result {
    objection.group.is_part_of(terms.group)
      and objection.charged == terms.charge(objection.group)
      and objection.price == survey.price(objection.group)
      and objection.price < objection.charged
  }

  claim every part: Group {
    if part.is_part_of(terms.group) and survey.price(part) < terms.charge(part) {
      any objection in result { objection.group == part }
    }
  }

  claim result.size == terms.group.parts().count(part => survey.price(part) < terms.charge(part))

  terms.group.parts()
    .map(group => Objection { group, charged: terms.charge(group), price: survey.price(group) })
    .filter(objection => objection.price < objection.charged)
    .sorted_by(objection => (-objection.saving(), objection.group.size()))
}

// Any group that's called overcharged really could build for less, with the network that's drawn.
pub proof fn no_false_alarm(survey: Survey, terms: Terms, objection: Objection) {
  require terms.group.is_within(survey.valley.everyone())
  require objections_to(survey, terms).has(objection)

  spec own = survey.network(objection.group)
  claim serves(survey.valley, own, objection.group)
  claim cost_of(survey.valley, own) < terms.charge(objection.group)
}

// If a smaller group could build for less in any way at all, it's listed.
pub proof fn none_is_missed(survey: Survey, terms: Terms, part: Group, pipes: [Pipe]) {
  require terms.group.is_within(survey.valley.everyone()) and part.is_part_of(terms.group)
  require serves(survey.valley, pipes, part) and cost_of(survey.valley, pipes) < terms.charge(part)
  claim any objection in objections_to(survey, terms) { objection.group == part }

  nothing_is_cheaper(survey, part, pipes)
}
