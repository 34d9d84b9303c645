// Some usual ways to split a bill, for players to start from.
import ./groups { Group, VillageNumber, max_villages }
import ./survey { Survey }
import ./terms { Share, Terms }

pub table Method  | label: Str          | summary: Str {
  equally         | "Equally"           | "Each village pays the same."
  by_own_price    | "In proportion"     | "Each pays in proportion to its price alone."
  by_contribution | "By what each adds" | "Each pays what it adds to the bill, averaged over every order of joining. That's the Shapley value."
}

pub fn split(survey: Survey, group: Group, method: Method) -> Terms {
  require not group.is_empty()
  claim result.group == group and result.total() == survey.price(group)

  weights: List<Size> = List.filled_by(max_villages, village => {
    if group.has(village) { weight_of(survey, group, village, method) } else { 0 }
  })

  Terms { group, shares: apportion(survey.price(group), weights) }
}

fn weight_of(survey: Survey, group: Group, village: VillageNumber, method: Method) -> Size {
  match method {
    :equally => 1
    :by_own_price => survey.price(Group.only(village))
    :by_contribution => contribution(survey, group, village)
  }
}

// What the village adds to the price of those before it, summed over every order of joining.
fn contribution(survey: Survey, group: Group, village: VillageNumber) -> Int {
  others = group.minus(Group.only(village))
  var sum = 0
  for bits in 0..=others.bits {
    earlier = Group { bits }
    if not earlier.is_within(others) { continue }
    orders = factorial(earlier.size()) * factorial(others.minus(earlier).size())
    sum += orders * (survey.price(earlier.plus(Group.only(village))) - survey.price(earlier))
  }

  sum
}

fn factorial(count: Int) -> Int {
  var product = 1
  for factor in 1..=count { product *= factor }
  product
}

// Each share's fraction of a crown is carried on to the next, so that none is lost.
fn apportion(bill: Int, weights: [Size]) -> List<Share> {
  require bill >= 0 and weights.sum() > 0
  claim result.size == weights.size and result.sum() == bill

  whole = weights.sum()
  var shares = List<Share>(), carry = 0
  for at, weight in weights {
    invariant shares.size == at and 0 <= carry < whole
    invariant shares.sum() * whole + carry == bill * weights[..at].sum()

    due = bill * weight + carry
    shares.push(due / whole)
    carry = due % whole
  }

  shares
}
