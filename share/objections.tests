import ./samples { Sample }
import ./terms { Share }

// Alone, the three farms pay 90, 100 and 60. The pairs pay 120, 140 and 150, and all three 170.
fn objections(shares: [Share]) -> List<(List<Int>, Int)> {
  survey = Survey(Sample.three_farms.valley())
  objections_to(survey, Terms.of(Group.first(3), shares))
    .map(objection => (objection.group.members().map(it => Int(it)), objection.saving()))
}

test "a group that pays just what it would alone has no objection" {
  expect objections([60, 60, 50]).is_empty()
  expect objections([20, 100, 50]).is_empty()
}

test "a pair can be overcharged when neither village is" {
  expect objections([60, 61, 49]) == [([0, 1], 1)]
}

test "the largest saving comes first" {
  expect objections([0, 0, 170]) == [([2], 110), ([0, 2], 30), ([1, 2], 20)]
}

test "a village outside the proposal is never in an objection" {
  survey = Survey(Sample.three_farms.valley())
  found = objections_to(survey, Terms.of(Group.of([0, 1]), [120, 0]))
  expect found == [Objection { group: Group.only(0), charged: 120, price: 90 }]
}
