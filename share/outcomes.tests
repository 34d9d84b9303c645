import ./samples { Sample, stock_names }
import ./valleys { from_drawing }

test "a village pays its share of a deal, and its own price if its proposal never bound" {
  survey = Survey(Sample.three_farms.valley())
  (pair, all) = (Terms.of(Group.of([0, 2]), [85, 0, 55]), Terms.of(Group.first(3), [60, 60, 50]))
  proposals = [
    Proposal { proposer: 1, terms: all, accepted: Group.only(1), status: :lapsed },
    Proposal { proposer: 0, terms: pair, accepted: pair.group, status: :binds },
  ]

  expect payments(survey, proposals) == Terms.of(Group.first(3), [85, 100, 55])
}

test "each sample has a stable split, which adds up" {
  survey = Survey(each(Sample.three_farms, Sample.high_pass, Sample.long_valley).valley())
  expect find_stable_split(survey)?.total() == survey.price(survey.valley.everyone())
}

// Each village is in two of the pairs, so a split that overcharged none of them would raise at most
// half of 90 + 120 + 120, which is 165.
test "The Ring has no stable split" {
  survey = Survey(Sample.ring.valley())
  expect survey.prices() == [0, 60, 60, 90, 90, 120, 120, 180]
  expect find_stable_split(survey) is none
}

// From the Shapley value, no single crown can be moved for the better here.
test "a stable split is found even if there's hardly any room for one" {
  drawing = """
    ............
    2.......5..1
    .........*..
    ............
    ............
    ............
    ............
    ...3........
    ...........4
    """

  survey = Survey(from_drawing(drawing, stock_names[..5]))
  stable = Terms.of(Group.first(5), [10, 80, 60, 80, 20])
  expect stable.total() == survey.price(stable.group) and objections_to(survey, stable).is_empty()
  expect find_stable_split(survey) is not none
}

// The results call one network for everyone the "least possible". `teams` has each village's team.
test "however the villages pair up, they pay no less than one network for everyone" (
  teams: [Team; 8],
) {
  survey = Survey(Sample.long_valley.valley())
  everyone = survey.valley.everyone()
  var deals = List<Proposal>()
  for team in 1..4 {
    members = everyone.members().filter(village => teams[village] == team)
    proposer = members.first() else continue
    terms = split(survey, Group.of(members), :equally)
    deals.push(Proposal { proposer, terms, accepted: terms.group, status: :binds })
  }

  expect payments(survey, deals).total() >= survey.price(everyone)
}

// A village in team 0 has no deal.
type Team = Int where 0 <= it < 4
