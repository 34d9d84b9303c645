import ./samples { Sample }

fn shares(villages: [VillageNumber], method: Method) -> List<Int> {
  terms = split(Survey(Sample.three_farms.valley()), Group.of(villages), method)
  terms.shares[..3].map(share => Int(share))
}

// Alone, the three farms pay 90, 100 and 60. The pairs pay 120, 140 and 150, and all three 170.
expect shares([0, 1, 2], :equally) == [56, 57, 57]
expect shares([0, 2], :by_own_price) == [84, 0, 56]
expect shares([0, 1], :by_contribution) == [55, 65, 0]

// Over the six orders, Ashby adds 90, 90, 20, 80, 20 and 20, which is 53⅓ on average. Brook End
// adds 63⅓, and Cole Hill 53⅓.
expect shares([0, 1, 2], :by_contribution) == [53, 63, 54]

test "every method splits any group's price exactly" (bits: u8, method: Method) {
  if bits == 0 { return }
  survey = Survey(Sample.long_valley.valley())
  expect split(survey, Group { bits }, method).total() == survey.price(Group { bits })
}
