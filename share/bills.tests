type SmallCap = Int where 0 <= it <= 6

fn keeps_to(bill: Bill, terms: Terms) -> Bool {
  terms.total() == bill.amount
    and bill.payers.parts().all(part => terms.charge(part) <= bill.caps[part.bits])
}

// Caps this small leave many ties, and many bills that could only be split in fractions.
test "a split is found just when trying every one finds one" (drawn: [SmallCap; 15]) {
  var caps: List<Int> = [0]
  for cap in drawn { caps.push(cap) }
  bill = Bill { payers: Group.first(4), amount: caps[15], caps }
  exists = any code in 0..7.pow(4) {
    keeps_to(bill, Terms.of(bill.payers, [0, 1, 2, 3].map(at => Share(code / 7.pow(at) % 7))))
  }

  found = find_split(bill)
  expect (found is not none) == exists
  if found is some(terms) { expect keeps_to(bill, terms) }
}

// Each of the four would have to pay a half, since any two may pay one between them.
test "a bill that only splits in fractions has no split, and twice that bill has one" {
  caps = List.filled_by(16, bits => [0, 1, 1, 2, 2][Group { bits: u8(bits) }.size()])
  expect find_split(Bill { payers: Group.first(4), amount: 2, caps }) is none
  doubled = Bill { payers: Group.first(4), amount: 4, caps: caps.map(cap => 2 * cap) }
  expect find_split(doubled) == Terms.of(Group.first(4), [1, 1, 1, 1])
}
