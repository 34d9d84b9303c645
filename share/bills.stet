// Splits a bill so that no group pays more than its cap, if there's any way to. This lowers each
// cap as far as the others imply. If that leaves a village's share open, it tries each half of its
// range.
import ./groups { Group }
import ./terms { Share, Terms }

// `caps` is by each group's bits, and the cap of all the payers together is the amount.
pub data Bill { payers: Group, amount: Int, caps: List<Int> } where caps.size > payers.bits

pub spec fn Bill.allows(self, terms: Terms) -> Bool {
  terms.group == @payers and terms.total() == @amount and every group: Group {
    not group.is_within(@payers) or terms.charge(group) <= @caps[group.bits]
  }
}

// Whether every split that the one allows, the other does too.
spec fn loses_none(was: Bill, now: Bill) -> Bool {
  now.payers == was.payers
    and now.amount == was.amount
    and every terms: Terms { not was.allows(terms) or now.allows(terms) }
}

// allow(may-not-terminate): each call halves the range of one of eight shares.
pub fn find_split(bill: Bill) -> Terms? {
  claim if result is none {
    every terms: Terms { not bill.allows(terms) }
  }

  var tight = copy bill
  if not tight.tighten() { return none }
  alone = bill.payers.members().map(village => Group.only(village))
  open = alone.first_where(it => tight.least(it) < tight.most(it))
    else return Terms.of(bill.payers, alone.map(it => Share(tight.most(it))))

  (low, high) = tight.halves(open)
  find_split(low) else find_split(high)
}

fn Bill.most(self, group: Group) -> Int { @caps[group.bits] }

// A group has to pay whatever the others can't.
fn Bill.least(self, group: Group) -> Int {
  claim every terms: Terms {
    if @allows(terms) { result <= terms.charge(group) }
  } by {
    charges_add_up(terms, @payers, group)
  }

  max(@amount - @most(@payers.minus(group)), 0)
}

fn Bill.lower(edit self, group: Group, cap: Int) {
  claim @payers == old @payers and @amount == old @amount
  claim every terms: Terms {
    if (old self).allows(terms) and terms.charge(group) <= cap { @allows(terms) }
  }

  @caps[group.bits] = min(@most(group), cap)
}

// In the first the group pays at most the middle of its range, and in the second it pays more.
fn Bill.halves(self, group: Group) -> (Bill, Bill) {
  claim every terms: Terms {
    if @allows(terms) { result.0.allows(terms) or result.1.allows(terms) }
  } by {
    charges_add_up(terms, @payers, group)
  }

  middle = (@least(group) + @most(group)) / 2
  var low = copy self, high = copy self
  low.lower(group, middle)
  high.lower(@payers.minus(group), @amount - middle - 1)
  (low, high)
}

// Returns false if the caps turn out to allow no split.
fn Bill.tighten(edit self) -> Bool {
  claim loses_none(old self, self)
  claim result or every terms: Terms { not @allows(terms) }

  wholes = @payers.parts() + [@payers]
  loop {
    invariant loses_none(old self, self)

    before = copy @caps
    for whole in wholes {
      invariant loses_none(old self, self)

      for part in whole.parts() {
        invariant loses_none(old self, self)

        @tighten_pair(whole, part)
        if @most(part) < @least(part) { return false }
      }
    }

    if @caps == before { return true }
  }
}

// A group pays just what a part of it and the rest pay between them.
fn Bill.tighten_pair(edit self, whole: Group, part: Group) {
  proved require part.is_within(whole) and whole.is_within(@payers)
  claim loses_none(old self, self)

  rest = whole.minus(part)
  prove every terms: Terms {
    terms.charge(whole) == terms.charge(part) + terms.charge(rest)
  } by {
    charges_add_up(terms, whole, part)
  }

  @lower(whole, @most(part) + @most(rest))
  @lower(part, @most(whole) - @least(rest))
}

proof fn charges_add_up(terms: Terms, whole: Group, part: Group) {
  claim terms.charge(terms.group) == terms.total() and terms.charge(part) >= 0
  claim if part.is_within(whole) or whole == terms.group {
    terms.charge(whole) == terms.charge(part) + terms.charge(whole.minus(part))
  }
}
