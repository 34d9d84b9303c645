// Who is in a partnership, and what each of them would pay.
import ./groups { Group, max_villages }

// No network costs as much as 10,000, even one that fills a grid of rock.
pub type Share = Int where 0 <= it < 10_000, "Enter a whole number of crowns, from 0 to 9,999."

// `shares` is by village, and is 0 for those outside the group.
pub data Terms { group: Group, shares: List<Share> }
  where shares.size == max_villages, charges_only(group, shares)

pub fn charges_only(group: Group, shares: [Share]) -> Bool {
  every village in 0..min(shares.size, max_villages) { group.has(village) or shares[village] == 0 }
}

// Takes the group's shares from `amounts`, which is by village.
pub fn Terms.of(group: Group, amounts: [Share]) -> Terms {
  shares: List<Share> = List.filled_by(max_villages, village => {
    if group.has(village) { amounts.get(village) else 0 } else { 0 }
  })

  Terms { group, shares }
}

pub fn Terms.total(self) -> Int { @shares.sum() }

// What these villages would pay between them.
pub fn Terms.charge(self, villages: Group) -> Int {
  claim result == range_list(0, max_villages)
    .sum(village => if villages.has(village) { @shares[village] } else { 0 })

  var charge = 0
  for village in 0..max_villages {
    if villages.has(village) { charge += @shares[village] }
  }

  charge
}

expect Terms.of(Group.of([0, 2]), [5, 6, 7]).shares == [5, 0, 7, 0, 0, 0, 0, 0]
expect Terms.of(Group.of([0, 1, 2]), [5, 6, 7]).charge(Group.of([1, 2])) == 13
