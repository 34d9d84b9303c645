// A group of villages. Each is named by its number, which is its place in the valley's list.

pub const max_villages = 8

pub type VillageNumber = Int where 0 <= it < max_villages

// Bit n is set if village n is in the group, so `bits` is also a place in a table of all groups.
pub data Group { bits: u8 }

pub const nobody = Group { bits: 0 }

pub fn Group.only(village: VillageNumber) -> Group {
  claim every other in 0..max_villages { result.has(other) == (other == village) }

  Group { bits: u8(1) << village }
}

pub fn Group.of(villages: [VillageNumber]) -> Group {
  var group = nobody
  for village in villages { group = group.plus(Group.only(village)) }
  group
}

// The villages that are numbered below `count`.
pub fn Group.first(count: Int) -> Group {
  require 0 <= count <= max_villages
  claim every village in 0..max_villages { result.has(village) == (village < count) }

  Group { bits: u8((1 << count) - 1) }
}

pub fn Group.has(self, village: VillageNumber) -> Bool { (@bits >> village) & 1 == 1 }
pub fn Group.is_empty(self) -> Bool { @bits == 0 }
pub fn Group.size(self) -> Int { @bits.count_ones() }
pub fn Group.plus(self, other: Group) -> Group { Group { bits: @bits | other.bits } }
pub fn Group.minus(self, other: Group) -> Group { Group { bits: @bits & ~other.bits } }

pub fn Group.overlaps(self, other: Group) -> Bool {
  claim result == any village in 0..max_villages { @has(village) and other.has(village) }

  @bits & other.bits != 0
}

pub fn Group.is_within(self, other: Group) -> Bool {
  claim result == every village in 0..max_villages { not @has(village) or other.has(village) }

  @bits & ~other.bits == 0
}

// Whether this has some of the villages of `whole`, but not all.
pub fn Group.is_part_of(self, whole: Group) -> Bool {
  not @is_empty() and self != whole and @is_within(whole)
}

pub proof fn a_part_is_smaller(part: Group, whole: Group) {
  claim part.is_part_of(whole) == (part.is_within(whole) and 0 < part.size() < whole.size())
}

pub fn Group.members(self) -> List<VillageNumber> {
  var members = List<VillageNumber>()
  for village in 0..max_villages {
    if @has(village) { members.push(village) }
  }

  members
}

// Every smaller group that could be made from this one.
pub fn Group.parts(self) -> List<Group> {
  claim every part in result { part.is_part_of(self) }
  claim every part: Group {
    if part.is_part_of(self) { result.has(part) }
  }

  var parts = List<Group>()
  for bits in 0..@bits {
    invariant every earlier: Group {
      if earlier.bits < bits and earlier.is_part_of(self) { parts.has(earlier) }
    }

    part = Group { bits }
    if part.is_part_of(self) { parts.push(part) }
  }

  parts
}

expect Group.of([5, 0, 2]).members() == [0, 2, 5]
expect Group.of([1, 3]).parts() == [Group.only(1), Group.only(3)]
expect Group.first(8).parts().size == 254
