// The proof that no network is cheaper than a survey's price. None of this runs.
//
// Take up any network's pipes, last first. Villages that drew water from the end of a pipe then
// wait at its start, until they're all at the spring. At each stage, add up what the survey says
// it costs to serve those who wait on each square. That's 0 at first and the group's price at the
// end, and taking up a pipe never raises it by more than that pipe cost.
part of survey

pub proof fn nothing_is_cheaper(survey: Survey, group: Group, pipes: [Pipe]) {
  require group.is_within(survey.valley.everyone()) and serves(survey.valley, pipes, group)
  claim survey.price(group) <= cost_of(survey.valley, pipes)

  homes = survey.valley.villages.map(village => village.square)
  nothing_owed_at_home(survey, group, homes, square_count)
  take_up(survey, group, pipes, homes)
}

// `places` says where each village waits.
spec fn are_places(survey: Survey, group: Group, places: [Square]) -> Bool {
  places.size == survey.valley.villages.size and group.is_within(survey.valley.everyone())
}

// Those of the group who wait on this square.
spec fn waiting(group: Group, places: [Square], square: Square) -> Group {
  require places.size <= max_villages
  claim every number in 0..max_villages {
    result.has(number) == (group.has(number) and number < places.size and places[number] == square)
  }

  place = places.last() else return groups.nobody
  number = places.size - 1
  others = waiting(group, places[..number], square)
  if group.has(number) and place == square { others.plus(Group.only(number)) } else { others }
}

spec fn owed_at(survey: Survey, group: Group, places: [Square], square: Square) -> Int {
  survey.plans[waiting(group, places, square).bits].costs[square]
}

// What it costs to serve those who wait on the first `count` squares.
spec fn owed(survey: Survey, group: Group, places: [Square], count: Int) -> Int {
  require are_places(survey, group, places) and count <= square_count

  if count <= 0 { return 0 }
  owed(survey, group, places, count - 1) + owed_at(survey, group, places, count - 1)
}

spec fn moved(places: [Square], pipe: Pipe) -> [Square] {
  places.map(place => if place == pipe.to { pipe.from } else { place })
}

proof fn take_up(survey: Survey, group: Group, pipes: [Pipe], places: [Square]) {
  require are_places(survey, group, places) and flows(survey.valley, pipes)
  require every number, place in places {
    if group.has(number) { has_water(survey.valley, pipes, place) }
  }

  claim survey.price(group)
    <= cost_of(survey.valley, pipes) + owed(survey, group, places, square_count)

  if pipes.last() is some(pipe) {
    take_up_one(survey, group, places, pipe)
    take_up(survey, group, pipes[..pipes.size - 1], moved(places, pipe))
  } else {
    all_at_spring(survey, group, places, square_count)
  }
}

proof fn take_up_one(survey: Survey, group: Group, places: [Square], pipe: Pipe) {
  require are_places(survey, group, places) and distance(pipe.from, pipe.to) == 1
  claim owed(survey, group, moved(places, pipe), square_count)
    <= owed(survey, group, places, square_count) + survey.valley.price_of(pipe.to)

  (there, arriving) = (waiting(group, places, pipe.from), waiting(group, places, pipe.to))
  same_villages(waiting(group, moved(places, pipe), pipe.from), there.plus(arriving))
  same_villages(waiting(group, moved(places, pipe), pipe.to), groups.nobody)
  at_home_costs_nothing(survey, groups.nobody, pipe.to)
  joining_costs_no_more(survey, there, arriving, pipe.from)
  piping_costs_no_more(survey, arriving, pipe)
  only_its_ends_change(survey, group, places, pipe, square_count)
}

proof fn only_its_ends_change(
  survey: Survey,
  group: Group,
  places: [Square],
  pipe: Pipe,
  count: Int,
) {
  require are_places(survey, group, places) and pipe.from != pipe.to and 0 <= count <= square_count

  spec after = moved(places, pipe)
  spec at_start =
    owed_at(survey, group, after, pipe.from) - owed_at(survey, group, places, pipe.from)
  spec at_end = owed_at(survey, group, after, pipe.to) - owed_at(survey, group, places, pipe.to)
  claim owed(survey, group, after, count) - owed(survey, group, places, count)
    == (if pipe.from < count { at_start } else { 0 }) + (if pipe.to < count { at_end } else { 0 })

  if count == 0 { return }
  square = count - 1
  only_its_ends_change(survey, group, places, pipe, square)
  if square != pipe.from and square != pipe.to {
    same_villages(waiting(group, after, square), waiting(group, places, square))
  }
}

proof fn all_at_spring(survey: Survey, group: Group, places: [Square], count: Int) {
  require are_places(survey, group, places) and 0 <= count <= square_count
  require every number, place in places {
    if group.has(number) { place == survey.valley.spring }
  }

  claim owed(survey, group, places, count)
    == if survey.valley.spring < count { survey.price(group) } else { 0 }

  if count == 0 { return }
  square = count - 1
  all_at_spring(survey, group, places, square)
  at_home_costs_nothing(survey, groups.nobody, square)
  same_villages(
    waiting(group, places, square),
    if square == survey.valley.spring { group } else { groups.nobody },
  )
}

proof fn nothing_owed_at_home(survey: Survey, group: Group, homes: [Square], count: Int) {
  require are_places(survey, group, homes) and 0 <= count <= square_count
  require every number, village in survey.valley.villages { homes[number] == village.square }
  claim owed(survey, group, homes, count) <= 0

  if count == 0 { return }
  square = count - 1
  nothing_owed_at_home(survey, group, homes, square)
  here = waiting(group, homes, square)
  if not here.is_empty() { same_villages(here, Group.only(here.bits.trailing_zeros())) }
  at_home_costs_nothing(survey, here, square)
}

proof fn joining_costs_no_more(survey: Survey, one: Group, other: Group, square: Square) {
  require one.plus(other).is_within(survey.valley.everyone()) and not one.overlaps(other)

  spec both = one.plus(other)
  claim survey.plans[both.bits].costs[square]
    <= survey.plans[one.bits].costs[square] + survey.plans[other.bits].costs[square]

  at_home_costs_nothing(survey, groups.nobody, square)
  prove both.bits < survey.plans.size
  prove has_no_better_fork(survey.plans, both, survey.plans[both.bits], square)
  prove both.minus(one) == other
  prove one.is_empty() or other.is_empty() or one.is_part_of(both)
}

proof fn piping_costs_no_more(survey: Survey, group: Group, pipe: Pipe) {
  require group.is_within(survey.valley.everyone()) and distance(pipe.from, pipe.to) == 1
  claim survey.plans[group.bits].costs[pipe.from]
    <= survey.valley.price_of(pipe.to) + survey.plans[group.bits].costs[pipe.to]

  prove group.bits < survey.plans.size
  prove has_no_shortcut(survey.valley, survey.plans[group.bits], square_count)
}

proof fn at_home_costs_nothing(survey: Survey, group: Group, square: Square) {
  require group.is_within(survey.valley.everyone())
  require group.size() <= 1 and is_at(survey.valley, group, square)
  claim survey.plans[group.bits].costs[square] == 0

  prove group.bits < survey.plans.size
}

proof fn same_villages(one: Group, other: Group) {
  require every number in 0..max_villages { one.has(number) == other.has(number) }
  claim one == other
}
