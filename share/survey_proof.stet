// What's true of each plan in a survey. None of this runs.
part of survey

// Whether the plan's step from this square leads somewhere, for no more than the plan says.
spec fn can_follow(
  valley: Valley,
  plans: [Plan],
  group: Group,
  plan: Plan,
  square: Square,
) -> Bool {
  match plan.steps[square] {
    :arrived => is_at(valley, group, square) and plan.costs[square] == 0
    :lay(to) => lays_to(valley, plan, square, to)
    :fork(part) =>
      part.is_part_of(group) and plan.costs[square] >= sum_at(plans, group, part, square)
  }
}

spec fn is_at(valley: Valley, group: Group, square: Square) -> Bool {
  every number, village in valley.villages {
    if group.has(number) { village.square == square }
  }
}

spec fn lays_to(valley: Valley, plan: Plan, from: Square, to: Square) -> Bool {
  distance(from, to) == 1 and plan.costs[from] >= valley.price_of(to) + plan.costs[to]
}

spec fn sum_at(plans: [Plan], group: Group, part: Group, square: Square) -> Int {
  plans[part.bits].costs[square] + plans[group.minus(part).bits].costs[square]
}

// Whether no pipe into one of the first `count` squares would make the plan cheaper.
spec fn has_no_shortcut(valley: Valley, plan: Plan, count: Int) -> Bool {
  every to in 0..count {
    every from in 0..square_count {
      if distance(to, from) == 1 { plan.costs[from] <= valley.price_of(to) + plan.costs[to] }
    }
  }
}

// Whether no fork on this square would make the plan cheaper.
spec fn has_no_better_fork(plans: [Plan], group: Group, plan: Plan, square: Square) -> Bool {
  every part: Group {
    if part.is_part_of(group) { plan.costs[square] <= sum_at(plans, group, part, square) }
  }
}

// Whether the plan can be followed from every square, and no other first step would be cheaper.
spec fn is_finished(valley: Valley, plans: [Plan], group: Group, plan: Plan) -> Bool {
  has_no_shortcut(valley, plan, square_count) and every square in 0..square_count {
    can_follow(valley, plans, group, plan, square)
      and has_no_better_fork(plans, group, plan, square)
      and (if group.size() <= 1 and is_at(valley, group, square) { plan.costs[square] <= 0 })
  }
}

spec fn are_finished(valley: Valley, plans: [Plan]) -> Bool {
  every group: Group {
    if group.bits < plans.size { is_finished(valley, plans, group, plans[group.bits]) }
  }
}

spec fn heads_straight(valley: Valley, group: Group, plan: Plan, square: Square) -> Bool {
  (if is_at(valley, group, square) { plan.costs[square] == 0 }) and match plan.steps[square] {
    :arrived => is_at(valley, group, square)
    :lay(to) => lays_to(valley, plan, square, to)
    :fork(_) => false
  }
}

spec fn forks_best(plans: [Plan], group: Group, plan: Plan, square: Square) -> Bool {
  has_no_better_fork(plans, group, plan, square)
    and plan.steps[square] is :fork(part)
    and part.is_part_of(group)
    and plan.costs[square] == sum_at(plans, group, part, square)
}

// Whether each square's step is as it was, or is now a cheaper pipe to a neighbor.
spec fn improves_on(valley: Valley, plan: Plan, earlier: Plan) -> Bool {
  every square in 0..square_count {
    if plan.costs[square] == earlier.costs[square] {
      plan.steps[square] == earlier.steps[square]
    } else {
      plan.costs[square] < earlier.costs[square]
        and plan.steps[square] is :lay(to)
        and lays_to(valley, plan, square, to)
    }
  }
}

// A plan only refers to those of smaller groups, which come before it.
proof fn still_finished(valley: Valley, plans: [Plan], group: Group, plan: Plan) {
  require plans.size == group.bits
  require are_finished(valley, plans) and is_finished(valley, plans, group, plan)
  claim are_finished(valley, plans + [plan])

  prove every earlier: Group {
    if earlier.bits < plans.size {
      is_finished(valley, plans + [plan], earlier, plans[earlier.bits])
    }
  } by {
    if earlier.bits < plans.size {
      ignores_later(valley, plans, plan, earlier, plans[earlier.bits])
    }
  }

  ignores_later(valley, plans, plan, group, plan)
}

proof fn ignores_later(valley: Valley, plans: [Plan], later: Plan, group: Group, plan: Plan) {
  require group.bits <= plans.size and is_finished(valley, plans, group, plan)
  claim is_finished(valley, plans + [later], group, plan)

  prove every part: Group {
    if part.is_part_of(group) {
      part.bits < plans.size and group.minus(part).bits < plans.size
    }
  }
}
