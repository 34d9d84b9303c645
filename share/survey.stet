// Finds every group's cheapest network. Pipes may branch on any square, so that's a Steiner tree,
// and this is Dreyfus and Wagner's method for those. It works out the cheapest way to serve each
// group from each square, smallest groups first. From a square, a network either forks to serve two
// smaller groups, or runs on to a neighbor.
part survey_proof
part cheapest_proof

import ./grid { Square, column_of, columns, distance, neighbors, row_of, square_count }
import ./groups { Group, max_villages }
import ./networks { Pipe, cost_of, flows, has_water, serves }
import ./valleys { Terrain, Valley }

// What to do first, given water on a square and a group to serve.
type Step = arrived | lay(to: Square) | fork(part: Group)

// How to serve one group. Both lists are by the square where the water is.
data Plan { costs: List<Size>, steps: List<Step> }
  where costs.size == square_count and steps.size == square_count

// `plans` is by each group's bits.
pub type Survey { pub readonly valley: Valley, plans: List<Plan> }
  claim @plans.size == Int(@valley.everyone().bits) + 1
  claim are_finished(@valley, @plans)

pub fn Survey.new(valley: Valley) -> Survey {
  claim result.valley == valley

  var plans = List<Plan>()
  for bits in 0..=valley.everyone().bits {
    invariant plans.size == bits and are_finished(valley, plans)

    plan = plan_for(valley, plans, Group { bits })
    proof still_finished(valley, plans, Group { bits }, plan)
    plans.push(plan)
  }

  Survey { valley, plans }
}

// What the group's cheapest network costs.
pub fn Survey.price(self, group: Group) -> Int { @plans[group.bits].costs[@valley.spring] }

// Every group's price, by its bits.
pub fn Survey.prices(self) -> List<Int> {
  claim result.size == Int(@valley.everyone().bits) + 1
  claim every group: Group {
    if group.bits < result.size { result[group.bits] == @price(group) }
  }

  @plans.map(plan => plan.costs[@valley.spring])
}

pub fn Survey.network(self, group: Group) -> List<Pipe> {
  require group.is_within(@valley.everyone())
  claim serves(@valley, result, group)
  claim cost_of(@valley, result) == @price(group)

  var pipes = List<Pipe>()
  @lay_out(group, @valley.spring, edit pipes)
  proof nothing_is_cheaper(self, group, pipes)
  pipes
}

// allow(deep-input): it goes one call deeper for each pipe or fork, and the grid is small.
fn Survey.lay_out(self, group: Group, from: Square, edit pipes: List<Pipe>) {
  proved require group.is_within(@valley.everyone())
  proved require flows(@valley, pipes) and has_water(@valley, pipes, from)
  claim serves(@valley, pipes, group)
  claim every square in 0..square_count {
    if has_water(@valley, old pipes, square) { has_water(@valley, pipes, square) }
  }

  claim cost_of(@valley, pipes) <= cost_of(@valley, old pipes) + @plans[group.bits].costs[from]
  claim terminates
  decreases (group.bits, @plans[group.bits].costs[from])

  prove is_finished(@valley, @plans, group, @plans[group.bits])
  prove can_follow(@valley, @plans, group, @plans[group.bits], from)
  match @plans[group.bits].steps[from] {
    :arrived => {}
    :lay(to) => {
      pipes.push(Pipe { from, to })
      @lay_out(group, to, edit pipes)
    }
    :fork(part) => {
      @lay_out(part, from, edit pipes)
      @lay_out(group.minus(part), from, edit pipes)
    }
  }
}

// `plans` has those of all the groups that come before this one.
fn plan_for(valley: Valley, plans: [Plan], group: Group) -> Plan {
  proved require group.is_within(valley.everyone()) and plans.size == group.bits
  claim is_finished(valley, plans, group, result)

  var plan = if group.size() <= 1 { head_straight(valley, group) } else { fork(plans, group) }
  spec first = plan
  loop {
    invariant improves_on(valley, plan, first)

    if not shorten(valley, edit plan) { return plan }
  }
}

// A first plan for a lone village, which heads straight for it and pays as if through rock.
fn head_straight(valley: Valley, group: Group) -> Plan {
  proved require group.size() <= 1 and group.is_within(valley.everyone())
  claim every square in 0..square_count { heads_straight(valley, group, result, square) }

  if group.is_empty() { return idle_plan() }
  goal = valley.villages[group.bits.trailing_zeros()].square
  Plan {
    costs: List.filled_by(square_count, square => distance(square, goal) * Terrain.rock.price),
    steps: List.filled_by(square_count, square => toward(square, goal)),
  }
}

fn idle_plan() -> Plan {
  Plan { costs: List.filled(square_count, 0), steps: List.filled(square_count, Step.arrived) }
}

fn toward(from: Square, goal: Square) -> Step {
  claim match result {
    :arrived => from == goal
    :lay(to) => distance(from, to) == 1 and distance(to, goal) == distance(from, goal) - 1
    :fork(_) => false
  }

  if from == goal { return :arrived }
  if column_of(from) < column_of(goal) { return :lay(from + 1) }
  if column_of(from) > column_of(goal) { return :lay(from - 1) }
  if row_of(from) < row_of(goal) { :lay(from + columns) } else { :lay(from - columns) }
}

// A first plan for several villages, which forks at once in the cheapest way.
fn fork(plans: [Plan], group: Group) -> Plan {
  proved require plans.size == group.bits
  claim every square in 0..square_count { forks_best(plans, group, result, square) }

  parts = group.parts()
  best = List.filled_by(square_count, square => {
    parts.min_by(part => fork_cost(plans, group, part, square))
      else panic("it has several villages")
  })

  Plan {
    costs: List.filled_by(square_count, square => fork_cost(plans, group, best[square], square)),
    steps: best.map(part => Step.fork(part)),
  }
}

fn fork_cost(plans: [Plan], group: Group, part: Group, square: Square) -> Int {
  plans[part.bits].costs[square] + plans[group.minus(part).bits].costs[square]
}

// Runs a pipe to a neighbor wherever that's cheaper, and returns whether anything was.
fn shorten(valley: Valley, edit plan: Plan) -> Bool {
  claim improves_on(valley, plan, old plan)
  claim result or has_no_shortcut(valley, plan, square_count)

  var is_shorter = false
  for to in 0..square_count {
    invariant improves_on(valley, plan, old plan)
    invariant is_shorter or has_no_shortcut(valley, plan, to)

    cost = valley.price_of(to) + plan.costs[to]
    nearby = neighbors(to)
    for i, from in nearby {
      invariant improves_on(valley, plan, old plan) and cost == valley.price_of(to) + plan.costs[to]
      invariant is_shorter or has_no_shortcut(valley, plan, to)
      invariant is_shorter or every j in 0..i { plan.costs[nearby[j]] <= cost }

      if cost < plan.costs[from] {
        plan.costs[from] = cost
        plan.steps[from] = :lay(to)
        is_shorter = true
      }
    }
  }

  is_shorter
}
