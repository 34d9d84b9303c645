// Finds every group's cheapest network. Pipes may branch on any square, so that's a Steiner tree,
// and this is Dreyfus and Wagner's method for those. It works out the cheapest way to serve each
// group from each square, smallest groups first. From a square, a network either forks to serve two
// smaller groups, or runs on to a neighbor.
import ./grid { Square, column_of, columns, distance, neighbors, row_of, square_count }
import ./groups { Group }
import ./networks { Pipe }
import ./valleys { Terrain, Valley }

// What to do first, given water on a square and a group to serve.
type Step = arrived | lay(to: Square) | fork(part: Group)

// How to serve one group. Both lists are by the square where the water is.
data Plan { costs: List<Int>, steps: List<Step> }
  where costs.size == square_count and steps.size == square_count

// `plans` is by each group's bits.
pub type Survey { pub readonly valley: Valley, plans: List<Plan> }

pub fn Survey.new(valley: Valley) -> Survey {
  nearby = List.filled_by(square_count, square => neighbors(square))
  var plans = List<Plan>()
  for bits in 0..=valley.everyone().bits {
    group = Group { bits }
    var plan = if group.size() <= 1 { head_straight(valley, group) } else { fork(plans, group) }
    while shorten(valley, nearby, edit plan) {}
    plans.push(plan)
  }

  Survey { valley, plans }
}

// What the group's cheapest network costs.
pub fn Survey.price(self, group: Group) -> Int { @plans[group.bits].costs[@valley.spring] }

// Every group's price, by its bits.
pub fn Survey.prices(self) -> List<Int> { @plans.map(plan => plan.costs[@valley.spring]) }

pub fn Survey.network(self, group: Group) -> List<Pipe> {
  var pipes = List<Pipe>()
  @lay_out(group, @valley.spring, edit pipes)
  pipes
}

fn Survey.lay_out(self, group: Group, from: Square, edit pipes: List<Pipe>) {
  match @plans[group.bits].steps[from] {
    :arrived => {}
    :lay(to) => {
      pipes.push(Pipe { from, to })
      @lay_out(group, to, edit pipes)
    }
    :fork(part) => {
      @lay_out(part, from, edit pipes)
      @lay_out(group.minus(part), from, edit pipes)
    }
  }
}

// A first plan for a lone village, which heads straight for it and pays as if through rock.
fn head_straight(valley: Valley, group: Group) -> Plan {
  var plan = Plan {
    costs: List.filled(square_count, 0),
    steps: List.filled(square_count, Step.arrived),
  }

  number = group.members().first() else return plan
  goal = valley.villages[number].square
  for square in 0..square_count {
    if square == goal { continue }
    plan.costs[square] = distance(square, goal) * Terrain.rock.price
    plan.steps[square] = :lay(toward(square, goal))
  }

  plan
}

fn toward(from: Square, goal: Square) -> Square {
  require from != goal

  if column_of(from) < column_of(goal) { return from + 1 }
  if column_of(from) > column_of(goal) { return from - 1 }
  if row_of(from) < row_of(goal) { from + columns } else { from - columns }
}

// A first plan for several villages, which forks at once in the cheapest way.
fn fork(plans: [Plan], group: Group) -> Plan {
  var plan = Plan {
    costs: List.filled(square_count, 0),
    steps: List.filled(square_count, Step.arrived),
  }

  for i, part in group.parts() {
    left = plans[part.bits]
    right = plans[group.minus(part).bits]
    for square in 0..square_count {
      cost = left.costs[square] + right.costs[square]
      if i == 0 or cost < plan.costs[square] {
        plan.costs[square] = cost
        plan.steps[square] = :fork(part)
      }
    }
  }

  plan
}

// Runs a pipe to a neighbor wherever that's cheaper, and returns whether anything was.
fn shorten(valley: Valley, nearby: [List<Square>], edit plan: Plan) -> Bool {
  var is_shorter = false
  for to in 0..square_count {
    cost = valley.price_of(to) + plan.costs[to]
    for from in nearby[to] {
      if cost < plan.costs[from] {
        plan.costs[from] = cost
        plan.steps[from] = :lay(to)
        is_shorter = true
      }
    }
  }

  is_shorter
}
