// What a network of pipes is, and what it costs. survey.stet finds the cheapest.
import ./grid { Square, distance }
import ./groups { Group }
import ./valleys { Valley }

// Water flows from one square to the next.
pub data Pipe { from: Square, to: Square }

pub fn cost_of(valley: Valley, pipes: [Pipe]) -> Int { pipes.sum(pipe => valley.price_of(pipe.to)) }

pub fn has_water(valley: Valley, pipes: [Pipe], square: Square) -> Bool {
  square == valley.spring or pipes.any(pipe => pipe.to == square)
}

// Whether each pipe is one step long, and starts at the spring or where an earlier one ends.
pub fn flows(valley: Valley, pipes: [Pipe]) -> Bool {
  every i, pipe in pipes {
    distance(pipe.from, pipe.to) == 1 and has_water(valley, pipes[..i], pipe.from)
  }
}

// Whether these pipes bring water from the spring to every village in the group.
pub fn serves(valley: Valley, pipes: [Pipe], group: Group) -> Bool {
  flows(valley, pipes) and every number, village in valley.villages {
    not group.has(number) or has_water(valley, pipes, village.square)
  }
}
