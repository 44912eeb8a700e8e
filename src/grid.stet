// The farmyard is three squares by three, numbered in reading order from the north-west corner.

pub type Square = Int where 0 <= it <= 8
pub type Distance = Int where 0 <= it <= 4
pub type Direction = north | east | south | west

pub const square_count = 9
pub const middle: Square = 4

// The number of steps between two squares. Nobody walks diagonally.
pub fn distance(from: Square, to: Square) -> Distance {
  claim (result == 0) == (from == to)

  (from / 3 - to / 3).abs() + (from % 3 - to % 3).abs()
}

// Returns none at the fence.
pub fn neighbor(from: Square, direction: Direction) -> Square? {
  claim if result is some(next) { distance(from, next) == 1 }

  match direction {
    :north => if from >= 3 { from - 3 } else { none }
    :east => if from % 3 < 2 { from + 1 } else { none }
    :south => if from < 6 { from + 3 } else { none }
    :west => if from % 3 > 0 { from - 1 } else { none }
  }
}

// Which way to set off, or none on arrival. Everyone goes east or west before north or south.
pub fn heading(from: Square, to: Square) -> Direction? {
  if from % 3 < to % 3 { return :east }
  if from % 3 > to % 3 { return :west }
  if from < to { return :south }
  if from > to { return :north }
  none
}

pub fn step_toward(from: Square, to: Square) -> Square {
  claim if from == to { result == from } else { distance(from, result) == 1 }
  claim if from != to { distance(result, to) == distance(from, to) - 1 }

  direction = heading(from, to) else return from
  neighbor(from, direction) else panic("a heading never leads into the fence")
}

// The steps of a walk.
pub fn route(from: Square, to: Square) -> List<Direction> {
  var ways = List<Direction>(), at = from
  while heading(at, to) is some(way) {
    ways.push(way)
    at = step_toward(at, to)
  }

  ways
}

// From any square, you can see it and the ones next door.
pub fn is_in_sight(from: Square, other: Square) -> Bool { distance(from, other) <= 1 }

expect distance(0, 8) == 4 and distance(2, 3) == 3
expect neighbor(2, :east) is none and neighbor(2, :south) == 5
expect route(6, 2) == [:east, :east, :north, :north] and route(4, 4).is_empty()
