// The farmyard is three squares by three, numbered in reading order from the north-west corner.

pub type Square = Int where 0 <= it <= 8
pub type Distance = Int where 0 <= it <= 4
pub type Direction = north | east | south | west

pub const square_count = 9
pub const middle: Square = 4

// For claims: rows count from the north, and columns from the west.
pub spec fn row(square: Square) -> Int {
  if square < 3 { 0 } else if square < 6 { 1 } else { 2 }
}

pub spec fn column(square: Square) -> Int { square - 3 * row(square) }

// The number of steps between two squares. Nobody walks diagonally.
pub fn distance(from: Square, to: Square) -> Distance {
  claim (result == 0) == (from == to)
  claim result == (row(from) - row(to)).abs() + (column(from) - column(to)).abs()

  (from / 3 - to / 3).abs() + (from % 3 - to % 3).abs()
}

// Returns none at the fence.
pub fn neighbor(from: Square, direction: Direction) -> Square? {
  claim if result is some(next) { distance(from, next) == 1 }
  claim every other: Square { (result == other) == is_one_step(from, direction, other) }

  match direction {
    :north => if from >= 3 { from - 3 } else { none }
    :east => if from % 3 < 2 { from + 1 } else { none }
    :south => if from < 6 { from + 3 } else { none }
    :west => if from % 3 > 0 { from - 1 } else { none }
  }
}

pub spec fn is_one_step(from: Square, direction: Direction, to: Square) -> Bool {
  match direction {
    :north => row(to) == row(from) - 1 and column(to) == column(from)
    :east => row(to) == row(from) and column(to) == column(from) + 1
    :south => row(to) == row(from) + 1 and column(to) == column(from)
    :west => row(to) == row(from) and column(to) == column(from) - 1
  }
}

// Which way to set off, or none on arrival. Everyone goes east or west before north or south.
pub fn heading(from: Square, to: Square) -> Direction? {
  if from % 3 < to % 3 { return :east }
  if from % 3 > to % 3 { return :west }
  if from < to { return :south }
  if from > to { return :north }
  none
}

pub fn step_toward(from: Square, to: Square) -> Square {
  claim if from == to { result == from } else { distance(from, result) == 1 }
  claim if from != to { distance(result, to) == distance(from, to) - 1 }

  // East or west comes before north or south.
  claim if column(from) != column(to) { row(result) == row(from) }

  direction = heading(from, to) else return from
  neighbor(from, direction) else panic("a heading never leads into the fence")
}

// The steps of a walk.
pub fn route(from: Square, to: Square) -> List<Direction> {
  var directions = List<Direction>(), at = from
  while heading(at, to) is some(direction) {
    directions.push(direction)
    at = step_toward(at, to)
  }

  directions
}

// From any square, you can see it and the ones next door.
pub fn is_in_sight(from: Square, other: Square) -> Bool {
  claim result
    == (other == from or Direction.all.any(direction => is_one_step(from, direction, other)))

  distance(from, other) <= 1
}

expect distance(0, 8) == 4 and distance(2, 3) == 3
expect neighbor(2, :east) is none and neighbor(2, :south) == 5
expect route(6, 2) == [:east, :east, :north, :north] and route(4, 4).is_empty()

test "a route goes the shortest way, and east or west before north or south" {
  from: Square = each(0..square_count)
  to: Square = each(0..square_count)
  directions = route(from, to)
  var at = from
  for direction in directions {
    at = neighbor(at, direction) else panic("walked into the fence")
  }

  expect at == to and directions.size == distance(from, to)
  expect directions.map(direction => direction is :north | :south).is_sorted()
}
