// What a seed decides and the morning never changes: the layout, the rounds and the old order.
import random
import ./cast { Creature, Hen, Place }
import ./grid { Square }

// The stops that a creature visits in turn, for ever. Each is next door to the one before.
pub type Round = List<Square> where is_round(it)

fn is_round(stops: [Square]) -> Bool {
  stops.size >= 2
    and every i in 0..stops.size { grid.distance(stops[i], stops[(i + 1) % stops.size]) == 1 }
}

pub data Farm {
  places: List<Place>,       // by square
  rounds: List<Round>,       // by creature, each beginning where that creature does
  pecking_order: List<Hen>,  // from the top
  ladder: Square,            // where it's lying at first
}
  where has_each_place_once(places)
    and rounds.size == cast.creature_count
    and is_old_order(pecking_order)

fn has_each_place_once(places: [Place]) -> Bool {
  places.size == grid.square_count
    and Place.all.all(place => places.has(place))
    and every a in 0..places.size {
      every b in 0..a { places[a] != places[b] }
    }
}

// Each of the five hens once, with Maureen last.
fn is_old_order(hens: [Hen]) -> Bool {
  hens.size == 5 and hens[4] == :maureen and every a in 0..hens.size {
    every b in 0..a { hens[a] != hens[b] }
  }
}

pub fn Farm.place(self, square: Square) -> Place { @places[square] }

pub fn Farm.square(self, place: Place) -> Square {
  @places.find(place) else panic("every farm has every place")
}

pub fn Farm.round(self, who: Creature) -> read Round { @rounds[Int(who)] }

// Draws a farm, which may or may not be one that can be won.
pub fn Farm.draw(edit rng: random.Rng) -> Farm {
  var places = Place.all.filter(place => place != :yard)
  rng.shuffle(edit places)
  places.insert(grid.middle, :yard)
  barn: Square = places.find(:barn) else panic("the barn was shuffled in")

  var pecking_order = Hen.all.filter(hen => hen != :maureen)
  rng.shuffle(edit pecking_order)
  pecking_order.push(:maureen)

  patrol = vary(edit rng, along_the_fence)
  var rounds = List<Round>()
  for who in Creature.all {
    rounds.push(match who {
      :maureen => draw_round_avoiding(edit rng, barn)
      :augusta | :denise | :prudence => draw_round(edit rng)
      :philippa => starting_at(patrol, patrol.size - 1)
      :rooster => patrol
      :goat => vary(edit rng, long_loop)
      :astronomer => [barn, draw_square(edit rng, square => grid.distance(square, barn) == 1)]
    })
  }

  ladder = draw_square(edit rng, square => grid.distance(square, barn) >= 2)
  Farm { places, rounds, pecking_order, ladder }
}

// The shapes of rounds, before they're turned about.
const along_the_fence: Round = [0, 1, 2, 5, 8, 7, 6, 3]
const long_loop: Round = [0, 1, 2, 5, 4, 3]
const hen_shapes: List<Round> = [[0, 1, 4, 3], [0, 1, 2, 1], [1, 0, 3, 0], [0, 1, 4, 1], long_loop]

fn draw_round(edit rng: random.Rng) -> Round {
  shape = rng.below(hen_shapes.size)
  vary(edit rng, hen_shapes[shape])
}

fn draw_round_avoiding(edit rng: random.Rng, avoided: Square) -> Round {
  loop {
    round = draw_round(edit rng)
    if not round.has(avoided) { return round }
  }
}

pub fn draw_square(edit rng: random.Rng, suits: fn(Square) -> Bool) -> Square {
  loop {
    square: Square = rng.below(grid.square_count)
    if suits(square) { return square }
  }
}

// Turns the shape, perhaps mirrors it, and picks where it begins.
fn vary(edit rng: random.Rng, shape: Round) -> Round {
  var stops: List<Square> = copy shape
  for _ in 0..rng.below(4) { stops = stops.map(quarter_turn) }
  if rng.below(2) == 0 { stops = stops.map(mirror) }
  starting_at(stops, rng.below(stops.size))
}

fn quarter_turn(square: Square) -> Square { square % 3 * 3 + 2 - square / 3 }
fn mirror(square: Square) -> Square { square / 3 * 3 + 2 - square % 3 }

fn starting_at(stops: [Square], first: Int) -> Round {
  List.filled_by(stops.size, i => stops[(first + i) % stops.size])
}
