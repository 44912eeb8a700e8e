// Farms for the other modules' tests, and a page as they read it.
import random
import ./cast { Creature }
import ./farm { Farm }
import ./page { Page }

// The page's words, with its lines and spacing run together.
pub fn text_of(page: Page) -> Text { page.lines.join(" ").words().list().join(" ") }

pub fn drawn(seed: Int) -> Farm {
  var rng = random.new(seed)
  Farm.draw(edit rng)
}

//   0 Barn      1 Pond     2 Orchard
//   3 Dairy     4 Yard     5 Garden
//   6 Henhouse  7 Paddock  8 Shed
pub fn sample_farm() -> Farm {
  Farm {
    places: [:barn, :pond, :orchard, :dairy, :yard, :garden, :henhouse, :paddock, :shed],
    rounds: [
      [4, 5, 8, 7],              // Maureen
      [6, 7, 8, 7],              // Augusta
      [8, 5, 2, 5],              // Denise
      [3, 6, 7, 4],              // Prudence
      [1, 2, 5, 8, 7, 6, 3, 0],  // Philippa
      [2, 5, 8, 7, 6, 3, 0, 1],  // the rooster
      [7, 6, 3, 4, 5, 8],        // the goat
      [0, 1],                    // the astronomer
    ],
    pecking_order: [:augusta, :denise, :prudence, :philippa, :maureen],
    ladder: 5,
  }
}

// The rivals pace by the low perches, and Maureen finishes in the Henhouse with Dr Pell.
pub fn farm_won_on_the_hat() -> Farm {
  var farm = sample_farm()
  farm.rounds[Int(Creature.maureen)] = [6, 7]
  farm.rounds[Int(Creature.astronomer)] = [6, 7]
  farm.rounds[Int(Creature.augusta)] = [1, 4]
  farm.rounds[Int(Creature.denise)] = [5, 4]
  farm.rounds[Int(Creature.prudence)] = [3, 4]
  farm.rounds[Int(Creature.philippa)] = [4, 1]
  farm.rounds[Int(Creature.rooster)] = [1, 4]
  farm
}
