// Who sleeps where when the light goes, and the order that follows from it.
import ./cast { Hen, Perch }
import ./grid { Square }

// A hen as the dark finds her. In a list of them, the senior comes first.
pub data Sleeper { hen: Hen, at: Square }

// With a ladder or a telescope to walk up, any hen can get onto a perch.
pub data Offer { perch: Perch, at: Square, has_ramp: Bool }

pub fn can_reach(sleeper: Sleeper, offer: Offer) -> Bool {
  claim result == (offer.has_ramp or sleeper.hen.flaps >= offer.perch.feet)

  offer.has_ramp or offer.perch.feet <= sleeper.hen.flaps
}

// Returns each hen's bed, as a position in `offers`, or none if she's left on the ground.
pub fn settle(sleepers: [Sleeper], offers: [Offer]) -> List<Size?> {
  claim result.size == sleepers.size
  claim nobody_flies(sleepers, offers, result)
  claim nobody_shares(result)
  claim nobody_passes_a_bed(sleepers, offers, result)

  var beds: List<Size?> = List.filled(sleepers.size, none)
  loop {
    invariant nobody_flies(sleepers, offers, beds)

    // The hens who are in bed beat all those who aren't, and passed nothing that was free.
    invariant every hen in 0..beds.size {
      every bed in 0..offers.size {
        if can_reach(sleepers[hen], offers[bed]) {
          if beds[hen] is some(own) {
            if is_handier(sleepers[hen], offers[bed], offers[own]) {
              was_beaten_to(sleepers, offers, beds, hen, bed)
            }
          } else {
            not beds.has(bed) or was_beaten_to(sleepers, offers, beds, hen, bed)
          }
        }
      }
    }

    decreases beds.count(bed => bed is none)

    (hen, bed) = next_to_bed(sleepers, offers, beds) else return beds
    beds[hen] = bed
  }
}

// The race is won by the shortest run, then by the senior hen, who takes the higher perch.
fn place_in_race(sleepers: [Sleeper], offers: [Offer], hen: Size, bed: Size) -> (Int, Int, Int) {
  (grid.distance(sleepers[hen].at, offers[bed].at), hen, -offers[bed].perch.feet)
}

fn is_open(sleepers: [Sleeper], offers: [Offer], beds: [Size?], hen: Size, bed: Size) -> Bool {
  beds[hen] is none and can_reach(sleepers[hen], offers[bed]) and not beds.has(bed)
}

fn next_to_bed(sleepers: [Sleeper], offers: [Offer], beds: [Size?]) -> (Size, Size)? {
  require beds.size == sleepers.size
  claim if result is some((hen, bed)) {
    hen < sleepers.size and bed < offers.size and is_open(sleepers, offers, beds, hen, bed)
  }

  claim every other in 0..sleepers.size {
    every other_bed in 0..offers.size {
      if is_open(sleepers, offers, beds, other, other_bed) {
        result is some((hen, bed))
          and place_in_race(sleepers, offers, hen, bed)
            <= place_in_race(sleepers, offers, other, other_bed)
      }
    }
  }

  var best: (Size, Size)? = none
  for hen in 0..sleepers.size {
    for bed in 0..offers.size {
      if not is_open(sleepers, offers, beds, hen, bed) { continue }
      if best is some((leader, leaders_bed))
          and place_in_race(sleepers, offers, leader, leaders_bed)
            <= place_in_race(sleepers, offers, hen, bed) {
        continue
      }

      best = (hen, bed)
    }
  }

  best
}

spec fn nobody_flies(sleepers: [Sleeper], offers: [Offer], beds: [Size?]) -> Bool {
  every hen in 0..beds.size {
    if beds[hen] is some(bed) { bed < offers.size and can_reach(sleepers[hen], offers[bed]) }
  }
}

spec fn nobody_shares(beds: [Size?]) -> Bool {
  every a in 0..beds.size {
    every b in 0..a { beds[a] is none or beds[a] != beds[b] }
  }
}

// If a hen could have had a handier bed than she got, another hen was there first.
pub spec fn nobody_passes_a_bed(sleepers: [Sleeper], offers: [Offer], beds: [Size?]) -> Bool {
  every hen in 0..beds.size {
    every bed in 0..offers.size {
      if can_reach(sleepers[hen], offers[bed])
          and (beds[hen] is not some(own) or is_handier(sleepers[hen], offers[bed], offers[own])) {
        was_beaten_to(sleepers, offers, beds, hen, bed)
      }
    }
  }
}

// Nearer, or as near and higher.
spec fn is_handier(sleeper: Sleeper, offer: Offer, than: Offer) -> Bool {
  steps = grid.distance(sleeper.at, offer.at)
  other_steps = grid.distance(sleeper.at, than.at)
  steps < other_steps or (steps == other_steps and offer.perch.feet > than.perch.feet)
}

// The bed's occupant was nearer to it, or as near and senior.
pub spec fn was_beaten_to(
  sleepers: [Sleeper],
  offers: [Offer],
  beds: [Size?],
  hen: Int,
  bed: Int,
) -> Bool {
  steps = grid.distance(sleepers[hen].at, offers[bed].at)
  any rival in 0..beds.size {
    beds[rival] is some(taken)
      and taken == bed
      and (grid.distance(sleepers[rival].at, offers[bed].at), rival) < (steps, hen)
  }
}

// Where a hen slept. With no perch, it was on the ground.
pub data Berth { hen: Hen, perch: Perch? }

pub fn Berth.feet(self) -> Int { @perch?.feet else 0 }
pub fn Berth.title(self) -> Str { @perch?.title else "the ground" }

// Takes the berths in the old order, and returns them in the new. Only the ground has ties, and
// the sort leaves those in their old order.
pub fn new_order(berths: [Berth]) -> List<Berth> {
  claim is_permutation(result, berths)
  claim every i in 0..result.size {
    every j in 0..i { result[j].feet() >= result[i].feet() }
  }

  berths.sorted_by(berth => -berth.feet())
}
