// Bedtime as RULES and the map tell it, for the claims in `morning`. Nothing here runs.
//
// `roost` proves the race for any list of perches. This says which perches the farmyard has, and
// who can get onto them. It mustn't read the flights in `cast`, or one slip would change both.
import ./cast { Hen, Perch }
import ./farm { Farm }
import ./grid { Square }
import ./roost { Berth, Offer, Sleeper }
import ./yard { Yard }

// The highest perch that each hen can fly to.
spec fn best_unaided(hen: Hen) -> Perch {
  match hen {
    :maureen => :churn
    :denise => :scarecrow
    :augusta | :prudence => :top_perch
    :philippa => :pear_tree
  }
}

pub spec fn square_of(farm: Farm, yard: Yard, perch: Perch) -> Square {
  if perch == :hat { return yard.at(:astronomer) }
  farm.places.find_where(place => place.perch == perch) else 0  // Every farm has every place.
}

pub spec fn can_get_onto(farm: Farm, yard: Yard, hen: Hen, perch: Perch) -> Bool {
  perch == :hat
    or perch.feet <= best_unaided(hen).feet
    or yard.ladder == :standing(square_of(farm, yard, perch))
}

pub spec fn steps_to(farm: Farm, yard: Yard, hen: Hen, perch: Perch) -> Int {
  grid.distance(yard.at(hen.creature()), square_of(farm, yard, perch))
}

// Whether she would take this perch before her own: it's nearer, or as near and higher.
pub spec fn would_prefer(farm: Farm, yard: Yard, berth: Berth, perch: Perch) -> Bool {
  if not can_get_onto(farm, yard, berth.hen, perch) { return false }
  own = berth.perch else return true
  steps = steps_to(farm, yard, berth.hen, perch)
  own_steps = steps_to(farm, yard, berth.hen, own)
  steps < own_steps or (steps == own_steps and perch.feet > own.feet)
}

// Whether the perch went to a hen who was nearer to it than the one of this rank, or as near and
// senior. The berths are in the old order.
pub spec fn was_taken_first(
  farm: Farm,
  yard: Yard,
  berths: [Berth],
  rank: Int,
  perch: Perch,
) -> Bool {
  any rival in 0..berths.size {
    berths[rival].perch == perch
      and (steps_to(farm, yard, berths[rival].hen, perch), rival)
        < (steps_to(farm, yard, berths[rank].hen, perch), rank)
  }
}

// What `roost` proves of one hen and one offer holds of her berth and that offer's perch.
pub proof fn race_carries_over(
  farm: Farm,
  yard: Yard,
  sleepers: [Sleeper],
  offers: [Offer],
  beds: [Size?],
  berths: [Berth],
  rank: Int,
  bed: Int,
) {
  require sleepers.size == berths.size and beds.size == berths.size
  require 0 <= rank < berths.size and 0 <= bed < offers.size
  require every offer in offers {
    offer.at == square_of(farm, yard, offer.perch)
      and offer.has_ramp == (offer.perch == :hat or yard.ladder == :standing(offer.at))
  }

  require every i, berth in berths {
    sleepers[i].hen == berth.hen
      and sleepers[i].at == yard.at(berth.hen.creature())
      and if beds[i] is some(own) {
        own < offers.size and berth.perch == offers[own].perch
      } else {
        berth.perch is none
      }
  }

  require roost.nobody_passes_a_bed(sleepers, offers, beds)
  claim if would_prefer(farm, yard, berths[rank], offers[bed].perch) {
    was_taken_first(farm, yard, berths, rank, offers[bed].perch)
  }

  if would_prefer(farm, yard, berths[rank], offers[bed].perch) {
    // So the offer is one that she passed over, and `roost` has a rival who got there first.
    prove roost.was_beaten_to(sleepers, offers, beds, rank, bed)
  }
}
