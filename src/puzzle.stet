// Turns a seed into a farmyard that's worth playing, along with one way to win it.
//
// A search proposes farms and plans. Only `wins` decides, by playing the plan under the real rules.
import random
import ./cast { Creature }
import ./errand { Errand }
import ./farm { Farm, draw_square }
import ./grid { Square }
import ./morning { Morning, Turn }
import ./roost { Berth }
import ./yard { Yard }

// About one farm in 130 passes, so about one seed in five million needs the reserve.
const farms_to_try = 2000
const plans_per_farm = 60

pub type Puzzle { pub readonly farm: Farm, pub readonly plan: List<Errand> }
  claim wins(@farm, @plan)
  claim not is_won_by_waiting(@farm)
  claim not is_too_easy(@farm)
  claim not is_won_by_a_last_nudge(@farm)

// Whether the plan is accepted to the end, and has Maureen wake in charge, on the weathervane.
pub fn wins(farm: Farm, plan: [Errand]) -> Bool {
  errand.outcome(farm, Morning.new(farm), plan) == Berth { hen: :maureen, perch: :weathervane }
}

fn is_won_by_waiting(farm: Farm) -> Bool {
  var yard = Yard.new(farm)
  for _ in 0..morning.eclipse_turn { _ = yard.tick(farm) }
  morning.ruler(farm, yard).hen == :maureen
}

pub fn Puzzle.for_seed(seed: Int) -> Puzzle { search(seed, farms_to_try) else reserve }

// For a seed so unlucky that the search finds nothing. It's found when the program is built.
const reserve: Puzzle = search(reserve_seed, 1) else panic("choose another reserve seed")
const reserve_seed = 163

fn search(seed: Int, farms: Int) -> Puzzle? {
  var rng = random.new(seed)
  for _ in 0..farms {
    if attempt(edit rng) is some(puzzle) { return puzzle }
  }

  none
}

fn attempt(edit rng: random.Rng) -> Puzzle? {
  farm = Farm.draw(edit rng)
  if is_won_by_waiting(farm) or is_too_easy(farm) { return none }
  for tried in 0..plans_per_farm {
    // Plans with fewer bribes come first, since they're easier to follow.
    plan = draw_plan(edit rng, farm, bribes: tried * 3 / plans_per_farm) else continue
    if not wins(farm, plan) { continue }

    // This seldom rules a farm out, so it's only asked of one that would be dealt.
    if is_won_by_a_last_nudge(farm) { return none }
    return Puzzle { farm, plan }
  }

  none
}

// Whether Maureen could win with no planning: by the ladder or the astronomer being put in the
// right place at the last moment, or by one last handful at the foot of the ladder.
fn is_too_easy(farm: Farm) -> Bool {
  nearly = before_last_turn(farm)
  for square in 0..grid.square_count {
    var laddered = Yard { ..nearly, ladder: :standing(square) }
    if ends_well(farm, laddered) { return true }
    laddered.corn[square] = true
    if ends_well(farm, laddered) { return true }

    var posted = Yard { ..nearly, post: square }
    posted.walkers[Int(Creature.astronomer)].at = square
    if ends_well(farm, posted) { return true }
  }

  false
}

// Whether one handful with no ladder up, or one word with the astronomer, would win on the last
// turn.
fn is_won_by_a_last_nudge(farm: Farm) -> Bool {
  nearly = before_last_turn(farm)
  for square in 0..grid.square_count {
    var fed = copy nearly
    fed.corn[square] = true
    if ends_well(farm, fed) or ends_well(farm, Yard { ..nearly, post: square }) { return true }
  }

  false
}

// The yard at 11:25, if the player has done nothing.
fn before_last_turn(farm: Farm) -> Yard {
  var yard = Yard.new(farm)
  for _ in 1..morning.eclipse_turn { _ = yard.tick(farm) }
  yard
}

fn ends_well(farm: Farm, nearly: Yard) -> Bool {
  var yard = nearly
  _ = yard.tick(farm)
  morning.ruler(farm, yard).hen == :maureen
}

// A plan that's being written, and the morning that it has led to so far.
type Draft { plan: List<Errand> = [], now: Morning }

// Leaves out an errand that's done already, such as going to where you are.
fn Draft.add(edit self, farm: Farm, errand: Errand) {
  errand.run(farm, edit @now) catch :nothing_to_do { return }
  @plan.push(errand)
}

// What a sensible player would try, with the times and places guessed. Returns none if it's
// refused, or doesn't bring Maureen to the barn.
fn draw_plan(edit rng: random.Rng, farm: Farm, bribes: Int) -> List<Errand>? {
  barn = farm.square(:barn)
  post = draw_square(edit rng, square => square != barn)
  trail_head = draw_square(edit rng, square => 1 <= grid.distance(square, barn) <= 2)
  raise_at: Turn = morning.eclipse_turn - 2 * grid.distance(trail_head, barn) - 1 - rng.below(3)
  var draft = Draft { now: Morning.new(farm) }
  {
    draft.add(farm, :go(farm.ladder))
    draft.add(farm, :once(:take_ladder))
    draft.add(farm, :go(barn))
    draft.add(farm, :once(:persuade(post)))

    // A handful in the middle of the morning puts whoever goes for it out of step.
    for _ in 0..bribes {
      draft.add(farm, :go(rng.below(grid.square_count)))
      draft.add(farm, :wait_until(min(draft.now.turn + rng.below(4), raise_at)))
      draft.add(farm, :once(:scatter))
    }

    draft.add(farm, :go(barn))
    draft.add(farm, :wait_until(raise_at))
    draft.add(farm, :once(:raise_ladder))
    draft.add(farm, if rng.below(2) == 0 { :go(trail_head) } else { :lay_trail(trail_head) })
    if rng.below(2) == 0 { draft.add(farm, :once(:scatter)) }
    draft.add(farm, :lay_trail(barn))
    while not draft.now.is_over() { draft.add(farm, :once(:scatter)) }
  } catch _ {
    return none
  }

  // She can also win by running in from elsewhere, but that's too like luck to give as the answer.
  if draft.now.yard.at(:maureen) == barn { draft.plan } else { none }
}
