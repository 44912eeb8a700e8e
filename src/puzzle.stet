// Turns a seed into a farmyard that's worth playing, along with one way to win it.
//
// Farms and plans are drawn at random. Only `wins` decides, by playing a plan under the real rules.
import random
import ./cast { Creature }
import ./errand { Errand }
import ./farm { Farm, draw_square }
import ./grid { Square }
import ./morning { Morning, Turn }
import ./roost { Berth }
import ./yard { Yard }

// About one farm in 130 passes, so about one seed in five million needs the reserve.
const farms_to_try = 2000
const plans_per_farm = 60

pub type Puzzle { pub readonly farm: Farm, pub readonly plan: List<Errand> }
  claim wins(@farm, @plan)
  claim not is_won_by_any(@farm, [:wait])
  claim not is_won_by_any(@farm, setups)
  claim not is_won_by_any(@farm, nudges)

// Whether the plan is accepted to the end, and has Maureen wake in charge, on the weathervane.
pub fn wins(farm: Farm, plan: [Errand]) -> Bool {
  errand.outcome(farm, Morning.new(farm), plan) == Berth { hen: :maureen, perch: :weathervane }
}

pub fn Puzzle.for_seed(seed: Int) -> Puzzle { first_to_pass(seed, farms_to_try) else reserve }

// For a seed so unlucky that no farm passes. It's found when the program is built.
const reserve: Puzzle = first_to_pass(reserve_seed, 1) else panic("choose another reserve seed")
const reserve_seed = 163

fn first_to_pass(seed: Int, farms: Int) -> Puzzle? {
  var rng = random.new(seed)
  for _ in 0..farms {
    if attempt(edit rng) is some(puzzle) { return puzzle }
  }

  none
}

fn attempt(edit rng: random.Rng) -> Puzzle? {
  farm = Farm.draw(edit rng)
  if is_won_by_any(farm, [:wait]) or is_won_by_any(farm, setups) { return none }
  for tried in 0..plans_per_farm {
    // Plans with fewer bribes come first, since they're easier to follow.
    plan = draw_plan(edit rng, farm, bribes: tried * 3 / plans_per_farm) else continue
    if not wins(farm, plan) { continue }

    // This has to come after the plans are drawn. Ruling the farm out sooner would skip those
    // draws, so the next farm would be another one, and some seeds would deal a different farmyard.
    if is_won_by_any(farm, nudges) { return none }
    return Puzzle { farm, plan }
  }

  none
}

// How Maureen might win with no planning: the player idles until 11:25, and then does one of these.
type Shortcut =
  | wait
  | ladder_up(Square)
  | ladder_up_with_corn(Square)
  | pell_standing(Square)  // He's there already, with his telescope.
  | handful(Square)
  | pell_asked(Square)  // He only has time for one step toward it.

// A setup has the ladder or Dr Pell in place, however long that would really have taken.
const setups = in_every_square(at => [:ladder_up(at), :ladder_up_with_corn(at), :pell_standing(at)])

// A nudge is one handful or one word, with no ladder up.
const nudges = in_every_square(at => [:handful(at), :pell_asked(at)])

fn in_every_square(shortcuts: fn(Square) -> List<Shortcut>) -> List<Shortcut> {
  var all = List<Shortcut>()
  for square in 0..grid.square_count { all.append(shortcuts(square)) }
  all
}

fn is_won_by_any(farm: Farm, shortcuts: [Shortcut]) -> Bool {
  nearly = before_last_turn(farm)
  shortcuts.any(shortcut => shortcut.wins(farm, nearly))
}

// The yard at 11:25, if the player has done nothing.
fn before_last_turn(farm: Farm) -> Yard {
  var yard = Yard.new(farm)
  for _ in 1..morning.eclipse_turn { _ = yard.tick(farm) }
  yard
}

// `nearly` is the yard before the last turn.
fn Shortcut.wins(self, farm: Farm, nearly: Yard) -> Bool {
  var yard = nearly
  if self is :ladder_up(at) | :ladder_up_with_corn(at) { yard.ladder = :standing(at) }
  if self is :handful(at) | :ladder_up_with_corn(at) { yard.corn[at] = true }
  if self is :pell_asked(at) | :pell_standing(at) { yard.post = at }
  if self is :pell_standing(at) { yard.walkers[Int(Creature.astronomer)].at = at }
  _ = yard.tick(farm)
  morning.ruler(farm, yard).hen == :maureen
}

// A plan that's being written, and the morning that it has led to so far.
type Draft { plan: List<Errand> = [], now: Morning }

// Leaves out an errand that's done already, such as going to where you are.
fn Draft.add(edit self, farm: Farm, errand: Errand) {
  errand.run(farm, edit @now) catch :nothing_to_do { return }
  @plan.push(errand)
}

// What a sensible player would try, with the times and places guessed. Returns none if it's
// refused, or doesn't bring Maureen to the barn.
fn draw_plan(edit rng: random.Rng, farm: Farm, bribes: Int) -> List<Errand>? {
  barn = farm.square(:barn)
  post = draw_square(edit rng, square => square != barn)
  trail_head = draw_square(edit rng, square => 1 <= grid.distance(square, barn) <= 2)
  raise_at: Turn = morning.eclipse_turn - 2 * grid.distance(trail_head, barn) - 1 - rng.below(3)
  var draft = Draft { now: Morning.new(farm) }
  {
    draft.add(farm, :go(farm.ladder))
    draft.add(farm, :once(:take_ladder))
    draft.add(farm, :go(barn))
    draft.add(farm, :once(:persuade(post)))

    // A handful in the middle of the morning puts whoever goes for it out of step.
    for _ in 0..bribes {
      draft.add(farm, :go(rng.below(grid.square_count)))
      draft.add(farm, :wait_until(min(draft.now.turn + rng.below(4), raise_at)))
      draft.add(farm, :once(:scatter))
    }

    draft.add(farm, :go(barn))
    draft.add(farm, :wait_until(raise_at))
    draft.add(farm, :once(:raise_ladder))
    draft.add(farm, if rng.below(2) == 0 { :go(trail_head) } else { :lay_trail(trail_head) })
    if rng.below(2) == 0 { draft.add(farm, :once(:scatter)) }
    draft.add(farm, :lay_trail(barn))
    while not draft.now.is_over() { draft.add(farm, :once(:scatter)) }
  } catch _ {
    return none
  }

  // She can also win by running in from elsewhere, but that's too like luck to give as the answer.
  if draft.now.yard.at(:maureen) == barn { draft.plan } else { none }
}
