// Gives away a puzzle's plan, in part or in full.
import ./errand { Errand }
import ./farm { Farm }
import ./morning { Morning }
import ./narrator { named }
import ./page { Page, in_words }
import ./puzzle { Puzzle }

// Each hint gives away more than the last.
pub type Hint = aim | astronomer | timing

pub table Hint.next(self) -> Hint {
  :aim                   => :astronomer
  :astronomer or :timing => :timing
}

pub fn Hint.text(self, puzzle: Puzzle) -> Text {
  farm = puzzle.farm
  match self {
    :aim => """
      At 11:30 you want the ladder up at the Barn, with Maureen there and no other hen. Raise it
      late, when the goat is well away, and then lead her in with corn. If another hen is due at the
      same time, a handful earlier in the morning will put her out of step. For Philippa, hold up
      the rooster. (HINT again for more.)
      """
    :astronomer => {
      posts = puzzle.plan.filter_map(errand => {
        if errand is :once(:persuade(post)) { named(farm, post) } else { none }
      })

      "There's a way to win here with Dr Pell sent to {in_words(posts)}. (HINT again for more.)"
    }
    :timing => {
      var deeds = List<Text>()
      for (before, errand) in timeline(farm, Morning.new(farm), puzzle.plan) {
        time = morning.clock(before.turn)
        if errand == :once(:scatter) {
          deeds.push("scatter corn in {named(farm, before.you)} when it's {time}")
        } else if errand == :once(:raise_ladder) {
          deeds.push("raise the ladder when it's {time}")
          break
        }
      }

      "That way, you {in_words(deeds)}. (SOLUTION has the rest.)"
    }
  }
}

pub fn solution(edit page: Page, puzzle: Puzzle) {
  page.say("Here is one way, from the start of the morning. AGAIN will take you there.")
  list_commands(edit page, puzzle.farm, Morning.new(puzzle.farm), puzzle.plan)
}

// Each errand as it's typed, beside the time to type it.
pub fn list_commands(edit page: Page, farm: Farm, start: Morning, plan: [Errand]) {
  page.list(timeline(farm, start, plan)
    .map(((before, errand)) => { (morning.clock(before.turn), as_typed(farm, errand)) }))
}

// Each errand of the plan, with the morning as it stands when that errand begins.
fn timeline(farm: Farm, start: Morning, plan: [Errand]) -> List<(Morning, Errand)> {
  var now = start, entries = List<(Morning, Errand)>()
  for errand in plan {
    entries.push((now, errand))
    errand.run(farm, edit now) catch _ { panic("a plan that wins is never refused") }
  }

  entries
}

fn as_typed(farm: Farm, errand: Errand) -> Text {
  match errand {
    :go(to) => "go to {farm.place(to).name}"
    :scatter_at(to) => "scatter corn in {farm.place(to).name}"
    :lay_trail(to) => "lay trail to {farm.place(to).name}"
    :move_ladder(to) => "move ladder to {farm.place(to).name}"
    :wait_until(turn) => "wait until {morning.clock(turn)}"
    :once(:wait) => "wait"
    :once(:walk(direction)) => "go {direction.name}"
    :once(:strew(direction)) => "lay trail {direction.name}"
    :once(:scatter) => "scatter corn"
    :once(:take_ladder) => "take ladder"
    :once(:drop_ladder) => "drop ladder"
    :once(:raise_ladder) => "raise ladder"
    :once(:hold_ladder) => "hold ladder"
    :once(:persuade(post)) => "ask pell to stand in {farm.place(post).name}"
  }
}
