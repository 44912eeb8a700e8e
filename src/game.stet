// A sitting at the game: a typed line goes in, and a page comes out.
import ./advice
import ./cast { Creature }
import ./command { Order, Query }
import ./ending
import ./examine
import ./hints { Hint }
import ./morning { Morning, Turn }
import ./narrator { Scene }
import ./notebook { Notebook }
import ./orders
import ./outlook { Outlook }
import ./page { Page }
import ./puzzle { Puzzle }
import ./texts
import ./yard { Event }

// A wait of more turns than this is told briefly.
const longest_full_telling = 4

pub type Game {
  seed: Int,
  puzzle: Puzzle,
  notebook: Notebook,  // outlasts UNDO and AGAIN, as the player's memory does
  scenes: List<Scene> = [],
  steps: List<Step> = [],  // what UNDO can take back, with the latest last
  next_hint: Hint = :aim,
}
  // There's one scene for each turn, which is what lets UNDO cut them off by the clock.
  claim is_one_for_each_turn(@scenes)
  claim every step in @steps {
    if step is :again(dropped) { is_one_for_each_turn(dropped) }
  }

spec fn is_one_for_each_turn(scenes: [Scene]) -> Bool {
  every i, scene in scenes { scene.before.turn == i and scene.after.turn == i + 1 }
}

// Each step holds what's needed to take it back.
type Step =
  | order(start: Turn)
  | again(dropped: List<Scene>)
  | new(left: Game)  // without its steps, which stay in the one list however many NEWs there are

// What the program does after a reply.
pub type Next = carry_on | quit

// Neither this nor `answer` can use a clock, a random number or anything else from outside, so the
// same seed and the same lines always give the same morning.
pub fn Game.start(seed: Int, edit page: Page) -> Game uses nothing {
  // A farmyard is dealt afresh, and its notes hold just what can be seen there at nine.
  claim result.seed == seed and result.scenes.is_empty() and result.next_hint == :aim
  claim result.steps.is_empty()
  claim result.notebook.has_noted(result.puzzle.farm, result.now())
  claim result.notebook.has_only_noted(result.puzzle.farm, result.now())

  var game = Game { seed, puzzle: Puzzle.for_seed(seed), notebook: Notebook.new() }
  game.notebook.observe(game.puzzle.farm, game.now())
  narrator.opening(edit page, game.puzzle.farm, seed)
  narrator.look(edit page, game.puzzle.farm, game.now())
  game
}

fn Game.now(self) -> Morning { @scenes.last()?.after else Morning.new(@puzzle.farm) }

pub fn Game.answer(edit self, line: Str, edit page: Page) -> Next uses nothing {
  // Looking, asking and mistyping change nothing: not the morning, the notes, the hints or UNDO.
  claim if command.parse(line) is none | some(:query(_) | :quit) { identical(self, old self) }

  // HINT changes only which hint comes next.
  claim if command.parse(line) is some(:hint) {
    identical(self, Game { ..old self, next_hint: @next_hint })
  }

  // A move, AGAIN or NEW is one step or changes nothing, and UNDO goes back to before the step.
  claim if command.parse(line) is some(:order(_) | :again | :new) {
    identical(self, old self) or @is_one_step_after(old self)
  }

  claim if not line.is_blank() and command.parse(line) is some(:undo) {
    every earlier: Game {
      if (old self).is_one_step_after(earlier) { @is_back_at(earlier) }
    }
  }

  // Only NEW, and taking it back, leave a farmyard. Until then, the notes forget nothing.
  claim command.parse(line) is some(:new)
    or (command.parse(line) is some(:undo) and (old @steps).last() is some(:new(_)))
    or (identical(@puzzle, old @puzzle) and @notebook.keeps_all_of(old @notebook))

  if line.is_blank() { return :carry_on }
  asked = command.parse(line) else {
    page.say(texts.not_understood)
    return :carry_on
  }

  match asked {
    :order(order) => @obey(order, edit page)
    :query(query) => @reply(query, edit page)
    :hint => {
      page.say(@next_hint.text(@puzzle))
      @next_hint = @next_hint.next()
    }
    :undo => @undo(edit page)
    :again => @start_over(edit page)
    :new => @move_on(edit page)
    :quit => return :quit
  }

  :carry_on
}

fn Game.start_over(edit self, edit page: Page) {
  // Only the morning is dropped, and it's a step unless the clock says 9:00.
  claim identical(self, Game { ..old self, scenes: [], steps: @steps })
  claim if (old self).now().turn == 0 {
    identical(self, old self)
  } else {
    @is_one_step_after(old self)
  }

  dropped = @now()
  if not @scenes.is_empty() { @steps.push(:again(replace(edit @scenes, []))) }
  page.say(texts.started_over)
  narrator.look(edit page, @puzzle.farm, @now())
  offer_back(edit page, dropped)
}

fn Game.move_on(edit self, edit page: Page) {
  // It's always a step, and no note or hint is carried over to the next farmyard.
  claim @is_one_step_after(old self)
  claim @seed == old @seed +% 1 and @scenes.is_empty() and @next_hint == :aim
  claim @notebook.has_noted(@puzzle.farm, @now())
  claim @notebook.has_only_noted(@puzzle.farm, @now())

  dropped = @now()
  var steps = replace(edit @steps, [])
  next = Game.start(@seed +% 1, edit page)
  steps.push(:new(replace(edit self, next)))
  @steps = steps
  offer_back(edit page, dropped)
}

// Dropping a morning halfway through may well have been a slip.
fn offer_back(edit page: Page, dropped: Morning) {
  if dropped.turn > 0 and not dropped.is_over() { page.say(texts.left_unfinished) }
}

fn Game.undo(edit self, edit page: Page) {
  claim every earlier: Game {
    if (old self).is_one_step_after(earlier) { @is_back_at(earlier) }
  }

  claim if (old @steps).is_empty() { identical(self, old self) }
  claim ending.tell never called

  // Taking back NEW restores the notes and the hints. Otherwise they stay as they are.
  claim if (old @steps).last() is some(:new(left)) {
    identical(self, Game { ..left, steps: @steps })
  } else {
    identical(self, Game { ..old self, scenes: @scenes, steps: @steps })
  }

  step = @steps.pop() else {
    page.say(texts.nothing_to_undo)
    return
  }

  match take step {
    :order(start) => {
      @scenes.truncate(start)
      page.say(texts.order_undone)
    }
    :again(dropped) => {
      @scenes = dropped
      page.say(texts.again_undone)
    }
    :new(left) => {
      self = Game { ..left, steps: replace(edit @steps, []) }
      page.say(texts.new_undone(@seed))
    }
  }

  narrator.look(edit page, @puzzle.farm, @now())
  if @now().is_over() { page.say(narrator.excuse(@puzzle.farm, @now(), :too_late)) }
}

// Where each UNDO in turn would go, until the next would leave this morning.
fn Game.earlier_mornings(self) -> List<Morning> {
  var earlier = List<Morning>()
  for step in reverse @steps {
    :order(start) = step else break
    earlier.push(@scenes[start].before)
  }

  earlier
}

// Whether the latest step was taken from `earlier`, and holds all that's needed to get back there.
spec fn Game.is_one_step_after(self, earlier: Game) -> Bool {
  @steps.size == earlier.steps.size + 1
    and identical(@steps[..earlier.steps.size], earlier.steps[..])
    and match @steps[earlier.steps.size] {
      :order(start) =>
        @is_in_farmyard_of(earlier) and start <= @scenes.size and @scenes[..start] == earlier.scenes
      :again(dropped) => @is_in_farmyard_of(earlier) and dropped == earlier.scenes
      :new(left) => identical(left, Game { ..earlier, steps: [] })
    }
}

spec fn Game.is_in_farmyard_of(self, other: Game) -> Bool {
  @seed == other.seed and identical(@puzzle, other.puzzle)
}

// Whether it has the same morning, and the same steps left to take back.
spec fn Game.is_back_at(self, earlier: Game) -> Bool {
  @is_in_farmyard_of(earlier) and @scenes == earlier.scenes and identical(@steps, earlier.steps)
}

fn Game.reply(self, query: Query, edit page: Page) {
  farm = @puzzle.farm
  now = @now()
  match query {
    :look if now.is_over() => page.say(narrator.excuse(farm, now, :too_late))
    :look => narrator.look(edit page, farm, now)
    :unfinished(gap) => page.say(texts.question(gap))
    :notes => @notebook.show(edit page, farm, @scenes.map(scene => scene.before) + [now])
    :map => examine.map(edit page, farm, now)
    :inventory => page.say(examine.inventory(farm, now))
    :examine(thing) => page.say(examine.describe(farm, now, @notebook, thing))
    :talk(who) | :handle(who) if not now.sees(now.yard.at(who)) => page.say(texts.cannot_see(who))
    :talk(who) => page.say(examine.small_talk(who))
    :handle(who) => page.say(examine.hands_off(who))
    :climb => page.say(texts.no_climbing)
    :solution => {
      hints.solution(edit page, @puzzle)
      if now.turn > 0 and not now.is_over() { page.say(texts.try_plan) }
    }
    :ask(question) =>
      advice.tell(edit page, farm, now, question, Outlook.of(@puzzle, now, @earlier_mornings()))
    :help => texts.help(edit page)
    :rules => texts.rules(edit page)
  }
}

fn Game.obey(edit self, order: Order, edit page: Page) {
  // The eclipse is told once, by the order that brings the clock to 11:30.
  claim before ending.tell(_, _, then, _) { then.turn == 30 }
  claim ending.tell.calls.size == if (old @scenes).size < 30 and @scenes.size == 30 { 1 } else { 0 }

  // It's one step if it takes any time.
  claim @scenes.size >= (old @scenes).size and @is_in_farmyard_of(old self)
  claim if @scenes.size == (old @scenes).size {
    identical(self, old self)
  } else {
    @is_one_step_after(old self)
  }

  // However briefly a turn is told, the notes learn every stop that's seen in it, and no other.
  claim @notebook.keeps_all_of(old @notebook)
  claim every turn in (old @scenes).size..@scenes.size {
    @notebook.has_noted(@puzzle.farm, @scenes[turn].after)
  }

  claim every who: Creature, stop: Int {
    if @notebook.knows(who, stop) and not (old @notebook).knows(who, stop) {
      any scene in @scenes {
        notebook.is_seen_at_stop(@puzzle.farm, scene.after, who, stop)
      }
    }
  }

  farm = @puzzle.farm
  var now = @now()
  actions = orders.errand_for(farm, now, order).actions(now) catch refusal {
    page.say(narrator.excuse(farm, now, refusal))
    return
  }

  @steps.push(:order(now.turn))
  for i, action in actions {
    invariant every who: Creature, stop: Int {
      if @notebook.knows(who, stop) and not (old @notebook).knows(who, stop) {
        any scene in @scenes { notebook.is_seen_at_stop(farm, scene.after, who, stop) }
      }
    }

    before = now
    events = now.act(farm, action) catch _ { panic("an errand is refused whole or not at all") }
    scene = Scene { before, action, events, after: now }
    is_last = i == actions.size - 1
    is_brief = action == :wait and actions.size > longest_full_telling and not is_last
    scene.tell(edit page, farm, is_brief)
    @scenes.push(scene)
    @notebook.observe(farm, now)
    prove @scenes[@scenes.size - 1].after == now
  }

  if now.is_over() {
    ending.tell(edit page, farm, now, @scenes.sum(scene => scene.events.count(is_outrage)))
    page.say(texts.what_next(has_won: morning.ruler(farm, now.yard).hen == :maureen))
  } else {
    narrator.survey(edit page, farm, now)
  }
}

fn is_outrage(event: Event) -> Bool {
  event is :ate(:goat, _) | :felled_ladder(:goat, _) | :ate_chart(_)
}
