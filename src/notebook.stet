// What the player has learned by watching. It holds nothing that wasn't seen.
import ./cast { Creature }
import ./farm { Farm }
import ./morning { Morning }
import ./page { Page, capitalized }

// The stops, by their position in the round, at which each creature has been seen.
pub type Notebook { stops: Set<(Creature, Int)> = Set() }

pub fn Notebook.new() -> Notebook { Notebook {} }

pub spec fn Notebook.keeps_all_of(self, earlier: Notebook) -> Bool {
  every seen in earlier.stops { @stops.has(seen) }
}

// Whether it has the stop of everyone who can now be seen at one.
pub spec fn Notebook.has_noted(self, farm: Farm, now: Morning) -> Bool {
  every who: Creature, stop: Int {
    if is_seen_at_stop(farm, now, who, stop) { @stops.has((who, stop)) }
  }
}

pub spec fn Notebook.has_only_noted(self, farm: Farm, now: Morning) -> Bool {
  every seen in @stops { is_seen_at_stop(farm, now, seen.0, seen.1) }
}

pub spec fn Notebook.knows(self, who: Creature, stop: Int) -> Bool { @stops.has((who, stop)) }

// Whether the player can see the creature making this stop of its round. It's the last that the
// creature reached in order, or for Philippa, any at which she's a step behind the rooster.
pub spec fn is_seen_at_stop(farm: Farm, now: Morning, who: Creature, stop: Int) -> Bool {
  round = farm.round(who)
  now.sees(now.yard.at(who))
    and round.get(stop) == now.yard.at(who)
    and (stop == now.yard.walkers[Int(who)].stops_made % round.size
      or (who == :philippa and round.get((stop + 1) % round.size) == now.yard.at(:rooster)))
}

pub fn Notebook.observe(edit self, farm: Farm, now: Morning) {
  // Nothing is forgotten, and a stop is only learned by seeing the creature make it.
  claim every seen in old @stops { @stops.has(seen) }
  claim every seen in @stops {
    (old @stops).has(seen) or is_seen_at_stop(farm, now, seen.0, seen.1)
  }

  // Whoever is seen making a stop has that stop learned.
  claim @has_noted(farm, now)

  for i, who in Creature.all {
    invariant every done: Creature, stop: Int {
      if Int(done) < i and is_seen_at_stop(farm, now, done, stop) { @stops.has((done, stop)) }
    }

    @watch(farm, now, who)
  }
}

fn Notebook.watch(edit self, farm: Farm, now: Morning, who: Creature) {
  claim @keeps_all_of(old self)
  claim every seen in @stops {
    (old @stops).has(seen) or is_seen_at_stop(farm, now, seen.0, seen.1)
  }

  claim every stop: Int {
    if is_seen_at_stop(farm, now, who, stop) { @stops.has((who, stop)) }
  }

  walker = now.yard.walkers[Int(who)]
  if not now.sees(walker.at) { return }
  round = farm.round(who)
  for stop in 0..round.size {
    is_in_order = stop == walker.stops_made % round.size

    // Philippa may cut a corner to keep up with the rooster, which stalls her count of stops.
    is_in_pursuit = who == :philippa and round[(stop + 1) % round.size] == now.yard.at(:rooster)
    if walker.at == round[stop] and (is_in_order or is_in_pursuit) { @stops.add((who, stop)) }
  }
}

// The round, with a question mark for each stop that hasn't been seen.
pub fn Notebook.round(self, farm: Farm, who: Creature) -> Text {
  round = farm.round(who)
  stops: List<Str> = List.filled_by(round.size, stop => {
    if @stops.has((who, stop)) { farm.place(round[stop]).title } else { "?" }
  })

  if stops.all(stop => stop == "?") { "not seen yet" } else { stops.join(", ") }
}

// `history` is this morning so far, a turn at a time.
pub fn Notebook.show(self, edit page: Page, farm: Farm, history: [Morning]) {
  var rows: List<Text> = [
    row("", Creature.all.map(who => capitalized(who.title.trim_prefix("the ")))),
  ]
  for then in history {
    rows.push(
      row(
        morning.clock(then.turn),
        Creature.all.map(who => {
          at = then.yard.at(who)
          if then.sees(at) { "{farm.place(at).title}" } else { "-" }
        }),
      )
    )
  }

  page.show(rows)
  page.say("Their rounds, from where they were at nine, and then round again:")
  page.list(Creature.all.map(who => (capitalized(who.title), @round(farm, who))))
}

fn row(time: Str, cells: [Text]) -> Text {
  "{time.pad_start(5)}  {cells.map(cell => cell.pad_end(9)).join("")}"
}
