# A Brief Night for Hens

A text adventure. Among these hens, whoever wakes up highest is in charge, and Maureen has been last
for three years. At 11:30 there will be a total eclipse, and each hen will go to bed on whatever is
nearest. You have thirty turns, a ladder, six handfuls of corn and a persuadable astronomer. The
goat has nothing else on.

## Playing

    stet build       # writes tmp/main
    tmp/main         # a farmyard picked at random
    tmp/main 1       # farmyard 1, which is the same every time

It reads and prints whole lines. Type `help` for the commands, and `rules` for how hens work. Watch
who goes where (`follow maureen`, `notes`, `map`, `examine denise`), and then arrange matters.
There's `hint`, and `solution` if you give up. `again` starts the morning over, and `new` deals the
next farmyard. `undo` takes back a move, an `again` or a `new`, as far back as you like. This wins
farmyard 1:

    tmp/main 1 <<END
    go to the dairy
    take the ladder
    go to the barn
    persuade the astronomer to stand in the orchard
    wait until 11:15
    raise the ladder
    go to the yard
    lay a trail of corn to the barn
    END

## What's proved
These hold for every farmyard and every state of play, in any call that returns. That the game never
crashes is only tested.

- **The clock.** Each action moves it on by exactly one turn, a refused one changes nothing, and
  none is accepted after the thirtieth. A line that's read as a look, a question or a hint, or isn't
  understood, takes no time. A wait is set to end on the first turn that's late enough, or at the
  eclipse, and one for a time that has passed is refused. The order that brings the clock to the
  thirtieth turn tells the ending once, and no other order does. How a line is read, and how an
  order becomes actions, are only tested.
- **The player.** An action is accepted exactly when there's time and what it needs is at hand, and
  it does its own job and nothing else. A direction for Dr Pell is taken from where he is. Anyone
  in sight can be followed, and the step that's chosen keeps them in sight.
- **The habits.** In each turn, every creature goes where its habits say, one place at most,
  wherever the player is. That covers how far each goes for corn, which temptation it picks,
  Maureen's shyness, Prudence's fright and Philippa's pursuit. No stop on a round counts until it's
  reached. If the player has left nothing about, only Philippa can stay put, and only when she's
  with the rooster. The habits are written out for the proof in src/habits.stet. Whether that file
  says what RULES and EXAMINE say is for a reader to judge. Tests hold their wording still, and try
  what RULES says about being late.
- **The interference.** Corn goes, the ladder falls and Dr Pell leaves his post exactly when the
  right creature comes to them, and each event names the one who did it. That no event is left out
  is only tested.
- **Bedtime.** No two hens share a perch, and none gets onto one that she can't reach. A hen only
  passes over a nearer perch that she can reach, or a higher one that's as near, if its occupant was
  closer to it, or as close and senior. Who can fly to what is written out in src/bedtime.stet. The
  heights in feet are only tested.
- **The new order** has the same hens, sorted by how high they slept. The one in charge slept higher
  than every other, and is only on the weathervane if the ladder is up at the Barn. That the printed
  list and verdict say so is only tested.
- **Sight** reaches this place and those next door. A place's contents are only listed, and a meal
  is only put into words, if it's in sight. The words for interference that's only heard don't
  depend on who or where. The proofs stop at those pieces. That the telling of a turn, a look around
  and EXAMINE give away nobody who's out of sight is only tested.
- **The notes** learn every stop that you see a creature make, at nine and in each turn, however
  briefly it's told. They never learn one without your seeing the creature there, and forget nothing
  while you stay in the farmyard. A new farmyard's notes hold only what can be seen there at nine.
  How they're printed is only tested.
- **UNDO.** A command that takes time is one step, and so is NEW, and AGAIN unless it's 9:00. UNDO
  restores the farmyard and every turn of the morning as they were before the latest step, with the
  earlier steps still there to take back. It never tells the ending. Taking back NEW restores the
  notes and the place in the hints, and any other UNDO leaves them alone. That the replies from then
  on are word for word what they would have been is only tested.

The compiler also checks that a game uses no clock, random number or anything else from outside,
once it has its seed. So the same seed and the same lines give the same morning.

## What's checked as it runs
Before a farmyard is dealt, the game plays a plan through the real rules and sees Maureen wake on
the weathervane. It plays an idle morning, and each last-turn trick in NOTES.md, and sees her lose.
It's proved that no farmyard skips those checks, but that they try the right things is only tested.
If a seed's search finds nothing, it gets a reserve farmyard that has passed them.

Each farm is also checked to have every place and every hen once, with Maureen last, and rounds that
go a step at a time. The proofs rely on that.

## What's only tested
Besides what's named above: that typing in the printed solution wins, and that the hints agree with
it. That a command of several turns is done or refused whole, and wastes none of them. The rest of
the narration, including the thinning light, the heavens' one sentence, the goat's convictions and
the decrees. The table of sightings, the map and EXAMINE. What UNDO, AGAIN and NEW say, and that
NEW deals the same farmyard as starting with that seed would.

## The code
In src/, the rules are `grid`, `cast`, `farm` (what a seed decides), `yard` (the habits), `roost`
(bedtime), `morning` (a turn) and `errand` (a command's turns). `puzzle` finds a farm that can be
won. `command` reads a line, `game` answers it, and only `main` does input and output. `habits` and
`bedtime` state the rules again for the proofs, and never run. The other modules are the words.
