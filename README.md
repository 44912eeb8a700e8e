# A Brief Night for Hens

This is a text adventure for the terminal, in which you use an eclipse to change the government of a
farmyard. Among these hens, whoever wakes up highest is in charge, and Maureen has been last for
three years. At 11:30 there will be a total eclipse, and each hen will go to bed on whatever is
nearest. You win if Maureen sleeps highest.

The morning starts at 9:00, and has thirty turns of five minutes. You have a ladder, six handfuls of
corn and a persuadable astronomer, Dr Pell. The goat has nothing else on.

## Playing

    stet build       # writes tmp/main
    tmp/main         # plays a farmyard that's picked at random
    tmp/main 1       # plays farmyard 1, which is the same every time

Type `help` for the commands, and `rules` for how hens work. Every creature keeps to its habits, so
first watch who goes where, with `follow maureen`, `examine denise`, `notes` and `map`. Then arrange
matters. If the goat is coming for a ladder that's up where you are, `hold ladder` keeps him from
felling it for one turn, even the last. It doesn't stop Dr Pell.

This wins farmyard 1:

    tmp/main 1 <<END
    go to the dairy
    take the ladder
    go to the barn
    persuade the astronomer to stand in the orchard
    wait until 11:15
    raise the ladder
    go to the yard
    lay a trail of corn to the barn
    END

The game tells each turn, and then the eclipse, and gives the new order:

      1. Maureen   the weathervane, 30 feet
      2. Philippa  the tractor's cab, 7 feet
      3. Augusta   Dr Pell's hat, 6 feet
      4. Denise    the scarecrow, 5 feet
      5. Prudence  the milk churn, 3 feet

Type one command a line. A line with a full stop, comma, exclamation mark or question mark between
two words isn't understood, and takes no time. The exceptions are a mark after "Dr", a comma after
Dr Pell's name or beside `please`, and the point in a time.

`again` starts the morning over, and `new` deals the next farmyard. `undo` takes back a move, an
`again` or a `new`, as far back as you like. `quit` ends the game at once, and nothing is saved.

### If you're stuck
`hint` gives a little away, and `solution` gives a way to win from 9:00. Partway through a morning,
`chances` says whether it can still be won, `advice` gives the next command, and `plan` gives them
all. When those three have no way to give, they say how many `undo`s will reach one. None of these
takes any time.

From 11:00 on, `chances`, `advice` and `plan` are exact, and their way is the best: it ends on the
weathervane if it can, and then it has the fewest turns that aren't waits. **Before 11:00 they can
miss a way.** They only look at following `solution`, if the morning has so far, and at waiting
until 11:00. If neither wins, they say that they can't see a way yet, and never that the morning is
lost.

A reply usually takes about a tenth of a second, or less. The slowest that was measured took 0.65
seconds and 26 MB, on one core of a Xeon server. It came after a morning that was chosen to be slow,
in which all thirty commands had to be searched from. That morning is in test/advice.sh.

## What's proved
These hold in every farmyard, at every point in the morning. They share one gap, which is given
under "What's only tested".

- **The clock.** Each thing that you do takes exactly one turn, a refusal changes nothing, and
  nothing can be done after the thirtieth turn. Looks, questions and lines that aren't understood
  change nothing, and a hint changes only which hint comes next. A wait is set to end on the first
  turn that's late enough, or at the eclipse, and you can't wait for a time that has passed. The
  ending is told once, by the command that brings the clock to 11:30.
- **Your moves.** You can do a thing exactly when there's time and what it needs is at hand, and it
  does its own job and nothing else. A direction for Dr Pell is taken from where he is. You can
  follow anyone in sight, and that keeps them in sight.
- **The habits.** In each turn, every creature goes where its habits say, one place at most,
  wherever you are. That covers how far each goes for corn, which temptation it picks, Maureen's
  shyness, Prudence's fright and Philippa's pursuit. If you've left nothing about, everyone moves,
  except Philippa when she's with the rooster. The proof takes the habits from src/habits.stet.
- **The interference.** Corn is eaten, the ladder falls and Dr Pell leaves his post exactly when the
  right creature comes to them. Nobody is blamed for another's deed.
- **Holding the ladder.** The goat never fells a ladder in a turn when you hold it, and it's still
  up afterwards unless Dr Pell is there. In any other turn, no ladder is left up where the goat is.
  He only tries it and fails when he's with you and you're holding it.
- **Bedtime.** No two hens share a perch, and none gets onto one that she can't reach. Each takes
  the nearest that she can reach, or the highest of several as near. She only misses it if it went
  to a hen who was closer, or as close and senior. The proof takes who can fly to what from
  src/bedtime.stet.
- **The new order** has the same hens, sorted by how high they slept. The one in charge slept higher
  than every other, and is only on the weathervane if the ladder is up at the Barn.
- **Sight** reaches your place and those next door. A place's contents are only listed, and a meal
  is only told, if it's in sight. A sound from out of sight is told the same way whoever made it,
  and wherever.
- **The notes** learn a stop on a creature's round whenever you see it at the last one that it
  reached in order, even in a long wait. They also learn any stop where you see Philippa a step
  behind the rooster, even if she cut a corner or he's late. They learn no other, and forget nothing
  while you stay in the farmyard. A new farmyard's notes hold only what can be seen there at nine.
- **UNDO** takes back one step: a command that took time, a NEW, or an AGAIN after 9:00. It restores
  the farmyard and the whole morning as they were, and the earlier steps can still be taken back. It
  never tells the ending again. Taking back NEW restores the notes and your place in the hints, and
  any other UNDO leaves them alone.
- **CHANCES, ADVICE and PLAN.** Asking changes nothing: not the morning, the notes, the hints or
  UNDO. A morning is only called lost from 11:00 on, and only if nothing at all could win it. From
  11:00 on, the answer is never "can't see a way", and the way that the search finds is the best: on
  the weathervane if possible, and then with the fewest turns that aren't waits. If you're sent
  back, it's to a point that can be won, and past none from 11:00 on that could be.

The compiler also checks that a game uses no clock, random number or anything else from outside,
once it has its seed. So the same seed and the same lines give the same morning.

## What's checked as it runs
Before a farmyard is dealt, the game plays a plan through the real rules and sees Maureen wake on
the weathervane. It plays an idle morning, and each last-turn shortcut in NOTES.md, and sees her
lose. It's proved that no farmyard skips those checks. If no farmyard that a seed draws passes them,
it gets a reserve that has.

Before CHANCES, ADVICE or PLAN says that a morning can be won, the game plays the plan through the
real rules, and sees it accepted to the end and Maureen wake in charge on the perch that's named.
It's proved that no answer skips that check. A plan that failed it would stop the game.

Each farm is also checked to have every place and every hen once, with Maureen last, and rounds that
go a step at a time. The proofs rely on that.

## What's only tested
Every proof above has the same gap: **how your line is read, which turns it becomes, and whether the
printed words say what happened are only tested.** So is that the game never crashes, and so is
everything in this list.

- **Commands.** A command of several turns is done or refused whole, and wastes none of them.
- **The rules as they're told.** RULES and EXAMINE describe the same habits that the proof uses, and
  the heights in feet are the ones that the game gives.
- **The creatures' deeds.** No deed goes unrecorded, and trying a held ladder isn't a count against
  the goat. In 200 recorded mornings, none of which holds the ladder, every creature moves and acts
  as the record says.
- **What you can't see.** No part of a turn's telling, a look around or EXAMINE ever names the
  place of anyone out of sight. EXAMINE's forecast may still hint at someone who's out of sight, as
  when a hen would sleep on Dr Pell's hat.
- **The narration.** The light thins on time, the heavens get one sentence, and the goat's
  convictions and the decrees fit the morning. The table of sightings, the map and EXAMINE show what
  they should.
- **Dealing.** The checks on a farmyard try the right things. Typing in the printed solution wins,
  and the hints agree with it.
- **UNDO, AGAIN and NEW** say what they did. The replies after an UNDO are word for word what they
  would have been, and NEW deals the same farmyard as starting with that seed would.
- **CHANCES, ADVICE and PLAN.** The search's actions are written as commands for just those turns.
  Typing them in wins, and so does asking for ADVICE before each move. The ways that are promised
  before 11:00 are seen, the points that are counted are the ones that UNDO goes to, and each answer
  gets the right words.

## The code
`stet prove --thorough` proves the claims, and `stet test --thorough --scripts` runs the tests.
NOTES.md has the rules that a change has to keep. The modules are in src/.

- **The rules** are in `grid`, `cast`, `farm` (what a seed decides), `yard` (the habits), `roost`
  (bedtime), `morning` (a turn) and `errand` (a command's turns).
- **A line** is split by `words`, read by `sentence` and matched by `command`. Then `game` answers
  it, with `orders` to turn an order into an errand. Only `main` does input and output.
- **A farm that can be won** is found by `puzzle`. From the middle of a morning, `outlook` finds a
  way with `search`, which tries everything on a `sketch`. A sketch is the rules again in a quicker
  form, so a change to them has to be made there too, or its proof fails.
- **The proofs** use `habits` and `bedtime`, which state the rules again on purpose, as the spec
  functions and the tests' plain models do. Keep each apart from the code that it's compared with.
  Those two modules never run, and nor do the `_proofs` files.
- **The other modules** write the replies. `texts` has HELP, RULES and the fixed replies of `game`.

Each module's tests are beside it, and `waiting.tests`, `ladder.tests` and `wording.tests` each
cover a subject across modules. A test that plays the game uses the helpers in `player.tests`. The
scripts in test/ run the built program.
