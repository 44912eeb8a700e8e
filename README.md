# A Brief Night for Hens

A text adventure. Among these hens, whoever wakes up highest is in charge, and Maureen has been last
for three years. At 11:30 there will be a total eclipse, and each hen will go to bed on whatever is
nearest. You have thirty turns, a ladder, six handfuls of corn and a persuadable astronomer. The
goat has nothing else on.

## Playing

    stet build       # writes tmp/main
    tmp/main         # a farmyard picked at random
    tmp/main 1       # farmyard 1, which is the same every time

It reads and prints whole lines. Type `help` for the commands, and `rules` for how hens work. Watch
who goes where (`follow maureen`, `notes`, `map`, `examine denise`), and then arrange matters.
There's `hint`, and `solution` if you give up. `again` starts the morning over, and `new` deals the
next farmyard. `undo` takes back a move, an `again` or a `new`, as far back as you like. This wins
farmyard 1:

    tmp/main 1 <<END
    go to the dairy
    take the ladder
    go to the barn
    persuade the astronomer to stand in the orchard
    wait until 11:15
    raise the ladder
    go to the yard
    lay a trail of corn to the barn
    END

The game takes one command a line. A line with a full stop, comma, exclamation mark or question mark
between two words isn't understood, and takes no time. The exceptions are a mark after "Dr", a comma
after Dr Pell's name or beside `please`, and the point in a time.

If the goat is coming for a ladder that's up where you are, `hold ladder` keeps him from felling it
for one turn, even the last. It doesn't stop Dr Pell.

If you're stuck partway through a morning, `chances` says whether it can still be won, `advice`
gives the next command, and `plan` gives them all. When there's no way to give, they say how many
`undo`s will reach one. They take no time.

From 11:00 on they're exact, and give the best way: on the weathervane if possible, and then with
the least work. **Before 11:00 they can miss a way.** They only look at following `solution`, if the
morning has so far, and at waiting until 11:00. If neither wins, they say that they can't see a way
yet, and never that the morning is lost.

A reply usually takes about a tenth of a second, or less. The slowest that was measured took 0.65
seconds and 26 MB, on one core of a Xeon server. It came after a morning that was chosen to be slow,
in which all thirty commands had to be searched from. That morning is in test/advice.sh.

## What's proved
These hold in every farmyard, at every point in the morning. They share one gap: **how your line is
read, which turns it becomes, and whether the printed words say what happened are only tested.** So
is that the game never crashes.

- **The clock.** Each thing that you do takes exactly one turn, a refusal changes nothing, and
  nothing can be done after the thirtieth turn. Looks, questions, hints and lines that aren't
  understood take no time. A wait is set to end on the first turn that's late enough, or at the
  eclipse, and you can't wait for a time that has passed. The ending is told once, by the command
  that brings the clock to 11:30.
- **Your moves.** You can do a thing exactly when there's time and what it needs is at hand, and it
  does its own job and nothing else. A direction for Dr Pell is taken from where he is. You can
  follow anyone in sight, and that keeps them in sight.
- **The habits.** In each turn, every creature goes where its habits say, one place at most,
  wherever you are. That covers how far each goes for corn, which temptation it picks, Maureen's
  shyness, Prudence's fright and Philippa's pursuit. If you've left nothing about, everyone moves,
  except Philippa when she's with the rooster. The proof takes the habits from src/habits.stet. It
  isn't proved that RULES and EXAMINE describe the same ones.
- **The interference.** Corn is eaten, the ladder falls and Dr Pell leaves his post exactly when the
  right creature comes to them. Nobody is blamed for another's deed. That no deed goes unrecorded is
  only tested.
- **Holding the ladder.** The goat never fells a ladder in a turn when you hold it, and it's still
  up afterwards unless Dr Pell is there. In any other turn, no ladder is left up where the goat is.
  He only tries it and fails when he's with you and you're holding it. That trying isn't a count
  against him is only tested.
- **Bedtime.** No two hens share a perch, and none gets onto one that she can't reach. Each takes
  the nearest that she can reach, or the highest of several as near. She only misses it if it went
  to a hen who was closer, or as close and senior. The proof takes who can fly to what from
  src/bedtime.stet. The heights in feet are only tested.
- **The new order** has the same hens, sorted by how high they slept. The one in charge slept higher
  than every other, and is only on the weathervane if the ladder is up at the Barn.
- **Sight** reaches your place and those next door. A place's contents are only listed, and a meal
  is only told, if it's in sight. A sound from out of sight is told the same way whoever made it,
  and wherever. That the rest of a turn's telling, a look around and EXAMINE never name the place of
  anyone out of sight is only tested. EXAMINE's forecast may still hint at someone who's out of
  sight, as when a hen would sleep on Dr Pell's hat.
- **The notes** learn a stop on a creature's round whenever you see it at the last one that it
  reached in order, even in a long wait. They also learn any stop where you see Philippa a step
  behind the rooster, even if she cut a corner or he's late. They learn no other, and forget nothing
  while you stay in the farmyard. A new farmyard's notes hold only what can be seen there at nine.
- **UNDO** takes back one step: a command that took time, a NEW, or an AGAIN after 9:00. It restores
  the farmyard and the whole morning as they were, and the earlier steps can still be taken back. It
  never tells the ending again. Taking back NEW restores the notes and your place in the hints, and
  any other UNDO leaves them alone.
- **CHANCES, ADVICE and PLAN.** Asking changes nothing: not the morning, the notes, the hints or
  UNDO. A morning is only called lost from 11:00 on, and only if nothing at all could win it. From
  11:00 on, the answer is never "can't see a way", and the way that the search finds is the best: on
  the weathervane if possible, and then with the fewest turns that aren't waits. If you're sent
  back, it's to a point that can be won, and past none from 11:00 on that could be. The rest is
  checked or tested, as below.

The compiler also checks that a game uses no clock, random number or anything else from outside,
once it has its seed. So the same seed and the same lines give the same morning.

## What's checked as it runs
Before a farmyard is dealt, the game plays a plan through the real rules and sees Maureen wake on
the weathervane. It plays an idle morning, and each last-turn trick in NOTES.md, and sees her lose.
It's proved that no farmyard skips those checks, but that they try the right things is only tested.
If a seed's search finds nothing, it gets a reserve farmyard that has passed them.

Before CHANCES, ADVICE or PLAN says that a morning can be won, the game plays the plan through the
real rules, and sees it accepted to the end and Maureen wake in charge on the perch that's named.
It's proved that no answer skips that check. A plan that failed it would stop the game.

Each farm is also checked to have every place and every hen once, with Maureen last, and rounds that
go a step at a time. The proofs rely on that.

## What's only tested
Besides what's named above: that typing in the printed solution wins, and that the hints agree with
it. That a command of several turns is done or refused whole, and wastes none of them. The rest of
the narration, including the thinning light, the heavens' one sentence, the goat's convictions and
the decrees. The table of sightings, the map and EXAMINE. What UNDO, AGAIN and NEW say, and that
the replies after an UNDO are word for word what they would have been. That NEW deals the same
farmyard as starting with that seed would. That 200 recorded mornings, in which the ladder is never
held, go just as they did before there was a HOLD LADDER.

For CHANCES, ADVICE and PLAN: that the search's actions are written as commands for just those
turns, and that typing them in wins, as does asking for ADVICE before each move. That the ways
promised before 11:00 are seen. That the points which are counted are the ones that UNDO goes to.
The words of the replies, and which of them goes with which answer.

## The code
In src/, the rules are `grid`, `cast`, `farm` (what a seed decides), `yard` (the habits), `roost`
(bedtime), `morning` (a turn) and `errand` (a command's turns). `puzzle` finds a farm that can be
won. `outlook` finds a way from the middle of a morning, with `search`, which tries everything on a
`sketch`. That's the rules again in a quicker form, so a change to them has to be made there too, or
its proof fails. `command` reads a line, `game` answers it, and only `main` does input and output.
`habits` and `bedtime` state the rules again for the proofs, and never run, and nor do the `_proofs`
files. The other modules are the words.
