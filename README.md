# A Brief Night for Hens

A text adventure. Among these hens, whoever wakes up highest is in charge, and Maureen has been last
for three years. At 11:30 there will be a total eclipse, and each hen will go to bed on whatever is
nearest. You have thirty turns, a ladder, six handfuls of corn and a persuadable astronomer. The
goat has nothing else on.

## Playing

    stet build       # writes tmp/main
    tmp/main         # a farmyard picked at random
    tmp/main 1       # farmyard 1, which is the same every time

It reads and prints whole lines. Type `help` for the commands, and `rules` for how hens work. Watch
who goes where (`follow maureen`, `notes`, `map`, `examine denise`), and then arrange matters.
There's `undo`, `again` and `hint`, and `solution` if you give up. This wins farmyard 1:

    tmp/main 1 <<END
    go to the dairy
    take the ladder
    go to the barn
    persuade the astronomer to stand in the orchard
    wait until 11:15
    raise the ladder
    go to the yard
    lay a trail of corn to the barn
    END

## What's proved
- Each action moves the clock on by exactly one turn, a refused one changes nothing, and none is
  accepted after the thirtieth.
- In each turn, every creature goes where its habits say, one place at most, wherever the player is.
  That the habits are the ones that the game describes is only tested.
- At bedtime no two hens share a perch, and none gets onto one that she can't reach. A hen only
  passes over a nearer perch that she can reach, or a higher one that's as near, if its occupant was
  closer to it, or as close and senior. Counting the steps between places, and listing the yard's
  hens and perches, are only tested, against a plain model.
- The new order has the same hens, sorted by how high they slept, and nobody slept higher than the
  one in charge.

## What's checked as it runs
Before a farmyard is dealt, the game plays a plan through the real rules and sees Maureen wake on the
weathervane, and it plays an idle morning and sees her lose. It's proved that no farmyard skips those
checks. If a seed's search finds nothing, it gets a reserve farmyard that has passed them.

## What's only tested
Reading commands, and that typing in the printed solution wins. That looking and mistyping take no
time, and that the eclipse is told once, at 11:30. That a seed repeats its morning. All of the
narration, including the verdict and the heavens' one sentence, and the notes, the map and undo.

## The code
In src/, the rules are `grid`, `cast`, `farm` (what a seed decides), `yard` (the habits), `roost`
(bedtime), `morning` (a turn) and `errand` (a command's turns). `puzzle` finds a farm that can be
won. `command` reads a line, `game` answers it, and only `main` does input and output. The other
modules are the words.
