# Reviews

The five bugs below have been fixed. The owner settled the questions with no change to the game.

## 2027-01-06, at 703f2e9

Three small bugs. None is in the creatures' moves, bedtime or the verdict.

### What was tried
- A separate model of the rules, in Python, against the built program: 808 random mornings in 202
  farmyards, with 323 turns in which the goat tried a held ladder. Every look around, refusal, new
  order and count against the goat agreed.
- 3,216 PLANs typed back in, 1,636 of them after the UNDOs that the game asked for. Each won on the
  perch that it named. At 11:20 in each morning, PLAN agreed with trying everything in the model.
- 202 sittings of 60 mixed moves, AGAINs, NEWs and UNDOs. UNDO always restored the morning.
- About 100 odd wordings, huge waits, CRLF, no input, a folder as input, bad seeds, NEW from the
  largest seed, and the game piped into itself. The slowest known reply took 0.35 s.

### Bugs, worst first
All are in farmyard 1.

1. **The notes miss Philippa's stops for most of a lap, after corn has made her cut a corner.**
   - Input: SCATTER CORN, FOLLOW PHILIPPA seven times, NOTES.
   - Right: her round has the Barn, Paddock, Henhouse, Garden, Shed and Pond. The player saw her at
     each in turn, a step behind the rooster, just where and when she'd have been with no corn. Rule
     9 in NOTES.md says that the notes keep every stop that's seen, and RULES that she catches up.
   - Seen: `Philippa  Dairy, ?, ?, ?, ?, ?, ?, ?`, under a table that shows her in all six. EXAMINE
     PHILIPPA says the same. With WEST in place of SCATTER CORN, her round is filled in. The first
     input left out a place where she was seen in 8 of farmyards 1 to 29.
2. **Some lines about where the player stands move the ladder, and cost a turn.**
   - Input: GO TO DAIRY, then STAY BY THE LADDER, STAY WITH THE LADDER or STAND BY THE LADDER. Or,
     after GO TO DAIRY and RAISE LADDER, GET ON THE LADDER or GET UP THE LADDER.
   - Right: the ladder is left as it is, since none of these asks for it to be moved. NOTES.md says
     that a line that's only partly understood does nothing. CLIMB THE LADDER takes no time.
   - Seen: the first three give "9:10. You put the ladder up to the milk churn." The other two give
     "9:15. You pick up the ladder", so it's no longer up. UNDO takes either back.
3. **A time of day is taken for a number of minutes.**
   - Input: WAIT FOR 11 AM, at 9:00.
   - Right: it waits until 11:00, as WAIT UNTIL 11 AM does, or it isn't understood and takes no
     time, as with WAIT FOR 11:00. "11 am" isn't a length of time.
   - Seen: three turns pass, and it's 9:15.

### For the owner to decide
These are as README.md or NOTES.md says, but could cost a player something.
- **Before 11:00, the advice can point back to 9:00 from a morning that's nearly won.** In farmyard
  73, WAIT UNTIL 10:30, CHANCES can't see a way yet, and offers an UNDO to 9:00. But after GO TO
  DAIRY and TAKE LADDER, PLAN has a win. Should it also try fetching the ladder? That wait got this
  reply in at most 5 of farmyards 1 to 100.
- **Q, QUIT and EXIT end the sitting at once, and nothing is saved.** Q is next to W, for west, and
  it's the one slip that UNDO can't take back. The notes go too. Should it ask first?

### Noticed, and harmless where it was tried
NOTES.md says that PLAN gives the rest of SOLUTION if everything stands as it does there. It may
give another plan if Dr Pell was asked at a different time, though he has since reached his post. In
farmyard 1: GO TO DAIRY, TAKE LADDER, GO TO BARN, WAIT 10, ASK PELL TO STAND IN ORCHARD, WAIT UNTIL
9:50, PLAN. That plan wins too, and in 1,387 such positions it never failed to offer one.

## 2027-01-06, second review, at 834f3ba

Two more small bugs, both in how a line is read. UNDO takes either back. The code hasn't changed
since the review above, so its three bugs are still open.

### What was tried
- The printed words, against a model of the rules in Python: 1,200 random mornings in 300 farmyards,
  97 of them with seeds from the whole 64-bit range. In every turn it checked who is said to come
  and go, which meals and deeds are told, FOLLOW, EXAMINE on each creature, the table of sightings
  and the perches that the hens eye, and then how each hen gets to bed. All agreed.
- In each of those farmyards, SOLUTION won, the hints agreed with it, and none of the last-turn
  tricks in NOTES.md won in the model. No two farmyards were the same.
- ADVICE before each move, from a random point in 300 of those mornings. Each won, 31 of them after
  the UNDOs that it asked for.
- About 100 more wordings. A terminal, a pipe fed a line at a time, Ctrl-D, Ctrl-C, closed input, a
  full disk, NUL, bad UTF-8, no last newline and a 200 MB line.
- 20,000 whole mornings in one sitting (1.6 s, 336 MB), and 1,000 NEWs (81 s), each undone to the
  start.

### Bugs, worst first
Both are in farmyard 1.

1. **Two commands on one line are taken for a third, if the second is a direction.**
   - Input: follow SOLUTION to 11:15 (GO TO DAIRY, TAKE LADDER, GO TO BARN, ASK PELL TO STAND IN
     ORCHARD, WAIT UNTIL 11:15). Type `raise ladder. s` as one line, and then LAY TRAIL TO BARN.
   - Right: the line isn't understood and takes no time, as with `n. e` and `take ladder. go east`.
     NOTES.md says that a line that's only partly understood does nothing. Or else both are done, as
     is usual in text adventures. On two lines they lead to a win.
   - Seen: "11:20. You carry the ladder south to the Yard", and "11:25. You put the ladder up to the
     upturned bucket." It's never up at the Barn, and Philippa wins.
   - Likewise, in the Dairy, `take ladder. e` and `take ladder, n` take three turns and raise the
     ladder next door, where the goat fells it. At 9:00, `scatter corn. n` drops the corn in the
     Barn, and none in the Yard.
2. **"Somewhere else" and "elsewhere" do the thing here.**
   - Input: SCATTER CORN SOMEWHERE ELSE, at 9:00. Or WEST, RAISE THE LADDER SOMEWHERE ELSE.
   - Right: it asks where, or isn't understood, and takes no time. The player has ruled this place
     out. MOVE THE LADDER SOMEWHERE ELSE does ask "Where to?"
   - Seen: "9:05. You scatter a handful of corn (5 left)", in the Yard, and "9:10. You put the
     ladder up to the milk churn." DROP LADDER ELSEWHERE and WAIT ELSEWHERE act on the spot too.
     SEND PELL IN THE BARN SOMEWHERE ELSE persuades him to stay in the Barn.

### For the owner to decide
- **Some of the game's own words aren't understood.** A hint ends "(HINT again for more.)", but HINT
  AGAIN gets "The narrator doesn't follow". So do LAY THE LADDER DOWN and HOLD THE LADDER STEADY,
  which is how the narrator tells those moves. None costs any time. Should they work?
- **EXAMINE can give a clue to where Dr Pell is, when he's out of sight.** In farmyard 1613, WAIT,
  EXAMINE AUGUSTA says that "she'd sleep on Dr Pell's hat". README.md says that EXAMINE gives away
  nobody who's out of sight. But it doesn't name his place, and NOTES.md wants such a forecast to be
  true even if its reason is out of sight, so this isn't counted as a bug.
