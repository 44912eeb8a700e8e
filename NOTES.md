# Notes

## Open questions
None.

## Rules that must always hold
1. Every farmyard can be won, by commands that I can type, and none is won by just waiting.
2. The eclipse comes at 11:30, whatever I do.
3. Looking, thinking and mistyping cost me no time. A line that's only partly understood changes
   nothing, and nor does asking for CHANCES, ADVICE or PLAN: the morning, my notes, the hints and
   UNDO go on just as if I hadn't typed it.
4. Every creature moves each turn by its habits, one place at most, whether or not I can see it.
5. Each hen goes to bed on the nearest thing that she can get onto, unless another hen got there
   first. Nobody shares, and nobody is shoved off.
6. Whoever slept higher ranks higher, and Maureen wins exactly when she slept highest, on any perch.
7. The same seed and the same commands always give the same morning.
8. The heavens get one sentence.
9. After any move, AGAIN or NEW, UNDO takes me back to the morning that I had, and it plays on from
   there exactly as it would have.
10. While I stay in a farmyard, my notes keep every stop that I've seen made there, Philippa's
    included, and none that I haven't. They never hold anything from another.
11. If I'm told that I can win, then I do win, whether I type in the PLAN or ask for ADVICE before
    each move, and none of those commands is refused. I'm never told that a morning is lost while
    any commands could still win it.
12. The goat never fells a ladder in a turn when I'm holding it.

## Other rules
The game's own RULES, and EXAMINE on each creature, give the habits and how bedtime works. These are
the rules that they, SPEC.md and README.md leave out.

### The farmyard
- In a turn the player acts first. Then the creatures all move at once, and then whoever has come to
  corn, a raised ladder or the telescope deals with it. That goes for the last turn too.
- Of two temptations as near, a creature goes to the more northerly, and then the more westerly.
- If several creatures reach corn together, the goat eats it, or else the senior hen, or else the
  rooster. A heap goes in one meal, however many handfuls are in it.
- Raising the ladder isn't holding it. HOLD LADDER on one that's lying here or being carried says to
  raise it first, and any other refusal is the one that RAISE LADDER gets. A held ladder still
  tempts the goat, who eats any corn there, and is said to try it and fail in each turn that he's
  with it. If he and Dr Pell come to a ladder together, it's the goat who fells it, unless it's
  held. Then he tries first, and it's Dr Pell who does.
- The goat is convicted once for each heap that he ate, ladder that he felled and chart that he ate,
  seen or unseen, unless it was taken back.
- A hen who can't get any perch sleeps on the ground, and ranks below those who did.

### What the player knows
- The player hears the goat's or Dr Pell's interference from anywhere, and always knows where the
  ladder is, and whether it's up. What a creature in sight looks like doing is true, and so is where
  EXAMINE says that she'd sleep, even if that hints at someone or something out of sight.
- The table of sightings has every sighting in the morning that's being played, even one that
  teaches no stop, and none from another. The rooster needn't be in sight for a stop of Philippa's
  to be learned.

### Commands
- "The perch" is the one where the player is. PUT or SET the ladder somewhere raises it there.
- A line about where the player stands never moves the ladder, or Dr Pell. GET ON or GET UP the
  ladder is answered as CLIMB is. Asking Dr Pell for a thing never moves him.
- A line with "somewhere else" or "elsewhere" never takes time. It asks where if it would without
  those words, and otherwise it isn't understood.
- Corn that's put in a place is one handful. Corn that's sent to or toward one is a trail.
- A wait is in minutes unless it says turns. A time's minutes are two digits. A number with AM after
  it is never a length of time.
- The eclipse may cut short a command that takes several turns.
- A comma may follow any name that Dr Pell answers to: PELL, DOCTOR or ASTRONOMER. A mark that's
  allowed never divides a line, so TAKE LADDER, PLEASE, NORTH is one command.
- STEADY LADDER is HOLD LADDER, CAN I WIN is CHANCES, and WHAT NOW is ADVICE. Q, EXIT and the end of
  input are QUIT, whose exit code is 0, win or lose.

### Dealing
- A seed is any 64-bit signed integer. NEW plays the next one.
- A farmyard isn't dealt if a shortcut on the last turn of an idle morning would win it. The
  shortcuts are the ladder put in place, with or without one handful at its foot, Dr Pell put in
  place, a handful with no ladder up, and a word with Dr Pell. A farmyard that one well-timed
  handful or word can win before the last turn is fair, since finding that moment is the game.
- Dealing takes no account of holding the ladder, and no hint or SOLUTION uses it.

### UNDO, AGAIN and NEW
- AGAIN and NEW act at once, with no question. If that drops a morning that has begun and hasn't
  ended, the reply says that UNDO will bring it back, as HELP does. AGAIN keeps the rounds that the
  notes have learned, and leaves the hints where they are.
- Taking back AGAIN or NEW restores the dropped morning with its table of sightings and the goat's
  record. The game says so, and looks around. After NEW it gives the farmyard's number, and keeps
  nothing of the abandoned one, which another NEW deals afresh. A morning that had ended comes back
  ended: the look around shows who was where at 11:30, with no hen still eyeing a perch, and then
  says that it's Wednesday. The next UNDO takes back its last command.

### Hints and advice
- A time in a hint, the solution, ADVICE or PLAN is the one on the clock when the command is to be
  typed.
- PLAN runs to the eclipse, and names Maureen's perch. Waits in a row are one command, and each of
  its other commands takes one turn. In choosing the best way, all perches but the weathervane count
  alike, and holding the ladder is tried like anything else, and isn't a wait. Before 11:00, the way
  is the rest of SOLUTION if the player has followed it so far, and may be if other commands led to
  the same point. Otherwise it's the best that waits until 11:00.
- With no way to give, and after a loss, CHANCES, ADVICE and PLAN count the UNDOs to the latest
  point in this morning from which they see one, and give the time there. After a win, they say that
  there's nothing left to arrange.
- Their answer depends only on the farmyard and on this morning's commands, and may rely on what the
  player can't see. It never says where a creature is or will be, beyond Maureen's perch and the
  place in a command to Dr Pell. CHANCES gives no command.
- The prompt that follows a lost ending mentions CHANCES. After 9:00 and before the eclipse,
  SOLUTION adds that PLAN works from where you are.
