# Notes

## Open questions
None.

## Rules that must always hold
1. Every farmyard can be won, by commands that I can type, and none is won by just waiting.
2. The eclipse comes at 11:30, whatever I do. Looking, thinking and mistyping cost me no time.
3. Every creature moves each turn by its habits, one place at most, whether or not I can see it.
4. Each hen goes to bed on the nearest thing that she can get onto, unless another hen got there
   first. Nobody shares, and nobody is shoved off.
5. Whoever slept higher ranks higher, and Maureen wins exactly when she slept highest.
6. The same seed and the same commands always give the same morning.
7. The heavens get one sentence.
8. After any move, AGAIN or NEW, UNDO takes me back to the morning that I had, and it plays on from
   there exactly as it would have.
9. While I stay in a farmyard, my notes keep every stop that I've seen made there, Philippa's
   included, and none that I haven't. They never hold anything from another.
10. If I'm told that I can win, then I do win, whether I type in the PLAN or ask for ADVICE before
    each move. None of those commands is refused.
11. I'm never told that a morning is lost while any commands could still win it.
12. Asking for CHANCES, ADVICE or PLAN changes nothing. The morning, my notes, the hints and UNDO go
    on just as if I hadn't asked.
13. The goat never fells a ladder in a turn when I'm holding it.
14. In a morning when I never hold the ladder, every creature does just what it did before there was
    a HOLD LADDER.
15. A line that's only partly understood takes no time and changes nothing.

## Other rules
The game's own RULES, and EXAMINE on each creature, give the habits and how bedtime works. Besides:
- Waking highest wins, on any perch. The win that every farmyard is sure to have is on the
  weathervane.
- Every creature follows its habit each turn, and left alone they all change place. One may stay put
  because of something that the player did, such as dropping corn at its feet.
- In a turn the player acts first. Then the creatures all move at once, and then whoever has come to
  corn, a raised ladder or the telescope deals with it. That goes for the last turn too.
- Of two temptations as near, a creature goes to the more northerly, and then the more westerly.
- If several creatures reach corn together, the goat eats it, or else the senior hen, or else the
  rooster. A heap goes in one meal, however many handfuls are in it.
- HOLD LADDER (or STEADY LADDER) takes one turn, and lasts for just that turn, even the last. The
  ladder has to be up where the player is. Raising it isn't holding it. If it's lying there or being
  carried, the player is told to raise it first. Any other refusal is the one that RAISE LADDER gets.
- A held ladder still tempts the goat. In each turn that he's with it, he eats any corn there, and
  is said to try the ladder and fail. Trying isn't a count against him.
- Dr Pell takes down a ladder even if it's held. If the goat is there too, the goat tries it first
  and fails, and it's Dr Pell who did it. If nobody is holding it, it's the goat who did.
- The player sees their own place and those next door, and hears the goat's or the astronomer's
  interference from anywhere. They always know where the ladder is, and whether it's up. What a
  creature in sight looks like doing is true, and so is where EXAMINE says that she'd sleep, even if
  that hints at someone or something out of sight.
- A stop is learned when a creature is seen at the last one that it reached in order. Philippa's is
  also learned whenever she's seen at it a step behind the rooster, whether or not he's in sight,
  even if she cut a corner or he's late. Any other sighting goes in the table, but not in a round.
- The goat is convicted once for each heap that he ate, ladder that he felled and chart that he ate,
  seen or unseen, unless it was taken back.
- A time in a hint, the solution, ADVICE or PLAN is the one on the clock when the command is to be
  typed.
- "The perch" is the one where the player is. PUT or SET the ladder somewhere raises it there.
- A line about where the player stands never moves the ladder, or Dr Pell. GET ON or GET UP the
  ladder is answered as CLIMB is. Asking Dr Pell for a thing never moves him.
- A line with "somewhere else" or "elsewhere" never takes time. It asks where if it would without
  those words, and otherwise it isn't understood.
- Corn that's put in a place is one handful. Corn that's sent to or toward one is a trail.
- A direction given to the astronomer is taken from where he is.
- A wait is in minutes unless it says turns. It's rounded up to a turn, and ends at the eclipse. A
  time's minutes are two digits. A number with AM after it is never a length of time.
- A command that takes several turns is refused whole if it can't be done, but the eclipse may cut
  it short.
- A comma may follow any name that Dr Pell answers to: PELL, DOCTOR or ASTRONOMER. A mark that's
  allowed never divides a line, so TAKE LADDER, PLEASE, NORTH is one command.
- A hen who can't get any perch sleeps on the ground, and ranks below those who did.
- A farmyard isn't dealt if the ladder, the astronomer or one handful at the ladder's foot, put in
  place on the last turn of an idle morning, would win it. Nor is it if a handful with no ladder up,
  or a word with the astronomer, would win it on that turn.
- A farmyard that one well-timed handful or word can win, before the last turn, is fair. Finding
  that moment is the game. Every seed keeps its farmyard, its hints and its SOLUTION, so dealing
  takes no account of holding the ladder, and no hint or SOLUTION uses it.
- A seed is any 64-bit signed integer. NEW plays the next one.
- AGAIN and NEW act at once, with no question. If that drops a morning that has begun and hasn't
  ended, the reply says that UNDO will bring it back. HELP says so too.
- UNDO goes back through the whole sitting, latest step first, with no limit. A step is a command
  that took time, an AGAIN or a NEW. AGAIN at 9:00 drops nothing, so it isn't one. NEW always is.
- Taking back AGAIN or NEW restores the morning that was dropped, with its table of sightings and
  the goat's record. The game says so, and looks around. After NEW, it gives the farmyard's number.
- AGAIN, and taking back a move or an AGAIN, keep the rounds that the notes have learned, and leave
  the hints where they are. The table of sightings is only ever of the morning that's being played.
- Taking back NEW restores the old farmyard's notes and its place in the hints. Nothing of the
  abandoned farmyard stays, and another NEW deals it afresh.
- A morning that had ended comes back ended, and the next UNDO takes back its last command. The
  ending isn't told again. The look around shows who was where at 11:30, with no hen still eyeing a
  perch, and then says that it's Wednesday.
- CHANCES (or CAN I WIN) says only whether the morning can still be won. ADVICE (or WHAT NOW) gives
  the next command. PLAN gives every command up to the eclipse, and names Maureen's perch. Waits in
  a row are one command, and each of its other commands takes one turn.
- From 11:00 on, those three are exact, and their way is the best: on the weathervane if it can be,
  and then with the fewest turns that aren't waits. All the other perches count alike. They try
  holding the ladder like anything else, and it isn't a wait.
- Before 11:00, they give the rest of SOLUTION if the player has followed it so far, and may if
  other commands led to the same point. Otherwise they give the best way that waits until 11:00, or
  can't see a way yet.
- With no way to give, and after a loss, they say how many UNDOs reach the latest point in this
  morning from which they see one, and the time there. After a win, there's nothing left to arrange.
- Their answer depends only on the farmyard and on this morning's commands. It may rely on what the
  player can't see. It never says where a creature is or will be, beyond Maureen's perch and the
  place in a command to Dr Pell.
- The prompt that follows a lost ending mentions CHANCES. After 9:00 and before the eclipse,
  SOLUTION adds that PLAN works from where you are.
- The game ends at once on Q, QUIT or EXIT, or at the end of input, with exit code 0, win or lose.
  Nothing is saved.
