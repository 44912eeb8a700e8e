# Notes

## Open questions
- **Must Maureen reach the highest perch, or only wake highest?** The spec says both. Waking
  highest wins, on any perch. The way to win that every farmyard is sure to have puts her on the
  highest perch of all, the weathervane.
- **Does "every creature moves each turn" forbid standing still?** Here it means that every
  creature follows its habit each turn. Left alone, they all change place every turn. One stays put
  only because of something that the player did, such as dropping corn at its feet.
- **Is a farmyard too easy if one well-timed move wins it?** Only the last turn is checked. Of
  farmyards 1 to 200, at least 53 are won with no ladder, by one handful or one word with Dr Pell
  earlier on. (In 17: go to the Paddock, and scatter corn at 11:20.) The alternatives are to check
  every turn, which changes what those seeds deal, or to let only the weathervane win.
- **Should AGAIN and NEW be harder to type by mistake?** Both drop the morning at once, and UNDO
  can't bring it back. In many text adventures AGAIN repeats the last command. They could ask first.
- **May the player know things that they haven't seen?** They always know where the ladder is, and
  a creature in sight shows its true plan, even if the cause is out of sight. The alternative is to
  tell only what was last seen, which is harder on the player.

## Rules that must always hold
1. Every farmyard can be won, by commands that I can type, and none is won by just waiting.
2. The eclipse comes at 11:30, whatever I do. Looking, thinking and mistyping cost me no time.
3. Every creature moves each turn by its habits, one place at most, whether or not I can see it.
4. Each hen goes to bed on the nearest thing that she can get onto, unless another hen got there
   first. Nobody shares, and nobody is shoved off.
5. Whoever slept higher ranks higher, and Maureen wins exactly when she slept highest.
6. The same seed and the same commands always give the same morning.
7. The heavens get one sentence.

## Other rules
The game's own RULES, and EXAMINE on each creature, give the habits and how bedtime works. Besides:
- In a turn the player acts first. Then the creatures all move at once, and then whoever has come to
  corn, a raised ladder or the telescope deals with it. That goes for the last turn too.
- Of two temptations as near, a creature goes to the more northerly, and then the more westerly.
- If several creatures reach corn together, the goat eats it, or else the senior hen, or else the
  rooster. A heap goes in one meal, however many handfuls are in it.
- The player sees their own place and those next door, and hears the goat's or the astronomer's
  interference from anywhere. They always know where the ladder is, and whether it's up. What a
  creature in sight looks like doing is true, even if the reason for it is out of sight.
- The goat is convicted once for each heap that he ate, ladder that he felled and chart that he ate,
  seen or unseen, unless it was taken back.
- A time in a hint or the solution is the one on the clock when the command is to be typed.
- "The perch" is the one where the player is. PUT or SET the ladder somewhere raises it there.
- Corn that's put in a place is one handful. Corn that's sent to or toward one is a trail.
- A direction given to the astronomer is taken from where he is.
- A wait is in minutes unless it says turns. It's rounded up to a turn, and ends at the eclipse. A
  time's minutes are two digits.
- A command that takes several turns is refused whole if it can't be done, but the eclipse may cut
  it short. A line that's only partly understood does nothing.
- A hen who can't get any perch sleeps on the ground, and ranks below those who did.
- A farmyard isn't dealt if the ladder, the astronomer or one handful at the ladder's foot, put in
  place on the last turn of an idle morning, would win it. Nor is it if a handful with no ladder up,
  or a word with the astronomer, would win it on that turn.
- A seed is any 64-bit signed integer. NEW plays the next one.
- UNDO and AGAIN keep the rounds that the notes have learned, but not the table of sightings.
- The game ends on QUIT or at the end of input, with exit code 0, win or lose. Nothing is saved.
