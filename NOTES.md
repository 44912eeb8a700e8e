# Notes

## Open questions
- **Must Maureen reach the highest perch, or only wake highest?** The spec says both. Waking
  highest wins, on any perch. The way to win that every farmyard is sure to have puts her on the
  highest perch of all, the weathervane.
- **Does "every creature moves each turn" forbid standing still?** Here it means that every
  creature follows its habit each turn. Left alone, they all change place every turn. One stays put
  only because of something that the player did, such as dropping corn at its feet.

## Rules that must always hold
1. Every farmyard can be won, by commands that I can type, and none is won by just waiting.
2. The eclipse comes at 11:30, whatever I do. Looking, thinking and mistyping cost me no time.
3. Every creature moves each turn by its habits, one place at most, whether or not I can see it.
4. Each hen goes to bed on the nearest thing that she can get onto, unless another hen got there
   first. Nobody shares, and nobody is shoved off.
5. Whoever slept higher ranks higher, and Maureen wins exactly when she slept highest.
6. The same seed and the same commands always give the same morning.
7. The heavens get one sentence.
