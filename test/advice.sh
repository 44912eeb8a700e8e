#!/bin/sh
# Asks the built program, $PROGRAM, how to win, and does as it says. It runs in an empty folder.
set -eu

# The commands that are listed in reply to a question, after the moves so far.
answer() {
  { cat moves; echo "$2"; } | "$PROGRAM" "$1" | sed -n '/^Here is a way\|to interfere/,$p' |
    sed -n 's/^  [0-9]*:[0-9][0-9]  *//p'
}

expect_win() {
  "$PROGRAM" "$1" | grep -q 'You have won' || { echo "$1 wasn't won by $2"; exit 1; }
}

# With all the corn still in hand, there's the most to search.
for seed in $(seq 1 8); do
  printf 'north\nwait until 10:30\n' > moves
  answer "$seed" plan | cat moves - | expect_win "$seed" PLAN
  while next=$(answer "$seed" advice) && [ -n "$next" ]; do echo "$next" >> moves; done
  expect_win "$seed" ADVICE < moves
done

# This is the slowest reply that's known. Every point since nine has to be searched in full, and
# few of them have much in common.
cat > moves <<END
wait
go to dairy
ask pell to stand in pond
ask pell to stand in paddock
ask pell to stand in henhouse
ask pell to stand in dairy
ask pell to stand in barn
go to yard
go to garden
raise ladder
go to yard
go to dairy
ask pell to stand in paddock
ask pell to stand in pond
ask pell to stand in yard
go to pond
go to paddock
ask pell to stand in pond
lay trail to pond
ask pell to stand in orchard
lay trail to dairy
ask pell to stand in pond
scatter corn
lay trail to pond
END
{ cat moves; yes wait | head -n 6; echo chances; } > slowest

# The limit is for a busy machine. README.md has the real time.
timeout 10 "$PROGRAM" 341 < slowest | tr '\n' ' ' | grep -q '30 UNDOs will take you back to 9:00' ||
  { echo "the slowest reply was late or wrong"; exit 1; }
