#!/bin/sh
# Plays the built program, $PROGRAM. It runs in an empty folder.
set -eu

expect_text() {
  grep -qF -- "$2" "$1" || { echo "expected '$2' in $1, but got: $(cat "$1")"; exit 1; }
}

# With no seed, it picks one and names it, and that seed gives the same morning again.
printf 'north\nscatter corn\nwait until 11:30\n' > commands
"$PROGRAM" < commands > first
expect_text first 'Wednesday'
"$PROGRAM" "$(sed -n 's/^Farmyard //p' first)" < commands > second
diff first second

# A line that isn't text, or is very long, is only not understood.
{ printf '\377\000\033[2J\n'; head -c 5000000 /dev/zero | tr '\0' x; printf '\nwait'; } > noise
"$PROGRAM" 7 < noise > out
[ "$(grep -c "doesn't follow" out)" = 2 ]
expect_text out '9:05.'

# UNDO has no limit. A long sitting can be taken back to its first move, and no further.
{
  echo north
  for _ in $(seq 1 10); do
    echo new
    for _ in $(seq 1 200); do printf 'wait until 11:30\nagain\n'; done
  done
  for _ in $(seq 1 4012); do echo undo; done
} > sitting
"$PROGRAM" 1 < sitting > out
[ "$(grep -c 'takes that back' out)" = 4011 ]
[ "$(grep -c 'The moon closes' out)" = 2000 ]
[ "$(grep -c 'Nothing has happened yet' out)" = 1 ]
tail -n 30 out > end
expect_text end 'returns you to farmyard 1.'
expect_text end '9:05. The Barn.'
