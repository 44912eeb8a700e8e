#!/bin/sh
# Asks the built program for each farmyard's solution, and types it back in.
set -eu

for seed in $(seq 1 150) 0 -1 9223372036854775807 -9223372036854775808; do
  echo solution | "$PROGRAM" "$seed" | sed -n 's/^  [0-9]*:[0-9][0-9]  *//p' > commands
  "$PROGRAM" "$seed" < commands | grep -q 'You have won' || { echo "$seed wasn't won"; exit 1; }
  echo 'wait until 11:30' | "$PROGRAM" "$seed" | grep -q 'You have lost' ||
    { echo "$seed wasn't lost by waiting"; exit 1; }
done
