#!/bin/sh
# Loses each farmyard by waiting, asks for its solution, and then wins it by typing that in.
set -eu

for seed in $(seq 1 "${LAST_SEED:-50}") 0 -1 9223372036854775807 -9223372036854775808; do
  printf 'wait until 11:30\nsolution\n' | "$PROGRAM" "$seed" > idle
  grep -q 'You have lost' idle || { echo "$seed wasn't lost by waiting"; exit 1; }
  sed -n 's/^  [0-9]*:[0-9][0-9]  *//p' idle | "$PROGRAM" "$seed" > busy
  grep -q 'You have won' busy || { echo "$seed wasn't won by its solution"; exit 1; }
done
