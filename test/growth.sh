#!/bin/sh
# Four times the input may take at most six times the work, which leaves room for sorting. Stet
# counts the work, so the answer doesn't depend on the machine or its load.
set -eu

status=0
for subjects in 1 'n / 20' n; do
  for states in 7 n; do
    for moments in 1 n; do
      call="use_every_call(n, subjects: $subjects, states: $states, moments: $moments)"
      report=$(stet eval tests/growth.tests --cost "n = each(2000, 8000); $call")
      echo "$report" | grep -q '=> ok (all 2 cases)' || { echo "$report"; exit 1; }

      small=$(echo "$report" | sed -n 's/.*cost for 2000: \([0-9]*\) units.*/\1/p')
      large=$(echo "$report" | sed -n 's/.*cost for 8000: \([0-9]*\) units.*/\1/p')
      if ! [ "$large" -le $((small * 6)) ]; then
        echo "$call took $((large / small)) times the work"
        status=1
      fi
    done
  done
done
exit $status
