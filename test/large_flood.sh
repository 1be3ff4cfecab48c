#!/bin/sh
set -eu
# One item makes a flood of 100,000 others, whose rows are more than the store's usual limit on a change.
. "$(dirname "$0")/helpers.sh"

long=$(printf '%0235d' 0)
write_addresses 20000 %064d "$long%d"

start_daemon --hold 1h --flood-floor 100000
prints '20,000 addresses approved' addresses addresses.csv
for batch in b1 b2 b3 b4 b5; do
  echo $batch | prepare_circular $batch "$batch-$long.pdf" 20000
  prints "$batch: 20000 cooling" submit $batch $batch
done

echo statement | submit last ann 'frozen (1 unapproved_address, 1 flood)'
stop_daemon

start_daemon
[ "$(mailroom status | grep -c ': 20000 frozen (20000 flood)$')" = 5 ]
stop_daemon
