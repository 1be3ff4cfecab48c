#!/bin/sh
set -eu
# One item makes a flood of 100,000 others, whose rows are more than the store's usual limit on a change.
. "$(dirname "$0")/helpers.sh"

long=$(printf '%0235d' 0)
awk -v long="$long" 'BEGIN { print "client,address"; for (i = 0; i < 20000; i++) printf "%064d,%s%d@example.ch\n", i, long, i }' > addresses.csv

start_daemon --hold 1h --flood-floor 100000
prints '20,000 addresses approved' addresses addresses.csv
for batch in b1 b2 b3 b4 b5; do
  mkdir $batch
  sed "1s/\$/,document,public/; 2,\$s/\$/,$batch-$long.pdf,yes/" addresses.csv > $batch/manifest.csv
  echo $batch > "$batch/$batch-$long.pdf"
  prints "$batch: 20000 cooling" submit $batch $batch
done

mkdir last
printf '%s\n' client,address,document ann,ann@example.ch,a.pdf > last/manifest.csv
echo statement > last/a.pdf
prints 'last: 1 frozen (1 unapproved_address, 1 flood)' submit last last
stop_daemon

start_daemon
[ "$(mailroom status | grep -c ': 20000 frozen (20000 flood)$')" = 5 ]
stop_daemon
