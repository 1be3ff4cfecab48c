#!/bin/sh
set -eu
# Postpones the largest batch for the longest time, and then kills the daemon.
. "$(dirname "$0")/helpers.sh"

mkdir big
write_addresses 20000
awk 'BEGIN {
  print "client,address,document"
  for (i = 0; i < 20000; i++) {
    print "c" i ",c" i "@example.ch," i ".pdf"
    file = "big/" i ".pdf"
    print "Statement " i > file
    close(file)
  }
}' > big/manifest.csv

start_daemon --flood-floor 100000
prints '20,000 addresses approved' addresses addresses.csv
prints 'big: 20000 cooling' submit big big
timeout 5 "$PROGRAM" --socket mail.sock postpone big 720h > printed
kill -KILL $daemon
wait $daemon 2> /dev/null || true
seq -f 'big/%g postponed' 20000 | cmp - printed

start_daemon --hold 1s
[ "$(mailroom status big | grep -cE ' cooling: .*, (43200m00|43199m..)s left$')" = 20000 ]
[ "$(mailroom recall big | wc -l)" = 20000 ]
stop_daemon
