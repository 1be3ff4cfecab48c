#!/bin/sh
set -eu
# Checks circulars to 600 and to 20,000 clients, each of which has to be read only once.
. "$(dirname "$0")/helpers.sh"

write_addresses 20000
write_accounts 20000

# check BATCH CLIENTS SECONDS: sends standard input to that many clients, and times its check.
check() {
  prepare_circular "$1" "$1.pdf" "$2"
  prints "$1: $2 checking" submit "$1" "$1"
  accepted=$(date +%s)
  until mailroom status | grep -qx "$1: $2 cooling"; do
    [ $(($(date +%s) - accepted)) -le "$3" ] || { echo "$1 is still being checked"; exit 1; }
    sleep 0.5
  done
}

printf '%s\n' '#!/bin/sh' 'echo run >> runs' 'sleep 0.2' cat > reader
chmod +x reader
start_daemon --hold 1h --flood-floor 100000 --read ./reader
prints '20,000 addresses approved' addresses addresses.csv
prints '20,000 accounts listed' accounts accounts.csv
echo 'Our office moves in May' | check line 600 5
[ "$(cat runs)" = run ]
stop_daemon

start_daemon --hold 1h --flood-floor 100000
yes '2026-12-31 NESN closed at 98.40 CHF' | head -c 2000000 | check long 20000 15
stop_daemon
