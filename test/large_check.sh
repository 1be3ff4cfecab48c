#!/bin/sh
set -eu
# Checks the largest batch against 50,000 accounts, while a small one goes past it.
. "$(dirname "$0")/helpers.sh"

write_addresses 20001
write_accounts 50000

# Each statement has 10 KB, and the last two are swapped.
mkdir big
awk 'BEGIN {
  while (length(rows) < 10000) rows = rows "2026-12-31 Buy 120 NESN at 98.40 CHF 11808.00\n"
  print "client,address,document"
  for (i = 0; i < 20000; i++) {
    print "c" i ",c" i "@example.ch," i ".pdf"
    file = "big/" i ".pdf"
    printf "%sAccount %06d-01\n", rows, (i < 19998 ? i : 39997 - i) > file
    close(file)
  }
}' > big/manifest.csv
prepare small c20000,c20000@example.ch,a.pdf
echo Account 020000-01 > small/a.pdf

start_daemon --hold 2s --flood-floor 100000
prints '20,001 addresses approved' addresses addresses.csv
prints '50,000 accounts listed' accounts accounts.csv
prints 'big: 20000 checking' submit big big
accepted=$(date +%s)
prints 'small: 1 checking' submit small small
wait_for test -s outbox/c20000@example.ch
[ $(($(date +%s) - accepted)) -le 15 ]

until prints 'big: 20000 frozen (2 foreign_account)' status > /dev/null; do
  [ $(($(date +%s) - accepted)) -le 300 ]
  sleep 1
done
[ "$(ls outbox)" = c20000@example.ch ]
stop_daemon
