#!/bin/sh
set -eu
# Runs the largest batch and the largest document through the built program.
. "$(dirname "$0")/helpers.sh"

items=20000
write_addresses $items
mkdir shifted

# Every row has the next client's address, and the same private document.
awk -v n=$items 'BEGIN { print "client,address,document"; for (i = 0; i < n; i++) print "c" i ",c" i + 1 "@example.ch,a.pdf" }' > shifted/manifest.csv
echo statement > shifted/a.pdf

start_daemon --hold 1h
prints '20,000 addresses approved' addresses addresses.csv
mailroom submit shifted shifted | grep -q "^shifted: $items frozen ("
mailroom review shifted > review
[ "$(grep -c '^  shared_document' review)" = $items ]
[ "$(grep -c '^  shifted_list' review)" = $((items - 1)) ]
prints '20,000 items approved' approve shifted "$(review_code review)"
[ "$(mailroom recall shifted | wc -l)" = $items ]
stop_daemon

start_daemon --hold 1s
head -c $((64 * 1024 * 1024)) /dev/urandom | submit large c0 cooling
wait_for prints 'nothing is waiting' status
[ "$(ls outbox)" = c0@example.ch ]
cmp large/large.pdf outbox/c0@example.ch

echo >> large/large.pdf
if mailroom submit larger large 2> /dev/null; then exit 1; fi
stop_daemon
