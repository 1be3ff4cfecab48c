#!/bin/sh
set -eu
# Really suspends the built daemon, deletes its socket's file and makes its writes fail.
. "$(dirname "$0")/helpers.sh"

command -v prlimit > /dev/null || { echo 'it needs prlimit' > "$SKIP_FILE"; exit 0; }
trap '' XFSZ
fail_writes() { prlimit --pid $daemon --fsize=0:; }
mend_writes() { prlimit --pid $daemon --fsize=unlimited:; }

# The limit would apply to a log in a file too.
log=log.pipe
mkfifo $log
cat $log > daemon.log &

printf '%s\n' client,address ann,ann@example.ch > addresses.csv
start_daemon --hold 12s
prints '1 address approved' addresses addresses.csv
for batch in kept sent; do echo $batch | submit $batch ann cooling; done

# Each of these spells outlasts the holding period.
fail_writes
if mailroom recall kept 2> error; then exit 1; fi
grep -q "can't save now" error
sleep 13
mend_writes

kill -STOP $daemon
sleep 13
kill -CONT $daemon

rm mail.sock
wait_for mailroom status
grep -q "the socket's file is gone" daemon.log
[ "$(stat -c %a mail.sock)" = 600 ]

prints 'kept/1 recalled' recall kept
[ -z "$(ls outbox)" ]
wait_for prints 'nothing is waiting' status
cmp sent/sent.pdf outbox/ann@example.ch
stop_daemon
