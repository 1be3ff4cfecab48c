#!/bin/sh
set -eu
# Tests the built program with real reading commands.
. "$(dirname "$0")/helpers.sh"

# reader LINE...: replaces the reading command.
reader() {
  printf '%s\n' '#!/bin/sh' "$@" > reader.new
  chmod +x reader.new
  mv reader.new reader
}

# is_unchecked BATCH WHY: submits a good statement, which has to get that reason.
is_unchecked() {
  echo "Account 3003-01 SECRET $1" | submit "$1" cy checking
  wait_for prints "$1: 1 frozen (1 unchecked_document)" status
  mailroom status "$1" | grep -q "unchecked_document: the reading command $2"
  prints "$1/1 recalled" recall "$1"
}

has_ended() { ! grep -qs '^State:.[^Z]' "/proc/$(cat pid)/status"; }

printf '%s\n' client,address ann,ann@example.ch bo,bo@example.ch cy,cy@example.ch > addresses.csv
printf '%s\n' client,account ann,1001-01 bo,2002-01 cy,3003-01 > accounts.csv

export PRIVATE=yes
start_daemon --hold 1s --read ./reader
prints '3 addresses approved' addresses addresses.csv
prints '3 accounts listed' accounts accounts.csv
is_unchecked missing "can't start"

reader 'env > variables' 'grep NoNewPrivs /proc/self/status > privileges' 'exec gzip -d'
echo Account 1001-01 | gzip | submit packed ann checking
wait_for prints 'nothing is waiting' status
cmp packed/packed.pdf outbox/ann@example.ch
if grep -E '^(MAILROOM|PRIVATE)' variables; then exit 1; fi
grep -q 1 privileges

echo Account 2002-01 | submit plain bo checking
wait_for prints 'plain: 1 frozen (1 unchecked_document)' status
prints '1 item approved' approve plain "$(mailroom review plain | review_code)"
wait_for prints 'nothing is waiting' status
cmp plain/plain.pdf outbox/bo@example.ch

reader 'tee /dev/stderr' 'exit 3'
is_unchecked failed 'exited with 3'
reader cat 'kill -KILL $$'
is_unchecked killed 'was killed by signal 9'
reader cat 'sleep 100 &' 'echo $! > pid'
is_unchecked leaving 'left a process running'
has_ended

# The account is in the last bytes of the longest text.
reader "head -c $((64 * 1024 * 1024 - 8)) /dev/zero" cat
echo 1001-01 | submit longest ann checking
wait_for prints 'nothing is waiting' status
reader "head -c $((64 * 1024 * 1024 + 1)) /dev/zero"
is_unchecked longer 'printed over 64 MiB'

# A shutdown or a crash stops the command and what it started, and the check is done again.
for signal in TERM KILL; do
  rm pid
  reader 'sleep 100 &' 'echo $! > pid' wait
  echo "Account 1001-01 $signal" | submit $signal bo checking
  wait_for test -s pid
  kill -$signal $daemon
  wait $daemon 2> /dev/null || [ $signal = KILL ]
  wait_for has_ended
  reader cat
  start_daemon --hold 1s --read ./reader
  wait_for prints "$signal: 1 frozen (1 foreign_account)" status
  prints "$signal/1 recalled" recall $signal
done
stop_daemon

start_daemon --hold 1s --read ./reader --read-timeout 1s
reader 'echo 3003-01' 'trap "" TERM' 'setsid sleep 100 &' 'echo $! > pid' wait
is_unchecked hung 'ran out of time'
has_ended
stop_daemon

if grep SECRET daemon.log; then exit 1; fi
