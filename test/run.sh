#!/bin/sh
set -eu
# Tests the built program with a real socket, sending command and signals.
. "$(dirname "$0")/helpers.sh"

printf '%s\n' client,address ann,ann@example.ch bo,bo@example.ch cy,cy@example.ch > addresses.csv
prepare q4 ann,ann@example.ch,a.pdf bo,bo@example.ch,b.pdf
prepare odd cy,new@example.ch,c.pdf

# The first run's batch has an hour to wait, so the recall can't be too late on a slow machine.
start_daemon --hold 1h
prints '3 addresses approved' addresses addresses.csv
prints 'q4: 2 cooling' submit q4 q4
prints 'q4/2 recalled' recall q4 2

[ "$(stat -c %a mail.sock)" = 600 ]
[ -z "$(find data -perm /077)" ]

# A second daemon can take neither the data nor the socket.
if "$PROGRAM" --socket other.sock serve --data data --send ./send 2> /dev/null; then exit 1; fi
if "$PROGRAM" --socket mail.sock serve --data other --send ./send 2> /dev/null; then exit 1; fi

# Nor does one start without its sending command.
if "$PROGRAM" --socket other.sock serve --data other --send ./typo 2> error; then exit 1; fi
grep -q "can't run" error

# Or with one that it would refuse to run, since anyone can write that folder of PATH.
mkdir -m 777 open
cp send open/mailer
if PATH="$PWD/open:$PATH" timeout 10 "$PROGRAM" --socket other.sock serve --data other --send mailer 2> error; then exit 1; fi
grep -q "can't run" error

kill -KILL $daemon
wait $daemon 2> /dev/null || true
start_daemon --hold 1s
prints 'odd: 1 frozen (1 unapproved_address)' submit odd odd
mailroom review odd > review
grep -q "new@example.ch isn't one of cy's approved addresses" review
prints c.pdf document odd 1
prints '1 item approved' approve odd "$(review_code review)"
wait_for prints 'q4: 1 cooling, 1 recalled' status
[ "$(ls outbox)" = new@example.ch ]
cmp odd/c.pdf outbox/new@example.ch

# An item goes back to waiting if the command can't be started.
chmod -x send
prepare later ann,ann@example.ch,later.pdf
prints 'later: 1 cooling' submit later later
wait_for grep -q 'later/1.*not sent this time' daemon.log
prints 'later/1 recalled' recall later
chmod +x send

# That holds for any reason, such as a link that leads to itself.
mv send send.good
ln -s send send
prepare looped bo,bo@example.ch,looped.pdf
prints 'looped: 1 cooling' submit looped looped
wait_for grep -q 'looped/1.*\(not sent this time\|may have been sent\)' daemon.log
prints 'looped/1 recalled' recall looped
rm send

# SIGHUP changes nothing, even while the command has an item, or a shutdown waits for it.
printf '#!/bin/sh\ntouch "started-$MAILROOM_FILE_NAME"\nsleep 2\ncat >> delivered\n' > send
chmod +x send
prepare q ann,ann@example.ch,q1.pdf bo,bo@example.ch,q2.pdf
prints 'q: 2 cooling' submit q q
wait_for test -e started-q1.pdf
kill -HUP $daemon
wait_for grep -q 'q/2.*sent' daemon.log
[ "$(mailroom status q | sed -n 1p)" = 'q: 2 sent' ]

prepare last ann,ann@example.ch,last.pdf
prints 'last: 1 cooling' submit last last
wait_for test -e started-last.pdf
kill -TERM $daemon
sleep 0.2
kill -HUP $daemon
wait $daemon
cat q/q1.pdf q/q2.pdf last/last.pdf | cmp - delivered
mv send.good send

# Anyone may connect once other users have roles, but the kernel says who they are.
start_daemon --reviewer $(($(id -u) + 1))
[ "$(stat -c %a mail.sock)" = 666 ]
if mailroom review q4 2> error; then exit 1; fi
grep -q "user $(id -u) isn't allowed to do that" error
stop_daemon

# A socket that takes the place of a lost one is just as open, and checks roles in the same way.
rm -r data q4
prepare q4 ann,ann@example.ch,a.pdf bo,bo@example.ch,b.pdf cy,cy@example.ch,c.pdf
start_daemon --hold 1m --reviewer $(($(id -u) + 1))
prints 'q4: 3 frozen (3 unapproved_address)' submit q4 q4
rm mail.sock
sleep 2
[ "$(stat -c %a mail.sock)" = 666 ]
status=0
mailroom review q4 2> error || status=$?
[ $status = 1 ]
grep -q "user $(id -u) isn't allowed to do that" error
prints "$(seq -f 'q4/%g recalled' 3)" recall q4
stop_daemon
