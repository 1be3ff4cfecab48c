# Shared by the scripts, which run the built program, $PROGRAM, in an empty folder.

mailroom() { "$PROGRAM" --socket mail.sock "$@"; }

# wait_for TEST...: waits up to a minute for the test to pass.
wait_for() {
  for _ in $(seq 600); do
    if "$@" > /dev/null 2>&1; then return; fi
    sleep 0.1
  done
  echo "still not true: $*"
  tail daemon.log
  exit 1
}

# prints TEXT ARGUMENT...: whether a command prints exactly that.
prints() {
  expected=$1
  shift
  actual=$(mailroom "$@")
  [ "$actual" = "$expected" ] || { echo "$*: expected '$expected', but got '$actual'"; return 1; }
}

start_daemon() {
  "$PROGRAM" --socket mail.sock serve --data data --send ./send "$@" 2>> "${log:-daemon.log}" &
  daemon=$!
  trap 'kill -KILL $daemon 2> /dev/null || true' EXIT
  wait_for mailroom status
}

stop_daemon() {
  kill -TERM $daemon
  wait $daemon
  trap - EXIT
}

# review_code [FILE]: prints the code at the end of a review.
review_code() { awk 'END { print $NF }' "$@"; }

# write_addresses COUNT [CLIENT MAILBOX]: lists that many clients in addresses.csv, numbered from 0.
# CLIENT and MAILBOX are formats for that number, and give c0 at c0@example.ch by default.
write_addresses() {
  awk -v count="$1" -v row="${2:-c%d},${3:-c%d}@example.ch\n" \
    'BEGIN { print "client,address"; for (i = 0; i < count; i++) printf row, i, i }' > addresses.csv
}

# write_accounts COUNT: lists that many accounts in accounts.csv, such as 000007-01 for c7.
write_accounts() {
  awk -v count="$1" \
    'BEGIN { print "client,account"; for (i = 0; i < count; i++) printf "c%d,%06d-01\n", i, i }' > accounts.csv
}

# prepare BATCH ROW...: makes a batch's folder from the rows of its manifest. Each document holds its
# own name.
prepare() {
  folder=$1
  shift
  mkdir "$folder"
  printf '%s\n' client,address,document "$@" > "$folder/manifest.csv"
  for row in "$@"; do echo "${row##*,}" > "$folder/${row##*,}"; done
}

# prepare_circular BATCH FILE COUNT: makes a batch that sends standard input, as a public document of
# that name, to the first COUNT clients in addresses.csv.
prepare_circular() {
  mkdir "$1"
  cat > "$1/$2"
  head -n $(($3 + 1)) addresses.csv | sed "1s/\$/,document,public/; 2,\$s/\$/,$2,yes/" > "$1/manifest.csv"
}

# submit BATCH CLIENT STATUS: submits standard input as that client's statement, BATCH.pdf, which has
# to be accepted with that status.
submit() {
  prepare "$1" "$2,$2@example.ch,$1.pdf"
  cat > "$1/$1.pdf"
  prints "$1: 1 $3" submit "$1" "$1"
}

mkdir outbox
cat > send <<'END'
#!/bin/sh
cat >> "outbox/$MAILROOM_ADDRESS"
END
chmod +x send
