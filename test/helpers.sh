# Shared by the scripts, which run the built program, $PROGRAM, in an empty folder.

mailroom() { "$PROGRAM" --socket mail.sock "$@"; }

# wait_for TEST...: waits up to a minute for the test to pass.
wait_for() {
  for _ in $(seq 600); do
    if "$@" > /dev/null 2>&1; then return; fi
    sleep 0.1
  done
  echo "still not true: $*"
  tail daemon.log
  exit 1
}

# prints TEXT ARGUMENT...: whether a command prints exactly that.
prints() {
  expected=$1
  shift
  actual=$(mailroom "$@")
  [ "$actual" = "$expected" ] || { echo "$*: expected '$expected', but got '$actual'"; return 1; }
}

start_daemon() {
  "$PROGRAM" --socket mail.sock serve --data data --send ./send "$@" 2>> "${log:-daemon.log}" &
  daemon=$!
  trap 'kill -KILL $daemon 2> /dev/null || true' EXIT
  wait_for mailroom status
}

stop_daemon() {
  kill -TERM $daemon
  wait $daemon
  trap - EXIT
}

mkdir outbox
cat > send <<'END'
#!/bin/sh
cat >> "outbox/$MAILROOM_ADDRESS"
END
chmod +x send
