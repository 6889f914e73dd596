#!/bin/sh
# Tests the built program, $PROGRAM, with real sockets and processes. It runs in an empty folder.
set -eu

# wait_for TEST...: waits up to 20 seconds for the test to pass.
wait_for() {
  for _ in $(seq 200); do
    if "$@"; then return; fi
    sleep 0.1
  done
  echo "still not true: $*"
  cat log
  exit 1
}

# The machine is "asleep" for as long as the file asleep exists. It holds the alarm.
cat > suspend <<'END'
#!/bin/sh
echo "$1" > alarm
mv alarm asleep
while [ -e asleep ]; do sleep 0.05; done
END
chmod +x suspend

export BEDTIME_SOCKET=socket
status_has() { "$PROGRAM" status 2> /dev/null | grep -q -- "$1"; }

start_daemon() {
  "$PROGRAM" serve --sleep ./suspend --linger 0s --warning 2s 2>> log &
  daemon=$!
}
trap 'kill -KILL $daemon 2> /dev/null || true' EXIT

start_daemon
wait_for test -e asleep
test "$(cat asleep)" = none
status_has '^sleeping with no alarm'
test "$(stat -c %a socket)" = 660
rm asleep
wait_for grep -q 'has just woken' log
