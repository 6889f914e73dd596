#!/bin/sh
# Tests the built program, $PROGRAM, with real sockets and processes. It runs in an empty folder.
set -eu

# wait_for TEST...: waits up to 20 seconds for the test to pass.
wait_for() {
  for _ in $(seq 200); do
    if "$@"; then return; fi
    sleep 0.1
  done
  echo "still not true: $*"
  cat log
  exit 1
}

# The machine is "asleep" for as long as the file asleep exists. It holds the alarm.
cat > suspend <<'END'
#!/bin/sh
echo "$1" > alarm
mv alarm asleep
while [ -e asleep ]; do sleep 0.05; done
END
chmod +x suspend

export BEDTIME_SOCKET=socket
status_has() { "$PROGRAM" status 2> /dev/null | grep -q -- "$1"; }

start_daemon() {
  "$PROGRAM" serve --sleep ./suspend --state state --linger 0s --warning 2s 2>> log &
  daemon=$!
}
trap 'kill -KILL $daemon 2> /dev/null || true' EXIT

start_daemon
wait_for status_has .

# A claim belongs to the process that ran the command, outlasts the daemon, and goes when its
# process is killed.
sh -c '"$PROGRAM" busy film && exec sleep 60' &
film=$!
wait_for status_has "^claim film by process $film"
kill -KILL $daemon
wait $daemon || true
start_daemon
sleep 3
test ! -e asleep
kill -KILL $film

# A claim that's sent in the warning counts, even if the daemon stalls until the warning is over.
wait_for status_has ^warning
kill -STOP $daemon
for _ in 1 2 3 4 5; do "$PROGRAM" status > /dev/null & done
sleep 0.3
"$PROGRAM" busy late --pid $$ &
late=$!
sleep 3
kill -CONT $daemon
wait_for status_has '^awake because late is busy'
wait $late
test ! -e asleep

# A watcher in a pipeline hears the warning in time to object.
"$PROGRAM" watch | while read -r event _; do
  if [ "$event" = warning ] && [ ! -e objected ]; then "$PROGRAM" object guest && touch objected; fi
done &
"$PROGRAM" done late
wait_for test -e objected
grep -q '^awake because guest objected' log

wait_for test -e asleep
test "$(cat asleep)" = none
status_has '^sleeping with no alarm'
test "$(stat -c %a socket)" = 660
rm asleep
wait_for grep -q 'has just woken' log
