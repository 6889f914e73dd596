#!/bin/sh
# Tests the built program, $PROGRAM, with real sockets and processes. It runs in an empty folder.
set -eu

# wait_for TEST...: waits up to 20 seconds for the test to pass.
wait_for() {
  for _ in $(seq 200); do
    if "$@"; then return; fi
    sleep 0.1
  done
  echo "still not true: $*"
  cat log
  exit 1
}

# The machine is "asleep" for as long as the file asleep exists. It holds the alarm.
cat > suspend <<'END'
#!/bin/sh
echo "$1" > alarm
(while [ -e alarm ] || [ -e asleep ]; do sleep 0.05; done) &
echo $! > helper
mv alarm asleep
wait
END
chmod +x suspend

export BEDTIME_SOCKET=socket
status_has() { "$PROGRAM" status 2> /dev/null | grep -q -- "$1"; }

start_daemon() {
  "$PROGRAM" serve --sleep ./suspend --state state --linger 0s --warning 2s \
    --break-even 1s --resume-time 0s 2>> log &
  daemon=$!
}
trap 'kill -KILL $daemon 2> /dev/null || true' EXIT

start_daemon
wait_for status_has .

mkdir -m 1777 public
if timeout 10 "$PROGRAM" --socket public/socket serve --sleep ./suspend --state other 2> errors; then exit 1; fi
grep -q 'only its owner can write' errors

# A claim belongs to the process that ran the command, outlasts the daemon, and goes when its
# process is killed.
sh -c '"$PROGRAM" busy film && exec sleep 60' &
film=$!
wait_for status_has "^claim film by process $film"
kill -KILL $daemon
wait $daemon || true
start_daemon
sleep 3
test ! -e asleep
kill -KILL $film

# A claim that's sent in the warning counts, even if the daemon stalls until the warning is over.
wait_for status_has ^warning
kill -STOP $daemon
for _ in 1 2 3 4 5; do "$PROGRAM" status > /dev/null & done
sleep 0.3
"$PROGRAM" busy late --pid $$ &
late=$!
sleep 3
kill -CONT $daemon
wait_for status_has '^awake because late is busy'
wait $late
test ! -e asleep

# A watcher in a pipeline hears the warning in time to object.
"$PROGRAM" watch 2> /dev/null | while read -r event _; do
  if [ "$event" = warning ] && [ ! -e objected ]; then "$PROGRAM" object guest && touch objected; fi
done &
"$PROGRAM" done late
wait_for test -e objected
grep -q '^awake because guest objected' log

wait_for test -e asleep
test "$(cat asleep)" = none
status_has '^sleeping with no alarm'
test "$(stat -c %a socket)" = 660

# A command doesn't start until the machine is awake, and then runs as its own claim's process.
echo input | "$PROGRAM" run --name copy sh -c '"$PROGRAM" status > seen; echo $$ "$1" $(cat) > ran; exit 7' - --flag &
copy=$!
sleep 0.5
test ! -e ran
rm asleep
code=0
wait $copy || code=$?
test $code = 7
test "$(cat ran)" = "$copy --flag input"
grep -q "^claim copy by process $copy" seen

# A claim is named after its program by default.
"$PROGRAM" run /bin/sleep 60 &
keep=$!
wait_for status_has "^claim sleep by process $keep"

code=0
"$PROGRAM" run ./missing 2> errors || code=$?
test $code = 127

# A chore that's canceled never runs, and one whose process is killed needs no waking.
"$PROGRAM" run --between +1h +2h --name canceled touch wrong 2> errors &
canceled=$!
"$PROGRAM" run --between +1h +2h --name killed touch wrong &
killed=$!
wait_for status_has "^window canceled .* for process $canceled"
wait_for status_has "^window killed"
"$PROGRAM" cancel canceled
if wait $canceled; then exit 1; fi
kill $killed

# Two chores share a waking, and wait for it through a restart of the daemon.
waking=$(($(date +%s) + 12))
at() { date -u -d "@$(($waking + $1))" +%FT%TZ; }
"$PROGRAM" run --between "$(at 0)" "$(at 60)" --name backup sh -c 'date +%s > backup' &
"$PROGRAM" run --between "$(at -1)" "$(at 30)" --name scrub touch scrub &
wait_for status_has '^window backup'
wait_for status_has '^window scrub'
kill -KILL $daemon
wait $daemon || true
start_daemon
kill $keep
wait_for test -e asleep
test "$(cat asleep)" = $waking
test ! -e scrub
until [ "$(date +%s)" -ge $waking ]; do sleep 0.1; done
rm asleep
wait_for test -s backup -a -e scrub
test "$(cat backup)" -ge $waking
wait_for grep -qsx none asleep
test ! -e wrong

# Nothing is left of the sleep command that could suspend the machine under the next daemon.
is_gone() { ! grep -qs '^State:.[^Z]' "/proc/$1/status"; }
if is_gone "$(cat helper)"; then exit 1; fi
kill -KILL $daemon
wait_for is_gone "$(cat helper)"
