# Closet Server Bedtime

`bedtime` is a Linux daemon that puts a home server to sleep whenever it isn't useful. Programs tell it that they're busy, or that they need the machine awake sometime in a window. It gathers the windows into as few wakings as it can, gives a last warning, and then runs your sleep command.

Build it with `stet release -o out/bedtime`, and put out/ on your PATH.

## Try it
This doesn't suspend anything, since its sleep command is `echo`.

```sh
folder=$(mktemp -d)
export BEDTIME_SOCKET=$folder/socket
bedtime serve --sleep echo --state "$folder" --linger 5s --warning 3s &
sleep 1
bedtime wake backup 02:00 05:00
bedtime wake scrub 04:00 09:00
bedtime status           # both windows share a waking at 04:00
bedtime run sleep 10     # the machine stays awake while this runs
sleep 4                  # and then comes the warning, and the alarm's Unix time
kill $!
```

## Commands
| Command | What it does |
|-|-|
| `run PROGRAM ...` | Runs a command, and keeps the machine awake until it exits |
| `run --between FROM UNTIL PROGRAM ...` | The same, but first waits for the machine to be awake in that window |
| `busy NAME`, `done NAME` | Makes and releases a claim for the calling shell, or for `--pid PID`. It's also dropped when that process dies |
| `wake NAME FROM UNTIL` | Books a window, which outlives its caller and a reboot |
| `cancel NAME` | Drops every window of that name |
| `status` | Says why the machine is awake, and lists the claims, wakings and windows |
| `watch` | Prints a line for each event, which begins with `awake`, `warning`, `sleeping`, `due` or `late` |
| `object NAME` | Calls off the warning, and keeps the machine up for the linger time |

A time is `now`, `+90m`, `2027-03-01T02:30:00Z`, or a local time of day such as `02:30`, which means the next one. The exit code is 1 if a request is refused, 2 for a wrong command line, 3 if the daemon doesn't answer, and 127 if `run` can't start its program.

```sh
# Back up every night, at a time when the machine is awake anyway if there is one.
while true; do bedtime run --between 02:00 05:00 restic backup /srv || sleep 60; done

# Stay awake while anyone is logged in.
bedtime watch | while read -r event _; do
  if [ "$event" = warning ] && [ -n "$(who)" ]; then bedtime object login; fi
done
```

## The daemon
| Option of `serve` | Default | Meaning |
|-|-|-|
| `--sleep PROGRAM` | | The sleep command |
| `--break-even` | 10m | The shortest sleep that's worth taking |
| `--warning` | 30s | How long clients have to object |
| `--resume-time` | 30s | How long before a waking the alarm is set, so that the machine is up in time |
| `--linger` | 2m | How long it stays up after starting, waking, a window's opening, an objection or a failure |
| `--sleep-timeout` | 5m | How long the sleep command may run, not counting the sleep itself |
| `--state` | /var/lib/bedtime | Where claims and windows are saved |

The socket is `--socket`, `$BEDTIME_SOCKET` or /run/bedtime/socket, and has to be in a folder that only its owner can write to. The daemon's user and group may connect, and are all trusted alike. Under systemd, `RuntimeDirectory=bedtime` and `Group=` see to both.

The sleep command gets one argument: the alarm as a Unix time, or `none`. **It mustn't return until the machine is awake again,** since that's when the daemon starts accepting claims again. A bare `systemctl suspend` returns too soon. This one should do, but hasn't been tried on real hardware:

```sh
#!/bin/sh
set -e
if [ "$1" = none ]; then
  rtcwake -m disable
  echo mem > /sys/power/state
else
  rtcwake -m mem -t "$1"
fi
```

## The protocol
Connect, send one line, and keep your side open until the reply's last line, which is `ok` or `error MESSAGE`. A name is one word, and times are Unix seconds.

| Request | Notes |
|-|-|
| `busy NAME [PID]`, `done NAME [PID]` | PID may be `parent`, and is the sender by default |
| `wake NAME FROM UNTIL`, `cancel NAME` | |
| `chore NAME FROM UNTIL` | A window that becomes the sender's claim when it's due |
| `wait NAME` | Answers once the sender's chore has become its claim |
| `status`, `watch`, `object NAME` | They reply with what the commands print |

## What's proved
- The sleep command is only started when the daemon holds no claim, and with an alarm that's at least the resume time before every pending window closes. Both stay true until the command ends.
- Applying a request adds its claim or window, and removes none but those of the name that it releases or cancels. Dropping dead processes removes just what they owned. Telling which processes are dead, and keeping the result before answering `ok`, are only tested.
- Every pending window contains a planned waking, and no plan could do that with fewer.
- The rule that decides on sleep never chooses one that's shorter than the break-even time, or comes before the warning's end. It only chooses to stay awake for a claim, the linger time, or a gap that's short when measured to the second, and the reason that it gives is true. That the daemon gives it the right times is only tested.

Everything else is only tested: the socket and its protocol, reading a claim that was sent just before the warning ended, saving and restarts, times of day, the wording of `status`, and passing the alarm to the command. src/main.tests runs the program on a simulated machine, with crashes and disk faults. The scripts in test/ use real processes and signals, and fill every quota. No test suspends a machine.
