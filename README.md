# Closet Server Bedtime

`bedtime` is a Linux daemon that puts a home server to sleep whenever it isn't useful. Programs tell it that they're busy, or that they need the machine awake sometime in a window, once or on a schedule. It gathers the windows into as few wakings as it can, gives a last warning, and then runs your sleep command.

Build it with `stet release -o out/bedtime`, and put out/ on your PATH.

## Try it
This doesn't suspend anything, since its sleep command is `echo`.

```sh
folder=$(mktemp -d)
export BEDTIME_SOCKET=$folder/socket
bedtime serve --sleep echo --state "$folder" --linger 5s --warning 3s &
sleep 1
bedtime wake backup 02:00 05:00
bedtime wake scrub 04:00 09:00
bedtime status           # both windows share a waking at 04:00
bedtime run sleep 10     # the machine stays awake while this runs
sleep 4                  # and then comes the warning, and the alarm's Unix time
kill $!
```

## Commands
| Command | What it does |
|-|-|
| `run PROGRAM ...` | Runs a command, and keeps the machine awake until it exits |
| `run --between FROM UNTIL PROGRAM ...` | The same, but first waits for the machine to be awake in that window. It runs late if the window was missed, even if it was booked just as a sleep started |
| `run --on NAME PROGRAM ...` | The same, but first takes an occurrence of that schedule, and waits if none is on offer |
| `busy NAME`, `done NAME` | Makes and releases a claim for the calling shell, or for `--pid PID`. It's also dropped when that process dies |
| `wake NAME FROM UNTIL` | Books a window, which outlives its caller and a reboot |
| `every NAME DAYS FROM UNTIL [--throughout]` | Books a schedule, which does too |
| `cancel NAME` | Drops every window of that name, and its schedule |
| `status` | Says why the machine is awake, and lists the claims, schedules, wakings and windows |
| `watch` | Prints a line for each event, which begins with `awake`, `warning`, `sleeping`, `due` or `late` |
| `object NAME` | Calls off the warning, and keeps the machine up for the linger time |

Without `--pid`, `busy` claims for its parent, and `done` releases its own process's claim of that name if there is one, and otherwise its parent's. So a `done` may end a subshell or a `bash -c` line, where the shell runs it in its own process. But **under a wrapper such as `timeout`, in `$(...)`, or as a subshell's last command, `busy` may claim for another process than you meant,** so use `--pid $$` there.

A job may book its next run by ending with `exec bedtime run --on NAME "$0"`, or the same with `--between`. If that `run` has to wait, it gives up the claim of its own name that its process held, and holds it again when its program starts. Claims of other names stay, and a `run` that's refused gives up nothing.

A time is `now`, `+90m`, `2027-03-01T02:30:00Z`, or a local time of day such as `02:30`, which means the next one. If FROM and UNTIL are both times of day, the end is on the next date if UNTIL is earlier on the clock than FROM, and otherwise on the same date, even when the clocks change. The exit code is 1 if a request is refused, 2 for a wrong command line, 3 if the daemon doesn't answer, and 127 if `run` can't start its program. Unlike a shell, `run` doesn't start a script that has no `#!` line.

```sh
# Back up every night, at a time when the machine is awake anyway if there is one.
# Run this at each boot, once the daemon is up. A night that was missed is made up at once.
bedtime every backup daily 02:00 05:00
while true; do bedtime run --on backup restic backup /srv || sleep 60; done

# Stay awake for films at the weekend.
bedtime every films fri,sat 18:00 01:00 --throughout

# Stay awake while anyone is logged in. `watch` exits when the daemon does, so it's started again.
while true; do bedtime watch; sleep 1; done | while read -r event _; do
  if [ "$event" = warning ] && [ -n "$(who)" ]; then bedtime object login; fi
done
```

## Schedules
DAYS is `daily`, or a list from `mon` to `sun`, such as `fri,sat`. FROM and UNTIL are times of day in the daemon's zone, such as `02:00` or `02:00:30`. An occurrence starts at FROM on each of those days, and ends at UNTIL, on the next date if that's earlier on the clock. The first is the earliest that isn't over, so it may open at once. A name has one schedule: an exact repeat changes nothing, and a different one replaces it and starts afresh. There can be 1,000.

Each schedule's next occurrence is a pending window, and shares wakings with the others. If several were missed, only the latest opens. With `--throughout`, the machine is woken for an occurrence's start and stays awake until its end, even after a reboot.

The latest occurrence to have opened is on offer, even after its end, until it's taken or the next opens. `run --on NAME` takes it, and runs its program under a claim named NAME. It stays taken even if the job fails or a reboot kills it. A `run` that's waiting doesn't keep the machine awake, and outlasts the daemon's restarts and the schedule's replacement. It exits with 1 if there's no such schedule, or it's canceled. `--on` can't go with `--between` or `--name`.

An occurrence opens once and starts one job at most, with two limits:
- If the date is set to over two days before the latest one's start, the schedule goes on from the new date, so those days come round again.
- On a full disk, occurrences still open and are taken. A restart while `status` says `unsaved` may repeat that.

A date that's briefly set ahead uses up the windows and occurrences that it reaches.

## The daemon
| Option of `serve` | Default | Meaning |
|-|-|-|
| `--sleep PROGRAM` | | The sleep command |
| `--break-even` | 10m | The shortest sleep that's worth taking |
| `--warning` | 30s | How long clients have to object |
| `--resume-time` | 30s | How long before a waking the alarm is set, so that the machine is up in time |
| `--linger` | 2m | How long it stays up after starting, waking, a window's opening, an objection or a failure |
| `--longest-sleep` | no limit | How long it may sleep at a stretch. This has to be at least a second more than `--break-even` |
| `--sleep-timeout` | 5m | How long the sleep command may run, not counting the sleep itself |
| `--state` | /var/lib/bedtime | Where claims, windows and schedules are saved |

The socket is `--socket`, `$BEDTIME_SOCKET` or /run/bedtime/socket, and has to be in a folder that only its owner can write to. The daemon's user and group may connect, and are all trusted alike. Under systemd, `RuntimeDirectory=bedtime` and `Group=` see to both.

The sleep command gets one argument: the alarm as a Unix time, or `none`. **It mustn't return until the machine is awake again,** since that's when the daemon starts accepting claims again. A bare `systemctl suspend` returns too soon. Changes wait for the sleep command to end, so **it mustn't itself wait for one,** such as a `bedtime run`, `busy` or `wake`. That would hold up every client until `--sleep-timeout`.

This one should do, but hasn't been tried on real hardware:

```sh
#!/bin/sh
set -e
if [ "$1" = none ]; then
  rtcwake -m disable
  echo mem > /sys/power/state
else
  rtcwake -m mem -t "$1"
fi
```

### A longest sleep
If the board can't set an alarm more than a day ahead, give `--longest-sleep 23h`. Every sleep then has an alarm, so the command is never given `none`. If the planned alarm is further off than the limit, or there's none, the alarm is that long after the sleep command starts, rounded down to the second. The resume time isn't taken off it, and a change of the clocks doesn't alter its length.

After such an alarm the server lingers, serves any windows and occurrences that are open, warns, and sleeps again with the limit counted afresh. The `sleeping until` line gives the real alarm, but the `waking` and `window` lines of `status` leave the extra ones out. The limit isn't saved, so a restart goes by its own command line.

### When the sleep command fails
If it exits with an error, dies of a signal or runs out of time, all that it started is killed before the daemon accepts another change, so that no helper can suspend the machine under a later claim. That includes a process that has left its group or session. What it leaves behind when it exits with 0 runs on, even if a later one fails. The daemon runs it under `bedtime supervise` for this, which isn't for use by hand.

These leftovers can't be reached:
- work that the command handed to another service, as with `systemctl`, `systemd-run` or `at`
- a process that the daemon's user can't kill, such as one under `sudo`. The daemon waits up to 10 seconds for it, and then logs that it has given up
- any of them, if you kill the `stet-exec` process that keeps track of them.

### When the disk is full or failing
`busy`, `done` and a `run` without `--between` still succeed, and take effect at once. The daemon keeps trying to save, and has done so within 5 seconds of running once the disk works again. Until then, the second line of `status` is `unsaved because REASON`, and the log says so once. That alone doesn't keep the machine awake. **Such a claim or release may be lost if the daemon restarts before it's saved.** That's the one exception to the rule that a restart forgets nothing that was accepted.

A `wake`, an `every`, a chore or a `cancel` that can't be saved is refused, and keeps the machine up for the linger time. So a client that keeps retrying one keeps it awake. If the disk fails at the very end of such a save and the power is then cut before it recovers, the refused change may still take effect.

## The protocol
Connect, send one line, and keep your side open until the reply's last line, which is `ok` or `error MESSAGE`. A name is one word, and times are Unix seconds, except in `every`.

| Request | Notes |
|-|-|
| `busy NAME [PID]`, `done NAME [PID]` | PID may be `parent`, and is the sender by default |
| `wake NAME FROM UNTIL`, `cancel NAME` | |
| `chore NAME FROM UNTIL [given TIME] [idle]` | A window that becomes the sender's claim when it's due. It's refused if the sender has a chore of that name pending with another window, or if it was over at TIME, which by default is when the daemon reads the request. If it's only over by the time that it's accepted, it's served late. With `idle`, the sender gives up any claim of that name as the chore is accepted |
| `wait NAME` | Answers once the sender has no chore of that name pending, with `ok` if it then holds a claim of that name. So make a chore `idle`, or give it a name that none of its process's claims has |
| `every NAME DAYS FROM UNTIL [throughout]` | The days and times are as on the command line |
| `take NAME KEY [idle]` | Answers `ok` once the sender has taken an occurrence and holds a claim named NAME, which `done NAME` releases. It's refused if there's no such schedule, or it's canceled. KEY is any one word, and has to be new for each job. If the daemon goes away before it answers, send the same KEY again: while the sender holds the claim, a repeat is answered `ok` at once and takes nothing more. With `idle`, a sender that has to wait gives up any claim of that name meanwhile |
| `status`, `watch`, `object NAME` | They reply with what the commands print |

## What's proved
The proofs cover what the daemon decides, from a request that it has read to the point where it replies, saves or starts the sleep command. They trust the clocks and the kernel, and don't rule out a panic.

They also take the times of windows and occurrences as given. **Turning days and times of day into those times is only tested,** so no rule below says that an occurrence starts or ends when you meant it to. For alarms and wakings, a schedule's next occurrence counts as a pending window, or just its first moment does if it's `--throughout`.

**Whenever the sleep command is started,** by the daemon's latest reading of the date:
- No claim is held, and no change is accepted until the command has ended.
- No `--throughout` occurrence is under way.
- The alarm is early enough for every pending window, and is at least the break-even time away.
- With no longest sleep, the alarm is the resume time before the first planned waking, rounded down to the second. There's no alarm only if no window is pending.
- With a longest sleep, there's always an alarm within that limit. It's the planned alarm if that fits, and otherwise the last whole second that does.
- The whole warning time has passed, with no objection accepted and no other sleep since it began. That the warning reaches the watchers is only tested.
- After the warning, the daemon read its socket until it found nothing more, and acted on each change and objection. That a waiting `run --on` gets its occurrence first is only tested.

**Wakings.**
- Every pending window contains a planned waking, and no plan could do that with fewer. A longest sleep's extra alarms aren't counted.
- The first waking comes as soon as all the windows that could share it are open. That the later ones come as early as they could is only tested.

**Staying awake.**
- The daemon only decides to stay awake for a claim, a `--throughout` occurrence, the linger time, or a gap that's too short, measured to the second. The reason that it records is one that applies.
- It follows its decision, and only lets a warning run over while clients may have sent more.
- Before it decides, it looks for dead processes if that check is due. A process is dead just if the kernel's last answer is that it's gone or that its ID has been reused. It then loses its claims and chores. A process can seem to be gone for an instant as one of its threads calls `exec`, so it takes five such answers in a row. That this is enough is only tested.
- That the server does get to sleep is only tested. The proofs don't say that only the listed events start the linger time, or that the daemon checks and acts on time.

**Requests.**
- A change is only answered `ok` once it has been made, with the name, times and process that it asked for. An `idle` chore also takes away its process's claim of that name. Nothing else changes, so `done` leaves other processes' claims alone. Which process the `done` command asks for is only tested.
- A window, a chore, a schedule or a cancel has been saved by then. For a claim, a release or a `take`, a save has been tried, and a failing disk neither refuses it nor starts the linger time.
- A change that's refused alters nothing that the running daemon holds, apart from the claim that an `idle` `take` gave up while it waited.
- Such a `take` gives up its process's claim of that name, and no other. That this happens just when it starts to wait, and that a waiting `run` says it's `idle`, are only tested.
- Once the daemon takes up a change and finds its process, it only refuses it for the disk, a full quota, a plain window that's over, a chore that was over when it was given, a second chore of one name, or having nothing to release, take or cancel. Telling when a chore was given is only tested, and so is getting that far: a client is also refused if it hangs up while it waits, or if 1,000 others are waiting.
- The quotas of claims, windows and schedules are kept, and no process can book a second pending chore of one name.
- `run` only starts its program once the daemon has answered `ok`, and a chore never starts before its window. `wait` is only answered `ok` while the process holds a claim of that name.

**The running daemon forgets nothing** that it has loaded or accepted.
- A claim only goes if it's released or given up, or its process is found dead.
- A window only goes if it's canceled or has opened. A chore also goes if its process is found dead, and otherwise becomes that process's claim as it opens.
- A schedule only goes if it's canceled or replaced. Its offer only goes with it, or when it's taken.

**Schedules.**
- An exact repeat changes nothing. A different schedule replaces the one of its name, and starts afresh.
- No occurrence opens before its start, or is on offer before it opens.
- Each offer is for a later day than the last, unless the date has been set to over two days before that one's start.
- A `take` is only answered `ok` if it uses up an offer, or repeats a `take` that did. The process then holds the claim.
- That each occurrence starts exactly one job, through restarts and with several waiting, is only tested.

**Saving.**
- A save writes every claim, window, schedule and offer, and asks for them to be synced. That text reads back the same.
- A restart loads what the file holds. After a reboot, it loads all but the claims and chores.
- Unless the daemon has an `unsaved` failure to report, what it holds is what it last saved or read.
- Trying a failed save again, undoing one that half failed, and what the disk keeps through a crash, are only tested.

## What's only tested
The socket, its protocol and its limits on clients, the command line, how a client reads its answer, finding a request's process, what `status` prints, running the sleep command with the alarm as its argument, telling when it has ended, and killing what it left. src/main.tests runs the program on a simulated machine, against a plain model and with crashes and disk faults. The scripts in test/ use real processes and signals, fill every quota and connection, run jobs on schedules, jobs that book their next run and one that calls `exec` from a thread, call `done` from real shells, make every write fail, and stall the daemon as a warning starts or ends and during a sleep. No test suspends a machine.

Names, process IDs, times and the options' ranges are checked at run time as they're read. So is the state file, except that its times may be of any year.
