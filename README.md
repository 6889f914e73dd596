# Closet Server Bedtime

`bedtime` is a Linux daemon that puts a home server to sleep whenever it isn't useful, and wakes it when there's work to do. Your programs tell it when they need the machine. When none does, it gives a last warning, and then runs a sleep command that you supply, with the time of the next alarm.

This page uses a few words in their own senses:
- A **claim** says that a process is busy. It keeps the machine awake until it's released, or that process dies.
- A **window** is a stretch of time, such as 02:00 to 05:00, during which the machine has to be awake at some moment. It's *pending* until the daemon finds that it has opened. A *plain* window asks for no more than that, and outlives the process that booked it.
- A **chore** is a window that a process waits for, in order to do some work. When it opens, it becomes that process's claim, and if the process dies first, it's dropped.
- A **waking** is a moment at which the daemon plans to have the machine awake. Windows that overlap share one, at the first moment when they're all open, so that the machine wakes as seldom as it can.
- A **schedule** repeats a window on certain days of the week. Each repeat is called an **occurrence**.
- A **job** is a program of yours that `bedtime run` starts, under a claim.

## Try it
Build it with `stet release -o out/bedtime`, and put out/ on your PATH. This example doesn't suspend anything, since its sleep command is `echo`.

```sh
folder=$(mktemp -d)
export BEDTIME_SOCKET=$folder/socket
bedtime serve --sleep echo --state "$folder" --linger 5s --warning 3s &
sleep 1
bedtime wake backup +1h +4h
bedtime wake scrub +3h +8h
bedtime status           # The two windows share a waking, three hours from now.
bedtime run sleep 10     # The machine stays awake while this job runs.
sleep 6                  # Then comes the warning, and echo prints the alarm as a Unix time.
kill $!
```

## Put a server to sleep
First write the sleep command. It gets one argument, which is the alarm as a Unix time, or `none`. **It mustn't return until the machine is awake again,** so a bare `systemctl suspend` won't do. This one should, but it hasn't been tried on real hardware:

```sh
#!/bin/sh
set -e
if [ "$1" = none ]; then
  rtcwake -m disable
  echo mem > /sys/power/state
else
  rtcwake -m mem -t "$1"
fi
```

Save that as /usr/local/sbin/suspend-until, and make it executable. Then have root start the daemon at each boot:

```sh
mkdir -p /run/bedtime
bedtime serve --sleep /usr/local/sbin/suspend-until
```

The server will now sleep after two and a half minutes unless something needs it, and a login alone doesn't count. So tell the daemon what does:

```sh
# Back up every night, at a time when the machine is awake anyway if there is one.
# Run this at each boot, once the daemon is up. A night that was missed is made up at once.
bedtime every backup daily 02:00 05:00
while true; do bedtime run --on backup restic backup /srv || sleep 60; done

# Stay awake for films at the weekend.
bedtime every films fri,sat 18:00 01:00 --throughout

# Stay awake while anyone is logged in. `watch` exits when the daemon does, so it's started again.
while true; do bedtime watch; sleep 1; done | while read -r event _; do
  if [ "$event" = warning ] && [ -n "$(who)" ]; then bedtime object login; fi
done
```

## Commands
| Command | What it does |
|-|-|
| `serve --sleep PROGRAM` | Runs the daemon |
| `run PROGRAM ...` | Runs a job, and keeps the machine awake until it exits. The claim is named after the program, or by `--name` |
| `run --between FROM UNTIL PROGRAM ...` | Books a chore, and runs the job when that opens. It runs late if the window was missed, even if it was booked just as a sleep started |
| `run --on NAME PROGRAM ...` | Takes an occurrence of that schedule, and runs the job. It waits if there's none to take |
| `busy NAME`, `done NAME` | Makes and releases a claim for the calling shell, or for `--pid PID` |
| `wake NAME FROM UNTIL` | Books a plain window, which outlasts a reboot |
| `every NAME DAYS FROM UNTIL [--throughout]` | Books a schedule, which also outlasts a reboot |
| `cancel NAME` | Drops every window of that name, and its schedule |
| `status` | Says why the machine is awake, and lists the claims, schedules, wakings and windows |
| `watch` | Prints a line for each event, as the daemon's log does. It begins with `awake`, `warning` or `sleeping`, or with `due` as a window opens, or `late` if that was missed |
| `object NAME` | Calls off the warning, and keeps the machine up for a while, which is called the linger time |

A time is `now`, `+90m`, `2027-03-01T02:30:00Z`, or a local time of day such as `02:30`, which means the next one. The exit code is 1 if a request is refused, 2 for a wrong command line, 3 if the daemon doesn't answer, and 127 if `run` can't start its program.

| Option of `serve` | Default | Meaning |
|-|-|-|
| `--sleep PROGRAM` | | The sleep command |
| `--break-even` | 10m | The shortest sleep that's worth taking |
| `--warning` | 30s | How long clients have to object |
| `--resume-time` | 30s | How long before a waking the alarm is set, so that the machine is up in time |
| `--linger` | 2m | How long it stays up after starting, waking, a window's opening, an objection or a failure |
| `--longest-sleep` | no limit | How long it may sleep at a stretch. It's a wrong command line unless this is at least a second more than `--break-even` |
| `--sleep-timeout` | 5m | How long the sleep command may run, not counting the sleep itself |
| `--state` | /var/lib/bedtime | Where claims, windows and schedules are saved |

The socket is `--socket`, `$BEDTIME_SOCKET` or /run/bedtime/socket, and has to be in a folder that only its owner can write to. The daemon's user and group may connect, and are all trusted alike. Under systemd, `RuntimeDirectory=bedtime` and `Group=` see to both.

## Finer points
### Whose claim it is
Without `--pid`, `busy` claims for its parent, and `done` releases its own process's claim of that name if there is one, and otherwise its parent's. So a `done` may end a subshell or a `bash -c` line, where the shell runs it in its own process. But **under a wrapper such as `timeout`, in `$(...)`, or as a subshell's last command, `busy` may claim for another process than you meant,** so use `--pid $$` there.

A job may book its next run by ending with `exec bedtime run --on NAME "$0"`, or the same with `--between`. If that `run` has to wait, it gives up the claim of its own name that its process held, and holds it again when its program starts. Claims of other names stay, and a `run` that's refused gives up nothing.

### Schedules
DAYS is `daily`, or a list from `mon` to `sun`, such as `fri,sat`. FROM and UNTIL are times of day in the daemon's zone, such as `02:00` or `02:00:30`. An occurrence starts at FROM on each of those days, and ends at UNTIL, on the next date if that's earlier on the clock. The first is the earliest that isn't over, so it may open at once. A name has one schedule: an exact repeat changes nothing, and a different one replaces it and starts afresh.

Each schedule's next occurrence is a pending window, and shares wakings with the others. If several were missed, only the latest opens. With `--throughout`, the machine is woken for an occurrence's start and stays awake until its end, even after a reboot.

The latest occurrence to have opened is on offer, even after its end, until it's taken or the next opens. `run --on NAME` takes it, and runs its program under a claim named NAME. It stays taken even if the job fails or a reboot kills it. A `run` that's waiting doesn't keep the machine awake, and outlasts the daemon's restarts and the schedule's replacement. It exits with 1 if there's no such schedule, or it's canceled. `--on` can't go with `--between` or `--name`.

### When the clocks change
If a window's FROM and UNTIL are both times of day, it ends on the next date if UNTIL is earlier on the clock than FROM, and otherwise on the same date. That holds even when the clocks change, and it's the same for an occurrence.

### A longest sleep
If the board can't set an alarm more than a day ahead, give `--longest-sleep 23h`. Every sleep then has an alarm, so the command is never given `none`. If the planned alarm is further off than the limit, or there's none, the alarm is that long after the sleep command starts, rounded down to the second. The resume time isn't taken off it, and a change of the clocks doesn't alter its length.

After such an alarm the server lingers, serves any windows and occurrences that are open, warns, and sleeps again with the limit counted afresh. The `sleeping until` line gives the real alarm, but the `waking` and `window` lines of `status` leave the extra ones out. The limit isn't saved, so a restart goes by its own command line.

### While the sleep command runs
The daemon makes no change to its claims, windows or schedules until the sleep command returns. So **that command mustn't itself wait for a change,** such as a `bedtime run`, `busy` or `wake`. That would hold up every client until `--sleep-timeout`.

### When the sleep command fails
If it exits with an error, dies of a signal or runs out of time, all that it started is killed before the daemon accepts another change, so that no helper can suspend the machine under a later claim. That includes a process that has left its group or session. What it leaves behind when it exits with 0 runs on, even if a later one fails. The daemon runs it under `bedtime supervise` for this, which isn't for use by hand.

These leftovers can't be reached:
- work that the command handed to another service, as with `systemctl`, `systemd-run` or `at`
- a process that the daemon's user can't kill, such as one under `sudo`. The daemon waits up to 10 seconds for it, and then logs that it has given up
- any of them, if you kill the `stet-exec` process that keeps track of them.

### When the disk is full or failing
`busy`, `done` and a `run` without `--between` still succeed, and take effect at once. The daemon keeps trying to save, and has done so within 5 seconds of running once the disk works again. Until then, the second line of `status` is `unsaved because REASON`, and the log says so once. That alone doesn't keep the machine awake. **Such a claim or release may be lost if the daemon restarts before it's saved.** That's the one exception to the rule that a restart forgets nothing that was accepted.

A `wake`, an `every`, a chore or a `cancel` that can't be saved is refused, and keeps the machine up for the linger time. So a client that keeps retrying one keeps it awake. If the disk fails at the very end of such a save and the power is then cut before it recovers, the refused change may still take effect.

### Limits
- `run` doesn't start a script that has no `#!` line, though a shell would. It exits with 127, and `run --on` has used up its occurrence by then.
- A claim doesn't cover its process's children, so `run` of a program that forks and exits protects nothing.
- A date that's briefly set ahead uses up the windows and occurrences that it reaches.
- An occurrence opens once and starts one job at most. But if the date is set to over two days before the latest one's start, the schedule goes on from the new date, so those days come round again.
- On a full disk, occurrences still open and are taken. A restart while `status` says `unsaved` may repeat that.
- There can be 10,000 claims, 10,000 windows, 1,000 schedules, 1,000 watchers and 1,000 waiting clients.

## The protocol
A program can also use the socket itself. Connect, send one line, and keep your side open until the reply's last line, which is `ok` or `error MESSAGE`. A name is one word, and times are Unix seconds, except in `every`.

| Request | Notes |
|-|-|
| `busy NAME [PID]`, `done NAME [PID]` | PID may be `parent`, and is the sender by default |
| `wake NAME FROM UNTIL`, `cancel NAME` | |
| `chore NAME FROM UNTIL [given TIME] [idle]` | A window that becomes the sender's claim when it's due. It's refused if the sender has a chore of that name pending with another window, or if it was over at TIME, which by default is when the daemon reads the request. If it's only over by the time that it's accepted, it's served late. With `idle`, the sender gives up any claim of that name as the chore is accepted |
| `wait NAME` | Answers once the sender has no chore of that name pending, with `ok` if it then holds a claim of that name. So make a chore `idle`, or give it a name that none of its process's claims has |
| `every NAME DAYS FROM UNTIL [throughout]` | The days and times are as on the command line |
| `take NAME KEY [idle]` | Answers `ok` once the sender has taken an occurrence and holds a claim named NAME, which `done NAME` releases. It's refused if there's no such schedule, or it's canceled. KEY is any one word, and has to be new for each job. If the daemon goes away before it answers, send the same KEY again: while the sender holds the claim, a repeat is answered `ok` at once and takes nothing more. With `idle`, a sender that has to wait gives up any claim of that name meanwhile |
| `status`, `watch`, `object NAME` | They reply with what the commands print |

## What's proved
The proofs cover what the daemon decides, from a request that it has read to the point where it replies, saves or starts the sleep command. They trust the clocks and the kernel, take the times of windows and occurrences as given, and don't rule out a panic. The next section lists what they leave out.

For alarms and wakings, a schedule's next occurrence counts as a pending window, or just its first moment does if it's `--throughout`.

**Whenever the sleep command is started,** by the daemon's latest reading of the date:
- No claim is held, and no change is accepted until the command has ended.
- No `--throughout` occurrence is under way.
- The alarm is early enough for every pending window, and is at least the break-even time away.
- With no longest sleep, the alarm is the resume time before the first planned waking, rounded down to the second. There's no alarm only if no window is pending.
- With a longest sleep, there's always an alarm within that limit. It's the planned alarm if that fits, and otherwise the last whole second that does.
- The whole warning time has passed, with no objection accepted and no other sleep since it began.
- After the warning, the daemon read its socket until it found nothing more, and acted on each objection, and on each change but a `take`.

**Wakings.**
- Every pending window contains a planned waking, and no plan could do that with fewer. A longest sleep's extra alarms aren't counted.
- The first waking comes as soon as all the windows that could share it are open.

**Staying awake.**
- The daemon only decides to stay awake for a claim, a `--throughout` occurrence, the linger time, or a gap that's too short, measured to the second. The reason that it records is one that applies.
- It follows its decision, and only lets a warning run over while clients may have sent more.
- Before it decides, it looks for dead processes if that check is due. A process is dead just if the kernel's last answer is that it's gone or that its ID has been reused. It then loses its claims and chores.

**Requests.**
- A change is only answered `ok` once it has been made, with the name, times and process that it asked for. An `idle` chore also takes away its process's claim of that name. Nothing else changes, so `done` leaves other processes' claims alone.
- A window, a chore, a schedule or a cancel has been saved by then. For a claim, a release or a `take`, a save has been tried, and a failing disk neither refuses it nor starts the linger time.
- A change that's refused alters nothing that the running daemon holds, apart from the claim that an `idle` `take` gave up while it waited.
- Such a `take` gives up its process's claim of that name, and no other.
- Once the daemon takes up a change and finds its process, it only refuses it for the disk, a full quota, a plain window that's over, a chore that was over when it was given, a second chore of one name, or having nothing to release, take or cancel.
- The quotas of claims, windows and schedules are kept, and no process can book a second pending chore of one name.
- `run` only starts its program once the daemon has answered `ok`, and a chore never starts before its window. `wait` is only answered `ok` while the process holds a claim of that name.

**The running daemon forgets nothing** that it has loaded or accepted.
- A claim only goes if it's released or given up, or its process is found dead.
- A window only goes if it's canceled or has opened. A chore also goes if its process is found dead, and otherwise becomes that process's claim as it opens.
- A schedule only goes if it's canceled or replaced. Its offer only goes with it, or when it's taken.

**Schedules.**
- An exact repeat changes nothing. A different schedule replaces the one of its name, and starts afresh.
- No occurrence opens before its start, or is on offer before it opens.
- Each offer is for a later day than the last, unless the date has been set to over two days before that one's start.
- A `take` is only answered `ok` if it uses up an offer, or repeats a `take` that did. The process then holds the claim.

**Saving.**
- A save writes every claim, window, schedule and offer, and asks for them to be synced. That text reads back the same.
- A restart loads what the file holds. After a reboot, it loads all but the claims and chores.
- Unless the daemon has an `unsaved` failure to report, what it holds is what it last saved or read.

## What's only tested
These parts of the rules above have tests, but no proof:
- **Times.** Turning days and times of day into the times of windows and occurrences is only tested, so no proof says that one starts or ends when you meant it to. So is telling when a chore was given.
- **Sleeping.** No proof says that the server does get to sleep, that only the listed events start the linger time, that the daemon checks and acts on time, or that the warning reaches the watchers.
- **Wakings.** Only tests show that the wakings after the first come as early as they could.
- **Dead processes.** A process can seem to be gone for an instant as one of its threads calls `exec`, so the daemon only believes that after five looks in a row. Only tests show that this is enough.
- **Requests.** So is a change's getting as far as being taken up, since a client is also refused if it hangs up while it waits, or if 1,000 others are waiting.
- **Giving up a claim.** Only tests show that a waiting `run` says that it's `idle`, and that a `take` gives up its claim just when it starts to wait.
- **Offers.** Only tests show that a waiting `run --on` gets its occurrence before a sleep starts, and that each occurrence starts exactly one job, through restarts and with several waiting.
- **Saving.** Trying a failed save again, undoing one that half failed, and what the disk keeps through a crash, are only tested.

The rest of the program is only tested too. That's the socket, its protocol and its limits on clients, the command line, how a client reads its answer, finding a request's process, and what `status` prints. It's also running the sleep command with the alarm as its argument, telling when it has ended, and killing what it left. No test suspends a machine.

Names, process IDs, times and the options' ranges are checked at run time as they're read. So is the state file, except that its times may be of any year.

## Working on it
Run `stet prove --thorough` for the proofs, and `stet test --thorough --scripts` for the tests. NOTES.md has the rules that must always hold, and the smaller ones that this page leaves out.

- src/main.stet is the command line, and src/job.stet is `run`. src/daemon.stet is the daemon's loop, and src/daemon_requests.stet says what becomes of each request. src/keeper.stet changes and saves what clients have asked for, and src/policy.stet decides when to sleep.
- src/main.tests and the files in src/scenes/ run the whole program on a simulated machine, with crashes and disk faults. Their helpers are in machine.tests, and comparison.tests checks the daemon against the plain model in model.tests.
- The scripts in test/ use real processes, shells and signals, through harness.py. They fill every quota and connection, make every write fail, and stall the daemon as a warning starts or ends and during a sleep.
