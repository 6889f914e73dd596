# Notes

## Rules that must always hold
1. The server is never put to sleep under a running program's claim, unless that program gave it up. That holds even if the claim was only made during the final warning, and whether or not the disk works.
2. Every pending window has a planned waking in it, and the server is never put to sleep without an alarm that's early enough for all of them. Each schedule's next occurrence is a pending window.
3. Windows share wakings: no plan with fewer would serve them all. A longest sleep's extra alarms aren't part of the plan.
4. The server isn't put to sleep for less than the break-even time, and `status` says when that's why it's awake.
5. Clients get the whole warning before each sleep, and any of them can call it off.
6. The server does sleep when nothing needs it, even on a full disk. A program that has died doesn't keep it awake, and nor does a `run` that's only waiting, even if its process had a claim of the same name before.
7. No restart of the daemon forgets a claim, a window or a schedule that was accepted, and no restart or reboot loses an occurrence that's on offer. The one exception is that a claim or a release may be lost while `status` has an `unsaved` line.
8. The server is never put to sleep during an occurrence that's `--throughout`, even after a reboot.
9. Each occurrence opens once and starts one job at most. The exceptions are a restart while `status` has an `unsaved` line, and a date that's set to over two days before the latest occurrence's start.
10. With a longest sleep, every sleep has an alarm that's no further off than the limit. The limit only brings an alarm forward when it has to, and never puts one off.
11. Where both ends are times of day, a change of the clocks alters a window's length by no more than the clocks moved.

## Other rules
These are the ones that SPEC.md and README.md don't give.

### Claims
- A dead process, or a zombie, loses its claims and chores within about a second. One that can't be inspected counts as alive, and so does one that's replacing itself by `exec`, from any thread.
- `busy` with no `--pid` is refused if its parent is init, since that claim would never end. If a subreaper such as `systemd --user` has adopted it, the claim is that process's.
- A `run` that has to wait gives up its claim once, as its booking or its wait is accepted, and doesn't get it back if the wait is canceled. A claim that someone then makes for it with `busy --pid` is kept, though a `run --on` gives that up too if the daemon restarts.
- A `run` fails if there's no daemon when it starts. Once it has connected, it waits through any restart, however long that takes.

### Windows
- Booking adds a window, and never replaces another of its name. An exact repeat of a window or a claim changes nothing.
- Windows that only touch count as overlapping.
- A window is served as soon as it opens, if the machine is awake then. That includes one that's open when it's booked. A plain one is refused if it's over when the daemon takes it up, which may be after a sleep.

### Schedules
- The days are in lower case, and one that's given twice counts once. A fraction of a second is refused. If FROM and UNTIL are the same, an occurrence is that one moment.
- A schedule has one occurrence for each of its days on the local calendar. If the daemon restarts in another zone, the times follow that zone, and a day that has had its occurrence doesn't get another.
- An occurrence that's `--throughout` is only `late` if its end has passed. If several end together, `status` names the first by name.
- Setting the date back never withdraws an offer, or cuts short a `--throughout` occurrence that has opened, even if the new date is before its start. A schedule that hasn't opened yet goes on from the new date, however little that has moved.
- Of the clients that wait for an occurrence, the one that has waited longest takes it. A `cancel` ends their wait even if the name is booked again at once, but doesn't touch a job that has started.

### Times
- Times are whole seconds, in the years 1970 to 9999. The daemon prints them in its own time zone. Only a longest sleep of thousands of years gives a later alarm, which is printed as the end of 9999.
- A time of day that comes twice means the first, and one that's skipped means the moment of the change. But after a FROM that isn't a time of day, an UNTIL that is one means the first moment from the start on at which the clock shows it. That may be the second showing, and a skipped one only counts if the start is before the change.

### Sleeping
- The gap that's compared with the break-even time runs from the end of the warning to the alarm. A gap of exactly that time is slept.
- The warning's time starts once it has been logged and sent to the watchers, so one who joins later only has the rest of it. It runs on until the socket is quiet for 5 ms and one of the daemon's 4,096 connections is free, so a flood keeps the machine awake.
- While the sleep command runs, `status` and `watch` work, and `object` is refused.
- A sleep command that fails is tried again after the linger time and a new warning. One that outlives the daemon is killed with all that it started.

### Saving
- A request that's refused because it can't be saved calls off the warning. Even an exact repeat is refused then.
- If only the last sync of such a save failed, the daemon puts the old file back before it answers, from a hard link named ledger.json.previous. `status` says `unsaved` until that's synced. Meanwhile a restart may bring the change back, if the link couldn't be made or renamed.
- `unsaved` also shows when a death, an opening or the taking of an occurrence couldn't be saved. The daemon tries again every second or two, even while the sleep command runs. The log has one line for each run of failures, which watchers aren't sent.
- A damaged state file stops the daemon from starting. One that holds two chores of one name for one process isn't damaged, and loads with both.

### Quotas
- A pending chore counts as both a window and a claim, and an occurrence counts as neither. An exact repeat, or a schedule's replacement, needs no room. Taking an occurrence needs room for a claim, and without it the occurrence stays on offer.
- A name has at most 200 bytes, and a request 1,024, which have to arrive within 10 s. A watcher that stops reading is cut off.
