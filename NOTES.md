# Notes

## Rules that must always hold
1. The server is never put to sleep under a running program's claim, unless that program gave it up. That holds even if the claim was only made during the final warning, and whether or not the disk works.
2. Every pending window has a planned waking in it, and the server is never put to sleep without an alarm that's early enough for all of them. Each schedule's next occurrence is a pending window.
3. Chores share wakings: no plan with fewer wakings would serve every pending window and occurrence. A longest sleep's extra alarms aren't part of the plan.
4. The server isn't put to sleep for less than the break-even time, and `status` says when that's why it's awake.
5. Clients get the whole warning before each sleep, and any of them can call it off.
6. The server does sleep when nothing needs it, even on a full disk. A program that has died doesn't keep it awake, and nor does a `run` that's only waiting, even if its process had a claim of the same name before.
7. A claim, a window or a schedule that was accepted isn't forgotten when the daemon restarts. The one exception is that a claim or a release may be lost while `status` has an `unsaved` line.
8. The server is never put to sleep during an occurrence that's `--throughout`, even after a reboot.
9. Each occurrence opens once and starts one job at most. The exceptions are a restart while `status` has an `unsaved` line, and a date that's set to over two days before the latest occurrence's start.
10. No restart or reboot loses an occurrence that's on offer.
11. With a longest sleep, every sleep has an alarm, and that's never further off than the limit.
12. The limit only brings an alarm forward when it has to, and never puts one off.
13. Where both ends are times of day, a change of the clocks alters a window's length by no more than the clocks moved.

## Other rules
- A waking is planned for the first moment at which all of its group's windows are open. Windows that only touch count as overlapping.
- A window is served as soon as it opens, if the machine is awake then. That includes one that's open when it's booked. A plain one is refused if it's over when the daemon takes it up, which may be after a sleep. A chore is only refused if it was over when it was given, so no sleep, stall or restart before its answer loses it.
- A plain window outlives whoever booked it. A chore goes when its process does.
- A chore whose window was missed, as when the alarm failed or the daemon was down, runs late, and the log says so.
- The gap that's compared with the break-even time runs from the end of the warning to the alarm. A gap of exactly that time is slept.
- The warning's time starts once it has been logged and sent to the watchers. One who joins later only has the rest of it.
- When the warning ends, the daemon reads all that clients have sent. The warning runs on until its socket is quiet for 5 ms and one of its 4,096 connections is free, so a flood keeps the machine awake. A change that comes after that waits until the machine is awake again.
- With no window pending and no longest sleep, the machine sleeps with no alarm.
- A longest sleep is counted from the daemon's last reading of the date before it starts the sleep command, so a warning that runs over takes nothing off it.
- A longest sleep under the break-even time plus a second is a wrong command line. The second is for the alarm's rounding: 10m from 12:02:30.7 leaves a sleep of 9m59.3s.
- Booking adds a window, and never replaces another of its name. An exact repeat of a window or a claim changes nothing.
- A state file that holds two chores of one name for one process still loads with both, and `wait` then answers once both have opened.
- Releasing a claim that isn't there is refused, and so is canceling a name that has no window or schedule. One `done` only releases one process's claim.
- A dead process, or a zombie, loses its claims and chores within about a second. One that can't be inspected counts as alive. One that's replacing itself by `exec`, from any thread, counts as running throughout. A claim doesn't cover its process's children, so `run` of a program that forks and exits protects nothing.
- `busy` with no `--pid` is refused if its parent is init, since that claim would never end. If a subreaper such as `systemd --user` has adopted it, the claim is that process's.
- While the sleep command runs, `status` and `watch` work, `object` is refused, and changes wait until it ends. A change whose client hangs up meanwhile is withdrawn.
- A sleep command that fails is tried again after the linger time and a new warning. One that outlives the daemon is killed with all that it started.
- A window, a chore, a schedule or a cancel that can't be saved is refused, even if it's an exact repeat. That calls off the warning and starts the linger time. If only the save's last sync failed, the daemon puts the old file back before it answers, from a hard link named ledger.json.previous. `status` says `unsaved` until that's synced. Meanwhile a power cut may bring the change back, and so may a restart if the link couldn't be made or renamed.
- `unsaved` also shows when a death, an opening or the taking of an occurrence couldn't be saved. The daemon tries again every second or two, even while the sleep command runs. The log has one line for each run of failures, which watchers aren't sent.
- A damaged state file stops the daemon from starting.
- A reboot drops all claims and chores, since their processes are gone. Once a `run` has connected, it waits through any restart of the daemon, however long that takes. It fails if there's no daemon when it starts.
- Where FROM and UNTIL are both times of day, one that comes twice means the first, and one that's skipped means the moment of the change. That goes for any FROM that's a time of day.
- After any other form of FROM, an UNTIL that's a time of day is the first moment from the start on at which the clock shows it, even if that's the second showing after the clocks go back. A skipped one means the moment of the change, but only counts if the start is before that.
- A schedule's days are in lower case, and one that's given twice counts once. A fraction of a second is refused. If FROM and UNTIL are the same, an occurrence is that one moment.
- A schedule has one occurrence for each of its days on the local calendar. If the daemon restarts in another zone, the times follow that zone, and a day that has had its occurrence doesn't get another.
- An occurrence that's `--throughout` is only `late` if its end has passed. Once it has opened, it keeps the machine awake until that end, even if the date is set back to before its start. If several end together, `status` names the first by name.
- A schedule that hasn't opened yet goes on from the new date however little the date is set back. Setting the date back never withdraws an offer, but replacing the schedule does.
- Of the clients that wait for an occurrence, the one that has waited longest takes it. A `cancel` ends their wait even if the name is booked again at once, but doesn't touch a job that has started.
- A `run` that has to wait gives up its claim once, as its booking or its wait is accepted. A claim that someone then makes for it with `busy --pid` is kept, though a `run --on` gives that up too if the daemon restarts. A wait that's canceled doesn't get the claim back.
- Taking an occurrence needs room for a claim. If there's none it's refused, and the occurrence stays on offer.
- Times are whole seconds, in the years 1970 to 9999. The daemon prints them in its own time zone. Only a longest sleep of thousands of years gives a later alarm, which is printed as the end of 9999.
- The quotas are 10,000 claims, 10,000 windows, 1,000 schedules, 1,000 watchers and 1,000 waiting clients. A pending chore counts as both a window and a claim, and an occurrence counts as neither. An exact repeat, or a schedule's replacement, needs no room. A name has at most 200 bytes, and a request 1,024, which have to arrive within 10 s. A watcher that stops reading is cut off.
