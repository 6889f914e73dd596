# Reviews

## 2027-01-07, of 7c7dd76
I ran the built program, with its date moved where a case needed that. No machine was suspended.

These went right: a longest sleep leading up to a weekly job, and huge values of each option. 45 jobs racing 16 sleeps. A sleep command that's slow, fails or leaves a helper, and a daemon that's killed or has its binary replaced. `run` with odd arguments, names and environments, and a job whose main thread exits first. A state file cut short, a state folder that's removed or linked, and two daemons. Odd times, `watch` piped into `object`, 1,000 schedules with 10,000 windows, and running out of open files.

### Bug: a schedule loses a whole day when the clocks go forward
**Input.** With `TZ=Europe/Berlin`, on 27 March 2027, give `bedtime every up daily 03:00 02:00 --throughout`, to be awake all day but for one hour each night.

**The right answer.** The occurrence of 28 March runs from `2027-03-28T03:00:00+02:00` until `2027-03-29T02:00:00+02:00`, and the server stays awake for it (rule 8). An occurrence "ends at the next UNTIL", and the next 02:00 after 03:00 is on the 29th. The 02:00 that's skipped on the 28th comes before 03:00, and has already ended the occurrence of the 27th.

**What it did.** The occurrence had no length, and the server slept through those 23 hours, with no error:
```
due up from 2027-03-28T03:00:00+02:00 until 2027-03-28T03:00:00+02:00
awake because the window for up has just opened
warning of sleep, with 1s to object
sleeping until 2027-03-29T02:59:30+02:00
```
`every up sun 03:00 02:59:59 --throughout` in America/New_York gets the same empty occurrence on 14 March. A plain window shows it on any date before then: in Berlin, `wake w 2027-03-28T03:00:00+02:00 02:00` ends at its own start, while a start one second later ends at 02:00 on the 29th.

### For the owner to decide
I saw each of these. They follow the rules as written, but could hurt.
1. **Should a schedule lose a day when the clocks go back?** In Berlin, `every up daily 02:30 02:00 --throughout` ends on 31 October at the second 02:00, after 30 minutes. The server then sleeps until 02:29:30 on 1 November. The rule that an end may be the second showing asks for that.
2. **Should `busy` succeed when its parent is only a wrapper?** `timeout 5 bedtime busy c` and `x=$(bedtime busy a 2>&1)` exit with 0, but the claim is the wrapper's or the subshell's, and goes at once. The server then slept under the running script. `--pid $$` avoids it, but README.md gives no warning.
3. **Should a job's claim end when it becomes another `run --on`?** A job for `run --on b` that ends with `exec bedtime run --on b "$0"` keeps its claim while it waits for the next night, so the server never sleeps. Rule 6 says that a waiting `run --on` doesn't keep it awake, but the first job's process hasn't exited.
4. **Should a date that's briefly wrong cost occurrences?** With `every f daily 18:00 23:00 --throughout`, I set the date from noon on the 8th to 19:00 on the 9th, and back. The server was then to stay up for 35 hours, the next occurrence was on the 10th, and a window booked for the 9th was gone. Setting the date to 1970 and back ran that night's job twice, as README.md allows.

Three limits that the owner has already accepted are as README.md and NOTES.md say. The server sleeps under the child of a `run` that forks and exits, and under a claim that was `unsaved` at a restart. A sleep command's helper outlives a later claim if the process that tracks it is killed.
