# Reviews

The three bugs below have since been fixed. README.md and NOTES.md have the owner's answers to questions 1 and 2 of the later review, and 1 to 3 of the earlier.

## 2027-01-07, of 70d27b5
A second look, where the review below didn't go. The code is the same, so its bug is still open. I ran the built program, and no machine was suspended.

These went right: signals, `nohup` and inherited files around `run`, and processes that are stopped or rename themselves. A daemon with closed or full output, odd signal settings, no environment, a linked socket, odd paths and forms of `TZ`, or a start on a disk that takes no writes. 1,500 jobs at once, 900 chores due together, and a chore and a watcher that waited 12 minutes. 2,900 sleeps, half of them failing, leaked nothing, and 200 kills among four busy clients lost no accepted window. Through a caller of my own, I compared 16,666 schedules with a model, around the changes of the clocks in 2027 and 2040 in every zone. Only the bug below, of the lost day, showed.

### Bug: a `done` that ends a subshell releases the outer script's claim
**Input.** With `serve --linger 0s --warning 1s`, run this under dash or bash:
```sh
bedtime busy backup
( bedtime busy backup; sleep 1; bedtime done backup )
sleep 3     # still at work
bedtime done backup
```

**The right answer.** The inner `done` releases the subshell's claim, and the server stays awake until the script's own `done`. README.md says that `busy` and `done` are "for the calling shell", and NOTES.md that `done` "only releases the claim of the process that it's for". See also rule 1.

**What it did.** `status` first listed both claims. The inner `done` exited with 0, but released the script's claim, and **the server was put to sleep while the script was still at work.** The script's own `done` then failed with `process 2254 has no claim named backup`. It's the same with `bash -c '...'` in place of the parentheses. It happens every time.

With no outer claim, the same `done` is refused, so a job that went well reports a failure. `bash -c 'bedtime busy x && sleep 1 && bedtime done x'` exits with 1, and so does that line in parentheses under dash. As a recipe in a Makefile with `SHELL=/bin/bash`, it stops the build. Unlike question 2 below, no wrapper is involved, and `busy` had claimed for the right process. Giving both commands `--pid $$` avoids it in `bash -c`.

### Bug, rare: a live job can lose its claim as it calls `exec` from a thread
**Input.** `bedtime run ./ex`, with `serve --linger 1s --warning 1s`. This job replaces itself again and again, to make the race likely. A real one that does so once, as a threaded launcher may, would have to be very unlucky.
```c
#include <pthread.h>
#include <unistd.h>
static void *go(void *argv) { execv(*(char **)argv, argv); return 0; }
int main(int argc, char **argv) { pthread_t t; pthread_create(&t, 0, go, argv); for (;;) pause(); }
```

**The right answer.** The process never exits and keeps its ID, so it keeps its claim, and the server never sleeps (rule 1).

**What it did.** In one of four runs of up to 5 minutes, the claim went and the sleep command ran, with the job still alive. In another trial, one of eight such jobs lost its claim within a minute. And 31 of 17,258 `busy x PID` requests for one were refused with `process 3144 isn't running`. When the job called `exec` from its main thread, none of 20,458 was.

### For the owner to decide
I saw each of these. They follow the rules as written, or no rule covers them, but they could hurt.
1. **Should a chore that arrives just as the sleep starts run late?** `run --between now +2s echo job`, given while the sleep command ran, waited for the waking. It then exited with 1, as `the window is already over`, and the job never ran. A chore that's accepted and then missed does run late.
2. **Should README.md warn against calling `bedtime` from the sleep command?** A command that ends with `bedtime run ...`, for work after waking, waits for its own end. Every other client's `run` waited too, until `--sleep-timeout` killed it, which by default is 5 minutes after each waking.
3. **Should `run` start a script that has no `#!` line?** A shell and `env` do. `run --on k ./job` exits with 127 and `the path or the operation is invalid`, after it has taken that night's occurrence.

## 2027-01-07, of 7c7dd76
I ran the built program, with its date moved where a case needed that. No machine was suspended.

These went right: a longest sleep leading up to a weekly job, and huge values of each option. 45 jobs racing 16 sleeps. A sleep command that's slow, fails or leaves a helper, and a daemon that's killed or has its binary replaced. `run` with odd arguments, names and environments, and a job whose main thread exits first. A state file cut short, a state folder that's removed or linked, and two daemons. Odd times, `watch` piped into `object`, 1,000 schedules with 10,000 windows, and running out of open files.

### Bug: a schedule loses a whole day when the clocks go forward
**Input.** With `TZ=Europe/Berlin`, on 27 March 2027, give `bedtime every up daily 03:00 02:00 --throughout`, to be awake all day but for one hour each night.

**The right answer.** The occurrence of 28 March runs from `2027-03-28T03:00:00+02:00` until `2027-03-29T02:00:00+02:00`, and the server stays awake for it (rule 8). An occurrence "ends at the next UNTIL", and the next 02:00 after 03:00 is on the 29th. The 02:00 that's skipped on the 28th comes before 03:00, and has already ended the occurrence of the 27th.

**What it did.** The occurrence had no length, and the server slept through those 23 hours, with no error:
```
due up from 2027-03-28T03:00:00+02:00 until 2027-03-28T03:00:00+02:00
awake because the window for up has just opened
warning of sleep, with 1s to object
sleeping until 2027-03-29T02:59:30+02:00
```
`every up sun 03:00 02:59:59 --throughout` in America/New_York gets the same empty occurrence on 14 March. A plain window shows it on any date before then: in Berlin, `wake w 2027-03-28T03:00:00+02:00 02:00` ends at its own start, while a start one second later ends at 02:00 on the 29th.

### For the owner to decide
I saw each of these. They follow the rules as written, but could hurt.
1. **Should a schedule lose a day when the clocks go back?** In Berlin, `every up daily 02:30 02:00 --throughout` ends on 31 October at the second 02:00, after 30 minutes. The server then sleeps until 02:29:30 on 1 November. The rule that an end may be the second showing asks for that.
2. **Should `busy` succeed when its parent is only a wrapper?** `timeout 5 bedtime busy c` and `x=$(bedtime busy a 2>&1)` exit with 0, but the claim is the wrapper's or the subshell's, and goes at once. The server then slept under the running script. `--pid $$` avoids it, but README.md gives no warning.
3. **Should a job's claim end when it becomes another `run --on`?** A job for `run --on b` that ends with `exec bedtime run --on b "$0"` keeps its claim while it waits for the next night, so the server never sleeps. Rule 6 says that a waiting `run --on` doesn't keep it awake, but the first job's process hasn't exited.
4. **Should a date that's briefly wrong cost occurrences?** With `every f daily 18:00 23:00 --throughout`, I set the date from noon on the 8th to 19:00 on the 9th, and back. The server was then to stay up for 35 hours, the next occurrence was on the 10th, and a window booked for the 9th was gone. Setting the date to 1970 and back ran that night's job twice, as README.md allows.

Three limits that the owner has already accepted are as README.md and NOTES.md say. The server sleeps under the child of a `run` that forks and exits, and under a claim that was `unsaved` at a restart. A sleep command's helper outlives a later claim if the process that tracks it is killed.
