# Notes

## Open questions
- **Does a window die with the process that asked for it?** SPEC.md drops "claims" from dead processes, and elsewhere uses that word only for being busy. So a plain window outlives whoever booked it, which lets a script book one and exit. A window that a process waits in, to run a chore, goes when that process does.
- **Should a chore run if its window was missed,** as when the power was out? It runs late, and the log says so. That suits a backup, but not a job that must never run by day.

## Rules that must always hold
1. The server is never put to sleep while a running program has said that it's busy, even if it only said so during the final warning.
2. Every pending window has a planned waking in it, and the server is never put to sleep without an alarm that's early enough for all of them.
3. Chores share wakings: no plan with fewer wakings would serve every window.
4. The server isn't put to sleep for less than the break-even time, and `status` says when that's why it's awake.
5. Clients get the whole warning before each sleep, and any of them can call it off.
6. The server does sleep when nothing needs it. A program that has died doesn't keep it awake.
7. A claim or a window that was accepted isn't forgotten when the daemon restarts.
