# Reviews

## 2027-01-09, at a3aaace
I ran a release build in a terminal, and found four bugs. Each needs a log line that comes late or comes twice. I found none in the redo list itself.

What I tried that worked:
- `r` on every page, with odd names, negative frames and half a million bad renders (1.5 s).
- The redo file as a link, a link to the log, a folder and a pipe, and its folder replaced during the run. The log behind a link or a folder that's replaced.
- 210 random logs, in time order, against my own reading of the redo rule, after random keys. The lists all matched, in order.
- 180 logs with extreme times, sizes, versions and priorities, with random keys and screens down to 1 by 1, live, shared and replayed. None panicked.
- `s` on 1,000 shots and 500 machines, which took 2 s with `--share`.

### Bugs, worst first
Unless it says otherwise, it's 14:00, the review is at 19:00, the log is live, and a render is 40 MB in 10 minutes. Shot a, version 1, has frames 1 to 3 of the layer fx. Lines are given in the log's order.

**1. A repeated or late ending wipes out the machine's newer try, so a hung shot is promised.**
- Input: m1 and m2 have just finished frames 1 and 3. For frame 2, m3 has `start` at 11:50, `failed` at 11:55 and `start` at 12:00. The shot is STUCK, and `r` writes `a v1 fx 2`. Now append the same 11:55 `failed` line again.
- Right: nothing changes. NOTES.md says that a `failed` line that's repeated exactly counts once, and a failure at 11:55 can't end a try that began at 12:00. See rules 4 and 16.
- Seen: the shot is "on time", the hung alert is gone, and `r` writes an empty list.
- It's the same with no repeat, if the one `failed` line arrives after the second `start`. `--replay` of that very log says STUCK.
- A repeated `done` does the opposite harm. m3 writes an empty frame 2 at 13:50, and starts it again at 13:59, so the list is rightly empty. Repeat the `done` line, and `r` lists frame 2, though its try is under way.

**2. A log that's cut short makes a spoiled, unfinished shot "ready".**
- Input: all three frames are finished at 13:30. At 13:57 m4 renders frame 2 again, with 0 bytes, and at 13:58 a second `shot` line extends the shot to frames 1 to 9. The row says 3/9 CHECK. Now truncate the file to its first four lines, as a copy over it that stops partway would.
- Right: still 3/9 CHECK. NOTES.md says that when a log is rewritten "what was known before is kept", and no line here is new. (It also says that a later `done` replaces an earlier one, but these are the earlier ones, read twice.)
- Seen: 3/3 ready, "1 of 1 shot watchable", an empty redo list, and no warning.

**3. A late `start` isn't ignored once another machine has redone that render, and it hides a real hang.**
- Input: m1 has just finished frame 1. Then come m3's `done` of frame 2 at 11:50, m2's `done` of frame 2 at 11:55, m3's `start` of frame 3 at 12:00, and last m3's `start` of frame 2, dated 11:40.
- Right: STUCK on frame 3, and `r` writes `a v1 fx 3`, as it does without m2's line. NOTES.md says that a `start` is ignored if it's dated before that machine's finished render of it.
- Seen: "on time", an empty list, and a false alert, "hung a 2 fx on m3 … (not needed now)".

**4. Replacing the log with an identical copy drops a trial's changes.**
- Input: README.md's night of calm, storm and chase, where chase was announced at priority -1, and raised to 0 by a second `shot` line hours ago. Press `t`, select chase and press `f`, which lists "Set chase to priority 1 (now 0)". Then run `cp night.log x; mv x night.log`, as a sync of the log would.
- Right: the change stays. README.md says that it leaves the list when the log gives its shot a new priority or version, and the log has said nothing new.
- Seen: "No changes to the queue", and chase is LATE again. A change that leaves the list is also the operator's sign that the farm has made it.

### For the owner to decide
These follow the written rules, or are gaps that were already known, but they could hurt.

1. **With two or three broken machines, the redo list can lack half of the spoiled renders.** On 12 simulated nights of 24 machines, some wrote 2 kB in 4 s for 20 minutes. With one broken machine, all 513 were listed. With two or three, 1,085 of 2,773 weren't, and two shots with spoiled layers were "ready". Every miss was in a run at the start or end of a layer, or a whole layer, which README.md gives as limits. But a broken machine is so quick that these are the usual case. Should a machine that's caught in one place be doubted for its other tiny renders?
2. **Spoiling a listed render again can take it off the list.** Frames 1 to 10 of 24 are tiny, from one machine, and all are listed. If two broken machines take the retries in turn, and all are tiny again, only 1 and 10 are listed. The other eight show as good until those two are mended.
3. **A hung render leaves the list once it's killed.** If the kill logs a first or second `failed` line, or the machine starts other work, the render counts as waiting and its shot is "on time". That's only true if the farm retries it by itself. An operator who kills first and presses `r` second won't get it.
4. **A real lull is listed for ever.** Three light frames between two effects are on the list again after each identical retry, and their shot stays at CHECK. There's no way to accept them.
5. **A failing machine's try keeps a render off the list,** even one that has failed three times. Its shot does stay STUCK.
6. **A version that's all tiny is "ready", with an empty list,** if the version before was overwritten by tiny retries. NOTES.md says that this is for a later ticket.
7. **Nothing looks hung while every finished render is suspect.** With one empty render and nothing else finished, a try that had run for three hours raised no alert, and wasn't listed.
8. **`r` overwrites a rotated log** if `--redo` names it, as in `--redo night.log.1`, even while that file is still being followed.
9. **`s` can freeze the screen on a very long queue.** It took 50 s with `--share`, 3,000 shots and 2,000 machines.
