# Reviews

## 2027-01-09, at a3aaace
I ran a release build in a terminal, and found four bugs. Each needs a log line that comes late or comes twice. I found none in the redo list itself.

What I tried that worked:
- `r` on every page, with odd names, negative frames and half a million bad renders (1.5 s).
- The redo file as a link, a link to the log, a folder and a pipe, and its folder replaced during the run. The log behind a link or a folder that's replaced.
- 210 random logs, in time order, against my own reading of the redo rule, after random keys. The lists all matched, in order.
- 180 logs with extreme times, sizes, versions and priorities, with random keys and screens down to 1 by 1, live, shared and replayed. None panicked.
- `s` on 1,000 shots and 500 machines, which took 2 s with `--share`.

### Bugs, worst first
Unless it says otherwise, it's 14:00, the review is at 19:00, the log is live, and a render is 40 MB in 10 minutes. Shot a, version 1, has frames 1 to 3 of the layer fx. Lines are given in the log's order.

**1. A repeated or late ending wipes out the machine's newer try, so a hung shot is promised.**
- Input: m1 and m2 have just finished frames 1 and 3. For frame 2, m3 has `start` at 11:50, `failed` at 11:55 and `start` at 12:00. The shot is STUCK, and `r` writes `a v1 fx 2`. Now append the same 11:55 `failed` line again.
- Right: nothing changes. NOTES.md says that a `failed` line that's repeated exactly counts once, and a failure at 11:55 can't end a try that began at 12:00. See rules 4 and 16.
- Seen: the shot is "on time", the hung alert is gone, and `r` writes an empty list.
- It's the same with no repeat, if the one `failed` line arrives after the second `start`. `--replay` of that very log says STUCK.
- A repeated `done` does the opposite harm. m3 writes an empty frame 2 at 13:50, and starts it again at 13:59, so the list is rightly empty. Repeat the `done` line, and `r` lists frame 2, though its try is under way.

**2. A log that's cut short makes a spoiled, unfinished shot "ready".**
- Input: all three frames are finished at 13:30. At 13:57 m4 renders frame 2 again, with 0 bytes, and at 13:58 a second `shot` line extends the shot to frames 1 to 9. The row says 3/9 CHECK. Now truncate the file to its first four lines, as a copy over it that stops partway would.
- Right: still 3/9 CHECK. NOTES.md says that when a log is rewritten "what was known before is kept", and no line here is new. (It also says that a later `done` replaces an earlier one, but these are the earlier ones, read twice.)
- Seen: 3/3 ready, "1 of 1 shot watchable", an empty redo list, and no warning.

**3. A late `start` isn't ignored once another machine has redone that render, and it hides a real hang.**
- Input: m1 has just finished frame 1. Then come m3's `done` of frame 2 at 11:50, m2's `done` of frame 2 at 11:55, m3's `start` of frame 3 at 12:00, and last m3's `start` of frame 2, dated 11:40.
- Right: STUCK on frame 3, and `r` writes `a v1 fx 3`, as it does without m2's line. NOTES.md says that a `start` is ignored if it's dated before that machine's finished render of it.
- Seen: "on time", an empty list, and a false alert, "hung a 2 fx on m3 … (not needed now)".

**4. Replacing the log with an identical copy drops a trial's changes.**
- Input: README.md's night of calm, storm and chase, where chase was announced at priority -1, and raised to 0 by a second `shot` line hours ago. Press `t`, select chase and press `f`, which lists "Set chase to priority 1 (now 0)". Then run `cp night.log x; mv x night.log`, as a sync of the log would.
- Right: the change stays. README.md says that it leaves the list when the log gives its shot a new priority or version, and the log has said nothing new.
- Seen: "No changes to the queue", and chase is LATE again. A change that leaves the list is also the operator's sign that the farm has made it.

### For the owner to decide
These follow the written rules, or are gaps that were already known, but they could hurt.

1. **With two or three broken machines, the redo list can lack half of the spoiled renders.** On 12 simulated nights of 24 machines, some wrote 2 kB in 4 s for 20 minutes. With one broken machine, all 513 were listed. With two or three, 1,085 of 2,773 weren't, and two shots with spoiled layers were "ready". Every miss was in a run at the start or end of a layer, or a whole layer, which README.md gives as limits. But a broken machine is so quick that these are the usual case. Should a machine that's caught in one place be doubted for its other tiny renders?
2. **Spoiling a listed render again can take it off the list.** Frames 1 to 10 of 24 are tiny, from one machine, and all are listed. If two broken machines take the retries in turn, and all are tiny again, only 1 and 10 are listed. The other eight show as good until those two are mended.
3. **A hung render leaves the list once it's killed.** If the kill logs a first or second `failed` line, or the machine starts other work, the render counts as waiting and its shot is "on time". That's only true if the farm retries it by itself. An operator who kills first and presses `r` second won't get it.
4. **A real lull is listed for ever.** Three light frames between two effects are on the list again after each identical retry, and their shot stays at CHECK. There's no way to accept them.
5. **A failing machine's try keeps a render off the list,** even one that has failed three times. Its shot does stay STUCK.
6. **A version that's all tiny is "ready", with an empty list,** if the version before was overwritten by tiny retries. NOTES.md says that this is for a later ticket.
7. **Nothing looks hung while every finished render is suspect.** With one empty render and nothing else finished, a try that had run for three hours raised no alert, and wasn't listed.
8. **`r` overwrites a rotated log** if `--redo` names it, as in `--redo night.log.1`, even while that file is still being followed.
9. **`s` can freeze the screen on a very long queue.** It took 50 s with `--share`, 3,000 shots and 2,000 machines.

## 2027-01-09, at ede31ed
A second review, of what the first left alone: machine ratings, forecast times, what `s` says, the log's syntax, clocks and the smaller pages. I ran a release build in a terminal, and found three bugs. The code hasn't changed since the review above, so its four still stand.

What I tried that worked:
- 40 simulated nights of 24 machines with known speeds. Frames were handed out in order, by layer, every tenth first, shuffled or in fives, with and without `start` lines. Every rating was within 12%, and nothing looked hung. Times without `~` were within 32 minutes, except in fives (point 4).
- Offsets and nanoseconds in times, CRLF, a byte order mark, and extra fields that are nested, repeated or huge. A log that's written three bytes at a time, and one that's deleted and comes back.
- Names with escape codes, line breaks and wide or combining characters. Tab and `c` in a trial of 40 shots, and scrolling 12 layers.
- Reviews across both changes of the clocks and a skipped day, apart from bug 3.
- Keys while the log keeps growing. At 900,000 renders, 30 presses of ↓ were answered in 7 s.

### Bugs, worst first
Unless it says otherwise, the review is five hours off, the log is live, shots are at version 1 with the one layer fx, and a render is 40 MB in 10 minutes.

**1. Two machines that each had one slow stretch are both rated slow, which hides a hang.**
- Input: four shots were finished 70 minutes ago. Each machine took three frames in a row, in this order from frame 1. Those marked * took 30 minutes a frame.

      a: m1 m2
      b: m1* m3 m4
      c: m4 m3 m2*
      d: m1 m2 m3

  Shot e has frames 1 and 2. m2 started frame 2 an hour ago, and m3 has just finished frame 1.
- Right: every machine is 1.0×, e is STUCK, and `r` writes `e v1 fx 2`. That's what happens if either stretch is given the usual time. m1 is slow only in b and m2 only in c, and in d all three keep pace. See rule 3, and SPEC.md on slow stretches. NOTES.md lets a machine be slow for keeping pace with a slow one, but here neither is slow in two shots to begin with.
- Seen: m1 and m2 are both 3.0×, "judged on 3 shots". e is "on time", with no alert and an empty redo list.
- It's rare. It came up in 6 of 30,000 random small farms whose machines were all alike, and had one slow stretch each at most.

**2. A log that's corrected in place isn't read again, if its length stays the same.**
- Input: shot a has frames 1 to 3, and three `done` lines follow its `shot` line. While the program runs, write the same file again with `"last": 9` for `"last": 3`, as an editor that saves in place would.
- Right: 3/9, on time. NOTES.md says that a rewritten log is read from its top. That's what happens if the same text is renamed over the log, and an edit to `"last": 19` is seen too.
- Seen: still 3/3 ready, with no warning, even after more lines are appended.

**3. On the night that the clocks go back, the review can be a day late.** This is minor, since the review has to be in the repeated hour.
- Input: `TZ=Europe/London`, `--replay --review 01:30`, and a log whose first line is at `2026-10-25T00:45:00Z`, which is the first 01:45 of that night.
- Right: 45 minutes to go. NOTES.md says that the review is the first time that the local clock shows 01:30 after that line.
- Seen: "the Mon 01:30 review", and "24h 45m to go".

### For the owner to decide
These follow the written rules, or the rules can be read either way, but they could hurt.

1. **The renders on the redo list get no time in the forecast, if they're suspect.** On two machines, with the review 90 minutes off, a has 12 empty renders, and b, behind it, has 12 waiting. b is "on time" at 60 minutes, even after `r`. With a's 12 counted as waiting, b is LATE at 120. The log has no line for a render that's been sent again, so b's time only slips as each retry starts. And a's time stays in the past, so nothing says whether redoing it can make the review. Hung renders are booked as if restarted. Should suspect ones be?
2. **`s` can say "No safe change saves a late shot" when one key does.** On two machines, with the review two hours off, calm has 12 renders waiting, and hero, behind it, has one of 90 minutes. `s` gives that message. `f` on hero gives "2 of 2 shots watchable", with hero on time and calm tight. The ticket's "fits" only tries sending other late shots back, but the operator will take the message at its word.
3. **When an effect begins, healthy renders look hung and go on the redo list.** Frames 1 to 20 are truly light, at 2 kB in 4 s, and all four machines are six minutes into frames 21 to 24. The screen says "0 of 4 machines working", the next shot has no ETA, and `r` lists 21-24. An operator who kills and resends them starts the same wait again. Should it count that every machine in the stretch is overdue together?
4. **A farm that hands out frames in batches is promised too much.** With five frames to a batch, all 18 times without `~` were early, by up to two hours. NOTES.md says that the farm is assumed to go frame by frame, but README.md doesn't warn of it.
5. **A version whose `shot` line was lost raises no alert until one of its renders finishes.** With version 1 finished, and every frame of version 2 failed three times, the row says "v1 ready" and the alerts say "Nothing needs attention". NOTES.md says that an unannounced version's renders raise an alert. A finished render of a layer that wasn't announced raises none either.
6. **A `done` line that's dated a second after its machine's next `start` hides that job.** A farm could log so if it stamps `done` once the file is copied. A try that had run for two hours was then shown as waiting, its shot was "on time", and `r` left it out.
7. **A bad last line with no line break isn't reported in a live log,** even if it's a whole JSON object, though a good one is taken at once. A `shot` line for version 2 with its frames the wrong way round left "v1 ready", with no warning. See rule 7.
8. **A replay's review goes by the log's first line, however old that is.** If that's from 08:30 on the day before, the night is judged against that day's 09:00, and it takes 96 presses of `+` to put right.
9. **Long layer and machine names look alike.** A shot's page shows `char_hero_beauty` and `char_hero_shadow` both as `char_hero…`. The machines page cuts names at 24 columns, which loses the slot in `render-london-rack04-node17-slot2`.
10. **A narrow screen loses the strip and the verdict before the name.** With a 23-letter name and 1,000 frames, the strip is gone at 52 columns, and CHECK is gone at 40. The alert still shows.
