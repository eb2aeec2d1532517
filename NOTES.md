# Notes

## Open questions
There are none.

## Rules that must always hold
1. A frame is complete only when all its layers are rendered at the shot's current version.
2. A retried frame counts once toward progress.
3. A machine is never blamed for a stretch of slow frames unless it's slow in another shot too.
4. A shot is never promised for the review if it's expected to finish later, or has a frame that looks hung or suspect.
5. A frame between two finished neighbors is estimated between their costs, and a suspect frame is never used as a neighbor.
6. A narrow screen never hides a bad frame behind the good ones that share its cell.
7. The log is never changed, and a line that can't be read is reported, not dropped in silence.
8. A shot with a render that the rule for dips or the rule for earlier versions describes is never called watchable, however many frames and machines are involved.
9. A suspect render is never used to estimate another frame, and never makes its machine look fast.
10. A shot is never promised while a missing render of it has failed three times, and no promise rests on giving new work to a failing machine.
11. No run of tiny and fast, or nearly blank, retries of a full render ever leaves its shot watchable.
12. The headline never counts a shot as watchable at the review if its time is later.
13. A trial shows exactly what the mosaic would if the log gave those priorities, and never changes what any other page shows.
14. A suggestion, when it's made, never turns a shot LATE.
15. Every rule about what may be promised also holds with `--share`, and in a trial.
16. The redo list has each render that needs sending again once, and no other.
17. No file is written unless `r` is pressed.
18. No shot is watchable with a render under a hundredth of the size of what any of the rules for suspects holds it against.
19. A full render that tiny retries overwrote still counts against the next versions, until one of them is sound.
20. Reading a good line again never changes any page or the redo list.
21. The file that's being followed is never changed, whatever its name is by then.

## Other rules
The log:
- A shot's current version is the highest that a `shot` line has announced, so going back to older work takes a new number.
- Lines count in the log's order, or in a replay, in the order of their times. A later `done` replaces an earlier one, and a finished layer stays finished while it's rendered again.
- A repeat goes by the values that were read, so spacing, extra fields, a time's offset and a `priority` of 0 that's left out make no difference. A line that was ignored still makes a later one a repeat.
- A `start` line is ignored if it's dated before that machine's current try began, or before any `done` or `failed` line already read for the same render and machine, whoever has rendered it since. One with the same time is a new try, unless it's a repeat.
- A `done` or `failed` line ends its machine's try if it's dated after that began, or at the same time and for the same render. It never ends one that began after its time, but it still counts as a finished render or a failure, and as the last that was heard from the machine.
- A second `shot` line for the same version changes its frames, layers or priority, and keeps its place in the queue. One for a lower version is ignored.
- Renders of a shot or version that hasn't been announced are kept, and raise an alert until it is.
- A shot may have a million renders (frames times layers), frame numbers may reach a billion either way, and a render may take a year. A line beyond those is skipped and reported, so that a slip can't use up the memory.
- The screen gives the number of skipped lines, and the reason for the last. An unreadable line counts again each time that a rewritten log repeats it.
- A log that's rotated or rewritten is read from its top, and what was known before is kept. So restart the program for a new night.
- A rotated log's old file is followed until the new one has something in it. What's written to the old one after that isn't seen.
- When reading the open log fails, its name is opened again. The same file is read on from where it was, and a replacement is followed as after a rotation. If the old file's size shows that some of it was never read, that counts as a skipped line. A stale handle gives no size, so nothing is reported then.
- The log has to be a plain file that exists at the start. If it goes missing later, the screen says so and keeps trying.

The forecast:
- The review is the first time that the local clock shows `--review` after the program starts, or in a replay, after the log's first line. It doesn't move on to the next day.
- A shot that's finished after the review began says ready in its row, but the headline counts it as "ready since" and not as watchable. That goes by the row's time with its seconds, so 09:00:00 is in time for a 09:00 review, and 09:00:01 isn't.
- The farm is assumed to take shots by priority and then by age, and to give each render, frame by frame, to the first free machine.
- With `--share`, a free machine goes instead to the shot with the fewest renders under way at that moment, among those of the highest priority with work waiting. Ties go to the older shot. Real jobs and forecast ones both count, unless they look hung or end at that very moment. A render that's on two machines counts twice, and a job on an old version counts for its shot.
- The demo's own farm never shares, so `--demo --share` forecasts it wrongly.
- A machine isn't counted on while it's hung or failing, or if it has no job and has been silent for 15 minutes and for three times its last render.
- A machine is failing if it has failed three different renders since its last `done` line. Only layers that by now have a finished frame at that version count, even a suspect one.
- A failing machine gets an alert, and the machines page says "failing". A job that it already has is forecast like any other.
- "Comparison elsewhere" means in another shot. So on a night with only one shot, every machine counts as typical.
- Machines are compared on neighboring frames that are at most four apart. Each shot casts one vote, and the rating is the median vote, within 20 times typical either way.
- A comparison is corrected for the other machine's rating. So a machine that only keeps pace with a slow one is slow too.
- Before a layer's first finished frame and past its last, the estimate is the median of the nearest three costs, or the dearer of two. Each is first multiplied by an earlier version's cost for the missing frame, and divided by its cost for the finished one. That's the newest earlier version where both renders exist, aren't suspect and took some time. With none, that cost is left unscaled.
- A layer with no finished frame takes the estimates of its newest version that has some, scaled in the same way. Failing that, it goes by that layer in other shots, and then by all layers.
- A time is rough if over a quarter of the work queued up to that shot's end has no neighbors. Such work counts as queued even while it's under way. With `--share`, it goes by all the work handed out up to the shot's last render. There a job under way counts for every shot if it has no neighbors, and otherwise for none. A shot is tight if a tenth more time would make it late, or half more if it's rough.
- A render that's on several machines is hung only if it looks hung on all of them. Otherwise it's due when the first of the others should finish.
- From its third failure, on any machines, a missing render counts as hung until it's finished, even during another try.
- A stuck shot's time assumes that its hung frame is restarted now, or that a try that's under way and doesn't look hung will work.

Alerts:
- A render looks hung after three times its estimate for that machine (ten times, with no neighbors), once it's also five minutes over. Until something has finished, nothing looks hung.
- A shot with renders that keep failing gets one "failing" alert. It gives the first of them, by frame and then by layer, its failures, and how many more there are.
- A hung job is needed while its render is missing or suspect and no other machine is getting on with it. Otherwise its alert says "not needed now".
- A render is far below another if it's under a fifth of the size and a quarter of the time, or under a hundredth of the size however long it took.
- A render is suspect if its output is empty, or if it's far below the nearest frames from other machines. It counts as complete, but its shot isn't called watchable until it's rendered again.
- The nearest frames are the nearest render from each of three other machines, on each side. Their size and their time are each the lower median.
- A layer that one machine rendered alone is compared with itself, three renders on each side. If that machine has written tiny files, it's also compared with the same layer elsewhere: of the first full-sized render in each shot and version that several machines shared, the lower median by size. A tiny file still counts against its machine once the frame has been rendered again.
- Among the finished renders of a layer and version, in frame order, a run is a dip if each is under a fifth of the size of both the render before the run and the one after it. A render in a dip is suspect if it also took under a quarter of the time of both, or is under a hundredth of the size of both.
- A render is suspect if it's far below the same frame and layer in the newest earlier version that has it, passing over versions where it's suspect too. It's also suspect if it's far below any render that one of those suspects replaced. What a sound render replaced doesn't count.
- A render is suspect if it's far below any render that it replaced, of the same frame, layer and version, however many retries ago.
- For the usual size and time, an alert gives those of the nearest frames if they make the render suspect. Otherwise it gives the smaller size and the smaller time of the two around the dip, and where dips nest, that's the widest one that makes it suspect. Failing both, it gives the earlier version's, and failing that, those of the largest replaced render that makes it suspect: one of its own version if there is one, and otherwise one that an earlier suspect replaced.
- Times are corrected for machine speed. A render that's small enough to be suspect is first judged by ratings that leave out all such renders, so that spoiled frames can't excuse each other. If it's suspect by those, the final ratings don't clear it. If it's cleared it counts toward the ratings, unless it's tiny beside the nearest frames.

The screen:
- In the mosaic, a shot's name and version may take a third of the screen's width, rounded down, or 24 columns if that's more. What doesn't fit loses its start, marked by "…".

The trial:
- `t` works on any page. The trial's rows are in its queue's order, whatever `w` has done to the mosaic's. It has its own selection, which starts where the mosaic's was.
- `f` gives the selected shot one more than the highest trial priority of the others, and `b` one less than their lowest. Finished shots count among those. Neither does anything if the shot is already there alone, or if the number doesn't fit in 32 bits, as the log's must.
- A change is dropped when it equals the log's priority, or when a `shot` line changes that shot's priority or version. A line that's ignored drops nothing.
- The trial's headline doesn't count the shots that are tight or "ready since", and the clock moves down a line to make room for it.
- The changes are listed in the trial's order, and the list scrolls to the selected shot's.

The suggestion:
- It starts from the real queue, and takes the LATE shots by highest priority, then least estimated work waiting, then queue order. It saves each that fits. A hung render counts as waiting, and one that's under way doesn't.
- A shot fits if, with the other unsaved LATE shots sent to the back, it's watchable and none but those is LATE.
- No change is needless: undoing any one loses a saved shot, or makes one LATE that isn't as queued.
- It lowers the shots that it gives up on. It raises others only if they have the lowest priority that the log can hold, or to keep their order then.
- "No safe change saves a late shot" and "No shot is late" stay until the trial is changed or opened again, the review is moved, or different shots are LATE.

The redo list:
- A render needs sending again if it's suspect, or is missing and looks hung or has failed three times, unless some machine has a try of it that doesn't look hung. A failing machine's try counts too. Only a shot's current version, frames and layers are listed.
- It goes by the forecast on the screen, live or replayed. Shots are in the real queue's order, whatever `w` or a trial shows, and layers in their `shot` line's.
- A name is written as a JSON string if it has a space, a double quote or a control character. Any of Unicode's spaces counts, such as a no-break one.
- The file is replaced whole, even by an empty list, and a write that fails leaves the old list. Its folder is never made.
- `r` refuses to write to the log by any name or link. It goes on refusing a name that led to the log at the start, since rule 7 comes first. A replay follows nothing, so there a rotated log is an ordinary file.
- What `r` says stays until the next key, which also does its usual job. Ctrl-L, which only redraws the screen, leaves it.
