# Notes

## Open questions
There are none.

## Rules that must always hold
Here and below, "See" names the limits in README.md that are exceptions to a rule.

1. A frame is complete only when all its layers are rendered at the shot's current version, and it counts once however often it's retried.
2. A machine is never blamed for a stretch of slow frames unless it's slow in another shot too. See "Two slow stretches".
3. A shot is never called watchable if it's expected to finish after the review, if any rule for suspects describes one of its renders, or if a missing one looks hung or has failed three times. No promise rests on giving new work to a failing machine, and the headline never counts a shot whose time is later than the review. All this holds however many frames, machines, retries and versions are involved, and with `--share` and in a trial too. The first group of limits says where a shot can still be promised wrongly.
4. A frame between two finished neighbors is estimated between their costs. A suspect render is never used to estimate another frame, and never makes its machine look fast.
5. A narrow screen never hides a bad frame behind the good ones that share its cell.
6. No file is written unless `r` is pressed. The log is never changed, and nor is the file that's being followed, whatever its name is by then. See "Old logs".
7. A line that can't be read is reported, not dropped in silence. See "A bad last line" and "A stale log".
8. Reading a good line again never changes any page or the redo list.
9. A trial shows exactly what the mosaic would if the log gave those priorities, and never changes what any other page shows.
10. A suggestion, when it's made, never turns a shot LATE.
11. The redo list has each render that needs sending again once, and no other. See "Spoiled ends", "Spoiled retries", "Killed tries", "A failing machine's try", "Light frames" and "The start of an effect".

## Other rules
The log:
- A shot's current version is the highest that a `shot` line has announced, so going back to older work takes a new number. Another line for the same version changes its frames, layers or priority, and keeps its place in the queue.
- Lines count in the log's order, or in a replay, in the order of their times. A later `done` replaces an earlier one, and a finished layer stays finished while it's rendered again.
- A repeat goes by the values that were read, so spacing, extra fields, a time's offset and a `priority` of 0 that's left out make no difference. A line that was ignored still makes a later one a repeat.
- A `start` that's dated at the same time as its machine's current try, or as its ending of that render, is a new try. One that's dated before that ending is ignored, whoever has rendered the frame since.
- A `done` or `failed` line ends its machine's try if it's dated after that began, or at the same time and for the same render. One that ends no try still counts as a finished render or a failure, and as the last that was heard from the machine. See "Endings that are stamped late" and "Late endings".
- Renders of a shot or version that hasn't been announced are kept, and raise an alert until it is. See "A lost `shot` line".
- A shot may have a million renders (frames times layers), frame numbers may reach a billion either way, and a render may take a year. A line beyond those is skipped and reported, so that a slip can't use up the memory.
- The screen gives the number of skipped lines, and the reason for the last. An unreadable line counts again each time that a rewritten log repeats it.
- A log that's rotated or rewritten is read from its top, and what was known before is kept. So restart the program for a new night. See "Edits in place".
- A rotated log's old file is followed until the new one has something in it. What's written to the old one after that isn't seen.
- When reading the open log fails, its name is opened again. The same file is read on from where it was, and a replacement is followed as after a rotation. If the old file's size shows that some of it was never read, that counts as a skipped line. See "A stale log".
- The log has to be a plain file that exists at the start. If it goes missing later, the screen says so and keeps trying.

The forecast:
- The review is the first time that the local clock shows `--review` after the program starts, or in a replay, after the log's first line. It doesn't move on to the next day. See "The clocks going back" and "A replay's review".
- A shot that's finished after the review began says ready in its row, but the headline counts it as "ready since" and not as watchable. That goes by the row's time with its seconds, so 09:00:00 is in time for a 09:00 review, and 09:00:01 isn't.
- The farm is assumed to give each render, frame by frame, to the first free machine. See "Batches" and "No time for suspects".
- With `--share`, a tie goes to the older shot. Real jobs and forecast ones both count as under way, unless they look hung or end at that very moment. A render that's on two machines counts twice, and a job on an old version counts for its shot.
- A machine isn't counted on while it's hung or failing, or if it has no job and has been silent for 15 minutes and for three times its last render.
- Only a layer that by now has a finished frame at that version, even a suspect one, counts toward a machine's three failures. A failing machine gets an alert, and the machines page says "failing".
- "Comparison elsewhere" means in another shot. So on a night with only one shot, every machine counts as typical.
- Machines are compared on neighboring frames that are at most four apart. Each shot casts one vote, and the rating is the median vote, within 20 times typical either way.
- A comparison is corrected for the other machine's rating. So a machine that only keeps pace with a slow one is slow too.
- Before a layer's first finished frame and past its last, the estimate is the median of the nearest three costs, or the dearer of two. Each is first multiplied by an earlier version's cost for the missing frame, and divided by its cost for the finished one. That's the newest earlier version where both renders exist, aren't suspect and took some time. With none, that cost is left unscaled.
- A layer with no finished frame takes the estimates of its newest version that has some, scaled in the same way. Failing that, it goes by that layer in other shots, and then by all layers.
- A time is rough if over a quarter of the work queued up to that shot's end has no neighbors. Such work counts as queued even while it's under way. With `--share`, it goes by all the work handed out up to the shot's last render. There a job under way counts for every shot if it has no neighbors, and otherwise for none. A shot is tight if a tenth more time would make it late, or half more if it's rough.
- A render that's on several machines is hung only if it looks hung on all of them. Otherwise it's due when the first of the others should finish.
- From its third failure, on any machines, a missing render counts as hung until it's finished, even during another try.
- A stuck shot's time assumes that its hung frame is restarted now, or that a try that's under way and doesn't look hung will work.

Alerts:
- A render looks hung after three times its estimate for that machine (ten times, with no neighbors), once it's also five minutes over. With nothing to estimate from, nothing looks hung. See "Nothing sound yet" and "The start of an effect".
- A shot with renders that keep failing gets one "failing" alert. It gives the first of them, by frame and then by layer, its failures, and how many more there are.
- A hung job is needed while its render is missing or suspect and no other machine is getting on with it. Otherwise its alert says "not needed now".
- Up to four alerts show below the mosaic. With more, three do, and the rest are counted.

Suspects:
- The nearest frames are the nearest render from each of three other machines, on each side. Their size and their time are each the lower median.
- A layer that one machine rendered alone is compared with itself, three renders on each side. If that machine has written tiny files, it's also compared with the same layer elsewhere: of the first full-sized render in each shot and version that several machines shared, the lower median by size. A tiny file still counts against its machine once the frame has been rendered again.
- A dip is among the finished renders of one layer and version, so it reaches over unfinished frames. A render in it has to be tiny and fast beside both of its ends, or under a hundredth of the size of both. One of each isn't enough.
- For the usual size and time, an alert gives those of the nearest frames if they make the render suspect. Otherwise it gives the smaller size and the smaller time of the two around the dip, and where dips nest, that's the widest one that makes it suspect. Failing both, it gives the earlier version's, and failing that, those of the largest replaced render that makes it suspect: one of its own version if there is one, and otherwise one that an earlier suspect replaced. Of two that are as large, it's the later in its own version, and the earlier in others.
- Times are corrected for machine speed. A render that's small enough to be suspect is first judged by ratings that leave out all such renders, so that spoiled frames can't excuse each other. If it's suspect by those, the final ratings don't clear it. If it's cleared it counts toward the ratings, unless it's tiny beside the nearest frames.

The screen:
- In the mosaic, a shot's name and version may take a third of the screen's width, rounded down, or 24 columns if that's more. What doesn't fit loses its start, marked by "…".

The trial:
- `t` works on any page. The trial's rows are in its queue's order, whatever `w` has done to the mosaic's. It has its own selection, which starts where the mosaic's was.
- `f` gives the selected shot one more than the highest trial priority of the others, and `b` one less than their lowest. Finished shots count among those. Neither does anything if the shot is already there alone, or if the number doesn't fit in 32 bits, as the log's must.
- The trial's headline doesn't count the shots that are tight or "ready since", and the clock moves down a line to make room for it.
- The changes are listed in the trial's order, and the list scrolls to the selected shot's.

The suggestion:
- It starts from the real queue. A shot's work is its estimated work waiting, which counts a hung render but not one that's under way, and a tie goes by the queue's order.
- A shot fits if, with the other unsaved LATE shots sent to the back, it's watchable and none but those is LATE. See "Missed suggestions".
- A change is needless unless undoing it loses a saved shot, or makes one LATE that isn't as queued.
- It raises shots only if they have the lowest priority that the log can hold, or to keep their order then.
- "No safe change saves a late shot" and "No shot is late" stay until the trial is changed or opened again, the review is moved, or different shots are LATE.

The redo list:
- Any of Unicode's spaces, such as a no-break one, gets a name written as a JSON string.
- A write that fails leaves the old list, and the file's folder is never made.
- `r` refuses the log by any name or link. A replay follows nothing, so there a rotated log is an ordinary file.
- The key that clears what `r` said also does its usual job. Ctrl-L only redraws the screen, and leaves it.
