# Notes

## Open questions
- SPEC.md gives no format for the completion log. This program defines one, in JSON Lines, so a real farm needs a small hook or converter.
- SPEC.md doesn't say what makes a version current. Here it's the highest that a `shot` line has announced, so going back to older work takes a new number.
- "Comparison elsewhere" is taken to mean in another shot. So on a night with only one shot, every machine counts as typical.

## Rules that must always hold
1. A frame is complete only when all its layers are rendered at the shot's current version.
2. A retried frame counts once toward progress.
3. A machine is never blamed for a stretch of slow frames unless it's slow in another shot too.
4. A shot is never promised for the review if it's expected to finish later, or has a frame that looks hung or suspect.
5. A frame between two finished neighbors is estimated between their costs, and a suspect frame is never used as a neighbor.
6. A narrow screen never hides a bad frame behind the good ones that share its cell.
7. The log is never changed, and a line that can't be read is reported, not dropped in silence.
