# Notes

## Open questions about the spec
None.

## Rules that must always hold
With `--warm-up`, the rules about verdicts, passes and suggestions go by the records that remain.

1. Every metric gets exactly one verdict: better, worse or indistinguishable. I'm never told that the canary is better or worse if rounding could explain the difference.
2. A regression that's beyond its allowance for all the true values is always called worse, whatever else improved. One that rounding can't explain never passes, unless it's less than its allowance for all the true values. No tolerances pass a canary whose error rate rose from 0 to 1.
3. `compare` never exits with 0 when an overflow could be hiding a regression beyond its allowance. Nor does it when any file has a record of a metric, even a left-out one, and either group has fewer of them left than I asked for.
4. Raising a tolerance to another that's accepted never fails a canary that passed.
5. `compare` accepts every file of tolerances that `suggest` prints. If `suggest` exited with 0 and nothing overflowed, they call nothing worse or better, however I split those machines into two groups.
6. Each number that I pack is stored as the nearest 16-bit value, and a tie goes to the even one.
7. Wherever its input is cut, `pack` never stores part of a line.
8. A record with an unknown metric id is skipped and counted, and never changes a verdict.
9. A file that ends in the middle of a record, or holds a number that can't be a measurement, gives me an error and no verdict. `--warm-up` doesn't hide that. Nor does appending another file to it, unless that one was itself cut within its first two bytes.
10. A machine counts once. Giving a `.snap` file another such name in its folder never changes the report, unless that name is a link that leaves the folder. Replacing or renaming `.snap` files during a run never silently drops a machine or counts one twice, within the limits that README.md gives.
11. However slow a machine was in the records that `--warm-up` leaves out, the report and the suggestions are the same. The report's count of those records is exact.

## Other rules
### Packing
- `pack` rounds the decimal as it's written, once. It checks a number's range as a 64-bit float, so `-1e-999` counts as 0.
- `pack` skips blank lines, even a last one with no newline, and accepts CR LF and a byte-order mark. A line with an unknown metric's name is a bad line. If a line has no newline, its error says "no newline" whatever else is wrong with it.

### Files and folders
- Even an empty `.snap` file is an error, since it has no header. So is the text `CANARY v` anywhere but at the start of this version's header, even among the bytes of records with unknown ids. An error's offset counts the bytes of left-out records too.
- A file is read as far as it went when it was opened. If an agent was writing just then, that can be inside a record, which is an error.
- A subfolder counts as ignored, like a file, unless its name ends in `.snap`, which is an error. The count of ignored names is from when the folder was first listed.
- Hard links count as links too. A file's extra names aren't counted as ignored, and add nothing to its skipped or left-out records. Copies are separate files in `compare` too, and a file that's in both folders counts once in each.
- A `.snap` link that leads out of its folder is an error, even if it comes back, as `old/latest.snap` does if it points to `../old/b.snap`. A link to `b.snap`, or to its real absolute path, is fine.
- A `.snap` link is given to another file if what it leads to is replaced, whatever that's called. A change to the baseline's files is refused even while the canary is being read. The error for a change names the folder or the file.

### The report
- Neighboring 16-bit values differ, since the tie between them rounds to only one of them. So with no tolerance, a steady difference of one step counts.
- The report's numbers are rounded to five digits, and the verdicts aren't. A true change that's shown as starting at 0 is a difference if it can't be exactly 0.
- A mean that includes a stored infinity has no upper bound, and is shown with `>=`. It can be found higher than the other group's, but never lower.
- If a group has no records of a metric, that metric is indistinguishable, with no table and no line under it. The report says which group has none.
- The lines under a table change no verdict. `too few records` comes first, with commas in N, and then at most one line for each measure, in the table's order.
- With `--warm-up`, even 0, the count of left-out records is the last line, after any count of ignored files.

### Options and tolerances
- Skipped records don't count toward `--min-records`. An N from 2^63 up, which no count could reach, is a wrong command line there, but `--warm-up` takes one of any size.
- A tolerance with both parts is written `10% + 1.5`, in that order and with space around the `+`. Every zero counts toward a number's 20 digits, and a percentage may be above 100. An amount for errors has to be below 1 even in a `*` line that every metric replaces.
- In a file of tolerances, a comment takes a whole line, and blank lines, CR LF and a byte-order mark are fine. The file is read before the folders, and the error names its first bad line, counting blank lines and comments. With a file, even an empty one, the tables have a column for the tolerance.

### Suggestions
- A file that was joined from several is still one machine.
- With too few machines, the comment says so, however much they differ.
- `suggest`'s output is only the file of tolerances, with no count of left-out records. If it skipped any records for an unknown id, it gives their count on standard error.
