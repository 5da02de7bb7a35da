# Notes

## Open questions about the spec
None.

## Rules that must always hold
With `--warm-up`, the rules about verdicts, passes and suggestions go by the records that remain. But a metric is *reported* if any file has a record of it, even one that's left out.

1. I'm never told that the canary is better or worse if rounding could explain the difference.
2. A regression that's beyond its allowance for all the true values is always called worse, whatever else improved.
3. Each number that I pack is stored as the nearest 16-bit value, and a tie goes to the even one.
4. A record with an unknown metric id is skipped and counted, and never changes a verdict.
5. Every metric gets exactly one verdict: better, worse or indistinguishable.
6. A file that ends in the middle of a record, or holds a number that can't be a measurement, gives me an error and no verdict. Appending another file to it doesn't hide that, and nor does `--warm-up`.
7. `compare` never exits with 0 when an overflow could be hiding a regression beyond its allowance, or a metric that either group reports has fewer records left in either group than I asked for, whatever the warm-up.
8. Giving a `.snap` file another such name in its folder never changes the report, unless that name is a link that leaves the folder.
9. Wherever its input is cut, `pack` never stores part of a line.
10. Tolerances never pass a regression that rounding can't explain, unless it's less than its allowance for all the true values.
11. Raising a tolerance to another that's accepted never fails a canary that passed.
12. If `suggest` exits with 0 and nothing overflowed, its tolerances call nothing worse or better, however I split those machines into two groups.
13. However slow a machine was in the records that `--warm-up` leaves out, the report and the suggestions are the same.
14. The report's count of left-out records is exactly the number that were left out.
15. Replacing or renaming `.snap` files during a run never silently drops a machine or counts one twice, within the limits that README.md gives.
16. `compare` accepts every file of tolerances that `suggest` prints.
17. No tolerances pass a canary whose error rate rose from 0 to 1.

## Other rules
- A metric is a part of the service that's watched, from a built-in list, and its four numbers are its *measures*. A metric is worse if any measure is worse, even if another is better.
- Each group's mean per record is compared. A measure's *loss* is how far its true mean rose, or for throughput fell, and its *gain* is the opposite. Its *allowance* is its tolerance's amount plus that percentage of the baseline's true mean, and is 0 without a tolerance. Judging by all the true values that round to the records, it's worse if the loss is always more than the allowance, better if the gain always is, and *cleared* if the loss is always less.
- Neighboring 16-bit values differ, since the tie between them rounds to only one of them. So with no tolerance, a steady difference of one step counts, and so does ordinary noise that's larger than the rounding.
- If a group has no records for a metric, that metric is indistinguishable, with no table and no line under it. The report says which group has none, and if the other has some, the exit code is 3 unless a metric is worse.
- `compare --min-records N` takes a whole number from 1 up, which is 1 if it's left out. One from 2^63 up, which no count could reach, is a wrong command line. If a metric has records in both groups, but fewer than N in either, the first line under its table is `too few records: each group needs N`, with commas in N. Skipped records don't count toward N. The line changes no verdict, and makes the exit code 3 unless a metric is worse.
- `--warm-up N` takes a whole number from 0 up, however large. In each file, `compare` and `suggest` leave out the first N records of each metric, or all of them if it has no more, and judge the rest as though those had never been written. They're still checked for damage, and an error's offset counts their bytes. A header further on doesn't start the count again, and records with an unknown id are no part of it.
- A reported metric with no records left in either group has `no records after warm-up`, even if only one group reported it, and makes the exit code 3 unless a metric is worse. `suggest` gives a reported metric with no records left its four `too few machines` comments, and exits with 3. Losing a metric in only some of a group's files stops no pass.
- With `--warm-up`, even 0, the report's last line is `records left out for warm-up: 3,600 baseline, 1,080 canary`. It comes after any count of ignored files. `suggest` prints no such line.
- Records have no checksum, so damage that leaves possible numbers goes unnoticed. A record that's been zeroed counts as one with an unknown id. Skipped records don't in themselves change the exit code.
- A value from 65,520 up is stored as infinity, which stands for "at least 65,520". Its group's mean then has no upper bound and is shown with `>=`. That mean can be found higher than the other group's, but never lower.
- A measure that's neither cleared nor worse can't be judged if either group has a stored infinity for it, or failing that, if it would be worse with no tolerance. Each such measure gets one line under its metric's table, in the table's order: `overflow: can't judge tail latency (ms)` in the first case, and `rounding: can't judge tail latency (ms)` in the second. The line changes no verdict, and makes the exit code 3 unless a metric is worse.
- A line of tolerances is a metric or `*`, a measure, and `10%`, `1.5` or `10% + 1.5`, in that order and with space around the `+`. A number has up to 20 digits, counting every zero, and any point is between two of them. A percentage may be above 100. An amount for errors has to be below 1, even in a `*` line that every metric replaces. A comment takes a whole line. As in `pack`, CR LF and a byte-order mark are fine. The file is read before the folders, and the error names its first bad line, counting blank lines and comments.
- `suggest` counts a file as one machine, even if it was joined from several. A machine counts toward a measure if it has records of the metric and no stored infinity for that measure. With too few machines, the comment says so, however much they differ. Its output is only the file of tolerances, so if it skipped any records for an unknown id, it gives their count on standard error.
- A stored 0 stands for values from 0 up, since no measurement is negative. Likewise, a stored error rate of 1 stands for values up to 1.
- Every record has the same weight in a mean, whatever its throughput. Records have no time, so the folders should cover the same period. A second with no requests needs numbers too, or no record.
- The report's numbers are rounded to five digits, and the verdicts aren't. A true change that's shown as starting at 0 is a difference if it can't be exactly 0.
- `pack` rounds the decimal as it's written, once. It skips blank lines. It stops at a bad line, such as one with an unknown metric's name, and keeps the records before it. A last line with no newline is a bad line unless it's blank, and its error says "no newline" whatever else is wrong with it. It checks a number's range as a 64-bit float, so `-1e-999` counts as 0.
- `compare` reads a file as far as it went when it was opened. If an agent was writing just then, that can be inside a record, which is an error.
- If a `.snap` name is added, removed or given to another file during a run, `compare` and `suggest` answer for the files that the folder had at one moment, or else exit with 2, no output and an error that names the folder or the file. A change to the baseline is refused even while the canary is being read. A `.snap` link is given to another file if what it leads to is replaced, whatever that's called. Appending to a file is never refused as a change, and nor is a change to any other name. The count of ignored files is from when the folder was first listed.
- `compare` doesn't look in subfolders. It counts the files and folders that don't end in `.snap` as ignored, and a folder that does is an error.
- A `.snap` file that doesn't start with the header, even an empty one, is an error. So is the header of another version anywhere in it, and the id 0x4143 ("CA") is reserved for headers. So is the text `CANARY v`, even among the bytes of records with unknown ids.
- Within one folder, a file counts once, with its skipped and left-out records, however many `.snap` names lead to it by symbolic or hard links. The extra names aren't counted as ignored. Copies are separate files, and a file that's in both folders counts once in each.
- A `.snap` link that leads out of its folder is an error, even if it comes back, as `old/latest.snap` does if it points to `../old/b.snap`. A link to `b.snap`, or to its real absolute path, is fine.
