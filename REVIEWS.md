# Reviews
Bugs 1 and 2 and gap 12 have since been fixed. So have gap 1 for a whole metric, and gaps 2 and 6 for an amount of 1 or more for errors. The other gaps stay as built.

## 2027-01-07, of 27b6b9f
One bug, in files that are replaced during a run. No wrong answer was found on files that stay as they are.

### What was tried
- 95,232 decimals at and beside every tie, in many spellings, and 2,500 drawn pairs of folders with links, warm-ups, tolerances and unknown ids. `pack`'s records, `compare`'s verdicts, exit codes and closing counts, and `suggest`'s output all matched a new model in exact fractions.
- Odd file names, links, a named pipe, one folder inside the other, odd values of each N, CR and a byte-order mark, a full disk, `suggest` piped into `compare`, and four `pack`s appending to one file.
- A 5 GB file, 100,000 files, a 200 MB line, and a million lines of ties. The last was the slowest, at 8 s.
- Files that were appended to, cut, removed or replaced during a run.

### Bug 1: a machine is silently dropped if files are replaced during a run, and a worse canary passes
**Input.** Two files are refreshed while `compare` runs, by writing a copy and renaming it into place, as a job that syncs a folder does. Every name has the same bytes throughout, and there are no links. This was on ext4, with four cores. The large b.snap only makes the run last long enough.

    mkdir old new
    echo 'api 20 80 0 100' | canary pack > old/a.snap
    for name in a $(seq -f c%g 40); do cp old/a.snap new/$name.snap; done
    yes 'api 20 80 0 100' | head -n 20000000 | canary pack > new/b.snap
    yes 'api 900 9000 1 100' | head -n 100000 | canary pack > new/z.snap
    canary compare old new; echo "exit $?"
    (sleep 0.03; for name in a z; do cp new/$name.snap new/tmp; mv new/tmp new/$name.snap; done) &
    canary compare old new; echo "exit $?"; wait

**The right answer.** Both runs give `api: worse (records: 1 baseline, 20,100,041 canary)` and exit with 1, since the old and new z.snap hold the same regression. An error would do too. NOTES.md says that such a regression is always called worse (rule 2), and that copies are separate files.

**What it did.** In 4 of 5 tries, the second run gave `api: indistinguishable (records: 1 baseline, 20,000,041 canary)` and exited with 0. All of z.snap was missing, with no warning.

Also seen:
- It doesn't need a large file. With 100 files of 3,600 records, and a loop that refreshed them in a shuffled order, 52 of 200 runs lost from one to four files. With 100 files of a day's records, at least 19 of 20 did. Refreshing them in the order of their names lost none.
- `suggest new`, during the same refresh, printed `api median 0.016` in place of `api median 890`, in 3 of 3 tries.
- A file can count twice too, against rule 8. With `ln -s a.snap new/latest.snap`, and only a.snap refreshed, the count was 20,100,042 in 3 of 3 tries.

### Gaps for the owner to decide
Each was tried, and follows from README.md or NOTES.md, so none is counted as a bug. The ones that pass a bad canary come first.

1. **A warm-up can swallow a metric or a machine.** With 50 `login` records in each group, at 20 ms and 900 ms, and a healthy `api`, the exit code is 1. With `--warm-up 60 --min-records 500` it's 0. Likewise, a canary machine that died after 50 failing records passes beside a healthy one. Should losing every record be missing evidence?
2. **A lost `%` turns a tolerance off.** A file that's cut to `api errors 25`, with no newline, passes an error rate that rose from 0 to 1. Should an amount above 1 for errors be refused, or a last line with no newline, as in `pack`?
3. **Quiet seconds weigh as much as busy ones.** Against a steady error rate of 0.01, a canary with 597 clean seconds of 1 request, and 3 seconds in which all 20,000 failed, is `better`. It failed 99% of its requests.
4. **Zeroed or missing records don't stop a pass.** With a canary's 600 failing records zeroed, as a power cut can leave them, the exit code is 0, and they show only as skipped. If the file is cut just before them, nothing shows. Only a high enough `--min-records` would catch either.
5. **Nor does an ignored file.** A failing machine in `b.snap.1` or `B.SNAP` shows only in the count of ignored files, and `suggest` doesn't give that count.
6. **One odd machine sets a suggestion.** One bad record, in a file of its own beside four healthy machines, gave `api median 890` and `api errors 1.1` with exit code 0. A canary that failed every request then passed. No error rate can exceed that tolerance.
7. **A mean hides one bad machine.** One canary in ten at 30 ms, against 20 ms, passes `api median 1.5`.
8. **The same folder twice passes.** `compare old old` exits with 0, with no warning.
9. **False alarms.** A file joined from two healthy runs is worse in spite of `--warm-up 60`. A machine at 23.2 ms fails the suggestion from five at 20 to 22 ms. Two equal groups at 70,000 requests a second exit with 3, for the overflow.
10. **One unknown id is an error.** SPEC.md has unknown ids skipped, but a record with the id 0x4143 ("CA") refuses the folder, as another version's header.

## 2027-01-07, a second review, of c07d0bb
One more bug, in files that are rotated during a run. Again, no wrong answer was found on undamaged files that stay as they are. The code hasn't changed since the first review, so its bug is still open.

### What was tried
- The numbers in the report's tables, on 1,500 drawn pairs of folders, with runs of records and warm-ups that end at and beside the edges of batches. All 68,032 numbers, and the counts and each measure's verdict, matched a new model in exact fractions.
- Signals, closed and non-blocking streams, a terminal, a reset socket, six open files at most, and pipes that were idle for two minutes. `pack` was also fed its own output, a growing file and odd spellings of numbers, and two of them shared one output.
- Folders named through links, `.` and `..`, and repeated, misplaced and misspelled options.
- Files that were rotated, emptied, overwritten in place or touched during a run, and a folder whose link was switched. Every pair of a cut record and a cut header.
- 520 MB files that were half headers, or full of text that resembles one. The slowest took 0.7 s.

### Bug 2: a machine is silently dropped if its file is rotated during a run, and a worse canary passes
**Input.** While `compare` runs, one file is renamed to another `.snap` name in its folder, and `pack` starts a new one under the old name. That's a natural way to "keep each run in a file of its own", as README.md asks. The harm is that of bug 1, but here no file is removed or overwritten, so try a fix on both. The other files only make the run last long enough, on four cores.

    mkdir old new
    echo 'api 20 80 0 100' | canary pack > old/a.snap
    for name in $(seq -f c%g 40); do cp old/a.snap new/$name.snap; done
    yes 'api 20 80 0 100' | head -n 20000000 | canary pack > new/b.snap
    yes 'api 900 9000 1 100' | head -n 100000 | canary pack > new/z.snap
    canary compare old new; echo "exit $?"
    (sleep 0.05; mv new/z.snap new/z.1.snap; canary pack < /dev/null > new/z.snap) &
    canary compare old new; echo "exit $?"; wait
    canary compare old new; echo "exit $?"

**The right answer.** All three runs give `api: worse (records: 1 baseline, 20,100,040 canary)` and exit with 1. At every moment, the failing records are in a `.snap` file directly in the folder, and NOTES.md says that such a regression is always called worse (rule 2). An error would do too.

**What it did.** In 5 of 5 tries, the second run gave `api: indistinguishable (records: 1 baseline, 20,000,040 canary)` and exited with 0, with no warning. The first and third were right.

Also seen:
- With 100 files of a day's records, and the one failing machine's file rotated at a random moment in the run, 34 of 100 runs passed. With files of 600 records, 10 of 100 did. Those runs took only 32 ms and 4 ms, so with cached files the rotation has to be very close in time.
- `suggest new`, during the same rotation, printed `api median 0.016` in place of `api median 890`, in 3 of 3 tries.

### More gaps for the owner to decide
Each was tried, and none is counted as a bug. The first five pass a bad canary.

11. **One bad line ends a machine's recording.** After 500 healthy seconds, an error rate of `nan` (0 errors in 0 requests) stops `pack`, so the 99 failing seconds after it are never stored. A metric name that it doesn't know does the same. `pack` exits with 2, but its file looks whole, and `compare --min-records 500` exits with 0. Should `pack` report a bad line and go on?
12. **A second `--tolerances` silently replaces the first.** With `api median 1` in one file and `* median 50%` in the next, a rise from 20 to 28 ms passes. With both lines in one file, it's worse. The first file needn't even exist. The last `--min-records` and `--warm-up` win too. Should a repeated option be a wrong command line?
13. **Nothing checks that both commands got the same `--warm-up`.** Five machines that took 10 to 50 seconds to warm up gave `api median 59` without it, and `api median 0.016` with it. Given the first, `compare --warm-up 60` passes a canary at 60 ms against 20.
14. **One bad patch in the baseline hides a regression.** A steady 25 ms is `better` than a day at 20 ms that had ten minutes at 900. It's also `better` than 600 records of 20 ms in which one bit was flipped.
15. **A machine that never recorded anything doesn't show.** A file with only a header, beside a healthy machine's, leaves no trace in the report. Should the report count such files, or each group's machines?
16. **Two `pack`s can't share a pipe.** With a day's lines each and a slow reader, their writes were mixed in mid-record. Of 100 such files, 8 were refused, and 33 had thousands of good records skipped as unknown ids, with exit code 0. Sharing a file was fine. README.md doesn't warn of it.
17. **Copies count as machines.** Five copies of one file satisfy `suggest`, which exits with 0 and allows for nothing but rounding.
18. **Rule 6 says a little too much.** A record that's cut after 8 or 9 bytes is accepted if the file that's appended to it was itself cut after 2 bytes or 1. In the second case a throughput of 100 was read as 3.6, and the canary was worse. No reader could tell those bytes from a good record. Every other such pair of cuts was refused.
