# Compact Canary Snapshots

`canary` tells you whether a new release of a web service is better or worse than the one that it replaces. You run the release on a few *canary* machines, beside the *baseline* ones. Each machine packs a summary of every second into a 10-byte record of 16-bit floats, and `canary` compares the two groups' records. A difference only counts if rounding can't explain it, and it's beyond any tolerance that you give.

A *metric* is a part of the service: pages, api, login, search, database or cache. Each has four *measures*, which are the median latency and the tail latency in ms, the error rate from 0 to 1, and the throughput in requests per second.

Before you let it pass a release, read the [limits](#limits). The last two sections say [what's proved](#whats-proved) and [what's only tested](#whats-only-tested).

## Comparing a canary with its baseline
Build the program, pack each machine's lines into a `.snap` file in its group's folder, and compare the two folders. A line has a metric and its four measures. All the examples run from the top of this project.

    stet build -o out/canary

    mkdir -p tmp/old tmp/new
    printf 'api 2048 3000 0.001 1200\napi 2048 3000 0.001 1200\n' | out/canary pack > tmp/old/web1.snap
    printf 'api 2048 3100 0.001 1200\napi 2050 3100 0.001 1200\n' | out/canary pack > tmp/new/web2.snap
    out/canary compare tmp/old tmp/new

That prints:

    pages: indistinguishable (no records)
    api: worse (records: 2 baseline, 2 canary)
      mean of               baseline     canary               true change  verdict
      median latency (ms)       2048       2049             -0.75 to +2.5  indistinguishable
      tail latency (ms)         3000       3100               +98 to +102  worse
      error rate           0.0010004  0.0010004  -9.5367e-7 to +9.5367e-7  indistinguishable
      throughput (req/s)        1200       1200                  -1 to +1  indistinguishable
    login: indistinguishable (no records)
    search: indistinguishable (no records)
    database: indistinguishable (no records)
    cache: indistinguishable (no records)
    records skipped for an unknown metric id: 0 baseline, 0 canary

The api is worse because its tail latency is. The median's stored mean rose by 1, but the true mean may have fallen, so that doesn't count. Every metric is called better, worse or indistinguishable, and the exit code sums them up. Here it's 1.

| Exit code | Meaning |
|-|-|
| 0 | The canary passes. From `pack`, every line was stored, and from `suggest`, every tolerance was suggested. |
| 1 | A metric is worse. |
| 2 | The command line or the input is wrong, or something couldn't be read or written. |
| 3 | No metric is worse, but evidence is missing: a metric has records in only one group, none after the warm-up or a line under its table, or no metric has any records. From `suggest`, a measure has too few machines or they differ too much, or there are no records. |

## Commands
    canary pack [FILE]
    canary compare [--min-records N] [--tolerances FILE] [--warm-up N] BASELINE CANARY
    canary suggest [--warm-up N] FOLDER

Giving an option twice is a wrong command line, even with the same value.

**`pack`** reads lines from the file or standard input, and writes their records to standard output as they arrive. Each number is rounded to the nearest 16-bit value, and a tie goes to the even one. A value from 65,520 up is stored as infinity. A line must end with a newline, so that a line that was cut short is never stored.

**`compare`** reads the `.snap` files directly in the two folders, and compares each measure's mean. A file counts once in its folder, however many links lead to it. A metric is worse if any of its measures is, and otherwise better if any is. A record with an unknown metric id is skipped and counted, and a damaged file is an error. Once the files are cached, a day of records from 100 machines (52 million) takes about 0.2 s on four cores, and 100,000 small files take about 0.8 s.

Records have no time, so `compare` can't know how many to expect, and by default one record in each group is enough. To catch a canary that died, give `--min-records N`, a whole number from 1 up. If a metric has records in both groups, but fewer than N in either, a line under its table says `too few records: each group needs N`, and the canary doesn't pass.

**`suggest`** reads a folder as `compare` does, takes each file for one machine, and prints a file of tolerances. The next section says how.

## Telling noise from a regression
`compare` is not a test of significance, so noise that's larger than the rounding counts as a difference, unless you give tolerances. Have `suggest` measure how much machines differ when they run one release, and give its answer to `compare`:

    mkdir -p tmp/fleet tmp/next
    for ms in 20 20.5 21 21.5 22; do echo "api $ms 80 0.001 1200" | out/canary pack > tmp/fleet/$ms.snap; done
    echo 'api 22.5 80 0.001 1200' | out/canary pack > tmp/next/web.snap
    out/canary suggest tmp/fleet > tmp/tolerances.txt
    out/canary compare --tolerances tmp/tolerances.txt tmp/fleet tmp/next

The file then has `api median 2.1` and three more lines. The canary's median is 1.5 ms slower, and it passes, with this table:

    api: indistinguishable (records: 5 baseline, 1 canary)
      mean of               baseline     canary               true change   tolerance  verdict
      median latency (ms)         21       22.5        +1.4844 to +1.5156         2.1  indistinguishable
      tail latency (ms)           80         80        -0.0625 to +0.0625       0.063  indistinguishable
      error rate           0.0010004  0.0010004  -9.5367e-7 to +9.5367e-7  0.00000096  indistinguishable
      throughput (req/s)        1200       1200                  -1 to +1         1.1  indistinguishable

For each measure of each metric that has records, even left-out ones, `suggest` takes the machines that have such records and stored no infinity for it. The amount is the least number of two significant digits that's above their *spread*, from the lowest bound on a machine's true mean to the highest. With fewer than five such machines, it prints a comment such as `# api median: too few machines`, which leaves that tolerance at 0. So does `# api errors: machines differ too much`, which it prints in place of an amount of 1 or more for errors. A file from an older `suggest` that has such an amount is refused.

You can also write the file yourself, to say how much change you accept:

    # A line has a metric or *, a measure, and a percentage, an amount or both.
    * tail 10%
    api median 1.5
    api errors 25% + 0.0001

The measures are median, tail, errors and throughput, and an amount is in the measure's unit. A number has up to 20 digits, with at most one point between them, and is taken exactly. An amount for errors must be below 1, so that a forgotten `%`, as in `api errors 25`, can't turn the check off. A metric's own line replaces the `*` line, and with neither the tolerance is 0. A bad line, or a second with the same first two words, is an error that gives the line's number.

A measure's *allowance* is the amount plus that percentage of the baseline's true mean. Its *loss* is how far the true mean rose, or for throughput fell, and its *gain* is the opposite. Judging by all the true values that round to the records, it's worse if the loss is always more than the allowance, better if the gain always is, and *cleared* if the loss is always less. One that's neither worse nor cleared may get a line under the table, and then the canary doesn't pass:
- `overflow: can't judge tail latency (ms)`, if either group stored an infinity for it, which could have been any size from 65,520 up.
- Failing that, `rounding: can't judge tail latency (ms)`, if it would be worse with no tolerance.

## Leaving out a warm-up
A release is slow just after it starts, while its caches fill. Give `--warm-up N` to `compare` and `suggest`, and they leave out the first N records of each metric in each file, or all of them if it has no more. Here the canary is slow for its first minute:

    mkdir -p tmp/running tmp/started
    for n in 1 2 3 4 5; do yes "api 2$n 80 0.001 1200" | head -n 300 | out/canary pack > tmp/running/$n.snap; done
    yes 'api 90 400 0.001 1200' | head -n 60 | out/canary pack > tmp/started/web.snap
    yes 'api 24 80 0.001 1200' | head -n 240 | out/canary pack >> tmp/started/web.snap
    out/canary suggest --warm-up 60 tmp/running > tmp/tolerances.txt
    out/canary compare --warm-up 60 --tolerances tmp/tolerances.txt tmp/running tmp/started

It would be worse without the option. With it, the canary passes, and the report ends with one more line:

    records left out for warm-up: 300 baseline, 60 canary

N is a whole number from 0 up. The counts, the means, `--min-records` and the suggestions all go by the records that remain, and an infinity that's left out raises no doubt. Records with an unknown id are skipped and counted as ever, and damage is an error even in a record that's left out. If either group had records of a metric and neither has any left, it has `no records after warm-up`, and the canary doesn't pass. In `suggest`, a metric with none left has `too few machines`.

## Folders that change during a run
Agents may go on appending to their files, and names that don't end in `.snap` may come and go. But if a `.snap` name is added, removed or given to another file, as when a file is rotated or synced, you get either the answer for the files that the folder had at one moment, or exit code 2 and no output. Then run it again:

    canary: new: a .snap file was added, removed or replaced while the folder was being read

Once all the files are read, each folder is looked at again, to see that it has the same names for the same files. If any name in it changed during that look, it's repeated, up to 12 times. So 100,000 small files can take 5 s if the ignored names never stop changing.

## Limits
### A mean can hide a regression
- **Every second weighs the same,** whatever its throughput. So a few busy seconds of failures can hide among many quiet ones.
- **One bad patch in the baseline can hide a regression.** A steady 25 ms is better than a day at 20 ms that had ten minutes at 900.
- **One bad machine can hide among the others.** `compare` judges each group's mean, so one canary in ten that's 10 ms slower counts as 1 ms.

### Missing records may not stop a pass
- **A machine stops no pass if its file has only a header, its records were zeroed, or its name doesn't end in `.snap`.** The first leaves no trace in the report. Zeroed records count as skipped for an unknown id, and the other names as ignored, but neither count changes the exit code.
- **`--min-records` counts all of a group's machines together.** It can't show that one of them died, or that the groups cover the same period, as they should.
- **One bad line stops `pack`, and its file still looks whole.** An error rate of `nan` is such a line, so a second with no requests needs real numbers, or no line. `pack` exits with 2 and keeps the earlier records, but `compare` can't tell that the later ones are missing.

### Some damage goes unnoticed
- **Records have no checksum.** Damage that leaves possible numbers isn't noticed, and nor is a file that was cut between two records.
- **Two `pack`s can append to one file, but can't share a pipe.** A pipe can mix their output in the middle of a record, and that isn't always refused.
- **A cut can go unnoticed if what was appended was itself cut within its first two bytes.** Those bytes of the header can complete the cut record.

### Read a suggestion before you rely on it
- **Few machines give false alarms.** A suggestion covers only the machines that it saw. With five, another healthy machine can easily lie further out, and fail.
- **One odd machine widens a suggestion.** The two most extreme machines set it, so one that's sick lets real regressions through. Take its file out, or edit the line.
- **Copies of a file count as separate machines.** Five copies of one file satisfy `suggest`, which then allows for nothing but rounding.

### A warm-up can leave out too much or too little
- **N counts records, not seconds.** 60 is a minute only if the metric has a record every second, and a rare metric can lose all its records.
- **Losing a metric in only some files stops no pass.** A canary that failed and died within its first N records leaves none to judge, and the other machines can pass without it.
- **A file that was joined from several has only one warm-up.** The count runs from the start of the file, and a header further on doesn't start it again. Keep each run in a file of its own.
- **Give both commands the same N.** Otherwise the tolerances are measured on other records than those that they judge.

### Some changes to a folder go unnoticed
- **A file that's rewritten in place is still the same file.** If it's emptied or overwritten, as `cp` does to a file that exists, you get whatever it held as it was read. Write a copy, and rename it into place.
- **A file that keeps moving to and fro could be missed.** It would have to fool the reading and every look in the same way, which is very unlikely if it's renamed within its folder. But it need fool only one look if the folder's time of change doesn't show the moves, as when they're within one tick of the disk's clock, on a network disk that caches its answers, or in a subfolder that a link leads to. The same goes for a file that keeps moving between the two folders.
- **Files are told apart by inode number and time of creation.** If the disk keeps no such time, or both were made in one tick of its clock, a new file that gets both the name and the number of a removed one passes for it. And on an overlay, as in a container, the first append to a file from the image can look like a replacement, and be refused.

## The format
A file starts with the 10 bytes `CANARY v1\n`, which may come again between records, so files can be joined or appended to. A header in the middle of a record shows that the record was cut short, and is an error. A record is five little-endian 16-bit fields: the metric's id, and then its four measures as IEEE 754 half floats. The metrics have the ids 1 to 6, and both they and the measures are in the order at the top of this page.

## What's proved
`stet prove` checks the proofs, which hold for every input. They go by src/binary16.stet, which defines 16-bit floats and their rounding in whole numbers. Facts about single 16-bit values are checked for all of them at each build.

These are proved of one line or one file:
- **Rounding.** For a line that `pack` accepts, the record has the metric that it names, and a nearest 16-bit value to each number, once that's read as a 64-bit float. The rounding function sends a tie to the even value. But at a tie `pack` lets the decimal's digits decide, so its ties are only tested. So is storing a number that's too large for a 64-bit float as infinity.
- **Records.** Such a record reads back as it was written. An unknown id is always recognized as unknown, apart from 0x4143 ("CA"), which is reserved for headers. A record with a known id is refused exactly when it has a NaN, a minus sign or an error rate above 1. No 10 bytes crash the decoder.
- **Files.** If a file can be read, and doesn't change meanwhile, it's refused exactly when it's damaged: it doesn't start with the header, is cut in the middle of a record or a header, or has another version's header or a refused record. Then there's no report. Otherwise each of its records counts once in the file's totals, unless a warm-up leaves it out.
- **Warm-up.** Each metric loses just its first N records in a file, or all if it has no more, and the file's count of left-out records is exact. A metric that loses them all is still known to be in the file. No record with an unknown id is lost. The same records remain, whatever measurements the left-out ones hold.

The rest is proved of the records that reach a group's totals. **That each file in the folder gets there, and just once, is only tested.** Nothing is printed until the folders have been looked at again, but that this notices a change is only tested. Reading the tolerances and printing the answers are only tested too.
- **Bounds.** A group's bounds on a measure allow every total that its records' true values could have had, and no other. A true value is taken to be at least 0, and a true error rate at most 1.
- **Verdicts.** A metric is worse exactly when both groups have records of it, and some measure's loss is more than its allowance for all the true values that round to those records. It's better exactly when it isn't worse, and some measure's gain is more than its allowance for all of them. Whatever the tolerance, a measure is indistinguishable if the two true means could be equal.
- **Unknown ids.** Records with an unknown id are counted exactly, and change no verdict.
- **The outcome.** The canary is worse exactly when some metric is. Otherwise it passes exactly when all of these hold. So a loss that rounding could explain doesn't stop a pass, even if it might be beyond its allowance.
  - Some metric has records.
  - If either group has records of a metric, even left-out ones, both have as many left as `--min-records` asks for.
  - A measure is cleared if it would be worse with no tolerance, or if either group stored an infinity for it.
- **Raising tolerances.** A canary that passed still passes with other accepted tolerances, if no measure's percentage or amount is lower than before.
- **Total failure.** No accepted amount for errors is 1 or more. So whatever the percentage, a canary doesn't pass if its true error rate surely rose, and may have gone from 0 to 1.
- **Suggestions.** A suggested amount is large enough for the machines that went into it: with it as the tolerance, any two groups of them are indistinguishable on that measure, and it's cleared. That the right machines go into it, and that it's no larger than it need be, is only tested.

Apart from the decoder's, these proofs are about runs that finish. They don't rule out a crash.

## What's only tested
`stet test --scripts` runs the tests. Those of whole commands are in src/main.tests and src/tests/, and the scripts in test/ try the built program.
- **Packing.** The tests check that `pack` accepts the valid lines, refuses the others and writes their records. Drawn input is cut at every byte. The decimals at and beside every tie are tried, and the built program is compared with Python's half floats.
- **Reading a folder.** Adding one file's totals, left-out count and left-out metrics to another's is proved, but not that the loop over the files does so once for each, whatever its names. That's tried with drawn links.
- **Noticing that a folder changed.** Drawn changes are made between any two of a run's file operations, on a simulated disk. The built program is run while files are replaced, rotated and renamed, and on 100,000 files.
- **Tolerances.** Reading the file and choosing each measure's line are tested, and the proofs start from the percentage and the amount that were chosen. The built program is compared with Python's exact fractions, on amounts at the very edge of a change.
- **Suggestions.** The tests check which machines count, that an amount is the least one, its text, that `compare` accepts it, and the exit code. Drawn machines are checked against Python, and then split into two groups in every way and compared.
- **The report.** Its words, its counts, each metric's verdict, the numbers in its tables and the exit code are compared with a plain version in exact fractions, on drawn records, tolerances and warm-ups. The built program's verdicts are compared with Python's too.
- **`--warm-up` as a whole.** Both commands are run on drawn files, on the same files with other numbers in their warm-ups, and on files that were cut by a plain version.
- **The command line.** The tests cover the reading of each N, repeated options, the error messages and the offsets in them.

Counts and totals are checked for overflow at run time, which would take 2^63 records.
