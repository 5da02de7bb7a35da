# Compact Canary Snapshots

`canary` packs per-second metric summaries into 10-byte records of 16-bit floats. It compares a canary's records with the baseline's, and calls each metric better, worse or indistinguishable. A difference only counts if rounding can't explain it.

    stet build -o out/canary

    mkdir -p tmp/old tmp/new
    printf 'api 2048 3000 0.001 1200\napi 2048 3000 0.001 1200\n' | out/canary pack > tmp/old/web1.snap
    printf 'api 2048 3100 0.001 1200\napi 2050 3100 0.001 1200\n' | out/canary pack > tmp/new/web2.snap
    out/canary compare tmp/old tmp/new

That prints:

    pages: indistinguishable (no records)
    api: worse (records: 2 baseline, 2 canary)
      mean of               baseline     canary               true change  verdict
      median latency (ms)       2048       2049             -0.75 to +2.5  indistinguishable
      tail latency (ms)         3000       3100               +98 to +102  worse
      error rate           0.0010004  0.0010004  -9.5367e-7 to +9.5367e-7  indistinguishable
      throughput (req/s)        1200       1200                  -1 to +1  indistinguishable
    login: indistinguishable (no records)
    search: indistinguishable (no records)
    database: indistinguishable (no records)
    cache: indistinguishable (no records)
    records skipped for an unknown metric id: 0 baseline, 0 canary

The median's stored mean rose by 1, but the true mean may have fallen, so that doesn't count. This is not a test of significance: noise that's larger than the rounding counts as a difference.

## Commands
`canary pack [FILE]` reads lines from the file or standard input, and writes their records to standard output as they arrive. A line has a metric's name, the median and tail latency in ms, the error rate from 0 to 1, and the requests per second. The metrics are pages, api, login, search, database and cache, with the ids 1 to 6.

`canary compare BASELINE CANARY` reads the `.snap` files directly in the two folders, and compares each measure's mean. A metric is worse if any of its measures is, and otherwise better if any is. A day of records from 100 machines (52 million) takes about 0.2 s on four cores, once the files are cached.

| Exit code | Meaning |
|-|-|
| 0 | Packed, or no metric is worse |
| 1 | A metric is worse |
| 2 | A wrong command line, bad input, or a failure to read or write |
| 3 | No metric is worse, but one has records in only one group, or none has any |

## The format
A file starts with the 10 bytes `CANARY v1\n`, which may come again between records, so files can be joined or appended to. A record is five little-endian 16-bit fields: the metric's id, and then its four measures, in the order above, as IEEE 754 half floats. There's no checksum.

## What's proved
- A record with an error rate up to 1 reads back as it was written. One with an unknown id is always recognized as unknown, and one with a known id is refused exactly when it has a NaN, a minus sign or an error rate above 1. No 10 bytes crash the decoder.
- Given each group's bounds on its true totals, a measure gets a verdict of better or worse exactly when both have records and their ranges of means don't overlap. If the two could have the same true mean, it's indistinguishable. Adding bounds together loses no total that could be true.
- A metric is worse exactly when one of its measures is.
- The outcome is "worse" exactly when some metric is, and is never a pass while the canary has no records for a metric that the baseline has.

## What's only tested
- Rounding to the nearest value with ties to even, and each value's bounds. Both are tested for every 16-bit value.
- Adding records up into those bounds, and counting the unknown ones. These are tested against a plain integer model.
- Reading lines and folders, refusing damaged files, the exit codes, and the report, with its one verdict for each metric. The built program is also compared with Python's half floats and exact fractions.

Counts and totals are checked for overflow at run time, which would take 2^63 records.
