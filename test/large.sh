#!/bin/sh
# Compares a day of records from 95 baseline and 5 canary machines, which is about 500 MB to read.
set -eu

# Packs a day from one machine, whose api has the given median latency.
pack_day() {
  awk -v api="$1" 'BEGIN {
    split("pages api login search database cache", names)
    for (second = 0; second < 86400; second++)
      for (i = 1; i <= 6; i++)
        print names[i], (i == 2 ? api : 12), 80 + second % 7, second % 5 / 1000, 1200
  }' | "$PROGRAM" pack
}

mkdir old new
pack_day 2048 > old/1.snap
pack_day 2050 > new/1.snap  # This is the next 16-bit value.
for machine in $(seq 2 95); do cp old/1.snap "old/$machine.snap"; done
for machine in $(seq 2 5); do cp new/1.snap "new/$machine.snap"; done
ln -s 1.snap old/latest.snap  # This adds no records.

code=0
"$PROGRAM" compare old new > report || code=$?
[ "$code" -eq 1 ] || { echo "expected exit code 1, but got $code"; exit 1; }

grep -v '^ ' report > headings
diff - headings <<'END'
pages: indistinguishable (records: 8,208,000 baseline, 432,000 canary)
api: worse (records: 8,208,000 baseline, 432,000 canary)
login: indistinguishable (records: 8,208,000 baseline, 432,000 canary)
search: indistinguishable (records: 8,208,000 baseline, 432,000 canary)
database: indistinguishable (records: 8,208,000 baseline, 432,000 canary)
cache: indistinguishable (records: 8,208,000 baseline, 432,000 canary)
records skipped for an unknown metric id: 0 baseline, 0 canary
END

# The baseline's machines are alike, so their spread is only the rounding.
"$PROGRAM" suggest old > suggested
[ "$(wc -l < suggested)" -eq 24 ]
grep -qx 'api median 1.6' suggested

# The true change is up to 3.5 ms, so that leaves the median in doubt.
code=0
"$PROGRAM" compare --tolerances suggested old new > report || code=$?
[ "$code" -eq 3 ] || { echo "expected exit code 3, but got $code"; exit 1; }
[ "$(grep "can't judge" report)" = "  rounding: can't judge median latency (ms)" ]

# It can't be exactly 3.5, so that much clears it. Tolerances may come through a pipe.
sed 's/^api median .*/api median 3.5/' suggested |
  "$PROGRAM" compare --tolerances /dev/stdin old new > report

# One more canary is slow for its first minute. That fails the release, unless it's left out.
{ yes 'api 60000 80 0 1200' | head -n 60 | "$PROGRAM" pack; cat new/1.snap; } > new/6.snap
printf '* median 4\n* tail 1%%\n* errors 1%%\n' > limits
code=0
"$PROGRAM" compare --tolerances limits old new > report || code=$?
[ "$code" -eq 1 ] || { echo "expected exit code 1, but got $code"; exit 1; }

"$PROGRAM" compare --warm-up 60 --tolerances limits old new > report
grep -qx 'api: indistinguishable (records: 8,202,300 baseline, 518,100 canary)' report
[ "$(tail -n 1 report)" = 'records left out for warm-up: 34,200 baseline, 2,160 canary' ]
"$PROGRAM" suggest --warm-up 60 new | grep -qx 'api median 2.1'

# A warm-up may take all the records.
code=0
"$PROGRAM" compare --warm-up 100000 old new > report || code=$?
[ "$code" -eq 3 ] || { echo "expected exit code 3, but got $code"; exit 1; }
[ "$(tail -n 1 report)" = 'records left out for warm-up: 49,248,000 baseline, 3,110,460 canary' ]
