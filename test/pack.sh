#!/bin/sh
# Checks the bytes that the built program packs, and that it writes them while its input is open.
set -eu

mkfifo feed
"$PROGRAM" pack > live.snap < feed &
exec 3> feed
echo 'api 12.5 80 0.001 70000' >&3

tries=0
until [ "$(wc -c < live.snap)" -eq 20 ]; do
  tries=$((tries + 1))
  [ "$tries" -le 300 ] || { echo "the record wasn't written while the input was open"; exit 1; }
  sleep 0.1
done

exec 3>&-
wait $!
printf 'CANARY v1\n\002\000\100\112\000\125\031\024\000\174' | cmp - live.snap

# A line may arrive in pieces, and is stored only once it's whole.
code=0
{ printf 'api 12.5 80 0.001 70'; sleep 0.2; printf '000\napi 20 80 0.001 12'; } |
  "$PROGRAM" pack > cut.snap 2> errors || code=$?
[ "$code" -eq 2 ] || { echo "expected exit code 2, but got $code"; exit 1; }
grep -q 'line 2: no newline' errors
cmp live.snap cut.snap
