#!/bin/sh
# Checks what the built program does with a folder's subfolders and links.
set -eu

# Compares the two folders, and expects this exit code and last line.
check() {
  code=0
  "$PROGRAM" compare old new > report 2> errors || code=$?
  if [ "$code" -ne "$1" ] || [ "$(cat report errors | tail -n 1)" != "$2" ]; then
    echo "expected exit code $1 and '$2', but got $code and:"
    cat report errors
    exit 1
  fi

  [ "$code" -ne 2 ] || [ ! -s report ] || { echo "an error came with a report"; exit 1; }
}

mkdir old new new/earlier
echo 'api 10 50 0 100' | "$PROGRAM" pack | tee old/a.snap > new/a.snap
echo 'api 99 99 1 1' | "$PROGRAM" pack | tee worse.snap > new/earlier/a.snap
check 0 'files and folders ignored for not ending in .snap: 0 baseline, 1 canary'

# A file counts once, however many names lead to it, and even if its own doesn't end in .snap.
mv report plain_report
ln new/a.snap new/hard.snap
ln -s a.snap new/0.snap
ln -s 0.snap new/chain.snap
ln -s "$(pwd -P)/old/a.snap" old/absolute.snap
check 0 'files and folders ignored for not ending in .snap: 0 baseline, 1 canary'
diff plain_report report

ln -s earlier/a.snap new/c.snap
ln -s earlier/a.snap new/d.snap
check 1 'files and folders ignored for not ending in .snap: 0 baseline, 1 canary'
grep -qx 'api: worse (records: 1 baseline, 2 canary)' report

# A link can't lead out of its folder, even to a file that has a name inside it.
ln new/a.snap same.snap
ln -s ../same.snap new/b.snap
check 2 'canary: "new/b.snap": access is denied'

rm new/b.snap
ln -s ../worse.snap new/b.snap
check 2 'canary: "new/b.snap": access is denied'

rm new/b.snap
mkdir new/b.snap
check 2 "canary: \"new/b.snap\": it's a folder"
