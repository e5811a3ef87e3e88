#!/bin/sh
# Runs the built program, $PROGRAM, as a watcher with the kernel's real events. It runs in an empty
# folder.
set -eu

# wait_for TEST...: waits up to 30 seconds for the test to pass. That's less than the watcher's
# minute between looks, so only an event can make it pass.
wait_for() {
  for _ in $(seq 300); do
    if "$@"; then return; fi
    sleep 0.1
  done
  echo "still not true: $*"
  cat r/findings.txt err
  exit 1
}

reported() { grep -qsF -- "$1" r/report.txt; }

equals_scan() {
  "$PROGRAM" scan c --all > scanned || [ $? = 1 ]
  grep -sv '^    since ' r/findings.txt | cmp -s - scanned
}

start() {
  "$PROGRAM" watch c --reports r --settle 500ms >> out 2>> err &
  watcher=$!
}

mkdir -p 'c/1 Animals' 'c/2 Stories'
echo 'ᏩᏯ, ᎠᏂᏩᏯ' > c/word-forms.txt
echo 'teach: ᏩᏯ' > 'c/1 Animals/1 wolf.txt'
echo 'teach: ᎩᏟ' > 'c/1 Animals/2 dog.txt'
echo 'ᎠᏂᏩᏯ ᎩᏟ' > 'c/2 Stories/1 night.txt'
start
trap 'kill -KILL $watcher 2> /dev/null || true' EXIT
wait_for reported "taught: 0"
wait_for grep -q Checked out

echo "A lesson is dragged into a new unit."
mkdir 'c/3 Forest'
mv 'c/1 Animals/1 wolf.txt' 'c/3 Forest/'
wait_for reported 'New, because "1 Animals/1 wolf.txt" was moved to "3 Forest/1 wolf.txt"'
wait_for equals_scan

echo "A renamed unit is still watched, and a save by renaming is an edit."
mv 'c/3 Forest' 'c/0 Forest'
wait_for reported "taught: 0"
sed -i 's/teach/review/' 'c/0 Forest/1 wolf.txt'
wait_for reported 'New, because "0 Forest/1 wolf.txt" was edited'

echo "A half-written lesson isn't judged, even when its unit is renamed."
exec 3> 'c/0 Forest/1 wolf.txt'
printf 'halfway' >&3
sleep 1
mv 'c/0 Forest' 'c/0 Woods'
sleep 2
printf '\rteach: ᏩᏯ, halfway\n' >&3
exec 3>&-
wait_for reported "taught: 0"
if grep -q halfway out; then echo "it was judged"; exit 1; fi

echo "The kernel's queue of events overflows."
kill -STOP $watcher
seq 20000 | sed 's|^|c/1 Animals/.|' | tr '\n' '\0' | xargs -0 touch
mkdir c/4
echo 'ᎠᎹ' > c/4/late.txt
kill -CONT $watcher
wait_for reported 'New, because "4/late.txt" was added'
echo 'ᎠᏓ' >> c/4/late.txt
wait_for reported 'New, because "4/late.txt" was edited'
rm 'c/1 Animals'/.[0-9]*

echo "A word is made known, and stays so while that file is half written."
echo 'ᎠᎹ' > c/known-words.txt
wait_for reported "Excused: 1"
exec 3> c/known-words.txt
printf '# From home' >&3
sleep 2
reported "Excused: 1"
printf '\nᎠᎹ, ᎠᏓ\n' >&3
exec 3>&-
wait_for reported "Excused: 2"
wait_for equals_scan
rm c/known-words.txt
wait_for reported 'New, because "known-words.txt" was taken out'

echo "The whole folder is replaced by a restored copy."
cp -R c restored
rm restored/4/late.txt
kill -STOP $watcher
mv c c.old
mv restored c
kill -CONT $watcher
wait_for reported "taught: 0"

echo "A second watcher is refused, and a killed one leaves no lock."
if "$PROGRAM" watch c --reports r 2> second; then exit 1; fi
grep -q 'another watcher' second
kill -KILL $watcher
wait $watcher || true
rm 'c/1 Animals/2 dog.txt'
cp -R c untouched
start
wait_for reported 'New, because "1 Animals/2 dog.txt" was taken out'
wait_for equals_scan
diff -r c untouched

echo "Everything is taken out, and a copy is put back after a restart."
cp r/findings.txt before
rm -r c/*
wait_for reported "No lessons were found"
kill -KILL $watcher
wait $watcher || true
rm r/report.txt
start
wait_for reported "No lessons were found"
cp -R untouched/* c
wait_for reported 'New, because "1 Animals/2 dog.txt" was taken out'
cmp before r/findings.txt

echo "A lesson is copied, and the original is saved as a new file."
cp 'c/0 Woods/1 wolf.txt' 'c/4/again.txt'
sed -i 's/teach/review/' 'c/0 Woods/1 wolf.txt'
wait_for reported 'New, because "0 Woods/1 wolf.txt" was edited'
wait_for equals_scan
grep '^    since ' r/findings.txt > causes

echo "A story is retitled and gains a note, and then the units are renumbered."
mv 'c/2 Stories/1 night.txt' 'c/2 Stories/1 at night.txt'
sed -i '$a # at night' 'c/2 Stories/1 at night.txt'
wait_for reported '"2 Stories/1 at night.txt"'
mv c/4 c/5
mv 'c/2 Stories' c/4
wait_for reported '"4/1 at night.txt"'
grep '^    since ' r/findings.txt | cmp - causes

echo "The curriculum goes away."
mv c gone
wait_for grep -q 'no such file or folder' err
code=0
wait $watcher || code=$?
test $code = 2
