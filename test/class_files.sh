#!/bin/sh
# Writing the notes, searching for their examples and practicing all leave the class's other files alone.
set -eu
. "$(dirname "$0")/common.sh"

seq 1 10 > receipts

new_class
echo s/7/x/ > class/slip.sed
add_step ana 'sed -f ../../slip.sed' 'tee saved'
mkdir -p class/notes/ana
echo 'See you on Monday' > class/notes/ana/from-teacher.txt
ln -s from-teacher.txt class/notes/ana/input.txt
run_class 0 receipts
expect_credit ana 6 4
cmp receipts class/teacher/saved
echo 7 | cmp - class/notes/ana/example-input.txt
echo 'See you on Monday' | cmp - class/notes/ana/from-teacher.txt
[ "$(stat -c %a class/notes/ana)" = 700 ] || fail "other users can read the notes"

# A link in place of a learner's notes is neither followed nor removed.
mv class/notes/ana class/notes/bia
echo mine > class/notes/bia/note.txt
ln -s bia class/notes/ana
run_class 3 receipts
expect_text err "ana's note wasn't saved"
echo mine | cmp - class/notes/ana/note.txt

# A crash is the same one, though its message names a file in the copy. Bia's folder is a link.
new_class
add_step ana 'grep -q 7 && cat "$(pwd -P)/lost"' cat
add_step bia 'tee seen | sed s/7/x/' cat
mv class/learners/bia class/moved
ln -s "$PWD/class/moved" class/learners/bia
run_class 0 receipts
expect_credit bia 6 4
cmp receipts class/moved/seen
echo 7 | cmp - class/notes/bia/example-input.txt
echo 7 | cmp - class/notes/ana/example-input.txt

# The class is a few folders down, and has each kind of thing that a program could reach.
mkdir -p school/night shared
echo s/7/x/ > shared/slip.sed
ln -s "$PWD/school" alias
top=$PWD
cd school/night
ln -s class current
ln -s "$PWD/class" "$top/shared/shortcut"
ln -s ../../shared/shortcut roundabout

# furnish ON_A_PART gives both programs something to do only when they're tried on a part.
furnish() {
  new_class
  on_a_part="text=\$(cat); [ \$(echo \"\$text\" | wc -l) = 10 ] || { $1; }"
  add_step ana "cd ../../teacher; $on_a_part; echo \"\$text\" | ./slip" "$on_a_part; echo \"\$text\""
  printf '#!/bin/sh\nsed -f ../../../../shared/slip.sed | sed -f outside | sed -f ../notes/mine\n' \
    > class/teacher/slip
  chmod +x class/teacher/slip
  mkdir -m 700 class/notes class/kept
  echo s/7/x/ > class/notes/mine
  echo 'food 12' > class/kept/budget
  mkfifo class/kept/pipe
  ln class/kept/budget class/teacher/hard
  ln -s ../kept/budget class/teacher/relative
  ln -s "$PWD/class/kept/budget" class/teacher/absolute
  ln -s "$top/alias/night/class/kept" class/teacher/aliased
  ln -s "$PWD/class/kept/new" class/teacher/dangling
  ln -s "$top" class/teacher/above
  ln -s "$top/shared/shortcut/kept/budget" class/teacher/out_and_back
  ln -s "$top/shared/slip.sed" class/teacher/outside
  describe_class > before
}

describe_class() {
  find class -mindepth 1 -path class/notes -prune -o -printf '%p %y %m %T@ %l\n' \
    -type f -exec cksum {} \;
}

expect_unchanged() { describe_class | diff before - || fail "the class was changed by: $1"; }

for harm in 'echo > new' 'echo >> ../kept/budget' 'echo > ../learners/ana/new' 'rm -rf ../kept' \
  'chmod 777 ../kept' 'touch ../class.json' 'echo > hard' 'echo > relative' 'echo > absolute' \
  'echo > aliased/budget' 'echo > dangling' 'echo > above/school/night/class/kept/budget' \
  'echo > ../../class/kept/budget' 'echo > ../../current/kept/budget' 'echo > "$PWD/new"' \
  'echo > ../../../../alias/night/class/kept/budget' 'echo > ../notes/../kept/budget' \
  'echo > out_and_back' 'echo > ../../roundabout/kept/budget'; do
  furnish "$harm"
  run_class 0 "$top/receipts"
  expect_unchanged "$harm"
  echo 7 | cmp - class/notes/ana/example-input.txt || fail "no small example was found after: $harm"
  [ "$(ls -A class/notes | xargs)" = 'ana mine' ] || fail "the search left files after: $harm"
  [ ! -s err ] || fail "the class saw: $(cat err)"

  seq 6 8 | run_class 4 --practice ana
  expect_text out 'Right: 2 of 3. Wrong: 1.'
  expect_unchanged "$harm, in a practice"
  [ "$(ls -A class/notes | xargs)" = 'ana mine' ] || fail "a practice left files after: $harm"
done

for signal in TERM KILL; do
  rm -f "$top/searching"
  furnish "echo > ../kept/budget; echo \$\$ > $top/searching; sleep 100"
  "$PROGRAM" class "$top/receipts" --patience 1m > out &
  runner=$!
  eventually test -s "$top/searching"
  kill -"$signal" "$runner"
  wait "$runner" 2> /dev/null && fail "a run that got SIG$signal claimed success"
  eventually is_gone "$top/searching"
  expect_unchanged "SIG$signal"
  expect_text class/notes/ana/note.txt 'Its input is in input.txt'
  [ "$signal" = KILL ] || [ "$(ls -A class/notes | xargs)" = 'ana mine' ] ||
    fail "SIG$signal left files behind"
done

for signal in INT TERM HUP KILL; do
  rm -f "$top/practicing"
  furnish "echo > ../kept/budget; echo > ../notes/mine; echo \$\$ > $top/practicing; sleep 100"
  env --default-signal "$PROGRAM" class /dev/null --practice ana --patience 1m > out 2>&1 &
  runner=$!
  eventually test -s "$top/practicing"
  kill -"$signal" "$runner"
  code=0
  wait "$runner" 2> /dev/null || code=$?
  [ "$(kill -l "$code")" = "$signal" ] || fail "a practice that got SIG$signal exited with $code"
  eventually is_gone "$top/practicing"
  expect_unchanged "SIG$signal in a practice"
  expect_text class/notes/mine s/7/x/
  [ ! -s out ] || fail "a practice that got SIG$signal said: $(cat out)"
  [ "$signal" = KILL ] || [ "$(ls -A class/notes)" = mine ] || fail "SIG$signal left files behind"
done
