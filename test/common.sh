# Helpers for the scripts beside this file, which run the built program, $PROGRAM, in an empty folder.

fail() { echo "$*"; exit 1; }

new_class() { rm -rf class; mkdir -p class/teacher; entries=; }

# add_step LEARNER THEIR_SCRIPT TEACHERS_SCRIPT
add_step() {
  mkdir -p "class/learners/$1"
  printf '%s\n' "$2" > "class/learners/$1/step.sh"
  printf '%s\n' "$3" > "class/teacher/$1.sh"
  entries="${entries:+$entries,}{\"title\": \"Step\", \"learner\": \"$1\","
  entries="$entries \"command\": \". ./step.sh\", \"understudy\": \". ./$1.sh\"}"
  printf '{"steps": [%s]}\n' "$entries" > class/class.json
}

# run_class EXIT_CODE ARGUMENTS... leaves what the program printed in the files out and err.
run_class() {
  expected_code=$1
  shift
  code=0
  "$PROGRAM" class "$@" > out 2> err || code=$?
  [ "$code" = "$expected_code" ] || fail "expected exit code $expected_code, but got $code: $(cat err)"
}

expect_text() { grep -qF -- "$2" "$1" || fail "expected '$2' in $1, but got: $(head -c 2000 "$1")"; }

# The budget is what comes before the display's blank line.
budget() { sed '/^$/,$d' out; }

# expect_credit LEARNER OWN UNDERSTUDYS
expect_credit() {
  grep -Eq "^[0-9]+\. .* $1 +$2 +$3( |\$)" out || fail "$1 should have $2 and $3: $(tail -n 12 out)"
}

# follow_note LEARNER does as their note says, in their folder, and prints what the command did.
# A learner's own shell is usually bash.
follow_note() (
  line=$(sed '1,/folder and run:$/d; /^Once that works/,$d' "class/notes/$1/note.txt")
  cp "class/notes/$1"/*.txt "class/learners/$1"
  cd "class/learners/$1"
  "$(command -v bash || echo sh)" -c "$line" 2> errors
)

eventually() {
  for _ in $(seq 100); do
    if "$@"; then return; fi
    sleep 0.1
  done
  fail "still not so after 10 seconds: $*"
}

is_gone() { ! grep -qs '^State:.[^Z]' "/proc/$(cat "$1")/status"; }
