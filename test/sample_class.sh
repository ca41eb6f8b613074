#!/bin/sh
# The class in example/, with its two planted mistakes.
set -eu
. "$(dirname "$0")/common.sh"

cp -R "$(dirname "$0")/../example" class
run_class 0 class/receipts.txt

(cd class/teacher; python3 tidy.py < ../receipts.txt | python3 centavos.py | python3 kinds.py |
  python3 weeks.py) > expected
budget | diff expected -
expect_text out 'total          R$ 102,80'
expect_credit Ana 14 0
expect_credit Bruno 4 10
expect_credit Célia 9 5
expect_credit Davi 13 0
echo '06/01/2027;sabão;4,35' | diff - class/notes/Bruno/example-input.txt
echo '11/01/2027;bolo de rolo;1850' | diff - class/notes/Célia/example-input.txt
