# What the scripts in this folder share. They source it, so $0 is the script's own path.

tests=$(dirname "$0")

# These rules get lanes of 8 bits, of 16, of 16 with two-word scores, and of 32.
weights_for_each_lane="
  height=-7,empty=-20
  height=-7,empty=40,buries=90,buried=25,overrun=2,slack=-1,margin=3
  height=-7,empty=40,buries=90,buried=25,overrun=9000,slack=-5000,margin=3
  height=-30000,empty=30000,buries=-30000,buried=25000,overrun=9000,slack=-5000,margin=3"

# expect_report NAME OPTION... checks that the whole report is the one in test/NAME.txt.
expect_report() {
  expected=$tests/$1.txt
  shift
  "$PROGRAM" "$@" > out
  diff "$expected" out
}

# expect_refusal PATTERN OPTION... checks for exit code 2, no report and a message that matches.
expect_refusal() {
  pattern=$1 code=0
  shift
  "$PROGRAM" "$@" > out 2> err || code=$?
  test "$code" = 2
  test ! -s out
  grep -q "$pattern" err
}
