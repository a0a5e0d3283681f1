#!/bin/sh
# Tests the built program, $PROGRAM, on large scripts. It runs in an empty folder.
set -eu

expect_text() {
  grep -qF -- "$1" out || { echo "expected '$1', but the output ends: $(tail out)"; exit 1; }
}

# However large the backlog and however slow the logs, the replacement takes the same eight ticks.
"$PROGRAM" > out <<SCRIPT
voters a b c
spares d
slow b c by 4294967295
write 1000000
replace c with d
wait 4294967295
SCRIPT
expect_text '    8  step 2 (remove c) is finished'
expect_text 'a has committed its whole log, up to entry 1000000'

# The largest write that a script may have stays behind a stalled log.
printf 'voters a b c\nspares d\nstall b c d\nwrite 4294967295\nreplace c with d\nwait\nstatus\n' > script
"$PROGRAM" script > out
expect_text '    8  step 2 (remove c) is finished'
expect_text 'a: primary, term 1, log 4294967295 (0 committed)'

# Replacing a dead voter warns that commits wait for the spare. Removing it first keeps them going.
dead_voter='voters a b c\nspares d\ncrash c\nwrite 1000000\nwait\n%b\nwait 10\nwrite 5\n'
printf "$dead_voter" 'replace c with d' | "$PROGRAM" > out
expect_text '20003  new commits must wait: committed writes up to entry 1000000 are confirmed by only a b (3 voters needed)'
expect_text '40003  a has committed its whole log, up to entry 1000005'
printf "$dead_voter" 'remove c\nadd d' | "$PROGRAM" > out
expect_text '20013  a has committed its whole log, up to entry 1000005'
if grep -F 'must wait' out; then exit 1; fi

# Each of 50 voters but the primary is replaced while writes go on.
{
  echo voters $(seq -f 'old%g' 50)
  echo spares $(seq -f 'new%g' 2 50)
  for n in $(seq 2 50); do printf 'write 100\nreplace old%s with new%s\nwait 3\n' "$n" "$n"; done
} > script
"$PROGRAM" script > out
expect_text "(term 1, version 99) with voters old1 $(seq -s ' ' -f 'new%g' 2 50)"

# A handover waits out a large backlog, and is confirmed on the last tick of the longest limit.
"$PROGRAM" > out <<SCRIPT
voters a b c
write 1000000
hand over to b within 4294967295
wait 19997
slow b by 4294967293
wait 1
write 1000000
SCRIPT
expect_text '19998  step 1 (hand over to b) proceeds'
expect_text '4294987295  b takes the held writes, up to entry 2000001'

# Of 200,000 steps that hold up one more, half are cancelled from the back and half from the front.
{
  printf 'voters a b c\nspares d e\ncrash c d\n'
  yes 'replace c with d' | head -n 100000
  printf 'add e\nwait\n'
  seq -f 'cancel %.0f' 199999 -2 100001
  seq -f 'cancel %.0f' 1 2 99999
} > script
"$PROGRAM" script > out
expect_text '    3  step 200000 (remove c) is cancelled'
expect_text '    7  step 200001 (add e) is finished'
