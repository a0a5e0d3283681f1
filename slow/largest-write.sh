#!/bin/sh
# Clears the largest write that a script may have, which takes a few minutes. The gate doesn't run
# this. After `stet build`, run `PROGRAM=tmp/main slow/largest-write.sh`.
set -eu

out=$(printf 'voters a b c\nspares d\nwrite 4294967295\nreplace c with d\n' | "$PROGRAM")
echo "$out" | grep -F 'a has committed its whole log, up to entry 4294967295'
