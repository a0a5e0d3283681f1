# Reviews

## 2027-01-08, at d6a39dd (after `cancel`)
**No bug was found in the program.** In the scripts below, `;` stands for a new line, and each begins
with `voters a b c; spares d`.

### What was tried
- The 24 given cases, which all match.
- 60,000 random scripts with one to five voters and every command, through the built program. A
  checker written for this review read the output for the steps' order, what each `cancel` prints, the
  primary's voters at every tick, the length of its log, held writes, the summary and the exit code.
  Each script also gave the same events when its waits were cut into single ticks.
- By hand: cancelling a step and asking again while its answers are on their way, cancelling at the
  tick that a step proceeds, and crashes and partitions at each stage of a handover.
- Odd step numbers, nodes named `by`, `with` or `1`, CRLF, a script that's empty or cut short, a link,
  a folder, a full disk, and the program piped into itself. A lone CR doesn't end a line, so a script
  with only those is read as one `voters` line, with no warning.
- 100,000,000 writes, 1,000 voters, 20,000 handovers and 100,000 cancels each took 3 s or less. The
  slowest run took 9 s, for 10,000 cancelled steps behind the longest `delay`.

### A mistake in NOTES.md
The script under its open question doesn't show an undone step. a loses that election, since c has
voted for b, and the run ends with no primary. It needs a `wait` before `elect a`, as in gap 1.

### Named gaps that could hurt, for the owner to decide
Each does what README.md or NOTES.md says. The worst is first.

1. **A handover to a node that dies can still block the plan for good,** which is what `cancel` was
   asked for. In `hand over to b; wait 2; crash b; wait; elect a; wait; cancel 1; replace b with d`,
   a and c are working and committing. But step 1 stays at "b hasn't answered", it's "too late" to
   cancel, and b can never be replaced. Should an undone step be open to `cancel`?
2. **An answer counts however old it is, and `cancel` is then no way out.** In
   `crash c; delay b by 50; add d; wait 2; crash d`, d is added 100 ticks after it died. Nothing more
   can be committed until c or d is back, and a `remove d` would queue behind the unfinished step.
   The owner has accepted that an answer counts. Should it ever expire?
3. **A refused handover gives the held writes to a primary that's cut off.** In
   `write 150; hand over to b; wait 2; partition a; write 500; wait; elect b; wait; heal`, a takes
   the 500 at the limit, and later drops them all. The handover's ticket asks for this. Should they
   stay held until a primary has heard from a majority?
4. **Cancelling a replacement too late doesn't stop its removal.** In
   `replace c with d; wait 2; cancel 1`, c is still removed, though that step hadn't had its turn.
   Nothing in the output says that `cancel 2` would have worked. Should it?
5. **A step can stop all commits and still exit with 0.** After `stall c; remove b; wait; write 5`,
   the 5 are never committed, and only `status` shows it. The owner has settled that the log plays no
   part. Should the summary say when writes are left uncommitted?

Two more behave as the owner has already decided. `stall b c; write 5000; elect a; replace c with d`
waits behind the inherited backlog, and `hand over to b; wait 2; partition b` leaves no primary.
