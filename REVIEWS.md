# Reviews

## 2027-01-08, at d6a39dd (after `cancel`)
**No bug was found in the program.** In the scripts below, `;` stands for a new line, and each begins
with `voters a b c; spares d`.

### What was tried
- The 24 given cases, which all match.
- 60,000 random scripts with one to five voters and every command, through the built program. A
  checker written for this review read the output for the steps' order, what each `cancel` prints, the
  primary's voters at every tick, the length of its log, held writes, the summary and the exit code.
  Each script also gave the same events when its waits were cut into single ticks.
- By hand: cancelling a step and asking again while its answers are on their way, cancelling at the
  tick that a step proceeds, and crashes and partitions at each stage of a handover.
- Odd step numbers, nodes named `by`, `with` or `1`, CRLF, a script that's empty or cut short, a link,
  a folder, a full disk, and the program piped into itself. A lone CR doesn't end a line, so a script
  with only those is read as one `voters` line, with no warning.
- 100,000,000 writes, 1,000 voters, 20,000 handovers and 100,000 cancels each took 3 s or less. The
  slowest run took 9 s, for 10,000 cancelled steps behind the longest `delay`.

### A mistake in NOTES.md
The script under its open question doesn't show an undone step. a loses that election, since c has
voted for b, and the run ends with no primary. It needs a `wait` before `elect a`, as in gap 1.

### Named gaps that could hurt, for the owner to decide
Each does what README.md or NOTES.md says. The worst is first.

1. **A handover to a node that dies can still block the plan for good,** which is what `cancel` was
   asked for. In `hand over to b; wait 2; crash b; wait; elect a; wait; cancel 1; replace b with d`,
   a and c are working and committing. But step 1 stays at "b hasn't answered", it's "too late" to
   cancel, and b can never be replaced. Should an undone step be open to `cancel`?
2. **An answer counts however old it is, and `cancel` is then no way out.** In
   `crash c; delay b by 50; add d; wait 2; crash d`, d is added 100 ticks after it died. Nothing more
   can be committed until c or d is back, and a `remove d` would queue behind the unfinished step.
   The owner has accepted that an answer counts. Should it ever expire?
3. **A refused handover gives the held writes to a primary that's cut off.** In
   `write 150; hand over to b; wait 2; partition a; write 500; wait; elect b; wait; heal`, a takes
   the 500 at the limit, and later drops them all. The handover's ticket asks for this. Should they
   stay held until a primary has heard from a majority?
4. **Cancelling a replacement too late doesn't stop its removal.** In
   `replace c with d; wait 2; cancel 1`, c is still removed, though that step hadn't had its turn.
   Nothing in the output says that `cancel 2` would have worked. Should it?
5. **A step can stop all commits and still exit with 0.** After `stall c; remove b; wait; write 5`,
   the 5 are never committed, and only `status` shows it. The owner has settled that the log plays no
   part. Should the summary say when writes are left uncommitted?

Two more behave as the owner has already decided. `stall b c; write 5000; elect a; replace c with d`
waits behind the inherited backlog, and `hand over to b; wait 2; partition b` leaves no primary.

## 2027-01-08, at 857bb02 (a second look at the same code)
**No bug was found in the program.** Scripts are written as above.

### What was tried
- 40,000 random scripts without `cancel` print just what they did at c31386a, before it was added.
- 40,000 more, with up to nine voters, keep their events when the nodes are renamed, `status` follows
  every line, more waits are added at the end, or a step is queued and cancelled at once.
- Adding an unused spare changed 3 of another 40,000. In each, an old primary or candidate heard of a
  later term sooner, which is allowed.
- Recovery: every fault was mended and nodes were elected until one won. Each time, all steps ended,
  the voters were just what the finished steps made them, and each voter's log was as long as the
  primary's, which was all committed. Where no `elect` was needed, every accepted write was counted
  once. This covered the second 40,000, and 85,683 scripts with every sequence of four out of 13
  commands just after an addition, a removal or a handover.
- Options, odd file names, `-`, closed input and output, input that comes in pieces, UTF-16, control
  characters, one script twice over, and numbers such as `+5`, `5,000` and `0x10`.
- 86,400 ticks of steady writes behind slow or delayed nodes, 40,000 elections, 50,000 partitions and
  1,100,000 of the largest `write` each took 4 s or less.

### Named gaps that could hurt, for the owner to decide
The first three follow from README.md or NOTES.md. The numbers go on from the list above.

6. **Replacing a dead voter stops all commits until the spare has copied the whole log.** In
   `crash c; write 1000000; wait; replace c with d; wait 10; write 5`, the 5 take 19,992 ticks to
   commit, and 2 without the `replace`. Unlike gap 5, this needs no stalled node. If d is stalled
   too, there's no way back: in
   `crash c; write 5000; wait; stall d; replace c with d; wait; write 5; cancel 2; remove d`,
   neither c nor d can be removed until one is mended. `remove c` and then `add d` would keep a and b
   a majority. Should README.md advise that for a dead voter, or should a spare catch up first?
7. **A node that was removed while it was down can depose the primary.** In
   `crash c; replace c with d; wait; restart c; elect c; wait; write 5`, c is refused, but a steps
   down. The writes are rejected, and the run ends with no primary and exit code 0. Should a node
   ignore the term of a candidate with an older configuration?
8. **After an election, stalled logs block a step even if nothing was ever written.** In
   `stall b c; elect a; replace c with d`, step 1 waits for a's one new entry, and its reason speaks of
   "inherited writes", though there are none. README.md only warns of an inherited backlog. Should it
   warn of this too?
9. **The order of the `voters` line can decide an election,** which neither page says. After
   `elect b; wait; write 5`, a and c are in the same state. But `elect a` wins and drops the 5, while
   `elect c` loses and leaves no primary. Either is a lawful order for messages that arrive in one
   tick. Should NOTES.md give the rule?

### Noticed, but not counted as bugs
- Hundreds of nodes are slow, but no real cluster has so many. 10,000,000 writes took 1 s with 9
  voters, 12 s with 50 and 197 s with 200. 1,000,000 writes and a `replace` took 37 s with 2,000 spares.
- `#` starts a comment even inside a word, so `voters db#1 db#2 db#3` is one voter, db, with no warning.
- The script under NOTES.md's open question still has the mistake that's described above.
