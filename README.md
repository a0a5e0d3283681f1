# Membership outside the log

This program simulates a replicated database whose membership can change while its writes are badly
backed up. It lets an administrator try out a maintenance plan, such as replacing a slow server. You
give it a script of changes and faults, and it shows which steps proceed and what blocks the others.

## The words it uses
- A *node* is one server. Each keeps a *log*, which is a list with one entry for each write.
- A *voter* is a node that votes in elections and is sent the log. A *spare* is a node that can be
  made a voter later. A *majority* is more than half of the voters.
- The *primary* is the voter in charge. It takes the writes and copies them to the other voters. A
  write is *committed* once the primary knows that a majority has it and that no election can undo it.
- A *term* is a number that goes up with each election, and has at most one primary. A *failover* is
  an election that ends one primary's term and brings in the next.
- A *configuration* is the list of voters, marked with a term and a version. Of two configurations,
  the one with the later term is newer, and within a term the version decides. Configurations travel
  apart from the log, which is why a change of voters needn't wait behind a backlog of writes.
- A *step* is one item of your plan. It's either a *change*, which adds or removes one voter, or a
  *handover*, which makes another voter the primary.
- A *tick* is the unit of simulated time. A message normally takes one.

## Running it
Build the program, and give it a script on standard input. This one stops the log from reaching b and
c, makes 5,000 writes, and then replaces c with the spare d.

    stet build -o membership
    printf 'voters a b c\nspares d\nstall b c\nwrite 5000\nreplace c with d\n' | ./membership

It prints the following, with the tick on the left. The replacement is over by tick 8, long before
the writes are committed.

```text
    0  > stall b c
    0  > write 5000
    0  > replace c with d
    2  step 1 (add d) proceeds: configuration (term 1, version 2) with voters a b c d
    4  step 1 (add d) is finished
    6  step 2 (remove c) proceeds: configuration (term 1, version 3) with voters a b d
    8  step 2 (remove c) is finished
  102  a has committed its whole log, up to entry 5000

At the end:
  step 1 (add d) is finished
  step 2 (remove c) is finished
  a is the primary, in configuration (term 1, version 3) with voters a b d
```

You can also name a file, as in `./membership examples/backlog.txt`. Each script in examples/ has its
output beside it.

The exit code is 0 if every step is finished or cancelled, 1 if one was refused or is still waiting,
2 if the script is wrong or can't be read, and 3 if the output can't be written.

If the run ends with a primary that hasn't committed its whole log, the summary says so in a line such
as `a hasn't committed its whole log: log 5 (0 committed)`. The exit code still goes by the steps alone.

## Scripts
A script has one command on each line. `#` starts a comment at the start of a line or after white
space, and anywhere else outside a comment it's a mistake. Only `wait` lets time pass, and every
script ends with one, whether or not it's written.

| Command | What it does |
|-|-|
| `voters a b c` | Comes first. The first voter is the primary of term 1. |
| `spares d e` | Comes next, if there are nodes to add later. |
| `add d`, `remove c` | Queues a step. Steps are taken one at a time, in order. Removing the primary is refused. |
| `replace c with d` | Queues `add d`, and then `remove c`, which is refused if the first is. The first is also refused if c is the primary or isn't a voter. |
| `hand over to b`, `hand over to b within 30` | Queues a step that makes b the primary without losing a write. The number is a limit in ticks, 10 if none is given. |
| `cancel 2` | Calls off step 2, which an earlier line must have queued, unless it's too late. |
| `write 100` | Adds that many entries to the primary's log, unless a handover is holding writes. |
| `elect b` | Makes b stand for election. Only this and a handover start an election. |
| `wait 10`, `wait` | Lets that many ticks pass, or as many as it takes until nothing more can happen. |
| `status` | Shows each node, the steps that are still open and any held writes. |
| `crash b c`, `restart b c` | A node keeps its term, vote, configuration and log, but not its role. |
| `partition b c`, `heal` | Cuts those nodes off from the rest. Partitions add up until `heal` ends them all. |
| `stall b c` | No log entries reach those nodes, though everything else does. |
| `slow b c by 50` | Log entries take that many more ticks to reach them. |
| `delay b c by 5` | Every message to or from them takes that many more ticks. |
| `resume b c` | Ends `stall`, `slow` and `delay` for them. |

A change of voters *proceeds* when the primary issues the new configuration, and is *finished* when
a majority of the new voters has confirmed it. In between, a failover can undo it, and it's then
tried again. A voter has *confirmed* a configuration or a write once its answer has reached the
primary.

A step is *blocked* until a majority of the current voters has confirmed the configuration and the
committed writes, and a majority of the new voters has answered since the step was asked for.
Meanwhile the voters stay as they are, writes go on, and later steps queue behind it.
- **An answer that has arrived counts, even if that node then fails.** So a step can still leave too
  few working voters, as in examples/blocked.txt. Nor does an answer say anything about the log, so
  a stalled voter can still hold up commits.

## Elections
A node only stands for election when your script says `elect`, or for a handover. The winner adds one
entry of its own to the log.
- **Change voters before an election, where there's a choice.** After any election, a step waits until
  a majority has the winner's entry and the whole backlog before it, since any of that may be
  committed. So stalled logs block a step even if nothing was ever written, as in `stall b c`,
  `elect a`, `replace c with d`.
- **A failed election can depose the primary.** Standing raises the term, and a primary steps down
  when it hears of a later one. That's so even if the candidate was removed while it was down, and
  hasn't heard. There's then no primary, and writes are rejected until you `elect` a voter that wins.
- **The order of the `voters` line can decide an election.** Messages that are due in one tick arrive
  in the order that they were sent, and the nodes send their requests in the order that they were
  listed. After `voters a b c`, `elect b`, `wait` and `write 5`, a and c are in the same state. But
  `elect a` then wins, and the 5 uncommitted writes are dropped, while `elect c` loses and leaves no
  primary.

## Replacing a dead voter
A change goes ahead even if no majority of the new voters has confirmed the committed writes. Nothing
more can be committed until one has, so this line comes straight after the step's "proceeds" line:

    new commits must wait: committed writes up to entry 1000000 are confirmed by only a b (3 voters needed)

It lists the new voters that have confirmed those writes, and the size of their majority. The wait
lasts until enough of the others have copied the log.

**For a dead voter, use `remove c` and then `add d`.** `replace c with d` adds first, so a b c become
a b c d, and with c dead every commit needs d. If d has 1,000,000 entries to copy, that stops commits
for about 20,000 ticks. With c removed first, a and b are a majority throughout.

A voter that confirmed the writes and then died still counts. So an addition that leaves it in place
can hold up commits with no warning.

## Handing over
To replace the primary, hand over first, as examples/handover.txt does. A handover changes no voters.
Unlike other steps it waits for the primary's own backlog, and later steps queue behind it.
1. It's refused if b isn't a voter or is already the primary. Otherwise it's blocked, while writes go
   on, until it has the current voters' confirmations, b has answered, and b and a majority have
   confirmed all but the last 100 entries.
2. It then proceeds, and new writes are *held*: they reach no log, even if there's no primary.
3. Once b and a majority have confirmed the whole log, the primary steps down and b stands. But the
   step is refused, and the primary stays, if b is down by then or the limit comes first. The limit is
   counted from when the step proceeded, and lapses once that primary is out of office.
4. It's finished as soon as b is the primary. If any other node is elected first, it's undone and
   tried afresh.

When it's finished, refused or undone, the primary of that moment adds the held writes to its log.
Like any others, they can be lost in a failover until they're committed.

**If b is cut off as it stands, there's no primary until you act,** since no other election starts by
itself. The same goes if b crashes or loses, or if the primary crashes first. Writes stay held, and
`status` and the closing summary give their total. Mend the fault, or `elect` a voter.

## Cancelling
`cancel` takes no time and needs no primary. The step keeps its number, and `status` no longer lists
it. If it was its turn, the next open step takes its turn at the next `wait`, and needs answers of its
own, even if it asks for the same thing.

Cancelling the adding step of a `replace` also cancels its removal. Cancelling the removal leaves the
addition as it was, with the same checks. If it's too late for the addition but not for the removal, a
second line says so, as in `step 2 (remove c) can still be cancelled`. The removal goes ahead unless
you then cancel it.

It's too late for a step that's finished, refused or already cancelled, and then nothing changes.
- **It's too late for a change of voters that has ever proceeded.** That's so even if a failover has
  undone it and it's blocked again, since a later election may bring it back. Such a step still holds
  up the later ones until its fault is mended.
- **It's too late for a handover that's under way, but an undone one can be cancelled** until it
  proceeds again. So if its successor has died, `elect` another voter, wait, and then cancel it. The
  exception is while the successor is still standing, in the election that the handover started, for
  a later term than any that has been won.

## What's proved
The compiler proves these for any number of nodes, in any order of writes, steps, elections and
restarts, and however messages are lost, repeated, delayed or reordered.
- No term has two primaries.
- A committed write is never lost, however the voters change.
- A change adds or removes one voter, and a primary's voters change in no other way.
- No step begins until a majority of the current voters really has the configuration, or a newer one,
  and a majority really has every committed write. A majority of the new voters has that configuration
  too.
- A change that the primary allows, and that has the answers it needs, begins however many of that
  primary's own writes are uncommitted.
- A node never votes for a candidate whose configuration is older than its own.
- The primary only steps down for a handover if its successor is up, and that node and a majority
  really have its whole log.
- Held writes reach no log until they're released, and then the primary adds exactly that many.
- Steps keep their order and their numbers. Once a step is listed as finished, refused or cancelled,
  it stays so.

## What's only tested
These are tried in worked cases, and most of them in thousands of random scripts as well.
- What's printed is true of the nodes, including each reason, each warning and the summary.
- A finished change stays in effect, and a refused or cancelled step never takes effect.
- A step only counts answers that were sent after it was asked for.
- A handover keeps its limit, ends at the right tick, and releases its held writes just then.
- `cancel` calls off the step that you name just when it isn't too late.
- Once the faults are mended, a primary can be elected, every step ends and every voter catches up.
- Scripts are read correctly, faults do what the table says, and the exit code is right.
- A run doesn't crash, and a backlog of any size takes little memory.

Programmers will find the fine print under "Where the proofs stop" at the top of src/group.stet and
src/plan.stet. `stet prove --list-claims` lists every claim, including the smaller ones.

## The code
| In src/ | What it has |
|-|-|
| main.stet, script.stet | The command, and the reading of its script. |
| simulation.stet | The loop that plays a script, and the closing summary. |
| plan.stet | The list of steps, and how each of them stands. |
| admin.stet | The administrator, who takes the steps and sees them through failovers. |
| transcript.stet | The printed lines, and the words for nodes, steps and reasons. |
| cluster.stet | The nodes, the network and the clock together, and any held writes. |
| network.stet | The messages in flight, and the faults. |
| group.stet | All the nodes, and the rules that they keep together. |
| node.stet | One node's rules for elections and the log. It knows nothing of the simulation. |
| steps.stet, changes.stet, handover.stet | More of a node's rules: for any step, for a change, and for a handover. |
| reactions.stet | All that a node may do, summed up for the proof. |
| primary.stet | What a primary has heard from the other nodes. |
| config.stet, log.stet, message.stet | Configurations, the log, and what nodes say to each other. |
| safety/ | The proof of the group's rules, which does nothing at run time. Start at history.stet. The main arguments are in elections.stet and commits.stet, and conduct.stet ties them to the real nodes. |
| runs/ | Tests of whole runs, with a file for each subject. A module's own tests are beside it. |
| audit/ | Random scripts, and the checkers and models that judge them. Start at audit.tests. |
| hostile.tests | Random runs of the nodes alone, on a network that loses, repeats and reorders messages. |
| testing/ | The helpers that the tests share. |

`stet prove` checks the proofs, and `stet test --scripts` runs the tests. That includes test/run.sh,
which gives the built program large scripts. slow/largest-write.sh takes minutes, so it's run by hand.
NOTES.md has the rules that must always hold, and the smaller ones that this page leaves out.
