# Membership outside the log

Simulates a replicated database whose voters can be changed while its write log is backed up.
Configurations travel apart from the log, and are compared by term and then by version. You give it
a script of changes and faults, and it shows which steps proceed and what blocks the others.

    stet build -o membership
    ./membership examples/backlog.txt
    printf 'voters a b c\nspares d\nstall b c\nwrite 5000\nreplace c with d\n' | ./membership

The last of those prints the following. The numbers on the left are ticks.

```text
    0  > stall b c
    0  > write 5000
    0  > replace c with d
    2  step 1 (add d) proceeds: configuration (term 1, version 2) with voters a b c d
    4  step 1 (add d) is finished
    6  step 2 (remove c) proceeds: configuration (term 1, version 3) with voters a b d
    8  step 2 (remove c) is finished
  102  a has committed its whole log, up to entry 5000

At the end:
  step 1 (add d) is finished
  step 2 (remove c) is finished
  a is the primary, in configuration (term 1, version 3) with voters a b d
```

Each script in examples/ has its output beside it. The exit code is 0 if every step is finished or
cancelled, 1 if one was refused or is still waiting, 2 if the script is wrong or can't be read, and 3
if the output can't be written.

If the run ends with a primary that hasn't committed its whole log, the summary says so in a line such
as `a hasn't committed its whole log: log 5 (0 committed)`. The exit code still goes by the steps alone.

## Scripts
A script has one command on each line. `#` starts a comment at the start of a line or after white
space, and anywhere else outside a comment it's a mistake. A message takes one tick. Only `wait` lets
time pass, and every script ends with one, whether or not it's written.

| Command | What it does |
|-|-|
| `voters a b c` | Comes first. The first voter is the primary of term 1. |
| `spares d e` | Comes next, if there are nodes to add later. |
| `add d`, `remove c` | Queues a step. Steps are taken one at a time, in order. |
| `replace c with d` | Queues `add d`, and then `remove c`, which is refused if the first is. The first is also refused if c is the primary or isn't a voter. |
| `hand over to b`, `hand over to b within 30` | Queues a step that makes b the primary without losing a write. The number is a limit in ticks, 10 if none is given. |
| `cancel 2` | Calls off step 2, which an earlier line must have queued, unless it's too late. |
| `write 100` | Adds that many entries to the primary's log, unless a handover is holding writes. |
| `elect b` | Makes b stand for election. Only this and a handover start an election. |
| `wait 10`, `wait` | Lets that many ticks pass, or as many as it takes until nothing more can happen. |
| `status` | Shows each node, the steps that are still open and any held writes. |
| `crash b c`, `restart b c` | A node keeps its term, vote, configuration and log, but not its role. |
| `partition b c`, `heal` | Cuts those nodes off from the rest. Partitions add up until `heal` ends them all. |
| `stall b c` | No log entries reach those nodes, though everything else does. |
| `slow b c by 50` | Log entries take that many more ticks to reach them. |
| `delay b c by 5` | Every message to or from them takes that many more ticks. |
| `resume b c` | Ends `stall`, `slow` and `delay` for them. |

A change of voters *proceeds* when the primary issues the new configuration, and is *finished* when
a majority of the new voters has confirmed it. In between, a failover can undo it, and it's then
tried again. A voter has *confirmed* a configuration or a write once its answer has reached the
primary.

A step is *blocked* until a majority of the current voters has confirmed the configuration and the
committed writes, and a majority of the new voters has answered since the step was asked for.
Meanwhile the voters stay as they are, writes go on, and later steps queue behind it.
- **An answer that has arrived counts, even if that node then fails.** So a step can still leave too
  few working voters, as in examples/blocked.txt. Nor does an answer say anything about the log, so
  a stalled voter can still hold up commits.
- **Change voters before an election, where there's a choice.** After any election, a step waits for
  the whole backlog that the new primary inherited, since any of it may be committed.

## Replacing a dead voter
A step goes ahead even if no majority of the new voters has confirmed the committed writes. Nothing
more can be committed until one has, so this line comes straight after the step's "proceeds" line:

    new commits must wait: committed writes up to entry 1000000 are confirmed by only a b (3 voters needed)

It lists the new voters that have confirmed those writes, and the size of their majority. The wait
lasts until enough of the others have copied the log.

**For a dead voter, use `remove c` and then `add d`.** `replace c with d` adds first, so a b c become
a b c d, and with c dead every commit needs d. If d has 1,000,000 entries to copy, that stops commits
for about 20,000 ticks. With c removed first, a and b are a majority throughout.

A voter that confirmed the writes and then died still counts. So an addition that leaves it in place
can hold up commits with no warning.

## Handing over
To replace the primary, hand over first, as examples/handover.txt does. A handover changes no voters.
Unlike other steps it waits for the primary's own backlog, and later steps queue behind it.
1. It's refused if b isn't a voter or is already the primary. Otherwise it's blocked, while writes go
   on, until it has the current voters' confirmations, b has answered, and b and a majority have
   confirmed all but the last 100 entries.
2. It then proceeds, and new writes are *held*: they reach no log, even if there's no primary.
3. Once b and a majority have confirmed the whole log, the primary steps down and b stands. But the
   step is refused, and the primary stays, if b is down by then or the limit comes first. The limit is
   counted from when the step proceeded, and lapses once that primary is out of office.
4. It's finished as soon as b is the primary. If any other node is elected first, it's undone and
   tried afresh.

When it's finished, refused or undone, the primary of that moment adds the held writes to its log.
Like any others, they can be lost in a failover until they're committed.

**If b is cut off as it stands, there's no primary until you act,** since no other election starts by
itself. The same goes if b crashes or loses, or if the primary crashes first. Writes stay held, and
`status` and the closing summary give their total. Mend the fault, or `elect` a voter.

## Cancelling
`cancel` takes no time and needs no primary. The step keeps its number, and `status` no longer lists
it. If it was its turn, the next open step takes its turn at the next `wait`, and needs answers of its
own. Cancelling the adding step of a `replace` also cancels its removal. Cancelling the removal leaves
the addition as it was, with the same checks. If it's too late for the addition but not for the removal,
a second line says so, as in `step 2 (remove c) can still be cancelled`. The removal goes ahead unless
you then cancel it.

It's too late for a step that's finished, refused or already cancelled, and then nothing changes.
- **It's too late for a change of voters that has ever proceeded.** That's so even if a failover has
  undone it and it's blocked again, since a later election may bring it back. Such a step still holds
  up the later ones until its fault is mended.
- **It's too late for a handover that's under way, but an undone one can be cancelled** until it
  proceeds again. So if its successor has died, `elect` another voter, wait, and then cancel it. The
  exception is while the successor is still standing, in the election that the handover started, for
  a later term than any that has been won.

## The code
src/node.stet, src/steps.stet, src/changes.stet and src/handover.stet have the rules that each node
follows, and know nothing of the simulation. src/group.stet holds all the nodes, and states the rules that they keep
together. src/network.stet carries their messages, src/cluster.stet keeps any held writes, and
src/admin.stet drives the steps.

src/safety/ is the proof of the group's rules, and does nothing at run time. Start at history.stet.
The two main arguments are in elections.stet and commits.stet, and conduct.stet ties them to the
real nodes.

## What's proved
**For the whole cluster,** with any number of nodes, in any order of writes, steps, elections and
restarts, and however messages are lost, repeated, delayed or reordered. That includes every run of
the command, since its network is proved to deliver only what a node has sent.
- No term has two primaries.
- A committed write is never lost, however the voters change. The primary that committed it has it, and
  so does every primary of a later term, in the same place. Even while there's no primary, some node
  has it.
- No step begins until a majority of the current voters really has the configuration, or a newer
  one, and a majority really has every write that has been committed. A majority of the new voters
  really has that configuration too.
- A node never votes for a candidate whose configuration is older than its own.
- When a blocked step says that some voters have confirmed something, they really hold it, with one
  exception below.
- The primary only steps down for a handover if its successor is up, and that node and a majority
  really hold its whole log. A try that falls short of that changes nothing, so it starts no election.
- The election that a cancelled handover has on record never gives writes and steps a new primary
  afterward. That it records the right election is only tested, and so is that `cancel` is allowed as
  early as described above.
- While writes are held, each is counted and reaches no log. The count changes in no other way until
  they're released, which adds just that many entries to the primary's log and clears it. When they're
  released is only tested.

**For one node,** in any state and for any message from another node. A *change* is a step that adds
or removes a voter.
- A change adds or removes just the voter that it names, and a primary's voters change in no other
  way. Any majority from before a step shares a voter with any majority from after it.
- No step begins until the primary has counted a majority of the current voters as holding the
  configuration, and a majority as holding all that it has committed or inherited. It counts another
  node only on that node's own answer in the current term, and itself for just what's in its log. A
  node only answers for what it holds.
- No step begins until the primary has counted a majority of the new voters too. It asks afresh for
  each step, and counts only itself and the answers to that request. For a step that follows a
  cancelled one, see below.
- Once a majority has confirmed the configuration, a change is refused just if it would change
  nothing, remove the primary, or add a replacement for the primary or for a node that isn't a voter.
  The reason is the first that is true, and the configuration stays as it is.
- Once it has all three majorities, any other change does begin, however many writes of the primary's
  own term are uncommitted.
- A blocked change gives one reason for each majority that is missing, with the new voters' last. One
  that would be refused never gives that one. Each names the right configuration, entry or new voters,
  just the voters that the primary has counted, and the smallest number that is a majority.
- A primary finds that new commits must wait just when it hasn't counted a majority of its voters as
  holding the committed writes. It names the right entry, voters and majority. That this is printed
  when a change proceeds is only tested.
- Asking for a handover changes no voters and no log. It begins just when the primary has counted
  those majorities, its successor has answered afresh, and that node and a majority have confirmed
  all but 100 entries. One to the primary or a non-voter is refused, for that reason, once a majority
  has answered. A blocked one gives just the reasons that are true, in order.
- A node's requests carry its own term, configuration and log. A candidate counts only the votes
  that were granted in its term, and takes office only with a majority of them.
- A node never changes its vote within a term, and never goes back to an older configuration.

**For the list of steps,** in any order of queuing, cancelling and waiting.
- Steps keep their order and their numbers, and it's always the turn of the first that's open. Once
  the list has a step as finished, refused or cancelled, that never changes.
- `cancel` calls a step off just if the list has it as open and as never having proceeded, or as an
  undone handover that has no election on record that could still take over. It also calls off any
  removal that's tied to that step, and changes no other. One that's too late changes no step, node,
  message or tick.

**Where the proofs stop:**
- They say that nothing goes wrong, and not that an election is ever won or a write ever committed.
- The rules about steps and their reasons are for the latest primary, which is the only one that the
  command asks. For a deposed primary that hasn't heard, it's proved that a step waits for the writes
  committed in its own term and earlier ones, but not later ones.
- A blocked step lists the voters that have confirmed something, and others may hold it too. That the
  primary counts every answer that reaches it is only tested.
- That the voters named for "all but the last 100 entries" really hold them is only tested where
  those entries are all inherited from earlier primaries.
- That a step only counts answers sent after it was asked for isn't proved of the whole cluster,
  though each node's part in that is. That a cancelled step's answers aren't reused, when the next
  step asks for the same thing, is only tested.
- That the list of steps is true of the nodes is only tested: that it records each step that proceeds,
  that a finished change stays in effect, and that a refused or cancelled step never takes effect.
- That the list follows the script is only tested too: that `cancel 2` picks step 2, and that a
  replacement's removal is refused along with its addition.
- An entry is just its index and its term, and a restart loses nothing but a node's role.
- They end at the values that the nodes return, and the list of steps. The rest of the administrator
  and all that's printed aren't proved, and nor is it proved that a run ends without a panic or fits
  in memory.

That no node is handed a message from itself is checked at run time.

## What's only tested
- That what's printed about a step is true of the nodes, in `status` too, that a change gets past a
  backlog in two round trips, and that a primary can be elected and bring every voter up to date once
  the faults are mended. This is tried in 500 random scripts, with rules 1 to 6 of NOTES.md
  checked on the way.
- That a step warns that new commits must wait, and the summary warns of an uncommitted log, just when
  that's true. This is tried in the same scripts.
- That a handover proceeds, keeps its limit, makes its successor stand, and is finished, refused or
  undone at the right tick, that the held writes are released just then or else reported, and that a
  refused one leaves no election that could still be won. This is tried against a model in 500 more
  random scripts. In 500 runs with slow and stalled nodes, every write ends up committed.
- That finished changes stay finished, that refused ones take no effect, and that each one ends once
  the faults are mended and there's a primary. This is tried in 1,500 random runs, and in 1,000 more
  that begin with a replacement that the leaving voter's election has undone.
- That a cancelled step never takes effect, that its answers count for no other step, and that
  `cancel` prints what's true. This is tried against a model in 500 random scripts, and the voters are
  checked in 1,000 more random runs. Another 500 scripts begin with an undone handover, whose
  election can often still be won.
- That a step doesn't stop the commits by counting on a node that was already down. This is tried
  with one to five voters, and every set of crashed nodes that spares the primary. So is that, where
  those nodes missed the committed writes, a step delays the next commit just when it warns.
- That a deposed primary's step also waits for every write that was committed before it was asked
  for. This is tried, along with the cluster's other rules, in 1,000 random runs of five nodes, with
  lost, repeated and reordered messages, partitions and restarts.
- That a backlog of any size takes little memory.
- What each fault does to the network, the reading of scripts, the exit codes and the rest of what's
  printed.
