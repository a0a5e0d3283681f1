# Notes

## Open questions about the spec
- **What are "previously committed writes" after a failover?** A new primary can't tell which of the
  entries that it inherited were committed. It takes the safe reading: it adds one entry in its own
  term, and begins no step until a majority holds that entry. So after a failover a step does wait
  for the inherited backlog, though never for later writes. That's so even if the same node is
  elected again, or nothing was ever written. A shorter wait needs some proof that an inherited entry
  wasn't committed, which the nodes don't exchange.
- **Should a step be refused if the new voters have no reachable majority?** The spec only asks about
  the current voters, so it proceeds. Adding a dead node to a lone voter stops all commits and later
  steps until that node is back, and so does `replace c with d` among three voters if c and d are
  both down. The step can't be called off. The alternative is to wait, before a step begins, for a
  majority of the new voters to answer too.
- **May the primary remove itself?** The spec doesn't say. Here that step is refused, and the
  administrator elects another voter first.
- **Should a replacement be refused as a whole?** If the leaving node is the primary or isn't a voter,
  `replace` still adds the new one, and only the removal is refused. The alternative is to check both
  halves first.
- **Does rule 2 bind a primary that was deposed and hasn't heard?** If a failover comes while its
  answers are on their way, it can begin a step though its voters lack a write that its successor has
  committed. No node could know that, and the successor's configuration overrules the step. The
  command only sends steps to the latest primary, so a script never sees this.

## Rules that must always hold
1. Each step adds or removes at most one voter.
2. No step begins until the current configuration and all previously committed writes are held by a
   current majority.
3. A node never votes for a candidate with an older configuration.
4. A step never waits behind uncommitted writes of the primary's own term.
5. A committed write is never lost, however the voters change.
6. No term has two primaries.
7. What I'm told about a step is true: a finished step stays finished, and a refused one never takes
   effect.

## Other rules that a user would notice
- The primary asks the voters to confirm its configuration afresh for each step, so with more than
  one voter a step waits a round trip before it proceeds or is refused.
- A wait is printed once it has lasted two ticks, and again whenever its reason changes.
- Writes and steps go to the winner of the latest term. If that node is down or has stepped down,
  writes are rejected and steps wait, even if an earlier primary still thinks that it's in charge.
- An election that fails still raises the term, so it deposes a primary that hears of it. A node that
  has missed some terms may need more than one `elect`.
- A candidate that is shown a newer configuration adopts it and gives up that election.
- Every node is sent the configuration, but only voters are sent the log, up to 100 entries for each
  round trip. So a spare starts to catch up when it's added.
- Entry numbers include the one entry that each elected primary adds.
- A fault loses the messages in flight that it blocks. Those that a crashed node had already sent
  still arrive, and `slow`, `delay` and `resume` only affect messages that are sent later.
- A message between two delayed nodes gets both delays, even if one `delay` named them both.
- `restart` on a running node restarts it, so a primary loses its role.
- Names are made of ASCII letters, digits, `-`, `_` and `.`, and a script's numbers go from 0 to
  4,294,967,295. A backlog takes almost no memory, but every round trip is simulated, so it takes
  minutes for billions of entries to reach the voters.
- The whole script is checked before any of it runs.
