# Notes

## Rules that must always hold
1. Each step adds or removes at most one voter.
2. No step begins until the current configuration and all previously committed writes are held by a
   current majority, and a majority of the new voters has answered since the step was asked for.
3. A node never votes for a candidate with an older configuration.
4. A change of voters, once it's its turn, never waits behind uncommitted writes of the primary's own
   term.
5. A committed write is never lost, however the voters change.
6. No term has two primaries.
7. What I'm told about a step is true: a finished step stays finished, and a refused or cancelled one
   never takes effect, even after later elections. No election that a refused handover started is won
   afterward, and none that a cancelled one started gives my writes and steps a new primary afterward.
8. A handover loses no write. The primary steps down for it only when its successor and a majority
   hold its whole log, and each held write is given to a primary exactly once, or is reported as still
   held.
9. Cancelling a step leaves the other steps in their order, with their numbers.
10. I'm warned that new commits must wait just when a change of voters proceeds and the new voters
    lack a majority that has confirmed the committed writes.

## Other rules that a user would notice
- The primary asks every node to confirm its configuration afresh for each step, so a step waits a
  round trip before it proceeds or is refused. Only a lone voter refuses at once.
- Those confirmations are the answers of rule 2. The new voters are those that the step would leave
  in place, with any that it adds, and the primary counts itself.
- A step that lacks those answers says so after any other reasons. A step that would be refused never
  waits for them, and never gives that reason.
- The adding step of `replace X with Y` is refused for the first of these that is true: Y is already
  a voter, X isn't a voter, or X is the primary. If X becomes the primary and the addition survives,
  only the removal is refused.
- A refusal comes when it's the step's turn and a majority has confirmed the current configuration,
  and goes by the primary of that moment. A step that a failover undid is checked afresh.
- Cancelling an undone handover doesn't stop its successor from standing. It may still win a term
  that's already past, which gives it no writes or steps, and `elect` can still make it the primary.
- A blocked handover gives the current voters' reasons, and then each of these that is true, unless
  it would be refused: the successor hasn't answered, it has more than 100 entries to confirm, or no
  majority has confirmed all but the last 100. `status` counts any writes since the last tick.
- A handover's limit starts afresh each time that it proceeds. A confirmation at the limit's own tick
  is in time, and a plain `wait` runs on to the limit.
- A handover that has ever proceeded is finished as soon as its successor is the primary, however
  elected, and even after it was undone, unless it has been cancelled. Any other winner undoes it,
  even the old primary. Steps go by the primary that's in office once a tick's messages have all
  arrived, so a successor that wins and is deposed within one tick doesn't finish it.
- A node that's elected again adds an entry like any other winner, and entry numbers include those.
- A deposed primary that hasn't heard may begin a step, so long as its successor overrules it. The
  command only sends steps to the latest primary, so a script never sees this.
- A wait is printed once it has lasted two ticks, and again whenever its reason changes.
- Writes and steps go to the winner of the latest term. If that node is down or has stepped down,
  steps wait, and writes are rejected unless they're being held. That's so even if an earlier primary
  still thinks that it's in charge.
- A node that has missed some terms may need more than one `elect`.
- A candidate that is shown a newer configuration adopts it and gives up that election.
- Every node is sent the configuration. A voter is sent up to 100 entries of the log for each round
  trip, and a spare only starts to catch up when it's added.
- A fault loses the messages in flight that it blocks. Those that a crashed node had already sent
  still arrive, and `slow`, `delay` and `resume` only affect messages that are sent later.
- A message between two delayed nodes gets both delays, even if one `delay` named them both.
- `restart` on a running node restarts it, so a primary loses its role.
- Names are made of ASCII letters, digits, `-`, `_` and `.`, and a script's numbers go from 0 to
  4,294,967,295. A backlog takes almost no memory, but every round trip is simulated, so it takes
  minutes for billions of entries to reach the voters.
- The whole script is checked before any of it runs.
