# Notes

## Open questions about the spec
- **What are "previously committed writes" after a failover?** A new primary can't tell which of the
  entries that it inherited were committed. It takes the safe reading: it adds one entry in its own
  term, and begins no step until a majority holds that entry. So after a failover a step does wait
  for the inherited backlog, though never for later writes.
- **May the primary remove itself?** The spec doesn't say. Here that step is refused, and the
  administrator elects another voter first.

## Rules that must always hold
1. Each step adds or removes at most one voter.
2. No step begins until the current configuration and all previously committed writes are held by a
   current majority.
3. A node never votes for a candidate with an older configuration.
4. A step never waits behind the primary's own uncommitted writes.
5. A committed write is never lost, however the voters change.
6. No term has two primaries.
7. What I'm told about a step is true: a finished step stays finished, and a refused one never takes
   effect.
