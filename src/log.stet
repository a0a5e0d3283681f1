// The write log. What a write says doesn't matter to membership, so an entry is just the term in
// which it was written. Entries are numbered from 1, and their terms never go down.
import ./config { Term }

// Identifies an entry. Index 0, in term 0, is the place before the first one.
pub data Position { term: Term, index: Size }

pub fn Position.is_behind(self, other: Position) -> Bool {
  claim result == ((@term, @index) < (other.term, other.index))

  if @term != other.term { @term < other.term } else { @index < other.index }
}

// The entries from `start` up to the next run, or to the end of the log, which all have one term.
type Run { term: Term, start: Size }

// A log is stored as runs, so a backlog of any size takes little memory. `entries` is only there
// for the proofs, and lists what the runs stand for.
pub type Log {
  runs: List<Run> = [],
  count: Size = 0,
  pub readonly entries: ProofOnly<List<Term>> = proof_only([]),
}
  claim @count == @entries.size
  claim stand_for(@runs, @entries)

// The runs cover the log in order, and each entry has the term of the last run to start by then.
spec fn stand_for(runs: [Run], entries: [Term]) -> Bool {
  opaque
  (entries.is_empty() or runs.first()?.start == 0) and every k, run in runs {
    run.start < entries.size
      and (every j in 0..k { runs[j].start < run.start })
      and every at in run.start..entries.size {
        entries[at] == run.term or k + 1 < runs.size and runs[k + 1].start <= at
      }
  }
}

pub fn Log.empty() -> Log { Log {} }

pub fn Log.size(self) -> Size { @count }

fn Log.term_at(self, at: Size) -> Term {
  require at < @count
  claim result == @entries[at]

  @runs[@runs.partition_point(run => run.start <= at) - 1].term
}

// The entries after the first `start`, or the first `limit` of those.
pub fn Log.entries_after(self, start: Size, limit: Size) -> List<Term> {
  require start <= @count
  claim result == @entries[start..].first_items(limit)

  List.filled_by(min(@count - start, limit), i => @term_at(start + i))
}

pub fn Log.position(self, index: Size) -> Position {
  require index <= @count

  Position { term: if index == 0 { 0 } else { @term_at(index - 1) }, index }
}

pub fn Log.end(self) -> Position { @position(@size()) }

pub fn Log.has(self, position: Position) -> Bool {
  position.index <= @size() and @position(position.index) == position
}

pub fn Log.add(edit self, term: Term, count: Size) {
  claim @continues(old self, term) and @size() == (old self).size() + count

  if count == 0 { return }
  if @runs.last()?.term != term { @runs.push(Run { term, start: @count }) }
  @count += count
  @entries = proof_only(@entries + range_list(0, count).map(_ => term))
}

fn Log.truncate(edit self, size: Size) {
  require size <= @count
  claim @entries == (old @entries)[..size]

  @runs.truncate(@runs.partition_point(run => run.start < size))
  @count = size
  @entries = proof_only(@entries[..size])
}

// Whether this log is the earlier one, followed by any number of entries of this term.
pub spec fn Log.continues(self, earlier: Log, term: Term) -> Bool {
  earlier.entries.is_prefix_of(@entries)
    and every at in earlier.size()..@size() { @entries[at] == term }
}

// The last entry that this log could share with one that ends at `end`.
pub fn Log.last_possible_match(self, end: Position) -> Position {
  later_run = @runs.get(@runs.partition_point(run => run.term <= end.term))
  @position(min(end.index, later_run?.start else @count))
}

// Stores a primary's entries after the first `start` of these. Returns how many entries of an
// earlier primary had to be dropped to make way.
pub fn Log.merge(edit self, start: Size, entries: [Term]) -> Size {
  require start <= @count
  claim @entries.size >= start + entries.size
  claim every i in 0..start { @entries[i] == (old @entries)[i] }
  claim every i, term in entries { @entries[start + i] == term }

  // If the log changes at all, it ends with these entries, and isn't just the old one cut short.
  claim self == old self
    or @entries.size == start + entries.size and not @entries.is_prefix_of(old @entries)

  // A late or repeated message removes nothing.
  claim if every i, term in entries { ((old @entries).get(start + i) else term) == term } {
    (old @entries).is_prefix_of(@entries) and result == 0
  }

  held = @entries_after(start, entries.size)
  var shared: Size = 0
  while shared < held.size and held[shared] == entries[shared] { shared += 1 }
  if shared == entries.size { return 0 }

  dropped = @size() - (start + shared)
  @truncate(start + shared)
  for term in entries[shared..] { @add(term, 1) }
  dropped
}
