// The write log. What a write says doesn't matter to membership, so an entry is just the term in
// which it was written. Entries are numbered from 1, and their terms never go down.
import ./config { Term }

// Identifies an entry. Index 0, in term 0, is the place before the first one.
pub data Position { term: Term, index: Size }

pub fn Position.is_behind(self, other: Position) -> Bool {
  claim result == ((@term, @index) < (other.term, other.index))

  if @term != other.term { @term < other.term } else { @index < other.index }
}

pub type Log { pub readonly entries: List<Term> = [] }

pub fn Log.empty() -> Log { Log {} }

pub fn Log.size(self) -> Size { @entries.size }

pub fn Log.position(self, index: Size) -> Position {
  require index <= @entries.size

  Position { term: if index == 0 { 0 } else { @entries[index - 1] }, index }
}

pub fn Log.end(self) -> Position { @position(@size()) }

pub fn Log.has(self, position: Position) -> Bool {
  position.index <= @size() and @position(position.index) == position
}

pub fn Log.add(edit self, term: Term, count: Size) { @entries.grow_by(count, term) }

// Whether this log is the earlier one, followed by any number of entries of this term.
pub spec fn Log.continues(self, earlier: Log, term: Term) -> Bool {
  earlier.entries.is_prefix_of(@entries)
    and every at in earlier.size()..@size() { @entries[at] == term }
}

// The last entry that this log could share with one that ends at `end`.
pub fn Log.last_possible_match(self, end: Position) -> Position {
  @position(@entries.first_items(end.index).partition_point(term => term <= end.term))
}

// Stores a primary's entries after the first `start` of these. Returns how many entries of an
// earlier primary had to be dropped to make way.
pub fn Log.merge(edit self, start: Size, entries: [Term]) -> Size {
  require start <= @entries.size
  claim @entries.size >= start + entries.size
  claim every i in 0..start { @entries[i] == (old @entries)[i] }
  claim every i, term in entries { @entries[start + i] == term }

  // If the log changes at all, it ends with these entries, and isn't just the old one cut short.
  claim @entries == old @entries
    or @entries.size == start + entries.size and not @entries.is_prefix_of(old @entries)

  // A late or repeated message removes nothing.
  claim if every i, term in entries { ((old @entries).get(start + i) else term) == term } {
    (old @entries).is_prefix_of(@entries) and result == 0
  }

  var shared: Size = 0
  while shared < entries.size and @entries.get(start + shared) == entries[shared] { shared += 1 }
  if shared == entries.size { return 0 }

  dropped = @size() - (start + shared)
  @entries.truncate(start + shared)
  @entries.extend(entries[shared..])
  dropped
}
