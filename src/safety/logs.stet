// Why an entry's index and term identify it, along with all that comes before it: up to any entry,
// a log is a copy of the log of the primary that wrote that entry.
part of history

pub spec fn has_entry(log: [Term], entry: Position) -> Bool {
  0 < entry.index <= log.size and log[entry.index - 1] == entry.term
}

pub spec fn agree(a: [Term], b: [Term], size: Int) -> Bool {
  size <= a.size and size <= b.size and every i in 0..size { a[i] == b[i] }
}

spec fn History.explains_entry(self, log: [Term], at: Int) -> Bool {
  opaque
  0 <= at < log.size
    and @reigns.get(log[at]) is some(reign)
    and agree(log, reign.log.entries, at + 1)
}

pub spec fn History.explains(self, log: [Term]) -> Bool {
  opaque
  every at in 0..log.size { @explains_entry(log, at) }
}

// A primary's log is what it stood with, followed by entries of its own term.
pub spec fn Reign.has_log_of(self, term: Term) -> Bool {
  @opening <= @log.size()
    and (if term == 1 {
      @opening == 0
    } else {
      @opening > 0 and @bid.log_end == @log.position(Size(@opening - 1))
    })
    and every at, written in @log.entries {
      if at + 1 < @opening { written < term } else { written == term }
    }
}

pub proof fn entry_is_a_copy(history: History, log: [Term], entry: Position) {
  require history.explains(log), has_entry(log, entry)
  claim history.reigns.get(entry.term) is some(reign) and agree(log, reign.log.entries, entry.index)

  unfold history.explains(log)
  prove history.explains_entry(log, entry.index - 1)
  unfold history.explains_entry(log, entry.index - 1)
}

pub proof fn logs_match(history: History, a: [Term], b: [Term], entry: Position) {
  require history.explains(a), history.explains(b), has_entry(a, entry), has_entry(b, entry)
  claim agree(a, b, entry.index)

  entry_is_a_copy(history, a, entry)
  entry_is_a_copy(history, b, entry)
}

// Covers a log that stays as it is, and one that is the start of another.
pub proof fn stays_explained(history: History, later: History, log: [Term], start: [Term]) {
  require history.keeps_reigns_in(later), history.explains(log), start.is_prefix_of(log)
  claim later.explains(start)

  unfold history.explains(log)
  prove every at in 0..start.size { later.explains_entry(start, at) } by {
    prove history.explains_entry(log, at)
    unfold history.explains_entry(log, at)
    unfold later.explains_entry(start, at)
  }

  unfold later.explains(start)
}

// A primary's own entries are explained by its own log.
proof fn own_log_is_explained(history: History, term: Term, reign: Reign, start: [Term]) {
  require history.reigns.get(term) == reign,
    history.explains(start),
    start.is_prefix_of(reign.log.entries)
  require every at in start.size..reign.log.size() { reign.log.entries[at] == term }
  claim history.explains(reign.log.entries)

  unfold history.explains(start)
  prove every at in 0..reign.log.size() { history.explains_entry(reign.log.entries, at) } by {
    unfold history.explains_entry(reign.log.entries, at)
    if at < start.size {
      prove history.explains_entry(start, at)
      unfold history.explains_entry(start, at)
    }
  }

  unfold history.explains(reign.log.entries)
}
