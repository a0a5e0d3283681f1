// Why an entry's index and term identify it, along with all that comes before it: up to any entry,
// a log is a copy of the log of the primary that wrote that entry.
part of history

pub spec fn has_entry(log: [Term], entry: Position) -> Bool {
  0 < entry.index <= log.size and log[entry.index - 1] == entry.term
}

pub spec fn agree(a: [Term], b: [Term], size: Int) -> Bool {
  size <= a.size and size <= b.size and every i in 0..size { a[i] == b[i] }
}

spec fn History.explains_entry(self, log: [Term], at: Int) -> Bool {
  opaque
  0 <= at < log.size
    and @reigns.get(log[at]) is some(reign)
    and agree(log, reign.log.entries, at + 1)
}

pub spec fn History.explains(self, log: [Term]) -> Bool {
  opaque
  every at in 0..log.size { @explains_entry(log, at) }
}

// A primary's log is what it stood with, followed by entries of its own term.
pub spec fn Reign.has_log_of(self, term: Term) -> Bool {
  @opening <= @log.size()
    and (if term == 1 {
      @opening == 0
    } else {
      @opening > 0 and @bid.log_end == @log.position(Size(@opening - 1))
    })
    and every at, written in @log.entries {
      if at + 1 < @opening { written < term } else { written == term }
    }
}

pub proof fn entry_is_a_copy(history: History, log: [Term], entry: Position) {
  require history.explains(log), has_entry(log, entry)
  claim history.reigns.get(entry.term) is some(reign) and agree(log, reign.log.entries, entry.index)
}

pub proof fn logs_match(history: History, a: [Term], b: [Term], entry: Position) {
  require history.explains(a), history.explains(b), has_entry(a, entry), has_entry(b, entry)
  claim agree(a, b, entry.index)
}

// Covers a log that stays as it is, and one that is the start of another.
pub proof fn stays_explained(history: History, later: History, log: [Term], start: [Term]) {
  require history.keeps_reigns_in(later), history.explains(log), start.is_prefix_of(log)
  claim later.explains(start)
}
