// What it means to have acknowledged an entry. A node keeps it, and votes for no log that is behind
// it, unless a later primary was elected without it.
part of history

// Whether a node had this entry before it left the term that the entry was written in.
pub spec fn History.has_held(self, name: Name, entry: Position) -> Bool {
  @members.has(name) and has_entry(@pledge(name, entry.term).log.entries, entry)
}

// Whether a node has held each entry that this term's primary wrote, up to an index.
pub spec fn History.has_acknowledged(self, name: Name, term: Term, up_to: Size) -> Bool {
  opaque
  @reigns.get(term) is some(reign) and up_to <= reign.log.size() and every index: Size {
    if max(reign.opening, 1) <= index <= up_to { @has_held(name, Position { term, index }) }
  }
}

pub spec fn Reign.inherits(self, entry: Position) -> Bool {
  entry.index < @opening and has_entry(@log.entries, entry)
}

pub spec fn History.is_passed_over(self, entry: Position, by_term: Int) -> Bool {
  opaque
  any term: Term {
    entry.term < term <= by_term and @reigns.get(term) is some(reign) and not reign.inherits(entry)
  }
}

// A vote that comes after the election is over counts for nothing.
spec fn History.is_too_late(self, name: Name, term: Term) -> Bool {
  @reigns.get(term) is some(reign) and not reign.electors.has(name)
}

spec fn History.vote_respects(self, name: Name, term: Term, entry: Position) -> Bool {
  if entry.term < term and @has_held(name, entry) and @pledge(name, term).vote is some(bid) {
    not bid.log_end.is_behind(entry) or @is_passed_over(entry, term - 1) or @is_too_late(name, term)
  }
}

spec fn History.votes_respect_logs(self) -> Bool {
  opaque
  every name: Name {
    every term: Term {
      every entry: Position { @vote_respects(name, term, entry) }
    }
  }
}

// Whether a node that is now in this term still has what it held, or has good reason not to.
pub spec fn History.log_is_kept_by(self, name: Name, term: Term) -> Bool {
  opaque
  every entry: Position {
    if @has_held(name, entry) {
      entry.term <= term
        and (has_entry(@pledge(name, term).log.entries, entry) or @is_passed_over(entry, term))
    }
  }
}

pub proof fn log_stays_kept(history: History, later: History, name: Name, term: Term) {
  require history.is_sound(), history.keeps_reigns_in(later), history.log_is_kept_by(name, term)
  require later.members == history.members
  require every other: Term { later.pledge(name, other) == history.pledge(name, other) }
  claim later.log_is_kept_by(name, term)
}
