// Why every later primary inherits a committed entry, though its electors may be a majority of
// quite other voters.
//
// If no change came between the two terms, the voters that held the entry overlap the electors, as
// in Raft. Otherwise the primary that made the change inherited the entry, and had its own opening
// entry held by a majority first, so the argument starts again from that one.
part of history

// How much of its log a primary has had held by a majority. A change waits for the opening entry.
pub spec fn Reign.secured(self) -> Size {
  if @has_changed_voters() { max(@committed, @opening) } else { @committed }
}

pub spec fn History.is_held_by(self, config: Config, entry: Position) -> Bool {
  opaque
  2 * config.voters.count(voter => @has_held(voter, entry)) > config.voters.size
}

pub spec fn History.has_sound_commits(self, term: Term, reign: Reign) -> Bool {
  opaque
  spec entry = Position { term, index: reign.secured() }
  reign.secured() == 0
    or reign.opening <= reign.secured() <= reign.log.size()
      and (@is_held_by(reign.latest, entry) or @is_held_by(reign.previous, entry))
}

// The entries that this term's primary has called committed.
pub spec fn History.committed_in(self, term: Term) -> [Term] {
  if @reigns.get(term) is some(reign) { reign.log.entries.first_items(reign.committed) } else { [] }
}

pub proof fn stays_held(history: History, later: History, config: Config, entry: Position) {
  require history.keeps_pledges_in(later)
  claim if history.is_held_by(config, entry) { later.is_held_by(config, entry) }
}

proof fn commits_stay_sound(history: History, later: History, term: Term, reign: Reign) {
  require history.keeps_pledges_in(later), history.has_sound_commits(term, reign)
  claim later.has_sound_commits(term, reign)
}

// Some elector held the entry, and so would have refused a log that's behind it.
proof fn winner_has_caught_up(
  history: History,
  term: Term,
  reign: Reign,
  config: Config,
  entry: Position,
) {
  require history.is_sound(),
    history.reigns.get(term) == reign,
    term > 1,
    config.stamp.term == entry.term
  require history.is_current(config, term), history.is_held_by(config, entry)
  require not history.is_passed_over(entry, term - 1)
  claim not reign.bid.log_end.is_behind(entry)

  all_winners_were_current(history, term)
  winner_stays_current(history, reign.bid, term, reign.electors, term)
  current_configs_are_close(history, reign.bid.config, config, term)
  majorities_overlap(
    reign.bid.config,
    config,
    voter => reign.electors.has(voter),
    voter => history.has_held(voter, entry),
  )
}

// Such a log ends in the entry's term, or in a later one whose primary inherited the entry.
proof fn caught_up_log_inherits(history: History, term: Term, reign: Reign, entry: Position) {
  require history.is_sound(), history.reigns.get(term) == reign, term > 1
  require history.reigns.get(entry.term) is some(writer) and has_entry(writer.log.entries, entry)
  require entry.term > 0
  require not history.is_passed_over(entry, term - 1), not reign.bid.log_end.is_behind(entry)
  claim reign.inherits(entry)

  spec end = reign.bid.log_end
  entry_is_a_copy(history, reign.log.entries, end)

  // A later primary's own entries come after all that it inherited.
  prove end.term == entry.term or entry.index < end.index
}

pub proof fn secured_entry_is_inherited(history: History, earlier: Term, term: Term) {
  require history.is_sound(), earlier < term
  decreases term - earlier
  claim history.inherits_secured(earlier, term)

  if history.reigns.get(earlier) is some(writer)
      and history.reigns.get(term) is some(reign)
      and writer.secured() > 0 {
    spec entry = Position { term: earlier, index: writer.secured() }
    prove every between: Term {
      if earlier < between < term {
        history.inherits_secured(earlier, between) and history.inherits_secured(between, term)
      }
    } by {
      secured_entry_is_inherited(history, earlier, between)
      secured_entry_is_inherited(history, between, term)
    }

    if history.has_no_change_between(earlier, term) {
      // No change came between, so the voters that held the entry are still current.
      spec holders = if history.is_held_by(writer.latest, entry) {
        writer.latest
      } else {
        writer.previous
      }

      winner_has_caught_up(history, term, reign, holders, entry)
      caught_up_log_inherits(history, term, reign, entry)
    } else {
      // A primary between them changed the voters, so this one has its log up to its opening entry.
      prove every between: Term {
        if earlier < between < term
            and history.reigns.get(between) is some(changer)
            and changer.has_changed_voters() {
          reign.inherits(entry)
        }
      } by {
        if history.reigns.get(between) is some(changer) {
          entry_is_a_copy(history, reign.log.entries, Position {
            term: between,
            index: changer.secured(),
          })
        }
      }
    }
  }
}

pub spec fn History.inherits_secured(self, earlier: Term, term: Term) -> Bool {
  if @reigns.get(earlier) is some(writer) and @reigns.get(term) is some(reign) {
    writer.secured() == 0 or reign.inherits(Position { term: earlier, index: writer.secured() })
  }
}

pub proof fn commits_are_inherited(history: History, earlier: Term, term: Term) {
  require history.is_sound(), earlier < term
  claim if history.reigns.get(term) is some(reign) {
    history.committed_in(earlier).is_prefix_of(reign.log.entries[..max(reign.opening - 1, 0)])
  }

  secured_entry_is_inherited(history, earlier, term)
  if history.reigns.get(earlier) is some(writer)
      and history.reigns.get(term) is some(reign)
      and writer.committed > 0 {
    entry_is_a_copy(history, reign.log.entries, Position { term: earlier, index: writer.secured() })
  }
}
