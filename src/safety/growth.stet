// How a history grows, and why it stays sound. One node acts at a time. It updates its pledge, and
// then its reign if it's a primary.
part of history

pub spec fn History.with_pledge(self, name: Name, term: Term, pledge: Pledge) -> History {
  History { ..self, pledges: @pledges.with_entry((name, term), pledge) }
}

pub spec fn History.with_reign(self, term: Term, reign: Reign) -> History {
  History { ..self, reigns: @reigns.with_entry(term, reign) }
}

spec fn Pledge.leads_to(self, later: Pledge) -> Bool {
  (@vote is none or later.vote == @vote) and not later.stamp.is_older_than(@stamp)
}

spec fn Reign.leads_to(self, later: Reign) -> Bool {
  later.bid == @bid
    and later.electors == @electors
    and later.opening == @opening
    and later.committed >= @committed
    and @log.entries.is_prefix_of(later.log.entries)
}

pub spec fn History.keeps_pledges_in(self, later: History) -> Bool {
  later.members == @members and every name: Name {
    (every term: Term { @pledge(name, term).leads_to(later.pledge(name, term)) })
      and every entry: Position {
        if @has_held(name, entry) { later.has_held(name, entry) }
      }
  }
}

pub spec fn History.keeps_reigns_in(self, later: History) -> Bool {
  every term: Term {
    if @reigns.get(term) is some(reign) {
      later.reigns.get(term) is some(next) and reign.leads_to(next)
    }
  }
}

// Whether nothing that has happened is taken back in the later history.
pub spec fn History.leads_to(self, later: History) -> Bool {
  @keeps_pledges_in(later)
    and (every config: Config {
      if @is_issued(config) { later.is_issued(config) }
    })
    and @keeps_reigns_in(later)
}

pub proof fn stays_settled(history: History, later: History) {
  require history.keeps_pledges_in(later)
  claim every config: Config {
    if history.is_settled(config) { later.is_settled(config) }
  }

  claim every config: Config {
    if history.is_retired(config) { later.is_retired(config) }
  }
}

proof fn configs_stay_sound(history: History, later: History, term: Term, reign: Reign) {
  require history.leads_to(later), history.has_sound_configs(term, reign)
  claim later.has_sound_configs(term, reign)

  unfold history.has_sound_configs(term, reign)
}

// Whether a node that is now in this term is true to all that it has pledged.
pub spec fn History.is_kept_by(self, name: Name, term: Term) -> Bool {
  opaque
  every other: Term {
    not @pledge(name, term).stamp.is_older_than(@pledge(name, other).stamp)
      and (other <= term or @pledge(name, other).vote is none)
  }
}

// Whether a node that was in the term `from` may make this pledge.
pub spec fn History.allows_pledge(
  self,
  name: Name,
  from: Term,
  term: Term,
  pledge: Pledge,
) -> Bool {
  spec before = @pledge(name, from)
  from <= term
    and not pledge.stamp.is_older_than(before.stamp)
    and (every entry: Position {
      if has_entry(before.log.entries, entry) and not has_entry(pledge.log.entries, entry) {
        entry.term < term and @is_passed_over(entry, term)
      }
    })
    and (pledge.vote == @pledge(name, term).vote
      or @pledge(name, term).vote is none
        and pledge.vote is some(bid)
        and not bid.config.stamp.is_older_than(before.stamp)
        and every entry: Position {
          if has_entry(before.log.entries, entry) { not bid.log_end.is_behind(entry) }
        })
}

proof fn new_vote_respects_log(
  history: History,
  name: Name,
  from: Term,
  term: Term,
  pledge: Pledge,
  entry: Position,
) {
  require history.is_sound(), history.log_is_kept_by(name, from)
  require history.allows_pledge(name, from, term, pledge)
  require history.pledge(name, term).vote is none, history.has_held(name, entry)
  claim if pledge.vote is some(bid) {
    not bid.log_end.is_behind(entry)
      or history.is_passed_over(entry, term - 1)
      or history.is_too_late(name, term)
  }
}

proof fn pledging_respects_logs(
  history: History,
  name: Name,
  from: Term,
  term: Term,
  pledge: Pledge,
  voter: Name,
  voted_in: Term,
  entry: Position,
) {
  require history.is_sound(), history.is_kept_by(name, from), history.log_is_kept_by(name, from)
  require history.allows_pledge(name, from, term, pledge)

  spec later = history.with_pledge(name, term, pledge)
  claim later.vote_respects(voter, voted_in, entry)

  // The case that matters is a new vote from a node that has held the entry.
  if history.pledge(name, term).vote is none and history.has_held(name, entry) {
    new_vote_respects_log(history, name, from, term, pledge, entry)
  }
}

pub proof fn pledging_is_sound(
  history: History,
  name: Name,
  from: Term,
  term: Term,
  pledge: Pledge,
) {
  require history.is_sound(), history.is_kept_by(name, from), history.log_is_kept_by(name, from)
  require history.allows_pledge(name, from, term, pledge)

  spec later = history.with_pledge(name, term, pledge)
  claim history.leads_to(later)
  claim later.is_kept_by(name, term), later.log_is_kept_by(name, term)
  claim later.is_sound()

  stays_settled(history, later)
  prove every voter: Name {
    every voted_in: Term {
      every entry: Position { later.vote_respects(voter, voted_in, entry) }
    }
  } by {
    pledging_respects_logs(history, name, from, term, pledge, voter, voted_in, entry)
  }

  prove every other: Term {
    if history.reigns.get(other) is some(reign) {
      later.has_sound_configs(other, reign)
        and later.has_sound_log(other, reign)
        and later.has_sound_commits(other, reign)
    }
  } by {
    if history.reigns.get(other) is some(reign) {
      configs_stay_sound(history, later, other, reign)
      stays_explained(history, later, reign.log.entries, reign.log.entries)
      commits_stay_sound(history, later, other, reign)
    }
  }
}

// Whether a primary may take office with this record of its term, or update the record to this.
pub spec fn History.allows_reign(self, term: Term, next: Reign) -> Bool {
  next.latest.stamp.term == term
    and next.has_log_of(term)
    and @has_sound_commits(term, next)
    and match @reigns.get(term) {
      none => @has_won(next.bid, term, next.electors)
        and next.latest.voters == next.bid.config.voters
        and next.previous == next.latest
        and @explains(next.log.entries[..max(next.opening - 1, 0)])
        and term > 1
      some(reign) => reign.leads_to(next)
        and if next.latest == reign.latest {
          next.previous == reign.previous
        } else {
          next.previous == reign.latest
            and @is_settled(reign.latest)
            and reign.latest.stamp.is_older_than(next.latest.stamp)
            and differ_by_at_most_one(reign.latest.voters, next.latest.voters)
        }
    }
}

proof fn reigning_takes_nothing_back(history: History, term: Term, next: Reign) {
  require history.is_sound(), history.allows_reign(term, next)
  claim history.leads_to(history.with_reign(term, next))
}

proof fn logs_stay_sound(history: History, term: Term, next: Reign, other: Term) {
  require history.is_sound(), history.allows_reign(term, next)

  spec later = history.with_reign(term, next)
  claim if later.reigns.get(other) is some(reign) { later.has_sound_log(other, reign) }

  if history.reigns.get(other) is some(reign) {
    stays_explained(history, later, reign.log.entries, reign.log.entries)
  }
}

pub proof fn reigning_is_sound(history: History, term: Term, next: Reign) {
  require history.is_sound(), history.allows_reign(term, next)

  spec later = history.with_reign(term, next)
  claim history.leads_to(later)
  claim later.is_sound()

  reigning_takes_nothing_back(history, term, next)
  prove every voter: Name {
    every voted_in: Term {
      every entry: Position { later.vote_respects(voter, voted_in, entry) }
    }
  }

  prove every other: Term {
    if later.reigns.get(other) is some(reign) {
      later.has_sound_configs(other, reign) and later.has_sound_commits(other, reign)
    }
  } by {
    if later.reigns.get(other) is some(reign) { configs_stay_sound(history, later, other, reign) }
  }

  prove every other: Term {
    if later.reigns.get(other) is some(reign) { later.has_sound_log(other, reign) }
  } by {
    logs_stay_sound(history, term, next, other)
  }
}
