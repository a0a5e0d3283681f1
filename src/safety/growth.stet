// How a history grows, and why it stays sound. One node acts at a time. It updates its pledge, and
// then its reign if it's a primary.
part of history

pub spec fn History.with_pledge(self, name: Name, term: Term, pledge: Pledge) -> History {
  History { ..self, pledges: @pledges.with_entry((name, term), pledge) }
}

pub spec fn History.with_reign(self, term: Term, reign: Reign) -> History {
  History { ..self, reigns: @reigns.with_entry(term, reign) }
}

spec fn Pledge.leads_to(self, later: Pledge) -> Bool {
  (@vote is none or later.vote == @vote) and not later.stamp.is_older_than(@stamp)
}

spec fn Reign.leads_to(self, later: Reign) -> Bool {
  later.bid == @bid
    and later.electors == @electors
    and later.opening == @opening
    and later.committed >= @committed
    and @log.entries.is_prefix_of(later.log.entries)
}

pub spec fn History.keeps_pledges_in(self, later: History) -> Bool {
  later.members == @members and every name: Name {
    (every term: Term { @pledge(name, term).leads_to(later.pledge(name, term)) })
      and every entry: Position {
        if @has_held(name, entry) { later.has_held(name, entry) }
      }
  }
}

pub spec fn History.keeps_reigns_in(self, later: History) -> Bool {
  every term: Term {
    if @reigns.get(term) is some(reign) {
      later.reigns.get(term) is some(next) and reign.leads_to(next)
    }
  }
}

// Whether nothing that has happened is taken back in the later history.
pub spec fn History.leads_to(self, later: History) -> Bool {
  @keeps_pledges_in(later)
    and (every config: Config {
      if @is_issued(config) { later.is_issued(config) }
    })
    and @keeps_reigns_in(later)
}

pub proof fn stays_settled(history: History, later: History) {
  require history.keeps_pledges_in(later)
  claim every config: Config {
    if history.is_settled(config) { later.is_settled(config) }
  } by {
    unfold history.is_settled(config)
    unfold later.is_settled(config)
    prove every voter in config.voters {
      if history.has_confirmed(voter, config.stamp) { later.has_confirmed(voter, config.stamp) }
    }
  }

  claim every config: Config {
    if history.is_retired(config) { later.is_retired(config) }
  } by {
    unfold history.is_retired(config)
    unfold later.is_retired(config)
  }
}

proof fn win_stands(history: History, later: History, bid: Bid, term: Term, electors: [Name]) {
  require history.leads_to(later), history.has_won(bid, term, electors)
  claim later.has_won(bid, term, electors)

  unfold history.has_won(bid, term, electors)
  unfold later.has_won(bid, term, electors)
}

proof fn configs_stay_sound(history: History, later: History, term: Term, reign: Reign) {
  require history.leads_to(later), history.has_sound_configs(term, reign)
  claim later.has_sound_configs(term, reign)

  unfold history.has_sound_configs(term, reign)
  unfold later.has_sound_configs(term, reign)
  stays_settled(history, later)
  if term != 1 { win_stands(history, later, reign.bid, term, reign.electors) }
  if reign.has_stepped() {
    unfold history.has_settled_in(term, reign.bid.config.voters)
    unfold later.has_settled_in(term, reign.bid.config.voters)
    prove later.has_settled_in(term, reign.bid.config.voters)
  }
}

// Whether a node that is now in this term is true to all that it has pledged.
pub spec fn History.is_kept_by(self, name: Name, term: Term) -> Bool {
  opaque
  every other: Term {
    not @pledge(name, term).stamp.is_older_than(@pledge(name, other).stamp)
      and (other <= term or @pledge(name, other).vote is none)
  }
}

// Whether a node that was in the term `from` may make this pledge.
pub spec fn History.allows_pledge(
  self,
  name: Name,
  from: Term,
  term: Term,
  pledge: Pledge,
) -> Bool {
  spec before = @pledge(name, from)
  from <= term
    and not pledge.stamp.is_older_than(before.stamp)
    and (every entry: Position {
      if has_entry(before.log.entries, entry) and not has_entry(pledge.log.entries, entry) {
        entry.term < term and @is_passed_over(entry, term)
      }
    })
    and (pledge.vote == @pledge(name, term).vote
      or @pledge(name, term).vote is none
        and pledge.vote is some(bid)
        and not bid.config.stamp.is_older_than(before.stamp)
        and every entry: Position {
          if has_entry(before.log.entries, entry) { not bid.log_end.is_behind(entry) }
        })
}

proof fn pledging_keeps_log(history: History, name: Name, from: Term, term: Term, pledge: Pledge) {
  require history.is_sound(), history.log_is_kept_by(name, from)
  require history.allows_pledge(name, from, term, pledge)

  spec later = history.with_pledge(name, term, pledge)
  claim later.log_is_kept_by(name, term)
  claim every entry: Position {
    if history.has_held(name, entry) { later.has_held(name, entry) }
  }

  unfold history.log_is_kept_by(name, from)
  prove every entry: Position {
    if history.is_passed_over(entry, from) or history.is_passed_over(entry, term) {
      entry.term < term and later.is_passed_over(entry, term)
    }
  } by {
    stays_passed_over(history, later, entry, from, term)
    stays_passed_over(history, later, entry, term, term)
    unfold later.is_passed_over(entry, term)
  }

  unfold later.log_is_kept_by(name, term)
}

proof fn new_vote_respects_log(
  history: History,
  name: Name,
  from: Term,
  term: Term,
  pledge: Pledge,
  entry: Position,
) {
  require history.is_sound(), history.log_is_kept_by(name, from)
  require history.allows_pledge(name, from, term, pledge)
  require history.pledge(name, term).vote is none, history.has_held(name, entry)
  claim if pledge.vote is some(bid) {
    not bid.log_end.is_behind(entry)
      or history.is_passed_over(entry, term - 1)
      or history.is_too_late(name, term)
  }

  unfold history.log_is_kept_by(name, from)
  if history.reigns.get(term) is some(reign) {
    unfold history.has_sound_configs(term, reign)
    unfold history.has_won(reign.bid, term, reign.electors)
    prove history.is_too_late(name, term)
  } else {
    unfold history.is_passed_over(entry, from)
    unfold history.is_passed_over(entry, term - 1)
  }
}

proof fn pledging_respects_logs(
  history: History,
  name: Name,
  from: Term,
  term: Term,
  pledge: Pledge,
  voter: Name,
  voted_in: Term,
  entry: Position,
) {
  require history.is_sound(), history.is_kept_by(name, from), history.log_is_kept_by(name, from)
  require history.allows_pledge(name, from, term, pledge)

  spec later = history.with_pledge(name, term, pledge)
  claim later.vote_respects(voter, voted_in, entry)

  prove history.vote_respects(voter, voted_in, entry) by { unfold history.votes_respect_logs() }
  prove voted_in <= term or history.pledge(name, voted_in).vote is none by {
    unfold history.is_kept_by(name, from)
  }

  stays_passed_over(history, later, entry, voted_in - 1, voted_in - 1)
  if history.pledge(name, term).vote is none and history.has_held(name, entry) {
    new_vote_respects_log(history, name, from, term, pledge, entry)
  }
}

pub proof fn pledging_is_sound(
  history: History,
  name: Name,
  from: Term,
  term: Term,
  pledge: Pledge,
) {
  require history.is_sound(), history.is_kept_by(name, from), history.log_is_kept_by(name, from)
  require history.allows_pledge(name, from, term, pledge)

  spec later = history.with_pledge(name, term, pledge)
  claim history.leads_to(later)
  claim later.is_kept_by(name, term), later.log_is_kept_by(name, term)
  claim later.is_sound()

  unfold history.is_kept_by(name, from)
  pledging_keeps_log(history, name, from, term, pledge)
  prove history.keeps_pledges_in(later)
  stays_settled(history, later)
  prove history.leads_to(later)
  prove later.is_kept_by(name, term) by { unfold later.is_kept_by(name, term) }
  prove every voter: Name {
    every voted_in: Term {
      every entry: Position { later.vote_respects(voter, voted_in, entry) }
    }
  } by {
    pledging_respects_logs(history, name, from, term, pledge, voter, voted_in, entry)
  }

  prove later.votes_respect_logs() by { unfold later.votes_respect_logs() }
  prove later.votes_respect_configs() by {
    unfold history.votes_respect_configs()
    unfold later.votes_respect_configs()
  }

  prove every other: Term {
    if history.reigns.get(other) is some(reign) {
      later.has_sound_configs(other, reign)
        and later.has_sound_log(other, reign)
        and later.has_sound_commits(other, reign)
    }
  } by {
    if history.reigns.get(other) is some(reign) {
      configs_stay_sound(history, later, other, reign)
      stays_explained(history, later, reign.log.entries, reign.log.entries)
      commits_stay_sound(history, later, other, reign)
    }
  }
}

// Whether a primary may take office with this record of its term, or update the record to this.
pub spec fn History.allows_reign(self, term: Term, next: Reign) -> Bool {
  next.latest.stamp.term == term
    and next.has_log_of(term)
    and @has_sound_commits(term, next)
    and match @reigns.get(term) {
      none => @has_won(next.bid, term, next.electors)
        and next.latest.voters == next.bid.config.voters
        and next.previous == next.latest
        and @explains(next.log.entries[..max(next.opening - 1, 0)])
        and term > 1
      some(reign) => reign.leads_to(next)
        and if next.latest == reign.latest {
          next.previous == reign.previous
        } else {
          next.previous == reign.latest
            and @is_settled(reign.latest)
            and reign.latest.stamp.is_older_than(next.latest.stamp)
            and differ_by_at_most_one(reign.latest.voters, next.latest.voters)
        }
    }
}

proof fn reigning_takes_nothing_back(history: History, term: Term, next: Reign) {
  require history.is_sound(), history.allows_reign(term, next)
  claim history.leads_to(history.with_reign(term, next))

  spec later = history.with_reign(term, next)
  stays_settled(history, later)
  if history.reigns.get(term) is some(reign)
      and next.latest != reign.latest
      and reign.has_stepped() {
    unfold history.has_sound_configs(term, reign)
    prove later.is_settled(reign.latest) and are_close(reign.previous, reign.latest)
    prove later.is_retired(reign.previous) by { unfold later.is_retired(reign.previous) }
  }

  if history.reigns.get(term) is some(reign) { unfold history.has_sound_configs(term, reign) }
}

proof fn new_configs_are_sound(history: History, term: Term, next: Reign) {
  require history.is_sound(), history.allows_reign(term, next)
  claim history.has_sound_configs(term, next)

  unfold history.has_sound_configs(term, next)
  prove are_close(next.latest, next.latest) by { unfold are_close(next.latest, next.latest) }
  if history.reigns.get(term) is some(reign) {
    unfold history.has_sound_configs(term, reign)
    if next.latest != reign.latest {
      unfold are_close(next.previous, next.latest)
      prove history.has_settled_in(term, reign.bid.config.voters) by {
        if not reign.has_stepped() { unfold history.has_settled_in(term, reign.bid.config.voters) }
      }
    }
  } else {
    unfold history.has_won(next.bid, term, next.electors)
  }
}

proof fn logs_stay_sound(history: History, term: Term, next: Reign, other: Term) {
  require history.is_sound(), history.allows_reign(term, next)

  spec later = history.with_reign(term, next)
  claim if later.reigns.get(other) is some(reign) { later.has_sound_log(other, reign) }

  prove history.keeps_reigns_in(later)
  if history.reigns.get(other) is some(reign) {
    stays_explained(history, later, reign.log.entries, reign.log.entries)
    if other == term { own_log_is_explained(later, term, next, reign.log.entries) }
  } else if other == term {
    spec inherited = next.log.entries[..max(next.opening - 1, 0)]
    stays_explained(history, later, inherited, inherited)
    own_log_is_explained(later, term, next, inherited)
  }
}

pub proof fn reigning_is_sound(history: History, term: Term, next: Reign) {
  require history.is_sound(), history.allows_reign(term, next)

  spec later = history.with_reign(term, next)
  claim history.leads_to(later)
  claim later.is_sound()

  reigning_takes_nothing_back(history, term, next)
  new_configs_are_sound(history, term, next)
  prove every voter: Name {
    every voted_in: Term {
      every entry: Position { later.vote_respects(voter, voted_in, entry) }
    }
  } by {
    prove history.vote_respects(voter, voted_in, entry) by { unfold history.votes_respect_logs() }
    stays_passed_over(history, later, entry, voted_in - 1, voted_in - 1)
  }

  prove later.votes_respect_logs() by { unfold later.votes_respect_logs() }
  prove later.votes_respect_configs() by {
    unfold history.votes_respect_configs()
    unfold later.votes_respect_configs()
  }

  prove every other: Term {
    if later.reigns.get(other) is some(reign) {
      later.has_sound_configs(other, reign) and later.has_sound_commits(other, reign)
    }
  } by {
    if later.reigns.get(other) is some(reign) {
      configs_stay_sound(history, later, other, reign)
      commits_stay_sound(history, later, other, reign)
    }
  }

  prove every other: Term {
    if later.reigns.get(other) is some(reign) { later.has_sound_log(other, reign) }
  } by {
    logs_stay_sound(history, term, next, other)
  }
}
