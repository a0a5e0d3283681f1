// Why a term has only one winner, though its candidates may have different voters.
//
// Call a configuration current at the start of a term if it's one of its primary's last two, and no
// primary has changed the voters between the two terms. Any two current configurations are within a
// change of each other, so their majorities overlap, and only a current one can win an election.
part of history

spec fn History.has_no_change_between(self, earlier: Term, later: Term) -> Bool {
  every term: Term {
    if earlier < term < later and @reigns.get(term) is some(reign) {
      not reign.has_changed_voters()
    }
  }
}

spec fn History.is_current(self, config: Config, term: Term) -> Bool {
  config.stamp.term < term
    and @reigns.get(config.stamp.term) is some(reign)
    and (config == reign.latest or config == reign.previous)
    and @has_no_change_between(config.stamp.term, term)
}

spec fn History.winners_were_current(self, before: Term) -> Bool {
  every term: Term {
    if 1 < term < before and @reigns.get(term) is some(reign) {
      @is_current(reign.bid.config, term)
    }
  }
}

proof fn current_configs_are_close(history: History, a: Config, b: Config, term: Term) {
  require history.is_sound(), history.winners_were_current(term)
  require history.is_current(a, term), history.is_current(b, term)
  decreases term
  claim are_close(a, b)

  // The later of the two has the voters that its primary was elected with.
  spec earlier = if a.stamp.term <= b.stamp.term { a } else { b }
  spec later = if a.stamp.term <= b.stamp.term { b } else { a }

  if earlier.stamp.term < later.stamp.term and history.reigns.get(later.stamp.term) is some(reign) {
    current_configs_are_close(history, earlier, reign.bid.config, later.stamp.term)
  }
}

// Some elector would have confirmed the settled configuration, and so refused the bid.
proof fn winner_is_not_behind(
  history: History,
  bid: Bid,
  term: Term,
  electors: [Name],
  settled: Config,
) {
  require history.is_sound(), history.has_won(bid, term, electors)
  require history.is_settled(settled), settled.stamp.term < term, are_close(bid.config, settled)
  claim not bid.config.stamp.is_older_than(settled.stamp)

  majorities_overlap(
    bid.config,
    settled,
    voter => electors.has(voter),
    voter => history.has_confirmed(voter, settled.stamp),
  )
}

// A winner's configuration was current at the start of each term from the next one to its own.
proof fn winner_stays_current(history: History, bid: Bid, term: Term, electors: [Name], at: Term) {
  require history.is_sound(), history.has_won(bid, term, electors)
  require bid.config.stamp.term < at <= term, history.winners_were_current(at)
  decreases at
  claim history.is_current(bid.config, at)

  spec last = Term(at - 1)
  if last == bid.config.stamp.term {
    // It was one of its own term's last two, as no change from it has settled.
    prove every next: Config {
      if next.stamp.term == last and are_close(bid.config, next) and history.is_settled(next) {
        not bid.config.stamp.is_older_than(next.stamp)
      }
    } by {
      winner_is_not_behind(history, bid, term, electors, next)
    }
  } else {
    winner_stays_current(history, bid, term, electors, last)
    if history.reigns.get(last) is some(reign) {
      current_configs_are_close(history, bid.config, reign.bid.config, last)

      // Had this primary changed the voters, its first configuration would have settled, and some
      // elector would have refused the bid for being older.
      prove every first: Config {
        if first.stamp.term == last and first.voters == reign.bid.config.voters {
          not history.is_settled(first)
        }
      } by {
        // The electors overlap with those who would have confirmed it.
        winner_is_not_behind(history, bid, term, electors, first)
      }
    }
  }
}

proof fn all_winners_were_current(history: History, before: Term) {
  require history.is_sound()
  decreases before
  claim history.winners_were_current(before)

  if before > 2 {
    spec last = Term(before - 1)
    all_winners_were_current(history, last)
    if history.reigns.get(last) is some(reign) {
      winner_stays_current(history, reign.bid, last, reign.electors, last)
    }
  }
}

pub proof fn term_has_one_winner(history: History, bid: Bid, term: Term, electors: [Name]) {
  require history.is_sound(), history.has_won(bid, term, electors)
  claim if history.reigns.get(term) is some(reign) { reign.bid == bid }

  if history.reigns.get(term) is some(reign) {
    all_winners_were_current(history, term)
    winner_stays_current(history, bid, term, electors, term)
    current_configs_are_close(history, bid.config, reign.bid.config, term)
    majorities_overlap(
      bid.config,
      reign.bid.config,
      voter => electors.has(voter),
      voter => reign.electors.has(voter),
    )
  }
}
