// All that has happened in a cluster, as the proof of its safety sees it. None of this is ever run.
//
// A history records what each node stood by in each term, and what each term's primary did. The
// facts in `is_sound` are simple enough for any one node to keep, and the theorems follow from
// them.
part elections, logs, holding, commits, growth

import ../config { Config, Name, Stamp, Term, differ_by_at_most_one, majorities_overlap }
import ../log { Log, Position }

// What a candidate shows the voters.
pub data Bid { candidate: Name, config: Config, log_end: Position }

// A node's vote in one term, and the last configuration and log that it had in that term.
pub data Pledge { vote: Bid?, stamp: Stamp, log: Log }

// The term of one primary.
pub data Reign {
  bid: Bid,
  electors: List<Name>,
  latest: Config,
  previous: Config,  // The one before the latest change, or the latest if there has been none.
  log: Log,
  opening: Size,
  committed: Size,
}

pub spec data History {
  members: List<Name>,
  pledges: SpecMap<(Name, Term), Pledge>,
  reigns: SpecMap<Term, Reign>,
}

pub spec fn History.pledge(self, name: Name, term: Term) -> Pledge {
  @pledges.get((name, term))
    else Pledge { vote: none, stamp: Stamp { term: 1, version: 1 }, log: Log.empty() }
}

pub spec fn History.primary_of(self, term: Term) -> Name? { @reigns.get(term)?.bid.candidate }

pub spec fn Reign.has_changed_voters(self) -> Bool { @previous.stamp != @latest.stamp }

spec fn are_close(a: Config, b: Config) -> Bool {
  opaque
  differ_by_at_most_one(a.voters, b.voters)
}

// Whether a node had this configuration, or a newer one, before it left the term that issued it.
pub spec fn History.has_confirmed(self, name: Name, stamp: Stamp) -> Bool {
  @members.has(name) and not @pledge(name, stamp.term).stamp.is_older_than(stamp)
}

pub spec fn History.is_settled(self, config: Config) -> Bool {
  opaque
  2 * config.voters.count(voter => @has_confirmed(voter, config.stamp)) > config.voters.size
}

// Whether a configuration was followed by a change that has settled.
spec fn History.is_retired(self, config: Config) -> Bool {
  opaque
  any next: Config {
    next.stamp.term == config.stamp.term
      and config.stamp.is_older_than(next.stamp)
      and are_close(config, next)
      and @is_settled(next)
  }
}

pub spec fn History.is_issued(self, config: Config) -> Bool {
  @reigns.get(config.stamp.term) is some(reign)
    and (config == reign.latest or config == reign.previous or @is_retired(config))
}

// Whether these nodes voted for a bid, and are a majority of its voters.
pub spec fn History.has_won(self, bid: Bid, term: Term, electors: [Name]) -> Bool {
  opaque
  @is_issued(bid.config)
    and bid.config.stamp.term < term
    and 2 * bid.config.voters.count(voter => electors.has(voter)) > bid.config.voters.size
    and every elector in electors { @pledge(elector, term).vote == bid }
}

// Whether the voters that elected a primary have settled a configuration of its term.
spec fn History.has_settled_in(self, term: Term, voters: [Name]) -> Bool {
  opaque
  any first: Config {
    first.stamp.term == term and first.voters == voters and @is_settled(first)
  }
}

spec fn History.has_sound_configs(self, term: Term, reign: Reign) -> Bool {
  opaque
  (if term == 1 { reign.electors.is_empty() } else { @has_won(reign.bid, term, reign.electors) })
    and term >= 1
    and reign.latest.stamp.term == term
    and reign.previous.stamp.term == term
    and are_close(reign.previous, reign.latest)
    and if reign.has_changed_voters() {
      reign.previous.stamp.is_older_than(reign.latest.stamp)
        and @is_settled(reign.previous)
        and @has_settled_in(term, reign.bid.config.voters)
    } else {
      reign.previous == reign.latest and reign.latest.voters == reign.bid.config.voters
    }
}

// No node has voted for a configuration that is older than one that it had in an earlier term.
spec fn History.votes_respect_configs(self) -> Bool {
  opaque
  every name: Name {
    every earlier: Term {
      every term: Term {
        if earlier < term and @pledge(name, term).vote is some(bid) {
          not bid.config.stamp.is_older_than(@pledge(name, earlier).stamp)
        }
      }
    }
  }
}

spec fn History.has_sound_log(self, term: Term, reign: Reign) -> Bool {
  reign.has_log_of(term) and @explains(reign.log.entries)
}

pub spec fn History.is_sound(self) -> Bool {
  @votes_respect_configs() and @votes_respect_logs() and every term: Term {
    if @reigns.get(term) is some(reign) {
      @has_sound_configs(term, reign)
        and @has_sound_log(term, reign)
        and @has_sound_commits(term, reign)
    }
  }
}
