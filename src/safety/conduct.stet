// Ties the real nodes and messages to a history: what it means for them to fit one, and why a node
// that acts lawfully leaves everything fitting the next one.
part messages, recording, evidence

import ../config { Config, Name, Stamp, Term, differ_by_at_most_one }
import ../log { Log, Position }
import ../message { Message }
import ../node {
  Election, Node, commits_by_majority, has_granted, is_own_work, is_reaction, majority_holds,
  stays_primary,
}
import ../primary { Primary }
import ./history {
  Bid, History, Pledge, Reign, commits_are_inherited, entry_is_a_copy, has_entry, log_stays_kept,
  logs_match, pledging_is_sound, reigning_is_sound, secured_entry_is_inherited, stays_explained,
  stays_held, stays_settled, term_has_one_winner,
}

pub spec fn bid_of(node: Node) -> Bid {
  Bid { candidate: node.name, config: node.config, log_end: node.log.end() }
}

// A new cluster's nodes count as having voted in term 1, though there was no election.
spec fn vote_fits(history: History, node: Node) -> Bool {
  spec vote = history.pledge(node.name, node.term).vote
  match node.voted_for {
    none => vote is none
    some(candidate) => node.term == 1
      or vote is some(bid)
        and bid.candidate == candidate
        and history.pledge(candidate, node.term).vote == bid
  }
}

spec fn candidate_fits(history: History, node: Node, election: Election) -> Bool {
  node.config.stamp.term < node.term
    and history.pledge(node.name, node.term).vote == bid_of(node)
    and every voter in election.granted { history.pledge(voter, node.term).vote == bid_of(node) }
}

spec fn primary_fits(history: History, node: Node, primary: Primary) -> Bool {
  history.reigns.get(node.term) is some(reign)
    and reign.bid.candidate == node.name
    and reign.latest == node.config
    and reign.log == node.log
    and reign.opening == primary.opening
    and reign.committed == primary.committed
    and (every name in primary.confirmed { history.has_confirmed(name, node.config.stamp) })
    and every name: Name {
      history.has_acknowledged(name, node.term, primary.held_by(name))
    }
}

// A node has only won terms that it has reached, and isn't still standing in.
spec fn wins_fit(history: History, node: Node) -> Bool {
  every term: Term {
    if history.reigns.get(term) is some(reign) and reign.bid.candidate == node.name {
      term < node.term or term == node.term and node.role is not :candidate(_)
    }
  }
}

pub spec fn node_fits(history: History, node: Node) -> Bool {
  opaque
  node.config.stamp.term >= 1
    and history.members.has(node.name)
    and history.is_kept_by(node.name, node.term)
    and history.log_is_kept_by(node.name, node.term)
    and history.pledge(node.name, node.term).stamp == node.config.stamp
    and history.pledge(node.name, node.term).log == node.log
    and history.is_issued(node.config)
    and history.explains(node.log.entries)
    and (every written in node.log.entries { written <= node.term })
    and vote_fits(history, node)
    and wins_fit(history, node)
    and match node.role {
      :follower => true
      :candidate(election) => candidate_fits(history, node, election)
      :primary(primary) => primary_fits(history, node, primary)
    }
}

// Whether all that a message says is backed by the history. That stays so however late it arrives.
pub spec fn message_fits(history: History, message: Message) -> Bool {
  opaque
  spec vote = history.pledge(message.from, message.term).vote
  message.from != message.to and match message.body {
    :vote_request(config, log_end) => message.term > 1
      and history.is_issued(config)
      and vote == Bid { candidate: message.from, config, log_end }
    :vote(config, answer) => history.is_issued(config)
      and (answer is :refused(_)
        or vote is not none and vote == history.pledge(message.to, message.term).vote)
    :config(config, _) => history.is_issued(config)
    :config_held(stamp, _) =>
      stamp.term != message.term or history.has_confirmed(message.from, stamp)
    :entries(previous, entries) => history.reigns.get(message.term) is some(reign)
      and reign.log.has(previous)
      and entries.is_prefix_of(reign.log.entries[previous.index..])
    :entries_held(up_to) => history.has_acknowledged(message.from, message.term, up_to)
    :log_differs(_) | :term_is_over => true
  }
}

// What a node may do

spec fn has_new_vote(before: Node, after: Node) -> Bool {
  after.voted_for is not none and (after.term != before.term or before.voted_for is none)
}

pub spec fn votes_lawfully(history: History, before: Node, after: Node) -> Bool {
  if has_new_vote(before, after) and after.voted_for is some(candidate) {
    if candidate == after.name {
      after.term > before.term
    } else {
      history.pledge(candidate, after.term).vote is some(bid)
        and bid.candidate == candidate
        and not bid.config.stamp.is_older_than(before.config.stamp)
        and not bid.log_end.is_behind(before.log.end())
    }
  } else {
    after.term != before.term or after.voted_for == before.voted_for
  }
}

// Whether this voter is for the candidate, which was standing already or has just stood.
pub spec fn supports(history: History, before: Node, after: Node, voter: Name) -> Bool {
  if after.term == before.term {
    history.pledge(voter, after.term).vote == bid_of(before)
  } else {
    voter == after.name
  }
}

spec fn is_standing(before: Node, after: Node) -> Bool {
  if after.term == before.term {
    before.role is :candidate(_)
  } else {
    after.voted_for == after.name
  }
}

pub spec fn takes_office_lawfully(
  history: History,
  before: Node,
  after: Node,
  primary: Primary,
) -> Bool {
  spec voters = before.config.voters
  is_standing(before, after)
    and 2 * voters.count(voter => supports(history, before, after, voter)) > voters.size
    and after.config.voters == voters
    and primary.confirmed == [after.name]
    and (every name: Name { name == after.name or primary.held_by(name) == 0 })
    and after.log.size() == before.log.size() + 1
    and primary.opening == after.log.size()
}

pub spec fn serves_lawfully(history: History, before: Node, after: Node, primary: Primary) -> Bool {
  before.role is :primary(earlier)
    and (after.config == before.config
      or history.is_settled(before.config)
        and majority_holds(before.config, earlier, max(earlier.committed, earlier.opening))
        and before.config.stamp.is_older_than(after.config.stamp)
        and differ_by_at_most_one(before.config.voters, after.config.voters))
    and primary.opening == earlier.opening
    and (every name: Name {
      name == after.name or history.has_acknowledged(name, after.term, primary.held_by(name))
    })
    and every name in primary.confirmed {
      name == after.name or history.has_confirmed(name, after.config.stamp)
    }
}

// A follower's log only changes by copying more of its primary's.
pub spec fn stores_lawfully(history: History, before: Node, after: Node) -> Bool {
  after.log == before.log
    or history.reigns.get(after.term) is some(reign)
      and after.log.entries.is_prefix_of(reign.log.entries)
      and not after.log.entries.is_prefix_of(before.log.entries)
}

pub spec fn is_lawful(history: History, before: Node, after: Node) -> Bool {
  after.name == before.name
    and after.term >= before.term
    and not after.config.stamp.is_older_than(before.config.stamp)
    and votes_lawfully(history, before, after)
    and commits_by_majority(before, after)
    and match after.role {
      :follower => history.is_issued(after.config) and stores_lawfully(history, before, after)
      :candidate(election) => is_standing(before, after)
        and after.config == before.config
        and after.log == before.log
        and every voter in election.granted { supports(history, before, after, voter) }
      :primary(primary) => after.log.continues(before.log, after.term)
        and if stays_primary(before, after) {
          serves_lawfully(history, before, after, primary)
        } else {
          takes_office_lawfully(history, before, after, primary)
        }
    }
}

// The next history

spec fn pledge_after(history: History, before: Node, after: Node) -> Pledge {
  spec vote: Bid? = if has_new_vote(before, after) and after.voted_for is some(candidate) {
    if candidate == after.name {
      bid_of(before)
    } else {
      history.pledge(candidate, after.term).vote
    }
  } else {
    history.pledge(after.name, after.term).vote
  }

  Pledge { vote, stamp: after.config.stamp, log: after.log }
}

spec fn pledged(history: History, before: Node, after: Node) -> History {
  history.with_pledge(after.name, after.term, pledge_after(history, before, after))
}

spec fn electors(history: History, before: Node, after: Node) -> [Name] {
  before.config.voters.filter(voter => supports(history, before, after, voter))
}

spec fn reign_after(history: History, before: Node, after: Node) -> Reign {
  spec committed: Size = if after.role is :primary(primary) { primary.committed } else { 0 }
  if stays_primary(before, after) and history.reigns.get(after.term) is some(reign) {
    spec previous = if after.config == reign.latest { reign.previous } else { reign.latest }
    Reign { ..reign, latest: after.config, previous, log: after.log, committed }
  } else {
    Reign {
      bid: bid_of(before),
      electors: electors(history, before, after),
      latest: after.config,
      previous: after.config,
      log: after.log,
      opening: after.log.size(),
      committed,
    }
  }
}

pub spec fn history_after(history: History, before: Node, after: Node) -> History {
  opaque
  if after.role is :primary(_) {
    pledged(history, before, after).with_reign(after.term, reign_after(history, before, after))
  } else {
    pledged(history, before, after)
  }
}

// Whether the later history differs only in what this node has done.
pub spec fn is_grown_by(history: History, later: History, actor: Name) -> Bool {
  history.leads_to(later)
    and (every name: Name {
      every term: Term {
        name == actor or later.pledge(name, term) == history.pledge(name, term)
      }
    })
    and every term: Term {
      if later.reigns.get(term) is some(reign) {
        reign.bid.candidate == actor or history.reigns.get(term) == reign
      }
    }
}

pub proof fn message_still_fits(history: History, later: History, message: Message) {
  require history.leads_to(later), message_fits(history, message)
  claim message_fits(later, message)
}

pub proof fn bystander_still_fits(history: History, later: History, actor: Name, node: Node) {
  require history.is_sound(),
    is_grown_by(history, later, actor),
    node_fits(history, node),
    node.name != actor
  claim node_fits(later, node)

  unfold node_fits(history, node)

  stays_explained(history, later, node.log.entries, node.log.entries)
  prove vote_fits(later, node)
  log_stays_kept(history, later, node.name, node.term)
}

// An entry is only dropped for a primary that doesn't have it.
proof fn dropping_is_allowed(history: History, before: Node, after: Node, entry: Position) {
  require history.is_sound(), node_fits(history, before), is_lawful(history, before, after)
  require has_entry(before.log.entries, entry), not has_entry(after.log.entries, entry)
  claim entry.term < after.term, history.is_passed_over(entry, after.term)

  prove after.role is :follower

  if history.reigns.get(after.term) is some(reign) {
    entry_is_a_copy(history, before.log.entries, entry)
  }
}

proof fn pledge_is_allowed(history: History, before: Node, after: Node) {
  require history.is_sound(), node_fits(history, before), is_lawful(history, before, after)
  claim history.allows_pledge(
    after.name,
    before.term,
    after.term,
    pledge_after(history, before, after),
  )

  unfold node_fits(history, before)
  prove every entry: Position {
    if has_entry(before.log.entries, entry) { not before.log.end().is_behind(entry) }
  }

  prove every entry: Position {
    if has_entry(before.log.entries, entry) and not has_entry(after.log.entries, entry) {
      entry.term < after.term and history.is_passed_over(entry, after.term)
    }
  } by {
    dropping_is_allowed(history, before, after, entry)
  }
}

// If a primary counts a majority as holding one of its own entries, they have held it.
proof fn counted_majority_has_held(
  history: History,
  before: Node,
  after: Node,
  counter: Primary,
  config: Config,
  index: Size,
) {
  require node_fits(history, before), is_lawful(history, before, after)
  require after.role is :primary(primary)
    and index >= max(primary.opening, 1)
    and every name: Name {
      counter.held_by(name) <= after.log.size() or name != after.name
    }

  require majority_holds(config, counter, index)
  require every name: Name {
    name == after.name
      or counter.held_by(name) == 0
      or stays_primary(before, after)
        and history.has_acknowledged(name, after.term, counter.held_by(name))
  }

  spec middle = pledged(history, before, after)

  require history.leads_to(middle), reign_after(history, before, after).has_log_of(after.term)

  claim index <= after.log.size(), middle.is_held_by(config, Position { term: after.term, index })

  spec entry = Position { term: after.term, index }
  prove every voter in config.voters {
    if counter.held_by(voter) >= index {
      index <= after.log.size() and middle.has_held(voter, entry)
    }
  }
}

proof fn commits_are_allowed(history: History, before: Node, after: Node) {
  require history.is_sound(), node_fits(history, before), is_lawful(history, before, after)
  require after.role is :primary(_)

  spec middle = pledged(history, before, after)
  spec next = reign_after(history, before, after)

  require history.leads_to(middle), next.has_log_of(after.term)

  claim middle.has_sound_commits(after.term, next)

  spec entry = Position { term: after.term, index: next.secured() }
  if after.role is :primary(primary) and entry.index > 0 {
    if stays_primary(before, after)
        and before.role is :primary(earlier)
        and earlier.committed == primary.committed {
      if after.config != before.config {
        // The change waited for this.
        counted_majority_has_held(history, before, after, earlier, before.config, entry.index)
      } else if history.reigns.get(after.term) is some(reign) {
        stays_held(history, middle, reign.latest, entry)
      }
    } else {
      counted_majority_has_held(history, before, after, primary, after.config, entry.index)
    }
  }
}

proof fn reign_is_allowed(history: History, before: Node, after: Node) {
  require node_fits(history, before), is_lawful(history, before, after), after.role is :primary(_)

  spec middle = pledged(history, before, after)

  require history.is_sound(), middle.is_sound(), history.leads_to(middle)

  claim middle.allows_reign(after.term, reign_after(history, before, after))
  claim stays_primary(before, after) or history.reigns.get(after.term) is none

  if stays_primary(before, after) {
    stays_settled(history, middle)
  } else {
    spec winners = electors(history, before, after)
    spec voters = before.config.voters
    count_same(
      voters,
      voter => winners.has(voter),
      voter => supports(history, before, after, voter),
    )

    // Any earlier winner of this term would be this same node, which was still standing.
    term_has_one_winner(middle, bid_of(before), after.term, winners)

    // Nobody has written in this term yet.
    prove every at, written in before.log.entries { written != after.term } by {
      entry_is_a_copy(history, before.log.entries, Position { term: written, index: Size(at + 1) })
    }

    stays_explained(history, middle, before.log.entries, after.log.entries[..before.log.size()])
  }

  commits_are_allowed(history, before, after)
}

proof fn actor_still_fits(history: History, before: Node, after: Node) {
  require node_fits(history, before), is_lawful(history, before, after)

  spec later = history_after(history, before, after)

  require history.is_sound(),
    later.is_sound(),
    history.leads_to(later),
    pledged(history, before, after).is_kept_by(after.name, after.term)
  require later.log_is_kept_by(after.name, after.term)

  claim node_fits(later, after)

  prove later.explains(after.log.entries) by {
    if after.log != before.log and later.reigns.get(after.term) is some(reign) {
      stays_explained(later, later, reign.log.entries, after.log.entries)
    }
  }

  if after.role is :primary(primary) {
    prove every name: Name {
      later.has_acknowledged(name, after.term, primary.held_by(name))
    }
  }

  prove if after.role is :primary(primary) { primary_fits(later, after, primary) }
}

pub proof fn lawful_change_is_sound(history: History, before: Node, after: Node) {
  require history.is_sound(), node_fits(history, before), is_lawful(history, before, after)

  spec later = history_after(history, before, after)
  claim later.is_sound(), is_grown_by(history, later, after.name), node_fits(later, after)

  spec middle = pledged(history, before, after)

  pledge_is_allowed(history, before, after)
  pledging_is_sound(
    history,
    after.name,
    before.term,
    after.term,
    pledge_after(history, before, after),
  )
  if after.role is :primary(_) {
    reign_is_allowed(history, before, after)
    reigning_is_sound(middle, after.term, reign_after(history, before, after))
    log_stays_kept(middle, later, after.name, after.term)
  }

  actor_still_fits(history, before, after)
}
