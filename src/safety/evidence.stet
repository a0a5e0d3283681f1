// Why what a primary has counted is still so: a node that answered it holds that now.
part of conduct

pub spec fn has_config(nodes: Map<Name, Node>, name: Name, stamp: Stamp) -> Bool {
  nodes.get(name) is some(node) and not node.config.stamp.is_older_than(stamp)
}

pub spec fn has_entries(nodes: Map<Name, Node>, name: Name, entries: [Term]) -> Bool {
  entries.is_empty() or nodes.get(name) is some(node) and entries.is_prefix_of(node.log.entries)
}

// Whether more than half of these voters really have this configuration, or a newer one.
pub spec fn majority_has_config(nodes: Map<Name, Node>, voters: [Name], stamp: Stamp) -> Bool {
  2 * voters.count(voter => has_config(nodes, voter, stamp)) > voters.size
}

// Whether more than half of these voters really have logs that begin with these entries.
pub spec fn majority_has_entries(nodes: Map<Name, Node>, voters: [Name], entries: [Term]) -> Bool {
  2 * voters.count(voter => has_entries(nodes, voter, entries)) > voters.size
}

pub proof fn confirmations_are_true(history: History, nodes: Map<Name, Node>, node: Node) {
  require all_fit(history, nodes), node_fits(history, node)
  claim if node.role is :primary(primary) {
    every name in primary.confirmed { has_config(nodes, name, node.config.stamp) }
  }

  prove every name: Name {
    if history.has_confirmed(name, node.config.stamp) { has_config(nodes, name, node.config.stamp) }
  }
}

// A majority that a primary has counted is a real one, among any voters, old or new.
pub proof fn counted_majority_is_true(
  history: History,
  nodes: Map<Name, Node>,
  node: Node,
  voters: [Name],
) {
  require all_fit(history, nodes), node_fits(history, node)
  require node.role is :primary(primary)
    and 2 * voters.count(voter => primary.confirmed.has(voter)) > voters.size
  claim majority_has_config(nodes, voters, node.config.stamp)

  confirmations_are_true(history, nodes, node)
}

// Whether no later primary has been elected without this one's log, up to an entry of its own.
pub spec fn is_unchallenged(history: History, node: Node, index: Size) -> Bool {
  every term: Term {
    if term > node.term and history.reigns.get(term) is some(reign) {
      reign.inherits(Position { term: node.term, index })
    }
  }
}

pub proof fn acknowledgment_is_true(
  history: History,
  nodes: Map<Name, Node>,
  node: Node,
  name: Name,
  index: Size,
) {
  require all_fit(history, nodes), node_fits(history, node)
  require node.role is :primary(primary) and primary.opening <= index <= primary.held_by(name)
  require index == 0 or is_unchallenged(history, node, index)
  claim index <= node.log.size() and has_entries(nodes, name, node.log.entries[..index])

  spec entry = Position { term: node.term, index }
  if node.role is :primary(primary) and index > 0 {
    prove history.has_held(name, entry) and has_entry(node.log.entries, entry)
    if nodes.get(name) is some(holder) {
      logs_match(history, holder.log.entries, node.log.entries, entry)
    }
  }
}

proof fn secured_log_is_unchallenged(history: History, node: Node, index: Size) {
  require history.is_sound(), node_fits(history, node), node.role is :primary(_)
  require history.reigns.get(node.term) is some(own)
    and max(own.opening, 1) <= index <= own.secured()
  claim is_unchallenged(history, node, index)

  prove every term: Term {
    if term > node.term and history.reigns.get(term) is some(reign) {
      reign.inherits(Position { term: node.term, index })
    }
  } by {
    if history.reigns.get(term) is some(reign) and history.reigns.get(node.term) is some(own) {
      secured_entry_is_inherited(history, node.term, term)
      entry_is_a_copy(history, reign.log.entries, Position {
        term: node.term,
        index: own.secured(),
      })
    }
  }
}

pub proof fn change_was_confirmed(
  history: History,
  nodes: Map<Name, Node>,
  before: Node,
  after: Node,
) {
  require all_fit(history, nodes), node_fits(history, before)
  require is_own_work(before, after), after.config != before.config

  spec config = before.config
  claim majority_has_config(nodes, config.voters, config.stamp)

  confirmations_are_true(history, nodes, before)
}

// The voters that a change counted hold all that was committed by its term when it began.
pub proof fn change_was_held(
  history: History,
  before: Node,
  nodes: Map<Name, Node>,
  after: Node,
  term: Term,
) {
  spec later = history_after(history, before, after)

  require history.is_sound(),
    node_fits(history, before),
    all_fit(later, nodes),
    node_fits(later, after)
  require is_own_work(before, after), after.config != before.config, after.log == before.log
  require term <= before.term

  claim majority_has_entries(nodes, before.config.voters, history.committed_in(term))

  if before.role is :primary(primary) {
    spec index = max(primary.committed, primary.opening)
    if term < before.term { commits_are_inherited(history, term, before.term) }
    if index > 0 { secured_log_is_unchallenged(later, after, index) }

    prove every voter in before.config.voters {
      if primary.held_by(voter) >= index { has_entries(nodes, voter, history.committed_in(term)) }
    } by {
      acknowledgment_is_true(later, nodes, after, voter, index)
    }
  }
}

// The voters that the latest primary counts as holding its commits hold those of every term.
pub proof fn latest_commits_are_held(
  history: History,
  nodes: Map<Name, Node>,
  node: Node,
  term: Term,
) {
  require all_fit(history, nodes), node_fits(history, node)
  require every later: Term { later <= node.term or history.primary_of(later) is none }
  require node.role is :primary(primary)
    and majority_holds(node.config, primary, max(primary.committed, primary.opening))
  claim majority_has_entries(nodes, node.config.voters, history.committed_in(term))

  if node.role is :primary(primary) {
    spec index = max(primary.committed, primary.opening)
    if term < node.term { commits_are_inherited(history, term, node.term) }
    prove every voter in node.config.voters {
      if primary.held_by(voter) >= index { has_entries(nodes, voter, history.committed_in(term)) }
    } by {
      acknowledgment_is_true(history, nodes, node, voter, index)
    }
  }
}

proof fn holder_keeps_commits(
  history: History,
  nodes: Map<Name, Node>,
  name: Name,
  term: Term,
  reign: Reign,
) {
  spec entry = Position { term, index: reign.secured() }

  require all_fit(history, nodes), history.reigns.get(term) == reign, history.has_held(name, entry)

  claim has_entries(nodes, name, history.committed_in(term))

  if nodes.get(name) is some(holder) {
    prove every later: Term { later <= term or history.inherits_secured(term, later) } by {
      secured_entry_is_inherited(history, term, later)
    }

    entry_is_a_copy(history, holder.log.entries, entry)
  }
}

pub proof fn commits_are_held(history: History, nodes: Map<Name, Node>, term: Term) {
  require all_fit(history, nodes), not history.committed_in(term).is_empty()
  claim any name: Name { has_entries(nodes, name, history.committed_in(term)) }

  if history.reigns.get(term) is some(reign) {
    spec entry = Position { term, index: reign.secured() }
    spec config = if history.is_held_by(reign.latest, entry) {
      reign.latest
    } else {
      reign.previous
    }

    if config.voters.first_where(voter => history.has_held(voter, entry)) is some(holder) {
      holder_keeps_commits(history, nodes, holder, term, reign)
    }
  }
}
