// All of a cluster's nodes, with the rules that they keep together. Those hold whichever nodes act,
// in any order, and however their messages are lost, repeated or overtaken.
//
// `past` is only there for the proofs. Each method shows that its node acted lawfully, and
// src/safety has the rest of the argument. The cluster's network is proved to deliver only what a
// node has sent, so these rules hold in every run of the command.
//
// Where the proofs stop:
// - They say that nothing goes wrong, and not that an election is ever won or a write committed.
//   Nor do they say that a run ends without a panic, or fits in memory.
// - An entry is just its index and its term, and a restart loses nothing but a node's role.
// - The rules about steps and their reasons are for the latest primary, which is the only one that
//   the command asks. A deposed primary that hasn't heard is proved to make a change wait for the
//   writes committed in its own term and earlier ones. That it also waits for any other that was
//   committed before it was asked is only tested, in hostile.tests.
// - The voters that a blocker names really hold what it says, and others may hold it too. For "all
//   but the last 100 entries", that's only tested where those are all inherited. That the primary
//   counts every answer that reaches it is only tested too.
// - That a step only counts answers sent after it was asked for isn't proved of the whole cluster,
//   though each node's part in that is.
// - That no node is handed a message from itself is checked at run time.
import ./config { Change, Config, Name, Term }
import ./log { Position }
import ./message { Message }
import ./node { Blocker, Event, Node, Outcome, is_accurate }
import ./safety/conduct {
  all_fit, has_config, has_entries, majority_has_config, majority_has_entries, message_fits,
  node_fits, record,
}
import ./safety/history { History }

pub data Winner { name: Name, term: Term }

pub type Group {
  pub readonly nodes: Map<Name, Node>,
  pub readonly last_elected: Winner,
  past: ProofOnly<History>,
}
  claim all_fit(@past, @nodes)
  // That is the winner of the latest term that has had one.
  claim @nodes.has(@last_elected.name) and @primary_of(@last_elected.term) == @last_elected.name
  claim every term: Term { term <= @last_elected.term or @primary_of(term) is none }
  // A term's primary is never changed, and what it has committed is never taken back.
  claim every method {
    every term: Term {
      ((old self).primary_of(term) is none or @primary_of(term) == (old self).primary_of(term))
        and (old self).committed_in(term).is_prefix_of(@committed_in(term))
    }
  }
  claim every method { ended_elections_stay_over(old self, self) }
  // A message that has been sent may arrive at any later time.
  claim every method {
    every message: Message {
      if (old self).may_arrive(message) { @may_arrive(message) }
    }
  }

pub spec fn Group.has(self, node: Node) -> Bool { identical(@nodes.get(node.name), some(node)) }

// The node that won this term, whether or not it's still the primary.
pub spec fn Group.primary_of(self, term: Term) -> Name? { @past.primary_of(term) }

// The entries that this term's primary has called committed, whether or not it's still the primary.
pub spec fn Group.committed_in(self, term: Term) -> [Term] { @past.committed_in(term) }

// This is true of every message that a node has sent.
pub spec fn Group.may_arrive(self, message: Message) -> Bool { message_fits(@past, message) }

// An election that's over stays over, and never makes its candidate the latest winner.
pub spec fn ended_elections_stay_over(before: Group, after: Group) -> Bool {
  every name: Name {
    every term: Term {
      if before.nodes.has(name) and before.election_is_over(name, term) {
        after.nodes.has(name)
          and after.election_is_over(name, term)
          and (after.last_elected == before.last_elected
            or after.last_elected != Winner { name, term })
      }
    }
  }
}

// No term has two primaries, even at different times, since `primary_of` never changes.
pub proof fn term_has_one_primary(group: Group, node: Node) {
  require group.has(node), node.role is :primary(_)
  claim group.primary_of(node.term) == node.name
}

// A committed write is never lost, however the voters change: it's on record from the moment that a
// primary calls it committed, and every primary of that term or a later one has it in its log.
pub proof fn committed_writes_are_kept(group: Group, node: Node, term: Term) {
  require group.has(node), term <= node.term
  claim if node.role is :primary(primary) {
    primary.committed <= node.log.size()
      and group.committed_in(node.term) == node.log.entries[..primary.committed]
      and group.committed_in(term).is_prefix_of(node.log.entries)
  }

  conduct.primary_has_all_commits(group.past, node, term)
}

// Even while there's no primary, some node has it.
pub proof fn committed_writes_are_held(group: Group, term: Term) {
  require not group.committed_in(term).is_empty()
  claim any name: Name { has_entries(group.nodes, name, group.committed_in(term)) }

  conduct.commits_are_held(group.past, group.nodes, term)
}

// An entry's index and term identify it, and all that comes before it, on every node.
pub proof fn logs_match(group: Group, a: Node, b: Node, entry: Position) {
  require group.has(a), group.has(b), a.log.has(entry), b.log.has(entry)
  claim a.log.entries[..entry.index] == b.log.entries[..entry.index]

  conduct.node_logs_match(group.past, a, b, entry)
}

// Whether all that any blockers say agrees with what this primary has heard.
pub spec fn has_accurate_blockers(outcome: Outcome, node: Node) -> Bool {
  :blocked(blockers) = outcome else return true
  node.role is :primary(primary)
    and every blocker in blockers { is_accurate(blocker, node.config, primary) }
}

// Whether each holder that a blocker names has, right now, what it says that they hold.
spec fn Group.bears_out(self, blocker: Blocker, primary: Node) -> Bool {
  match blocker {
    :config_not_held(stamp, lack) => every name in lack.holders { has_config(@nodes, name, stamp) }
    :new_voters_not_heard(_, lack) => every name in lack.holders {
      has_config(@nodes, name, primary.config.stamp)
    }
    // The history only follows acknowledgments from a primary's opening entry on.
    :backlog_not_held(index, _) if primary.role is :primary(own) and index < own.opening => true
    :writes_not_held(index, lack)
      | :opening_entry_not_held(index, lack)
      | :backlog_not_held(index, lack) => every name in lack.holders {
        index <= primary.log.size() and has_entries(@nodes, name, primary.log.entries[..index])
      }
    :successor_not_heard(_) | :successor_behind(_) => true  // These name no holders.
  }
}

// The same, for every blocker in an answer of the latest winner's.
pub spec fn Group.bears_out_blockers(self, outcome: Outcome) -> Bool {
  :blocked(blockers) = outcome else return true
  every blocker in blockers { @bears_out(blocker, @winner()) }
}

pub proof fn last_elected_is_latest(group: Group, node: Node) {
  require group.has(node), node.name == group.last_elected.name, node.role is :primary(_)
  claim every term: Term {
    if term > node.term {
      group.primary_of(term) is none and group.committed_in(term).is_empty()
    }
  }

  conduct.winner_has_reached(group.past, node, group.last_elected.term)
}

pub proof fn blockers_are_true(group: Group, outcome: Outcome) {
  require has_accurate_blockers(outcome, group.winner())
  claim group.bears_out_blockers(outcome)

  if outcome is :blocked(blockers) {
    prove every blocker in blockers { group.bears_out(blocker, group.winner()) } by {
      blocker_is_true(group, group.winner(), blocker)
    }
  }
}

proof fn blocker_is_true(group: Group, node: Node, blocker: Blocker) {
  require group.has(node), node.name == group.last_elected.name
  require node.role is :primary(primary) and is_accurate(blocker, node.config, primary)
  claim group.bears_out(blocker, node)

  conduct.confirmations_are_true(group.past, group.nodes, node)
  if blocker is :writes_not_held(index, lack)
        | :opening_entry_not_held(index, lack)
        | :backlog_not_held(index, lack)
      and node.role is :primary(own)
      and index >= own.opening {
    prove every name in lack.holders {
      index <= node.log.size() and has_entries(group.nodes, name, node.log.entries[..index])
    } by {
      conduct.acknowledgment_is_true(group.past, group.nodes, node, name, index)
    }
  }
}

// Whoever the latest primary counts as holding its whole log really has it.
pub proof fn whole_log_is_held(group: Group, node: Node, successor: Name) {
  require group.has(node), node.name == group.last_elected.name, node.can_hand_over(successor)
  claim has_entries(group.nodes, successor, node.log.entries)
  claim majority_has_entries(group.nodes, node.config.voters, node.log.entries)

  // An acknowledged entry is only dropped for a later primary, and there has been none.
  last_elected_is_latest(group, node)
  if node.role is :primary(primary) {
    prove every voter in node.config.voters {
      if primary.held_by(voter) >= node.log.size() {
        has_entries(group.nodes, voter, node.log.entries)
      }
    } by {
      conduct.acknowledgment_is_true(group.past, group.nodes, node, voter, node.log.size())
    }
  }
}

pub fn Group.new(voters: [Name], members: [Name]) -> Group {
  require not voters.is_empty(), members.has(voters[0])

  nodes = Map.of(members, name => (name, Node.new(name, members, voters)))
  proof conduct.new_nodes_fit(members, Config.first(voters), voters[0], nodes)
  Group {
    nodes,
    last_elected: Winner { name: voters[0], term: 1 },
    past: proof_only(conduct.first_history(members, Config.first(voters), voters[0])),
  }
}

// The winner of the latest term that has had one, whether or not it's still the primary.
pub fn Group.winner(self) -> read Node {
  claim @has(result) and @primary_of(@last_elected.term) == result.name

  @nodes[@last_elected.name]
}

// Whether it's too late for this node to become the latest winner by an election for this term.
pub fn Group.election_is_over(self, name: Name, term: Term) -> Bool {
  node = @nodes[name]
  term <= @last_elected.term
    or node.term > term
    or node.term == term and node.role is not :candidate(_)
}

// The requests of every node, in the order that the nodes were listed.
pub fn Group.outgoing(self) -> List<Message> {
  claim every request in result { @may_arrive(request) }

  var requests = List<Message>()
  for _, node in @nodes {
    invariant every request in requests { @may_arrive(request) }

    own = node.outgoing()
    prove every request in own { @may_arrive(request) }

    requests.append(own)
  }

  requests
}

// Hands a message to the node that it's for, and returns any answer.
pub fn Group.deliver(edit self, message: Message, edit events: List<Event>) -> Message? {
  proved require @may_arrive(message)
  claim if result is some(answer) { @may_arrive(answer) }

  // A vote never goes to a node that is standing with an older configuration than the voter's.
  claim if result is some(answer) and answer.body is :vote(_, :granted) {
    if (old @nodes).get(answer.to) is some(candidate)
        and candidate.role is :candidate(_)
        and candidate.term == answer.term {
      not candidate.config.stamp.is_older_than((old @nodes)[message.to].config.stamp)
    }
  }

  spec before = @nodes
  spec past = @past
  edit receiver = @nodes[message.to]
  answer = receiver.receive(message, edit events)
  @last_elected.note(receiver)

  spec (was, node) = (before[message.to], @nodes[message.to])
  proof conduct.receiving_is_lawful(@past, was, message, node, answer)
  proof if before.get(message.from) is some(sender) {
    conduct.request_is_current(@past, sender, message)
  }

  record(edit @past, proof_only(before), @nodes, message.to)
  proof if answer is some(sent) { conduct.answer_fits(past, was, message, node, sent) }
  answer
}

pub fn Group.stand_for_election(edit self, name: Name, edit events: List<Event>) {
  spec before = @nodes
  @nodes[name].stand_for_election(edit events)
  proof unfold node_fits(@past, before[name])
  record(edit @past, proof_only(before), @nodes, name)
  @last_elected.note(@nodes[name])
}

fn Winner.note(edit self, node: Node) {
  if node.role is :primary(_) and node.term > @term { (@name, @term) = (node.name, node.term) }
}

pub fn Group.write(edit self, name: Name, count: Size, edit events: List<Event>) {
  spec before = @nodes
  @nodes[name].write(count, edit events)
  proof conduct.own_work_is_lawful(@past, before[name], @nodes[name])
  record(edit @past, proof_only(before), @nodes, name)
}

pub fn Group.request_change(
  edit self,
  name: Name,
  change: Change,
  edit events: List<Event>,
) -> Outcome {
  claim if succeeds { has_accurate_blockers(result, @nodes[name]) }
  claim if succeeds { (old @nodes)[name].role is :primary(_) }

  // No change begins until a majority of the voters really has the configuration, or a newer one,
  // and every write that was committed in the primary's term or an earlier one.
  claim if succeeds and result is :began {
    spec was = (old @nodes)[name]
    spec voters = was.config.voters
    majority_has_config(old @nodes, voters, was.config.stamp) and every term: Term {
      term > was.term or majority_has_entries(@nodes, voters, (old self).committed_in(term))
    }
  }

  // A majority of the new voters really has that configuration too.
  claim if succeeds and result is :began {
    spec voters = @nodes[name].config.voters
    majority_has_config(old @nodes, voters, (old @nodes)[name].config.stamp)
  }

  spec past = @past
  spec before = @nodes
  outcome = @nodes[name].request_change(change, edit events)

  proof conduct.own_work_is_lawful(@past, before[name], @nodes[name])
  record(edit @past, proof_only(before), @nodes, name)
  proof if outcome is :began {
    spec voters = before[name].config.voters

    // The current voters have the configuration.
    conduct.change_was_confirmed(past, before, before[name], @nodes[name])

    // So do the new ones.
    conduct.counted_majority_is_true(past, before, before[name], @nodes[name].config.voters)

    prove every term: Term {
      term > before[name].term or majority_has_entries(@nodes, voters, past.committed_in(term))
    } by {
      conduct.change_was_held(past, before[name], @nodes, @nodes[name], term)
    }
  }

  outcome
}

pub fn Group.request_handover(edit self, name: Name, successor: Name) -> Outcome {
  claim if succeeds { has_accurate_blockers(result, @nodes[name]) }

  // A handover waits for all that a change does, and for its successor's answer.
  claim if succeeds and result is :began {
    spec node = @nodes[name]
    spec voters = node.config.voters
    node.role is :primary(_)
      and has_config(@nodes, successor, node.config.stamp)
      and majority_has_config(@nodes, voters, node.config.stamp)
      and (name != @last_elected.name
        or every term: Term { majority_has_entries(@nodes, voters, @committed_in(term)) })
  }

  spec before = @nodes
  outcome = @nodes[name].request_handover(successor)
  proof conduct.own_work_is_lawful(@past, before[name], @nodes[name])
  record(edit @past, proof_only(before), @nodes, name)
  proof if outcome is :began {
    spec node = @nodes[name]
    spec voters = node.config.voters
    conduct.confirmations_are_true(@past, @nodes, node)
    conduct.counted_majority_is_true(@past, @nodes, node, voters)
    if name == @last_elected.name {
      last_elected_is_latest(self, node)
      prove every term: Term { majority_has_entries(@nodes, voters, @committed_in(term)) } by {
        conduct.latest_commits_are_held(@past, @nodes, node, term)
      }
    }
  }

  outcome
}

pub fn Group.withdraw_request(edit self, name: Name) {
  spec before = @nodes
  @nodes[name].withdraw_request()
  proof conduct.own_work_is_lawful(@past, before[name], @nodes[name])
  record(edit @past, proof_only(before), @nodes, name)
}

pub fn Group.hand_over(edit self, name: Name, successor: Name, edit events: List<Event>) {
  proved require @nodes.has(name) and @nodes[name].can_hand_over(successor)

  spec before = @nodes
  @nodes[name].hand_over(successor, edit events)
  record(edit @past, proof_only(before), @nodes, name)
}

pub fn Group.restart(edit self, name: Name) {
  spec before = @nodes
  @nodes[name].restart()
  record(edit @past, proof_only(before), @nodes, name)
}
