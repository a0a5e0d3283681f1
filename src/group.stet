// All of a cluster's nodes, with the rules that they keep together. Those hold whichever nodes act,
// in any order, and however their messages are lost, repeated or overtaken.
//
// `past` is only there for the proofs. Each method shows that its node acted lawfully, and
// src/safety has the rest of the argument.
import ./config { Change, Config, Name, Term }
import ./log { Position }
import ./message { Message }
import ./node { Event, Node, Outcome, has_granted }
import ./safety/conduct {
  all_fit, bid_of, has_config, has_entries, is_lawful, message_fits, node_fits, record, supports,
}
import ./safety/history { History }

pub type Group { pub readonly nodes: Map<Name, Node>, past: ProofOnly<History> }
  claim all_fit(@past, @nodes)
  // A term's primary is never changed, and what it has committed is never taken back.
  claim every method {
    every term: Term {
      ((old self).primary_of(term) is none or @primary_of(term) == (old self).primary_of(term))
        and (old self).committed_in(term).is_prefix_of(@committed_in(term))
    }
  }
  // A message that has been sent may arrive at any later time.
  claim every method {
    every message: Message {
      if (old self).may_arrive(message) { @may_arrive(message) }
    }
  }

pub spec fn Group.has(self, node: Node) -> Bool { identical(@nodes.get(node.name), some(node)) }

// The node that won this term, whether or not it's still the primary.
pub spec fn Group.primary_of(self, term: Term) -> Name? { @past.primary_of(term) }

// The entries that this term's primary has called committed, whether or not it's still the primary.
pub spec fn Group.committed_in(self, term: Term) -> [Term] { @past.committed_in(term) }

// This is true of every message that a node has sent.
pub spec fn Group.may_arrive(self, message: Message) -> Bool { message_fits(@past, message) }

// No term has two primaries, even at different times, since `primary_of` never changes.
pub proof fn term_has_one_primary(group: Group, node: Node) {
  require group.has(node), node.role is :primary(_)
  claim group.primary_of(node.term) == node.name

  conduct.primary_has_all_commits(group.past, node, node.term)
}

// A committed write is never lost, however the voters change: it's on record from the moment that a
// primary calls it committed, and every primary of that term or a later one has it in its log.
pub proof fn committed_writes_are_kept(group: Group, node: Node, term: Term) {
  require group.has(node), term <= node.term
  claim if node.role is :primary(primary) {
    primary.committed <= node.log.size()
      and group.committed_in(node.term) == node.log.entries[..primary.committed]
      and group.committed_in(term).is_prefix_of(node.log.entries)
  }

  conduct.primary_has_all_commits(group.past, node, term)
}

// An entry's index and term identify it, and all that comes before it, on every node.
pub proof fn logs_match(group: Group, a: Node, b: Node, entry: Position) {
  require group.has(a), group.has(b), a.log.has(entry), b.log.has(entry)
  claim a.log.entries[..entry.index] == b.log.entries[..entry.index]

  conduct.node_logs_match(group.past, a, b, entry)
}

pub fn Group.new(voters: [Name], members: [Name]) -> Group {
  require not voters.is_empty()

  nodes = Map.of(members, name => (name, Node.new(name, members, voters)))
  proof conduct.new_nodes_fit(members, Config.first(voters), voters[0], nodes)
  Group { nodes, past: proof_only(conduct.first_history(members, Config.first(voters), voters[0])) }
}

pub fn Group.outgoing(self, name: Name) -> List<Message> {
  claim every request in result { @may_arrive(request) }

  requests = @nodes[name].outgoing()
  prove every request in requests { @may_arrive(request) } by {
    conduct.request_fits(@past, @nodes[name], request)
  }

  requests
}

// Hands a message to the node that it's for, and returns any answer.
pub fn Group.deliver(edit self, message: Message, edit events: List<Event>) -> Message? {
  proved require @may_arrive(message)
  claim if result is some(answer) { @may_arrive(answer) }

  spec before = @nodes
  spec past = @past
  answer = @nodes[message.to].receive(message, edit events)
  spec (was, node) = (before[message.to], @nodes[message.to])
  proof conduct.receiving_is_lawful(@past, was, message, node, answer)
  record(edit @past, proof_only(before), @nodes, message.to)
  proof if answer is some(sent) { conduct.answer_fits(past, was, message, node, sent) }
  answer
}

pub fn Group.stand_for_election(edit self, name: Name, edit events: List<Event>) {
  spec before = @nodes
  @nodes[name].stand_for_election(edit events)
  proof unfold node_fits(@past, before[name])
  record(edit @past, proof_only(before), @nodes, name)
}

pub fn Group.write(edit self, name: Name, count: Size, edit events: List<Event>) {
  spec before = @nodes
  @nodes[name].write(count, edit events)
  proof conduct.own_work_is_lawful(@past, before[name], @nodes[name])
  record(edit @past, proof_only(before), @nodes, name)
}

pub fn Group.request_step(
  edit self,
  name: Name,
  change: Change,
  edit events: List<Event>,
) -> Outcome {
  // No step begins until a majority of the voters really has the configuration, or a newer one, and
  // every write that was committed in the primary's term or an earlier one.
  claim if succeeds and result is :began {
    spec was = (old @nodes)[name]
    spec voters = was.config.voters
    2 * voters.count(voter => has_config(old @nodes, voter, was.config.stamp)) > voters.size
      and every term: Term {
        term > was.term
          or 2 * voters.count(voter => has_entries(@nodes, voter, (old self).committed_in(term)))
            > voters.size
      }
  }

  spec past = @past
  spec before = @nodes
  outcome = @nodes[name].request_step(change, edit events)
  proof conduct.confirmations_are_true(@past, before, before[name])
  proof conduct.own_work_is_lawful(@past, before[name], @nodes[name])
  record(edit @past, proof_only(before), @nodes, name)
  proof if outcome is :began {
    spec voters = before[name].config.voters
    prove every term: Term {
      term > before[name].term
        or 2 * voters.count(voter => has_entries(@nodes, voter, past.committed_in(term)))
          > voters.size
    } by {
      conduct.step_was_held(past, before[name], @nodes, @nodes[name], term)
    }
  }

  outcome
}

pub fn Group.restart(edit self, name: Name) {
  spec before = @nodes
  @nodes[name].restart()
  proof unfold node_fits(@past, before[name])
  record(edit @past, proof_only(before), @nodes, name)
}
