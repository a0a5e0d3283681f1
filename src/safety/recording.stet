// The history of a whole cluster: how it starts, and how it's kept up to date.
part of conduct

pub spec fn all_fit(history: History, nodes: Map<Name, Node>) -> Bool {
  history.is_sound()
    and (every name in history.members { nodes.has(name) })
    and every name, node in nodes { node.name == name and node_fits(history, node) }
}

// Brings the history up to date after one node has acted.
pub fn record(
  edit history: ProofOnly<History>,
  before: ProofOnly<Map<Name, Node>>,
  nodes: Map<Name, Node>,
  actor: Name,
) {
  proved require all_fit(history, before), before.has(actor), nodes.has(actor)
  proved require every name: Name {
    name == actor or identical(nodes.get(name), before.get(name))
  }

  proved require is_lawful(history, before[actor], nodes[actor])
  claim identical(history, proof_only(history_after(old history, before[actor], nodes[actor])))
  claim all_fit(history, nodes), (old history).leads_to(history)
  claim every term: Term {
    history.primary_of(term)
      == if term == nodes[actor].term and nodes[actor].role is :primary(_) {
        some(actor)
      } else {
        (old history).primary_of(term)
      }
  }

  claim every message: Message {
    if message_fits(old history, message) { message_fits(history, message) }
  }

  spec later = history_after(history, before[actor], nodes[actor])
  proof lawful_change_is_sound(history, before[actor], nodes[actor])
  prove every name, node in nodes { node_fits(later, node) } by {
    if name != actor { bystander_still_fits(history, later, actor, node) }
  }

  prove every message: Message {
    if message_fits(history, message) { message_fits(later, message) }
  } by {
    message_still_fits(history, later, message)
  }

  history = proof_only(later)
}

pub proof fn primary_has_all_commits(history: History, node: Node, term: Term) {
  require history.is_sound(), node_fits(history, node)
  claim if node.role is :primary(primary) {
    history.primary_of(node.term) == node.name
      and primary.committed <= node.log.size()
      and history.committed_in(node.term) == node.log.entries[..primary.committed]
      and (term > node.term or history.committed_in(term).is_prefix_of(node.log.entries))
  }

  if term < node.term { commits_are_inherited(history, term, node.term) }
}

pub proof fn winner_has_reached(history: History, node: Node, term: Term) {
  require node_fits(history, node)
  claim if history.primary_of(term) == node.name { term <= node.term }
}

pub proof fn node_logs_match(history: History, a: Node, b: Node, entry: Position) {
  require node_fits(history, a), node_fits(history, b), a.log.has(entry), b.log.has(entry)
  claim a.log.entries[..entry.index] == b.log.entries[..entry.index]
}

pub spec fn first_history(members: [Name], config: Config, primary: Name) -> History {
  spec reign = Reign {
    bid: Bid { candidate: primary, config, log_end: Log.empty().end() },
    electors: [],
    latest: config,
    previous: config,
    log: Log.empty(),
    opening: 0,
    committed: 0,
  }

  History { members, pledges: SpecMap(), reigns: SpecMap<Term, Reign>().with_entry(1, reign) }
}

pub proof fn new_nodes_fit(members: [Name], config: Config, primary: Name, nodes: Map<Name, Node>) {
  require config.stamp == Stamp { term: 1, version: 1 }
  require every name: Name { members.has(name) == nodes.has(name) }
  require every name, node in nodes { node.name == name and node.is_new(config, primary) }

  spec history = first_history(members, config, primary)
  claim all_fit(history, nodes)

  prove history.is_sound()

  prove every _, node in nodes { node_fits(history, node) }
}
