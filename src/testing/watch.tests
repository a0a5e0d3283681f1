// An observer of a whole cluster. It looks at what the nodes really hold, and uses none of their
// rules.
import ../config { Name, Term }
import ../message { Message }
import ../node { Node }

pub type Watch {
  pub readonly primaries: Map<Term, Name> = Map(),
  // The longest log that any primary has called committed.
  pub readonly committed: List<Term> = [],
  committed_in: Map<Term, Size> = Map(),
}

pub fn Watch.new() -> Watch { Watch {} }

pub fn stamp_of(node: Node) -> (Term, Int) { (node.config.stamp.term, node.config.stamp.version) }

// The answers that have reached a primary since it was asked for a step.
pub type Answers { primary: Name, term: Term, stale_round: Int, senders: List<Name> = [] }

// The node is as it was just before it was asked.
pub fn Answers.new(node: Node) -> Answers {
  :primary(primary) = node.role else panic("only a primary is asked")
  Answers { primary: node.name, term: node.term, stale_round: primary.round }
}

pub fn Answers.overhear(edit self, message: Message) {
  :config_held(_, round) = message.body else return
  if message.term == @term and round > @stale_round { @senders.push(message.from) }
}

pub fn Answers.among(self, voters: [Name]) -> List<Name> {
  voters.filter(voter => voter == @primary or @senders.has(voter))
}

pub fn holds(node: Node, entries: [Term]) -> Bool {
  node.log.entries_after(0, entries.size) == entries
}

// How many entries were committed in this term or an earlier one.
pub fn Watch.committed_by(self, term: Term) -> Size {
  @committed_in.filter_map((other, size) => if other <= term { size } else { none }).max() else 0
}

// No term has two primaries, and each primary has all that was committed by its term.
pub fn Watch.check_primaries(edit self, nodes: Map<Name, Node>) {
  for name, node in nodes {
    :primary(primary) = node.role else continue
    expect @primaries.get_or_insert(node.term, name) == name
    expect holds(node, @committed[..@committed_by(node.term)])

    shared = min(primary.committed, @committed.size)
    expect holds(node, @committed[..shared])
    expect primary.committed <= node.log.size()
    @committed.extend(node.log.entries_after(shared, primary.committed - shared))
    @committed_in[node.term] = primary.committed
  }
}
