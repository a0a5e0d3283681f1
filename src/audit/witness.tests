// What the audit has seen of the nodes and their messages. The checkers go by this, and never by a
// primary's own count of who has confirmed what.
import ../config { Name, Term }
import ../node { Node }
import ../simulation { Simulation }
import ../testing/bench { terms_in }
import ../testing/watch { Answers, Watch }

pub type Witness {
  pub readonly watch: Watch = Watch(),
  pub readonly nodes_before: Map<Name, Node>,  // As they were at the last check.
  // For each step, from each primary that was asked.
  pub readonly answers: Map<(Int, Term), Answers> = Map(),
  answered: Map<(Name, Term), Size> = Map(),  // How much log each node has been heard to hold.
}

pub fn Witness.new(simulation: Simulation) -> Witness {
  Witness { nodes_before: simulation.cluster.group.nodes }
}

pub fn Witness.remember_nodes(edit self, simulation: Simulation) {
  @nodes_before = simulation.cluster.group.nodes
}

// This is also where the witness learns of newly committed writes.
pub fn Witness.check_primaries(edit self, simulation: Simulation) {
  @watch.check_primaries(simulation.cluster.group.nodes)
}

// Starts to gather the answers for the current step, if this primary has only just been asked for
// it.
pub fn Witness.note_request(edit self, simulation: Simulation) {
  admin = simulation.admin
  primary = simulation.cluster.primary() else return
  if admin.plan.current == admin.plan.steps.size { return }
  _ = @answers.get_or_insert(
    (admin.plan.current, primary.term),
    Answers(@nodes_before[primary.name]),
  )
}

// Listens to the messages that will arrive at this tick.
pub fn Witness.overhear(edit self, simulation: Simulation, tick: Int) {
  var network = copy simulation.cluster.network
  for message in network.take_arrivals(tick) {
    for _, edit answers in @answers { answers.overhear(message) }
    :entries_held(up_to) = message.body else continue
    edit most = @answered.get_or_insert((message.from, message.term), 0)
    most = max(most, up_to)
  }
}

// The voters that have answered since this primary was asked for the step, if it has been.
pub fn Witness.heard(self, step: Int, primary: Node) -> List<Name> {
  @answers.get((step, primary.term))?.among(primary.config.voters) else [copy primary.name]
}

// The primary, and each voter whose answer for this entry has reached it.
pub fn Witness.confirmers(self, primary: Node, index: Int) -> List<Name> {
  primary.config.voters.filter(
    voter => voter == primary.name or (@answered.get((voter, primary.term)) else 0) >= index
  )
}

pub fn Witness.has_committed_in_term(self, primary: Node) -> Bool {
  primary.term == 1 or @watch.committed.last() == primary.term
}

pub fn is_majority(primary: Node, voters: [Name]) -> Bool {
  2 * voters.size > primary.config.voters.size
}

// The entry that this primary added when it was elected.
pub fn opening_of(primary: Node) -> Int {
  if primary.term == 1 { 0 } else { 1 + terms_in(primary.log).count(term => term < primary.term) }
}
