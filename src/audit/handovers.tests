// A model of handovers: when one proceeds, makes its successor stand, and is finished, refused or
// undone, and what becomes of the held writes.
import ../config { Name, Term }
import ../node { Node }
import ../simulation { Simulation }
import ../testing/bench { terms_in }
import ../testing/watch { holds }
import ./goals { refusal_of }
import ./printed { term_won }
import ./witness { Witness, is_majority, opening_of }

pub type Handovers {
  pub readonly hold: Hold? = none,
  pub readonly proceeded: Set<Int> = Set(),  // The handovers that have ever proceeded.
  pub readonly candidacies: List<Candidacy> = [],
}

// A handover that has proceeded under the primary of this term, and the writes since then.
pub data Hold { term: Term, limit_at: Int, writes: Int = 0 }

// An election that a handover started.
pub data Candidacy { step: Int, name: Name, term: Term }

pub fn Handovers.new() -> Handovers { Handovers {} }

pub fn Handovers.held_writes(self) -> Int { @hold?.writes else 0 }

pub fn Handovers.hold_write(edit self, count: u32) {
  edit hold = @hold else panic("writes aren't being held")
  hold.writes += count
}

// Those of these lines that `predict_tick` has to give.
pub fn handover_lines_in(lines: [Text], step: Int) -> List<Text> {
  lines
    .filter(line => ["step {step + 1} ", "held writes", "handing over"].any(w => line.contains(w)))
    .filter(line => not line.contains(" is blocked: ") and not line.contains(" isn't finished: "))
}

// What the current step, a handover, prints at this tick, apart from its waits.
pub fn Handovers.predict_tick(edit self, simulation: Simulation, witness: Witness) -> List<Text> {
  step = simulation.admin.plan.current
  goal = simulation.admin.plan.steps[step].goal
  :handover(successor, limit) = goal else panic("the step isn't a handover")
  cluster = simulation.cluster
  primary = cluster.primary() else return []
  title = "step {step + 1} (hand over to {successor})"
  if @proceeded.has(step) and primary.name == successor {
    return @end_hold(primary, "{title} is finished")
  }

  var lines = List<Text>()
  if @hold is none {
    if not is_majority(primary, witness.heard(step, primary)) { return [] }
    if refusal_of(goal, primary) is some(reason) { return ["{title} is refused: {reason}"] }

    secured = max(witness.watch.committed.size, opening_of(primary))
    if not is_majority(primary, witness.confirmers(primary, secured)) { return [] }
    if not handover_reasons(simulation, witness, step, primary).is_empty() { return [] }
    @proceeded.add(step)
    @hold = Hold { term: primary.term, limit_at: cluster.now + limit }
    lines.push("{title} proceeds: new writes are held")
  }

  if @hold?.term != primary.term {
    undone = "{title} is undone by {primary.name}'s election, and will be tried again"
    return @end_hold(primary, undone)
  }

  holders = witness.confirmers(primary, primary.log.size())
  if not holders.has(successor) or not is_majority(primary, holders) {
    if @hold?.limit_at != cluster.now { return lines }
    late = "{title} is refused: the last entries weren't confirmed in time"
    return lines + @end_hold(primary, late)
  }

  if cluster.network.is_down(successor) {
    return lines + @end_hold(primary, "{title} is refused: it is down")
  }

  expect holders.all(holder => holds(cluster.group.nodes[holder], terms_in(primary.log)))
  term = cluster.group.nodes[successor].term + 1
  @candidacies.push(Candidacy { step, name: successor, term })
  lines + ["{primary.name} steps down as the primary of term {primary.term}: it is handing over"]
}

fn Handovers.end_hold(edit self, primary: Node, last_line: Text) -> List<Text> {
  some(Hold { writes, .. }) = @hold.take() else return [last_line]
  if writes == 0 { return [last_line] }
  ["{primary.name} takes the held writes, up to entry {primary.log.size() + writes}", last_line]
}

// The reasons that only a handover gives.
pub fn handover_reasons(
  simulation: Simulation,
  witness: Witness,
  step: Int,
  primary: Node,
) -> List<Text> {
  goal = simulation.admin.plan.steps[step].goal
  :handover(successor, _) = goal else return []
  if refusal_of(goal, primary) is not none { return [] }

  var reasons = List<Text>()
  close = witness.confirmers(primary, primary.log.size() - 100)
  expect close.all(
    voter => holds(
      simulation.cluster.group.nodes[voter],
      primary.log.entries_after(0, max(primary.log.size() - 100, 0)),
    )
  )

  if not witness.heard(step, primary).has(successor) { reasons.push("{successor} hasn't answered") }

  if not close.has(successor) {
    reasons.push("{successor} has more than 100 entries to confirm")
  }

  if not is_majority(primary, close) {
    reasons.push(
      "all but the last 100 entries are confirmed by only {close.join(" ")} "
        + "({primary.config.voters.size / 2 + 1} voters needed)"
    )
  }

  reasons
}

// No held write goes missing, a refused handover has no election that could still be won, and no
// primary owes its office to a cancelled one.
pub fn Handovers.check(self, simulation: Simulation) {
  expect simulation.cluster.held_writes == @held_writes()
  expect simulation.cluster.is_holding == (@hold is not none)
  for candidacy in @candidacies {
    node = simulation.cluster.group.nodes[candidacy.name]
    expect node.term >= candidacy.term
    if simulation.admin.plan.steps[candidacy.step].state is :refused(_) {
      expect node.term > candidacy.term or node.role is :follower
    }

    if simulation.admin.plan.steps[candidacy.step].state is :cancelled
        and simulation.cluster.primary() is some(primary) {
      expect (primary.name, primary.term) != (candidacy.name, candidacy.term)
    }
  }
}

// Whether this handover's successor is standing in its election, for a later term than any won.
pub fn Handovers.is_standing_for(self, simulation: Simulation, step: Int) -> Bool {
  @candidacies.any(stood => {
    node = simulation.cluster.group.nodes[stood.name]
    stood.step == step
      and node.role is :candidate(_)
      and node.term == stood.term
      and not simulation.cluster.transcript.text.lines().any(line => term_won(line) >= stood.term)
  })
}
