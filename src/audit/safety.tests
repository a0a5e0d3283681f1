// Checks the safety rules for votes and for changes of voters against what the nodes really hold.
import ../config { Name, Term }
import ../simulation { Simulation }
import ../testing/bench { everyone, names }
import ../testing/watch { holds, stamp_of }
import ./goals { new_voters_of }
import ./printed { names_after, step_in }
import ./witness { Witness }

pub type Safety {
  stood_with: Map<(Name, Term), (Term, Int)> = Map(),  // Each candidate's configuration.
}

pub fn Safety.new() -> Safety { Safety {} }

// No vote goes to a candidate that stood with an older configuration than the voter's.
pub fn Safety.check_votes(edit self, simulation: Simulation, witness: Witness) {
  for name, node in simulation.cluster.group.nodes {
    before = witness.nodes_before[name]
    if (node.term, node.voted_for) == (before.term, before.voted_for) { continue }
    candidate = node.voted_for else continue
    if candidate == name {
      @stood_with[(name, node.term)] = stamp_of(before)
    } else {
      expect @stood_with[(candidate, node.term)] >= stamp_of(before)
    }
  }
}

// Each change that's announced is of one voter, after a majority has come to hold the configuration
// and every write that any primary has committed, and a majority of the new voters has answered. A
// primary's voters change in no other way.
pub fn check_changes(simulation: Simulation, witness: Witness, lines: [Str]) {
  announcements = lines.filter(line => line.contains(" proceeds: configuration"))
  primary = simulation.cluster.primary() else {
    expect announcements.is_empty()
    return
  }

  nodes = simulation.cluster.group.nodes
  var voters = copy witness.nodes_before[primary.name].config.voters
  var version = witness.nodes_before[primary.name].config.stamp.version
  for line in announcements {
    stamp = (primary.term, version)
    expect 2 * voters.count(voter => stamp_of(nodes[voter]) >= stamp) > voters.size
    expect 2 * voters.count(voter => holds(nodes[voter], witness.watch.committed)) > voters.size

    version += 1
    next = names_after(line, "(term {primary.term}, version {version}) with voters ")
    expect names(everyone).count(name => voters.has(name) != next.has(name)) == 1
    expect 2 * witness.answers[(step_in(line), primary.term)].among(next).size > next.size
    goal = simulation.admin.plan.steps[step_in(line)].goal
    expect new_voters_of(goal, witness.nodes_before[primary.name]) == next
    voters = next
  }

  expect primary.config.voters == voters
}
