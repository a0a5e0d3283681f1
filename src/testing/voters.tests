// Checks the primary's voters against what's said of the steps.
import ../config { Change, Name }
import ../simulation { Simulation }

fn changed(take voters: Set<Name>, change: Change) -> Set<Name> {
  match change {
    :add(name) | :add_replacement(name, _) => { expect voters.add(name) }
    :remove(name) => { expect voters.swap_remove(name) }
  }

  voters
}

// The primary's voters are what the finished steps made them, and perhaps the one that's under way.
pub fn check_voters(simulation: Simulation, first_voters: [Name]) {
  primary = simulation.cluster.primary() else return
  var expected = Set.of(first_voters)
  for step in simulation.admin.plan.steps {
    if step.state is :finished | :under_way(_) and step.goal is :change(change) {
      expected = changed(expected, change)
    }
  }

  expect Set.of(primary.config.voters) == expected
}
