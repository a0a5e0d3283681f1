// A model of the warning that new commits must wait.
import ../simulation { Simulation }
import ./witness { Witness, is_majority }

// A change is followed at once by a warning just when too few of the new voters have been heard to
// hold the committed writes. There's no such warning anywhere else.
pub fn check_warnings(simulation: Simulation, witness: Witness, lines: [Str]) {
  var expected = List<(Int, Text)>()
  for at, line in lines {
    if not line.contains(" proceeds: configuration") { continue }
    primary = simulation.cluster.primary() else panic("there is no primary")
    holders = witness.confirmers(primary, witness.watch.committed.size)
    if is_majority(primary, holders) { continue }
    warning = "{simulation.cluster.now}  new commits must wait: "
      + "committed writes up to entry {witness.watch.committed.size} are confirmed by only "
      + "{holders.join(" ")} ({primary.config.voters.size / 2 + 1} voters needed)"
    expected.push((at + 1, warning))
  }

  expect lines.count(line => line.contains("must wait")) == expected.size
  for (at, warning) in expected { expect lines[at].trim() == warning }
}
