// A model of what the closing summary says about writes that are uncommitted or held.
import ../simulation { Simulation }
import ../testing/bench { terms_in }
import ./witness { Witness }

// If the run ended at this `status`, its summary would give the primary's log just when some of
// that isn't committed, and in the same words.
pub fn check_summary(simulation: Simulation, witness: Witness, held_writes: Int) {
  report = simulation.report()
  primary = simulation.cluster.primary() else {
    expect not report.contains("hasn't committed")
    return
  }

  count = if witness.has_committed_in_term(primary) {
    "{witness.watch.committed.size} committed"
  } else {
    "none committed in this term"
  }

  log = "log {primary.log.size()} ({count})"
  expect report.contains(
    "{simulation.cluster.now}  {primary.name}: primary, term {primary.term}, {log}, "
  )

  var expected = List<Text>()
  if terms_in(primary.log) != witness.watch.committed {
    expected.push("  {primary.name} hasn't committed its whole log: {log}")
  }

  if held_writes > 0 { expected.push("  held writes: {held_writes}") }
  ending = report.cut_text("  {primary.name} is the primary, in ").1 else panic("it isn't named")
  expect ending.lines()[1..].map(line => "{line}") == expected
}
