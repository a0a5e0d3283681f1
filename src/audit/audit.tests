// Plays a script a tick at a time, and has each checker in this folder look at the nodes and at
// what's printed:
// - safety.tests checks votes and changes of voters, and the witness checks primaries and commits.
// - ../testing/voters.tests checks that the voters are what the steps' states say.
// - reasons.tests checks each reason that's given for a wait or a refusal.
// - handovers.tests, cancels.tests, warnings.tests and summary.tests each have a model of one
//   thing.
//
// generators.tests makes up the scripts, and scripts.tests has the tests.
import ../config { Name }
import ../network { Ticks }
import ../script { Command }
import ../simulation { Simulation }
import ../testing/play { play }
import ../testing/voters { check_voters }
import ./cancels { check_turns, predict_cancel }
import ./handovers { Handovers, handover_lines_in }
import ./printed { without_ticks }
import ./reasons { check_reasons }
import ./safety { Safety, check_changes }
import ./summary { check_summary }
import ./warnings { check_warnings }
import ./witness { Witness }

pub type Audit {
  pub readonly simulation: Simulation,
  first_voters: List<Name>,
  header: Text,             // The script's `voters` and `spares` lines.
  lines: Text = "",         // The rest of it, so far.
  checked_up_to: Size = 0,  // In the transcript.
  pub readonly witness: Witness,
  safety: Safety = Safety(),
  pub readonly handovers: Handovers = Handovers(),
}

pub fn Audit.new(voters: [Name], spares: [Name]) -> Audit {
  var header = "voters {voters.join(" ")}\n"
  if not spares.is_empty() { header.add("spares {spares.join(" ")}\n") }
  started = Simulation(voters, spares)
  Audit { witness: Witness(started), simulation: started, first_voters: voters, header }
}

pub fn Audit.play(edit self, line: Str) {
  @lines.add("{line}\n")
  @simulation.cluster.say("> {line}")
  match @parse_latest(line) {
    :wait(ticks) => @wait(ticks)
    :cancel(step) => @cancel(step)
    :write(count) if @handovers.hold is not none => @hold_write(count)
    command => @simulation.perform(command)
  }

  @check()
  if line == "status" {
    check_summary(@simulation, @witness, @handovers.held_writes())
  }
}

// Only a `cancel` depends on the lines before it, and it would be slow to read them for every line.
fn Audit.parse_latest(self, line: Str) -> Command {
  lines = script.parse(@header + if line.starts_with("cancel") { @lines[..] } else { line }).lines
  lines[lines.size - 1].command
}

// Ends the script. The command has to print the same for it, though it skips the idle ticks.
pub fn Audit.finish(edit self) {
  @play("wait")
  expect play(@header + @lines).report() == @simulation.report()
  check_turns(@simulation.cluster.transcript.text)
}

// Checks the nodes both before and after the administrator acts at each tick.
fn Audit.wait(edit self, ticks: Ticks?) {
  start = @simulation.cluster.now
  loop {
    @act()
    @witness.note_request(@simulation)
    @check()
    now = @simulation.cluster.now
    is_over = match ticks {
      some(count) => now == start + count
      none => @simulation.cluster.network.next_arrival() is none
        and @simulation.admin.next_action(@simulation.cluster) is none
    }

    if is_over {
      // A plain wait runs on to a handover's limit.
      expect ticks is not none or @handovers.hold is none or @simulation.cluster.primary() is none
      return check_voters(@simulation, @first_voters)
    }

    @witness.overhear(@simulation, now + 1)
    @simulation.cluster.advance_to(now + 1)
    @check()
  }
}

// Lets the administrator act. A handover has to do just what the model of it does.
fn Audit.act(edit self) {
  step = @simulation.admin.plan.current
  if @simulation.admin.plan.steps.get(step)?.goal is not some(:handover(_, _)) {
    return @simulation.wait(0)
  }

  expected = @handovers.predict_tick(@simulation, @witness)
  printed = @perform(:wait(0))
  expect handover_lines_in(printed, step) == expected
}

fn Audit.hold_write(edit self, count: u32) {
  @handovers.hold_write(count)
  expect @perform(:write(count)) == ["the writes are held"]
  expect @simulation.cluster.group.nodes.all(
    (name, node) => node.log.size() == @witness.nodes_before[name].log.size()
  )
}

fn Audit.cancel(edit self, step: Size) {
  expected = predict_cancel(@simulation, @handovers, step)
  expect @perform(:cancel(step)) == expected.lines
  expect @simulation.admin.plan.steps == expected.steps
}

// Returns the lines that the command prints, which all have to be at this tick.
fn Audit.perform(edit self, command: Command) -> List<Text> {
  start = @simulation.cluster.transcript.text.size
  @simulation.perform(command)
  without_ticks(@simulation.cluster.transcript.text[start..], @simulation.cluster.now)
}

fn Audit.check(edit self) {
  lines = @simulation.cluster.transcript.text[@checked_up_to..].lines()
  @checked_up_to = @simulation.cluster.transcript.text.size
  @safety.check_votes(@simulation, @witness)
  @handovers.check(@simulation)

  // These come before the witness hears of any writes that a change itself has just committed.
  check_changes(@simulation, @witness, lines)
  check_warnings(@simulation, @witness, lines)

  @witness.check_primaries(@simulation)
  check_reasons(@simulation, @witness, @handovers, lines)
  @witness.remember_nodes(@simulation)
}
