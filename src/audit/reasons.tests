// Checks each reason that's printed for a wait or a refusal, in `status` too.
import ../simulation { Simulation }
import ../testing/watch { holds, stamp_of }
import ./goals { new_voters_of, refusal_of }
import ./handovers { Handovers, handover_reasons }
import ./printed { names_after, step_in }
import ./witness { Witness, opening_of }

pub fn check_reasons(simulation: Simulation, witness: Witness, handovers: Handovers, lines: [Str]) {
  for line in lines {
    if line.cut_text(" is blocked: ").1 is some(reasons) {
      check_blocked(simulation, witness, step_in(line), reasons)
    }

    if line.cut_text(" is refused: ").1 is some(reason) {
      check_refused(simulation, handovers, step_in(line), reason)
    }

    if line.cut_text(" isn't finished: ").1 is some(reason) {
      check_unfinished(simulation, witness, handovers, reason)
    }
  }
}

fn check_refused(simulation: Simulation, handovers: Handovers, step: Int, reason: Str) {
  steps = simulation.admin.plan.steps
  if step > 0
      and steps[step - 1].goal is :change(:add_replacement(_, _))
      and steps[step - 1].state is :refused(_) {
    expect reason == "its replacement wasn't added"
  } else if not handovers.proceeded.has(step) {  // The model has checked any that had proceeded.
    primary = simulation.cluster.primary() else panic("there is no primary")
    expect refusal_of(steps[step].goal, primary) == reason
  }
}

// The new voters come last, just when too few of them have answered, and with all who have. So do
// a handover's own reasons.
fn check_blocked(simulation: Simulation, witness: Witness, step: Int, text: Str) {
  var reasons = text.split_text("; ").list()
  if simulation.cluster.primary() is some(primary)
      and new_voters_of(simulation.admin.plan.steps[step].goal, primary) is some(next) {
    heard = witness.answers[(step, primary.term)].among(next)
    if 2 * heard.size <= next.size {
      expect reasons.pop()
        == "the new voters would be {next.join(" ")}, with answers from only {heard.join(" ")} "
          + "({next.size / 2 + 1} voters needed)"
    }
  }

  if simulation.cluster.primary() is some(primary) {
    for reason in handover_reasons(simulation, witness, step, primary).reversed() {
      expect reasons.pop() == reason
    }
  }

  for reason in reasons { check_usual_reason(simulation, witness, reason) }
}

fn check_unfinished(simulation: Simulation, witness: Witness, handovers: Handovers, reason: Str) {
  if handovers.hold is none or simulation.cluster.primary() is none {
    return check_usual_reason(simulation, witness, reason)
  }

  expect reason == "the last entries aren't confirmed"
}

// Any other wait is for the configuration, the committed writes or the first entry of the term.
// The holders that it names do hold that, and they are fewer than a majority. Others may hold
// it unheard, so it can only say who has confirmed it. For writes, it has to list all who have.
fn check_usual_reason(simulation: Simulation, witness: Witness, reason: Str) {
  primary = simulation.cluster.primary() else {
    expect reason == "there is no primary"
    return
  }

  needed = primary.config.voters.size / 2 + 1
  holders = names_after(reason.cut_last('(').0, " by only ")
  expect holders.has(primary.name) and holders.size < needed
  expect holders == primary.config.voters.filter(voter => holders.has(voter))

  nodes = simulation.cluster.group.nodes
  shortfall = "confirmed by only {holders.join(" ")} ({needed} voters needed)"
  if reason.starts_with("configuration") {
    (term, version) = stamp_of(primary)
    expect reason == "configuration (term {term}, version {version}) is {shortfall}"
    expect holders.all(holder => stamp_of(nodes[holder]) >= (term, version))
  } else if witness.has_committed_in_term(primary) {
    expect reason == "committed writes up to entry {witness.watch.committed.size} are {shortfall}"
    expect holders.all(holder => holds(nodes[holder], witness.watch.committed))
    expect holders == witness.confirmers(primary, witness.watch.committed.size)
  } else {
    opening = opening_of(primary)
    expect reason
      == "inherited writes, which may be committed, and the new term's entry "
        + "{opening} are {shortfall}"
    expect holders.all(holder => holds(nodes[holder], primary.log.entries_after(0, opening)))
    expect holders == witness.confirmers(primary, opening)
  }
}
