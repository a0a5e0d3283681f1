// A model of `cancel`.
import ../plan { Step }
import ../simulation { Simulation }
import ./handovers { Handovers }
import ./printed { has_printed, step_in, times_printed, title_of }

// What a `cancel` prints, and the steps as it leaves them.
pub data Prediction { lines: List<Text>, steps: List<Step> }

pub fn predict_cancel(simulation: Simulation, handovers: Handovers, step: Size) -> Prediction {
  var lines = List<Text>(), steps = copy simulation.admin.plan.steps
  is_replacement = steps[step].goal is :change(:add_replacement(_, _))
  if is_too_late(simulation, handovers, step) {
    lines.push("{title_of(simulation, step)} can't be cancelled: it is too late")
    if is_replacement and not is_too_late(simulation, handovers, step + 1) {
      lines.push("{title_of(simulation, step + 1)} can still be cancelled")
    }
  } else {
    last = if is_replacement { step + 1 } else { step }
    for at in step..=last {
      if has_printed(simulation, at, ["is cancelled"]) { continue }
      lines.push("{title_of(simulation, at)} is cancelled")
      steps[at].state = :cancelled
    }
  }

  Prediction { lines, steps }
}

// Goes by what has been printed so far, and by who has been seen to stand and to win.
fn is_too_late(simulation: Simulation, handovers: Handovers, step: Int) -> Bool {
  if has_printed(simulation, step, ["is finished", "is refused", "is cancelled"]) { return true }
  if simulation.admin.plan.steps[step].goal is :change(_) {
    return has_printed(simulation, step, ["proceeds"])
  }

  times_printed(simulation, step, "proceeds") > times_printed(simulation, step, "is undone")
    or handovers.is_standing_for(simulation, step)
}

// The steps take their turns in order, and no more is heard of one that has been cancelled.
pub fn check_turns(transcript: Str) {
  var cancelled = Set<Int>(), turn = 0
  for line in transcript.lines().filter(line => line.contains("  step ")) {
    if line.ends_with("it is too late") { continue }
    step = step_in(line)
    expect not cancelled.has(step) and step >= turn
    if line.ends_with(" is cancelled") {
      _ = cancelled.add(step)
    } else if not line.contains(" is queued behind ") and not line.contains(" can still be ") {
      turn = step
    }
  }
}
