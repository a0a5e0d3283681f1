// Makes up the lines of a random script, and has an audit play them.
import random
import ../testing/bench { everyone, names, terms_in }
import ./audit { Audit }
import ./printed { has_printed }

// Queues a change, writes, calls an election, or makes or mends a fault, and then waits.
pub fn play_at_random(edit audit: Audit, edit rng: random.Rng) {
  [name, other] = rng.sample(names(everyone), 2) else panic("there are five names")
  nodes = if rng.chance(0.5) { "{name}" } else { "{name} {other}" }
  ticks = rng.below(6)
  is_under_way = audit.simulation.admin.plan.steps.any(step => step.state is :under_way(_))

  // Chance alone seldom brings a failover at the worst moment.
  if is_under_way and rng.chance(0.5) and audit.simulation.cluster.primary() is some(primary) {
    audit.play("partition {primary.name}")
    audit.play("elect {name}")
  } else {
    audit.play(match rng.below(20) {
      0 => "add {name}"
      1 => "remove {name}"
      2 => "replace {name} with {other}"
      3..=5 => "write {rng.below(150)}"
      6..=8 => "elect {name}"
      9 => "partition {nodes}"
      10..=12 => "heal"
      13 => "crash {name}"
      14 | 15 => "restart {name}"
      16 => "stall {nodes}"
      17 => "slow {nodes} by {ticks}"
      18 => "delay {name} by {ticks}"
      else => "resume {nodes}"
    })
  }

  // The administrator hasn't acted on that line yet, but what's shown has to be true all the same.
  if rng.chance(0.25) { audit.play("status") }
  audit.play(if rng.chance(0.1) { "wait" } else { "wait {rng.below(4)}" })
}

// Chance alone seldom brings a write or a fault while the writes are held.
pub fn hand_over_at_random(edit audit: Audit, edit rng: random.Rng) {
  name = names(everyone)[rng.below(everyone.size)]
  admin = audit.simulation.admin
  if admin.plan.current == admin.plan.steps.size {
    audit.play("hand over to {name} within {rng.below(8)}")
    if rng.chance(0.5) { audit.play("wait 1") }
    audit.play("write {rng.below(130)}")
  } else if audit.handovers.hold is not none
      and admin.plan.steps[admin.plan.current].goal is :handover(successor, _) {
    audit.play("write {rng.below(130)}")
    if rng.chance(0.3) {
      audit.play("{if rng.chance(0.5) { "crash" } else { "partition" }} {successor}")
    }
  } else if rng.chance(0.3) {
    for line in ["heal", "restart {name}", "resume a b c d e"] { audit.play(line) }
  }

  if rng.chance(0.25) { audit.play("status") }
  audit.play("wait {rng.below(3)}")
}

// Chance alone seldom asks again for the very step that's being cancelled.
pub fn cancel_at_random(edit audit: Audit, edit rng: random.Rng) {
  admin = audit.simulation.admin
  step = max(admin.plan.current - 1, 0) + rng.below(3)
  goal = copy admin.plan.steps.get(step)?.goal else return
  audit.play("cancel {step + 1}")
  if rng.chance(0.5) {
    audit.play(match goal {
      :change(:add(name)) => "add {name}"
      :change(:remove(name)) => "remove {name}"
      :change(:add_replacement(joining, leaving)) => "replace {leaving} with {joining}"
      :handover(name, limit) => "hand over to {name} within {limit}"
    })
  }

  if rng.chance(0.25) { audit.play("status") }
}

// b stands for a handover, perhaps for a later term than the others know of, and a beats it to an
// election. a is then often cut off before it can tell anyone.
pub fn undo_a_handover(edit audit: Audit, edit rng: random.Rng) {
  for line in ["slow c d e by 4", "write 10", "hand over to b", "wait 3", "partition b"] {
    audit.play(line)
  }

  for _ in 0..rng.below(3) { audit.play("elect b") }
  for line in ["wait", "write {rng.below(9)}", "elect a", "wait 2"] { audit.play(line) }
  expect has_printed(audit.simulation, 0, ["is undone"])
  if rng.chance(0.5) {
    for line in ["heal", "partition a"] { audit.play(line) }
  }
}

// b is elected while it's being replaced, and a and e are left with the configuration that adds e.
pub fn undo_a_replacement(edit audit: Audit) {
  for line in ["replace b with e", "wait 2", "partition a e", "elect b", "wait 2"] {
    audit.play(line)
  }

  expect has_printed(audit.simulation, 0, ["is undone by b's election"])
}

// Mends every fault, and finds a primary. Every voter then has every write that was ever committed,
// and every step has ended.
pub fn recover(edit audit: Audit) {
  for line in ["heal", "restart a b c d e", "resume a b c d e", "wait"] { audit.play(line) }
  for name in names(everyone.repeat(3)) {
    if audit.simulation.cluster.primary() is none { audit.play("elect {name}") }
    audit.play("wait")
  }

  primary = audit.simulation.cluster.primary() else panic("nobody could be elected")
  for voter in primary.config.voters {
    expect terms_in(audit.simulation.cluster.group.nodes[voter].log)
      == audit.witness.watch.committed
  }

  plan = audit.simulation.admin.plan
  expect audit.handovers.hold is none and plan.current == plan.steps.size
  has_cancels = audit.simulation.cluster.transcript.text.contains("> cancel")
  expect plan.steps.all(
    step => step.state is :finished | :refused(_) or has_cancels and step.state is :cancelled
  )
}

// Whatever has happened before, a step takes two round trips while no log is moving at all.
pub fn step_past_a_backlog(edit audit: Audit) {
  primary = copy audit.simulation.cluster.primary() else panic("there is no primary")
  name = if primary.name == "a" { "b" } else { "a" }
  change = if primary.config.voters.has(name) { "remove {name}" } else { "add {name}" }
  for line in ["stall a b c d e", "write 500", change, "wait 4"] { audit.play(line) }
  expect audit.simulation.admin.plan.steps.last()?.state == :finished
}
