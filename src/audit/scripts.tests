// The random scripts that are audited.
import random
import ../testing/bench { everyone, names }
import ./audit { Audit }
import ./generators {
  cancel_at_random, hand_over_at_random, play_at_random, recover, step_past_a_backlog,
  undo_a_handover, undo_a_replacement,
}
import ./printed { has_printed }

// Audits this many scripts, which take turns at each number of voters, and returns their
// transcripts.
fn audit_scripts(count: Int, voter_counts: [Size], play: fn(edit Audit, edit random.Rng)) -> Text {
  var transcripts = ""
  for seed in 0..count {
    voter_count = voter_counts[seed % voter_counts.size]
    var audit = Audit(names(everyone[..voter_count]), names(everyone[voter_count..]))
    var rng = random.new(seed)
    play(edit audit, edit rng)
    audit.finish()
    transcripts.add(audit.simulation.cluster.transcript.text)
  }

  transcripts
}

const one_to_five: List<Size> = [1, 2, 3, 4, 5]

// Scripts in which nothing happened would pass too.
fn expect_often(transcripts: Str, events: [Str], at_least: Int = 20) {
  for event in events { expect transcripts.count(event) >= at_least }
}

test "random scripts keep the rules, and what's printed about their steps is true" {
  set_time_limit(120s)
  transcripts = audit_scripts(500, one_to_five, (edit audit, edit rng) => {
    for _ in 0..80 { play_at_random(edit audit, edit rng) }
    recover(edit audit)
    step_past_a_backlog(edit audit)
  })

  expect_often(transcripts, [
    "proceeds",
    "is undone",
    "is elected",
    "drops",
    "its configuration is older",
    "is confirmed by",
    "committed writes up to",
    "inherited writes",
    "is blocked: the new voters",
    "; the new voters",
    "which isn't a voter",
    "which is the primary",
    "new commits must wait",
  ])
}

test "random scripts with handovers keep the rules, and each handover does what its model does" {
  set_time_limit(120s)
  var refused_after_standing = 0
  transcripts = audit_scripts(500, one_to_five, (edit audit, edit rng) => {
    for _ in 0..120 {
      if rng.chance(0.3) {
        play_at_random(edit audit, edit rng)
      } else {
        hand_over_at_random(edit audit, edit rng)
      }
    }

    recover(edit audit)
    step_past_a_backlog(edit audit)
    steps = audit.simulation.admin.plan.steps
    if audit.handovers.candidacies.any(stood => steps[stood.step].state is :refused(_)) {
      refused_after_standing += 1
    }
  })

  expect refused_after_standing >= 20
  expect_often(transcripts, [
    "hasn't answered",
    "entries to confirm",
    "all but the last",
    "aren't confirmed",
    "it is handing over",
    "takes the held writes",
    "held writes: ",
    "is undone",
    "is refused: it is down",
    "in time",
    "it is already the primary",
  ])
}

test "random scripts that cancel steps keep the rules, and each cancel does what its model does" {
  set_time_limit(120s)
  transcripts = audit_scripts(500, one_to_five, (edit audit, edit rng) => {
    for _ in 0..120 {
      match rng.below(4) {
        0 => cancel_at_random(edit audit, edit rng)
        1 => hand_over_at_random(edit audit, edit rng)
        else => play_at_random(edit audit, edit rng)
      }
    }

    recover(edit audit)
    step_past_a_backlog(edit audit)

    // Chance alone seldom cancels a replacement halfway.
    [leaving, joining] = rng.sample(names(everyone), 2) else panic("there are five names")
    for line in ["replace {leaving} with {joining}", "wait {rng.below(8)}"] { audit.play(line) }
    audit.play("cancel {audit.simulation.admin.plan.steps.size - 1}")
  })

  expect_often(transcripts, [
    "is cancelled",
    "too late",
    "can still be",
    "is undone",
    "takes the held writes",
  ])
}

// Chance alone seldom cancels an undone handover, or lets its election be won afterward.
test "whatever fails, an undone handover can be cancelled just when its election can't take over" {
  set_time_limit(120s)
  var cancelled = 0, too_late = 0, won_late = 0
  _ = audit_scripts(500, [5], (edit audit, edit rng) => {
    undo_a_handover(edit audit, edit rng)
    was_standing = audit.handovers.is_standing_for(audit.simulation, 0)
    for _ in 0..20 {
      if rng.chance(0.5) { audit.play("cancel 1") }
      play_at_random(edit audit, edit rng)
    }

    recover(edit audit)
    if has_printed(audit.simulation, 0, ["is cancelled"]) { cancelled += 1 }
    if was_standing { too_late += 1 }
    if was_standing
        and audit.witness.watch.primaries.get(audit.handovers.candidacies[0].term) == "b" {
      won_late += 1
    }
  })

  expect cancelled >= 20 and too_late >= 20 and won_late >= 20
}

test "whatever fails, the voters are what the steps' states say, and every step ends once it's mended" {
  set_time_limit(120s)
  transcripts = audit_scripts(1500, one_to_five, (edit audit, edit rng) => {
    for _ in 0..80 { play_at_random(edit audit, edit rng) }
    recover(edit audit)
  })

  expect_often(transcripts, ["is undone"], at_least: 51)
}

// The runs above seldom elect the very voter that is being replaced.
test "whatever fails, a replacement that was undone and then refused never takes effect" {
  set_time_limit(120s)
  var refused = 0, finished = 0
  _ = audit_scripts(1000, [3, 4], (edit audit, edit rng) => {
    undo_a_replacement(edit audit)
    for _ in 0..80 { play_at_random(edit audit, edit rng) }
    recover(edit audit)
    if audit.simulation.admin.plan.steps[0].state is :refused(_) {
      refused += 1
    } else {
      finished += 1
    }
  })

  expect refused > 50 and finished > 50
}

test "whatever fails, a cancelled change never takes effect" {
  set_time_limit(120s)
  transcripts = audit_scripts(1000, one_to_five, (edit audit, edit rng) => {
    for _ in 0..80 {
      plan = audit.simulation.admin.plan
      if rng.chance(0.15) and plan.current < plan.steps.size {
        audit.play("cancel {plan.current + 1}")
      }

      play_at_random(edit audit, edit rng)
    }

    recover(edit audit)
  })

  expect_often(transcripts, ["is cancelled", "too late", "is undone"], at_least: 51)
}
