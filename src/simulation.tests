import random
import ./network { Fault }
import ./testing/bench { everyone, names }
import ./testing/voters { check_voters }

fn Simulation.act_at_random(edit self, edit rng: random.Rng) {
  name = names(everyone)[rng.below(everyone.size)]
  other = names(everyone)[rng.below(everyone.size)]
  ticks = Ticks(rng.below(6))
  faults: List<Fault> = [:crash, :restart, :restart, :stall, :slow(ticks), :delay(ticks), :resume]
  is_under_way = @admin.plan.steps.any(step => step.state is :under_way(_))
  match rng.below(12) {
    // Chance alone seldom brings a failover at the worst moment.
    0..=5 if is_under_way and @cluster.primary() is some(primary) => {
      @cluster.partition([copy primary.name])
      @cluster.elect(name)
    }
    0 => @perform(:change(if rng.chance(0.5) { :add(name) } else { :remove(name) }))
    1 => @perform(:replace(name, other))
    2 => @cluster.write(Size(rng.below(150)))
    3 | 4 => @cluster.elect(name)
    5 => @cluster.partition([name, other])
    6 | 7 => @cluster.heal()
    else => @cluster.apply(faults[rng.below(faults.size)], name)
  }

  @wait(if rng.chance(0.1) { none } else { Ticks(rng.below(4)) })
}

// Acts at random and then mends every fault, checking the voters all the way.
fn Simulation.run_at_random(edit self, seed: Int, voters: Str, cancels: Bool = false) {
  var rng = random.new(seed)
  for _ in 0..80 {
    if cancels and rng.chance(0.15) and @admin.plan.current < @admin.plan.steps.size {
      @perform(:cancel(@admin.plan.current))
    }

    @act_at_random(edit rng)
    check_voters(self, voters)
  }

  @cluster.heal()
  for name in names(everyone) {
    @cluster.apply(:restart, name)
    @cluster.apply(:resume, name)
  }

  for name in names(everyone.repeat(3)) {
    if @cluster.primary() is none { @cluster.elect(name) }
    @wait(none)
    check_voters(self, voters)
  }

  expect @cluster.primary() is not none
  expect @admin.plan.steps.all(
    step => step.state is :finished | :refused(_) or cancels and step.state is :cancelled
  )
}

test "whatever fails, the voters are what the steps' states say, and every step ends once it's mended" {
  set_time_limit(120s)
  var undone = 0
  for seed in 0..1500 {
    voters = everyone[..1 + seed % everyone.size]
    var simulation = Simulation(names(voters), names(everyone[voters.size..]))
    simulation.run_at_random(seed, voters)
    undone += simulation.cluster.transcript.text.count("is undone")
  }

  expect undone > 50
}

// The runs above seldom elect the very voter that is being replaced.
test "whatever fails, a replacement that was undone and then refused never takes effect" {
  set_time_limit(120s)
  var refused = 0, finished = 0
  for seed in 0..1000 {
    voters = everyone[..3 + seed % 2]
    var simulation = Simulation(names(voters), names(everyone[voters.size..]))
    simulation.perform(:replace("b", "e"))
    simulation.wait(2)
    simulation.cluster.partition(names("ae"))
    simulation.cluster.elect("b")
    simulation.wait(2)
    expect simulation.cluster.transcript.text.contains("is undone by b's election")

    simulation.run_at_random(seed, voters)
    if simulation.admin.plan.steps[0].state is :refused(_) { refused += 1 } else { finished += 1 }
  }

  expect refused > 50 and finished > 50
}

test "whatever fails, a cancelled change never takes effect" {
  set_time_limit(120s)
  var transcripts = ""
  for seed in 0..1000 {
    voters = everyone[..1 + seed % everyone.size]
    var simulation = Simulation(names(voters), names(everyone[voters.size..]))
    simulation.run_at_random(seed, voters, cancels: true)
    transcripts.add(simulation.cluster.transcript.text)
  }

  for event in ["is cancelled", "too late", "is undone"] { expect transcripts.count(event) > 50 }
}
