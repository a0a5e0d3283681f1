import random
import ./config { Change }
import ./network { Fault }
import ./testing/bench { everyone, names }
import ./testing/play { play, report_in_little_memory, states_of, status_of_step, transcript_of }

test "a slow voter is replaced long before the backlog clears" {
  var simulation = Simulation(names("abc"), names("d"))
  for name in names("bc") { simulation.cluster.apply(:slow(50), name) }
  simulation.cluster.write(1000)
  simulation.perform(:replace("c", "d"))
  simulation.wait(8)
  expect states_of(simulation) == ["step 1 (add d) is finished", "step 2 (remove c) is finished"]
  expect simulation.cluster.group.nodes["b"].log.size() == 0 and simulation.cluster.now == 8
}

test "a voter stays if its replacement is refused" {
  var simulation = Simulation(names("abc"), [])
  simulation.perform(:replace("c", "b"))
  simulation.wait(none)
  expect states_of(simulation) == [
    "step 1 (add b) is refused: it is already a voter",
    "step 2 (remove c) is refused: its replacement wasn't added",
  ]
}

test "a step that lacks both the configuration and the writes gives both reasons" {
  var simulation = Simulation(names("abc"), names("de"))
  simulation.cluster.apply(:stall, "c")
  simulation.cluster.apply(:stall, "d")
  simulation.cluster.write(5)
  simulation.perform(:change(:add("d")))
  simulation.wait(none)
  simulation.cluster.partition(names("ade"))
  simulation.perform(:change(:add("e")))
  simulation.wait(none)
  expect states_of(simulation)[1]
    == "step 2 (add e) is blocked: "
      + "configuration (term 1, version 2) is confirmed by only a d (3 voters needed); "
      + "committed writes up to entry 5 are confirmed by only a b (3 voters needed)"
}

test "no step stops the commits by counting on a node that was already down" {
  voter_count = each(1..=5)
  down = names("bcde").filter(_ => each(false, true))
  name = each(names(everyone))
  var simulation = Simulation(names(everyone[..voter_count]), names(everyone[voter_count..]))
  simulation.wait(none)
  simulation.perform(:fault(:crash, down))
  was_working = simulation.commits_a_write()
  simulation.perform(
    each(Command.change(:add(name)), Command.change(:remove(name)), Command.replace(name, "e"))
  )

  simulation.wait(none)
  expect simulation.commits_a_write() == was_working
}

// This only times a write, and knows nothing of who has confirmed what.
test "with nodes that were down all along, a step delays the next commit just when it warns" {
  voter_count = each(1..=5)
  down = names("bcde").filter(_ => each(false, true))
  name = each(names(everyone))
  var simulation = Simulation(names(everyone[..voter_count]), names(everyone[voter_count..]))
  simulation.perform(:fault(:crash, down))
  simulation.cluster.write(1000)
  if not simulation.commits_a_write() { return }

  simulation.perform(:change(each(Change.add(name), Change.remove(name))))
  simulation.wait(4)
  simulation.cluster.write(1)
  simulation.wait(2)
  transcript = simulation.cluster.transcript.text
  expect transcript.contains("new commits must wait")
    == not transcript.contains("has committed its whole log, up to entry 1002")
}

fn Simulation.commits_a_write(edit self) -> Bool {
  @cluster.write(1)
  @wait(none)
  node = @cluster.group.nodes["a"]
  node.role is :primary(primary) and primary.committed == node.log.size()
}

test "a step that a failover undid waits for the new voters to answer the new primary" {
  source = "voters a b c\nspares d\nadd d\nwait 2\ncrash d\npartition a\nelect b\nwait"
  expect status_of_step(source)
    == "1 (add d) is blocked: "
      + "the new voters would be a b c d, with answers from only b c (3 voters needed)"
}

test "an answer that has arrived counts, even if that node then fails" {
  source = "voters a b c\nspares d\ncrash b c\nadd d\nwait\ncrash d\nrestart b\nwait"
  expect status_of_step(source)
    == "1 (add d) has begun but isn't finished: "
      + "configuration (term 1, version 2) is confirmed by only a b (3 voters needed)"
}

test "a step that a failover undid can come back with the next one" {
  var simulation = Simulation(names("abc"), [])
  simulation.perform(:change(:remove("b")))
  simulation.wait(2)
  simulation.cluster.partition(["a"])
  simulation.cluster.elect("b")
  simulation.wait(2)

  // b has won, but its configuration never spreads. So it mustn't refuse to remove itself.
  simulation.cluster.partition(["b"])
  simulation.wait(none)
  expect simulation.cluster.transcript.text.contains("is undone by b's election")
  expect simulation.admin.plan.steps[0].state is :blocked(_)

  simulation.cluster.apply(:crash, "b")
  simulation.cluster.heal()
  for _ in 0..2 {
    simulation.cluster.elect("a")
    simulation.wait(none)
  }

  expect states_of(simulation) == ["step 1 (remove b) is finished"]
}

test "if the leaving voter is elected and the addition survives, only the removal is refused" {
  var simulation = Simulation(names("abc"), names("d"))
  simulation.perform(:replace("b", "d"))
  simulation.wait(3)
  simulation.cluster.elect("b")
  simulation.wait(none)
  expect states_of(simulation) == [
    "step 1 (add d) is finished",
    "step 2 (remove b) is refused: it is the primary, so hand over first",
  ]
}

test "a replacement that was undone and then refused can't come back with a later election" {
  var simulation = Simulation(names("abc"), names("d"))
  simulation.perform(:replace("b", "d"))
  simulation.wait(2)

  // a and d both hold the configuration that adds d, and need only c's vote.
  simulation.cluster.partition(names("ad"))
  simulation.cluster.elect("b")
  simulation.wait(none)
  expect simulation.admin.plan.steps[0].state is :refused(_)
  expect simulation.cluster.group.nodes["d"].config.voters == names("abcd")

  simulation.cluster.heal()
  simulation.cluster.apply(:crash, "b")
  for name in names(each("aaac", "dddc")) {
    simulation.cluster.elect(name)
    simulation.wait(none)
    simulation.check_voters("abc")
  }

  expect simulation.cluster.primary()?.config.voters == names("abc")
}

test "status gives no reason that an election or a crash has just made untrue" {
  expect status_of_step("voters a\nspares b\nrestart a\nadd b\nwait\nelect a")
    == "1 (add b) is next"
  expect status_of_step("voters a b\nspares c\ncrash b\nadd c\nwait\ncrash a")
    == "1 (add c) is blocked: there is no primary"
  expect status_of_step("voters a\nspares b\nadd b\nwait 2\ncrash b\nwait\nelect a")
    == "1 (add b) has begun but isn't finished: there is no primary"
}

test "status gives a handover's reasons as a write has just left them" {
  source = "voters a b c d e\nstall c d e\nwrite 101\nhand over to b\nwait"
  expect status_of_step(source)
    == "1 (hand over to b) is blocked: "
      + "all but the last 100 entries are confirmed by only a b (3 voters needed)"
  expect status_of_step("{source}\nwrite 101")
    == "1 (hand over to b) is blocked: b has more than 100 entries to confirm; "
      + "all but the last 100 entries are confirmed by only a (3 voters needed)"
}

test "a voter whose answer is on its way isn't said to lack the writes" {
  // d has had all ten entries since tick 26, but a won't hear that until tick 47.
  source = "voters a b c\nspares d\nstall c\nwrite 10\nwait\ndelay d by 20\nreplace c with d"
  expect status_of_step("{source}\nwait 30")
    == "2 (remove c) is blocked: "
      + "committed writes up to entry 10 are confirmed by only a b (3 voters needed)"
}

test "a second partition doesn't let a step out from behind the first" {
  second = each("a b", "a b c d")
  expect status_of_step("voters a b c\nspares d\npartition a\nadd d\npartition {second}\nwait")
    == "1 (add d) is blocked: "
      + "configuration (term 1, version 1) is confirmed by only a (2 voters needed); "
      + "the new voters would be a b c d, with answers from only a (3 voters needed)"
}

test "a voter is replaced behind the largest write that a script may have" {
  source = "voters a b c\nspares d\nstall b c d\nwrite 4294967295\nreplace c with d"
  expect report_in_little_memory(source).contains("  8  step 2 (remove c) is finished\n")
}

test "a backlog of any size takes little memory, whatever terms it was written in" (
  counts: [u32; 4],
) {
  var source = "voters a b c\nstall b c\n"
  for count in counts { source.add("write {count}\nelect a\nwait\n") }
  size = counts.sum(count => Int(count) + 1)
  expect report_in_little_memory("{source}status").contains("a: primary, term 5, log {size} (")
}

fn changed(take voters: Set<Name>, change: Change) -> Set<Name> {
  match change {
    :add(name) | :add_replacement(name, _) => { expect voters.add(name) }
    :remove(name) => { expect voters.swap_remove(name) }
  }

  voters
}

// The primary's voters are what the finished steps made them, and perhaps the one that's under way.
fn Simulation.check_voters(self, first_voters: Str) {
  primary = @cluster.primary() else return
  var expected = Set.of(names(first_voters))
  for step in @admin.plan.steps {
    if step.state is :finished | :under_way(_) and step.goal is :change(change) {
      expected = changed(expected, change)
    }
  }

  expect Set.of(primary.config.voters) == expected
}

fn Simulation.act_at_random(edit self, edit rng: random.Rng) {
  name = names(everyone)[rng.below(everyone.size)]
  other = names(everyone)[rng.below(everyone.size)]
  ticks = Ticks(rng.below(6))
  faults: List<Fault> = [:crash, :restart, :restart, :stall, :slow(ticks), :delay(ticks), :resume]
  is_under_way = @admin.plan.steps.any(step => step.state is :under_way(_))
  match rng.below(12) {
    // Chance alone seldom brings a failover at the worst moment.
    0..=5 if is_under_way and @cluster.primary() is some(primary) => {
      @cluster.partition([copy primary.name])
      @cluster.elect(name)
    }
    0 => @perform(:change(if rng.chance(0.5) { :add(name) } else { :remove(name) }))
    1 => @perform(:replace(name, other))
    2 => @cluster.write(Size(rng.below(150)))
    3 | 4 => @cluster.elect(name)
    5 => @cluster.partition([name, other])
    6 | 7 => @cluster.heal()
    else => @cluster.apply(faults[rng.below(faults.size)], name)
  }

  @wait(if rng.chance(0.1) { none } else { Ticks(rng.below(4)) })
}

// Acts at random and then mends every fault, checking the voters all the way.
fn Simulation.run_at_random(edit self, seed: Int, voters: Str, cancels: Bool = false) {
  var rng = random.new(seed)
  for _ in 0..80 {
    if cancels and rng.chance(0.15) and @admin.plan.current < @admin.plan.steps.size {
      @perform(:cancel(@admin.plan.current))
    }

    @act_at_random(edit rng)
    @check_voters(voters)
  }

  @cluster.heal()
  for name in names(everyone) {
    @cluster.apply(:restart, name)
    @cluster.apply(:resume, name)
  }

  for name in names(everyone.repeat(3)) {
    if @cluster.primary() is none { @cluster.elect(name) }
    @wait(none)
    @check_voters(voters)
  }

  expect @cluster.primary() is not none
  expect @admin.plan.steps.all(
    step => step.state is :finished | :refused(_) or cancels and step.state is :cancelled
  )
}

test "whatever fails, the voters are what the steps' states say, and every step ends once it's mended" {
  set_time_limit(120s)
  var undone = 0
  for seed in 0..1500 {
    voters = everyone[..1 + seed % everyone.size]
    var simulation = Simulation(names(voters), names(everyone[voters.size..]))
    simulation.run_at_random(seed, voters)
    undone += simulation.cluster.transcript.text.count("is undone")
  }

  expect undone > 50
}

// The runs above seldom elect the very voter that is being replaced.
test "whatever fails, a replacement that was undone and then refused never takes effect" {
  set_time_limit(120s)
  var refused = 0, finished = 0
  for seed in 0..1000 {
    voters = everyone[..3 + seed % 2]
    var simulation = Simulation(names(voters), names(everyone[voters.size..]))
    simulation.perform(:replace("b", "e"))
    simulation.wait(2)
    simulation.cluster.partition(names("ae"))
    simulation.cluster.elect("b")
    simulation.wait(2)
    expect simulation.cluster.transcript.text.contains("is undone by b's election")

    simulation.run_at_random(seed, voters)
    if simulation.admin.plan.steps[0].state is :refused(_) { refused += 1 } else { finished += 1 }
  }

  expect refused > 50 and finished > 50
}

test "whatever fails, a cancelled change never takes effect" {
  set_time_limit(120s)
  var transcripts = ""
  for seed in 0..1000 {
    voters = everyone[..1 + seed % everyone.size]
    var simulation = Simulation(names(voters), names(everyone[voters.size..]))
    simulation.run_at_random(seed, voters, cancels: true)
    transcripts.add(simulation.cluster.transcript.text)
  }

  for event in ["is cancelled", "too late", "is undone"] { expect transcripts.count(event) > 50 }
}

test "an election by hand refuses a handover that never proceeded, and finishes one that did" {
  expect transcript_of("voters a b c\nhand over to b\nelect b")
    .ends_with("4  step 1 (hand over to b) is refused: it is already the primary\n")

  // b is cut off as it stands, so a's election undoes the handover. Then b stands again, by hand.
  undone =
    "voters a b c\nhand over to b\nwait 2\npartition b\nelect a\nwait 2\nstall b c\nheal\nwait"
  ended = play("{undone}\nelect b\nwait\nresume b c\nelect c")
  expect ended.cluster.transcript.text.contains("is undone by a's election")
  expect ended.cluster.transcript.text.count("proceeds") == 1
  expect states_of(ended) == ["step 1 (hand over to b) is finished"]
}

test "a successor that wins and is deposed within one tick isn't given the held writes" {
  transcript = transcript_of("voters a b c\nhand over to b\nwait 3\nwrite 5\nelect c")
  expect transcript.contains("4  b is elected") and transcript.contains("4  b steps down")
  expect transcript.contains("5  c takes the held writes, up to entry 6\n")
  expect transcript.ends_with("b has committed its whole log, up to entry 7\n")
}

test "a handover with a limit of 0 is refused as it proceeds, unless all is confirmed" {
  expect transcript_of("voters a b c\nslow b by 1\nwrite 1\nhand over to b within 0").ends_with(
    "2  step 1 (hand over to b) is refused: the last entries weren't confirmed in time\n"
  )
}

test "a write of nothing leaves no held writes to show or to take" {
  transcript = transcript_of("voters a b c\nhand over to b\nwait 2\nwrite 0\nstatus")
  expect transcript.contains("2  the writes are held\n") and not transcript.contains("held writes")
}

test "a change of voters doesn't wait behind the writes that a handover held" {
  source = "voters a b c\nhand over to b\nremove a\nwait 2\nwrite 4294967295\nwrite 4294967295"
  report = report_in_little_memory("{source}\nwait 4\nstall a c")
  expect report.contains("4  b takes the held writes, up to entry 8589934591\n")
  expect report.contains("8  step 2 (remove a) is finished\n")
}

// This only counts the entries, and knows none of a handover's rules.
test "however slow the network, handovers and changes of voters reject and lose no write" {
  set_time_limit(120s)
  var handovers = 0
  for seed in 0..500 {
    var simulation = Simulation(names("abc"), names("de")), rng = random.new(seed), written = 0
    for _ in 0..80 {
      name = names(everyone)[rng.below(everyone.size)]
      ticks = Ticks(rng.below(8))
      count = u32(rng.below(150))
      written += count
      simulation.perform(:write(count))
      simulation.perform(match rng.below(10) {
        0 | 1 => :hand_over(name, ticks)
        2 => :change(if rng.chance(0.6) { :add(name) } else { :remove(name) })
        3 => :fault(rng.choice([Fault.stall, :slow(ticks), :delay(ticks)]) else :stall, [name])
        4 => :fault(:resume, names(everyone))
        else => :wait(ticks)
      })
    }

    simulation.perform(:fault(:resume, names(everyone)))
    simulation.wait(none)
    elections = simulation.cluster.transcript.text.count(" is elected")
    node = simulation.cluster.primary() else panic("there is no primary")
    expect node.role is :primary(primary) and primary.committed == written + elections
    handovers += elections
  }

  expect handovers > 1000
}

test "a step doesn't count the answers for a cancelled one that asked for the same" {
  // d answers for step 1, and is down by the time that step 2 is asked for.
  change =
    "voters a b c\nspares d\ncrash b c\nadd d\nadd d\nwait\ncrash d\nrestart b\ncancel 1\nwait"
  expect status_of_step(change)
    == "2 (add d) is blocked: "
      + "the new voters would be a b c d, with answers from only a b (3 voters needed)"

  handover = "voters a b c\nhand over to b\nwait 1\ncrash b\ncancel 1\nhand over to b\nwait"
  expect status_of_step(handover) == "2 (hand over to b) is blocked: b hasn't answered"
}

test "cancelling a later step leaves the current one its answers" {
  source =
    "voters a b c\nspares d\ncrash b c\nadd d\nadd d\nwait\ncrash d\ncancel 2\nrestart b\nwait"
  expect status_of_step(source).starts_with("1 (add d) has begun but isn't finished: ")
}

test "it's too late to cancel an addition that has proceeded, but not its removal" {
  source = "voters a b c\nspares d\nreplace c with d\nwait 2\ncancel 1"
  kept = play(source)
  expect kept.report().contains("2  step 1 (add d) can't be cancelled: it is too late\n")
  expect states_of(kept) == ["step 1 (add d) is finished", "step 2 (remove c) is finished"]
  expect states_of(play("{source}\ncancel 2"))
    == ["step 1 (add d) is finished", "step 2 (remove c) is cancelled"]
}

// This knows none of the rules for cancelling, and just tries the second cancel.
test "a late cancel points to a replacement's removal just when cancelling that keeps the voter" {
  fault = each("heal", "stall b d", "crash d", "partition a\nelect b", "elect c")
  source = "voters a b c\nspares d\nwrite 5\nreplace c with d\nwait {each(0..8)}\n{fault}"
    + "\nwait {each(0..8)}\ncancel 1"
  ended = play(source)
  tried = play("{source}\ncancel 2")
  is_too_late = ended.report().contains("step 1 (add d) can't be cancelled")
  expect ended.report().contains("step 2 (remove c) can still be cancelled\n")
    == (is_too_late and tried.admin.plan.steps[1].state is :cancelled)
  if is_too_late {
    expect states_of(ended) == states_of(play(source.trim_suffix("cancel 1")))
  }
}

test "it's too late to cancel a step that a failover undid, since it can come back" {
  undone = "voters a b c\nremove b\nwait 2\npartition a\nelect b\nwait 2\npartition b\nwait"
  transcript = transcript_of("{undone}\ncancel 1\ncrash b\nheal\nelect a\nwait\nelect a")
  (before, some(after)) = transcript.cut_text("> cancel 1\n") else panic("there is no cancel")
  expect before.contains("step 1 (remove b) is undone by b's election")
  expect after.contains("step 1 (remove b) can't be cancelled: it is too late\n")
  expect after.contains("step 1 (remove b) is finished\n") and not after.contains("proceeds")
}

test "it's too late to cancel a handover that has proceeded, and its writes aren't lost" {
  source = each(
    "slow b by 3\nwrite 1\nhand over to b\nwait 3\nwrite 5\ncancel 1",
    "write 1\nhand over to b\nwait 3\nwrite 5\ncancel 1",
  )

  transcript = transcript_of("voters a b c\n{source}")
  expect transcript.contains("3  step 1 (hand over to b) can't be cancelled: it is too late\n")
  expect transcript.contains("b takes the held writes, up to entry 7\n")
}

test "it's too late to cancel a handover that no election has undone, even if its successor is down" {
  // c has voted for b, so a loses.
  transcript =
    transcript_of("voters a b c\nhand over to b\nwait 2\ncrash b\nelect a\nwait\ncancel 1")
  expect not transcript.contains("is undone")
  expect transcript.ends_with("step 1 (hand over to b) can't be cancelled: it is too late\n")
}

// b is cut off as it stands for term 2, and a wins that term.
const undone_handover = "voters a b c\nhand over to b\nwait 2\npartition b\nwait\nelect a\nwait"

test "an undone handover is cancelled, even with no primary or while its successor stands by hand" {
  transcript = transcript_of("{undone_handover}\n{each("crash a", "elect b")}\ncancel 1")
  expect transcript.contains("9  step 1 (hand over to b) is cancelled\n")
}

test "it's too late to cancel an undone handover that has proceeded again" {
  transcript = transcript_of("{undone_handover}\nheal\nwait 2\ncrash b\ncancel 1")
  expect transcript.count("proceeds") == 2
  expect transcript.contains("11  step 1 (hand over to b) can't be cancelled: it is too late\n")
}
