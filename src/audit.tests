// Plays random scripts a tick at a time, and checks rules 1 to 6 and 8 of NOTES.md, and each line
// about a step, against what the nodes really hold. The command then has to print the same for the
// script.
import random
import ./bench { names, terms_in }
import ./config { Name, Term }
import ./node { Node }
import ./script
import ./simulation { Simulation }
import ./watch { Answers, Watch, holds, stamp_of }

const everyone = "abcde"

type Audit {
  simulation: Simulation,
  header: Text,      // The script's `voters` and `spares` lines.
  lines: Text = "",  // The rest of it, so far.
  watch: Watch = Watch(),
  nodes_before: Map<Name, Node>,  // As they were at the last check.
  checked_up_to: Size = 0,  // In the transcript.
  stood_with: Map<(Name, Term), (Term, Int)> = Map(),  // Each candidate's configuration.
  answered: Map<(Name, Term), Size> = Map(),  // How much log each node has been heard to hold.
  answers: Map<(Int, Term), Answers> = Map(),  // For each step, from each primary that was asked.
}

fn Audit.new(voters: [Name], spares: [Name]) -> Audit {
  var header = "voters {voters.join(" ")}\n"
  if not spares.is_empty() { header.add("spares {spares.join(" ")}\n") }
  started = Simulation(voters, spares)
  Audit { nodes_before: started.cluster.group.nodes, simulation: started, header }
}

fn Audit.play(edit self, line: Str) {
  @lines.add("{line}\n")
  @simulation.cluster.say("> {line}")
  match script.parse(@header + line).lines[0].command {
    :wait(ticks) => @wait(ticks)
    command => {
      @simulation.perform(command)
      @check()
    }
  }
}

// Checks the nodes both before and after the administrator acts at each tick.
fn Audit.wait(edit self, ticks: u32?) {
  start = @simulation.cluster.now
  loop {
    @simulation.wait(0)
    @note_request()
    @check()
    now = @simulation.cluster.now
    is_over = match ticks {
      some(count) => now == start + count
      none => @simulation.cluster.network.next_arrival() is none
        and @simulation.admin.next_action(now) is none
    }

    if is_over { return }
    @overhear(now + 1)
    @simulation.cluster.advance_to(now + 1)
    @check()
  }
}

fn Audit.note_request(edit self) {
  admin = @simulation.admin
  primary = @simulation.cluster.primary() else return
  if admin.current == admin.steps.size { return }
  _ = @answers.get_or_insert((admin.current, primary.term), Answers(@nodes_before[primary.name]))
}

fn Audit.overhear(edit self, tick: Int) {
  var network = copy @simulation.cluster.network
  for message in network.take_arrivals(tick) {
    for _, edit answers in @answers { answers.overhear(message) }
    :entries_held(up_to) = message.body else continue
    edit most = @answered.get_or_insert((message.from, message.term), 0)
    most = max(most, up_to)
  }
}

// The primary, and each voter whose answer for this entry has reached it.
fn Audit.confirmers(self, primary: Node, index: Int) -> List<Name> {
  primary.config.voters.filter(
    voter => voter == primary.name or (@answered.get((voter, primary.term)) else 0) >= index
  )
}

fn Audit.check(edit self) {
  @check_votes()

  // This comes before the watch hears of any writes that a step itself has just committed.
  unchecked = copy @simulation.cluster.transcript.text[@checked_up_to..]
  @checked_up_to += unchecked.size
  @check_steps(unchecked)

  @watch.check_primaries(@simulation.cluster.group.nodes)
  for line in unchecked.lines() {
    if line.cut_text(" is blocked: ").1 is some(reasons) { @check_blocked(step_in(line), reasons) }
    if line.cut_text(" is refused: ").1 is some(reason) { @check_refused(step_in(line), reason) }
    if line.cut_text(" isn't finished: ").1 is some(reason) { @check_reason(reason) }
  }

  @nodes_before = @simulation.cluster.group.nodes
}

fn Audit.check_votes(edit self) {
  for name, node in @simulation.cluster.group.nodes {
    before = @nodes_before[name]
    if (node.term, node.voted_for) == (before.term, before.voted_for) { continue }
    candidate = node.voted_for else continue
    if candidate == name {
      @stood_with[(name, node.term)] = stamp_of(before)
    } else {
      expect @stood_with[(candidate, node.term)] >= stamp_of(before)
    }
  }
}

// Each step that's announced changes one voter, after a majority has come to hold the configuration
// and every write that any primary has committed, and a majority of the new voters has answered. A
// primary's voters change in no other way.
fn Audit.check_steps(self, announcements: Str) {
  primary = @simulation.cluster.primary() else {
    expect not announcements.contains(" proceeds: ")
    return
  }

  nodes = @simulation.cluster.group.nodes
  var voters = copy @nodes_before[primary.name].config.voters
  var version = @nodes_before[primary.name].config.stamp.version
  for line in announcements.lines().filter(line => line.contains(" proceeds: ")) {
    stamp = (primary.term, version)
    expect 2 * voters.count(voter => stamp_of(nodes[voter]) >= stamp) > voters.size
    expect 2 * voters.count(voter => holds(nodes[voter], @watch.committed)) > voters.size

    version += 1
    next = names_after(line, "(term {primary.term}, version {version}) with voters ")
    expect names(everyone).count(name => voters.has(name) != next.has(name)) == 1
    expect 2 * @answers[(step_in(line), primary.term)].among(next).size > next.size
    expect @new_voters(step_in(line), @nodes_before[primary.name]) == next
    voters = next
  }

  expect primary.config.voters == voters
}

fn names_after(text: Str, marker: Str) -> List<Name> {
  rest = text.cut_text(marker).1 else panic("`{text}` doesn't have `{marker}`")
  rest.words().map(word => "{word}")
}

// The position of the step that a line is about.
fn step_in(line: Str) -> Int {
  (names_after(line, "  step ")[0].to_int() else panic("`{line}` has no step number")) - 1
}

// Why this primary has to refuse a step, if it does.
fn Audit.refusal(self, step: Int, primary: Node) -> Text? {
  voters = primary.config.voters
  :change(change) = @simulation.admin.steps[step].goal else panic("no script has a handover")
  match change {
    :add(name) | :add_replacement(name, _) if voters.has(name) => "it is already a voter"
    :add(_) => none
    :add_replacement(_, name) =>
      "it would replace {name}, which {try why_not_removable(name, primary)}"
    :remove(name) => "it {try why_not_removable(name, primary)}"
  }
}

fn why_not_removable(name: Name, primary: Node) -> Text? {
  if not primary.config.voters.has(name) { return "isn't a voter" }
  if name == primary.name { "is the primary, so hand over first" } else { none }
}

fn Audit.check_refused(self, step: Int, reason: Str) {
  steps = @simulation.admin.steps
  if steps[step].needs_previous and steps[step - 1].state is :refused(_) {
    expect reason == "its replacement wasn't added"
  } else {
    expect @refusal(step, @simulation.cluster.primary() else panic("there is no primary")) == reason
  }
}

// The voters that a step would leave, or none if this primary would refuse it.
fn Audit.new_voters(self, step: Int, primary: Node) -> List<Name>? {
  if @refusal(step, primary) is not none { return none }
  :change(change) = @simulation.admin.steps[step].goal else panic("no script has a handover")
  match change {
    :add(name) | :add_replacement(name, _) => copy primary.config.voters + [name]
    :remove(name) => primary.config.voters.filter(voter => voter != name)
  }
}

// The new voters come last, just when too few of them have answered, and with all who have.
fn Audit.check_blocked(self, step: Int, text: Str) {
  var reasons = text.split_text("; ").list()
  if @simulation.cluster.primary() is some(primary) and @new_voters(step, primary) is some(next) {
    heard = @answers[(step, primary.term)].among(next)
    if 2 * heard.size <= next.size {
      expect reasons.pop()
        == "the new voters would be {next.join(" ")}, with answers from only {heard.join(" ")} "
          + "({next.size / 2 + 1} voters needed)"
    }
  }

  for reason in reasons { @check_reason(reason) }
}

// Any other wait is for the configuration, the committed writes or the first entry of the term.
// The holders that it names do hold that, and they are fewer than a majority. Others may hold
// it unheard, so it can only say who has confirmed it. For writes, it has to list all who have.
fn Audit.check_reason(self, reason: Str) {
  primary = @simulation.cluster.primary() else {
    expect reason == "there is no primary"
    return
  }

  needed = primary.config.voters.size / 2 + 1
  holders = names_after(reason.cut_last('(').0, " by only ")
  expect holders.has(primary.name) and holders.size < needed
  expect holders == primary.config.voters.filter(voter => holders.has(voter))

  nodes = @simulation.cluster.group.nodes
  shortfall = "confirmed by only {holders.join(" ")} ({needed} voters needed)"
  if reason.starts_with("configuration") {
    (term, version) = stamp_of(primary)
    expect reason == "configuration (term {term}, version {version}) is {shortfall}"
    expect holders.all(holder => stamp_of(nodes[holder]) >= (term, version))
  } else if primary.term == 1 or @watch.committed.last() == primary.term {
    expect reason == "committed writes up to entry {@watch.committed.size} are {shortfall}"
    expect holders.all(holder => holds(nodes[holder], @watch.committed))
    expect holders == @confirmers(primary, @watch.committed.size)
  } else {
    opening = 1 + terms_in(primary.log).count(term => term < primary.term)
    expect reason
      == "inherited writes, which may be committed, and the new term's entry "
        + "{opening} are {shortfall}"
    expect holders.all(holder => holds(nodes[holder], primary.log.entries_after(0, opening)))
    expect holders == @confirmers(primary, opening)
  }
}

fn Audit.play_at_random(edit self, edit rng: random.Rng) {
  [name, other] = rng.sample(names(everyone), 2) else panic("there are five names")
  ticks = rng.below(6)
  is_spreading = @simulation.admin.steps.any(step => step.state is :spreading(_))

  // Chance alone seldom brings a failover at the worst moment.
  if is_spreading and rng.chance(0.3) and @simulation.cluster.primary() is some(primary) {
    @play("partition {primary.name}")
    @play("elect {name}")
  } else {
    @play(match rng.below(20) {
      0 => "add {name}"
      1 => "remove {name}"
      2 => "replace {name} with {other}"
      3..=5 => "write {rng.below(150)}"
      6..=8 => "elect {name}"
      9 => "partition {name} {other}"
      10..=12 => "heal"
      13 => "crash {name}"
      14 | 15 => "restart {name}"
      16 => "stall {name} {other}"
      17 => "slow {name} {other} by {ticks}"
      18 => "delay {name} by {ticks}"
      else => "resume {name} {other}"
    })
  }

  // The administrator hasn't acted on that line yet, but what's shown has to be true all the same.
  if rng.chance(0.25) { @play("status") }
  @play(if rng.chance(0.1) { "wait" } else { "wait {rng.below(4)}" })
}

// Mends every fault, and finds a primary. Every voter then has every write that was ever committed.
fn Audit.recover(edit self) {
  for line in ["heal", "restart a b c d e", "resume a b c d e", "wait"] { @play(line) }
  for name in names(everyone.repeat(3)) {
    if @simulation.cluster.primary() is none { @play("elect {name}") }
    @play("wait")
  }

  primary = @simulation.cluster.primary() else panic("nobody could be elected")
  for voter in primary.config.voters {
    expect terms_in(@simulation.cluster.group.nodes[voter].log) == @watch.committed
  }
}

// Whatever has happened before, a step takes two round trips while no log is moving at all.
fn Audit.step_past_a_backlog(edit self) {
  primary = copy @simulation.cluster.primary() else panic("there is no primary")
  name = if primary.name == "a" { "b" } else { "a" }
  change = if primary.config.voters.has(name) { "remove {name}" } else { "add {name}" }
  for line in ["stall a b c d e", "write 500", change, "wait 4"] { @play(line) }
  expect @simulation.admin.steps.last()?.state == :finished
}

test "random scripts keep the rules, and what's printed about their steps is true" {
  set_time_limit(120s)
  var transcripts = ""
  for seed in 0..500 {
    voter_count = 1 + seed % everyone.size
    var audit = Audit(names(everyone[..voter_count]), names(everyone[voter_count..]))
    var rng = random.new(seed)
    for _ in 0..80 { audit.play_at_random(edit rng) }
    audit.recover()
    audit.step_past_a_backlog()
    audit.play("wait")

    expect simulation.run(script.parse(audit.header + audit.lines)).report()
      == audit.simulation.report()
    transcripts.add(audit.simulation.cluster.transcript.text)
  }

  // Scripts in which nothing happened would pass too.
  for event in [
    "proceeds",
    "is undone",
    "is elected",
    "drops",
    "its configuration is older",
    "is confirmed by",
    "committed writes up to",
    "inherited writes",
    "is blocked: the new voters",
    "; the new voters",
    "which isn't a voter",
    "which is the primary",
  ] {
    expect transcripts.count(event) >= 20
  }
}
