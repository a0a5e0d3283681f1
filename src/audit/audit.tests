// Plays random scripts a tick at a time, and checks the rules of NOTES.md, and each line about a
// step, against what the nodes really hold. The command then has to print the same for the script.
import ../config { Name, Term }
import ../node { Node }
import ../script { Command }
import ../simulation { Simulation }
import ../testing/bench { terms_in }
import ../testing/play { play }
import ../testing/watch { holds, stamp_of }
import ../transcript { step_title }
import ./goals { new_voters_of, refusal_of }
import ./printed { names_after, step_in }
import ./safety { Safety, check_changes }
import ./summary { check_summary }
import ./warnings { check_warnings }
import ./witness { Witness, is_majority, opening_of }

pub type Audit {
  pub readonly simulation: Simulation,
  header: Text,             // The script's `voters` and `spares` lines.
  lines: Text = "",         // The rest of it, so far.
  checked_up_to: Size = 0,  // In the transcript.
  pub readonly witness: Witness,
  safety: Safety = Safety(),
  pub readonly hold: Hold? = none,
  proceeded: Set<Int> = Set(),  // The handovers that have ever proceeded.
  pub readonly candidacies: List<Candidacy> = [],
}

// A handover that has proceeded under the primary of this term, and the writes since then.
pub data Hold { term: Term, limit_at: Int, writes: Int = 0 }

// An election that a handover started.
pub data Candidacy { step: Int, name: Name, term: Term }

pub fn Audit.new(voters: [Name], spares: [Name]) -> Audit {
  var header = "voters {voters.join(" ")}\n"
  if not spares.is_empty() { header.add("spares {spares.join(" ")}\n") }
  started = Simulation(voters, spares)
  Audit { witness: Witness(started), simulation: started, header }
}

pub fn Audit.play(edit self, line: Str) {
  @lines.add("{line}\n")
  @simulation.cluster.say("> {line}")
  match @parse_latest(line) {
    :wait(ticks) => @wait(ticks)
    :cancel(step) => @cancel(step)
    :write(count) if edit @hold is some(hold) => {
      hold.writes += count
      expect @perform(:write(count)).ends_with("  the writes are held\n")
      expect @simulation.cluster.group.nodes.all(
        (name, node) => node.log.size() == @witness.nodes_before[name].log.size()
      )
      @check()
    }
    command => {
      @simulation.perform(command)
      @check()
    }
  }

  if line == "status" { check_summary(@simulation, @witness, @hold?.writes else 0) }
}

// Only a `cancel` depends on the lines before it, and it would be slow to read them for every line.
fn Audit.parse_latest(self, line: Str) -> Command {
  lines = script.parse(@header + if line.starts_with("cancel") { @lines[..] } else { line }).lines
  lines[lines.size - 1].command
}

// Returns what the command printed.
fn Audit.perform(edit self, command: Command) -> Text {
  start = @simulation.cluster.transcript.text.size
  @simulation.perform(command)
  @simulation.cluster.transcript.text[start..]
}

// Ends the script. The command has to print the same for it, though it skips the idle ticks.
pub fn Audit.finish(edit self) {
  @play("wait")
  expect play(@header + @lines).report() == @simulation.report()
  check_turns(@simulation.cluster.transcript.text)
}

// Checks the nodes both before and after the administrator acts at each tick.
fn Audit.wait(edit self, ticks: u32?) {
  start = @simulation.cluster.now
  loop {
    @act()
    @witness.note_request(@simulation)
    @check()
    now = @simulation.cluster.now
    is_over = match ticks {
      some(count) => now == start + count
      none => @simulation.cluster.network.next_arrival() is none
        and @simulation.admin.next_action(@simulation.cluster) is none
    }

    if is_over {
      // A plain wait runs on to a handover's limit.
      expect ticks is not none or @hold is none or @simulation.cluster.primary() is none
      return
    }

    @witness.overhear(@simulation, now + 1)
    @simulation.cluster.advance_to(now + 1)
    @check()
  }
}

// Lets the administrator act. A handover has to do just what the model of it does.
fn Audit.act(edit self) {
  step = @simulation.admin.plan.current
  some(:handover(successor, limit)) =
    @simulation.admin.plan.steps.get(step)?.goal else return @simulation.wait(0)

  expected = @model_handover(step, successor, limit)
  expect expected
    == @perform(:wait(0))
      .lines()
      .map(line => "{line.trim().cut(' ').1?.trim() else panic("a line has a tick")}")
      .filter(
        line => ["step {step + 1} ", "held writes", "handing over"].any(w => line.contains(w))
      )
      .filter(line => not line.contains(" is blocked: ") and not line.contains(" isn't finished: "))
}

// What a handover prints at this tick, apart from its waits.
fn Audit.model_handover(edit self, step: Int, successor: Name, limit: u32) -> List<Text> {
  cluster = @simulation.cluster
  primary = cluster.primary() else return []
  title = "step {step + 1} (hand over to {successor})"
  if @proceeded.has(step) and primary.name == successor {
    return @end_hold(primary, "{title} is finished")
  }

  var lines = List<Text>()
  if @hold is none {
    if not is_majority(primary, @witness.heard(step, primary)) { return [] }
    if refusal_of(@simulation.admin.plan.steps[step].goal, primary) is some(reason) {
      return ["{title} is refused: {reason}"]
    }

    secured = max(@witness.watch.committed.size, opening_of(primary))
    if not is_majority(primary, @witness.confirmers(primary, secured)) { return [] }
    if not @handover_reasons(step, primary).is_empty() { return [] }
    @proceeded.add(step)
    @hold = Hold { term: primary.term, limit_at: cluster.now + limit }
    lines.push("{title} proceeds: new writes are held")
  }

  if @hold?.term != primary.term {
    undone = "{title} is undone by {primary.name}'s election, and will be tried again"
    return @end_hold(primary, undone)
  }

  holders = @witness.confirmers(primary, primary.log.size())
  if not holders.has(successor) or not is_majority(primary, holders) {
    if @hold?.limit_at != cluster.now { return lines }
    late = "{title} is refused: the last entries weren't confirmed in time"
    return lines + @end_hold(primary, late)
  }

  if cluster.network.is_down(successor) {
    return lines + @end_hold(primary, "{title} is refused: it is down")
  }

  expect holders.all(holder => holds(cluster.group.nodes[holder], terms_in(primary.log)))
  term = cluster.group.nodes[successor].term + 1
  @candidacies.push(Candidacy { step, name: successor, term })
  lines + ["{primary.name} steps down as the primary of term {primary.term}: it is handing over"]
}

fn Audit.end_hold(edit self, primary: Node, last_line: Text) -> List<Text> {
  some(Hold { writes, .. }) = @hold.take() else return [last_line]
  if writes == 0 { return [last_line] }
  ["{primary.name} takes the held writes, up to entry {primary.log.size() + writes}", last_line]
}

// The reasons that only a handover gives.
fn Audit.handover_reasons(self, step: Int, primary: Node) -> List<Text> {
  :handover(successor, _) = @simulation.admin.plan.steps[step].goal else return []
  if refusal_of(@simulation.admin.plan.steps[step].goal, primary) is not none { return [] }

  var reasons = List<Text>()
  close = @witness.confirmers(primary, primary.log.size() - 100)
  expect close.all(
    voter => holds(
      @simulation.cluster.group.nodes[voter],
      primary.log.entries_after(0, max(primary.log.size() - 100, 0)),
    )
  )

  if not @witness.heard(step, primary).has(successor) {
    reasons.push("{successor} hasn't answered")
  }

  if not close.has(successor) {
    reasons.push("{successor} has more than 100 entries to confirm")
  }

  if not is_majority(primary, close) {
    reasons.push(
      "all but the last 100 entries are confirmed by only {close.join(" ")} "
        + "({primary.config.voters.size / 2 + 1} voters needed)"
    )
  }

  reasons
}

// No held write goes missing, a refused handover has no election that could still be won, and no
// primary owes its office to a cancelled one.
fn Audit.check_handovers(self) {
  expect @simulation.cluster.held_writes == (@hold?.writes else 0)
  expect @simulation.cluster.is_holding == (@hold is not none)
  for candidacy in @candidacies {
    node = @simulation.cluster.group.nodes[candidacy.name]
    expect node.term >= candidacy.term
    if @simulation.admin.plan.steps[candidacy.step].state is :refused(_) {
      expect node.term > candidacy.term or node.role is :follower
    }

    if @simulation.admin.plan.steps[candidacy.step].state is :cancelled
        and @simulation.cluster.primary() is some(primary) {
      expect (primary.name, primary.term) != (candidacy.name, candidacy.term)
    }
  }
}

fn Audit.unchecked(self) -> Text { @simulation.cluster.transcript.text[@checked_up_to..] }

fn Audit.check(edit self) {
  @safety.check_votes(@simulation, @witness)
  @check_handovers()

  // This comes before the watch hears of any writes that a step itself has just committed.
  unchecked = @unchecked()
  @checked_up_to += unchecked.size
  check_changes(@simulation, @witness, unchecked)
  check_warnings(@simulation, @witness, unchecked.lines())

  @witness.check_primaries(@simulation)
  for line in unchecked.lines() {
    if line.cut_text(" is blocked: ").1 is some(reasons) { @check_blocked(step_in(line), reasons) }
    if line.cut_text(" is refused: ").1 is some(reason) { @check_refused(step_in(line), reason) }
    if line.cut_text(" isn't finished: ").1 is some(reason) { @check_unfinished(reason) }
  }

  @witness.remember_nodes(@simulation)
}

fn Audit.check_refused(self, step: Int, reason: Str) {
  steps = @simulation.admin.plan.steps
  if step > 0
      and steps[step - 1].goal is :change(:add_replacement(_, _))
      and steps[step - 1].state is :refused(_) {
    expect reason == "its replacement wasn't added"
  } else if not @proceeded.has(step) {  // The model has checked any that had proceeded.
    expect refusal_of(
      @simulation.admin.plan.steps[step].goal,
      @simulation.cluster.primary() else panic("there is no primary"),
    ) == reason
  }
}

// The new voters come last, just when too few of them have answered, and with all who have. So do
// a handover's own reasons.
fn Audit.check_blocked(self, step: Int, text: Str) {
  var reasons = text.split_text("; ").list()
  if @simulation.cluster.primary() is some(primary)
      and new_voters_of(@simulation.admin.plan.steps[step].goal, primary) is some(next) {
    heard = @witness.answers[(step, primary.term)].among(next)
    if 2 * heard.size <= next.size {
      expect reasons.pop()
        == "the new voters would be {next.join(" ")}, with answers from only {heard.join(" ")} "
          + "({next.size / 2 + 1} voters needed)"
    }
  }

  if @simulation.cluster.primary() is some(primary) {
    for reason in @handover_reasons(step, primary).reversed() { expect reasons.pop() == reason }
  }

  for reason in reasons { @check_reason(reason) }
}

fn Audit.check_unfinished(self, reason: Str) {
  if @hold is none or @simulation.cluster.primary() is none { return @check_reason(reason) }
  expect reason == "the last entries aren't confirmed"
}

// Any other wait is for the configuration, the committed writes or the first entry of the term.
// The holders that it names do hold that, and they are fewer than a majority. Others may hold
// it unheard, so it can only say who has confirmed it. For writes, it has to list all who have.
fn Audit.check_reason(self, reason: Str) {
  primary = @simulation.cluster.primary() else {
    expect reason == "there is no primary"
    return
  }

  needed = primary.config.voters.size / 2 + 1
  holders = names_after(reason.cut_last('(').0, " by only ")
  expect holders.has(primary.name) and holders.size < needed
  expect holders == primary.config.voters.filter(voter => holders.has(voter))

  nodes = @simulation.cluster.group.nodes
  shortfall = "confirmed by only {holders.join(" ")} ({needed} voters needed)"
  if reason.starts_with("configuration") {
    (term, version) = stamp_of(primary)
    expect reason == "configuration (term {term}, version {version}) is {shortfall}"
    expect holders.all(holder => stamp_of(nodes[holder]) >= (term, version))
  } else if @witness.has_committed_in_term(primary) {
    expect reason == "committed writes up to entry {@witness.watch.committed.size} are {shortfall}"
    expect holders.all(holder => holds(nodes[holder], @witness.watch.committed))
    expect holders == @witness.confirmers(primary, @witness.watch.committed.size)
  } else {
    opening = opening_of(primary)
    expect reason
      == "inherited writes, which may be committed, and the new term's entry "
        + "{opening} are {shortfall}"
    expect holders.all(holder => holds(nodes[holder], primary.log.entries_after(0, opening)))
    expect holders == @witness.confirmers(primary, opening)
  }
}

// Goes by what has been printed so far, and by who has been seen to stand and to win.
fn Audit.is_too_late(self, step: Int) -> Bool {
  if @has_printed(step, ["is finished", "is refused", "is cancelled"]) { return true }
  if @simulation.admin.plan.steps[step].goal is :change(_) {
    return @has_printed(step, ["proceeds"])
  }

  @times_printed(step, "proceeds") > @times_printed(step, "is undone") or @is_standing_for(step)
}

// Whether this handover's successor is standing in its election, for a later term than any won.
pub fn Audit.is_standing_for(self, step: Int) -> Bool {
  @candidacies.any(stood => {
    node = @simulation.cluster.group.nodes[stood.name]
    stood.step == step
      and node.role is :candidate(_)
      and node.term == stood.term
      and not @simulation.cluster.transcript.text.lines().any(line => term_won(line) >= stood.term)
  })
}

// The term that this line says has been won, or 0 if it's about something else.
fn term_won(line: Str) -> Int {
  rest = line.cut_text(" is elected, in configuration (term ").1 else return 0
  rest.cut(',').0.to_int() else panic("`{line}` has no term")
}

fn Audit.cancel(edit self, step: Size) {
  var expected = List<Text>(), steps = copy @simulation.admin.plan.steps
  is_replacement = steps[step].goal is :change(:add_replacement(_, _))
  if @is_too_late(step) {
    expected.push("{@title(step)} can't be cancelled: it is too late")
    if is_replacement and not @is_too_late(step + 1) {
      expected.push("{@title(step + 1)} can still be cancelled")
    }
  } else {
    last = if is_replacement { step + 1 } else { step }
    for at in step..=last {
      if @has_printed(at, ["is cancelled"]) { continue }
      expected.push("{@title(at)} is cancelled")
      steps[at].state = :cancelled
    }
  }

  printed = @perform(:cancel(step))
  expect printed.lines().map(line => "{line.trim()}")
    == expected.map(line => "{@simulation.cluster.now}  {line}")
  expect @simulation.admin.plan.steps == steps
  @check()
}

fn Audit.title(self, step: Int) -> Text { step_title(@simulation.admin.plan, Size(step)) }

pub fn Audit.has_printed(self, step: Int, events: [Str]) -> Bool {
  events.any(event => @times_printed(step, event) > 0)
}

fn Audit.times_printed(self, step: Int, event: Str) -> Int {
  @simulation.cluster.transcript.text.count("{@title(step)} {event}")
}

// The steps take their turns in order, and no more is heard of one that has been cancelled.
fn check_turns(transcript: Str) {
  var cancelled = Set<Int>(), turn = 0
  for line in transcript.lines().filter(line => line.contains("  step ")) {
    if line.ends_with("it is too late") { continue }
    step = step_in(line)
    expect not cancelled.has(step) and step >= turn
    if line.ends_with(" is cancelled") {
      _ = cancelled.add(step)
    } else if not line.contains(" is queued behind ") and not line.contains(" can still be ") {
      turn = step
    }
  }
}
