// The administrator, who takes steps one at a time and sees each one through any failover.
import ./cluster { Cluster }
import ./config { Change, Name, Term }
import ./node { Blocker, Node, Refusal, Shortfall, max_handover_lag }
import ./transcript { describe_stamp }

// Every step waits this long for a round trip, so a shorter wait isn't reported.
const normal_wait = 2

pub type State =
  | queued
  | blocked(reason: Text)
  | spreading(reason: Text)  // It has begun, but a failover could still undo it.
  | finished
  | refused(reason: Text)

fn State.without_primary(self) -> State {
  reason = "there is no primary"
  if self is :spreading(_) { :spreading(reason) } else { :blocked(reason) }
}

pub data Step {
  change: Change,
  needs_previous: Bool,  // Whether it's the second half of a replacement.
  state: State = :queued,
  has_begun: Bool = false,  // This stays true if a failover undoes the step.
}

pub type Admin {
  pub readonly steps: List<Step> = [],
  pub readonly current: Size = 0,  // The steps before this one are finished or refused.
  report_at: Int = 0,              // When the current step's wait will have become worth reporting.
  last_report: Text = "",
  asked_term: Term? = none,  // The term of the primary that the current step's state came from.
}

pub fn Admin.new() -> Admin { Admin {} }

pub fn Admin.queue(edit self, change: Change) {
  @steps.push(Step { change, needs_previous: false })
}

// Adds first, so that there are never fewer voters than there were.
pub fn Admin.queue_replacement(edit self, leaving: Name, joining: Name) {
  @queue(:add_replacement(joining, leaving))
  @steps.push(Step { change: :remove(leaving), needs_previous: true })
}

// Takes the steps as far as they can go at this tick.
pub fn Admin.act(edit self, edit cluster: Cluster) {
  while @current < @steps.size {
    if @steps[@current].state is :queued { @start_waiting(cluster.now) }
    state = @try_current(edit cluster)
    @steps[@current].state = state
    @asked_term = cluster.primary()?.term
    if state is :blocked(_) | :spreading(_) {
      if @next_report(cluster.now) is none { @report(edit cluster) }
      return
    }

    @report(edit cluster)
    @current += 1
  }
}

// The tick at which to act again even if no message arrives.
pub fn Admin.next_report(self, now: Int) -> Int? {
  if @current < @steps.size and @report_at > now { @report_at } else { none }
}

fn Admin.start_waiting(edit self, now: Int) {
  @report_at = now + normal_wait
  @last_report = ""
}

fn Admin.try_current(edit self, edit cluster: Cluster) -> State {
  step = copy @steps[@current]
  if step.needs_previous and @steps[@current - 1].state is :refused(_) {
    return :refused("its replacement wasn't added")
  }

  primary = cluster.primary() else return step.state.without_primary()

  // An undone step can come back, if a later election goes to a node that has it.
  if step.has_begun and primary.config.reflects(step.change) {
    return spreading_or_finished(primary)
  }

  if step.state is :spreading(_) {
    cluster.say(
      "{@title(@current)} is undone by {primary.name}'s election, and will be tried again"
    )
    @start_waiting(cluster.now)
  }

  match cluster.request_step(step.change, @title(@current)) {
    :blocked(blockers) => :blocked(blockers.map(describe_blocker).join("; "))
    :refused(refusal) => :refused(describe_refusal(refusal))
    :began => {
      @steps[@current].has_begun = true
      @start_waiting(cluster.now)
      spreading_or_finished(cluster.primary() else panic("a step doesn't depose the primary"))
    }
  }
}

fn spreading_or_finished(primary: Node) -> State {
  blocker = primary.config_blocker() catch _ { panic("only a primary is asked") }
  if blocker is some(found) { :spreading(describe_blocker(found)) } else { :finished }
}

fn Admin.report(edit self, edit cluster: Cluster) {
  line = @describe(@current)
  if line == @last_report { return }
  cluster.say(line)
  @last_report = line
}

// Shows the steps that are still open, without taking any of them further.
pub fn Admin.show_status(self, edit cluster: Cluster) {
  for at in @current..@steps.size { cluster.say(@describe_as(at, @state_now(at, cluster))) }
}

// A crash or an election may have come since the last tick, and then the reason for a wait is
// stale.
fn Admin.state_now(self, at: Size, cluster: Cluster) -> State {
  state = @steps[at].state
  if state is :queued { return state }
  primary = cluster.primary() else return state.without_primary()
  if primary.term == @asked_term { state } else { :queued }
}

pub fn Admin.describe(self, at: Size) -> Text { @describe_as(at, @steps[at].state) }

fn Admin.describe_as(self, at: Size, state: State) -> Text {
  words = match state {
    :queued => if at == @current { "is next" } else { "is queued behind step {@current + 1}" }
    :blocked(reason) => "is blocked: {reason}"
    :spreading(reason) => "has begun but isn't finished: {reason}"
    :finished => "is finished"
    :refused(reason) => "is refused: {reason}"
  }

  "{@title(at)} {words}"
}

fn Admin.title(self, at: Size) -> Text {
  match @steps[at].change {
    :add(name) | :add_replacement(name, _) => "step {at + 1} (add {name})"
    :remove(name) => "step {at + 1} (remove {name})"
  }
}

table describe_refusal(refusal: Refusal) -> Text {
  :already_a_voter            => "it is already a voter"
  :not_a_voter                => "it isn't a voter"
  :is_the_primary             => "it is the primary, so elect another voter first"
  :replaces_a_non_voter(name) => "it would replace {name}, which isn't a voter"
  :replaces_the_primary(name) => "it would replace {name}, which is the primary, so elect another voter first"
  :already_the_primary        => "it is already the primary"
}

fn describe_blocker(blocker: Blocker) -> Text {
  match blocker {
    :config_not_held(stamp, shortfall) =>
      "configuration {describe_stamp(stamp)} is {describe_shortfall(shortfall)}"
    :writes_not_held(up_to, shortfall) =>
      "committed writes up to entry {up_to} are {describe_shortfall(shortfall)}"
    :opening_entry_not_held(index, shortfall) => "inherited writes, which may be committed, and the new term's entry {index} are {describe_shortfall(shortfall)}"
    :new_voters_not_heard(voters, shortfall) =>
      "the new voters would be {voters.join(" ")}, with answers from {describe_holders(shortfall)}"
    :successor_not_heard(name) => "{name} hasn't answered"
    :successor_behind(name) => "{name} has more than {max_handover_lag} entries to confirm"
    :backlog_not_held(_, shortfall) =>
      "all but the last {max_handover_lag} entries are {describe_shortfall(shortfall)}"
  }
}

// Other voters may hold it too, if their answers haven't reached the primary.
fn describe_shortfall(shortfall: Shortfall) -> Text { "confirmed by {describe_holders(shortfall)}" }

fn describe_holders(shortfall: Shortfall) -> Text {
  "only {shortfall.holders.join(" ")} ({shortfall.needed} voters needed)"
}
