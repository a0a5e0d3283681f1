// The administrator, who takes steps one at a time and sees each one through any failover.
import ./cluster { Cluster }
import ./config { Change, Name, Term }
import ./group { Group }
import ./network { Ticks }
import ./node { Blocker, Node, Refusal }
import ./transcript {
  describe_commit_wait, describe_late_cancel, describe_step, describe_step_as,
  describe_still_in_time, describe_undoing, step_title,
}

// Every step waits this long for a round trip, so a shorter wait isn't reported.
const normal_wait = 2

// What an open step is waiting for.
pub type Wait = no_primary | blockers(List<Blocker>) | last_entries

// Why a step is refused.
pub type Ground = by_primary(Refusal) | replacement_not_added | successor_is_down | out_of_time

pub type State =
  | queued
  | blocked(Wait)
  | spreading(Wait)  // It has begun, but a failover could still undo it.
  | finished
  | refused(Ground)
  | cancelled

fn State.without_primary(self) -> State {
  if self is :spreading(_) { :spreading(:no_primary) } else { :blocked(:no_primary) }
}

pub type Goal = change(Change) | hand_over(successor: Name, limit: Ticks)

pub data Step {
  goal: Goal,
  needs_previous: Bool,  // Whether it's the second half of a replacement.
  state: State = :queued,
  has_begun: Bool = false,  // This stays true if a failover undoes the step.
  stood_for: Term? = none,  // The term of the latest election that a handover has started.
}

spec fn Step.is_open(self) -> Bool { @state is not :finished | :refused(_) | :cancelled }

// An undone step may still take effect. Any later election can bring a change of voters back, but a
// handover only comes back through the election that it started.
fn Step.can_be_cancelled(self, group: Group) -> Bool {
  if @state is not :queued | :blocked(_) { return false }
  :hand_over(successor, _) = @goal else return not @has_begun
  term = @stood_for else return true
  group.election_is_over(successor, term)
}

pub type Admin {
  pub readonly steps: List<Step> = [],
  pub readonly current: Size = 0,  // The first step that's still open.
  report_at: Int = 0,              // When the current step's wait will have become worth reporting.
  last_report: Text = "",
  asked_term: Term? = none,  // The term of the primary that the current step's state came from.
  limit_at: Int? = none,     // When a handover runs out of time, while its primary is in office.
}
  // It's the turn of the first step that's open, and no later one has been tried.
  claim @current <= @steps.size
  claim every at, step in @steps {
    if at < @current {
      not step.is_open()
    } else if at == @current {
      step.is_open()
    } else {
      not step.has_begun and step.state is :queued | :cancelled
    }
  }
  claim every step in @steps { step.state is not :spreading(_) or step.has_begun }
  claim every step in @steps { step.stood_for is none or step.has_begun }
  // A cancelled change of voters has never begun.
  claim every step in @steps {
    if step.state is :cancelled and step.goal is :change(_) { not step.has_begun }
  }
  // The steps keep their order and their numbers, and one that has ended stays as it is.
  claim every method {
    @steps.size >= (old @steps).size and every at, was in old @steps {
      @steps[at].goal == was.goal
        and (@steps[at].has_begun or not was.has_begun)
        and (was.is_open() or @steps[at] == was)
    }
  }

pub fn Admin.new() -> Admin { Admin {} }

pub fn Admin.queue(edit self, change: Change) {
  @steps.push(Step { goal: :change(change), needs_previous: false })
}

pub fn Admin.queue_handover(edit self, successor: Name, limit: Ticks) {
  @steps.push(Step { goal: :hand_over(successor, limit), needs_previous: false })
}

// Adds first, so that there are never fewer voters than there were.
pub fn Admin.queue_replacement(edit self, leaving: Name, joining: Name) {
  @queue(:add_replacement(joining, leaving))
  @steps.push(Step { goal: :change(:remove(leaving)), needs_previous: true })
}

// Calls a step off, unless it's too late. The adding step of a replacement takes its removal along.
pub fn Admin.cancel(edit self, at: Size, edit cluster: Cluster) {
  require at < @steps.size

  // It cancels an open step that has never begun, or an undone handover with no election that could
  // still take over. Any removal that needs the step goes with it, and it changes no other.
  claim @steps.size == (old @steps).size
  claim every other, was in old @steps {
    spec step = (old @steps)[at]
    spec is_in_time = step.is_open()
      and (not step.has_begun
        or step.state is not :spreading(_)
          and step.goal is :hand_over(successor, _)
          and if step.stood_for is some(term) {
            (old cluster).group.election_is_over(successor, term)
          })

    if is_in_time and (other == at or other == at + 1 and was.needs_previous) {
      @steps[other] == Step { ..was, state: :cancelled }
    } else {
      @steps[other] == was
    }
  }

  // If the step stays, so does all else but the transcript.
  claim if @steps[at] == (old @steps)[at] {
    identical(self, old self)
      and identical(cluster.group, (old cluster).group)
      and identical(cluster.network, (old cluster).network)
      and cluster.now == (old cluster).now
  }

  can_cancel_removal = @steps.get(at + 1) is some(next)
    and next.needs_previous
    and next.can_be_cancelled(cluster.group)
  if not @steps[at].can_be_cancelled(cluster.group) {
    cluster.say(describe_late_cancel(self, at))
    if can_cancel_removal { cluster.say(describe_still_in_time(self, at + 1)) }
    return
  }

  if at == @current { cluster.withdraw_request() }
  @call_off(at, edit cluster)
  if can_cancel_removal { @call_off(at + 1, edit cluster) }
}

fn Admin.call_off(edit self, at: Size, edit cluster: Cluster) {
  proved require at < @steps.size and @steps[at].state is :queued | :blocked(_)
  proved require @steps[at].goal is :hand_over(_, _) or not @steps[at].has_begun

  @steps[at].state = :cancelled
  if at == @current { @current = next_turn(@steps, at) }
  cluster.say(describe_step(self, at))
}

// The step whose turn comes once this one has ended.
fn next_turn(steps: [Step], ended: Size) -> Size {
  proved require ended < steps.size
  claim ended < result <= steps.size
  claim every at in ended + 1..result { steps[at].state is :cancelled }
  claim result == steps.size or steps[result].state is not :cancelled

  var at = ended + 1
  while at < steps.size and steps[at].state is :cancelled { at += 1 }
  at
}

// Takes the steps as far as they can go at this tick.
pub fn Admin.act(edit self, edit cluster: Cluster) {
  while @current < @steps.size {
    if @steps[@current].state is :queued { @start_waiting(cluster.now) }
    at = @current
    state = @try_current(edit cluster)
    @steps[at].state = state
    @asked_term = cluster.primary()?.term
    if state is not :spreading(_) or @asked_term is none { @limit_at = none }
    if state is :blocked(_) | :spreading(_) {
      if cluster.now >= @report_at { @report(at, edit cluster) }
      return
    }

    @current = next_turn(@steps, at)
    @report(at, edit cluster)
  }
}

// The tick at which to act again even if no message arrives.
pub fn Admin.next_action(self, now: Int) -> Int? {
  if @current == @steps.size { return none }
  if @report_at > now { min(@report_at, @limit_at else @report_at) } else { @limit_at }
}

fn Admin.start_waiting(edit self, now: Int) {
  @report_at = now + normal_wait
  @last_report = ""
}

fn Admin.try_current(edit self, edit cluster: Cluster) -> State {
  // It only tries the step whose turn it is, and never cancels one.
  claim @current == old @current and @steps.size == (old @steps).size
  claim every at, was in old @steps { at == @current or @steps[at] == was }
  claim result is not :cancelled and (result is not :spreading(_) or @steps[@current].has_begun)

  step = copy @steps[@current]
  if step.needs_previous and @steps[@current - 1].state is :refused(_) {
    return :refused(:replacement_not_added)
  }

  if cluster.primary() is none { return step.state.without_primary() }
  match step.goal {
    :change(change) => @try_change(change, edit cluster)
    :hand_over(successor, limit) => @try_handover(successor, limit, edit cluster)
  }
}

fn primary_of(cluster: Cluster) -> read Node {
  cluster.primary() else panic("a step is only tried while there is a primary")
}

fn Admin.try_change(edit self, change: Change, edit cluster: Cluster) -> State {
  // An undone step can come back, if a later election goes to a node that has it.
  if @steps[@current].has_begun and primary_of(cluster).config.reflects(change) {
    return spreading_or_finished(primary_of(cluster))
  }

  if @steps[@current].state is :spreading(_) { @undo(edit cluster) }
  match cluster.request_step(change, step_title(self, @current)) {
    :blocked(blockers) => :blocked(:blockers(blockers))
    :refused(refusal) => :refused(:by_primary(refusal))
    :began => {
      @begin(cluster.now)
      warn_if_commits_must_wait(edit cluster)
      spreading_or_finished(primary_of(cluster))
    }
  }
}

fn warn_if_commits_must_wait(edit cluster: Cluster) {
  blocker = primary_of(cluster).commit_blocker() catch _ { panic("only a primary is asked") }
  if blocker is some(found) { cluster.say(describe_commit_wait(found)) }
}

fn Admin.try_handover(edit self, successor: Name, limit: Ticks, edit cluster: Cluster) -> State {
  if @steps[@current].has_begun and primary_of(cluster).name == successor {
    cluster.release_writes()
    return :finished
  }

  if @steps[@current].state is :spreading(_) {
    if primary_of(cluster).term == @asked_term {
      return @continue_handover(successor, edit cluster)
    }

    cluster.release_writes()
    @undo(edit cluster)
  }

  match cluster.request_handover(successor, step_title(self, @current)) {
    :blocked(blockers) => :blocked(:blockers(blockers))
    :refused(refusal) => :refused(:by_primary(refusal))
    :began => {
      @begin(cluster.now)
      @limit_at = cluster.now + limit
      @continue_handover(successor, edit cluster)
    }
  }
}

// A handover is only refused before its successor stands, since an election can't be called off.
fn Admin.continue_handover(edit self, successor: Name, edit cluster: Cluster) -> State {
  proved require @current < @steps.size and @steps[@current].has_begun

  limit_at = @limit_at else panic("the limit runs until the primary is out of office")
  ground: Ground = match cluster.try_to_hand_over(successor) {
    :stepped_down => {
      @steps[@current].stood_for = cluster.group.nodes[successor].term
      return :spreading(:no_primary)
    }
    :unconfirmed if cluster.now < limit_at => return :spreading(:last_entries)
    :unconfirmed => :out_of_time
    :successor_is_down => :successor_is_down
  }

  cluster.release_writes()
  :refused(ground)
}

fn Admin.begin(edit self, now: Int) {
  @steps[@current].has_begun = true
  @start_waiting(now)
}

fn Admin.undo(edit self, edit cluster: Cluster) {
  cluster.say(describe_undoing(self, @current, primary_of(cluster).name))
  @start_waiting(cluster.now)
}

fn spreading_or_finished(primary: Node) -> State {
  blocker = primary.config_blocker() catch _ { panic("only a primary is asked") }
  if blocker is some(found) { :spreading(:blockers([found])) } else { :finished }
}

fn Admin.report(edit self, at: Size, edit cluster: Cluster) {
  line = describe_step(self, at)
  if line == @last_report { return }
  cluster.say(line)
  @last_report = line
}

// Shows the steps that are still open, without taking any of them further.
pub fn Admin.show_status(self, edit cluster: Cluster) {
  for at in @current..@steps.size {
    if @steps[at].state is not :cancelled {
      cluster.say(describe_step_as(self, at, @state_now(at, cluster)))
    }
  }
}

// A crash, an election or a write may have come since the last tick, and then the reason for a wait
// is stale.
fn Admin.state_now(self, at: Size, cluster: Cluster) -> State {
  state = @steps[at].state
  if state is :queued { return state }
  primary = cluster.primary() else return state.without_primary()
  if primary.term != @asked_term { return :queued }
  (:blocked(_), :hand_over(successor, _)) = (state, @steps[at].goal) else return state
  blockers = primary.handover_blockers(successor) catch _ { panic("only a primary is asked") }
  :blocked(:blockers(blockers))
}
