// The administrator, who takes steps one at a time and sees each one through any failover.
import ./cluster { Cluster }
import ./config { Change, Name, Term }
import ./network { Ticks }
import ./node { Node }
import ./plan { Goal, Ground, Plan, Progress, State, Step }
import ./transcript {
  describe_commit_wait, describe_late_cancel, describe_step, describe_step_as,
  describe_still_in_time, describe_undoing, step_title,
}

// Every step waits this long for a round trip, so a shorter wait isn't reported.
const normal_wait = 2

pub type Admin {
  pub readonly plan: Plan = Plan(),
  report_at: Int = 0,  // When the current step's wait will have become worth reporting.
  last_report: Text = "",
  state_term: Term? = none,  // The term of the primary that the current step's state came from.
}
  claim every method { @plan.follows(old @plan) }

pub fn Admin.new() -> Admin { Admin {} }

pub fn Admin.queue(edit self, goal: Goal) { @plan.queue(goal) }

// Calls a step off, unless it's too late. The adding step of a replacement takes its removal along.
pub fn Admin.cancel(edit self, at: Size, edit cluster: Cluster) {
  require at < @plan.steps.size

  // It cancels an open step that has never begun, or an undone handover with no election that could
  // still take over. A replacement's removal goes with its addition, and no other step changes.
  claim @plan.steps.size == (old @plan.steps).size
  claim every other, was in old @plan.steps {
    spec step = (old @plan.steps)[at]
    spec is_in_time = step.is_open()
      and (step.progress is :not_begun
        or step.state is not :under_way(_)
          and step.goal is :handover(successor, _)
          and if step.progress is :stood(term) {
            (old cluster).group.election_is_over(successor, term)
          })

    spec is_its_removal = other == at + 1 and step.goal is :change(:add_replacement(_, _))
    if is_in_time and (other == at or is_its_removal) {
      @plan.steps[other] == Step { ..was, state: :cancelled }
    } else {
      @plan.steps[other] == was
    }
  }

  // If the step stays, so does all else but the transcript.
  claim if @plan.steps[at] == (old @plan.steps)[at] {
    identical(self, old self)
      and identical(cluster.group, (old cluster).group)
      and identical(cluster.network, (old cluster).network)
      and cluster.now == (old cluster).now
  }

  can_cancel_removal =
    @plan.completes_replacement(at + 1) and @plan.steps[at + 1].can_be_cancelled(cluster.group)
  if not @plan.steps[at].can_be_cancelled(cluster.group) {
    cluster.say(describe_late_cancel(@plan, at))
    if can_cancel_removal { cluster.say(describe_still_in_time(@plan, at + 1)) }
    return
  }

  if at == @plan.current { cluster.withdraw_request() }
  @plan.call_off(at)
  cluster.say(describe_step(@plan, at))
  if can_cancel_removal {
    @plan.call_off(at + 1)
    cluster.say(describe_step(@plan, at + 1))
  }
}

// Takes the steps as far as they can go at this tick.
pub fn Admin.act(edit self, edit cluster: Cluster) {
  while @plan.current < @plan.steps.size {
    at = @plan.current
    if @plan.steps[at].state is :queued { @start_waiting(cluster.now) }
    state = @try_current(edit cluster)
    @plan.set_state(state)
    @state_term = cluster.primary()?.term

    has_ended = @plan.current != at
    if has_ended or cluster.now >= @report_at { @report(at, edit cluster) }
    if not has_ended { return }
  }
}

// The tick at which to act again even if no message arrives.
pub fn Admin.next_action(self, cluster: Cluster) -> Int? {
  step = try @plan.steps.get(@plan.current)
  limit_at = running_limit(step, cluster)
  if @report_at > cluster.now { min(@report_at, limit_at else @report_at) } else { limit_at }
}

fn Admin.try_current(edit self, edit cluster: Cluster) -> State {
  proved require @plan.current < @plan.steps.size

  // It only tries the step whose turn it is, and never cancels one.
  claim @plan.current == old @plan.current and @plan.steps.size == (old @plan.steps).size
  claim every at, was in old @plan.steps { at == @plan.current or @plan.steps[at] == was }
  claim result is not :cancelled
    and (result is not :under_way(_) or @plan.current_step().progress is not :not_begun)

  if @plan.completes_replacement(@plan.current)
      and @plan.steps[@plan.current - 1].state is :refused(_) {
    return :refused(:replacement_not_added)
  }

  if cluster.primary() is none { return @plan.current_step().state.without_primary() }
  match copy @plan.current_step().goal {
    :change(change) => @try_change(change, edit cluster)
    :handover(successor, limit) => @try_handover(successor, limit, edit cluster)
  }
}

fn primary_of(cluster: Cluster) -> read Node {
  cluster.primary() else panic("a step is only tried while there is a primary")
}

fn Admin.begin(edit self, progress: Progress, now: Int) {
  proved require @plan.current < @plan.steps.size and progress is not :not_begun

  @plan.set_progress(progress)
  @start_waiting(now)
}

fn Admin.undo(edit self, edit cluster: Cluster) {
  cluster.say(describe_undoing(@plan, @plan.current, primary_of(cluster).name))
  @start_waiting(cluster.now)
}

// Changes of voters

fn Admin.try_change(edit self, change: Change, edit cluster: Cluster) -> State {
  proved require @plan.current < @plan.steps.size

  // An undone change can come back, if a later election goes to a node that has it.
  if @plan.current_step().has_begun() and primary_of(cluster).config.reflects(change) {
    return under_way_or_finished(primary_of(cluster))
  }

  if @plan.current_step().state is :under_way(_) { @undo(edit cluster) }
  match cluster.request_change(change, step_title(@plan, @plan.current)) {
    :blocked(blockers) => :blocked(:blockers(blockers))
    :refused(refusal) => :refused(:by_primary(refusal))
    :began => {
      @begin(:issued, cluster.now)
      warn_if_commits_must_wait(edit cluster)
      under_way_or_finished(primary_of(cluster))
    }
  }
}

fn warn_if_commits_must_wait(edit cluster: Cluster) {
  wait = primary_of(cluster).commit_wait() catch _ { panic("only a primary is asked") }
  if wait is some(found) { cluster.say(describe_commit_wait(found)) }
}

fn under_way_or_finished(primary: Node) -> State {
  blocker = primary.config_blocker() catch _ { panic("only a primary is asked") }
  if blocker is some(found) { :under_way(:blockers([found])) } else { :finished }
}

// Handovers

fn Admin.try_handover(edit self, successor: Name, limit: Ticks, edit cluster: Cluster) -> State {
  proved require @plan.current < @plan.steps.size

  if @plan.current_step().has_begun() and primary_of(cluster).name == successor {
    cluster.release_writes()
    return :finished
  }

  if running_limit(@plan.current_step(), cluster) is some(limit_at) {
    return @continue_handover(successor, limit_at, edit cluster)
  }

  if @plan.current_step().state is :under_way(_) {
    cluster.release_writes()
    @undo(edit cluster)
  }

  match cluster.request_handover(successor, step_title(@plan, @plan.current)) {
    :blocked(blockers) => :blocked(:blockers(blockers))
    :refused(refusal) => :refused(:by_primary(refusal))
    :began => {
      limit_at = cluster.now + limit
      @begin(:confirming(primary_of(cluster).term, limit_at), cluster.now)
      @continue_handover(successor, limit_at, edit cluster)
    }
  }
}

// When a handover runs out of time. Its limit lapses once the primary that began it is out of
// office.
fn running_limit(step: Step, cluster: Cluster) -> Int? {
  :confirming(term, limit_at) = step.progress else return none
  if cluster.primary()?.term == term { limit_at } else { none }
}

// A handover is only refused before its successor stands, since an election can't be called off.
fn Admin.continue_handover(
  edit self,
  successor: Name,
  limit_at: Int,
  edit cluster: Cluster,
) -> State {
  proved require @plan.current < @plan.steps.size

  ground: Ground = match cluster.try_to_hand_over(successor) {
    :stepped_down => {
      @plan.set_progress(:stood(cluster.group.nodes[successor].term))
      return :under_way(:no_primary)
    }
    :unconfirmed if cluster.now < limit_at => return :under_way(:last_entries)
    :unconfirmed => :out_of_time
    :successor_is_down => :successor_is_down
  }

  cluster.release_writes()
  :refused(ground)
}

// Reports

fn Admin.start_waiting(edit self, now: Int) {
  @report_at = now + normal_wait
  @last_report = ""
}

fn Admin.report(edit self, at: Size, edit cluster: Cluster) {
  line = describe_step(@plan, at)
  if line == @last_report { return }
  cluster.say(line)
  @last_report = line
}

// Shows the steps that are still open, without taking any of them further.
pub fn Admin.show_status(self, edit cluster: Cluster) {
  for at in @plan.current..@plan.steps.size {
    step = @plan.steps[at]
    if step.state is :cancelled { continue }
    cluster.say(describe_step_as(@plan, at, @state_now(step, cluster)))
  }
}

// A step's state is from the last tick, and a crash, an election or a write may have come since.
fn Admin.state_now(self, step: Step, cluster: Cluster) -> State {
  if step.state is :queued { return :queued }
  primary = cluster.primary() else return step.state.without_primary()
  if primary.term != @state_term { return :queued }  // This primary hasn't been asked yet.

  // A write can put a blocked handover further behind. Every other wait is for answers alone, and
  // those only arrive at a tick, so its reasons still stand.
  if step.state is not :blocked(_) { return step.state }
  :handover(successor, _) = step.goal else return step.state
  blockers = primary.handover_blockers(successor) catch _ { panic("only a primary is asked") }
  :blocked(:blockers(blockers))
}
