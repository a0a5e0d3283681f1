// The list of steps, and how each of them stands. It's for the administrator to take them.
//
// Where the proofs stop: they cover this list, what `Admin.cancel` does to it, and the values that
// the nodes return. The rest of the administrator, and all that's printed, are only tested. So are
// these:
// - That the list is true of the nodes: that it records each step that proceeds, that a finished
//   change stays in effect, and that a refused or cancelled step never takes effect.
// - That a handover has the right election on record. It's proved that the one on record when it's
//   cancelled never gives writes and steps a new primary afterward.
// - That `cancel 2` picks step 2, and that a replacement's removal is refused with its addition.
// - That a cancelled step's answers aren't reused, when the next step asks for the same thing.
// - When held writes are released, and that the warning is printed when new commits must wait.
import ./config { Change, Name, Term }
import ./group { Group }
import ./network { Ticks }
import ./node { Blocker, Refusal }

// What an open step is waiting for.
pub type Wait = no_primary | blockers(List<Blocker>) | last_entries

// Why a step is refused.
pub type Ground = by_primary(Refusal) | replacement_not_added | successor_is_down | out_of_time

pub type State =
  | queued
  | blocked(Wait)
  | under_way(Wait)  // It has begun, but a failover could still undo it.
  | finished
  | refused(Ground)
  | cancelled

pub fn State.without_primary(self) -> State {
  if self is :under_way(_) { :under_way(:no_primary) } else { :blocked(:no_primary) }
}

pub type Goal = change(Change) | handover(successor: Name, limit: Ticks)

// How far a step got the last time that it proceeded. That's kept if a failover undoes it.
pub type Progress =
  | not_begun
  // For a change of voters, a primary has issued the new configuration.
  | issued
  // For a handover, the primary of this term waits for the last entries until this tick, and then
  // the successor stands for a term.
  | confirming(term: Term, limit_at: Int)
  | stood(term: Term)

pub data Step { goal: Goal, state: State = :queued, progress: Progress = :not_begun }

pub fn Step.has_begun(self) -> Bool { @progress is not :not_begun }

pub spec fn Step.is_open(self) -> Bool { @state is not :finished | :refused(_) | :cancelled }

// An undone step may still take effect. Any later election can bring a change of voters back, but a
// handover only comes back through the election that it started. Only its latest try counts. To
// proceed again it needs the successor's answer to a new primary, so any earlier election is over.
pub fn Step.can_be_cancelled(self, group: Group) -> Bool {
  if @state is not :queued | :blocked(_) { return false }
  :handover(successor, _) = @goal else return not @has_begun()
  :stood(term) = @progress else return true
  group.election_is_over(successor, term)
}

pub type Plan {
  pub readonly steps: List<Step> = [],
  pub readonly current: Size = 0,  // The first step that's still open.
}
  // It's the turn of the first step that's open, and no later one has been tried.
  claim @current <= @steps.size
  claim every at, step in @steps {
    if at < @current {
      not step.is_open()
    } else if at == @current {
      step.is_open()
    } else {
      step.progress is :not_begun and step.state is :queued | :cancelled
    }
  }
  claim every step in @steps {
    step.state is not :under_way(_) or step.progress is not :not_begun
  }
  // A cancelled change of voters has never begun.
  claim every step in @steps {
    if step.state is :cancelled and step.goal is :change(_) { step.progress is :not_begun }
  }
  // A replacement's addition is followed at once by its removal.
  claim every at, step in @steps {
    if step.goal is :change(:add_replacement(_, leaving)) {
      at + 1 < @steps.size and @steps[at + 1].goal == :change(:remove(leaving))
    }
  }
  claim every method { @follows(old self) }

// The steps keep their order and their numbers, and one that has ended stays as it is.
pub spec fn Plan.follows(self, earlier: Plan) -> Bool {
  @steps.size >= earlier.steps.size and every at, was in earlier.steps {
    @steps[at].goal == was.goal
      and (@steps[at].progress is not :not_begun or was.progress is :not_begun)
      and (was.is_open() or @steps[at] == was)
  }
}

pub fn Plan.new() -> Plan { Plan {} }

// A replacement is two steps. It adds first, so that there are never fewer voters than there were.
pub fn Plan.queue(edit self, goal: Goal) {
  @steps.push(Step { goal })
  if goal is :change(:add_replacement(_, leaving)) {
    @steps.push(Step { goal: :change(:remove(leaving)) })
  }
}

// Whether there's a step here, and it's the removal that completes a replacement.
pub fn Plan.completes_replacement(self, at: Size) -> Bool {
  at > 0 and @steps.get(at - 1)?.goal is some(:change(:add_replacement(_, _)))
}

pub fn Plan.current_step(self) -> read Step {
  proved require @current < @steps.size

  @steps[@current]
}

pub fn Plan.set_progress(edit self, progress: Progress) {
  proved require @current < @steps.size and progress is not :not_begun

  @steps[@current].progress = progress
}

// Says how the current step stands. If it has ended, the turn passes on.
pub fn Plan.set_state(edit self, take state: State) {
  proved require @current < @steps.size
  proved require state is not :cancelled
    and (state is not :under_way(_) or @current_step().has_begun())

  has_ended = state is :finished | :refused(_)
  @steps[@current].state = state
  if has_ended { @current = next_turn(@steps, @current) }
}

pub fn Plan.call_off(edit self, at: Size) {
  proved require at < @steps.size and @steps[at].state is :queued | :blocked(_)
  proved require @steps[at].goal is :handover(_, _) or not @steps[at].has_begun()

  @steps[at].state = :cancelled
  if at == @current { @current = next_turn(@steps, at) }
}

// The step whose turn comes once this one has ended.
fn next_turn(steps: [Step], ended: Size) -> Size {
  proved require ended < steps.size
  claim ended < result <= steps.size
  claim every at in ended + 1..result { steps[at].state is :cancelled }
  claim result == steps.size or steps[result].state is not :cancelled

  var at = ended + 1
  while at < steps.size and steps[at].state is :cancelled { at += 1 }
  at
}
