// What a run prints, and the words that it uses for the nodes, the steps and their reasons.
import ./config { Config, Name, Stamp }
import ./node { Blocker, CommitWait, Event, Node, Refusal, Shortfall, max_handover_lag }
import ./plan { Ground, Plan, State, Wait }

pub type Transcript { pub readonly text: Text = "" }

pub fn Transcript.empty() -> Transcript { Transcript {} }

pub fn Transcript.add(edit self, tick: Int, line: Str) {
  @text.add("{"{tick}".pad_start(5)}  {line}\n")
}

// Nodes

fn describe_stamp(stamp: Stamp) -> Text { "(term {stamp.term}, version {stamp.version})" }

pub fn describe_config(config: Config) -> Text {
  "{describe_stamp(config.stamp)} with voters {config.voters.join(" ")}"
}

pub fn describe_event(name: Name, event: Event) -> Text {
  match event {
    :elected(config) => "{name} is elected, in configuration {describe_config(config)}"
    :vote_refused(voter, objection) => "{voter} refuses to vote for {name}: {objection.text}"
    :gave_up_election(term, cause) => "{name} gives up the election for term {term}: {cause.text}"
    :stepped_down(term, cause) => "{name} steps down as the primary of term {term}: {cause.text}"
    :committed_whole_log(size) => "{name} has committed its whole log, up to entry {size}"
    :dropped_entries(count) =>
      "{name} drops {count.with_noun("uncommitted entry", "uncommitted entries")}"
  }
}

pub fn describe_node(node: Node, is_down: Bool) -> Text {
  role = match node.role {
    _ if is_down => "down"
    :follower => if node.config.voters.has(node.name) { "follower" } else { "not a voter" }
    :candidate(election) =>
      "candidate (votes from {election.granted.join(" ")}, {node.config.majority()} needed)"
    :primary(_) => "primary"
  }

  log = describe_log(node)
  "{node.name}: {role}, term {node.term}, {log}, configuration {describe_config(node.config)}"
}

pub fn describe_log(node: Node) -> Text {
  log = "log {node.log.size()}"
  :primary(primary) = node.role else return log
  is_known = primary.committed >= primary.opening
  if is_known {
    "{log} ({primary.committed} committed)"
  } else {
    "{log} (none committed in this term)"
  }
}

// Steps

pub fn step_title(plan: Plan, at: Size) -> Text {
  match plan.steps[at].goal {
    :change(:add(name) | :add_replacement(name, _)) => "step {at + 1} (add {name})"
    :change(:remove(name)) => "step {at + 1} (remove {name})"
    :handover(name, _) => "step {at + 1} (hand over to {name})"
  }
}

pub fn describe_step(plan: Plan, at: Size) -> Text {
  describe_step_as(plan, at, plan.steps[at].state)
}

pub fn describe_step_as(plan: Plan, at: Size, state: State) -> Text {
  title = step_title(plan, at)
  match state {
    :queued if at == plan.current => "{title} is next"
    :queued => "{title} is queued behind step {plan.current + 1}"
    :blocked(wait) => "{title} is blocked: {describe_wait(wait)}"
    :under_way(wait) => "{title} has begun but isn't finished: {describe_wait(wait)}"
    :finished => "{title} is finished"
    :refused(ground) => "{title} is refused: {describe_ground(ground)}"
    :cancelled => "{title} is cancelled"
  }
}

pub fn describe_undoing(plan: Plan, at: Size, winner: Name) -> Text {
  "{step_title(plan, at)} is undone by {winner}'s election, and will be tried again"
}

pub fn describe_late_cancel(plan: Plan, at: Size) -> Text {
  "{step_title(plan, at)} can't be cancelled: it is too late"
}

pub fn describe_still_in_time(plan: Plan, at: Size) -> Text {
  "{step_title(plan, at)} can still be cancelled"
}

pub fn describe_commit_wait(wait: CommitWait) -> Text {
  "new commits must wait: {describe_committed_writes(wait.up_to, wait.shortfall)}"
}

// Reasons

table describe_ground(ground: Ground) -> Text {
  :by_primary(refusal)   => describe_refusal(refusal)
  :replacement_not_added => "its replacement wasn't added"
  :successor_is_down     => "it is down"
  :out_of_time           => "the last entries weren't confirmed in time"
}

table describe_refusal(refusal: Refusal) -> Text {
  :already_a_voter            => "it is already a voter"
  :not_a_voter                => "it isn't a voter"
  :is_the_primary             => "it is the primary, so hand over first"
  :replaces_a_non_voter(name) => "it would replace {name}, which isn't a voter"
  :replaces_the_primary(name) => "it would replace {name}, which is the primary, so hand over first"
  :already_the_primary        => "it is already the primary"
}

fn describe_wait(wait: Wait) -> Text {
  match wait {
    :no_primary => "there is no primary"
    :blockers(blockers) => blockers.map(describe_blocker).join("; ")
    :last_entries => "the last entries aren't confirmed"
  }
}

fn describe_blocker(blocker: Blocker) -> Text {
  match blocker {
    :config_not_held(stamp, shortfall) =>
      "configuration {describe_stamp(stamp)} is {describe_shortfall(shortfall)}"
    :writes_not_held(up_to, shortfall) => describe_committed_writes(up_to, shortfall)
    :opening_entry_not_held(index, shortfall) => "inherited writes, which may be committed, and the new term's entry {index} are {describe_shortfall(shortfall)}"
    :new_voters_not_heard(voters, shortfall) =>
      "the new voters would be {voters.join(" ")}, with answers from {describe_holders(shortfall)}"
    :successor_not_heard(name) => "{name} hasn't answered"
    :successor_behind(name) => "{name} has more than {max_handover_lag} entries to confirm"
    :backlog_not_held(_, shortfall) =>
      "all but the last {max_handover_lag} entries are {describe_shortfall(shortfall)}"
  }
}

fn describe_committed_writes(up_to: Size, shortfall: Shortfall) -> Text {
  "committed writes up to entry {up_to} are {describe_shortfall(shortfall)}"
}

// Other voters may hold it too, if their answers haven't reached the primary.
fn describe_shortfall(shortfall: Shortfall) -> Text { "confirmed by {describe_holders(shortfall)}" }

fn describe_holders(shortfall: Shortfall) -> Text {
  "only {shortfall.holders.join(" ")} ({shortfall.needed} voters needed)"
}
