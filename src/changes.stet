// When a primary may add or remove a voter.
part of node

spec fn voters_after(config: Config, change: Change) -> [Name] {
  match change {
    :add(name) | :add_replacement(name, _) => config.voters + [name]
    :remove(name) => config.voters.filter(voter => voter != name)
  }
}

// Whether this primary may make the change, once it has the majorities.
spec fn is_allowed(config: Config, primary_name: Name, change: Change) -> Bool {
  match change {
    :add(name) => not config.voters.has(name)
    :add_replacement(joining, leaving) =>
      not config.voters.has(joining) and config.voters.has(leaving) and leaving != primary_name
    :remove(name) => config.voters.has(name) and name != primary_name
  }
}

// Begins the change if it can. If it's blocked, ask again once more messages have arrived.
pub fn Node.request_change(edit self, change: Change, edit events: List<Event>) -> Outcome {
  claim succeeds == (old @role is :primary(_))
  claim differ_by_at_most_one((old @config).voters, @config.voters)
  claim @log == old @log

  // No change begins until a majority holds the configuration and the committed writes.
  claim if succeeds and result is :began {
    old @role is :primary(primary)
      and is_ready(old @config, primary)
      and not (old @config).reflects(change)
      and @config.reflects(change)
      and (old @config).stamp.is_older_than(@config.stamp)
  } else {
    @config == old @config
  }

  // No change begins until a majority of the voters that it leaves has answered in its own round.
  claim if succeeds and result is :began {
    old @role is :primary(primary)
      and primary.requested == :change(change)
      and majority_confirmed(@config.voters, primary)
  }

  // A replacement only begins if this primary could go on to finish it.
  claim if succeeds and result is :began and change is :add_replacement(_, leaving) {
    is_allowed(@config, @name, :remove(leaving))
  }

  // A change is neither begun nor refused on answers from before it was asked for.
  claim if succeeds and result is not :blocked(_) {
    old @role is :primary(primary)
      and majority_confirmed((old @config).voters, primary)
      and (primary.requested == :change(change) or (old @config).voters.size == 1)
  }

  claim if old @role is :primary(before) and before.requested != :change(change) {
    @role is :primary(after) and after.round > before.round and after.confirmed == [@name]
  }

  claim if succeeds { is_own_work(old self, self) } else { identical(self, old self) }

  // If the same change is asked for again later, it's a new step, and needs new answers.
  claim if succeeds and result is not :blocked(_) {
    @role is :primary(after) and after.requested is none
  }

  // A blocked change is remembered, and asking again loses none of the answers.
  claim if succeeds and result is :blocked(_) {
    @role is :primary(after)
      and after.requested == :change(change)
      and old @role is :primary(before)
      and (before.requested != :change(change) or after == before)
  }

  // Each blocker is accurate, and there's one for each majority that is missing, in this order. A
  // change that would be refused doesn't miss the new voters.
  claim if succeeds and result is :blocked(blockers) and @role is :primary(primary) {
    spec lacks_config = not majority_confirmed(@config.voters, primary)
    spec lacks_log = not majority_holds(@config, primary, max(primary.committed, primary.opening))
    spec lacks_answers = is_allowed(@config, @name, change)
      and not majority_confirmed(voters_after(@config, change), primary)
    not blockers.is_empty()
      and (every blocker in blockers { is_accurate(blocker, @config, primary) })
      and blockers.size == Int(lacks_config) + Int(lacks_log) + Int(lacks_answers)
      and every at, blocker in blockers {
        (blocker is :config_not_held(_, _)) == (lacks_config and at == 0)
          and (blocker is :new_voters_not_heard(_, _))
            == (lacks_answers and at == blockers.size - 1)
      }
  }

  // It never gives one of a handover's blockers, which are about the uncommitted writes.
  claim if succeeds and result is :blocked(blockers) {
    every blocker in blockers {
      blocker is not :successor_not_heard(_) | :successor_behind(_) | :backlog_not_held(_, _)
    }
  }

  // A refusal gives the first reason that is true.
  claim if succeeds and result is :refused(reason) {
    match reason {
      :already_a_voter =>
        change is :add(name) | :add_replacement(name, _) and @config.voters.has(name)
      :not_a_voter => change is :remove(name) and not @config.voters.has(name)
      :is_the_primary => change == :remove(@name)
      :replaces_a_non_voter(name) => change is :add_replacement(joining, leaving)
        and name == leaving
        and not @config.voters.has(joining)
        and not @config.voters.has(leaving)
      :replaces_the_primary(name) => change is :add_replacement(joining, leaving)
        and name == leaving
        and not @config.voters.has(joining)
        and leaving == @name
      :already_the_primary => false
    }
  }

  // Nothing else holds a change up, and so a backlog of uncommitted writes doesn't.
  claim if old @role is :primary(primary) and primary.requested == :change(change) {
    if is_allowed(old @config, @name, change) {
      if is_ready(old @config, primary)
          and majority_confirmed(voters_after(old @config, change), primary) {
        succeeds and result is :began
      }
    } else if majority_confirmed((old @config).voters, primary) {
      succeeds and result is :refused(_)
    }
  }

  :primary(primary) = edit @role else fail NotPrimary {}

  // A primary may have been deposed without knowing it, so it asks everyone afresh.
  if primary.requested != :change(change) { primary.start_round(@name, requested: :change(change)) }

  // A refusal waits for the configuration too. Until that has spread, a failover could replace it
  // with one in which the same change has already begun.
  config_blocker = config_blocker_of(@config, primary)
  objection = change_refusal(@config, @name, change)
  if config_blocker is none and objection is some(reason) {
    primary.forget_request()
    return :refused(reason)
  }

  log_blocker = log_blocker_of(@config, primary)
  voters_blocker = if objection is none {
    voters_blocker_of(@config.after(change), primary)
  } else {
    none
  }

  blockers = [config_blocker, log_blocker, voters_blocker].filter_map(blocker => blocker)
  if not blockers.is_empty() { return :blocked(blockers) }

  // In a round that has only just started, the primary would have to be the only voter now.
  proof one_answer_is_too_few(@config, primary, @name)

  // It would have to be the only one afterward too, and a change alters the voters.
  proof one_answer_is_too_few(@config.after(change), primary, @name)

  primary.start_round(@name, requested: none)
  @config = @config.after(change)
  @commit(edit events)  // The new majority may already hold more than the old one did.
  :began
}

proof fn one_answer_is_too_few(config: Config, primary: Primary, name: Name) {
  claim if primary.confirmed == [name] and majority_confirmed(config.voters, primary) {
    config.voters == [name]
  }
}

fn change_refusal(config: Config, primary_name: Name, change: Change) -> Refusal? {
  match change {
    :add(_) | :add_replacement(_, _) if config.reflects(change) => :already_a_voter
    :add_replacement(_, leaving) if not config.voters.has(leaving) => :replaces_a_non_voter(leaving)
    :add_replacement(_, leaving) if leaving == primary_name => :replaces_the_primary(leaving)
    :remove(_) if config.reflects(change) => :not_a_voter
    :remove(name) if name == primary_name => :is_the_primary
    else => none
  }
}

// Every node is asked to confirm the current configuration, so one that isn't a voter yet answers
// too.
fn voters_blocker_of(next: Config, primary: Primary) -> Blocker? {
  claim (result is none) == majority_confirmed(next.voters, primary)
  claim if result is some(blocker) {
    blocker is :new_voters_not_heard(voters, lack)
      and voters == next.voters
      and is_shortfall_of(lack, voters, confirmers_of(voters, primary))
  }

  lack = try shortfall(next, next.voters.filter(voter => primary.confirmed.has(voter)))
  :new_voters_not_heard(next.voters, lack)
}

// New commits have to wait until more voters have the committed writes.
pub data CommitWait { up_to: Size, shortfall: Shortfall }

// What new commits have to wait for, if a change has left too few voters with the committed writes.
pub fn Node.commit_wait(self) -> CommitWait? {
  claim succeeds == (@role is :primary(_))
  claim if succeeds and @role is :primary(primary) {
    (result is none) == majority_holds(@config, primary, primary.committed)
      and if result is some(wait) {
        wait.up_to == primary.committed
          and is_shortfall_of(
            wait.shortfall,
            @config.voters,
            holders_of(@config, primary, wait.up_to),
          )
      }
  }

  :primary(primary) = @role else fail NotPrimary {}
  holders = find_holders(@config, primary, primary.committed)
  CommitWait { up_to: primary.committed, shortfall: try shortfall(@config, holders) }
}
