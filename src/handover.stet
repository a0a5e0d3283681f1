// When a primary may hand its role to another voter.
part of node

// Writes are held while the last entries are confirmed, so a handover begins with no more than
// these. The spec functions below write the rule's 100 for themselves, so that a slip in this
// constant fails the proof and doesn't just change the claims with it.
pub const max_handover_lag = 100

spec fn may_succeed(config: Config, primary_name: Name, successor: Name) -> Bool {
  config.voters.has(successor) and successor != primary_name
}

// Whether the successor has answered, and it and a majority have confirmed all but 100 entries.
spec fn is_close(config: Config, primary: Primary, log_size: Int, successor: Name) -> Bool {
  primary.confirmed.has(successor)
    and log_size - primary.held_by(successor) <= 100
    and majority_holds(config, primary, log_size - 100)
}

// Whether these are the current voters' blockers, and then each of the handover's own that is true.
// One that would be refused has none of its own.
spec fn explains_wait(
  blockers: [Blocker],
  config: Config,
  primary: Primary,
  primary_name: Name,
  successor: Name,
) -> Bool {
  spec lacks_config = not majority_confirmed(config.voters, primary)
  spec lacks_log = not majority_holds(config, primary, max(primary.committed, primary.opening))
  spec is_possible = may_succeed(config, primary_name, successor)
  spec backlog = primary.held_by(primary_name) - 100
  spec is_unheard = is_possible and not primary.confirmed.has(successor)
  spec is_behind = is_possible and primary.held_by(successor) < backlog
  spec lacks_backlog = is_possible and not majority_holds(config, primary, backlog)
  spec usual = Int(lacks_config) + Int(lacks_log)
  blockers.size == usual + Int(is_unheard) + Int(is_behind) + Int(lacks_backlog)
    and every at, blocker in blockers {
      match blocker {
        :config_not_held(_, _) => lacks_config and at == 0 and is_accurate(blocker, config, primary)
        :writes_not_held(_, _) | :opening_entry_not_held(_, _) =>
          lacks_log and at == usual - 1 and is_accurate(blocker, config, primary)
        :successor_not_heard(name) => is_unheard and at == usual and name == successor
        :successor_behind(name) => is_behind and at == usual + Int(is_unheard) and name == successor
        :backlog_not_held(up_to, _) => lacks_backlog
          and at == blockers.size - 1
          and up_to == backlog
          and is_accurate(blocker, config, primary)
        :new_voters_not_heard(_, _) => false
      }
    }
}

// Says whether the handover begins. From then on, the host has to hold back any new writes. If it's
// blocked, ask again once more messages have arrived.
pub fn Node.request_handover(edit self, successor: Name) -> Outcome {
  claim succeeds == (old @role is :primary(_))
  claim if succeeds { is_own_work(old self, self) } else { identical(self, old self) }
  claim @config == old @config and @log == old @log

  // It begins just when all this is so, on answers that were asked for in its own round.
  claim if succeeds and old @role is :primary(primary) {
    (result is :began)
      == (primary.requested == :handover(successor)
        and may_succeed(@config, @name, successor)
        and is_ready(@config, primary)
        and is_close(@config, primary, @log.size(), successor))
  }

  claim if succeeds and result is :began {
    @role is :primary(primary) and is_ready(@config, primary) and primary.confirmed.has(successor)
  }

  // One that can't be taken is refused once a majority has answered, for the reason that is true.
  claim if succeeds and @role is :primary(primary) {
    (result is :refused(_))
      == (not may_succeed(@config, @name, successor)
        and majority_confirmed(@config.voters, primary))
  }

  claim if succeeds and result is :refused(reason) {
    if successor == @name { reason is :already_the_primary } else { reason is :not_a_voter }
  }

  // Each handover has a round of its own, which it keeps for as long as it's blocked.
  claim if old @role is :primary(before) and before.requested != :handover(successor) {
    @role is :primary(after) and after.round > before.round and after.confirmed == [@name]
  }

  claim if succeeds and @role is :primary(after) and old @role is :primary(before) {
    if result is :blocked(_) {
      after.requested == :handover(successor)
        and (before.requested != :handover(successor) or after == before)
    } else {
      after.requested is none
    }
  }

  claim if succeeds and result is :blocked(blockers) and @role is :primary(primary) {
    not blockers.is_empty()
      and explains_wait(blockers, @config, primary, @name, successor)
      and every blocker in blockers { is_accurate(blocker, @config, primary) }
  }

  :primary(primary) = edit @role else fail NotPrimary {}
  if primary.requested != :handover(successor) {
    primary.start_round(@name, requested: :handover(successor))
  }

  if config_blocker_of(@config, primary) is none
      and handover_refusal(@config, @name, successor) is some(reason) {
    primary.forget_request()
    return :refused(reason)
  }

  blockers = handover_blockers_of(@config, primary, @name, successor)
  if not blockers.is_empty() { return :blocked(blockers) }
  primary.forget_request()
  :began
}

// What a handover that has been asked for is waiting for now. A write can add to that.
pub fn Node.handover_blockers(self, successor: Name) -> List<Blocker> {
  claim succeeds == (@role is :primary(_))
  claim if succeeds and @role is :primary(primary) {
    explains_wait(result, @config, primary, @name, successor)
  }

  :primary(primary) = @role else fail NotPrimary {}
  handover_blockers_of(@config, primary, @name, successor)
}

fn handover_refusal(config: Config, primary_name: Name, successor: Name) -> Refusal? {
  if not config.voters.has(successor) { return :not_a_voter }
  if successor == primary_name { :already_the_primary } else { none }
}

fn handover_blockers_of(
  config: Config,
  primary: Primary,
  primary_name: Name,
  successor: Name,
) -> List<Blocker> {
  claim explains_wait(result, config, primary, primary_name, successor)

  var blockers = [config_blocker_of(config, primary), log_blocker_of(config, primary)].filter_map(
    blocker => blocker
  )
  if handover_refusal(config, primary_name, successor) is not none { return blockers }

  backlog: Size = max(primary.held_by(primary_name) - max_handover_lag, 0)
  if not primary.confirmed.has(successor) { blockers.push(:successor_not_heard(successor)) }
  if primary.held_by(successor) < backlog { blockers.push(:successor_behind(successor)) }

  holders = find_holders(config, primary, backlog)
  if shortfall(config, holders) is some(lack) { blockers.push(:backlog_not_held(backlog, lack)) }
  blockers
}

// Whether this is a primary whose whole log the successor and a majority have confirmed.
pub fn Node.can_hand_over(self, successor: Name) -> Bool {
  claim result
    == (@role is :primary(primary)
      and @config.voters.has(successor)
      and primary.held_by(successor) >= @log.size()
      and majority_holds(@config, primary, @log.size()))

  :primary(primary) = @role else return false
  holders = find_holders(@config, primary, @log.size())
  holders.has(successor) and holders.size >= @config.majority()
}

// Steps down. It's for the host to make the successor stand.
pub fn Node.hand_over(edit self, successor: Name, edit events: List<Event>) {
  proved require @can_hand_over(successor)
  claim @role is :follower and identical(self, Node { ..old self, role: @role })

  @follow(:handing_over, edit events)
}
