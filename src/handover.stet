// When a primary may hand its role to another voter.
part of node

// Writes are held while the last entries are confirmed, so a handover begins with no more than
// these.
pub const max_handover_lag = 100

// Says whether the handover begins. From then on, the host has to hold back any new writes. If it's
// blocked, ask again once more messages have arrived.
pub fn Node.request_handover(edit self, successor: Name) -> Outcome {
  :primary(primary) = edit @role else fail NotPrimary {}
  if primary.requested != :handover(successor) {
    primary.start_round(@name, requested: :handover(successor))
  }

  if config_blocker_of(@config, primary) is none
      and handover_refusal(@config, @name, successor) is some(reason) {
    primary.forget_request()
    return :refused(reason)
  }

  blockers = handover_blockers_of(@config, primary, @name, successor)
  if not blockers.is_empty() { return :blocked(blockers) }
  primary.forget_request()
  :began
}

// What a handover that has been asked for is waiting for now. A write can add to that.
pub fn Node.handover_blockers(self, successor: Name) -> List<Blocker> {
  :primary(primary) = @role else fail NotPrimary {}
  handover_blockers_of(@config, primary, @name, successor)
}

fn handover_refusal(config: Config, primary_name: Name, successor: Name) -> Refusal? {
  if not config.voters.has(successor) { return :not_a_voter }
  if successor == primary_name { :already_the_primary } else { none }
}

fn handover_blockers_of(
  config: Config,
  primary: Primary,
  primary_name: Name,
  successor: Name,
) -> List<Blocker> {
  var blockers = [config_blocker_of(config, primary), log_blocker_of(config, primary)].filter_map(
    blocker => blocker
  )
  if handover_refusal(config, primary_name, successor) is not none { return blockers }

  backlog: Size = max(primary.held_by(primary_name) - max_handover_lag, 0)
  if not primary.confirmed.has(successor) { blockers.push(:successor_not_heard(successor)) }
  if primary.held_by(successor) < backlog { blockers.push(:successor_behind(successor)) }

  holders = config.voters.filter(voter => primary.held_by(voter) >= backlog)
  if shortfall(config, holders) is some(lack) { blockers.push(:backlog_not_held(backlog, lack)) }
  blockers
}

// Whether this is a primary whose whole log the successor and a majority have confirmed.
pub fn Node.can_hand_over(self, successor: Name) -> Bool {
  :primary(primary) = @role else return false
  holders = @config.voters.filter(voter => primary.held_by(voter) >= @log.size())
  holders.has(successor) and holders.size >= @config.majority()
}

// Steps down. It's for the host to make the successor stand.
pub fn Node.hand_over(edit self, successor: Name, edit events: List<Event>) {
  proved require @can_hand_over(successor)

  @follow(:handing_over, edit events)
}
