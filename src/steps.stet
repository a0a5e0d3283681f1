// What every step waits for, and all the answers that a primary can give to one. A step is a change
// of voters or a handover, and changes.stet and handover.stet have the rules of each.
part of node

// The voters that are known to hold something, when they're fewer than a majority.
pub data Shortfall { holders: List<Name>, needed: Int }

pub type Blocker =
  | config_not_held(stamp: Stamp, shortfall: Shortfall)
  | writes_not_held(up_to: Size, shortfall: Shortfall)
  // A new primary doesn't know which inherited writes were committed until this entry is.
  | opening_entry_not_held(index: Size, shortfall: Shortfall)
  // Only a change waits for this. Too few of the voters that it would leave have answered, so it
  // might stop all commits.
  | new_voters_not_heard(voters: List<Name>, shortfall: Shortfall)
  // Only a handover waits for these three.
  | successor_not_heard(Name)
  | successor_behind(Name)
  | backlog_not_held(up_to: Size, shortfall: Shortfall)

pub type Refusal =
  | not_a_voter
  // Only a change is refused for these four.
  | already_a_voter
  | is_the_primary
  | replaces_a_non_voter(Name)
  | replaces_the_primary(Name)
  // Only a handover is refused for this.
  | already_the_primary

pub type Outcome = began | refused(Refusal) | blocked(List<Blocker>)

spec fn majority_confirmed(voters: [Name], primary: Primary) -> Bool {
  2 * voters.count(voter => primary.confirmed.has(voter)) > voters.size
}

pub spec fn majority_holds(config: Config, primary: Primary, index: Int) -> Bool {
  2 * config.voters.count(voter => primary.held_by(voter) >= index) > config.voters.size
}

// Nothing here depends on how far the log has run ahead of what's committed.
spec fn is_ready(config: Config, primary: Primary) -> Bool {
  majority_confirmed(config.voters, primary)
    and majority_holds(config, primary, primary.committed)
    and majority_holds(config, primary, primary.opening)
}

// It lists just these holders, and the smallest number of voters that is more than half.
spec fn is_shortfall_of(shortfall: Shortfall, voters: [Name], holders: [Name]) -> Bool {
  shortfall.holders == holders
    and holders.size < shortfall.needed
    and 2 * (shortfall.needed - 1) <= voters.size < 2 * shortfall.needed
}

spec fn confirmers_of(voters: [Name], primary: Primary) -> [Name] {
  voters.filter(voter => primary.confirmed.has(voter))
}

// This is apart from `find_holders`, so that one slip can't change both the code and its claims.
spec fn holders_of(config: Config, primary: Primary, index: Int) -> [Name] {
  config.voters.filter(voter => primary.held_by(voter) >= index)
}

// Whether all that a blocker says agrees with what the primary has heard.
pub spec fn is_accurate(blocker: Blocker, config: Config, primary: Primary) -> Bool {
  match blocker {
    :config_not_held(stamp, lack) => stamp == config.stamp
      and is_shortfall_of(lack, config.voters, confirmers_of(config.voters, primary))
    :writes_not_held(up_to, lack) => up_to == primary.committed
      and primary.committed >= primary.opening
      and is_shortfall_of(lack, config.voters, holders_of(config, primary, up_to))
    :opening_entry_not_held(index, lack) => index == primary.opening
      and primary.committed < primary.opening
      and is_shortfall_of(lack, config.voters, holders_of(config, primary, index))
    :new_voters_not_heard(voters, lack) => primary.requested is some(:change(change))
      and voters == voters_after(config, change)
      and is_shortfall_of(lack, voters, confirmers_of(voters, primary))
    :successor_not_heard(name) =>
      primary.requested == :handover(name) and not primary.confirmed.has(name)
    :successor_behind(name) => primary.requested == :handover(name)
    :backlog_not_held(up_to, lack) =>
      is_shortfall_of(lack, config.voters, holders_of(config, primary, up_to))
  }
}

// Forgets a step that's blocked. If the same is asked for again, it's a new step with a new round.
pub fn Node.withdraw_request(edit self) {
  claim succeeds == (old @role is :primary(_))
  claim if succeeds { is_own_work(old self, self) } else { identical(self, old self) }
  claim if succeeds { @role is :primary(after) and after.requested is none }
  claim @config == old @config and @log == old @log

  :primary(primary) = edit @role else fail NotPrimary {}
  primary.forget_request()
}

// What keeps this primary's configuration from being safe from a failover, if anything does.
pub fn Node.config_blocker(self) -> Blocker? {
  claim succeeds == (@role is :primary(_))
  claim if succeeds and @role is :primary(primary) {
    match result {
      none => majority_confirmed(@config.voters, primary)
      some(blocker) => blocker is :config_not_held(_, _) and is_accurate(blocker, @config, primary)
    }
  }

  :primary(primary) = @role else fail NotPrimary {}
  config_blocker_of(@config, primary)
}

fn config_blocker_of(config: Config, primary: Primary) -> Blocker? {
  claim (result is none) == majority_confirmed(config.voters, primary)
  claim if result is some(blocker) {
    blocker is :config_not_held(_, _) and is_accurate(blocker, config, primary)
  }

  holders = config.voters.filter(voter => primary.confirmed.has(voter))
  :config_not_held(config.stamp, try shortfall(config, holders))
}

fn log_blocker_of(config: Config, primary: Primary) -> Blocker? {
  claim (result is none) == majority_holds(config, primary, max(primary.committed, primary.opening))
  claim if result is some(blocker) {
    blocker is :writes_not_held(_, _) | :opening_entry_not_held(_, _)
      and is_accurate(blocker, config, primary)
  }

  index = max(primary.committed, primary.opening)
  lack = try shortfall(config, find_holders(config, primary, index))
  if index > primary.committed {
    :opening_entry_not_held(index, lack)
  } else {
    :writes_not_held(index, lack)
  }
}

// The voters that have confirmed the log up to this entry.
fn find_holders(config: Config, primary: Primary, index: Size) -> List<Name> {
  config.voters.filter(voter => primary.held_by(voter) >= index)
}

fn shortfall(config: Config, take holders: List<Name>) -> Shortfall? {
  if holders.size >= config.majority() { return none }
  Shortfall { holders, needed: config.majority() }
}
