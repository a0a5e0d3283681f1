// What a primary has heard from the other nodes during its term.
import ./config { Change, Config, Name }

// What a step asks of a primary.
pub type Request = change(Change) | handover(successor: Name)

pub type Primary {
  pub readonly round: Int = 0,
  // The nodes that have said in this round that they hold the primary's configuration.
  pub readonly confirmed: List<Name>,
  // The step that this round was started for, while it's waiting.
  pub readonly requested: Request? = none,
  // The index of the entry that the primary added when it was elected. It's 0 for a cluster's first
  // primary, which inherits nothing.
  pub readonly opening: Size,
  // This stays 0 until an entry of the primary's own term is committed.
  pub readonly committed: Size = 0,
  // How much of the primary's log each node has said that it holds.
  held: Map<Name, Size> = Map(),
  // For a node whose log differed from the primary's, how much of it may still match.
  guesses: Map<Name, Size> = Map(),
}

// The primary's own log ends with its opening entry.
pub fn Primary.new(name: Name, opening: Size) -> Primary {
  Primary { confirmed: [name], opening, held: Map.of_pairs([(name, opening)]) }
}

// Forgets who has confirmed the configuration, so that they're all asked again.
pub fn Primary.start_round(edit self, own_name: Name, take requested: Request?) {
  @round += 1
  @confirmed = [own_name]
  @requested = requested
}

pub fn Primary.forget_request(edit self) { @requested = none }

pub fn Primary.confirm(edit self, name: Name, round: Int) {
  if round == @round { @confirmed.push_unique(name) }
}

// A node that hasn't answered isn't known to hold anything.
pub fn Primary.held_by(self, name: Name) -> Size { @held.get(name) else 0 }

// The entry after which the next batch for this node starts.
pub fn Primary.send_after(self, name: Name) -> Size {
  @held.get(name) else @guesses.get(name) else max(@opening - 1, 0)
}

pub fn Primary.record_held(edit self, name: Name, up_to: Size) {
  @held[name] = max(@held_by(name), up_to)
}

pub fn Primary.record_difference(edit self, name: Name, last_possible_match: Size) {
  @guesses[name] = min(@send_after(name), last_possible_match)
}

// An inherited entry can be overwritten even when a majority holds it, so it's only committed along
// with a later one of this term.
pub fn Primary.commit(edit self, config: Config) {
  require not config.voters.is_empty()
  claim @committed >= old @committed
  claim if @committed != old @committed {
    @committed >= @opening
      and 2 * config.voters.count(voter => @held_by(voter) >= @committed) > config.voters.size
  }

  in_order = config.voters.map(voter => @held_by(voter)).sorted()
  middle = config.voters.size - config.majority()
  reached = in_order[middle]

  // The voters from the middle up are a majority, and each of them holds at least that much.
  prove in_order[middle..].count(size => size >= reached) == config.majority()
  prove config.voters.map(voter => @held_by(voter)).count(size => size >= reached)
    >= config.majority()
  if reached >= @opening and reached > @committed { @committed = reached }
}
