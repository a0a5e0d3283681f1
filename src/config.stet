// Configurations: who votes, how two of them compare, and how one voter is added or removed.

pub type Name = Text
pub type Term = Int where it >= 0

// Identifies a configuration. The term is that of the primary that issued it.
pub data Stamp { term: Term, version: Int }

// The term counts first, so whatever a deposed primary issues loses to its successor's.
pub fn Stamp.is_older_than(self, other: Stamp) -> Bool {
  claim result == ((@term, @version) < (other.term, other.version))

  if @term != other.term { @term < other.term } else { @version < other.version }
}

pub type Change =
  | add(Name)
  | add_replacement(joining: Name, leaving: Name)  // It only adds. The removal is the next step.
  | remove(Name)

pub type Config { pub readonly stamp: Stamp, pub readonly voters: List<Name> }
  // Nobody is counted twice.
  claim @voters.all_distinct(voter => voter)

// The configuration that a cluster starts with.
pub fn Config.first(names: [Name]) -> Config {
  claim result.stamp.term == 1 and result.stamp.version == 1
  claim every name in names { result.voters.has(name) }

  var voters = List<Name>()
  for name in names { voters.push_unique(name) }
  Config { stamp: Stamp { term: 1, version: 1 }, voters }
}

pub fn Config.majority(self) -> Int { @voters.size / 2 + 1 }

// Names that aren't voters don't count, and nor do repeats.
pub fn Config.is_majority(self, names: [Name]) -> Bool {
  claim result == (2 * @voters.count(voter => names.has(voter)) > @voters.size)

  @voters.count(voter => names.has(voter)) >= @majority()
}

// Whether the voters are already as the change would leave them.
pub fn Config.reflects(self, change: Change) -> Bool {
  match change {
    :add(name) | :add_replacement(name, _) => @voters.has(name)
    :remove(name) => not @voters.has(name)
  }
}

// The same voters and version, under a new primary's term.
pub fn Config.reissued(take self, term: Term) -> Config {
  Config { stamp: Stamp { term, version: @stamp.version }, voters: @voters }
}

// Whether two lists of voters are the same but for one name at most.
pub spec fn differ_by_at_most_one(a: [Name], b: [Name]) -> Bool {
  every x: Name {
    every y: Name {
      if a.has(x) != b.has(x) and a.has(y) != b.has(y) { x == y }
    }
  }
}

// The configuration that follows this one by one change.
pub fn Config.after(self, change: Change) -> Config {
  require not @reflects(change)
  claim result.reflects(change)
  claim if change is :add(name) | :add_replacement(name, _) { result.voters == @voters + [name] }
  claim if change is :remove(name) { result.voters == @voters.filter(voter => voter != name) }
  claim differ_by_at_most_one(@voters, result.voters)
  claim result.stamp.term == @stamp.term and result.stamp.version == @stamp.version + 1

  voters = match change {
    :add(name) | :add_replacement(name, _) => copy @voters + [name]
    :remove(name) => @voters.filter(voter => voter != name)
  }

  Config { stamp: Stamp { ..@stamp, version: @stamp.version + 1 }, voters }
}

// A change can't split the cluster: a majority from before it and one from after it share a voter.
pub proof fn majorities_overlap(
  a: Config,
  b: Config,
  in_a: fn(Name) -> Bool,
  in_b: fn(Name) -> Bool,
) {
  require differ_by_at_most_one(a.voters, b.voters)
  require 2 * a.voters.count(in_a) > a.voters.size, 2 * b.voters.count(in_b) > b.voters.size
  claim any name in a.voters { in_a(name) and in_b(name) }

  // Among the larger set of voters, the two majorities add up to more than the whole.
  if b.voters.all(name => a.voters.has(name)) {
    overlap_in_larger(a.voters, b.voters, in_a, in_b)
  } else {
    // The one name that differs is in b.
    prove every name in a.voters { b.voters.has(name) }
    overlap_in_larger(b.voters, a.voters, in_b, in_a)
  }
}

proof fn overlap_in_larger(
  larger: [Name],
  smaller: [Name],
  f: fn(Name) -> Bool,
  g: fn(Name) -> Bool,
) {
  require larger.all_distinct(name => name), smaller.all_distinct(name => name)
  require differ_by_at_most_one(larger, smaller), smaller.all(name => larger.has(name))
  require 2 * larger.count(f) > larger.size, 2 * smaller.count(g) > smaller.size
  claim any name in smaller { f(name) and g(name) }

  sizes_differ_by_at_most_one(larger, smaller)
  shared_count(larger, smaller, g)

  // This is the sum that has to exceed the whole.
  prove larger.count(f) + larger.count(name => smaller.has(name) and g(name)) > larger.size

  // So some name is counted in both parts.
  counts_overlap(larger, f, name => smaller.has(name) and g(name))
}

proof fn sizes_differ_by_at_most_one(a: [Name], b: [Name]) {
  require a.all_distinct(name => name), b.all_distinct(name => name)
  require differ_by_at_most_one(a, b), b.all(name => a.has(name))
  claim a.size <= b.size + 1

  shared_count(a, b, _ => true)

  // Every name but this one is shared.
  if a.find_where(name => not b.has(name)) is some(at) {
    count_differs_at(a, at, name => b.has(name), _ => true)
  }
}

proof fn shared_count(larger: [Name], smaller: [Name], f: fn(Name) -> Bool) {
  require larger.all_distinct(name => name), smaller.all_distinct(name => name)
  require smaller.all(name => larger.has(name))
  claim larger.count(name => smaller.has(name) and f(name)) == smaller.count(f)

  if smaller.last() is some(last) and larger.find(last) is some(at) {
    spec rest = smaller[..smaller.size - 1]
    shared_count(larger, rest, f)
    count_differs_at(
      larger,
      at,
      name => smaller.has(name) and f(name),
      name => rest.has(name) and f(name),
    )
  }
}
