// Configurations: who votes, how two of them compare, and how one step changes them.

pub type Name = Text
pub type Term = Int where it >= 0

// Identifies a configuration. The term is that of the primary that issued it.
pub data Stamp { term: Term, version: Int }

// The term counts first, so whatever a deposed primary issues loses to its successor's.
pub fn Stamp.is_older_than(self, other: Stamp) -> Bool {
  claim result == ((@term, @version) < (other.term, other.version))

  if @term != other.term { @term < other.term } else { @version < other.version }
}

pub type Change = add(Name) | remove(Name)

pub type Config { pub readonly stamp: Stamp, pub readonly voters: List<Name> }
  // Nobody is counted twice.
  claim @voters.all_distinct(voter => voter)

// The configuration that a cluster starts with.
pub fn Config.first(names: [Name]) -> Config {
  claim result.stamp.term == 1
  claim every name in names { result.voters.has(name) }

  var voters = List<Name>()
  for name in names { voters.push_unique(name) }
  Config { stamp: Stamp { term: 1, version: 1 }, voters }
}

pub fn Config.majority(self) -> Int { @voters.size / 2 + 1 }

// Names that aren't voters don't count, and nor do repeats.
pub fn Config.is_majority(self, names: [Name]) -> Bool {
  claim result == (2 * @voters.count(voter => names.has(voter)) > @voters.size)

  @voters.count(voter => names.has(voter)) >= @majority()
}

// Whether the voters are already as the change would leave them.
pub fn Config.reflects(self, change: Change) -> Bool {
  match change {
    :add(name) => @voters.has(name)
    :remove(name) => not @voters.has(name)
  }
}

// The same voters and version, under a new primary's term.
pub fn Config.reissued(take self, term: Term) -> Config {
  Config { stamp: Stamp { term, version: @stamp.version }, voters: @voters }
}

// Whether two lists of voters are the same but for one name at most.
pub spec fn differ_by_at_most_one(a: [Name], b: [Name]) -> Bool {
  every x: Name {
    every y: Name {
      if a.has(x) != b.has(x) and a.has(y) != b.has(y) { x == y }
    }
  }
}

// The configuration that follows this one by one step.
pub fn Config.after(self, change: Change) -> Config {
  require not @reflects(change)
  claim result.reflects(change)
  claim if change is :add(name) { result.voters == @voters + [name] }
  claim if change is :remove(name) { result.voters == @voters.filter(voter => voter != name) }
  claim differ_by_at_most_one(@voters, result.voters)
  claim result.stamp.term == @stamp.term and result.stamp.version == @stamp.version + 1

  voters = match change {
    :add(name) => copy @voters + [name]
    :remove(name) => @voters.filter(voter => voter != name)
  }

  Config { stamp: Stamp { ..@stamp, version: @stamp.version + 1 }, voters }
}

// A step can't split the cluster: a majority from before it and one from after it share a voter.
pub proof fn majorities_overlap(before: Config, change: Change, a: [Name], b: [Name]) {
  require not before.reflects(change)
  claim if before.is_majority(a) and before.after(change).is_majority(b) {
    any name in a { b.has(name) }
  }

  match change {
    :add(name) => {
      // Among the larger set of voters, the two majorities add up to more than the whole.
      counts_overlap(before.voters + [name], voter => a.has(voter), voter => b.has(voter))
    }
    :remove(name) => {
      removal_takes_one(before.voters, name, b)

      // The same goes for the voters before a removal.
      counts_overlap(before.voters, voter => a.has(voter), voter => b.has(voter))
    }
  }
}

proof fn removal_takes_one(voters: [Name], name: Name, group: [Name]) {
  require voters.all_distinct(voter => voter)

  spec rest = voters.filter(voter => voter != name)
  claim rest.size == voters.size - Int(voters.has(name))
  claim rest.count(voter => group.has(voter)) <= voters.count(voter => group.has(voter))
}
