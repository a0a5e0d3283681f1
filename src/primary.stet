// What a primary has heard from the other nodes during its term.
import ./config { Name }

pub type Primary {
  pub readonly round: Int,
  // The nodes that have said in this round that they hold the primary's configuration.
  pub readonly confirmed: List<Name>,
}

pub fn Primary.new(name: Name) -> Primary { Primary { round: 0, confirmed: [name] } }

pub fn Primary.confirm(edit self, name: Name, round: Int) {
  if round == @round { @confirmed.push_unique(name) }
}
