// A model of what a primary has to make of a step's goal, once it has the answers.
import ../config { Name }
import ../node { Node }
import ../plan { Goal }

// Why this primary has to refuse a step, if it does.
pub fn refusal_of(goal: Goal, primary: Node) -> Text? {
  voters = primary.config.voters
  match goal {
    :change(:add(name) | :add_replacement(name, _)) if voters.has(name) => "it is already a voter"
    :change(:add(_)) => none
    :change(:add_replacement(_, name)) =>
      "it would replace {name}, which {try why_not_removable(name, primary)}"
    :change(:remove(name)) => "it {try why_not_removable(name, primary)}"
    :handover(name, _) if not voters.has(name) => "it isn't a voter"
    :handover(name, _) => if name == primary.name { "it is already the primary" } else { none }
  }
}

fn why_not_removable(name: Name, primary: Node) -> Text? {
  if not primary.config.voters.has(name) { return "isn't a voter" }
  if name == primary.name { "is the primary, so hand over first" } else { none }
}

// The voters that a step would leave, or none if it's a handover or this primary would refuse it.
pub fn new_voters_of(goal: Goal, primary: Node) -> List<Name>? {
  if refusal_of(goal, primary) is not none { return none }
  :change(change) = goal else return none
  match change {
    :add(name) | :add_replacement(name, _) => copy primary.config.voters + [name]
    :remove(name) => primary.config.voters.filter(voter => voter != name)
  }
}
