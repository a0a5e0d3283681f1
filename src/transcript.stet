// What a run prints, and the words that it uses for the nodes' reports.
import ./config { Config, Name, Stamp }
import ./node { Event, Node }

pub type Transcript { pub readonly text: Text = "" }

pub fn Transcript.empty() -> Transcript { Transcript {} }

pub fn Transcript.add(edit self, tick: Int, line: Str) {
  @text.add("{"{tick}".pad_start(5)}  {line}\n")
}

pub fn describe_stamp(stamp: Stamp) -> Text { "(term {stamp.term}, version {stamp.version})" }

pub fn describe_config(config: Config) -> Text {
  "{describe_stamp(config.stamp)} with voters {config.voters.join(" ")}"
}

pub fn describe_event(name: Name, event: Event) -> Text {
  match event {
    :elected(config) => "{name} is elected, in configuration {describe_config(config)}"
    :vote_refused(voter, objection) => "{voter} refuses to vote for {name}: {objection.text}"
    :gave_up_election(term, cause) => "{name} gives up the election for term {term}: {cause.text}"
    :stepped_down(term, cause) => "{name} steps down as the primary of term {term}: {cause.text}"
    :committed_whole_log(size) => "{name} has committed its whole log, up to entry {size}"
    :dropped_entries(count) =>
      "{name} drops {count.with_noun("uncommitted entry", "uncommitted entries")}"
  }
}

pub fn describe_node(node: Node, is_down: Bool) -> Text {
  role = match node.role {
    _ if is_down => "down"
    :follower => if node.config.voters.has(node.name) { "follower" } else { "not a voter" }
    :candidate(election) =>
      "candidate (votes from {election.granted.join(" ")}, {node.config.majority()} needed)"
    :primary(_) => "primary"
  }

  log = describe_log(node)
  "{node.name}: {role}, term {node.term}, {log}, configuration {describe_config(node.config)}"
}

pub fn describe_log(node: Node) -> Text {
  log = "log {node.log.size()}"
  :primary(primary) = node.role else return log
  is_known = primary.committed >= primary.opening
  if is_known {
    "{log} ({primary.committed} committed)"
  } else {
    "{log} (none committed in this term)"
  }
}
