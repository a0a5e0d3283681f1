// The nodes, the network between them and the clock.
import ./config { Change, Name, Term }
import ./group {
  Group, blockers_are_true, ended_elections_stay_over, last_elected_is_latest, whole_log_is_held,
}
import ./message { Message }
import ./network { Fault, Network }
import ./node { Event, Node, Outcome }
import ./safety/conduct { has_config, has_entries, majority_has_config, majority_has_entries }
import ./transcript { Transcript, describe_config, describe_event, describe_node }

pub type Cluster {
  pub readonly group: Group,
  pub readonly network: Network,
  pub readonly now: Int = 0,
  pub readonly transcript: Transcript,
  // A handover holds writes here, outside any node, so that they outlast the primary.
  pub readonly is_holding: Bool = false,
  pub readonly held_writes: Size = 0,
}
  // Only what a node has sent is ever delivered, so the group's rules hold in every run.
  claim every message: Message {
    if @network.carries(message) { @group.may_arrive(message) }
  }
  // Writes and steps go to the latest winner, so an election that's over never gives them a
  // primary.
  claim every method { ended_elections_stay_over((old self).group, @group) }
  // A held write stays held until it's released, whatever happens to the nodes.
  claim @is_holding or @held_writes == 0
  claim every method except [write, release_writes] { @held_writes == old @held_writes }
  claim every method except [request_handover, release_writes] { @is_holding == old @is_holding }

pub fn Cluster.new(voters: [Name], spares: [Name]) -> Cluster {
  require not voters.is_empty()

  members = voters + spares
  Cluster {
    group: Group(voters, members),
    network: Network(members),
    transcript: Transcript.empty(),
  }
}

pub fn Cluster.say(edit self, line: Str) { @transcript.add(@now, line) }

// The primary that writes and steps are sent to. Clients follow the latest election, and never go
// back to an earlier primary.
pub fn Cluster.primary(self) -> read Node? {
  node = @group.winner()
  if node.role is :primary(_) { node } else { none }
}

fn Cluster.winner_name(self) -> Name { @group.last_elected.name }

pub fn Cluster.write(edit self, count: Size) {
  // A write is held or passed on, but never both.
  claim if @is_holding {
    @held_writes == old @held_writes + count and identical(@group, old @group)
  }

  if @is_holding {
    @held_writes += count
    return @say("the writes are held")
  }

  name = @winner_name()
  var events = List<Event>()
  @group.write(name, count, edit events) catch _ {
    @say("the writes are rejected: there is no primary")
  }

  @report(name, events)
}

// If the change begins, that's announced under its title.
pub fn Cluster.request_change(edit self, change: Change, title: Str) -> Outcome {
  // No change begins until a majority of the current voters really has the configuration, and every
  // write that any primary has ever committed.
  claim if result is :began {
    spec config = (old @group).winner().config
    majority_has_config((old @group).nodes, config.voters, config.stamp) and every term: Term {
      majority_has_entries(@group.nodes, config.voters, (old @group).committed_in(term))
    }
  }

  // A majority of the new voters really has that configuration too.
  claim if result is :began {
    spec stamp = (old @group).winner().config.stamp
    spec voters = @group.winner().config.voters
    majority_has_config((old @group).nodes, voters, stamp)
  }

  // The holders that a blocker names really do hold what it says.
  claim @group.bears_out_blockers(result)

  spec before = @group
  name = @winner_name()
  var events = List<Event>()
  outcome = @group.request_change(name, change, edit events) catch _ {
    panic("a change is only requested when there is a primary")
  }

  proof last_elected_is_latest(before, before.winner())
  proof blockers_are_true(@group, outcome)

  if outcome is :began {
    @say("{title} proceeds: configuration {describe_config(@group.winner().config)}")
  }

  @report(name, events)
  outcome
}

// If the handover begins, that's announced under its title, and writes are held from then on.
pub fn Cluster.request_handover(edit self, successor: Name, title: Str) -> Outcome {
  claim @is_holding == (old @is_holding or result is :began)

  // No handover begins until its successor and a majority really have the configuration, and a
  // majority really has every write that any primary has ever committed.
  claim if result is :began {
    spec config = @group.winner().config
    has_config(@group.nodes, successor, config.stamp)
      and majority_has_config(@group.nodes, config.voters, config.stamp)
      and every term: Term {
        majority_has_entries(@group.nodes, config.voters, @group.committed_in(term))
      }
  }

  claim @group.bears_out_blockers(result)

  outcome = @group.request_handover(@winner_name(), successor) catch _ {
    panic("a handover is only requested when there is a primary")
  }

  proof blockers_are_true(@group, outcome)

  if outcome is :began {
    @is_holding = true
    @say("{title} proceeds: new writes are held")
  }

  outcome
}

// Makes the primary forget any step that it was asked for, so that no other gets its answers.
pub fn Cluster.withdraw_request(edit self) {
  // A node that's out of office has forgotten already.
  @group.withdraw_request(@winner_name()) catch _ {}
}

pub type Handover = unconfirmed | successor_is_down | stepped_down

// If the last entries are confirmed, the primary steps down and its successor stands.
pub fn Cluster.try_to_hand_over(edit self, successor: Name) -> Handover {
  // The primary only steps down for a successor that's up, once that node and a majority really
  // have its whole log. Otherwise no node does anything, so no election starts.
  claim if result is :stepped_down {
    spec nodes = (old @group).nodes
    spec primary = (old @group).winner()
    not (old @network).is_down(successor)
      and has_entries(nodes, successor, primary.log.entries)
      and majority_has_entries(nodes, primary.config.voters, primary.log.entries)
  } else {
    identical(self, old self)
  }

  if not @group.winner().can_hand_over(successor) { return :unconfirmed }
  if @network.is_down(successor) { return :successor_is_down }

  proof whole_log_is_held(@group, @group.winner(), successor)
  name = @winner_name()
  var events = List<Event>()
  @group.hand_over(name, successor, edit events)
  @report(name, events)
  @elect(successor)
  :stepped_down
}

// Ends the holding, and gives any held writes to the primary.
pub fn Cluster.release_writes(edit self) {
  claim not @is_holding

  // Each of them is added to the primary's log exactly once.
  claim if old @held_writes > 0 {
    spec name = (old @group).last_elected.name
    (old @group).nodes[name].role is :primary(_)
      and @group.nodes[name].log.size() == (old @group).nodes[name].log.size() + old @held_writes
  } else {
    identical(@group, old @group)
  }

  count = replace(edit @held_writes, 0)
  @is_holding = false
  if count == 0 { return }

  name = @winner_name()
  var events = List<Event>()
  @group.write(name, count, edit events) catch _ {
    panic("writes are only released when there is a primary")
  }

  @say("{name} takes the held writes, up to entry {@group.nodes[name].log.size()}")
  @report(name, events)
}

pub fn Cluster.elect(edit self, name: Name) {
  if @network.is_down(name) { return @say("{name} can't stand: it is down") }
  var events = List<Event>()
  @group.stand_for_election(name, edit events) catch _ {
    @say("{name} can't stand: it isn't a voter in its own configuration")
  }

  @report(name, events)
}

pub fn Cluster.apply(edit self, fault: Fault, name: Name) {
  // A node that's down is left as a follower, so it has nothing to send.
  if fault is :crash | :restart { @group.restart(name) }
  @network.apply(fault, name)
}

pub fn Cluster.partition(edit self, names: [Name]) { @network.partition(names) }

pub fn Cluster.heal(edit self) { @network.heal() }

pub fn Cluster.show_status(edit self) {
  for name, node in @group.nodes {
    @transcript.add(@now, describe_node(node, @network.is_down(name)))
  }
}

pub fn Cluster.send_requests(edit self) {
  for request in take @group.outgoing() { @network.send(request, @now) }
}

// Moves the clock on, and delivers the messages that are then due.
pub fn Cluster.advance_to(edit self, tick: Int) {
  @now = tick
  for message in @network.take_arrivals(tick) {
    var events = List<Event>()
    if @group.deliver(message, edit events) is some(answer) { @network.send(answer, tick) }

    @report(message.to, events)
  }
}

fn Cluster.report(edit self, name: Name, events: [Event]) {
  for event in events { @say(describe_event(name, event)) }
}
