// The nodes, the network between them and the clock.
import ./config { Change, Name, Term }
import ./group { Group }
import ./message { Message }
import ./network { Fault, Network }
import ./node { Event, Node, Outcome }
import ./transcript { Transcript, describe_config, describe_event, describe_node }

pub type Cluster {
  pub readonly group: Group,
  pub readonly network: Network,
  pub readonly now: Int = 0,
  pub readonly transcript: Transcript,
  // Clients follow the latest election, and never go back to an earlier primary.
  last_elected: Name,
  last_elected_term: Term = 1,
}
  // Only what a node has sent is ever delivered, so the group's rules hold in every run.
  claim every message: Message {
    if @network.carries(message) { @group.may_arrive(message) }
  }

pub fn Cluster.new(voters: [Name], spares: [Name]) -> Cluster {
  require not voters.is_empty()

  members = voters + spares
  Cluster {
    group: Group(voters, members),
    network: Network(members),
    transcript: Transcript.empty(),
    last_elected: voters[0],
  }
}

pub fn Cluster.say(edit self, line: Str) { @transcript.add(@now, line) }

// The primary that writes and steps are sent to.
pub fn Cluster.primary(self) -> read Node? {
  node = @group.nodes[@last_elected]
  if node.role is :primary(_) { node } else { none }
}

pub fn Cluster.write(edit self, count: Size) {
  var events = List<Event>()
  @group.write(@last_elected, count, edit events) catch _ {
    @say("the writes are rejected: there is no primary")
  }

  @report(@last_elected, events)
}

// If the step begins, that's announced under its title.
pub fn Cluster.request_step(edit self, change: Change, title: Str) -> Outcome {
  var events = List<Event>()
  outcome = @group.request_step(@last_elected, change, edit events) catch _ {
    panic("a step is only requested when there is a primary")
  }

  if outcome is :began {
    @say("{title} proceeds: configuration {describe_config(@group.nodes[@last_elected].config)}")
  }

  @report(@last_elected, events)
  outcome
}

pub fn Cluster.elect(edit self, name: Name) {
  if @network.is_down(name) { return @say("{name} can't stand: it is down") }
  var events = List<Event>()
  @group.stand_for_election(name, edit events) catch _ {
    @say("{name} can't stand: it isn't a voter in its own configuration")
  }

  @report(name, events)
}

pub fn Cluster.apply(edit self, fault: Fault, name: Name) {
  // A node that's down is left as a follower, so it has nothing to send.
  if fault is :crash | :restart { @group.restart(name) }
  @network.apply(fault, name)
}

pub fn Cluster.partition(edit self, names: [Name]) { @network.partition(names) }

pub fn Cluster.heal(edit self) { @network.heal() }

pub fn Cluster.show_status(edit self) {
  for name, node in @group.nodes {
    @transcript.add(@now, describe_node(node, @network.is_down(name)))
  }
}

pub fn Cluster.send_requests(edit self) {
  for name, _ in @group.nodes {
    for request in take @group.outgoing(name) { @network.send(request, @now) }
  }
}

// Moves the clock on, and delivers the messages that are then due.
pub fn Cluster.advance_to(edit self, tick: Int) {
  @now = tick
  for message in @network.take_arrivals(tick) {
    var events = List<Event>()
    if @group.deliver(message, edit events) is some(answer) { @network.send(answer, tick) }

    @report(message.to, events)
  }
}

fn Cluster.report(edit self, name: Name, events: [Event]) {
  for event in events {
    @say(describe_event(name, event))
    if event is :elected(config) and config.stamp.term > @last_elected_term {
      (@last_elected, @last_elected_term) = (name, config.stamp.term)
    }
  }
}
