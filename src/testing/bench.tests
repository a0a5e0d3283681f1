// A few nodes for tests, whose messages are delivered by hand.
import ../config { Change, Name, Term }
import ../log { Log }
import ../message { Message }
import ../node { Event, Node, Outcome }

// The five nodes of a random run, one for each letter.
pub const everyone = "abcde"

pub data Bench { nodes: Map<Name, Node>, events: List<Event> = [] }

// Each letter is a node's name, and the first voter is the primary.
pub fn Bench.new(voters: Str, spares: Str = "") -> Bench {
  members = names(voters + spares)
  Bench { nodes: Map.of(members, name => (name, Node.new(name, members, names(voters)))) }
}

pub fn names(letters: Str) -> List<Name> { letters.char_list().map(letter => "{letter}") }

pub fn terms_in(log: Log) -> List<Term> { log.entries_after(0, log.size()) }

pub fn Bench.stand(edit self, name: Str) { @nodes[name].stand_for_election(edit @events) }

pub fn Bench.write(edit self, name: Str, count: Size) { @nodes[name].write(count, edit @events) }

pub fn Bench.deliver(edit self, message: Message) -> Message? {
  @nodes[message.to].receive(message, edit @events)
}

// Lets these nodes talk among themselves until they have nothing more to say.
pub fn Bench.talk(edit self, group: Str, with_log: Bool = true) {
  loop {
    requests = names(group)
      .flat_map(name => @nodes[name].outgoing())
      .filter(request => group.contains(request.to))
      .filter(request => with_log or request.body is not :entries(_, _))
    if requests.is_empty() { return }
    for request in requests {
      if @deliver(request) is some(answer) { _ = @deliver(answer) }
    }
  }
}

// Asks for a change of voters, lets the group talk about anything but the log, and asks again if
// need be.
pub fn Bench.request_change(edit self, name: Str, change: Change, group: Str) -> Outcome {
  first_outcome = @nodes[name].request_change(change, edit @events)
  if first_outcome is not :blocked(_) { return first_outcome }
  @talk(group, with_log: false)
  @nodes[name].request_change(change, edit @events)
}

// The same, for a handover.
pub fn Bench.request_handover(edit self, name: Str, successor: Name, group: Str) -> Outcome {
  first_outcome = @nodes[name].request_handover(successor)
  if first_outcome is not :blocked(_) { return first_outcome }
  @talk(group, with_log: false)
  @nodes[name].request_handover(successor)
}

pub fn Bench.committed(self, name: Str) -> Size? {
  if @nodes[name].role is :primary(primary) { primary.committed } else { none }
}

pub fn Bench.is_primary(self, name: Str) -> Bool { @nodes[name].role is :primary(_) }
