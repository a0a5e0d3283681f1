// A simulated network. A message takes one tick, unless a fault delays it or loses it.
import ./config { Name }
import ./message { Message }

pub type Ticks = u32

pub type Fault =
  | crash
  | restart
  | stall         // Log entries don't reach the node.
  | slow(Ticks)   // Log entries take this much longer to reach it.
  | delay(Ticks)  // Every message to or from it takes this much longer.
  | resume        // Ends a stall, a slowdown and a delay.

type Condition {
  is_down: Bool = false,
  // Whether it's inside each partition. Only nodes on the same side of all can reach each other.
  side: List<Bool> = [],
  is_stalled: Bool = false,
  log_delay: Ticks = 0,
  delay: Ticks = 0,
}

type Packet { arrives: Int, message: Message }

pub type Network {
  conditions: Map<Name, Condition>,
  in_flight: List<Packet> = [],  // In the order that they were sent.
}
  // The network makes up no message.
  claim every method except [send] {
    every message: Message {
      if @carries(message) { (old self).carries(message) }
    }
  }
  // Partitions add up until they're healed.
  claim every method except [heal] {
    every a: Name {
      every b: Name {
        if (old self).separates(a, b) { @separates(a, b) }
      }
    }
  }

spec fn Network.separates(self, a: Name, b: Name) -> Bool {
  @conditions.get(a)?.side != @conditions.get(b)?.side
}

pub spec fn Network.carries(self, message: Message) -> Bool {
  any packet in @in_flight { packet.message == message }
}

pub fn Network.new(members: [Name]) -> Network {
  claim every message: Message { not result.carries(message) }

  Network { conditions: Map.of(members, name => (name, Condition {})) }
}

pub fn Network.is_down(self, name: Name) -> Bool { @conditions[name].is_down }

pub fn Network.apply(edit self, fault: Fault, name: Name) {
  edit condition = @conditions[name]
  match fault {
    :crash => condition.is_down = true
    :restart => condition.is_down = false
    :stall => condition.is_stalled = true
    :slow(ticks) => condition.log_delay = ticks
    :delay(ticks) => condition.delay = ticks
    :resume => condition = Condition { is_down: condition.is_down, side: condition.side }
  }

  @lose_blocked_messages()
}

// Cuts these nodes off from all the others. Any earlier partition among them stays.
pub fn Network.partition(edit self, group: [Name]) {
  for name, edit condition in @conditions { condition.side.push(group.has(name)) }
  @lose_blocked_messages()
}

pub fn Network.heal(edit self) {
  for _, edit condition in @conditions { condition.side.clear() }
}

pub fn Network.send(edit self, take message: Message, now: Int) {
  claim every other: Message {
    if @carries(other) { other == message or (old self).carries(other) }
  }

  arrives = now + (travel_time(@conditions, message) else return)

  // Nodes repeat a request until it's answered, and copies would pile up on a slow link.
  if @in_flight.any(packet => packet.message == message and packet.arrives <= arrives) { return }
  @in_flight.push(Packet { arrives, message })
}

pub fn Network.next_arrival(self) -> Int? { @in_flight.map(packet => packet.arrives).min() }

pub fn Network.take_arrivals(edit self, now: Int) -> List<Message> {
  claim every message in result { (old self).carries(message) }

  var arrived = List<Message>()
  for packet in take replace(edit @in_flight, []) {
    if packet.arrives <= now { arrived.push(take packet.message) } else { @in_flight.push(packet) }
  }

  arrived
}

fn Network.lose_blocked_messages(edit self) {
  @in_flight.retain(packet => travel_time(@conditions, packet.message) is not none)
}

// Returns none if the message can't get through.
fn travel_time(conditions: Map<Name, Condition>, message: Message) -> Int? {
  sender = conditions[message.from]
  receiver = conditions[message.to]
  if receiver.is_down or sender.side != receiver.side { return none }

  ticks = 1 + Int(sender.delay) + receiver.delay
  if message.body is not :entries(_, _) { return ticks }
  if receiver.is_stalled { none } else { ticks + receiver.log_delay }
}
