import ./log { Position }
import ./testing/bench { names }

fn note(from: Str, to: Str) -> Message { Message { from, to, term: 1, body: :term_is_over } }

fn entries(from: Str, to: Str) -> Message {
  Message { from, to, term: 1, body: :entries(Position { term: 0, index: 0 }, [1]) }
}

fn Network.ticks_for(self, message: Message) -> Int? { travel_time(@conditions, message) }

test "a slow or stalled log holds up nothing else" {
  var network = Network(names("ab"))
  network.apply(:slow(9), "b")
  expect network.ticks_for(entries("a", "b")) == 10 and network.ticks_for(note("a", "b")) == 1
  network.apply(:stall, "b")
  expect network.ticks_for(entries("a", "b")) is none and network.ticks_for(note("a", "b")) == 1
  network.apply(:resume, "b")
  expect network.ticks_for(entries("a", "b")) == 1
}

test "a delay applies in both directions" {
  var network = Network(names("ab"))
  network.apply(:delay(4), "b")
  expect network.ticks_for(note("a", "b")) == 5 and network.ticks_for(note("b", "a")) == 5
}

test "partitions add up until they're healed" {
  var network = Network(names("abcd"))
  network.partition(names("ab"))
  network.partition(names("c"))
  expect names("bcd").map(to => network.ticks_for(note("a", to)) is not none)
    == [true, false, false]
  expect network.ticks_for(note("c", "d")) is none
  network.heal()
  expect network.ticks_for(note("a", "c")) == 1
}

test "a message gets through just when no partition has come between its ends" (
  groups: List<[Bool; 4]>,
) {
  members = names("abcd")
  var network = Network(members)
  for inside in groups {
    network.partition(members.filter(name => inside[members.find(name) else panic("a member")]))
  }

  for i, from in members {
    for j, to in members {
      expect (network.ticks_for(note(from, to)) is none)
        == groups.any(inside => inside[i] != inside[j])
    }
  }
}

test "a crash loses the messages on their way to the node, but not those that it sent" {
  var network = Network(names("ab"))
  network.send(note("a", "b"), 0)
  network.send(note("b", "a"), 0)
  network.apply(:crash, "b")
  network.apply(:resume, "b")
  expect network.is_down("b")
  network.apply(:restart, "b")
  expect network.take_arrivals(1) == [note("b", "a")]
}

test "a repeated message is only carried if it would overtake the first" {
  var network = Network(names("ab"))
  network.apply(:delay(9), "b")
  network.send(note("a", "b"), 0)
  network.send(note("a", "b"), 1)
  network.apply(:resume, "b")
  network.send(note("a", "b"), 2)
  expect network.next_arrival() == 3 and network.take_arrivals(3).size == 1
  expect network.next_arrival() == 10 and network.take_arrivals(10).size == 1
  expect network.next_arrival() is none
}
