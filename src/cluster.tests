import ./testing/bench { names }

fn Cluster.settle(edit self) {
  loop {
    @send_requests()
    @advance_to(@network.next_arrival() else return)
  }
}

test "a failover, and the old primary's return" {
  var cluster = Cluster(names("abc"), names("d"))
  cluster.write(2)
  cluster.settle()
  cluster.partition(["a"])
  cluster.write(1)
  cluster.elect("b")
  cluster.settle()
  cluster.heal()
  cluster.settle()
  cluster.apply(:crash, "c")
  cluster.show_status()
  expect cluster.transcript.text.lines().map(line => line.trim()) == [
    "2  a has committed its whole log, up to entry 2",
    "5  b is elected, in configuration (term 2, version 1) with voters a b c",
    "7  b has committed its whole log, up to entry 3",
    "9  a steps down as the primary of term 1: it has heard of a later term",
    "9  a drops 1 uncommitted entry",
    "11  a: follower, term 2, log 3, configuration (term 2, version 1) with voters a b c",
    "11  b: primary, term 2, log 3 (3 committed), configuration (term 2, version 1) with voters a b c",
    "11  c: down, term 2, log 3, configuration (term 2, version 1) with voters a b c",
    "11  d: not a voter, term 2, log 0, configuration (term 2, version 1) with voters a b c",
  ]
}

test "clients don't go back to a deposed primary that hasn't heard" {
  var cluster = Cluster(names("abc"), [])
  cluster.partition(["a"])
  cluster.elect("b")
  cluster.settle()
  cluster.apply(:crash, "b")
  expect cluster.group.nodes["a"].role is :primary(_) and cluster.primary() is none
}

test "a candidate that is short of votes shows them, and gives up when a rival wins" {
  var cluster = Cluster(names("abc"), [])
  cluster.partition(["c"])
  cluster.elect("b")
  cluster.elect("c")
  cluster.settle()
  cluster.show_status()
  expect cluster.transcript.text.contains("c: candidate (votes from c, 2 needed), term 2")
  cluster.heal()
  cluster.settle()
  expect cluster.transcript.text.contains(
    "c gives up the election for term 2: another candidate has won"
  )
}

test "a candidate shows how many votes it needs, however few it has" {
  var cluster = Cluster(names("abcdef"), [])
  cluster.partition(names("bc"))
  cluster.elect("b")
  cluster.settle()
  cluster.show_status()
  expect cluster.transcript.text.contains("b: candidate (votes from b c, 4 needed), term 2")
}

test "restarting a primary that is running ends its role, and keeps its log" {
  var cluster = Cluster(names("ab"), [])
  cluster.write(3)
  cluster.apply(:restart, "a")
  expect cluster.primary() is none and cluster.group.nodes["a"].log.size() == 3
}

test "a write or an election that can't start says why" {
  var cluster = Cluster(names("ab"), names("c"))
  cluster.apply(:crash, "a")
  cluster.write(1)
  cluster.elect("a")
  cluster.elect("c")
  expect cluster.transcript.text.lines().map(line => line.trim()) == [
    "0  the writes are rejected: there is no primary",
    "0  a can't stand: it is down",
    "0  c can't stand: it isn't a voter in its own configuration",
  ]
}

// a has one entry that nobody else has, and has begun to hand over to b.
fn handing_over() -> Cluster {
  var cluster = Cluster(names("abc"), [])
  expect cluster.request_handover("b", "the step") is :blocked(_)
  cluster.settle()
  cluster.write(1)
  expect cluster.request_handover("b", "the step") == :began
  cluster
}

test "writes are held through a handover, and the successor takes them once" {
  var cluster = handing_over()
  cluster.write(5)
  expect cluster.try_to_hand_over("b") == :unconfirmed
  cluster.settle()
  expect cluster.try_to_hand_over("b") == :stepped_down
  cluster.write(2)
  cluster.settle()
  for _ in 0..2 { cluster.release_writes() }
  cluster.write(1)
  expect cluster.primary()?.log.size() == 10
  expect cluster.transcript.text.lines().map(line => line.trim()) == [
    "3  the step proceeds: new writes are held",
    "3  the writes are held",
    "5  a has committed its whole log, up to entry 1",
    "6  a steps down as the primary of term 1: it is handing over",
    "6  the writes are held",
    "8  b is elected, in configuration (term 2, version 1) with voters a b c",
    "10  b has committed its whole log, up to entry 2",
    "11  b takes the held writes, up to entry 9",
  ]
}

test "a primary doesn't step down for a successor that has confirmed its log and then crashed" {
  var cluster = handing_over()
  cluster.settle()
  cluster.apply(:crash, "b")
  expect cluster.try_to_hand_over("b") == :successor_is_down and cluster.primary()?.name == "a"
}
