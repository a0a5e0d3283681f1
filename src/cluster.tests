import ./bench { names }

fn Cluster.settle(edit self) {
  loop {
    @send_requests()
    @advance_to(@network.next_arrival() else return)
  }
}

test "a failover, and the old primary's return" {
  var cluster = Cluster(names("abc"), names("d"))
  cluster.write(2)
  cluster.settle()
  cluster.partition(["a"])
  cluster.write(1)
  cluster.elect("b")
  cluster.settle()
  cluster.heal()
  cluster.settle()
  cluster.apply(:crash, "c")
  cluster.show_status()
  expect cluster.transcript.text.lines().map(line => line.trim()) == [
    "2  a has committed its whole log, up to entry 2",
    "5  b is elected, in configuration (term 2, version 1) with voters a b c",
    "7  b has committed its whole log, up to entry 3",
    "9  a steps down as the primary of term 1: it has heard of a later term",
    "9  a drops 1 uncommitted entry",
    "11  a: follower, term 2, log 3, configuration (term 2, version 1) with voters a b c",
    "11  b: primary, term 2, log 3 (3 committed), configuration (term 2, version 1) with voters a b c",
    "11  c: down, term 2, log 3, configuration (term 2, version 1) with voters a b c",
    "11  d: not a voter, term 2, log 0, configuration (term 2, version 1) with voters a b c",
  ]
}

test "clients don't go back to a deposed primary that hasn't heard" {
  var cluster = Cluster(names("abc"), [])
  cluster.partition(["a"])
  cluster.elect("b")
  cluster.settle()
  cluster.apply(:crash, "b")
  expect cluster.group.nodes["a"].role is :primary(_) and cluster.primary() is none
}

test "a candidate that is short of votes shows them, and gives up when a rival wins" {
  var cluster = Cluster(names("abc"), [])
  cluster.partition(["c"])
  cluster.elect("b")
  cluster.elect("c")
  cluster.settle()
  cluster.show_status()
  expect cluster.transcript.text.contains("c: candidate (votes from c, 2 needed), term 2")
  cluster.heal()
  cluster.settle()
  expect cluster.transcript.text.contains(
    "c gives up the election for term 2: another candidate has won"
  )
}

test "a candidate shows how many votes it needs, however few it has" {
  var cluster = Cluster(names("abcdef"), [])
  cluster.partition(names("bc"))
  cluster.elect("b")
  cluster.settle()
  cluster.show_status()
  expect cluster.transcript.text.contains("b: candidate (votes from b c, 4 needed), term 2")
}

test "restarting a primary that is running ends its role, and keeps its log" {
  var cluster = Cluster(names("ab"), [])
  cluster.write(3)
  cluster.apply(:restart, "a")
  expect cluster.primary() is none and cluster.group.nodes["a"].log.size() == 3
}

test "a write or an election that can't start says why" {
  var cluster = Cluster(names("ab"), names("c"))
  cluster.apply(:crash, "a")
  cluster.write(1)
  cluster.elect("a")
  cluster.elect("c")
  expect cluster.transcript.text.lines().map(line => line.trim()) == [
    "0  the writes are rejected: there is no primary",
    "0  a can't stand: it is down",
    "0  c can't stand: it isn't a voter in its own configuration",
  ]
}
