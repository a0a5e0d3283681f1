import ./bench { Bench }

test "a majority elects a primary, which reissues the configuration in its term" {
  var bench = Bench("abc", spares: "d")
  bench.stand("b")
  bench.talk("bd")
  expect not bench.is_primary("b")

  bench.talk("bcd")
  expect bench.is_primary("b")
  expect bench.nodes["d"].config.stamp == Stamp { term: 2, version: 1 }

  bench.talk("ab")
  expect not bench.is_primary("a") and bench.events.has(:stepped_down(1))
}

test "a lone voter elects itself, and a spare can't stand" {
  var bench = Bench("a", spares: "b")
  bench.stand("a")
  expect bench.is_primary("a") and bench.nodes["a"].term == 2
  expect bench.stand("b") fails NotAVoter {}
}

test "a node votes once in a term, even if it restarts" {
  var bench = Bench("abcde")
  bench.stand("b")
  bench.stand("c")
  bench.talk("bd")
  bench.nodes["d"].restart()
  bench.talk("cde")
  expect bench.events == [:vote_refused("d", :already_voted)]
  expect not bench.is_primary("c")
}

test "a candidate with an older configuration is refused, and learns the newer one" {
  var bench = Bench("abc")
  bench.stand("b")
  bench.talk("ab")
  bench.stand("c")
  bench.stand("c")
  bench.events.clear()
  bench.talk("ac")
  expect bench.events == [:vote_refused("a", :older_config), :gave_up_election(3)]
  expect bench.nodes["c"].config == bench.nodes["b"].config

  bench.stand("c")
  bench.talk("ac")
  expect bench.is_primary("c")
}

test "a write is committed once a majority holds it, and a spare isn't sent it" {
  var bench = Bench("abcd", spares: "e")
  bench.write("a", 250)
  bench.talk("abe")
  expect bench.committed("a") == 0 and bench.nodes["e"].log.size() == 0

  bench.talk("ac")
  expect bench.committed("a") == 250 and bench.events == [:committed_whole_log(250)]
  expect bench.write("b", 1) fails NotPrimary {}
}

test "a candidate whose log is behind is refused" {
  var bench = Bench("abc")
  bench.write("a", 1)
  bench.talk("ab")
  bench.stand("c")
  bench.talk("bc")
  expect bench.events.has(:vote_refused("b", :log_behind)) and not bench.is_primary("c")
}

test "a deposed primary's uncommitted writes are replaced" {
  var bench = Bench("abc")
  bench.write("a", 2)
  bench.talk("abc")
  bench.write("a", 3)
  bench.stand("b")
  bench.talk("bc")
  bench.stand("c")
  bench.talk("abc")
  expect bench.nodes["a"].log.entries == [1, 1, 2, 3]
  expect bench.events.has(:dropped_entries(3))
}

test "inherited entries aren't committed until one of the new term is" {
  var bench = Bench("abc")
  bench.write("a", 150)
  bench.stand("a")
  bench.talk("ab", with_log: false)

  // The first exchange finds that b's log is empty, and the second sends it one batch.
  for _ in 0..2 {
    request = bench.nodes["a"].outgoing().first_where(sent => sent.to == "b") else panic("no batch")
    _ = bench.deliver(bench.deliver(request) else panic("no answer"))
  }

  expect bench.nodes["b"].log.size() == 100 and bench.committed("a") == 0
  bench.talk("ab")
  expect bench.committed("a") == 151
}
