import ./bench { Bench }

test "a majority elects a primary, which reissues the configuration in its term" {
  var bench = Bench("abc", spares: "d")
  bench.stand("b")
  bench.talk("bd")
  expect not bench.is_primary("b")

  bench.talk("bcd")
  expect bench.is_primary("b")
  expect bench.nodes["d"].config.stamp == Stamp { term: 2, version: 1 }

  bench.talk("ab")
  expect not bench.is_primary("a") and bench.events.has(:stepped_down(1))
}

test "a lone voter elects itself, and a spare can't stand" {
  var bench = Bench("a", spares: "b")
  bench.stand("a")
  expect bench.is_primary("a") and bench.nodes["a"].term == 2
  expect bench.stand("b") fails NotAVoter {}
}

test "a node votes once in a term, even if it restarts" {
  var bench = Bench("abcde")
  bench.stand("b")
  bench.stand("c")
  bench.talk("bd")
  bench.nodes["d"].restart()
  bench.talk("cde")
  expect bench.events == [:vote_refused("d", :already_voted)]
  expect not bench.is_primary("c")
}

test "a candidate with an older configuration is refused, and learns the newer one" {
  var bench = Bench("abc")
  bench.stand("b")
  bench.talk("ab")
  bench.stand("c")
  bench.stand("c")
  bench.events.clear()
  bench.talk("ac")
  expect bench.events == [:vote_refused("a", :older_config), :gave_up_election(3)]
  expect bench.nodes["c"].config == bench.nodes["b"].config

  bench.stand("c")
  bench.talk("ac")
  expect bench.is_primary("c")
}
