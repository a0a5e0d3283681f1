import ./testing/bench { Bench, names, terms_in }

test "a majority elects a primary, which reissues the configuration in its term" {
  var bench = Bench("abc", spares: "d")
  bench.stand("b")
  bench.talk("bd")
  expect not bench.is_primary("b")

  bench.talk("bcd")
  expect bench.is_primary("b")
  expect bench.nodes["d"].config.stamp == Stamp { term: 2, version: 1 }

  bench.talk("ab")
  expect not bench.is_primary("a") and bench.events.has(:stepped_down(1, :later_term))
}

test "a lone voter elects itself, and a spare can't stand" {
  var bench = Bench("a", spares: "b")
  bench.stand("a")
  expect bench.is_primary("a") and bench.nodes["a"].term == 2
  expect bench.stand("b") fails NotAVoter {}
}

test "a node votes once in a term, even if it restarts" {
  var bench = Bench("abcde")
  bench.stand("b")
  bench.stand("c")
  bench.talk("bd")
  bench.nodes["d"].restart()
  bench.talk("cde")
  expect bench.events == [:vote_refused("d", :already_voted)]
  expect not bench.is_primary("c")
}

test "a candidate with an older configuration is refused, and learns the newer one" {
  var bench = Bench("abc")
  bench.stand("b")
  bench.talk("ab", with_log: false)
  bench.stand("c")
  bench.stand("c")
  bench.events.clear()
  bench.talk("ac")
  expect bench.events == [:vote_refused("a", :older_config), :gave_up_election(3, :newer_config)]
  expect bench.nodes["c"].config == bench.nodes["b"].config

  bench.stand("c")
  bench.talk("ac")
  expect bench.is_primary("c")
}

test "a write is committed once a majority holds it, and a spare isn't sent it" {
  var bench = Bench("abcd", spares: "e")
  bench.write("a", 250)
  bench.talk("abe")
  expect bench.committed("a") == 0 and bench.nodes["e"].log.size() == 0

  bench.talk("ac")
  expect bench.committed("a") == 250 and bench.events == [:committed_whole_log(250)]
  expect bench.write("b", 1) fails NotPrimary {}
}

test "a candidate whose log is behind is refused" {
  var bench = Bench("abc")
  bench.write("a", 1)
  bench.talk("ab")
  bench.stand("c")
  bench.talk("bc")
  expect bench.events.has(:vote_refused("b", :log_behind)) and not bench.is_primary("c")
}

test "a deposed primary's uncommitted writes are replaced" {
  var bench = Bench("abc")
  bench.write("a", 2)
  bench.talk("abc")
  bench.write("a", 3)
  bench.stand("b")
  bench.talk("bc")
  bench.stand("c")
  bench.talk("abc")
  expect terms_in(bench.nodes["a"].log) == [1, 1, 2, 3]
  expect bench.events.has(:dropped_entries(3))
}

test "inherited entries aren't committed until one of the new term is" {
  var bench = Bench("abc")
  bench.write("a", 150)
  bench.stand("a")
  bench.talk("ab", with_log: false)

  // The first exchange finds that b's log is empty, and the second sends it one batch.
  for _ in 0..2 {
    request = bench.nodes["a"].outgoing().first_where(sent => sent.to == "b") else panic("no batch")
    _ = bench.deliver(bench.deliver(request) else panic("no answer"))
  }

  expect bench.nodes["b"].log.size() == 100 and bench.committed("a") == 0
  bench.talk("ab")
  expect bench.committed("a") == 151
}

fn only(holders: Str, needed: Int) -> Shortfall { Shortfall { holders: names(holders), needed } }

test "steps go ahead of a backlog" {
  var bench = Bench("abc", spares: "d")
  bench.write("a", 5)
  bench.talk("abc")
  bench.write("a", 1000)
  expect bench.request_change("a", :add("d"), "abd") == :began
  expect bench.request_change("a", :remove("c"), "abd") == :began
  expect bench.nodes["a"].config.voters == names("abd") and bench.committed("a") == 5
}

test "a step waits for a majority of the new voters to hold the configuration and the writes" {
  var bench = Bench("abc", spares: "de")
  bench.write("a", 5)
  bench.talk("ab")
  expect bench.request_change("a", :add("d"), "abd") == :began

  no_config = Blocker.config_not_held(Stamp { term: 1, version: 2 }, only("ab", 3))
  no_writes = Blocker.writes_not_held(5, only("ab", 3))
  expect bench.request_change("a", :add("e"), "abe") == :blocked([no_config, no_writes])
  expect bench.request_change("a", :add("e"), "abd") == :blocked([no_writes])
  bench.talk("ad")
  expect bench.request_change("a", :add("e"), "a") == :began
}

test "a step waits for answers from a majority of the new voters, among whom a leaver isn't" {
  var bench = Bench("abc", spares: "d")
  expect bench.request_change("a", :remove("b"), "abd")
    == :blocked([:new_voters_not_heard(names("ac"), only("a", 2))])
  expect bench.request_change("a", :add("d"), "ab")
    == :blocked([:new_voters_not_heard(names("abcd"), only("ab", 3))])
  expect bench.request_change("a", :add("d"), each("ac", "ad")) == :began
}

test "a new voter's answer from before the step was asked for doesn't count" {
  var bench = Bench("a", spares: "b")
  late = bench.deliver(bench.nodes["a"].outgoing()[0]) else panic("no answer")
  bench.talk("ab")
  unheard = Outcome.blocked([:new_voters_not_heard(names("ab"), only("a", 2))])
  expect bench.request_change("a", :add("b"), "a") == unheard
  _ = bench.deliver(late)
  expect bench.request_change("a", :add("b"), "a") == unheard
  expect bench.request_change("a", :add("b"), "ab") == :began
}

test "the answers for a step that was withdrawn don't count when it's asked for again" {
  var bench = Bench("abc", spares: "d")
  expect bench.request_change("a", :add("d"), "a") is :blocked(_)
  bench.talk("abcd")
  bench.nodes["a"].withdraw_request()
  expect bench.request_change("a", :add("d"), "ab")
    == :blocked([:new_voters_not_heard(names("abcd"), only("ab", 3))])
  expect bench.nodes["b"].withdraw_request() fails NotPrimary {}
}

test "a new primary takes no step until it has committed in its own term" {
  var bench = Bench("abc", spares: "d")
  bench.write("a", 5)
  bench.talk("abc")
  bench.stand("b")
  expect bench.request_change("b", :add("d"), "abc") fails NotPrimary {}
  bench.talk("abc", with_log: false)
  expect bench.request_change("b", :add("d"), "abc")
    == :blocked([:opening_entry_not_held(6, only("b", 2))])
  bench.talk("bc")
  expect bench.request_change("b", :add("d"), "b") == :began
}

test "a deposed primary can't take a step on the strength of late answers" {
  var bench = Bench("abc", spares: "d")
  late = bench.deliver(bench.nodes["a"].outgoing()[0]) else panic("no answer")
  bench.talk("abc")
  bench.stand("b")
  bench.talk("bc")
  expect bench.request_change("a", :add("d"), "a") is :blocked(_)
  _ = bench.deliver(late)
  expect bench.request_change("a", :add("d"), "a") is :blocked(_)
}

// No node can know of a failover that happens while its answers are on their way.
test "a step that a deposed primary begins on fresh answers is overruled" {
  var bench = Bench("abc", spares: "d")
  expect bench.request_change("a", :add("d"), "a") is :blocked(_)
  on_their_way = bench.nodes["a"].outgoing().filter_map(request => bench.deliver(request))
  bench.stand("b")
  bench.talk("bc")
  for name in names("ac") {
    expect bench.request_change("b", :remove(name), "bc") == :began
  }

  bench.write("b", 5)
  expect bench.committed("b") == 6

  for answer in on_their_way { _ = bench.deliver(answer) }
  expect bench.request_change("a", :add("d"), "a") == :began
  bench.talk("abcd")
  expect bench.nodes.all((_, node) => node.config.voters == names("b"))
  expect bench.committed("b") == 6
}

test "a step that changes nothing, or removes the primary, is refused" {
  var bench = Bench("ab", spares: "c")
  expect bench.request_change("a", :add("b"), "ab") == :refused(:already_a_voter)
  expect bench.request_change("a", :remove("c"), "ab") == :refused(:not_a_voter)
  expect bench.request_change("a", :remove("a"), "ab") == :refused(:is_the_primary)
}

test "a replacement is refused for the first reason that is true, without its new voter's answer" {
  var bench = Bench("abc", spares: "de")
  for leaving in names("ae") {
    expect bench.request_change("a", :add_replacement("b", leaving), "ab")
      == :refused(:already_a_voter)
  }

  expect bench.request_change("a", :add_replacement("d", "e"), "ab")
    == :refused(:replaces_a_non_voter("e"))
  expect bench.request_change("a", :add_replacement("d", "a"), "ab")
    == :refused(:replaces_the_primary("a"))
}

test "removing a slow voter commits what the rest hold" {
  var bench = Bench("ab")
  bench.write("a", 5)
  expect bench.request_change("a", :remove("b"), "ab") == :began
  expect bench.committed("a") == 5
}

test "the node with the newest log can win once it has learned the newest configuration" {
  var bench = Bench("abc", spares: "d")
  bench.write("a", 1)
  bench.talk("ab")
  expect bench.request_change("a", :add("d"), "acd") == :began
  bench.talk("acd", with_log: false)

  bench.stand("b")
  bench.talk("bcd")
  expect bench.events.has(:vote_refused("c", :older_config))
  bench.stand("b")
  bench.talk("bcd")
  expect bench.is_primary("b") and bench.nodes["b"].config.voters == names("abcd")
}

test "a primary that's elected with an empty log still displaces uncommitted writes" {
  var bench = Bench("abc")
  bench.write("a", 3)
  bench.stand("b")
  bench.talk("bc")
  bench.talk("abc")
  expect terms_in(bench.nodes["a"].log) == [2]
}

test "a handover begins once its successor and a majority are within 100 entries" {
  var bench = Bench("abcde")
  bench.write("a", 100)
  expect bench.request_handover("a", "b", "abc") == :began

  bench.write("a", 1)
  expect bench.request_handover("a", "b", "acd") == :blocked([
    :successor_not_heard("b"),
    :successor_behind("b"),
    :backlog_not_held(1, only("a", 3)),
  ])

  bench.talk("ab")
  expect bench.request_handover("a", "b", "a") == :blocked([:backlog_not_held(1, only("ab", 3))])
  bench.talk("ac")
  expect bench.request_handover("a", "d", "abcd") == :blocked([:successor_behind("d")])
  expect bench.request_handover("a", "b", "abc") == :began
}

test "each handover needs fresh answers, and a new primary's waits for its first entry" {
  var bench = Bench("abc")
  expect bench.request_handover("a", "b", "abc") == :began
  expect bench.request_handover("a", "b", "a") == :blocked([
    :config_not_held(Stamp { term: 1, version: 1 }, only("a", 2)),
    :successor_not_heard("b"),
  ])

  bench.stand("c")
  bench.talk("abc", with_log: false)
  expect bench.request_handover("a", "b", "abc") fails NotPrimary {}
  expect bench.request_handover("c", "b", "abc")
    == :blocked([:opening_entry_not_held(1, only("c", 2))])
}

test "a handover to the primary or a spare waits for the configuration alone, and is refused" {
  var bench = Bench("abc", spares: "d")
  bench.write("a", 500)
  (successor, reason) = each(("a", Refusal.already_the_primary), ("d", Refusal.not_a_voter))
  expect bench.request_handover("a", successor, "a")
    == :blocked([:config_not_held(Stamp { term: 1, version: 1 }, only("a", 2))])
  expect bench.request_handover("a", successor, "ab") == :refused(reason)
}

test "a primary can only step down once its successor and a majority have its whole log" {
  var bench = Bench("abcde")
  bench.write("a", 1)
  bench.talk(each("ab", "acde"))
  expect not bench.nodes["a"].can_hand_over("b")

  bench.talk("abc")
  expect bench.nodes["a"].can_hand_over("b") and not bench.nodes["c"].can_hand_over("b")
}
