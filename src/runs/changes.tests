// Adding or removing a voter: what a change waits for, and what a failover does to it.
import server/scenarios
import ../simulation { Simulation }
import ../testing/bench { names }
import ../testing/command { expect_run }
import ../testing/play { states_of, status_of_step }

test "a removal waits if too few of the voters that stay have answered" with scenarios {
  source = """
    voters a b c
    crash c
    remove b
    wait
    write 10
    """

  output = """
        0  > crash c
        0  > remove b
        0  > wait
        2  step 1 (remove b) is blocked: the new voters would be a c, with answers from only a (2 voters needed)
        3  > write 10
        5  a has committed its whole log, up to entry 10

    At the end:
      step 1 (remove b) is blocked: the new voters would be a c, with answers from only a (2 voters needed)
      a is the primary, in configuration (term 1, version 1) with voters a b c

    """

  expect_run(source, 1, output)
}

test "a lone voter waits for the second to answer, each time that it's added" with scenarios {
  source = """
    voters a
    spares b
    crash b
    add b
    wait
    write 3
    restart b
    wait
    remove b
    add b
    """

  output = """
        0  > crash b
        0  > add b
        0  > wait
        2  step 1 (add b) is blocked: the new voters would be a b, with answers from only a (2 voters needed)
        2  > write 3
        2  a has committed its whole log, up to entry 3
        2  > restart b
        2  > wait
        4  step 1 (add b) proceeds: configuration (term 1, version 2) with voters a b
        4  new commits must wait: committed writes up to entry 3 are confirmed by only a (2 voters needed)
        6  step 1 (add b) is finished
        7  > remove b
        7  > add b
        9  step 2 (remove b) proceeds: configuration (term 1, version 3) with voters a
        9  step 2 (remove b) is finished
       11  step 3 (add b) proceeds: configuration (term 1, version 4) with voters a b
       13  step 3 (add b) is finished

    At the end:
      step 1 (add b) is finished
      step 2 (remove b) is finished
      step 3 (add b) is finished
      a is the primary, in configuration (term 1, version 4) with voters a b

    """

  expect_run(source, 0, output)
}

test "the new voters are the last of three reasons" with scenarios {
  source = """
    voters a b c
    spares d
    elect b
    wait 2
    crash a c
    add d
    wait
    restart c
    """

  output = """
        0  > elect b
        0  > wait 2
        1  a steps down as the primary of term 1: it has heard of a later term
        2  b is elected, in configuration (term 2, version 1) with voters a b c
        2  > crash a c
        2  > add d
        2  > wait
        4  step 1 (add d) is blocked: configuration (term 2, version 1) is confirmed by only b (2 voters needed); inherited writes, which may be committed, and the new term's entry 1 are confirmed by only b (2 voters needed); the new voters would be a b c d, with answers from only b d (3 voters needed)
        5  > restart c
        7  b has committed its whole log, up to entry 1
        7  step 1 (add d) proceeds: configuration (term 2, version 2) with voters a b c d
        7  new commits must wait: committed writes up to entry 1 are confirmed by only b c (3 voters needed)
        9  step 1 (add d) is finished

    At the end:
      step 1 (add d) is finished
      b is the primary, in configuration (term 2, version 2) with voters a b c d

    """

  expect_run(source, 0, output)
}

test "a change gives its reasons afresh as delayed answers arrive" with scenarios {
  source = """
    voters a b c
    spares d
    delay a b by 3
    delay c by 10
    add d
    wait 20
    resume a b c
    remove c
    """

  output = """
        0  > delay a b by 3
        0  > delay c by 10
        0  > add d
        0  > wait 20
        2  step 1 (add d) is blocked: configuration (term 1, version 1) is confirmed by only a (2 voters needed); the new voters would be a b c d, with answers from only a (3 voters needed)
        8  step 1 (add d) is blocked: configuration (term 1, version 1) is confirmed by only a (2 voters needed); the new voters would be a b c d, with answers from only a d (3 voters needed)
       14  step 1 (add d) proceeds: configuration (term 1, version 2) with voters a b c d
       16  step 1 (add d) has begun but isn't finished: configuration (term 1, version 2) is confirmed by only a (3 voters needed)
       20  > resume a b c
       20  > remove c
       22  step 1 (add d) is finished
       24  step 2 (remove c) proceeds: configuration (term 1, version 3) with voters a b d
       26  step 2 (remove c) is finished

    At the end:
      step 1 (add d) is finished
      step 2 (remove c) is finished
      a is the primary, in configuration (term 1, version 3) with voters a b d

    """

  expect_run(source, 0, output)
}

test "a step that lacks both the configuration and the writes gives both reasons" {
  var simulation = Simulation(names("abc"), names("de"))
  simulation.cluster.apply(:stall, "c")
  simulation.cluster.apply(:stall, "d")
  simulation.cluster.write(5)
  simulation.perform(:change(:add("d")))
  simulation.wait(none)
  simulation.cluster.partition(names("ade"))
  simulation.perform(:change(:add("e")))
  simulation.wait(none)
  expect states_of(simulation)[1]
    == "step 2 (add e) is blocked: "
      + "configuration (term 1, version 2) is confirmed by only a d (3 voters needed); "
      + "committed writes up to entry 5 are confirmed by only a b (3 voters needed)"
}

test "a step that a failover undid waits for the new voters to answer the new primary" {
  source = "voters a b c\nspares d\nadd d\nwait 2\ncrash d\npartition a\nelect b\nwait"
  expect status_of_step(source)
    == "1 (add d) is blocked: "
      + "the new voters would be a b c d, with answers from only b c (3 voters needed)"
}

test "an answer that has arrived counts, even if that node then fails" {
  source = "voters a b c\nspares d\ncrash b c\nadd d\nwait\ncrash d\nrestart b\nwait"
  expect status_of_step(source)
    == "1 (add d) has begun but isn't finished: "
      + "configuration (term 1, version 2) is confirmed by only a b (3 voters needed)"
}

test "a step that a failover undid can come back with the next one" {
  var simulation = Simulation(names("abc"), [])
  simulation.perform(:change(:remove("b")))
  simulation.wait(2)
  simulation.cluster.partition(["a"])
  simulation.cluster.elect("b")
  simulation.wait(2)

  // b has won, but its configuration never spreads. So it mustn't refuse to remove itself.
  simulation.cluster.partition(["b"])
  simulation.wait(none)
  expect simulation.cluster.transcript.text.contains("is undone by b's election")
  expect simulation.admin.plan.steps[0].state is :blocked(_)

  simulation.cluster.apply(:crash, "b")
  simulation.cluster.heal()
  for _ in 0..2 {
    simulation.cluster.elect("a")
    simulation.wait(none)
  }

  expect states_of(simulation) == ["step 1 (remove b) is finished"]
}

test "a voter whose answer is on its way isn't said to lack the writes" {
  // d has had all ten entries since tick 26, but a won't hear that until tick 47.
  source = "voters a b c\nspares d\nstall c\nwrite 10\nwait\ndelay d by 20\nreplace c with d"
  expect status_of_step("{source}\nwait 30")
    == "2 (remove c) is blocked: "
      + "committed writes up to entry 10 are confirmed by only a b (3 voters needed)"
}

test "a second partition doesn't let a step out from behind the first" {
  second = each("a b", "a b c d")
  expect status_of_step("voters a b c\nspares d\npartition a\nadd d\npartition {second}\nwait")
    == "1 (add d) is blocked: "
      + "configuration (term 1, version 1) is confirmed by only a (2 voters needed); "
      + "the new voters would be a b c d, with answers from only a (3 voters needed)"
}
