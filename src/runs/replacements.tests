// Replacing a voter, which is an addition and then a removal.
import server/scenarios
import ../simulation { Simulation }
import ../testing/bench { names }
import ../testing/command { expect_run }
import ../testing/play { states_of }
import ../testing/voters { check_voters }

test "a replacement waits for a new voter that is down, while writes go on" with scenarios {
  source = """
    voters a b c
    spares d
    crash c d
    replace c with d
    wait
    write 10
    wait
    status
    restart d
    """

  output = """
        0  > crash c d
        0  > replace c with d
        0  > wait
        2  step 1 (add d) is blocked: the new voters would be a b c d, with answers from only a b (3 voters needed)
        3  > write 10
        3  > wait
        5  a has committed its whole log, up to entry 10
        6  > status
        6  a: primary, term 1, log 10 (10 committed), configuration (term 1, version 1) with voters a b c
        6  b: follower, term 1, log 10, configuration (term 1, version 1) with voters a b c
        6  c: down, term 1, log 0, configuration (term 1, version 1) with voters a b c
        6  d: down, term 1, log 0, configuration (term 1, version 1) with voters a b c
        6  step 1 (add d) is blocked: the new voters would be a b c d, with answers from only a b (3 voters needed)
        6  step 2 (remove c) is queued behind step 1
        6  > restart d
        8  step 1 (add d) proceeds: configuration (term 1, version 2) with voters a b c d
        8  new commits must wait: committed writes up to entry 10 are confirmed by only a b (3 voters needed)
       10  step 1 (add d) is finished
       12  step 2 (remove c) proceeds: configuration (term 1, version 3) with voters a b d
       14  step 2 (remove c) is finished

    At the end:
      step 1 (add d) is finished
      step 2 (remove c) is finished
      a is the primary, in configuration (term 1, version 3) with voters a b d

    """

  expect_run(source, 0, output)
}

test "a replacement is refused as a whole" with scenarios {
  source = """
    voters a b c
    spares d e
    replace a with d
    replace e with d
    replace a with b
    replace c with d
    """

  output = """
        0  > replace a with d
        0  > replace e with d
        0  > replace a with b
        0  > replace c with d
        2  step 1 (add d) is refused: it would replace a, which is the primary, so hand over first
        2  step 2 (remove a) is refused: its replacement wasn't added
        4  step 3 (add d) is refused: it would replace e, which isn't a voter
        4  step 4 (remove e) is refused: its replacement wasn't added
        6  step 5 (add b) is refused: it is already a voter
        6  step 6 (remove a) is refused: its replacement wasn't added
        8  step 7 (add d) proceeds: configuration (term 1, version 2) with voters a b c d
       10  step 7 (add d) is finished
       12  step 8 (remove c) proceeds: configuration (term 1, version 3) with voters a b d
       14  step 8 (remove c) is finished

    At the end:
      step 1 (add d) is refused: it would replace a, which is the primary, so hand over first
      step 2 (remove a) is refused: its replacement wasn't added
      step 3 (add d) is refused: it would replace e, which isn't a voter
      step 4 (remove e) is refused: its replacement wasn't added
      step 5 (add b) is refused: it is already a voter
      step 6 (remove a) is refused: its replacement wasn't added
      step 7 (add d) is finished
      step 8 (remove c) is finished
      a is the primary, in configuration (term 1, version 3) with voters a b d

    """

  expect_run(source, 1, output)
}

test "a replacement that a failover undid is refused if the leaving voter won" with scenarios {
  source = """
    voters a b c
    spares d
    replace b with d
    wait 2
    partition a
    elect b
    wait
    heal
    """

  output = """
        0  > replace b with d
        0  > wait 2
        2  step 1 (add d) proceeds: configuration (term 1, version 2) with voters a b c d
        2  > partition a
        2  > elect b
        2  > wait
        4  b is elected, in configuration (term 2, version 1) with voters a b c
        4  step 1 (add d) is undone by b's election, and will be tried again
        6  b has committed its whole log, up to entry 1
        6  step 1 (add d) is refused: it would replace b, which is the primary, so hand over first
        6  step 2 (remove b) is refused: its replacement wasn't added
        7  > heal
        8  a steps down as the primary of term 1: it has heard of a later term

    At the end:
      step 1 (add d) is refused: it would replace b, which is the primary, so hand over first
      step 2 (remove b) is refused: its replacement wasn't added
      b is the primary, in configuration (term 2, version 1) with voters a b c

    """

  expect_run(source, 1, output)
}

test "a replacement's refusal waits for the configuration, but not for the new voters"
    with scenarios {
  source = """
    voters a b c
    spares d
    crash b c d
    replace a with d
    wait
    restart b
    """

  output = """
        0  > crash b c d
        0  > replace a with d
        0  > wait
        2  step 1 (add d) is blocked: configuration (term 1, version 1) is confirmed by only a (2 voters needed)
        2  > restart b
        4  step 1 (add d) is refused: it would replace a, which is the primary, so hand over first
        4  step 2 (remove a) is refused: its replacement wasn't added

    At the end:
      step 1 (add d) is refused: it would replace a, which is the primary, so hand over first
      step 2 (remove a) is refused: its replacement wasn't added
      a is the primary, in configuration (term 1, version 1) with voters a b c

    """

  expect_run(source, 1, output)
}

test "a voter stays if its replacement is refused" {
  var simulation = Simulation(names("abc"), [])
  simulation.perform(:replace("c", "b"))
  simulation.wait(none)
  expect states_of(simulation) == [
    "step 1 (add b) is refused: it is already a voter",
    "step 2 (remove c) is refused: its replacement wasn't added",
  ]
}

test "if the leaving voter is elected and the addition survives, only the removal is refused" {
  var simulation = Simulation(names("abc"), names("d"))
  simulation.perform(:replace("b", "d"))
  simulation.wait(3)
  simulation.cluster.elect("b")
  simulation.wait(none)
  expect states_of(simulation) == [
    "step 1 (add d) is finished",
    "step 2 (remove b) is refused: it is the primary, so hand over first",
  ]
}

test "a replacement that was undone and then refused can't come back with a later election" {
  var simulation = Simulation(names("abc"), names("d"))
  simulation.perform(:replace("b", "d"))
  simulation.wait(2)

  // a and d both hold the configuration that adds d, and need only c's vote.
  simulation.cluster.partition(names("ad"))
  simulation.cluster.elect("b")
  simulation.wait(none)
  expect simulation.admin.plan.steps[0].state is :refused(_)
  expect simulation.cluster.group.nodes["d"].config.voters == names("abcd")

  simulation.cluster.heal()
  simulation.cluster.apply(:crash, "b")
  for name in names(each("aaac", "dddc")) {
    simulation.cluster.elect(name)
    simulation.wait(none)
    check_voters(simulation, names("abc"))
  }

  expect simulation.cluster.primary()?.config.voters == names("abc")
}

// No script can ask for this, since it's a mistake there.
test "a node that would replace itself is refused, whether or not it's a voter" {
  var simulation = Simulation(names("abc"), names("d"))
  name = each("a", "b", "d")
  simulation.perform(:replace(name, name))
  simulation.wait(none)
  expect simulation.admin.plan.steps.all(step => step.state is :refused(_))
  expect simulation.cluster.primary()?.config.voters == names("abc")
}
