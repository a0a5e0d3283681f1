// When commits are held up, and the warnings that say so.
import server/scenarios
import ../config { Change }
import ../script { Command }
import ../simulation { Simulation }
import ../testing/bench { everyone, names }
import ../testing/command { expect_run }

test "the summary says that writes are stuck, and the exit code goes by the steps" with scenarios {
  source = """
    voters a b c
    stall c
    remove b
    wait
    write 5
    """

  output = """
        0  > stall c
        0  > remove b
        0  > wait
        2  step 1 (remove b) proceeds: configuration (term 1, version 2) with voters a c
        4  step 1 (remove b) is finished
        5  > write 5

    At the end:
      step 1 (remove b) is finished
      a is the primary, in configuration (term 1, version 2) with voters a c
      a hasn't committed its whole log: log 5 (0 committed)

    """

  expect_run(source, 0, output)
}

test "the summary says that a new primary has committed nothing in its term" with scenarios {
  source = """
    #A new primary with stalled voters
    voters a b c
    write 40
    wait
    stall b c\t#only the log
    elect a # as in ticket#7
    """

  output = """
        0  > write 40
        0  > wait
        2  a has committed its whole log, up to entry 40
        3  > stall b c
        3  > elect a
        3  a steps down as the primary of term 1: it is standing again
        5  a is elected, in configuration (term 2, version 1) with voters a b c

    At the end:
      a is the primary, in configuration (term 2, version 1) with voters a b c
      a hasn't committed its whole log: log 41 (none committed in this term)

    """

  expect_run(source, 0, output)
}

test "replacing a dead voter warns that new commits must wait, and goes ahead" with scenarios {
  source = """
    voters a b c
    spares d
    crash c
    write 5000
    wait
    replace c with d
    wait 10
    write 5
    """

  output = """
        0  > crash c
        0  > write 5000
        0  > wait
      100  a has committed its whole log, up to entry 5000
      101  > replace c with d
      101  > wait 10
      103  step 1 (add d) proceeds: configuration (term 1, version 2) with voters a b c d
      103  new commits must wait: committed writes up to entry 5000 are confirmed by only a b (3 voters needed)
      105  step 1 (add d) is finished
      107  step 2 (remove c) is blocked: committed writes up to entry 5000 are confirmed by only a b (3 voters needed)
      111  > write 5
      203  step 2 (remove c) proceeds: configuration (term 1, version 3) with voters a b d
      203  a has committed its whole log, up to entry 5005
      205  step 2 (remove c) is finished

    At the end:
      step 1 (add d) is finished
      step 2 (remove c) is finished
      a is the primary, in configuration (term 1, version 3) with voters a b d

    """

  expect_run(source, 0, output)
}

test "a removal warns too, if too few of the voters that stay have the writes" with scenarios {
  source = """
    voters a b c
    stall c
    write 5
    wait
    remove b
    wait
    write 5
    """

  output = """
        0  > stall c
        0  > write 5
        0  > wait
        2  a has committed its whole log, up to entry 5
        3  > remove b
        3  > wait
        5  step 1 (remove b) proceeds: configuration (term 1, version 2) with voters a c
        5  new commits must wait: committed writes up to entry 5 are confirmed by only a (2 voters needed)
        7  step 1 (remove b) is finished
        8  > write 5

    At the end:
      step 1 (remove b) is finished
      a is the primary, in configuration (term 1, version 2) with voters a c
      a hasn't committed its whole log: log 10 (5 committed)

    """

  expect_run(source, 0, output)
}

test "a voter that confirmed the writes and then died still counts, so there is no warning"
    with scenarios {
  source = """
    voters a b c
    spares d
    write 5000
    wait
    crash c
    add d
    wait 10
    write 5
    """

  output = """
        0  > write 5000
        0  > wait
      100  a has committed its whole log, up to entry 5000
      101  > crash c
      101  > add d
      101  > wait 10
      103  step 1 (add d) proceeds: configuration (term 1, version 2) with voters a b c d
      105  step 1 (add d) is finished
      111  > write 5
      205  a has committed its whole log, up to entry 5005

    At the end:
      step 1 (add d) is finished
      a is the primary, in configuration (term 1, version 2) with voters a b c d

    """

  expect_run(source, 0, output)
}

test "removing a dead voter before adding the spare keeps the commits going" with scenarios {
  source = """
    voters a b c
    spares d
    crash c
    write 5000
    wait
    remove c
    add d
    wait 10
    write 5
    """

  output = """
        0  > crash c
        0  > write 5000
        0  > wait
      100  a has committed its whole log, up to entry 5000
      101  > remove c
      101  > add d
      101  > wait 10
      103  step 1 (remove c) proceeds: configuration (term 1, version 2) with voters a b
      105  step 1 (remove c) is finished
      107  step 2 (add d) proceeds: configuration (term 1, version 3) with voters a b d
      109  step 2 (add d) is finished
      111  > write 5
      113  a has committed its whole log, up to entry 5005

    At the end:
      step 1 (remove c) is finished
      step 2 (add d) is finished
      a is the primary, in configuration (term 1, version 3) with voters a b d

    """

  expect_run(source, 0, output)
}

test "no step stops the commits by counting on a node that was already down" {
  voter_count = each(1..=5)
  down = names("bcde").filter(_ => each(false, true))
  name = each(names(everyone))
  var simulation = Simulation(names(everyone[..voter_count]), names(everyone[voter_count..]))
  simulation.wait(none)
  simulation.perform(:fault(:crash, down))
  was_working = commits_a_write(edit simulation)
  simulation.perform(
    each(Command.change(:add(name)), Command.change(:remove(name)), Command.replace(name, "e"))
  )

  simulation.wait(none)
  expect commits_a_write(edit simulation) == was_working
}

// This only times a write, and knows nothing of who has confirmed what.
test "with nodes that were down all along, a step delays the next commit just when it warns" {
  voter_count = each(1..=5)
  down = names("bcde").filter(_ => each(false, true))
  name = each(names(everyone))
  var simulation = Simulation(names(everyone[..voter_count]), names(everyone[voter_count..]))
  simulation.perform(:fault(:crash, down))
  simulation.cluster.write(1000)
  if not commits_a_write(edit simulation) { return }

  simulation.perform(:change(each(Change.add(name), Change.remove(name))))
  simulation.wait(4)
  simulation.cluster.write(1)
  simulation.wait(2)
  transcript = simulation.cluster.transcript.text
  expect transcript.contains("new commits must wait")
    == not transcript.contains("has committed its whole log, up to entry 1002")
}

fn commits_a_write(edit simulation: Simulation) -> Bool {
  simulation.cluster.write(1)
  simulation.wait(none)
  node = simulation.cluster.group.nodes["a"]
  node.role is :primary(primary) and primary.committed == node.log.size()
}
