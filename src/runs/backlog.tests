// Changing the voters while the log is backed up.
import server/scenarios
import ../simulation { Simulation }
import ../testing/bench { names }
import ../testing/command { expect_run }
import ../testing/play { report_in_little_memory, states_of }

test "stalled nodes answer as quickly as any others" with scenarios {
  source = """
    voters a b c
    spares d
    crash c
    stall b d
    write 5000
    replace c with d
    """

  output = """
        0  > crash c
        0  > stall b d
        0  > write 5000
        0  > replace c with d
        2  step 1 (add d) proceeds: configuration (term 1, version 2) with voters a b c d
        4  step 1 (add d) is finished
        6  step 2 (remove c) proceeds: configuration (term 1, version 3) with voters a b d
        8  step 2 (remove c) is finished

    At the end:
      step 1 (add d) is finished
      step 2 (remove c) is finished
      a is the primary, in configuration (term 1, version 3) with voters a b d
      a hasn't committed its whole log: log 5000 (0 committed)

    """

  expect_run(source, 0, output)
}

test "a slow voter is replaced long before the backlog clears" {
  var simulation = Simulation(names("abc"), names("d"))
  for name in names("bc") { simulation.cluster.apply(:slow(50), name) }
  simulation.cluster.write(1000)
  simulation.perform(:replace("c", "d"))
  simulation.wait(8)
  expect states_of(simulation) == ["step 1 (add d) is finished", "step 2 (remove c) is finished"]
  expect simulation.cluster.group.nodes["b"].log.size() == 0 and simulation.cluster.now == 8
}

test "a voter is replaced behind the largest write that a script may have" {
  source = "voters a b c\nspares d\nstall b c d\nwrite 4294967295\nreplace c with d"
  expect report_in_little_memory(source).contains("  8  step 2 (remove c) is finished\n")
}

test "a backlog of any size takes little memory, whatever terms it was written in" (
  counts: [u32; 4],
) {
  var source = "voters a b c\nstall b c\n"
  for count in counts { source.add("write {count}\nelect a\nwait\n") }
  size = counts.sum(count => Int(count) + 1)
  expect report_in_little_memory("{source}status").contains("a: primary, term 5, log {size} (")
}

test "a change of voters doesn't wait behind the writes that a handover held" {
  source = "voters a b c\nhand over to b\nremove a\nwait 2\nwrite 4294967295\nwrite 4294967295"
  report = report_in_little_memory("{source}\nwait 4\nstall a c")
  expect report.contains("4  b takes the held writes, up to entry 8589934591\n")
  expect report.contains("8  step 2 (remove a) is finished\n")
}
