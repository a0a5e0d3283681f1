// What `status` says about a step between two ticks.
import ../testing/play { status_of_step }

test "status gives no reason that an election or a crash has just made untrue" {
  expect status_of_step("voters a\nspares b\nrestart a\nadd b\nwait\nelect a")
    == "1 (add b) is next"
  expect status_of_step("voters a b\nspares c\ncrash b\nadd c\nwait\ncrash a")
    == "1 (add c) is blocked: there is no primary"
  expect status_of_step("voters a\nspares b\nadd b\nwait 2\ncrash b\nwait\nelect a")
    == "1 (add b) has begun but isn't finished: there is no primary"
}

test "status gives a handover's reasons as a write has just left them" {
  source = "voters a b c d e\nstall c d e\nwrite 101\nhand over to b\nwait"
  expect status_of_step(source)
    == "1 (hand over to b) is blocked: "
      + "all but the last 100 entries are confirmed by only a b (3 voters needed)"
  expect status_of_step("{source}\nwrite 101")
    == "1 (hand over to b) is blocked: b has more than 100 entries to confirm; "
      + "all but the last 100 entries are confirmed by only a (3 voters needed)"
}
