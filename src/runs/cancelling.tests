// Cancelling a step.
import server/scenarios
import ../testing/command { expect_mistake, expect_run }
import ../testing/play { play, states_of, status_of_step, transcript_of }

test "a blocked replacement is cancelled, and the next takes its turn" with scenarios {
  source = """
    voters a b c
    spares d e
    crash c d
    replace c with d
    replace c with e
    wait 50
    cancel 1
    status
    """

  output = """
        0  > crash c d
        0  > replace c with d
        0  > replace c with e
        0  > wait 50
        2  step 1 (add d) is blocked: the new voters would be a b c d, with answers from only a b (3 voters needed)
       50  > cancel 1
       50  step 1 (add d) is cancelled
       50  step 2 (remove c) is cancelled
       50  > status
       50  a: primary, term 1, log 0 (0 committed), configuration (term 1, version 1) with voters a b c
       50  b: follower, term 1, log 0, configuration (term 1, version 1) with voters a b c
       50  c: down, term 1, log 0, configuration (term 1, version 1) with voters a b c
       50  d: down, term 1, log 0, configuration (term 1, version 1) with voters a b c
       50  e: not a voter, term 1, log 0, configuration (term 1, version 1) with voters a b c
       50  step 3 (add e) is next
       50  step 4 (remove c) is queued behind step 3
       52  step 3 (add e) proceeds: configuration (term 1, version 2) with voters a b c e
       54  step 3 (add e) is finished
       56  step 4 (remove c) proceeds: configuration (term 1, version 3) with voters a b e
       58  step 4 (remove c) is finished

    At the end:
      step 1 (add d) is cancelled
      step 2 (remove c) is cancelled
      step 3 (add e) is finished
      step 4 (remove c) is finished
      a is the primary, in configuration (term 1, version 3) with voters a b e

    """

  expect_run(source, 0, output)
}

test "a handover to a node that has died is cancelled" with scenarios {
  source = """
    voters a b c
    spares d
    crash b
    write 300
    hand over to b
    replace b with d
    wait 20
    cancel 1
    write 50
    """

  output = """
        0  > crash b
        0  > write 300
        0  > hand over to b
        0  > replace b with d
        0  > wait 20
        2  step 1 (hand over to b) is blocked: b hasn't answered; b has more than 100 entries to confirm; all but the last 100 entries are confirmed by only a (2 voters needed)
        4  step 1 (hand over to b) is blocked: b hasn't answered; b has more than 100 entries to confirm
        6  a has committed its whole log, up to entry 300
       20  > cancel 1
       20  step 1 (hand over to b) is cancelled
       20  > write 50
       22  a has committed its whole log, up to entry 350
       22  step 2 (add d) proceeds: configuration (term 1, version 2) with voters a b c d
       22  new commits must wait: committed writes up to entry 350 are confirmed by only a c (3 voters needed)
       24  step 2 (add d) is finished
       26  step 3 (remove b) is blocked: committed writes up to entry 350 are confirmed by only a c (3 voters needed)
       30  step 3 (remove b) proceeds: configuration (term 1, version 3) with voters a c d
       32  step 3 (remove b) is finished

    At the end:
      step 1 (hand over to b) is cancelled
      step 2 (add d) is finished
      step 3 (remove b) is finished
      a is the primary, in configuration (term 1, version 3) with voters a c d

    """

  expect_run(source, 0, output)
}

test "status leaves out the cancelled steps, and the others keep their numbers" with scenarios {
  source = """
    voters a b c
    spares d e f
    add d
    add e
    add f
    remove b
    cancel 2
    status
    cancel 1
    status
    """

  output = """
        0  > add d
        0  > add e
        0  > add f
        0  > remove b
        0  > cancel 2
        0  step 2 (add e) is cancelled
        0  > status
        0  a: primary, term 1, log 0 (0 committed), configuration (term 1, version 1) with voters a b c
        0  b: follower, term 1, log 0, configuration (term 1, version 1) with voters a b c
        0  c: follower, term 1, log 0, configuration (term 1, version 1) with voters a b c
        0  d: not a voter, term 1, log 0, configuration (term 1, version 1) with voters a b c
        0  e: not a voter, term 1, log 0, configuration (term 1, version 1) with voters a b c
        0  f: not a voter, term 1, log 0, configuration (term 1, version 1) with voters a b c
        0  step 1 (add d) is next
        0  step 3 (add f) is queued behind step 1
        0  step 4 (remove b) is queued behind step 1
        0  > cancel 1
        0  step 1 (add d) is cancelled
        0  > status
        0  a: primary, term 1, log 0 (0 committed), configuration (term 1, version 1) with voters a b c
        0  b: follower, term 1, log 0, configuration (term 1, version 1) with voters a b c
        0  c: follower, term 1, log 0, configuration (term 1, version 1) with voters a b c
        0  d: not a voter, term 1, log 0, configuration (term 1, version 1) with voters a b c
        0  e: not a voter, term 1, log 0, configuration (term 1, version 1) with voters a b c
        0  f: not a voter, term 1, log 0, configuration (term 1, version 1) with voters a b c
        0  step 3 (add f) is next
        0  step 4 (remove b) is queued behind step 3
        2  step 3 (add f) proceeds: configuration (term 1, version 2) with voters a b c f
        4  step 3 (add f) is finished
        6  step 4 (remove b) proceeds: configuration (term 1, version 3) with voters a c f
        8  step 4 (remove b) is finished

    At the end:
      step 1 (add d) is cancelled
      step 2 (add e) is cancelled
      step 3 (add f) is finished
      step 4 (remove b) is finished
      a is the primary, in configuration (term 1, version 3) with voters a c f

    """

  expect_run(source, 0, output)
}

test "cancelling a replacement's removal leaves its addition" with scenarios {
  source = """
    voters a b c
    spares d
    replace c with d
    wait 1
    cancel 2
    """

  output = """
        0  > replace c with d
        0  > wait 1
        1  > cancel 2
        1  step 2 (remove c) is cancelled
        2  step 1 (add d) proceeds: configuration (term 1, version 2) with voters a b c d
        4  step 1 (add d) is finished

    At the end:
      step 1 (add d) is finished
      step 2 (remove c) is cancelled
      a is the primary, in configuration (term 1, version 2) with voters a b c d

    """

  expect_run(source, 0, output)
}

test "it's too late to cancel a step that's finished, refused or cancelled" with scenarios {
  source = """
    voters a b c
    spares d e
    add d
    remove a
    add e
    cancel 3
    wait 10
    cancel 1
    cancel 2
    cancel 3
    """

  output = """
        0  > add d
        0  > remove a
        0  > add e
        0  > cancel 3
        0  step 3 (add e) is cancelled
        0  > wait 10
        2  step 1 (add d) proceeds: configuration (term 1, version 2) with voters a b c d
        4  step 1 (add d) is finished
        6  step 2 (remove a) is refused: it is the primary, so hand over first
       10  > cancel 1
       10  step 1 (add d) can't be cancelled: it is too late
       10  > cancel 2
       10  step 2 (remove a) can't be cancelled: it is too late
       10  > cancel 3
       10  step 3 (add e) can't be cancelled: it is too late

    At the end:
      step 1 (add d) is finished
      step 2 (remove a) is refused: it is the primary, so hand over first
      step 3 (add e) is cancelled
      a is the primary, in configuration (term 1, version 2) with voters a b c d

    """

  expect_run(source, 1, output)
}

test "cancelling needs no primary" with scenarios {
  source = """
    voters a b c
    spares d
    crash a
    add d
    remove a
    wait 5
    cancel 1
    wait 5
    elect b
    """

  output = """
        0  > crash a
        0  > add d
        0  > remove a
        0  > wait 5
        2  step 1 (add d) is blocked: there is no primary
        5  > cancel 1
        5  step 1 (add d) is cancelled
        5  > wait 5
        7  step 2 (remove a) is blocked: there is no primary
       10  > elect b
       12  b is elected, in configuration (term 2, version 1) with voters a b c
       12  step 2 (remove a) is blocked: configuration (term 2, version 1) is confirmed by only b (2 voters needed); inherited writes, which may be committed, and the new term's entry 1 are confirmed by only b (2 voters needed); the new voters would be b c, with answers from only b (2 voters needed)
       14  b has committed its whole log, up to entry 1
       14  step 2 (remove a) proceeds: configuration (term 2, version 2) with voters b c
       16  step 2 (remove a) is finished

    At the end:
      step 1 (add d) is cancelled
      step 2 (remove a) is finished
      b is the primary, in configuration (term 2, version 2) with voters b c

    """

  expect_run(source, 0, output)
}

test "a removal is only cancelled once, and its addition keeps its checks" with scenarios {
  source = """
    voters a b c
    spares d e
    replace c with d
    replace a with e
    cancel 2
    cancel 1
    cancel 4
    """

  output = """
        0  > replace c with d
        0  > replace a with e
        0  > cancel 2
        0  step 2 (remove c) is cancelled
        0  > cancel 1
        0  step 1 (add d) is cancelled
        0  > cancel 4
        0  step 4 (remove a) is cancelled
        2  step 3 (add e) is refused: it would replace a, which is the primary, so hand over first

    At the end:
      step 1 (add d) is cancelled
      step 2 (remove c) is cancelled
      step 3 (add e) is refused: it would replace a, which is the primary, so hand over first
      step 4 (remove a) is cancelled
      a is the primary, in configuration (term 1, version 1) with voters a b c

    """

  expect_run(source, 1, output)
}

test "cancelling a step that a later line queues is a mistake, and nothing is run" with scenarios {
  expect_mistake(
    "voters a b c\nspares d e\nadd d\ncancel 2\nadd e\n",
    "line 4: `2` isn't the number of a step that an earlier line queued",
  )
}

test "an undone handover to a node that has died is cancelled, and that node is replaced"
    with scenarios {
  source = """
    voters a b c
    spares d
    hand over to b
    wait 2
    crash b
    write 20
    wait
    cancel 1
    elect a
    wait
    cancel 1
    replace b with d
    """

  output = """
        0  > hand over to b
        0  > wait 2
        2  step 1 (hand over to b) proceeds: new writes are held
        2  a steps down as the primary of term 1: it is handing over
        2  > crash b
        2  > write 20
        2  the writes are held
        2  > wait
        4  step 1 (hand over to b) has begun but isn't finished: there is no primary
        4  > cancel 1
        4  step 1 (hand over to b) can't be cancelled: it is too late
        4  > elect a
        4  > wait
        6  a is elected, in configuration (term 3, version 1) with voters a b c
        6  a takes the held writes, up to entry 21
        6  step 1 (hand over to b) is undone by a's election, and will be tried again
        8  a has committed its whole log, up to entry 21
        8  step 1 (hand over to b) is blocked: b hasn't answered
        9  > cancel 1
        9  step 1 (hand over to b) is cancelled
        9  > replace b with d
       11  step 2 (add d) proceeds: configuration (term 3, version 2) with voters a b c d
       11  new commits must wait: committed writes up to entry 21 are confirmed by only a c (3 voters needed)
       13  step 2 (add d) is finished
       15  step 3 (remove b) proceeds: configuration (term 3, version 3) with voters a c d
       17  step 3 (remove b) is finished

    At the end:
      step 1 (hand over to b) is cancelled
      step 2 (add d) is finished
      step 3 (remove b) is finished
      a is the primary, in configuration (term 3, version 3) with voters a c d

    """

  expect_run(source, 0, output)
}

test "an undone handover is cancelled while its successor stands for a term that has been won"
    with scenarios {
  source = """
    voters a b c
    hand over to b
    wait 2
    partition b
    wait
    elect a
    wait
    cancel 1
    heal
    wait
    status
    """

  output = """
        0  > hand over to b
        0  > wait 2
        2  step 1 (hand over to b) proceeds: new writes are held
        2  a steps down as the primary of term 1: it is handing over
        2  > partition b
        2  > wait
        4  step 1 (hand over to b) has begun but isn't finished: there is no primary
        4  > elect a
        4  > wait
        6  a is elected, in configuration (term 2, version 1) with voters a b c
        6  step 1 (hand over to b) is undone by a's election, and will be tried again
        8  a has committed its whole log, up to entry 1
        8  step 1 (hand over to b) is blocked: b hasn't answered
        9  > cancel 1
        9  step 1 (hand over to b) is cancelled
        9  > heal
        9  > wait
       10  b gives up the election for term 2: another candidate has won
       12  > status
       12  a: primary, term 2, log 1 (1 committed), configuration (term 2, version 1) with voters a b c
       12  b: follower, term 2, log 1, configuration (term 2, version 1) with voters a b c
       12  c: follower, term 2, log 1, configuration (term 2, version 1) with voters a b c

    At the end:
      step 1 (hand over to b) is cancelled
      a is the primary, in configuration (term 2, version 1) with voters a b c

    """

  expect_run(source, 0, output)
}

test "it's too late to cancel an undone handover while its successor stands for a later term"
    with scenarios {
  source = """
    voters a b c d e
    slow c d e by 4
    write 10
    hand over to b
    wait 3
    partition b
    elect b
    wait
    elect a
    wait
    status
    cancel 1
    crash b
    cancel 1
    """

  output = """
        0  > slow c d e by 4
        0  > write 10
        0  > hand over to b
        0  > wait 3
        2  step 1 (hand over to b) proceeds: new writes are held
        3  > partition b
        3  > elect b
        3  > wait
        4  step 1 (hand over to b) has begun but isn't finished: the last entries aren't confirmed
        6  a has committed its whole log, up to entry 10
        6  a steps down as the primary of term 1: it is handing over
        6  b gives up the election for term 2: it is standing again
        6  step 1 (hand over to b) has begun but isn't finished: there is no primary
       11  > elect a
       11  > wait
       13  a is elected, in configuration (term 2, version 1) with voters a b c d e
       13  step 1 (hand over to b) is undone by a's election, and will be tried again
       15  step 1 (hand over to b) is blocked: inherited writes, which may be committed, and the new term's entry 11 are confirmed by only a (3 voters needed); b hasn't answered
       19  a has committed its whole log, up to entry 11
       19  step 1 (hand over to b) is blocked: b hasn't answered
       24  > status
       24  a: primary, term 2, log 11 (11 committed), configuration (term 2, version 1) with voters a b c d e
       24  b: candidate (votes from b, 3 needed), term 3, log 10, configuration (term 1, version 1) with voters a b c d e
       24  c: follower, term 2, log 11, configuration (term 2, version 1) with voters a b c d e
       24  d: follower, term 2, log 11, configuration (term 2, version 1) with voters a b c d e
       24  e: follower, term 2, log 11, configuration (term 2, version 1) with voters a b c d e
       24  step 1 (hand over to b) is blocked: b hasn't answered
       24  > cancel 1
       24  step 1 (hand over to b) can't be cancelled: it is too late
       24  > crash b
       24  > cancel 1
       24  step 1 (hand over to b) is cancelled

    At the end:
      step 1 (hand over to b) is cancelled
      a is the primary, in configuration (term 2, version 1) with voters a b c d e

    """

  expect_run(source, 0, output)
}

test "when it's too late for a replacement's addition, its removal is pointed out" with scenarios {
  source = """
    voters a b c
    spares d
    replace c with d
    wait 2
    cancel 1
    cancel 2
    cancel 1
    """

  output = """
        0  > replace c with d
        0  > wait 2
        2  step 1 (add d) proceeds: configuration (term 1, version 2) with voters a b c d
        2  > cancel 1
        2  step 1 (add d) can't be cancelled: it is too late
        2  step 2 (remove c) can still be cancelled
        2  > cancel 2
        2  step 2 (remove c) is cancelled
        2  > cancel 1
        2  step 1 (add d) can't be cancelled: it is too late
        4  step 1 (add d) is finished

    At the end:
      step 1 (add d) is finished
      step 2 (remove c) is cancelled
      a is the primary, in configuration (term 1, version 2) with voters a b c d

    """

  expect_run(source, 0, output)
}

test "a step doesn't count the answers for a cancelled one that asked for the same" {
  // d answers for step 1, and is down by the time that step 2 is asked for.
  change =
    "voters a b c\nspares d\ncrash b c\nadd d\nadd d\nwait\ncrash d\nrestart b\ncancel 1\nwait"
  expect status_of_step(change)
    == "2 (add d) is blocked: "
      + "the new voters would be a b c d, with answers from only a b (3 voters needed)"

  handover = "voters a b c\nhand over to b\nwait 1\ncrash b\ncancel 1\nhand over to b\nwait"
  expect status_of_step(handover) == "2 (hand over to b) is blocked: b hasn't answered"
}

test "cancelling a later step leaves the current one its answers" {
  source =
    "voters a b c\nspares d\ncrash b c\nadd d\nadd d\nwait\ncrash d\ncancel 2\nrestart b\nwait"
  expect status_of_step(source).starts_with("1 (add d) has begun but isn't finished: ")
}

test "it's too late to cancel an addition that has proceeded, but not its removal" {
  source = "voters a b c\nspares d\nreplace c with d\nwait 2\ncancel 1"
  kept = play(source)
  expect kept.report().contains("2  step 1 (add d) can't be cancelled: it is too late\n")
  expect states_of(kept) == ["step 1 (add d) is finished", "step 2 (remove c) is finished"]
  expect states_of(play("{source}\ncancel 2"))
    == ["step 1 (add d) is finished", "step 2 (remove c) is cancelled"]
}

// This knows none of the rules for cancelling, and just tries the second cancel.
test "a late cancel points to a replacement's removal just when cancelling that keeps the voter" {
  fault = each("heal", "stall b d", "crash d", "partition a\nelect b", "elect c")
  source = "voters a b c\nspares d\nwrite 5\nreplace c with d\nwait {each(0..8)}\n{fault}"
    + "\nwait {each(0..8)}\ncancel 1"
  ended = play(source)
  tried = play("{source}\ncancel 2")
  is_too_late = ended.report().contains("step 1 (add d) can't be cancelled")
  expect ended.report().contains("step 2 (remove c) can still be cancelled\n")
    == (is_too_late and tried.admin.plan.steps[1].state is :cancelled)
  if is_too_late {
    expect states_of(ended) == states_of(play(source.trim_suffix("cancel 1")))
  }
}

test "it's too late to cancel a step that a failover undid, since it can come back" {
  undone = "voters a b c\nremove b\nwait 2\npartition a\nelect b\nwait 2\npartition b\nwait"
  transcript = transcript_of("{undone}\ncancel 1\ncrash b\nheal\nelect a\nwait\nelect a")
  (before, some(after)) = transcript.cut_text("> cancel 1\n") else panic("there is no cancel")
  expect before.contains("step 1 (remove b) is undone by b's election")
  expect after.contains("step 1 (remove b) can't be cancelled: it is too late\n")
  expect after.contains("step 1 (remove b) is finished\n") and not after.contains("proceeds")
}

test "it's too late to cancel a handover that has proceeded, and its writes aren't lost" {
  source = each(
    "slow b by 3\nwrite 1\nhand over to b\nwait 3\nwrite 5\ncancel 1",
    "write 1\nhand over to b\nwait 3\nwrite 5\ncancel 1",
  )

  transcript = transcript_of("voters a b c\n{source}")
  expect transcript.contains("3  step 1 (hand over to b) can't be cancelled: it is too late\n")
  expect transcript.contains("b takes the held writes, up to entry 7\n")
}

test "it's too late to cancel a handover that no election has undone, even if its successor is down" {
  // c has voted for b, so a loses.
  transcript =
    transcript_of("voters a b c\nhand over to b\nwait 2\ncrash b\nelect a\nwait\ncancel 1")
  expect not transcript.contains("is undone")
  expect transcript.ends_with("step 1 (hand over to b) can't be cancelled: it is too late\n")
}

// b is cut off as it stands for term 2, and a wins that term.
const undone_handover = "voters a b c\nhand over to b\nwait 2\npartition b\nwait\nelect a\nwait"

test "an undone handover is cancelled, even with no primary or while its successor stands by hand" {
  transcript = transcript_of("{undone_handover}\n{each("crash a", "elect b")}\ncancel 1")
  expect transcript.contains("9  step 1 (hand over to b) is cancelled\n")
}

test "it's too late to cancel an undone handover that has proceeded again" {
  transcript = transcript_of("{undone_handover}\nheal\nwait 2\ncrash b\ncancel 1")
  expect transcript.count("proceeds") == 2
  expect transcript.contains("11  step 1 (hand over to b) can't be cancelled: it is too late\n")
}
