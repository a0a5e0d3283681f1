// Elections that a script calls, and what they do to the primary and the steps.
import server/scenarios { run_command }
import ../testing/command { expect_run, with_tool }

test "a voter that was removed while it was down deposes the primary by standing" with scenarios {
  source = """
    voters a b c
    spares d
    crash c
    replace c with d
    wait
    restart c
    elect c
    wait
    write 5
    elect c
    elect a
    """

  output = """
        0  > crash c
        0  > replace c with d
        0  > wait
        2  step 1 (add d) proceeds: configuration (term 1, version 2) with voters a b c d
        4  step 1 (add d) is finished
        6  step 2 (remove c) proceeds: configuration (term 1, version 3) with voters a b d
        8  step 2 (remove c) is finished
        9  > restart c
        9  > elect c
        9  > wait
       10  a steps down as the primary of term 1: it has heard of a later term
       11  a refuses to vote for c: its configuration is older
       11  c gives up the election for term 2: it has adopted a newer configuration
       12  > write 5
       12  the writes are rejected: there is no primary
       12  > elect c
       12  c can't stand: it isn't a voter in its own configuration
       12  > elect a
       14  a is elected, in configuration (term 3, version 3) with voters a b d
       16  a has committed its whole log, up to entry 1

    At the end:
      step 1 (add d) is finished
      step 2 (remove c) is finished
      a is the primary, in configuration (term 3, version 3) with voters a b d

    """

  expect_run(source, 0, output)
}

test "after an election, stalled logs block a step though nothing was ever written" with scenarios {
  source = """
    voters a b c
    spares d
    stall b c
    elect a
    replace c with d
    """

  output = """
        0  > stall b c
        0  > elect a
        0  a steps down as the primary of term 1: it is standing again
        0  > replace c with d
        2  a is elected, in configuration (term 2, version 1) with voters a b c
        2  step 1 (add d) is blocked: configuration (term 2, version 1) is confirmed by only a (2 voters needed); inherited writes, which may be committed, and the new term's entry 1 are confirmed by only a (2 voters needed); the new voters would be a b c d, with answers from only a (3 voters needed)
        4  step 1 (add d) is blocked: inherited writes, which may be committed, and the new term's entry 1 are confirmed by only a (2 voters needed)

    At the end:
      step 1 (add d) is blocked: inherited writes, which may be committed, and the new term's entry 1 are confirmed by only a (2 voters needed)
      step 2 (remove c) is queued behind step 1
      a is the primary, in configuration (term 2, version 1) with voters a b c
      a hasn't committed its whole log: log 1 (none committed in this term)

    """

  expect_run(source, 1, output)
}

test "the earlier of two like voters wins, since its request arrives before the primary's entries"
    with scenarios {
  source = """
    voters a b c
    elect b
    wait
    write 5
    elect a
    """

  output = """
        0  > elect b
        0  > wait
        1  a steps down as the primary of term 1: it has heard of a later term
        2  b is elected, in configuration (term 2, version 1) with voters a b c
        4  b has committed its whole log, up to entry 1
        5  > write 5
        5  > elect a
        6  b steps down as the primary of term 2: it has heard of a later term
        7  b refuses to vote for a: its log is behind
        7  a is elected, in configuration (term 3, version 1) with voters a b c
        8  b drops 5 uncommitted entries
        9  a has committed its whole log, up to entry 2

    At the end:
      a is the primary, in configuration (term 3, version 1) with voters a b c

    """

  expect_run(source, 0, output)
}

test "the later of two like voters loses, since the primary's entries arrive before its request"
    with scenarios {
  source = """
    voters a b c
    elect b
    wait
    write 5
    elect c
    """

  output = """
        0  > elect b
        0  > wait
        1  a steps down as the primary of term 1: it has heard of a later term
        2  b is elected, in configuration (term 2, version 1) with voters a b c
        4  b has committed its whole log, up to entry 1
        5  > write 5
        5  > elect c
        6  b steps down as the primary of term 2: it has heard of a later term
        7  a refuses to vote for c: its log is behind
        7  b refuses to vote for c: its log is behind

    At the end:
      there is no primary

    """

  expect_run(source, 0, output)
}

test "a split vote is settled by a voter that comes back" with scenarios {
  source = """
    voters a b c d
    spares e
    crash d
    elect d
    elect e
    elect b
    elect c
    wait
    status
    restart d
    """

  output = """
        0  > crash d
        0  > elect d
        0  d can't stand: it is down
        0  > elect e
        0  e can't stand: it isn't a voter in its own configuration
        0  > elect b
        0  > elect c
        0  > wait
        1  a steps down as the primary of term 1: it has heard of a later term
        2  c refuses to vote for b: another candidate has the vote
        2  a refuses to vote for c: another candidate has the vote
        2  b refuses to vote for c: another candidate has the vote
        3  > status
        3  a: follower, term 2, log 0, configuration (term 1, version 1) with voters a b c d
        3  b: candidate (votes from b a, 3 needed), term 2, log 0, configuration (term 1, version 1) with voters a b c d
        3  c: candidate (votes from c, 3 needed), term 2, log 0, configuration (term 1, version 1) with voters a b c d
        3  d: down, term 1, log 0, configuration (term 1, version 1) with voters a b c d
        3  e: not a voter, term 1, log 0, configuration (term 1, version 1) with voters a b c d
        3  > restart d
        5  b is elected, in configuration (term 2, version 1) with voters a b c d
        5  d refuses to vote for c: another candidate has the vote
        6  c gives up the election for term 2: another candidate has won
        7  b has committed its whole log, up to entry 1

    At the end:
      b is the primary, in configuration (term 2, version 1) with voters a b c d

    """

  expect_run(source, 0, output)
}

test "a step after a failover waits for a primary, and then for the inherited writes"
    with scenarios {
  with_tool(() => {
    ran = run_command(
      "",
      input: "voters a b c\nwrite 3\nwait\ncrash a\nremove a\nwait\nstall c\nelect b\nwait\nstatus",
    )

    expect ran.exit_code == 1
    expect ran.stdout.contains("5  step 1 (remove a) is blocked: there is no primary\n")
    expect ran.stdout.contains("b: primary, term 2, log 4 (none committed in this term), ")
    expect ran.stdout.contains(
      "  step 1 (remove a) is blocked: inherited writes, which may be committed, and the new term's "
        + "entry 4 are confirmed by only b (2 voters needed)\n  b is the primary"
    )
  })
}
