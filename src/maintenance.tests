// Whole runs of the command, for the checks that come before a step begins.
import server/scenarios
import ./testing/command { expect_run }

test "a replacement waits for a new voter that is down, while writes go on" with scenarios {
  source = """
    voters a b c
    spares d
    crash c d
    replace c with d
    wait
    write 10
    wait
    status
    restart d
    """

  output = """
        0  > crash c d
        0  > replace c with d
        0  > wait
        2  step 1 (add d) is blocked: the new voters would be a b c d, with answers from only a b (3 voters needed)
        3  > write 10
        3  > wait
        5  a has committed its whole log, up to entry 10
        6  > status
        6  a: primary, term 1, log 10 (10 committed), configuration (term 1, version 1) with voters a b c
        6  b: follower, term 1, log 10, configuration (term 1, version 1) with voters a b c
        6  c: down, term 1, log 0, configuration (term 1, version 1) with voters a b c
        6  d: down, term 1, log 0, configuration (term 1, version 1) with voters a b c
        6  step 1 (add d) is blocked: the new voters would be a b c d, with answers from only a b (3 voters needed)
        6  step 2 (remove c) is queued behind step 1
        6  > restart d
        8  step 1 (add d) proceeds: configuration (term 1, version 2) with voters a b c d
        8  new commits must wait: committed writes up to entry 10 are confirmed by only a b (3 voters needed)
       10  step 1 (add d) is finished
       12  step 2 (remove c) proceeds: configuration (term 1, version 3) with voters a b d
       14  step 2 (remove c) is finished

    At the end:
      step 1 (add d) is finished
      step 2 (remove c) is finished
      a is the primary, in configuration (term 1, version 3) with voters a b d

    """

  expect_run(source, 0, output)
}

test "a removal waits if too few of the voters that stay have answered" with scenarios {
  source = """
    voters a b c
    crash c
    remove b
    wait
    write 10
    """

  output = """
        0  > crash c
        0  > remove b
        0  > wait
        2  step 1 (remove b) is blocked: the new voters would be a c, with answers from only a (2 voters needed)
        3  > write 10
        5  a has committed its whole log, up to entry 10

    At the end:
      step 1 (remove b) is blocked: the new voters would be a c, with answers from only a (2 voters needed)
      a is the primary, in configuration (term 1, version 1) with voters a b c

    """

  expect_run(source, 1, output)
}

test "a lone voter waits for the second to answer, each time that it's added" with scenarios {
  source = """
    voters a
    spares b
    crash b
    add b
    wait
    write 3
    restart b
    wait
    remove b
    add b
    """

  output = """
        0  > crash b
        0  > add b
        0  > wait
        2  step 1 (add b) is blocked: the new voters would be a b, with answers from only a (2 voters needed)
        2  > write 3
        2  a has committed its whole log, up to entry 3
        2  > restart b
        2  > wait
        4  step 1 (add b) proceeds: configuration (term 1, version 2) with voters a b
        4  new commits must wait: committed writes up to entry 3 are confirmed by only a (2 voters needed)
        6  step 1 (add b) is finished
        7  > remove b
        7  > add b
        9  step 2 (remove b) proceeds: configuration (term 1, version 3) with voters a
        9  step 2 (remove b) is finished
       11  step 3 (add b) proceeds: configuration (term 1, version 4) with voters a b
       13  step 3 (add b) is finished

    At the end:
      step 1 (add b) is finished
      step 2 (remove b) is finished
      step 3 (add b) is finished
      a is the primary, in configuration (term 1, version 4) with voters a b

    """

  expect_run(source, 0, output)
}

test "the new voters are the last of three reasons" with scenarios {
  source = """
    voters a b c
    spares d
    elect b
    wait 2
    crash a c
    add d
    wait
    restart c
    """

  output = """
        0  > elect b
        0  > wait 2
        1  a steps down as the primary of term 1: it has heard of a later term
        2  b is elected, in configuration (term 2, version 1) with voters a b c
        2  > crash a c
        2  > add d
        2  > wait
        4  step 1 (add d) is blocked: configuration (term 2, version 1) is confirmed by only b (2 voters needed); inherited writes, which may be committed, and the new term's entry 1 are confirmed by only b (2 voters needed); the new voters would be a b c d, with answers from only b d (3 voters needed)
        5  > restart c
        7  b has committed its whole log, up to entry 1
        7  step 1 (add d) proceeds: configuration (term 2, version 2) with voters a b c d
        7  new commits must wait: committed writes up to entry 1 are confirmed by only b c (3 voters needed)
        9  step 1 (add d) is finished

    At the end:
      step 1 (add d) is finished
      b is the primary, in configuration (term 2, version 2) with voters a b c d

    """

  expect_run(source, 0, output)
}

test "stalled nodes answer as quickly as any others" with scenarios {
  source = """
    voters a b c
    spares d
    crash c
    stall b d
    write 5000
    replace c with d
    """

  output = """
        0  > crash c
        0  > stall b d
        0  > write 5000
        0  > replace c with d
        2  step 1 (add d) proceeds: configuration (term 1, version 2) with voters a b c d
        4  step 1 (add d) is finished
        6  step 2 (remove c) proceeds: configuration (term 1, version 3) with voters a b d
        8  step 2 (remove c) is finished

    At the end:
      step 1 (add d) is finished
      step 2 (remove c) is finished
      a is the primary, in configuration (term 1, version 3) with voters a b d
      a hasn't committed its whole log: log 5000 (0 committed)

    """

  expect_run(source, 0, output)
}

test "a replacement is refused as a whole" with scenarios {
  source = """
    voters a b c
    spares d e
    replace a with d
    replace e with d
    replace a with b
    replace c with d
    """

  output = """
        0  > replace a with d
        0  > replace e with d
        0  > replace a with b
        0  > replace c with d
        2  step 1 (add d) is refused: it would replace a, which is the primary, so hand over first
        2  step 2 (remove a) is refused: its replacement wasn't added
        4  step 3 (add d) is refused: it would replace e, which isn't a voter
        4  step 4 (remove e) is refused: its replacement wasn't added
        6  step 5 (add b) is refused: it is already a voter
        6  step 6 (remove a) is refused: its replacement wasn't added
        8  step 7 (add d) proceeds: configuration (term 1, version 2) with voters a b c d
       10  step 7 (add d) is finished
       12  step 8 (remove c) proceeds: configuration (term 1, version 3) with voters a b d
       14  step 8 (remove c) is finished

    At the end:
      step 1 (add d) is refused: it would replace a, which is the primary, so hand over first
      step 2 (remove a) is refused: its replacement wasn't added
      step 3 (add d) is refused: it would replace e, which isn't a voter
      step 4 (remove e) is refused: its replacement wasn't added
      step 5 (add b) is refused: it is already a voter
      step 6 (remove a) is refused: its replacement wasn't added
      step 7 (add d) is finished
      step 8 (remove c) is finished
      a is the primary, in configuration (term 1, version 3) with voters a b d

    """

  expect_run(source, 1, output)
}

test "a replacement that a failover undid is refused if the leaving voter won" with scenarios {
  source = """
    voters a b c
    spares d
    replace b with d
    wait 2
    partition a
    elect b
    wait
    heal
    """

  output = """
        0  > replace b with d
        0  > wait 2
        2  step 1 (add d) proceeds: configuration (term 1, version 2) with voters a b c d
        2  > partition a
        2  > elect b
        2  > wait
        4  b is elected, in configuration (term 2, version 1) with voters a b c
        4  step 1 (add d) is undone by b's election, and will be tried again
        6  b has committed its whole log, up to entry 1
        6  step 1 (add d) is refused: it would replace b, which is the primary, so hand over first
        6  step 2 (remove b) is refused: its replacement wasn't added
        7  > heal
        8  a steps down as the primary of term 1: it has heard of a later term

    At the end:
      step 1 (add d) is refused: it would replace b, which is the primary, so hand over first
      step 2 (remove b) is refused: its replacement wasn't added
      b is the primary, in configuration (term 2, version 1) with voters a b c

    """

  expect_run(source, 1, output)
}

test "a replacement's refusal waits for the configuration, but not for the new voters"
    with scenarios {
  source = """
    voters a b c
    spares d
    crash b c d
    replace a with d
    wait
    restart b
    """

  output = """
        0  > crash b c d
        0  > replace a with d
        0  > wait
        2  step 1 (add d) is blocked: configuration (term 1, version 1) is confirmed by only a (2 voters needed)
        2  > restart b
        4  step 1 (add d) is refused: it would replace a, which is the primary, so hand over first
        4  step 2 (remove a) is refused: its replacement wasn't added

    At the end:
      step 1 (add d) is refused: it would replace a, which is the primary, so hand over first
      step 2 (remove a) is refused: its replacement wasn't added
      a is the primary, in configuration (term 1, version 1) with voters a b c

    """

  expect_run(source, 1, output)
}

test "a change gives its reasons afresh as delayed answers arrive" with scenarios {
  source = """
    voters a b c
    spares d
    delay a b by 3
    delay c by 10
    add d
    wait 20
    resume a b c
    remove c
    """

  output = """
        0  > delay a b by 3
        0  > delay c by 10
        0  > add d
        0  > wait 20
        2  step 1 (add d) is blocked: configuration (term 1, version 1) is confirmed by only a (2 voters needed); the new voters would be a b c d, with answers from only a (3 voters needed)
        8  step 1 (add d) is blocked: configuration (term 1, version 1) is confirmed by only a (2 voters needed); the new voters would be a b c d, with answers from only a d (3 voters needed)
       14  step 1 (add d) proceeds: configuration (term 1, version 2) with voters a b c d
       16  step 1 (add d) has begun but isn't finished: configuration (term 1, version 2) is confirmed by only a (3 voters needed)
       20  > resume a b c
       20  > remove c
       22  step 1 (add d) is finished
       24  step 2 (remove c) proceeds: configuration (term 1, version 3) with voters a b d
       26  step 2 (remove c) is finished

    At the end:
      step 1 (add d) is finished
      step 2 (remove c) is finished
      a is the primary, in configuration (term 1, version 3) with voters a b d

    """

  expect_run(source, 0, output)
}
