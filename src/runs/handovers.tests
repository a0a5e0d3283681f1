// Handing over the primary's role, and the writes that are held meanwhile.
import random
import server/scenarios
import ../network { Fault, Ticks }
import ../simulation { Simulation }
import ../testing/bench { everyone, names }
import ../testing/command { expect_run }
import ../testing/play { play, states_of, transcript_of }

test "a handover gives each reason that is true, until none is" with scenarios {
  source = """
    voters a b c
    crash b
    stall c
    write 300
    hand over to b
    wait
    resume c
    wait
    restart b
    """

  output = """
        0  > crash b
        0  > stall c
        0  > write 300
        0  > hand over to b
        0  > wait
        2  step 1 (hand over to b) is blocked: b hasn't answered; b has more than 100 entries to confirm; all but the last 100 entries are confirmed by only a (2 voters needed)
        3  > resume c
        3  > wait
        7  step 1 (hand over to b) is blocked: b hasn't answered; b has more than 100 entries to confirm
        9  a has committed its whole log, up to entry 300
       10  > restart b
       12  step 1 (hand over to b) is blocked: b has more than 100 entries to confirm
       14  step 1 (hand over to b) proceeds: new writes are held
       16  a steps down as the primary of term 1: it is handing over
       16  step 1 (hand over to b) has begun but isn't finished: there is no primary
       18  b is elected, in configuration (term 2, version 1) with voters a b c
       18  step 1 (hand over to b) is finished
       20  b has committed its whole log, up to entry 301

    At the end:
      step 1 (hand over to b) is finished
      b is the primary, in configuration (term 2, version 1) with voters a b c

    """

  expect_run(source, 0, output)
}

test "a confirmation at the limit's own tick is in time, and a later one isn't" with scenarios {
  source = """
    voters a b c
    slow b by 9
    write 40
    hand over to b within 8
    wait 5
    write 7
    wait
    write 40
    hand over to b within 9
    wait 5
    write 7
    """

  output = """
        0  > slow b by 9
        0  > write 40
        0  > hand over to b within 8
        0  > wait 5
        2  a has committed its whole log, up to entry 40
        2  step 1 (hand over to b) proceeds: new writes are held
        4  step 1 (hand over to b) has begun but isn't finished: the last entries aren't confirmed
        5  > write 7
        5  the writes are held
        5  > wait
       10  a takes the held writes, up to entry 47
       10  step 1 (hand over to b) is refused: the last entries weren't confirmed in time
       12  a has committed its whole log, up to entry 47
       22  > write 40
       22  > hand over to b within 9
       22  > wait 5
       24  a has committed its whole log, up to entry 87
       24  step 2 (hand over to b) proceeds: new writes are held
       26  step 2 (hand over to b) has begun but isn't finished: the last entries aren't confirmed
       27  > write 7
       27  the writes are held
       33  a steps down as the primary of term 1: it is handing over
       33  step 2 (hand over to b) has begun but isn't finished: there is no primary
       35  b is elected, in configuration (term 2, version 1) with voters a b c
       35  b takes the held writes, up to entry 95
       35  step 2 (hand over to b) is finished
       37  b has committed its whole log, up to entry 95

    At the end:
      step 1 (hand over to b) is refused: the last entries weren't confirmed in time
      step 2 (hand over to b) is finished
      b is the primary, in configuration (term 2, version 1) with voters a b c

    """

  expect_run(source, 1, output)
}

test "a handover that the old primary's election undoes is tried afresh" with scenarios {
  source = """
    voters a b c
    hand over to b
    wait 2
    partition b
    write 20
    wait
    elect a
    wait
    heal
    """

  output = """
        0  > hand over to b
        0  > wait 2
        2  step 1 (hand over to b) proceeds: new writes are held
        2  a steps down as the primary of term 1: it is handing over
        2  > partition b
        2  > write 20
        2  the writes are held
        2  > wait
        4  step 1 (hand over to b) has begun but isn't finished: there is no primary
        4  > elect a
        4  > wait
        6  a is elected, in configuration (term 2, version 1) with voters a b c
        6  a takes the held writes, up to entry 21
        6  step 1 (hand over to b) is undone by a's election, and will be tried again
        8  a has committed its whole log, up to entry 21
        8  step 1 (hand over to b) is blocked: b hasn't answered
        9  > heal
       10  b gives up the election for term 2: another candidate has won
       11  step 1 (hand over to b) proceeds: new writes are held
       11  a steps down as the primary of term 2: it is handing over
       13  b is elected, in configuration (term 3, version 1) with voters a b c
       13  step 1 (hand over to b) is finished
       15  b has committed its whole log, up to entry 22

    At the end:
      step 1 (hand over to b) is finished
      b is the primary, in configuration (term 3, version 1) with voters a b c

    """

  expect_run(source, 0, output)
}

test "a handover is refused if its successor is down when the last entries are confirmed"
    with scenarios {
  source = """
    voters a b c d e
    slow c d e by 4
    write 10
    hand over to b
    wait 3
    crash b
    write 6
    """

  output = """
        0  > slow c d e by 4
        0  > write 10
        0  > hand over to b
        0  > wait 3
        2  step 1 (hand over to b) proceeds: new writes are held
        3  > crash b
        3  > write 6
        3  the writes are held
        4  step 1 (hand over to b) has begun but isn't finished: the last entries aren't confirmed
        6  a has committed its whole log, up to entry 10
        6  a takes the held writes, up to entry 16
        6  step 1 (hand over to b) is refused: it is down
       12  a has committed its whole log, up to entry 16

    At the end:
      step 1 (hand over to b) is refused: it is down
      a is the primary, in configuration (term 1, version 1) with voters a b c d e

    """

  expect_run(source, 1, output)
}

test "a handover to the primary or a spare is refused, and one with nothing to confirm is at once"
    with scenarios {
  source = """
    voters a b c
    spares d
    hand over to a
    hand over to d
    remove a
    hand over to c
    hand over to a within 0
    """

  output = """
        0  > hand over to a
        0  > hand over to d
        0  > remove a
        0  > hand over to c
        0  > hand over to a within 0
        2  step 1 (hand over to a) is refused: it is already the primary
        4  step 2 (hand over to d) is refused: it isn't a voter
        6  step 3 (remove a) is refused: it is the primary, so hand over first
        8  step 4 (hand over to c) proceeds: new writes are held
        8  a steps down as the primary of term 1: it is handing over
       10  c is elected, in configuration (term 2, version 1) with voters a b c
       10  step 4 (hand over to c) is finished
       12  c has committed its whole log, up to entry 1
       12  step 5 (hand over to a) proceeds: new writes are held
       12  c steps down as the primary of term 2: it is handing over
       14  a is elected, in configuration (term 3, version 1) with voters a b c
       14  step 5 (hand over to a) is finished
       16  a has committed its whole log, up to entry 2

    At the end:
      step 1 (hand over to a) is refused: it is already the primary
      step 2 (hand over to d) is refused: it isn't a voter
      step 3 (remove a) is refused: it is the primary, so hand over first
      step 4 (hand over to c) is finished
      step 5 (hand over to a) is finished
      a is the primary, in configuration (term 3, version 1) with voters a b c

    """

  expect_run(source, 1, output)
}

test "a primary keeps the held writes if its handover is refused, and so isn't replaced"
    with scenarios {
  source = """
    voters a b c
    spares d
    stall b
    write 100
    hand over to b
    replace a with d
    wait 3
    write 5
    """

  output = """
        0  > stall b
        0  > write 100
        0  > hand over to b
        0  > replace a with d
        0  > wait 3
        2  a has committed its whole log, up to entry 100
        2  step 1 (hand over to b) proceeds: new writes are held
        3  > write 5
        3  the writes are held
        4  step 1 (hand over to b) has begun but isn't finished: the last entries aren't confirmed
       12  a takes the held writes, up to entry 105
       12  step 1 (hand over to b) is refused: the last entries weren't confirmed in time
       14  a has committed its whole log, up to entry 105
       14  step 2 (add d) is refused: it would replace a, which is the primary, so hand over first
       14  step 3 (remove a) is refused: its replacement wasn't added

    At the end:
      step 1 (hand over to b) is refused: the last entries weren't confirmed in time
      step 2 (add d) is refused: it would replace a, which is the primary, so hand over first
      step 3 (remove a) is refused: its replacement wasn't added
      a is the primary, in configuration (term 1, version 1) with voters a b c

    """

  expect_run(source, 1, output)
}

test "a primary is replaced under a backlog, and its successor takes the held writes"
    with scenarios {
  source = """
    voters a b c
    spares d
    write 5000
    hand over to b
    replace a with d
    wait 99
    write 1200
    wait 1
    write 50
    status
    """

  output = """
        0  > write 5000
        0  > hand over to b
        0  > replace a with d
        0  > wait 99
        2  step 1 (hand over to b) is blocked: b has more than 100 entries to confirm; all but the last 100 entries are confirmed by only a (2 voters needed)
       98  step 1 (hand over to b) proceeds: new writes are held
       99  > write 1200
       99  the writes are held
       99  > wait 1
      100  a has committed its whole log, up to entry 5000
      100  a steps down as the primary of term 1: it is handing over
      100  step 1 (hand over to b) has begun but isn't finished: there is no primary
      100  > write 50
      100  the writes are held
      100  > status
      100  a: follower, term 1, log 5000, configuration (term 1, version 1) with voters a b c
      100  b: candidate (votes from b, 2 needed), term 2, log 5000, configuration (term 1, version 1) with voters a b c
      100  c: follower, term 1, log 5000, configuration (term 1, version 1) with voters a b c
      100  d: not a voter, term 1, log 0, configuration (term 1, version 1) with voters a b c
      100  step 1 (hand over to b) has begun but isn't finished: there is no primary
      100  step 2 (add d) is queued behind step 1
      100  step 3 (remove a) is queued behind step 1
      100  held writes: 1250
      102  b is elected, in configuration (term 2, version 1) with voters a b c
      102  b takes the held writes, up to entry 6251
      102  step 1 (hand over to b) is finished
      104  step 2 (add d) proceeds: configuration (term 2, version 2) with voters a b c d
      106  step 2 (add d) is finished
      108  step 3 (remove a) proceeds: configuration (term 2, version 3) with voters b c d
      110  step 3 (remove a) is finished
      128  b has committed its whole log, up to entry 6251

    At the end:
      step 1 (hand over to b) is finished
      step 2 (add d) is finished
      step 3 (remove a) is finished
      b is the primary, in configuration (term 2, version 3) with voters b c d

    """

  expect_run(source, 0, output)
}

test "writes stay held if the primary crashes, and the limit lapses" with scenarios {
  source = """
    voters a b c
    slow b by 3
    write 10
    hand over to b
    wait 3
    write 30
    crash a
    write 4
    wait
    status
    """

  output = """
        0  > slow b by 3
        0  > write 10
        0  > hand over to b
        0  > wait 3
        2  a has committed its whole log, up to entry 10
        2  step 1 (hand over to b) proceeds: new writes are held
        3  > write 30
        3  the writes are held
        3  > crash a
        3  > write 4
        3  the writes are held
        3  > wait
        4  step 1 (hand over to b) has begun but isn't finished: there is no primary
        4  > status
        4  a: down, term 1, log 10, configuration (term 1, version 1) with voters a b c
        4  b: follower, term 1, log 10, configuration (term 1, version 1) with voters a b c
        4  c: follower, term 1, log 10, configuration (term 1, version 1) with voters a b c
        4  step 1 (hand over to b) has begun but isn't finished: there is no primary
        4  held writes: 34

    At the end:
      step 1 (hand over to b) has begun but isn't finished: there is no primary
      there is no primary
      held writes: 34

    """

  expect_run(source, 1, output)
}

test "an election by hand refuses a handover that never proceeded, and finishes one that did" {
  expect transcript_of("voters a b c\nhand over to b\nelect b")
    .ends_with("4  step 1 (hand over to b) is refused: it is already the primary\n")

  // b is cut off as it stands, so a's election undoes the handover. Then b stands again, by hand.
  undone =
    "voters a b c\nhand over to b\nwait 2\npartition b\nelect a\nwait 2\nstall b c\nheal\nwait"
  ended = play("{undone}\nelect b\nwait\nresume b c\nelect c")
  expect ended.cluster.transcript.text.contains("is undone by a's election")
  expect ended.cluster.transcript.text.count("proceeds") == 1
  expect states_of(ended) == ["step 1 (hand over to b) is finished"]
}

test "a successor that wins and is deposed within one tick isn't given the held writes" {
  transcript = transcript_of("voters a b c\nhand over to b\nwait 3\nwrite 5\nelect c")
  expect transcript.contains("4  b is elected") and transcript.contains("4  b steps down")
  expect transcript.contains("5  c takes the held writes, up to entry 6\n")
  expect transcript.ends_with("b has committed its whole log, up to entry 7\n")
}

test "a handover with a limit of 0 is refused as it proceeds, unless all is confirmed" {
  expect transcript_of("voters a b c\nslow b by 1\nwrite 1\nhand over to b within 0").ends_with(
    "2  step 1 (hand over to b) is refused: the last entries weren't confirmed in time\n"
  )
}

test "a write of nothing leaves no held writes to show or to take" {
  transcript = transcript_of("voters a b c\nhand over to b\nwait 2\nwrite 0\nstatus")
  expect transcript.contains("2  the writes are held\n") and not transcript.contains("held writes")
}

// This only counts the entries, and knows none of a handover's rules.
test "however slow the network, handovers and changes of voters reject and lose no write" {
  set_time_limit(120s)
  var handovers = 0
  for seed in 0..500 {
    var simulation = Simulation(names("abc"), names("de")), rng = random.new(seed), written = 0
    for _ in 0..80 {
      name = names(everyone)[rng.below(everyone.size)]
      ticks = Ticks(rng.below(8))
      count = u32(rng.below(150))
      written += count
      simulation.perform(:write(count))
      simulation.perform(match rng.below(10) {
        0 | 1 => :hand_over(name, ticks)
        2 => :change(if rng.chance(0.6) { :add(name) } else { :remove(name) })
        3 => :fault(rng.choice([Fault.stall, :slow(ticks), :delay(ticks)]) else :stall, [name])
        4 => :fault(:resume, names(everyone))
        else => :wait(ticks)
      })
    }

    simulation.perform(:fault(:resume, names(everyone)))
    simulation.wait(none)
    elections = simulation.cluster.transcript.text.count(" is elected")
    node = simulation.cluster.primary() else panic("there is no primary")
    expect node.role is :primary(primary) and primary.committed == written + elections
    handovers += elections
  }

  expect handovers > 1000
}
