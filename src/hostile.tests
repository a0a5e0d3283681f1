// Runs the nodes on a network that loses, repeats and reorders messages, while they restart, stand
// for election and change their voters at random. The checks look at what the nodes really hold,
// and use none of their rules.
import random
import ./config { Change, Name, Term }
import ./message { Message }
import ./testing/bench { Bench, everyone, names, terms_in }
import ./testing/watch { Answers, Watch, holds, stamp_of }

type Trial {
  rng: random.Rng,
  bench: Bench,
  in_flight: List<Message> = [],
  cut_off: List<Name> = [],  // These can talk only to each other.
  stalled: List<Name> = [],  // These receive no log entries.
  watch: Watch = Watch(),
  requests: Map<Term, Request> = Map(),  // The change that each term's primary is working on.
  changes_begun: Int = 0,
}

data Request { change: Change, committed_before: Size, answers: Answers }

fn Trial.any_name(edit self) -> Name { names(everyone)[@rng.below(everyone.size)] }

fn Trial.some_names(edit self) -> List<Name> {
  count = @rng.below(4)
  @rng.sample(names(everyone), count)
}

fn Trial.act(edit self) {
  name = @any_name()
  match @rng.below(300) {
    0..=2 => @cut_off = @some_names()
    3 => @stalled = @some_names()
    4 => @bench.nodes[name].restart()
    5..=7 => @bench.stand(name) catch _ {}  // It may not be a voter.
    8..=13 => if @bench.is_primary(name) {
      @bench.write(name, if @rng.chance(0.2) { 130 } else { 1 })
    }
    14..=79 => if @bench.is_primary(name) { @request_change(name) }
    80..=139 => @in_flight.extend(@bench.nodes[name].outgoing())
    else => @deliver_one()
  }
}

// A message that's held up may arrive long after the fault is mended.
fn Trial.deliver_one(edit self) {
  if @in_flight.is_empty() { return }
  at = @rng.below(@in_flight.size)
  message = copy @in_flight[at]
  is_held_up = @cut_off.has(message.from) != @cut_off.has(message.to)
    or (message.body is :entries(_, _) and @stalled.has(message.to))
  if @rng.chance(if is_held_up { 0.7 } else { 0.9 }) { _ = @in_flight.swap_remove(at) }
  if is_held_up { return }

  for _, edit request in @requests { request.answers.overhear(message) }
  voter_stamp = stamp_of(@bench.nodes[message.to])
  answer = @bench.deliver(message) else return
  if answer.body is :vote(_, :granted) {
    expect stamp_of(@bench.nodes[message.from]) >= voter_stamp
  }

  @in_flight.push(answer)
}

fn Trial.request_change(edit self, name: Name) {
  before = copy @bench.nodes[name]
  if not @requests.has(before.term) {
    target = @any_name()
    change: Change = if before.config.voters.has(target) { :remove(target) } else { :add(target) }
    @requests[before.term] = Request {
      change,
      committed_before: @watch.committed.size,
      answers: Answers(before),
    }
  }

  request = copy @requests[before.term]
  outcome = @bench.nodes[name].request_change(request.change, edit @bench.events)
  if outcome is :blocked(_) { return }
  _ = @requests.swap_remove(before.term)
  if outcome is not :began { return }

  @changes_begun += 1
  voters = before.config.voters
  new_voters = @bench.nodes[name].config.voters
  expect names(everyone).count(each_name => voters.has(each_name) != new_voters.has(each_name)) == 1
  expect 2 * request.answers.among(new_voters).size > new_voters.size

  writes = @watch.committed[..max(request.committed_before, @watch.committed_by(before.term))]
  expect 2 * voters.count(voter => stamp_of(@bench.nodes[voter]) >= stamp_of(before)) > voters.size
  expect 2 * voters.count(voter => holds(@bench.nodes[voter], writes)) > voters.size
}

// Once the faults are over, somebody can win, and then every voter has every committed write.
fn Trial.check_recovery(edit self) {
  for name in names(everyone.repeat(3)) {
    @bench.stand(name) catch _ { continue }
    @bench.talk(everyone)
    @watch.check_primaries(@bench.nodes)
    if not @bench.is_primary(name) { continue }

    winner = @bench.nodes[name]
    expect @watch.committed == terms_in(winner.log)
    for voter in winner.config.voters {
      expect terms_in(@bench.nodes[voter].log) == @watch.committed
    }

    return
  }

  panic("nobody could be elected")
}

fn run_trial(seed: Int) -> Trial {
  voter_count = 1 + seed.floor_mod(everyone.size)
  var trial = Trial {
    rng: random.new(seed),
    bench: Bench(everyone[..voter_count], spares: everyone[voter_count..]),
  }

  for _ in 0..5000 {
    trial.act()
    trial.watch.check_primaries(trial.bench.nodes)
  }

  trial.check_recovery()
  trial
}

test "no term has two primaries, no committed write is lost, and no step begins early" {
  set_time_limit(120s)
  var steps = 0, elections = 0
  for seed in 0..1000 {
    trial = run_trial(seed)
    steps += trial.changes_begun
    elections += trial.watch.primaries.size
  }

  // Trials in which nothing happened would pass too.
  expect steps > 5000 and elections > 5000
}
