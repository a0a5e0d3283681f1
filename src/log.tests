import ./testing/bench { terms_in }

fn at(term: Term, index: Size) -> Position { Position { term, index } }

fn log_of(terms: [Term]) -> Log {
  var log = Log.empty()
  for term in terms { log.add(term, 1) }
  log
}

test "a later term beats a longer log" {
  expect at(1, 9).is_behind(at(2, 1))
  expect at(2, 1).is_behind(at(2, 2))
  expect not at(2, 2).is_behind(at(2, 2))
}

test "an entry is identified by its index and its term" {
  log = log_of([1, 3])
  expect log.has(at(0, 0)) and log.has(at(3, 2))
  expect not log.has(at(2, 2)) and not log.has(at(3, 3))
  expect Log.empty().end() == at(0, 0)
}

test "merging drops entries only from the first conflict on" {
  var log = log_of([1, 1, 1, 1])
  expect log.merge(0, [1, 1]) == 0 and terms_in(log) == [1, 1, 1, 1]
  expect log.merge(3, [1, 1]) == 0 and terms_in(log) == [1, 1, 1, 1, 1]
  expect log.merge(1, [1, 2]) == 3 and terms_in(log) == [1, 1, 2]
}

test "the search for a shared entry skips later terms and later indexes" {
  log = log_of([1, 1, 4, 4])
  expect log.last_possible_match(at(3, 4)) == at(1, 2)
  expect log.last_possible_match(at(4, 3)) == at(4, 3)
  expect log.last_possible_match(at(5, 9)) == at(4, 4)
  expect log.last_possible_match(at(0, 0)) == at(0, 0)
}

test "the search for a shared entry agrees with a count of a plain list" (
  drawn: List<u8>,
  term: u8,
  index: u8,
) {
  terms: List<Term> = drawn.sorted().map(byte => Term(byte / 32))
  end = at(term / 32, index)
  expect log_of(terms).last_possible_match(end).index
    == terms.first_items(end.index).count(written => written <= end.term)
}
