fn stamp(term: Term, version: Int) -> Stamp { Stamp { term, version } }

test "configurations compare by term, and then by version" {
  expect stamp(1, 9).is_older_than(stamp(2, 1))
  expect not stamp(2, 1).is_older_than(stamp(1, 9))
  expect stamp(2, 1).is_older_than(stamp(2, 2))
  expect not stamp(2, 2).is_older_than(stamp(2, 2))
}

test "a majority is more than half of the voters" {
  four = Config.first(["a", "b", "c", "d"])
  expect four.is_majority(["d", "a", "b"])
  expect not four.is_majority(["a", "b"])
  expect not four.is_majority(["a", "b", "b", "stranger"])
  expect Config.first(["a"]).is_majority(["a"])
}

test "a step changes one voter and the version" {
  next = Config.first(["a", "b"]).after(:add("c")).reissued(4).after(:remove("a"))
  expect next.voters == ["b", "c"]
  expect next.stamp == stamp(4, 3)
}
