import ./testing/bench { names }

test "a rival can't win a term with a repeat of the winner's votes" {
  var group = Group(names("abc"), names("abc")), events = List<Event>()
  group.stand_for_election("b", edit events)
  group.stand_for_election("c", edit events)
  [from_b, from_c] = group.outgoing().filter(request => request.to == "a") else panic("no requests")
  for request in [from_b, from_c, from_b, from_c] {
    answer = group.deliver(request, edit events) else panic("no answer")
    expect group.deliver(answer, edit events) is none
    group.restart("a")
  }

  expect group.nodes["b"].role is :primary(_) and group.nodes["c"].role is :candidate(_)
}
