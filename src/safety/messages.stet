// Why the messages that nodes send fit the history, and why all that a node does is lawful.
part of conduct

// However late a request for a vote is, it shows the configuration that its candidate still has.
pub proof fn request_is_current(history: History, node: Node, request: Message) {
  require node_fits(history, node), message_fits(history, request), request.from == node.name
  claim if request.body is :vote_request(config, _) and request.term == node.term {
    node.role is not :candidate(_) or config == node.config
  }
}

pub proof fn own_work_is_lawful(history: History, before: Node, after: Node) {
  require node_fits(history, before), is_own_work(before, after)
  claim is_lawful(history, before, after)

  if after.config != before.config { prove history.is_settled(before.config) }
}

pub proof fn receiving_is_lawful(
  history: History,
  before: Node,
  message: Message,
  after: Node,
  answer: Message?,
) {
  require node_fits(history, before), message_fits(history, message), message.to == before.name
  require history.is_sound(), is_reaction(before, message, after, answer)
  claim is_lawful(history, before, after)

  if message.body is :entries(previous, _) and history.reigns.get(message.term) is some(reign) {
    if previous.index > 0 and before.log.has(previous) {
      logs_match(history, before.log.entries, reign.log.entries, previous)
    }
  }

  if before.role is :candidate(election) and after.term == before.term {
    prove every voter: Name {
      if has_granted(voter, election, message, after.term) {
        supports(history, before, after, voter)
      }
    }
  }
}

pub proof fn answer_fits(
  history: History,
  before: Node,
  message: Message,
  after: Node,
  answer: Message,
) {
  require node_fits(history, before), message_fits(history, message), message.to == before.name
  require is_reaction(before, message, after, answer)

  spec later = history_after(history, before, after)

  require later.is_sound(), history.leads_to(later), node_fits(later, after)

  claim message_fits(later, answer)

  unfold node_fits(later, after)
  if answer.body is :entries_held(up_to) and message.body is :entries(previous, _) {
    if previous.index > 0 and later.reigns.get(after.term) is some(reign) {
      logs_match(later, after.log.entries, reign.log.entries, previous)
    }

    unfold later.has_acknowledged(after.name, after.term, up_to)
  }
}
