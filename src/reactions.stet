// All that a write, a request for a step or a message can make a node do, gathered into relations
// for the proof about the whole cluster. The node's methods claim them.
part of node

// A primary that takes a write or a step stays in office, and hears nothing new of the others.
pub spec fn is_own_work(before: Node, after: Node) -> Bool {
  before.role is :primary(primary)
    and after.role is :primary(next)
    and (after.name, after.term, after.voted_for) == (before.name, before.term, before.voted_for)
    and after.log.continues(before.log, after.term)
    and next.opening == primary.opening
    and commits_by_majority(before, after)
    and (every name: Name {
      name == after.name or next.held_by(name) == primary.held_by(name)
    })
    and (every name in next.confirmed {
      name == after.name or after.config == before.config and primary.confirmed.has(name)
    })
    and (after.config == before.config
      or is_ready(before.config, primary)
        and before.config.stamp.is_older_than(after.config.stamp)
        and differ_by_at_most_one(before.config.voters, after.config.voters))
}

pub spec fn is_reaction(before: Node, message: Message, after: Node, answer: Message?) -> Bool {
  after.name == before.name
    and after.term == max(before.term, message.term)
    and not after.config.stamp.is_older_than(before.config.stamp)
    and vote_reacts(before, message, after)
    and log_reacts(before, message, after)
    and role_reacts(before, message, after)
    and commits_by_majority(before, after)
    and if answer is some(sent) { is_answer(message, after, sent) }
}

spec fn vote_reacts(before: Node, message: Message, after: Node) -> Bool {
  spec kept: Name? = if after.term == before.term { before.voted_for } else { none }
  after.voted_for == kept
    or kept is none
      and after.voted_for == message.from
      and after.term == message.term
      and message.body is :vote_request(config, log_end)
      and not config.stamp.is_older_than(before.config.stamp)
      and not log_end.is_behind(before.log.end())
}

spec fn log_reacts(before: Node, message: Message, after: Node) -> Bool {
  if after.role is :primary(primary) and before.role is :candidate(_) {
    after.log.entries == before.log.entries + [after.term] and primary.opening == after.log.size()
  } else {
    after.log == before.log
      or after.role is :follower
        and after.term == message.term
        and message.body is :entries(previous, entries)
        and before.log.has(previous)
        and after.log.entries == before.log.entries[..previous.index] + entries
        and not after.log.entries.is_prefix_of(before.log.entries)
  }
}

spec fn role_reacts(before: Node, message: Message, after: Node) -> Bool {
  match (before.role, after.role) {
    (_, :follower) => after.config == before.config or message.body.shows(after.config)
    _ if after.term != before.term => false
    (:candidate(election), :candidate(next)) => after.config == before.config
      and every voter in next.granted { has_granted(voter, election, message, after.term) }
    (:candidate(election), :primary(primary)) => {
      spec voters = before.config.voters
      2 * voters.count(voter => has_granted(voter, election, message, after.term)) > voters.size
        and after.config.voters == voters
        and primary.confirmed == [after.name]
        and every name: Name { name == after.name or primary.held_by(name) == 0 }
    }
    (:primary(primary), :primary(next)) => after.config == before.config
      and next.opening == primary.opening
      and (every name: Name {
        next.held_by(name) == primary.held_by(name)
          or name == message.from
            and message.term == after.term
            and message.body == :entries_held(next.held_by(name))
      })
      and every name in next.confirmed {
        primary.confirmed.has(name)
          or name == message.from
            and message.term == after.term
            and message.body == :config_held(after.config.stamp, primary.round)
      }
    else => false
  }
}

spec fn is_answer(message: Message, node: Node, answer: Message) -> Bool {
  answer.from == node.name
    and answer.to == message.from
    and answer.term == node.term
    and match answer.body {
      :vote(config, vote) => config == node.config
        and message.body is :vote_request(_, _)
        and message.term == node.term
        and (vote is :refused(_) or node.voted_for == message.from)
      :config_held(stamp, _) => stamp == node.config.stamp
      :entries_held(up_to) => message.body is :entries(previous, entries)
        and message.term == node.term
        and up_to == previous.index + entries.size
        and node.log.has(previous)
        and entries.is_prefix_of(node.log.entries[previous.index..])
      :log_differs(_) | :term_is_over => true
      :vote_request(_, _) | :config(_, _) | :entries(_, _) => false
    }
}
