// The rules that each node follows. A node has no clock and no network: its host hands it each
// message, and sends whatever `outgoing` lists, again and again until it's answered.
part steps

import ./config { Change, Config, Name, Stamp, Term, differ_by_at_most_one }
import ./log { Log, Position }
import ./message { Body, Message, Objection, Vote }
import ./primary { Primary }

const max_batch = 100  // The most entries in one message.

pub data Election { answered: List<Name>, granted: List<Name> }
pub type Role = follower | candidate(Election) | primary(Primary)

// Why a candidate or a primary gives up its role.
pub table Cause  | text: Str {
  later_term     | "it has heard of a later term"
  newer_config   | "it has adopted a newer configuration"
  rival_won      | "another candidate has won"
  standing_again | "it is standing again"
}

// What a node reports to whoever is watching it.
pub type Event =
  | elected(Config)
  | vote_refused(voter: Name, objection: Objection)
  | gave_up_election(term: Term, cause: Cause)
  | stepped_down(term: Term, cause: Cause)
  | committed_whole_log(size: Size)
  | dropped_entries(count: Size)

pub type NotAVoter {}
pub type NotPrimary {}

// Everything but the role survives a restart.
pub type Node {
  pub readonly name: Name,
  peers: List<Name>,  // Every other node, whether or not it votes.
  pub readonly term: Term,
  pub readonly voted_for: Name?,
  pub readonly config: Config,
  pub readonly log: Log,
  pub readonly role: Role,
}
  claim @config.stamp.term <= @term
  // Only a voter stands for election or serves as primary.
  claim @role is :follower or @config.voters.has(@name)
  claim if @role is :primary(primary) {
    @config.stamp.term == @term and primary.confirmed.has(@name)
  }
  // A node never goes back to an older configuration or an earlier term.
  claim every method {
    not @config.stamp.is_older_than(old @config.stamp) and @term >= old @term
  }
  // It never changes its vote within a term.
  claim every method {
    if @term == old @term and old @voted_for is not none { @voted_for == old @voted_for }
  }
  // A candidate's voters never change, and a primary's change only by a step.
  claim every method except [request_step] {
    if @role is not :follower { @config.voters == (old @config).voters }
  }
  // Confirmations aren't carried over to another configuration.
  claim every method {
    if @role is :primary(primary) and @config.stamp != (old @config).stamp {
      primary.confirmed == [@name]
    }
  }
  // A new primary assumes nothing of the others' logs, and opens its term after all that it
  // inherits.
  claim every method {
    if @role is :primary(primary) and (old @role is not :primary(_) or @term != old @term) {
      primary.opening == (old @log).size() + 1
        and every other: Name { other == @name or primary.held_by(other) == 0 }
    }
  }

// A node of a new cluster, whose first voter is the primary of term 1.
pub fn Node.new(name: Name, members: [Name], voters: [Name]) -> Node {
  require not voters.is_empty()

  Node {
    name,
    peers: members.filter(member => member != name),
    term: 1,
    voted_for: voters[0],
    config: Config.first(voters),
    log: Log.empty(),
    role: if name == voters[0] { :primary(Primary.new(name, opening: 0)) } else { :follower },
  }
}

pub fn Node.restart(edit self) { @role = :follower }

// The requests that haven't been answered yet.
pub fn Node.outgoing(self) -> List<Message> {
  // Votes and acknowledgments only ever come from `receive`.
  claim every request in result { request.body.is_request() }

  match @role {
    :follower => []
    :candidate(election) => @config.voters
      .filter(voter => not election.answered.has(voter))
      .map(voter => @message_to(voter, :vote_request(@config, @log.end())))
    :primary(primary) => @configs_to_send(primary) + @entries_to_send(primary)
  }
}

// Every node is told the configuration, so that one that was removed finds out.
fn Node.configs_to_send(self, primary: Primary) -> List<Message> {
  @peers
    .filter(peer => not primary.confirmed.has(peer))
    .map(peer => @message_to(peer, :config(@config, primary.round)))
}

// Only voters are sent the log.
fn Node.entries_to_send(self, primary: Primary) -> List<Message> {
  @config.voters.filter(voter => primary.held_by(voter) < @log.size()).map(voter => {
    start = primary.send_after(voter)
    batch = @log.entries[start..].first_items(max_batch)
    @message_to(voter, :entries(@log.position(start), batch))
  })
}

// Acts on a message, and returns the answer if it needs one.
pub fn Node.receive(edit self, message: Message, edit events: List<Event>) -> Message? {
  // A node never votes for a candidate with an older configuration, or with a log that's behind.
  claim if result is some(answer) and answer.body is :vote(_, :granted) {
    message.body is :vote_request(config, log_end)
      and not config.stamp.is_older_than(old @config.stamp)
      and not log_end.is_behind((old @log).end())
      and answer.to == message.from
      and answer.term == message.term
      and @term == message.term
      and @voted_for == message.from
  }

  // It only confirms a configuration that it holds, in the term and the round that it was asked in.
  claim if result is some(answer) and answer.body is :config_held(stamp, round) {
    stamp == @config.stamp
      and answer.term == message.term
      and @term == message.term
      and message.body is :config(_, asked_round)
      and round == asked_round
  }

  // It only acknowledges entries that are in its log.
  claim if result is some(answer) and answer.body is :entries_held(up_to) {
    message.body is :entries(previous, entries)
      and answer.term == message.term
      and @term == message.term
      and up_to == previous.index + entries.size
      and up_to <= @log.size()
      and @log.has(previous)
      and every i, term in entries { @log.entries[previous.index + i] == term }
  }

  // A primary only counts a node as holding something when that node says so, in this term.
  claim if old @role is :primary(before) and @role is :primary(after) {
    every name: Name {
      is_its_answer = name == message.from and message.term == @term
      (before.confirmed.has(name)
          or not after.confirmed.has(name)
          or is_its_answer and message.body == :config_held(@config.stamp, before.round))
        and (after.held_by(name) == before.held_by(name)
          or is_its_answer and message.body == :entries_held(after.held_by(name)))
    }
  }

  if message.term < @term {
    return if message.body.is_request() { @message_to(message.from, :term_is_over) } else { none }
  }

  if message.term > @term {
    @follow(:later_term, edit events)
    @term = message.term
    @voted_for = none
  }

  answer: Body = match message.body {
    :vote_request(config, log_end) => {
      @adopt_if_newer(config, edit events)
      vote = @vote(message.from, config.stamp, log_end)
      :vote(@config, vote)
    }
    :vote(config, vote) => {
      @count_vote(message.from, vote, edit events)
      @adopt_if_newer(config, edit events)
      return none
    }
    :config(config, round) => {
      @follow(:rival_won, edit events)
      @adopt_if_newer(config, edit events)
      :config_held(@config.stamp, round)
    }
    :config_held(stamp, round) => {
      if stamp == @config.stamp and edit @role is :primary(primary) {
        primary.confirm(message.from, round)
      }

      return none
    }
    :entries(previous, entries) => {
      @follow(:rival_won, edit events)
      @store(previous, entries, edit events)
    }
    :entries_held(up_to) => {
      @record_held(message.from, up_to, edit events)
      return none
    }
    :log_differs(theirs) => {
      if edit @role is :primary(primary) {
        primary.record_difference(message.from, @log.last_possible_match(theirs).index)
      }

      return none
    }
    :term_is_over => return none
  }

  @message_to(message.from, answer)
}

fn Node.message_to(self, to: Name, take body: Body) -> Message {
  Message { from: @name, to, term: @term, body }
}

fn Node.follow(edit self, cause: Cause, edit events: List<Event>) {
  match @role {
    :follower => {}
    :candidate(_) => events.push(:gave_up_election(@term, cause))
    :primary(_) => events.push(:stepped_down(@term, cause))
  }

  @role = :follower
}

// A candidate has to give up, since it was collecting a majority of the wrong voters.
fn Node.adopt_if_newer(edit self, config: Config, edit events: List<Event>) {
  proved require config.stamp.term <= @term

  if not @config.stamp.is_older_than(config.stamp) { return }
  @follow(:newer_config, edit events)
  @config = config
}

// Elections

pub fn Node.stand_for_election(edit self, edit events: List<Event>) {
  if not @config.voters.has(@name) { fail NotAVoter {} }
  @follow(:standing_again, edit events)
  @term += 1
  @voted_for = @name
  @role = :candidate(Election { answered: [], granted: [] })
  @count_vote(@name, :granted, edit events)
}

// A node votes even if it doesn't think that it's a voter. It may not have heard yet that it is.
fn Node.vote(edit self, candidate: Name, stamp: Stamp, log_end: Position) -> Vote {
  if stamp.is_older_than(@config.stamp) { return :refused(:older_config) }
  if log_end.is_behind(@log.end()) { return :refused(:log_behind) }
  if @voted_for is some(chosen) and chosen != candidate { return :refused(:already_voted) }
  @voted_for = candidate
  :granted
}

fn Node.count_vote(edit self, voter: Name, vote: Vote, edit events: List<Event>) {
  :candidate(election) = edit @role else return
  if election.answered.has(voter) { return }
  election.answered.push(voter)
  match vote {
    :granted => election.granted.push(voter)
    :refused(objection) => events.push(:vote_refused(voter, objection))
  }

  if @config.is_majority(election.granted) { @take_office(edit events) }
}

// Reissuing the configuration makes it newer than any that an earlier primary left half spread.
fn Node.take_office(edit self, edit events: List<Event>) {
  proved require @role is :candidate(election) and @config.is_majority(election.granted)

  @config = @config.reissued(@term)
  @role = :primary(Primary.new(@name, opening: @log.size() + 1))
  events.push(:elected(@config))

  // This entry commits the inherited ones, and displaces any others that earlier primaries left.
  @append(1, edit events)
}

// Replication

pub fn Node.write(edit self, count: Size, edit events: List<Event>) {
  if @role is not :primary(_) { fail NotPrimary {} }
  @append(count, edit events)
}

fn Node.append(edit self, count: Size, edit events: List<Event>) {
  @log.add(@term, count)
  @record_held(@name, @log.size(), edit events)
}

fn Node.record_held(edit self, holder: Name, up_to: Size, edit events: List<Event>) {
  if edit @role is :primary(primary) { primary.record_held(holder, up_to) }
  @commit(edit events)
}

fn Node.commit(edit self, edit events: List<Event>) {
  :primary(primary) = edit @role else return
  was_committed = primary.committed
  primary.commit(@config)
  if was_committed < primary.committed and primary.committed == @log.size() {
    events.push(:committed_whole_log(@log.size()))
  }
}

fn Node.store(edit self, previous: Position, entries: [Term], edit events: List<Event>) -> Body {
  if not @log.has(previous) { return :log_differs(@log.last_possible_match(previous)) }
  dropped = @log.merge(previous.index, entries)
  if dropped > 0 { events.push(:dropped_entries(dropped)) }
  :entries_held(previous.index + entries.size)
}
