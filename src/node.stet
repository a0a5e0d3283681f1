// The rules that each node follows. A node has no clock and no network: its host hands it each
// message, and sends whatever `outgoing` lists, again and again until it's answered.
part steps, changes, handover, reactions

import ./config { Change, Config, Name, Stamp, Term, differ_by_at_most_one }
import ./log { Log, Position }
import ./message { Body, Message, Objection, Vote }
import ./primary { Primary }

const max_batch = 100  // The most entries in one message.

pub data Election { answered: List<Name>, granted: List<Name> }
pub type Role = follower | candidate(Election) | primary(Primary)

// Why a candidate or a primary gives up its role.
pub table Cause  | text: Str {
  later_term     | "it has heard of a later term"
  newer_config   | "it has adopted a newer configuration"
  rival_won      | "another candidate has won"
  standing_again | "it is standing again"
  handing_over   | "it is handing over"
}

// What a node reports to whoever is watching it.
pub type Event =
  | elected(Config)
  | vote_refused(voter: Name, objection: Objection)
  | gave_up_election(term: Term, cause: Cause)
  | stepped_down(term: Term, cause: Cause)
  | committed_whole_log(size: Size)
  | dropped_entries(count: Size)

pub type NotAVoter {}
pub type NotPrimary {}

// Everything but the role survives a restart.
pub type Node {
  pub readonly name: Name,
  peers: List<Name>,  // Every other node, whether or not it votes.
  pub readonly term: Term,
  pub readonly voted_for: Name?,
  pub readonly config: Config,
  pub readonly log: Log,
  pub readonly role: Role,
}
  claim not @peers.has(@name)
  claim @config.stamp.term <= @term
  // Only a voter stands for election or serves as primary.
  claim @role is :follower or @config.voters.has(@name)
  claim if @role is :primary(primary) {
    @config.stamp.term == @term and primary.confirmed.has(@name)
  }
  // A primary counts itself as holding just what's in its log.
  claim if @role is :primary(primary) {
    primary.held_by(@name) == @log.size() and primary.opening <= @log.size()
  }
  // A candidate has spent its vote on itself.
  claim if @role is :candidate(election) { @voted_for == @name and election.answered.has(@name) }
  // A node never goes back to an older configuration or an earlier term.
  claim every method {
    not @config.stamp.is_older_than(old @config.stamp) and @term >= old @term
  }
  // It never changes its vote within a term.
  claim every method {
    if @term == old @term and old @voted_for is not none { @voted_for == old @voted_for }
  }
  // A candidate's voters never change, and a primary's change only when it's asked for a change.
  claim every method except [request_change] {
    if @role is not :follower { @config.voters == (old @config).voters }
  }
  // Confirmations aren't carried over to another configuration.
  claim every method {
    if @role is :primary(primary) and @config.stamp != (old @config).stamp {
      primary.confirmed == [@name]
    }
  }
  // Nor are they carried over to another step. A round is only ever for the step that started it,
  // and a primary never goes back to an earlier one, whose answers may still be on their way.
  claim every method {
    if @role is :primary(primary) {
      if stays_primary(old self, self) and old @role is :primary(before) {
        primary.round > before.round and primary.confirmed == [@name]
          or primary.round == before.round
            and (primary.requested == before.requested or primary.requested is none)
      } else {
        primary.requested is none
      }
    }
  }
  // A new primary assumes nothing of the others' logs, and opens its term after all that it
  // inherits.
  claim every method {
    if @role is :primary(primary) and (old @role is not :primary(_) or @term != old @term) {
      primary.opening == (old @log).size() + 1
        and every other: Name { other == @name or primary.held_by(other) == 0 }
    }
  }
  claim every method { commits_by_majority(old self, self) }

pub spec fn stays_primary(before: Node, after: Node) -> Bool {
  before.role is :primary(_) and after.role is :primary(_) and after.term == before.term
}

// A primary starts with nothing committed. It only commits up to an entry of its own term, once it
// has counted a majority of its current voters as holding that.
pub spec fn commits_by_majority(before: Node, after: Node) -> Bool {
  :primary(primary) = after.role else return true
  spec was = if stays_primary(before, after) and before.role is :primary(earlier) {
    earlier.committed
  } else {
    0
  }

  primary.committed == was
    or primary.committed > was
      and primary.committed >= primary.opening
      and majority_holds(after.config, primary, primary.committed)
}

// A node of a new cluster, whose first voter is the primary of term 1.
pub fn Node.new(name: Name, members: [Name], voters: [Name]) -> Node {
  require not voters.is_empty()
  claim result.name == name and result.is_new(Config.first(voters), voters[0])

  Node {
    name,
    peers: members.filter(member => member != name),
    term: 1,
    voted_for: voters[0],
    config: Config.first(voters),
    log: Log.empty(),
    role: if name == voters[0] { :primary(Primary.new(name, opening: 0)) } else { :follower },
  }
}

pub spec fn Node.is_new(self, config: Config, first_primary: Name) -> Bool {
  @term == 1
    and @voted_for == first_primary
    and @config == config
    and @log.size() == 0
    and match @role {
      :follower => true
      :candidate(_) => false
      :primary(primary) => @name == first_primary
        and primary.confirmed == [@name]
        and primary.opening == 0
        and primary.committed == 0
        and every name: Name { primary.held_by(name) == 0 }
    }
}

pub fn Node.restart(edit self) { @role = :follower }

// Whether a request shows another node this one's own name, term, configuration and log.
pub spec fn Node.is_own_request(self, request: Message) -> Bool {
  request.from == @name and request.to != @name and request.term == @term and match request.body {
    :vote_request(config, log_end) =>
      @role is :candidate(_) and config == @config and log_end == @log.end()
    :config(config, round) =>
      @role is :primary(primary) and config == @config and round == primary.round
    :entries(previous, entries) => @role is :primary(_)
      and @log.has(previous)
      and entries.is_prefix_of(@log.entries[previous.index..])
    else => false
  }
}

// The requests that haven't been answered yet.
pub fn Node.outgoing(self) -> List<Message> {
  // Votes and acknowledgments only ever come from `receive`.
  claim every request in result { request.body.is_request() }
  claim every request in result { @is_own_request(request) }

  // A candidate asks every voter that hasn't answered.
  claim if @role is :candidate(election) {
    every voter in @config.voters {
      election.answered.has(voter) or any request in result { request.to == voter }
    }
  }

  match @role {
    :follower => []
    :candidate(election) => @config.voters
      .filter(voter => not election.answered.has(voter))
      .map(voter => @message_to(voter, :vote_request(@config, @log.end())))
    :primary(primary) => @configs_to_send(primary) + @entries_to_send(primary)
  }
}

// Every node is told the configuration, so that one that was removed finds out.
fn Node.configs_to_send(self, primary: Primary) -> List<Message> {
  @peers
    .filter(peer => not primary.confirmed.has(peer))
    .map(peer => @message_to(peer, :config(@config, primary.round)))
}

// Only voters are sent the log.
fn Node.entries_to_send(self, primary: Primary) -> List<Message> {
  @config.voters.filter(voter => primary.held_by(voter) < @log.size()).map(voter => {
    start = primary.send_after(voter)
    @message_to(voter, :entries(@log.position(start), @log.entries_after(start, max_batch)))
  })
}

// Acts on a message, and returns the answer if it needs one.
pub fn Node.receive(edit self, message: Message, edit events: List<Event>) -> Message? {
  require message.from != @name
  claim is_reaction(old self, message, self, result)

  // A node never votes for a candidate with an older configuration, or with a log that's behind.
  claim if result is some(answer) and answer.body is :vote(_, :granted) {
    message.body is :vote_request(config, log_end)
      and not config.stamp.is_older_than(old @config.stamp)
      and not log_end.is_behind((old @log).end())
      and answer.to == message.from
      and answer.term == message.term
      and @term == message.term
      and @voted_for == message.from
  }

  // It only confirms a configuration that it holds, in the term and the round that it was asked in.
  claim if result is some(answer) and answer.body is :config_held(stamp, round) {
    stamp == @config.stamp
      and answer.term == message.term
      and @term == message.term
      and message.body is :config(_, asked_round)
      and round == asked_round
  }

  // It only acknowledges entries that are in its log.
  claim if result is some(answer) and answer.body is :entries_held(up_to) {
    message.body is :entries(previous, entries)
      and answer.term == message.term
      and @term == message.term
      and up_to == previous.index + entries.size
      and up_to <= @log.size()
      and @log.has(previous)
      and every i, term in entries { @log.entries[previous.index + i] == term }
  }

  // A primary only counts a node as holding something when that node says so, in this term.
  claim if old @role is :primary(before) and @role is :primary(after) {
    every name: Name {
      is_its_answer = name == message.from and message.term == @term
      (before.confirmed.has(name)
          or not after.confirmed.has(name)
          or is_its_answer and message.body == :config_held(@config.stamp, before.round))
        and (after.held_by(name) == before.held_by(name)
          or is_its_answer and message.body == :entries_held(after.held_by(name)))
    }
  }

  // A candidate only counts a vote that was granted in this term, and it never changes the
  // configuration or the log that the voters judged.
  claim if @role is :candidate(after) {
    old @role is :candidate(before)
      and @term == old @term
      and @config == old @config
      and @log == old @log
      and every voter in after.granted { has_granted(voter, before, message, @term) }
  }

  // It only takes office with such votes from a majority of that configuration.
  claim if @role is :primary(_) and old @role is not :primary(_) {
    spec voters = (old @config).voters
    old @role is :candidate(before)
      and @term == old @term
      and 2 * voters.count(voter => has_granted(voter, before, message, @term)) > voters.size
  }

  if message.term < @term {
    return if message.body.is_request() { @message_to(message.from, :term_is_over) } else { none }
  }

  if message.term > @term {
    @follow(:later_term, edit events)
    @term = message.term
    @voted_for = none
  }

  answer: Body = match message.body {
    :vote_request(config, log_end) => {
      @adopt_if_newer(config, edit events)
      vote = @vote(message.from, config.stamp, log_end)
      :vote(@config, vote)
    }
    :vote(config, vote) => {
      @count_vote(message.from, vote, edit events)

      // A voter that has a newer configuration always refuses.
      if vote is :refused(_) { @adopt_if_newer(config, edit events) }
      return none
    }
    :config(config, round) => {
      @follow(:rival_won, edit events)
      @adopt_if_newer(config, edit events)
      :config_held(@config.stamp, round)
    }
    :config_held(stamp, round) => {
      if stamp == @config.stamp and edit @role is :primary(primary) {
        primary.confirm(message.from, round)
      }

      return none
    }
    :entries(previous, entries) => {
      @follow(:rival_won, edit events)
      @store(previous, entries, edit events)
    }
    :entries_held(up_to) => {
      @record_held(message.from, up_to, edit events)
      return none
    }
    :log_differs(theirs) => {
      if edit @role is :primary(primary) {
        primary.record_difference(message.from, @log.last_possible_match(theirs).index)
      }

      return none
    }
    :term_is_over => return none
  }

  @message_to(message.from, answer)
}

fn Node.message_to(self, to: Name, take body: Body) -> Message {
  Message { from: @name, to, term: @term, body }
}

fn Node.follow(edit self, cause: Cause, edit events: List<Event>) {
  match @role {
    :follower => {}
    :candidate(_) => events.push(:gave_up_election(@term, cause))
    :primary(_) => events.push(:stepped_down(@term, cause))
  }

  @role = :follower
}

// A candidate has to give up, since it was collecting a majority of the wrong voters.
fn Node.adopt_if_newer(edit self, config: Config, edit events: List<Event>) {
  proved require config.stamp.term <= @term

  if not @config.stamp.is_older_than(config.stamp) { return }
  @follow(:newer_config, edit events)
  @config = config
}

// Elections

// Whether a voter's vote was counted already, or is granted by this message.
pub spec fn has_granted(voter: Name, election: Election, message: Message, term: Term) -> Bool {
  election.granted.has(voter)
    or voter == message.from and message.term == term and message.body is :vote(_, :granted)
}

pub fn Node.stand_for_election(edit self, edit events: List<Event>) {
  claim succeeds == (old @config).voters.has(@name)
  claim if fails { identical(self, old self) }

  // An election starts in a new term with the candidate's own vote, and no other.
  claim if succeeds {
    @term == old @term + 1 and @voted_for == @name and match @role {
      :follower => false
      :candidate(election) =>
        election.granted == [@name] and @config == old @config and @log == old @log
      :primary(_) => (old @config).voters == [@name]
    }
  }

  if not @config.voters.has(@name) { fail NotAVoter {} }
  @follow(:standing_again, edit events)
  @term += 1
  @voted_for = @name
  @role = :candidate(Election { answered: [@name], granted: [@name] })
  if @config.is_majority([@name]) { @take_office(edit events) }
}

// A node votes even if it doesn't think that it's a voter. It may not have heard yet that it is.
fn Node.vote(edit self, candidate: Name, stamp: Stamp, log_end: Position) -> Vote {
  if stamp.is_older_than(@config.stamp) { return :refused(:older_config) }
  if log_end.is_behind(@log.end()) { return :refused(:log_behind) }
  if @voted_for is some(chosen) and chosen != candidate { return :refused(:already_voted) }
  @voted_for = candidate
  :granted
}

fn Node.count_vote(edit self, voter: Name, vote: Vote, edit events: List<Event>) {
  :candidate(election) = edit @role else return
  if election.answered.has(voter) { return }
  election.answered.push(voter)
  match vote {
    :granted => {
      election.granted.push(voter)
      if @config.is_majority(election.granted) { @take_office(edit events) }
    }
    :refused(objection) => events.push(:vote_refused(voter, objection))
  }
}

// Reissuing the configuration makes it newer than any that an earlier primary left half spread.
fn Node.take_office(edit self, edit events: List<Event>) {
  proved require @role is :candidate(election) and @config.is_majority(election.granted)
  claim @log.entries == (old @log).entries + [@term]
  claim @role is :primary(primary) and primary.opening == @log.size()

  @config = @config.reissued(@term)

  // This entry commits the inherited ones, and displaces any others that earlier primaries left.
  @log.add(@term, 1)
  @role = :primary(Primary.new(@name, opening: @log.size()))
  events.push(:elected(@config))
  @commit(edit events)
}

// Replication

pub fn Node.write(edit self, count: Size, edit events: List<Event>) {
  claim succeeds == (old @role is :primary(_))
  claim if succeeds { is_own_work(old self, self) } else { identical(self, old self) }
  claim if succeeds { @log.size() == (old @log).size() + count }

  :primary(primary) = edit @role else fail NotPrimary {}
  @log.add(@term, count)
  primary.record_held(@name, @log.size())
  @commit(edit events)
}

fn Node.record_held(edit self, holder: Name, up_to: Size, edit events: List<Event>) {
  proved require holder != @name

  if edit @role is :primary(primary) { primary.record_held(holder, up_to) }
  @commit(edit events)
}

fn Node.commit(edit self, edit events: List<Event>) {
  :primary(primary) = edit @role else return
  was_committed = primary.committed
  primary.commit(@config)
  if was_committed < primary.committed and primary.committed == @log.size() {
    events.push(:committed_whole_log(@log.size()))
  }
}

fn Node.store(edit self, previous: Position, entries: [Term], edit events: List<Event>) -> Body {
  proved require @role is :follower
  claim @log == old @log
    or (old @log).has(previous)
      and @log.entries == (old @log).entries[..previous.index] + entries
      and not @log.entries.is_prefix_of((old @log).entries)

  if not @log.has(previous) { return :log_differs(@log.last_possible_match(previous)) }
  dropped = @log.merge(previous.index, entries)
  if dropped > 0 { events.push(:dropped_entries(dropped)) }
  :entries_held(previous.index + entries.size)
}
