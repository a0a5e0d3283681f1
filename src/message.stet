// What nodes say to each other. Any message may be lost, repeated or overtaken.
import ./config { Config, Name, Stamp, Term }
import ./log { Position }

pub table Objection | text: Str {
  older_config      | "its configuration is older"
  log_behind        | "its log is behind"
  already_voted     | "another candidate has the vote"
}

pub type Vote = granted | refused(Objection)

pub type Body =
  // Both sides of an election show their configuration. Otherwise a node with the newest log and
  // one with the newest configuration could refuse each other for ever.
  | vote_request(config: Config, log_end: Position)
  | vote(config: Config, vote: Vote)
  // An answer repeats the round, so that the primary can tell a fresh one from a late one.
  | config(config: Config, round: Int)
  | config_held(stamp: Stamp, round: Int)
  // Only these three concern the log, and none of them carries a configuration.
  | entries(previous: Position, entries: List<Term>)
  | entries_held(up_to: Size)
  | log_differs(last_possible_match: Position)
  // Answers a request from an earlier term.
  | term_is_over

pub fn Body.config_term(self) -> Term {
  match self {
    :vote_request(config, _) | :vote(config, _) | :config(config, _) => config.stamp.term
    else => 0
  }
}

pub spec fn Body.shows(self, config: Config) -> Bool {
  self is :vote_request(shown, _) | :vote(shown, _) | :config(shown, _) and shown == config
}

pub fn Body.is_request(self) -> Bool {
  self is :vote_request(_, _) | :config(_, _) | :entries(_, _)
}

pub data Message { from: Name, to: Name, term: Term, body: Body } where body.config_term() <= term
