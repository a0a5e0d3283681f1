// Reads a script. README.md lists its commands.
import ./config { Change, Name }
import ./network { Fault, Ticks }

pub type Command =
  | change(Change)
  | replace(leaving: Name, joining: Name)
  | hand_over(successor: Name, limit: Ticks)
  | cancel(at: Size)  // A position among the steps, so step 1 is at 0.
  | write(count: u32)
  | elect(Name)
  | fault(Fault, List<Name>)
  | partition(List<Name>)
  | heal
  | wait(Ticks?)
  | status

fn Command.steps_queued(self) -> Size {
  match self {
    :change(_) | :hand_over(_, _) => 1
    :replace(_, _) => 2
    else => 0
  }
}

pub data Line { text: Text, command: Command }

pub data Script { voters: List<Name>, spares: List<Name>, lines: List<Line> }
  where not voters.is_empty()

pub data Mistake { line_number: Int, message: Text }
type Problem { message: Text }

const voters_first = "a script begins with the voters, as in `voters a b c`"
const default_handover_limit = 10
const byte_order_mark = "\u{feff}"

pub fn parse(source: [u8]) -> Script {
  var members = List<Name>(), voter_count: Size = 0, lines = List<Line>(), line_number = 0
  var step_count: Size = 0
  for line in (source.strip_prefix(byte_order_mark) else source).split('\n') {
    line_number += 1
    {
      text = without_comment(line).utf8() else fail Problem { message: "the line isn't UTF-8" }
      words = text.words().list()
      match words {
        [] => {}
        ["voters", ..] if members.is_empty() => {
          declare(edit members, words[1..])
          voter_count = members.size
        }
        _ if members.is_empty() => fail Problem { message: voters_first }
        ["spares", ..] if lines.is_empty() => declare(edit members, words[1..])
        else => {
          command = parse_command(words, members, step_count)
          step_count += command.steps_queued()
          lines.push(Line { text: words.join(" "), command })
        }
      }
    } catch problem {
      fail Mistake { line_number, message: problem.message }
    }
  }

  if voter_count == 0 { fail Mistake { line_number: 1, message: voters_first } }
  Script { voters: members[..voter_count], spares: members[voter_count..], lines }
}

fn without_comment(line: [u8]) -> [u8] {
  (before, comment) = line.cut('#')
  if comment is not none and before.last() is some(byte) and not byte.is_space() {
    fail Problem {
      message: "`#` only starts a comment at the start of a line or after white space",
    }
  }

  before
}

fn declare(edit members: List<Name>, words: [Str]) {
  if words.is_empty() { fail Problem { message: "expected at least one name" } }
  for word in words {
    if not word.bytes.all(byte => byte.is_letter() or byte.is_digit() or "-_.".has(byte)) {
      fail Problem { message: "`{word}` isn't a name: use ASCII letters, digits, `-`, `_` and `.`" }
    }

    if members.has(word) { fail Problem { message: "`{word}` is declared twice" } }
    members.push(word)
  }
}

fn parse_command(words: [Str], members: [Name], step_count: Size) -> Command {
  rest = words[1..]
  match words {
    ["add", name] => :change(:add(member(name, members)))
    ["remove", name] => :change(:remove(member(name, members)))
    ["replace", leaving, "with", joining] => {
      if leaving == joining { fail Problem { message: "`{leaving}` can't replace itself" } }
      :replace(member(leaving, members), member(joining, members))
    }
    ["hand", "over", "to", name] => :hand_over(member(name, members), default_handover_limit)
    ["hand", "over", "to", name, "within", ticks] =>
      :hand_over(member(name, members), number(ticks))
    ["cancel", step] => :cancel(step_position(step, step_count))
    ["write", count] => :write(number(count))
    ["elect", name] => :elect(member(name, members))
    ["crash", _, ..] => :fault(:crash, group(rest, members))
    ["restart", _, ..] => :fault(:restart, group(rest, members))
    ["stall", _, ..] => :fault(:stall, group(rest, members))
    ["resume", _, ..] => :fault(:resume, group(rest, members))
    ["slow", _, .., "by", ticks] =>
      :fault(:slow(number(ticks)), group(rest[..rest.size - 2], members))
    ["delay", _, .., "by", ticks] =>
      :fault(:delay(number(ticks)), group(rest[..rest.size - 2], members))
    ["partition", _, ..] => :partition(group(rest, members))
    ["heal"] => :heal
    ["wait"] => :wait(none)
    ["wait", ticks] => :wait(number(ticks))
    ["status"] => :status
    else => fail Problem { message: usage(words[0]) }
  }
}

fn usage(verb: Str) -> Text {
  match verb {
    "voters" => "the voters are listed only once: change them by `add`, `remove` or `replace`"
    "spares" => "spares are listed straight after the voters"
    "add" | "remove" | "elect" => "expected `{verb} NODE`"
    "replace" => "expected `replace NODE with NODE`"
    "hand" => "expected `hand over to NODE` or `hand over to NODE within TICKS`"
    "cancel" => "expected `cancel STEP`"
    "write" => "expected `write COUNT`"
    "crash" | "restart" | "stall" | "resume" | "partition" => "expected `{verb} NODE...`"
    "slow" | "delay" => "expected `{verb} NODE... by TICKS`"
    "wait" => "expected `wait` or `wait TICKS`"
    "heal" | "status" => "expected nothing after `{verb}`"
    else => "`{verb}` isn't a command"
  }
}

fn member(word: Str, members: [Name]) -> Name {
  if not members.has(word) {
    fail Problem { message: "`{word}` isn't among the voters or spares" }
  }

  word
}

fn group(words: [Str], members: [Name]) -> List<Name> { words.map(word => member(word, members)) }

fn step_position(word: Str, step_count: Size) -> Size {
  if word.to_u64() is some(step) and 1 <= step <= step_count { return Size(step - 1) }
  fail Problem { message: "`{word}` isn't the number of a step that an earlier line queued" }
}

fn number(word: Str) -> u32 {
  if word.to_u64() is some(digits) and u32.of(digits) is some(value) { return value }
  fail Problem { message: "`{word}` isn't a whole number from 0 to {u32.max_value()}" }
}
