fn command(line: Str) -> Command { parse("voters a b\nspares c\n{line}").lines[0].command }

fn mistake(source: [u8]) -> Text {
  _ = parse(source) catch found { return "{found.line_number}: {found.message}" }
  "accepted"
}

test "comments, blank lines and extra spaces are ignored" {
  expect parse("# Setup\r\n\r\nvoters a b\r\nspares c\nspares d\n\twait   3 # Briefly\n")
    == Script {
      voters: ["a", "b"],
      spares: ["c", "d"],
      lines: [Line { text: "wait 3", command: :wait(3) }],
    }
}

test "a # anywhere in a script starts a comment between words, or else is a mistake on its line" {
  lines = ["voters db1 db2", "spares\tdb3 ", " write 50\r", "", "slow db1 by 7\u{c}", "wait 12"]
  at = each(0..lines.size)
  column = each(0..=lines[at].size)
  (above, below) = (lines[..at].map(line => "{line}\n").join(""), lines[at + 1..].join("\n"))
  (kept, rest) = (lines[at][..column], lines[at][column..])
  source = concat([above, kept, "#", each("", " ", "#", "x #"), rest, "\n", below])
  if kept.is_empty() or kept.trim_end() != kept {
    without_comment = "{above}{kept}\n{below}"
    expect mistake(source) == mistake(without_comment)
    if mistake(source) == "accepted" { expect parse(source) == parse(without_comment) }
  } else {
    expect mistake(source)
      == "{at + 1}: `#` only starts a comment at the start of a line or after white space"
  }
}

test "a comment may hold any bytes" (comment: List<u8>) {
  source = concat(["voters a #", comment.filter(byte => byte != '\n'), "\nwait"])
  expect parse(source) == parse("voters a\nwait")
}

test "a byte-order mark at the start is ignored" {
  source = each("voters a b\r\nwait\r\n", "# Setup\r\nvoters a b\r\n")
  expect parse("\u{feff}{source}") == parse(source)
}

test "each command" {
  expect command("add c") == :change(:add("c"))
  expect command("remove b") == :change(:remove("b"))
  expect command("replace b with c") == :replace("b", "c")
  expect command("hand over to b") == :hand_over("b", 10)
  expect command("hand over to c within 0") == :hand_over("c", 0)
  expect command("write 4294967295") == :write(4_294_967_295)
  expect command("elect b") == :elect("b")
  expect command("crash a c") == :fault(:crash, ["a", "c"])
  expect command("restart a") == :fault(:restart, ["a"])
  expect command("stall b") == :fault(:stall, ["b"])
  expect command("resume b") == :fault(:resume, ["b"])
  expect command("slow b c by 7") == :fault(:slow(7), ["b", "c"])
  expect command("delay b by 0") == :fault(:delay(0), ["b"])
  expect command("partition a b") == :partition(["a", "b"])
  expect command("heal") == :heal
  expect command("wait") == :wait(none)
  expect command("status") == :status
}

test "cancel takes the number of a step that an earlier line queued" {
  steps =
    "voters a b\nspares c\nadd c\nwrite 1\nreplace b with c\nhand over to b\nremove a\ncancel 1"
  step = each(1..=5)
  expect parse("{steps}\ncancel {step}").lines.last()?.command == :cancel(Size(step - 1))

  word = each("0", "6", "-1", "+1", "1.0", "c", "4294967297", "18446744073709551617")
  expect mistake("{steps}\ncancel {word}\nadd c")
    == "9: `{word}` isn't the number of a step that an earlier line queued"
  expect mistake("{steps}\n{each("cancel", "cancel 1 2")}") == "9: expected `cancel STEP`"
}

test "a mistake is reported with its line" {
  expect mistake("") == "1: {voters_first}"
  expect mistake("\nspares a") == "2: {voters_first}"
  expect mistake("voters") == "1: expected at least one name"
  expect mistake("voters a,b").starts_with("1: `a,b` isn't a name")
  expect mistake("voters a\nspares a") == "2: `a` is declared twice"
  expect mistake("voters a\nvoters b").starts_with("2: the voters are listed only once")
  expect mistake("voters a\nwait\nspares b") == "3: spares are listed straight after the voters"
  expect mistake("voters a\nadd z") == "2: `z` isn't among the voters or spares"
  expect mistake("voters a\nspares b c\nadd b c") == "3: expected `add NODE`"
  expect mistake("voters a\nreplace a with a") == "2: `a` can't replace itself"
  expect mistake("voters a\nhand over to z") == "2: `z` isn't among the voters or spares"
  expect mistake("voters a\nhand over to a within -1").starts_with("2: `-1` isn't a whole number")
  expect mistake("voters a\nhand over to a within")
    == "2: expected `hand over to NODE` or `hand over to NODE within TICKS`"
  expect mistake("voters a\nslow by 3") == "2: expected `slow NODE... by TICKS`"
  expect mistake("voters a\nwait -1") == "2: `-1` isn't a whole number from 0 to 4294967295"
  expect mistake("voters a\nwrite 4294967296").starts_with("2: `4294967296` isn't a whole number")
  expect mistake("voters a\njump") == "2: `jump` isn't a command"
  expect mistake(concat(["voters a\n", [u8(255)]])) == "2: the line isn't UTF-8"
}
