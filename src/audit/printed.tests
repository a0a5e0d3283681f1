// Reads what a run has printed.
import ../config { Name }
import ../simulation { Simulation }
import ../transcript { step_title }

// These lines have to be at this tick.
pub fn without_ticks(text: Str, tick: Int) -> List<Text> {
  text.lines().map(line => {
    words = line.trim().strip_prefix("{tick}  ") else panic("`{line}` isn't at tick {tick}")
    "{words}"
  })
}

pub fn names_after(text: Str, marker: Str) -> List<Name> {
  rest = text.cut_text(marker).1 else panic("`{text}` doesn't have `{marker}`")
  rest.words().map(word => "{word}")
}

// The position of the step that a line is about.
pub fn step_in(line: Str) -> Int {
  (names_after(line, "  step ")[0].to_int() else panic("`{line}` has no step number")) - 1
}

// The term that this line says has been won, or 0 if it's about something else.
pub fn term_won(line: Str) -> Int {
  rest = line.cut_text(" is elected, in configuration (term ").1 else return 0
  rest.cut(',').0.to_int() else panic("`{line}` has no term")
}

pub fn title_of(simulation: Simulation, step: Int) -> Text {
  step_title(simulation.admin.plan, Size(step))
}

pub fn has_printed(simulation: Simulation, step: Int, events: [Str]) -> Bool {
  events.any(event => times_printed(simulation, step, event) > 0)
}

pub fn times_printed(simulation: Simulation, step: Int, event: Str) -> Int {
  simulation.cluster.transcript.text.count("{title_of(simulation, step)} {event}")
}
