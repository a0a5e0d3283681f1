// Reads what a run has printed.
import ../config { Name }

pub fn names_after(text: Str, marker: Str) -> List<Name> {
  rest = text.cut_text(marker).1 else panic("`{text}` doesn't have `{marker}`")
  rest.words().map(word => "{word}")
}

// The position of the step that a line is about.
pub fn step_in(line: Str) -> Int {
  (names_after(line, "  step ")[0].to_int() else panic("`{line}` has no step number")) - 1
}
