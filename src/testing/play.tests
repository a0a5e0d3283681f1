// Plays a script without the command around it. Each of these takes a whole script, from its
// `voters` line on.
import tasks
import ../script
import ../simulation { Simulation }
import ../transcript { describe_step }

pub fn play(source: Str) -> Simulation { simulation.run(script.parse(source)) }

pub fn transcript_of(source: Str) -> Text { play(source).cluster.transcript.text }

// What a `status` at the end of this script says about the first open step.
pub fn status_of_step(source: Str) -> Text {
  transcript = transcript_of("{source}\nstatus")
  shown = transcript.cut_text("> status\n").1 else panic("there is no status")
  line = shown.lines().first_where(text => text.contains("  step ")) else panic("there is no step")
  line.cut_text("  step ").1 else panic("the line has a step")
}

pub fn report_in_little_memory(source: Str) -> Text {
  tasks.isolated(limits: tasks.Limits { memory: 1 << 22 }, () => play(source).report())
}

// How each step stands, as the summary would give it.
pub fn states_of(played: Simulation) -> List<Text> {
  List.filled_by(played.admin.plan.steps.size, at => describe_step(played.admin.plan, at))
}
