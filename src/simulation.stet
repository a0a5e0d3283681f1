// Plays a script against a cluster and its administrator.
import ./admin { Admin }
import ./cluster { Cluster }
import ./config { Name }
import ./network { Ticks }
import ./script { Command, Script }
import ./transcript { describe_config, describe_log, describe_step }

pub data Simulation { cluster: Cluster, admin: Admin }

pub fn Simulation.new(voters: [Name], spares: [Name]) -> Simulation {
  require not voters.is_empty()

  Simulation { cluster: Cluster(voters, spares), admin: Admin() }
}

// Plays every line, and then waits until nothing more can happen.
pub fn run(script: Script) -> Simulation {
  var simulation = Simulation(script.voters, script.spares)
  for line in script.lines {
    simulation.cluster.say("> {line.text}")
    simulation.perform(line.command)
  }

  simulation.wait(none)
  simulation
}

// The transcript, followed by how each step stands, who is in charge and any writes that are still
// uncommitted or held.
pub fn Simulation.report(self) -> Text {
  var report = "{@cluster.transcript.text}\nAt the end:\n"
  for at in 0..@admin.plan.steps.size { report.add("  {describe_step(@admin.plan, at)}\n") }
  report.add(match @cluster.primary() {
    some(node) => "  {node.name} is the primary, in configuration {describe_config(node.config)}\n"
    none => "  there is no primary\n"
  })

  if @describe_uncommitted_writes() is some(line) { report.add("  {line}\n") }
  if @describe_held_writes() is some(line) { report.add("  {line}\n") }
  report
}

fn Simulation.describe_uncommitted_writes(self) -> Text? {
  node = try @cluster.primary()
  if node.role is :primary(primary) and primary.committed == node.log.size() { return none }
  "{node.name} hasn't committed its whole log: {describe_log(node)}"
}

fn Simulation.describe_held_writes(self) -> Text? {
  if @cluster.held_writes > 0 { "held writes: {@cluster.held_writes}" } else { none }
}

// Only `wait` takes any time.
pub fn Simulation.perform(edit self, command: Command) {
  match command {
    :change(change) => @admin.queue(:change(change))
    :replace(leaving, joining) => @admin.queue(:change(:add_replacement(joining, leaving)))
    :hand_over(successor, limit) => @admin.queue(:handover(successor, limit))
    :cancel(at) => @admin.cancel(at, edit @cluster)
    :write(count) => @cluster.write(count)
    :elect(name) => @cluster.elect(name)
    :fault(fault, names) => for name in names { @cluster.apply(fault, name) }
    :partition(names) => @cluster.partition(names)
    :heal => @cluster.heal()
    :wait(ticks) => @wait(ticks)
    :status => {
      @cluster.show_status()
      @admin.show_status(edit @cluster)
      if @describe_held_writes() is some(line) { @cluster.say(line) }
    }
  }
}

// With no number of ticks, this waits until nothing more can happen. That time always comes: nodes
// only repeat requests that are unanswered, and a request that gets through is always answered.
pub fn Simulation.wait(edit self, ticks: Ticks?) {
  deadline = ticks.map(count => @cluster.now + count)
  loop {
    @admin.act(edit @cluster)
    @cluster.send_requests()

    // Nothing changes between these moments, so the clock skips to the first of them.
    next = [@cluster.network.next_arrival(), @admin.next_action(@cluster), deadline]
        .filter_map(tick => tick)
        .min()
      else return
    if next == @cluster.now { return }
    @cluster.advance_to(next)
  }
}
