// Lets time pass for a cluster and its administrator.
import ./admin { Admin }
import ./cluster { Cluster }
import ./config { Name }
import ./network { Ticks }

pub data Simulation { cluster: Cluster, admin: Admin }

pub fn Simulation.new(voters: [Name], spares: [Name]) -> Simulation {
  require not voters.is_empty()

  Simulation { cluster: Cluster(voters, spares), admin: Admin() }
}

// With no number of ticks, this waits until nothing more can happen. That time always comes: nodes
// only repeat requests that are unanswered, and a request that gets through is always answered.
pub fn Simulation.wait(edit self, ticks: Ticks?) {
  deadline = ticks.map(count => @cluster.now + count)
  loop {
    @admin.act(edit @cluster)
    @cluster.send_requests()

    // Nothing changes between these moments, so the clock skips to the first of them.
    next = [@cluster.network.next_arrival(), @admin.next_report(@cluster.now), deadline]
        .filter_map(tick => tick)
        .min()
      else return
    if next == @cluster.now { return }
    @cluster.advance_to(next)
  }
}
