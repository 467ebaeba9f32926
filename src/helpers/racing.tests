// Two calls that reach the server at about the same moment.
import calls { ExportCall }
import tasks
import server/scenarios { TestClient, wait }

// How many milliseconds the first caller is ahead. A call takes about five.
pub type Lead = Int where -5 <= it <= 5

pub fn race_two(racing: [(TestClient, ExportCall<()>)], lead: Lead) -> List<scenarios.Reply> {
  delays = [max(-lead, 0), max(lead, 0)]
  simulate(only: [], () => tasks.map_index(2, i => {
    if delays[i] > 0 { wait(1ms * delays[i]) }
    racing[i].0.post_call(racing[i].1)
  }))
}
