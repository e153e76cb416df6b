// How scenes have one person act while another is in the middle of something.
import tasks
import server/scenarios { Call, Reply }

// Sends the calls at the same moment, in each order that the simulation tries. The replies are in
// the order of the calls.
pub fn race(racing: [Call]) -> List<Reply> {
  simulate(only: [], () => tasks.map_index(racing.size, i => racing[i].send()))
}

pub fn count_saved(replies: [Reply]) -> Int { replies.count(reply => reply.status() == 200) }
