// How scenes have one person act while another is in the middle of something.
import tasks
import test_tabs { BrowserTab }
import server/scenarios { Call, Reply, wait }

// Sends the calls at the same moment, in each order that the simulation tries. The replies are in
// the order of the calls.
pub fn race(racing: [Call]) -> List<Reply> {
  simulate(only: [], () => tasks.map_index(racing.size, i => racing[i].send()))
}

pub fn count_saved(replies: [Reply]) -> Int { replies.count(reply => reply.status() == 200) }

// When a button is pressed, beside a change that's made elsewhere.
pub type Timing = before_page_hears | after_page_hears | on_its_way

// Presses the button, and has the server save `change` first. Once the press has been answered, it
// returns whatever `change` noted.
pub fn press_despite<T: Owned>(
  tab: BrowserTab,
  button: Str,
  timing: Timing,
  change: fn() -> T,
) -> T {
  if timing is :on_its_way {
    tab.set_network(:late_request(2s))
    tab.click(button)
  }

  noted = change()
  if timing is not :before_page_hears { let_pages_hear() }
  if timing is not :on_its_way { tab.click(button) }
  tab.set_network(:ok)
  noted
}

pub fn let_pages_hear() { wait(5s) }
