// Waits for a change to the stored data, such as a job's outcome.
import error
import ./access { Analyst }
import ./state { database, State }

// A job seldom takes a second, so a request waits a while for it, and isn't turned away.
pub fn wait_while(is_waiting: pure fn(State) -> Bool fails error.Error, limit: Duration = 20s) {
  deadline = Clock.monotonic() + limit

  // A watch can come due early, so this looks again each time.
  while is_waiting(database.state()) {
    news = database.watch(state => not is_waiting(state))
    time_left = deadline - Clock.monotonic()
    if time_left <= 0s or not news.key.wait_until(time_left, () => news.is_due()) { return }
  }
}

pub fn wait_for_fit(analyst: Analyst, id: Str) {
  wait_while(state => {
    analyst.study(state, id).status is :closed and not state.results.has(analyst.key(id))
  })
}
