// One panelist's response. Its choices are private, so other modules can add to them, but can't
// change them, and can only get them out by `read_choices`.
import server/store

pub type Response {
  pub readonly started_at: Moment,
  pub readonly last_active_at: Moment,
  choices: List<u8>,  // The position of the chosen offer in each set so far.
}

pub Response is store.Row

pub fn Response.new(now: Moment) -> Response {
  Response { started_at: now, last_active_at: now, choices: [] }
}

pub fn Response.choice_count(self) -> Size { @choices.size }

pub fn Response.choose(edit self, position: u8, now: Moment) {
  claim @choices == old @choices + [position] and @started_at == old @started_at

  @choices.push(position)
  @last_active_at = now
}

// Only access.unseal and the rules on saved data call this, which main.stet claims. Don't add
// another method whose answer depends on what was chosen.
pub fn Response.read_choices(self) -> [u8] { @choices }

pub type Progress = invited | started | finished

pub fn progress(response: Response?, set_count: Size) -> Progress {
  started = response else return :invited
  if started.choice_count() < set_count { :started } else { :finished }
}
