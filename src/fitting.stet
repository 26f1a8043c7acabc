// The jobs that analyze a study once it has closed, and split it into segments. Each is saved in
// the change that calls for it, so a crash can't leave a closed study without results, or a split
// undone.
import cores
import error
import json { Json }
import tasks
import server/http
import server/jobs
import server/private_rows { Private }
import server/saved_state { Tx }
import server/store
import ./access { ClosedStudy }
import ./analysis { Analysis }
import ./camp_search
import ./exclusions { Verdict }
import ./split { Panel, SegmentCount }
import ./state { database, PanelistKey, SplitOutcome, State, StudyKey }

data Wanted { analyst: Text, study: Text }
Wanted is Json { is_saved = true }

data Fits {}

Fits is jobs.Queue {
  name = "fits"
  Value = Wanted
}

pub fn add_job(edit tx: Tx, study: StudyKey) {
  Fits {}.add(edit tx, study.0, Wanted { analyst: study.0, study: study.1 })
}

// The largest study takes seconds to fit, and holds all of its responses in memory meanwhile.
const options = jobs.Options {
  max_concurrent: 2,
  max_concurrent_per_owner: 1,
  try_timeout: 10m,
  limits: tasks.Limits { cpu: :total(5m) },
}

// The largest takes about a minute to split, if it has no clear camps.
const split_options = jobs.Options {
  ..options,
  try_timeout: 1h,
  limits: tasks.Limits { cpu: :total(30m) },
}

pub fn add_workers(edit router: http.Router<Text>) {
  router.background(() => Fits {}.run(database, :peer_per_owner, fit, save, options))
  router.background(
    () => Splits {}.run(database, :peer_per_owner, find_split, save_split, split_options)
  )
}

// A job seldom takes a second, so a request waits a while for it, and isn't turned away.
pub fn wait_while(is_waiting: pure fn(State) -> Bool fails error.Error, limit: Duration = 20s) {
  deadline = Clock.monotonic() + limit

  // A watch can come due early, so this looks again each time.
  while is_waiting(database.state()) {
    news = database.watch(state => not is_waiting(state))
    time_left = deadline - Clock.monotonic()
    if time_left <= 0s or not news.key.wait_until(time_left, () => news.is_due()) { return }
  }
}

// `panelists` is in the order of the analysis's verdicts.
data Fitted { panelists: List<PanelistKey>, analysis: Analysis }

// Returns none if the study has been deleted.
fn fit(job: jobs.Job<Wanted>) -> Fitted? {
  key = (job.value.analyst, job.value.study)
  closed = try store.read_state(database.state(), state => access.unseal(state, key))
  analyzed = cores.compute(() => analysis.analyze(closed.study, closed.responses))
    else fail error.unavailable("the fit was interrupted")
  Fitted { panelists: closed.panelists, analysis: analyzed }
}

fn save(edit state: State, edit _tx: Tx, wanted: Wanted, outcome: Fitted?) {
  key = (wanted.analyst, wanted.study)
  fitted = outcome else return
  if not state.studies.has(key) { return }  // It was deleted during the fit.

  for at, panelist in fitted.panelists {
    state.verdicts.insert(panelist, Private(wanted.analyst, fitted.analysis.verdicts[at]))
  }

  state.results.insert(key, Private(wanted.analyst, fitted.analysis.results))
}

data WantedSplit { analyst: Text, study: Text, count: SegmentCount }
WantedSplit is Json { is_saved = true }

// Splits have their own queue, so that a long one holds up no study's results.
data Splits {}

Splits is jobs.Queue {
  name = "splits"
  Value = WantedSplit
}

pub fn add_split_job(edit tx: Tx, study: StudyKey, count: SegmentCount) {
  Splits {}.add(edit tx, study.0, WantedSplit { analyst: study.0, study: study.1, count })
}

// Returns none if the study has been deleted.
fn find_split(job: jobs.Job<WantedSplit>) -> SplitOutcome? {
  key = (job.value.analyst, job.value.study)
  (features, panel) = try store.read_state(database.state(), state => {
    // Which responses are used is only saved along with the results.
    if state.studies.has(key) and not state.results.has(key) { fail jobs.again_in(250ms) }

    closed = access.unseal(state, key) else return none
    (closed.study.design.features, used_panel(state, closed))
  })

  // Deleting the study stops the search, which would otherwise hold up the analyst's next one.
  (searched, _) = tasks.race(
    () => cores.compute(() => camp_search.find_split(features, panel, job.value.count)),
    () => wait_while(state => state.studies.has(key), limit: forever) catch _ {},
  )

  if not database.state().studies.has(key) { return none }
  found = searched else fail error.unavailable("the split was interrupted")
  if found is some(settled) { :found(settled) } else { :too_small }
}

fn used_panel(state: State, closed: ClosedStudy) -> Panel {
  var panel = Panel()
  for at, key in closed.panelists {
    if state.verdicts.get(key) == Private(key.0, Verdict.used) {
      panel[key.2] = closed.study.fitted_choices(closed.responses[at])
    }
  }

  panel
}

fn save_split(edit state: State, edit _tx: Tx, wanted: WantedSplit, outcome: SplitOutcome?) {
  key = (wanted.analyst, wanted.study, Int(wanted.count))
  reached = outcome else return
  if not state.studies.has((key.0, key.1)) { return }  // It was deleted during the split.

  if state.splits.get(key) == Private(wanted.analyst, SplitOutcome.pending) {
    state.splits.put(key, Private(wanted.analyst, reached))
  }
}
