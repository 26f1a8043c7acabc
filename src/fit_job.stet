// The job that analyzes a study once it has closed. It's saved in the change that closes the study,
// so a crash can't leave one without results.
import cores
import error
import json { Json }
import tasks
import server/http
import server/jobs
import server/private_rows { Private }
import server/saved_state { Tx }
import server/store
import ./access
import ./analysis { Analysis }
import ./state { database, PanelistKey, State, StudyKey }

data WantedFit { analyst: Text, study: Text }
WantedFit is Json { is_saved = true }

data Fits {}

Fits is jobs.Queue {
  name = "fits"
  Value = WantedFit
}

pub fn add(edit tx: Tx, study: StudyKey) {
  Fits {}.add(edit tx, study.0, WantedFit { analyst: study.0, study: study.1 })
}

// The largest study takes seconds to fit, and holds all of its responses in memory meanwhile.
const options = jobs.Options {
  max_concurrent: 2,
  max_concurrent_per_owner: 1,
  try_timeout: 10m,
  limits: tasks.Limits { cpu: :total(5m) },
}

pub fn add_worker(edit router: http.Router<Text>) {
  router.background(() => Fits {}.run(database, :peer_per_owner, run, save, options))
}

// `panelists` is in the order of the analysis's verdicts.
data Fitted { panelists: List<PanelistKey>, analysis: Analysis }

// Returns none if the study has been deleted.
fn run(job: jobs.Job<WantedFit>) -> Fitted? {
  key = (job.value.analyst, job.value.study)
  closed = try store.read_state(database.state(), state => access.unseal(state, key))
  analyzed = cores.compute(() => analysis.analyze(closed.study, closed.responses))
    else fail error.unavailable("the fit was interrupted")
  Fitted { panelists: closed.panelists, analysis: analyzed }
}

fn save(edit state: State, edit _tx: Tx, wanted: WantedFit, outcome: Fitted?) {
  key = (wanted.analyst, wanted.study)
  fitted = outcome else return
  if not state.studies.has(key) { return }  // It was deleted during the fit.

  for at, panelist in fitted.panelists {
    state.verdicts.insert(panelist, Private(wanted.analyst, fitted.analysis.verdicts[at]))
  }

  state.results.insert(key, Private(wanted.analyst, fitted.analysis.results))
}
