// The job that splits a closed study's panel into segments. It's saved in the change that asks for
// the split, so a crash can't leave one undone.
import cores
import error
import json { Json }
import tasks
import server/http
import server/jobs
import server/private_rows { Private }
import server/saved_state { Tx }
import server/store
import ./access { ClosedStudy }
import ./camp_search
import ./exclusions { Verdict }
import ./split { Panel, SegmentCount }
import ./state { database, SplitOutcome, State, StudyKey }
import ./waiting { wait_while }

data WantedSplit { analyst: Text, study: Text, count: SegmentCount }
WantedSplit is Json { is_saved = true }

// Splits have their own queue, so that a long one holds up no study's results.
data Splits {}

Splits is jobs.Queue {
  name = "splits"
  Value = WantedSplit
}

pub fn add(edit tx: Tx, study: StudyKey, count: SegmentCount) {
  Splits {}.add(edit tx, study.0, WantedSplit { analyst: study.0, study: study.1, count })
}

// With no clear camps, the largest study took 93 seconds to split, and up to 267 on a busy machine.
const options = jobs.Options {
  max_concurrent: 2,
  max_concurrent_per_owner: 1,
  try_timeout: 1h,
  limits: tasks.Limits { cpu: :total(30m) },
}

pub fn add_worker(edit router: http.Router<Text>) {
  router.background(() => Splits {}.run(database, :peer_per_owner, run, save, options))
}

// Returns none if the study has been deleted.
fn run(job: jobs.Job<WantedSplit>) -> SplitOutcome? {
  key = (job.value.analyst, job.value.study)
  (features, panel) = try store.read_state(database.state(), state => {
    // Which responses are used is only saved along with the results.
    if state.studies.has(key) and not state.results.has(key) { fail jobs.again_in(250ms) }

    closed = access.unseal(state, key) else return none
    (closed.study.design.features, used_panel(state, closed))
  })

  // Deleting the study stops the search, which would otherwise hold up the analyst's next one.
  (searched, _) = tasks.race(
    () => cores.compute(() => camp_search.find_split(features, panel, job.value.count)),
    () => wait_while(state => state.studies.has(key), limit: forever) catch _ {},
  )

  if not database.state().studies.has(key) { return none }
  found = searched else fail error.unavailable("the split was interrupted")
  if found is some(settled) { :found(settled) } else { :too_small }
}

fn used_panel(state: State, closed: ClosedStudy) -> Panel {
  var panel = Panel()
  for at, key in closed.panelists {
    if state.verdicts.get(key) == Private(key.0, Verdict.used) {
      panel[key.2] = closed.study.fitted_choices(closed.responses[at])
    }
  }

  panel
}

fn save(edit state: State, edit _tx: Tx, wanted: WantedSplit, outcome: SplitOutcome?) {
  key = (wanted.analyst, wanted.study, Int(wanted.count))
  reached = outcome else return
  if not state.studies.has((key.0, key.1)) { return }  // It was deleted during the split.

  if state.splits.get(key) == Private(wanted.analyst, SplitOutcome.pending) {
    state.splits.put(key, Private(wanted.analyst, reached))
  }
}
