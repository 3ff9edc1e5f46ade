// A job with all that a screen shows of it.
import server/backend { User }
import ./checklist { BriefJob, Bundle, Status }
import ./rows { Days, JobKey }
import ./state { JobAction, State }

// A job as someone saw it when they decided what to do with it.
pub data ShownJob { id: JobKey, title: Text, revision: Int }

// The same, for waiving or restoring it.
pub data JobVersion { id: JobKey, revision: Int, waiver_revision: Int }

pub fn version(db: State, user: User, id: JobKey) -> JobVersion {
  JobVersion {
    id,
    revision: db.job(user, id).revision,
    waiver_revision: db.waiver_revision(user, id),
  }
}

pub data ListedJob {
  shown: ShownJob,
  version: JobVersion,
  subject_name: Text,
  notes: Text,
  days: Days,
  status: Status,
  owner_id: Text?,
  owner: Text,
  reason: Text,              // Why it was reopened, if it was.
  actions: List<JobAction>,  // What the person who is looking may do with it.
}

pub fn listed(db: State, user: User, bundle: Bundle, brief: BriefJob) -> ListedJob {
  key: JobKey = (brief.task_id, bundle.subject.id)
  (task, job) = (db.task(user, brief.task_id), db.job(user, key))
  ListedJob {
    shown: ShownJob { id: key, title: task.title, revision: job.revision },
    version: version(db, user, key),
    subject_name: bundle.name,
    notes: task.notes,
    days: brief.days,
    status: brief.status,
    owner_id: brief.owner_id,
    owner: owner_name(db, user, brief),
    reason: if job.progress is :reopened(reason) { reason } else { "" },
    actions: state.job_actions(user, job),
  }
}

pub fn owner_name(db: State, user: User, job: BriefJob) -> Text {
  if job.owner_id is some(id) { db.name_of(user, id) } else { "" }
}
