// A job with all that a screen shows of it.
import server/backend { User }
import ./checklist { BriefJob, Bundle, Status }
import ./rows { Days, JobKey, waiver_key }
import ./state { JobAction, State }

// A job as someone saw it when they decided what to do with it.
pub data ShownJob { id: JobKey, title: Text, revision: Int }

// The same, for waiving or restoring it.
pub data JobVersion { id: JobKey, revision: Int, waiver_revision: Int }

pub fn version(db: State, user: User, id: JobKey) -> JobVersion {
  JobVersion {
    id,
    revision: db.job(user, id).revision,
    waiver_revision: db.waiver_revision(user, id),
  }
}

pub data ShownWaiver {
  country_id: Text?,  // This is none if it's waived everywhere.
  place: Text,        // This follows "Waived" or "Restore", as "everywhere" does.
  reason: Text,
  lead: Text,
  may_restore: Bool,
}

pub data ListedJob {
  shown: ShownJob,
  version: JobVersion,
  subject_name: Text,
  is_shared: Bool,  // This is false for a country's own job.
  notes: Text,
  days: Days,
  status: Status,
  owner_id: Text?,
  owner: Text,
  reason: Text,                // Why it was reopened, if it was.
  waivers: List<ShownWaiver>,  // Why it isn't needed on this screen, if it isn't.
  waived_count: Int,           // How many of its countries it's waived for.
  actions: List<JobAction>,    // What the person who is looking may do with it.
}

// `country_id` is the country whose checklist it's on, or none in a list across countries.
pub fn listed(
  db: State,
  user: User,
  bundle: Bundle,
  brief: BriefJob,
  country_id: Text?,
) -> ListedJob {
  key: JobKey = (brief.task_id, bundle.subject.id)
  (task, job) = (db.task(user, brief.task_id), db.job(user, key))
  ListedJob {
    shown: ShownJob { id: key, title: task.title, revision: job.revision },
    version: version(db, user, key),
    subject_name: bundle.name,
    is_shared: bundle.subject.scope is not :country,
    notes: task.notes,
    days: brief.days,
    status: brief.status,
    owner_id: brief.owner_id,
    owner: owner_name(db, user, brief),
    reason: if job.progress is :reopened(reason) { reason } else { "" },
    waivers: waivers_of(db, user, bundle, brief, country_id),
    waived_count: bundle.countries.size - brief.needed_by.size,
    actions: state.job_actions(user, job, brief.is_needed()),
  }
}

// A job can have a waiver for each of 250 countries, so a list across them gets just one.
fn waivers_of(
  db: State,
  user: User,
  bundle: Bundle,
  brief: BriefJob,
  country_id: Text?,
) -> List<ShownWaiver> {
  key: JobKey = (brief.task_id, bundle.subject.id)
  general = shown_waiver(db, user, key, none, "everywhere")
  if country_id is not none {
    return shown_waiver(db, user, key, country_id, "here") + general
  }

  if brief.is_needed() or not general.is_empty() { return general }
  first = bundle.countries[0]
  shown_waiver(db, user, key, first.id, "for {first.name}")
}

// The list is empty if there's no such waiver.
fn shown_waiver(
  db: State,
  user: User,
  key: JobKey,
  country_id: Text?,
  place: Str,
) -> List<ShownWaiver> {
  waiver = db.waiver(user, waiver_key(key, country_id)) else return []
  lead = db.name_of(user, waiver.lead_id)
  [
    ShownWaiver {
      country_id,
      place,
      reason: waiver.reason,
      lead,
      may_restore: state.may_restore(user),
    },
  ]
}

pub fn owner_name(db: State, user: User, job: BriefJob) -> Text {
  if job.owner_id is some(id) { db.name_of(user, id) } else { "" }
}
