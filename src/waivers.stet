// Waiving the jobs that a country doesn't need, and restoring them. A `country_id` of none means
// everywhere.
import calls { Seen }
import server/backend { Staff, Tx, User }
import ./checklist { Status }
import ./listing { JobVersion }
import ./rows {
  JobKey, Reason, Scope, Subject, Waiver, WaiverKey, country_of, everywhere, job_of, waiver_key,
}
import ./state { State, check_is_lead }
import ./work

export mutation waive(
  user: User,
  edit db: State,
  edit tx: Tx,
  seen: Seen<JobVersion>,
  country_id: Text?,
  reason: Reason,
) {
  claim db.differs_only_in_waivers_from(old db)
  claim if (old db).has_reopened(seen.value.id.0, seen.value.id.1) { fails }

  // No other country gains or loses a job, so none's days left or readiness can change.
  claim if country_id is some(id) {
    every other: Text {
      if other != id { db.has_same_needs_as(old db, other) }
    }
  }

  check_is_lead(tx, "waive a job")
  work.check_reason(reason)
  key = add_waiver(edit db, user, tx, seen, country_id, reason)
  db.record(edit tx, "waived {describe(db, user, key)}")
}

// Waives some of one task's jobs everywhere. If one is refused, nothing is saved.
export mutation waive_batch(
  user: User,
  edit db: State,
  edit tx: Tx,
  ticked: List<JobVersion>,
  reason: Reason,
) {
  check_is_lead(tx, "waive a job")
  work.check_reason(reason)
  task_id = ticked.first()?.id.0 else fail calls.invalid("Tick the jobs to waive.")
  if ticked.any(it => it.id.0 != task_id) { fail calls.invalid("Tick the jobs of just one task.") }
  for done, job in ticked {
    invariant db.has_revised_waivers_since(old db)
    invariant db.waiver_count() == (old db).waiver_count() + done

    _ = add_waiver(edit db, user, tx, Seen.of(job), none, reason)
  }

  task = db.task(user, task_id)
  jobs = ticked.size.with_noun("job", "jobs")
  db.record(
    edit tx,
    "waived {jobs} of “{task.title}”{if task.scope is :country { "" } else { " everywhere" }}",
  )
}

fn add_waiver(
  edit db: State,
  user: User,
  tx: Tx,
  seen: Seen<JobVersion>,
  country_id: Text?,
  reason: Reason,
) -> WaiverKey {
  key = checked_key(db, user, seen.value.id, country_id)
  _ = db.job_to_change(user, tx, seen.value.id, :waive)
  check_is_current(db, user, seen)
  if db.waiver(user, key) is not none {
    fail calls.invalid("The lead has already waived {describe(db, user, key)}.")
  }

  db.add_waiver(key, Waiver { reason, lead_id: tx.user_id })
  key
}

// Takes off one waiver, and leaves any others.
export mutation restore(
  user: User,
  edit db: State,
  edit tx: Tx,
  seen: Seen<JobVersion>,
  country_id: Text?,
) {
  claim db.differs_only_in_waivers_from(old db)
  claim if country_id is some(id) {
    every other: Text {
      if other != id { db.has_same_needs_as(old db, other) }
    }
  }

  check_is_lead(tx, "restore a job")
  key = checked_key(db, user, seen.value.id, country_id)
  check_is_current(db, user, seen)
  if db.waiver(user, key) is none {
    fail calls.invalid("Nobody has waived {describe(db, user, key)}.")
  }

  db.remove_waiver(key)
  db.record(edit tx, "restored {describe(db, user, key)}")
}

pub data Candidate { version: JobVersion, subject_name: Text, status: Status, is_needed: Bool }

pub data Candidates { jobs: List<Candidate>, already_waived: Int }

// A task's jobs, apart from those that are already waived everywhere.
export query candidates(staff: Staff, db: State, task_id: Text) -> Candidates {
  user = User.of_staff(staff)
  scope = db.task(user, task_id).scope
  bundles = checklist.bundles(db, user)
  jobs = bundles.filter_map(bundle => {
    job = try bundle.jobs.first_where(it => it.task_id == task_id)
    key: JobKey = (task_id, bundle.subject.id)
    if db.waiver(user, waiver_key(key, widest_place(key, scope))) is not none { return none }
    some(Candidate {
      version: listing.version(db, user, key),
      subject_name: bundle.name,
      status: job.status,
      is_needed: job.is_needed(),
    })
  })

  Candidates { already_waived: bundles.count(it => it.subject.scope == scope) - jobs.size, jobs }
}

// Where a job is waived when no country is named. That's everywhere for a shared job, but a
// country's own job is only ever waived for that country.
fn widest_place(job: JobKey, scope: Scope) -> Text? {
  (_, subject_id) = job
  if scope is :country { subject_id } else { none }
}

// A caller can send any job and any country, and a screen may still show one that has gone.
fn checked_key(db: State, user: User, job: JobKey, country_id: Text?) -> WaiverKey {
  scope = db.task_of_listed_job(user, job).scope
  id = country_id else widest_place(job, scope) else return waiver_key(job, none)
  country = db.country(user, id)

  // No country has the id that stands for everywhere, but a proof can't know that.
  if id == everywhere or not country.has_subject(id, Subject { scope, id: job.1 }) {
    fail calls.not_found("{country.name} doesn't have that job any more.")
  }

  waiver_key(job, id)
}

fn check_is_current(db: State, user: User, seen: Seen<JobVersion>) {
  id = seen.value.id
  seen.check_unchanged(
    listing.version(db, user, id),
    message: "{db.job_name(user, id)} has changed since you saw it. Check it, and try again.",
  )
}

// As in “Translate” for French in Switzerland.
fn describe(db: State, user: User, key: WaiverKey) -> Text {
  job = job_of(key)
  name = db.job_name(user, job)
  country_id = country_of(key) else return "{name} everywhere"
  is_own_job = job.1 == country_id
  if is_own_job { name } else { "{name} in {db.country(user, country_id).name}" }
}
