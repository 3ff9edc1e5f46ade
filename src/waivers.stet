// Waiving the jobs that a country doesn't need, and restoring them. A `country_id` of none means
// everywhere.
import calls { Seen }
import server/backend { Tx, User }
import ./listing { JobVersion }
import ./rows { JobKey, Reason, Subject, Waiver, WaiverKey, everywhere }
import ./state { State, check_is_lead }
import ./work

export mutation waive(
  user: User,
  edit db: State,
  edit tx: Tx,
  seen: Seen<JobVersion>,
  country_id: Text?,
  reason: Reason,
) {
  check_is_lead(tx, "waive a job")
  work.check_reason(reason)
  key = waiver_key(db, user, seen.value.id, country_id)
  _ = db.job_to_change(user, tx, seen.value.id, :waive)
  check_is_current(db, user, seen)
  if db.waiver(user, key) is not none {
    fail calls.invalid("The lead has already waived {describe(db, user, key)}.")
  }

  db.add_waiver(key, Waiver { reason, lead_id: tx.user_id })
  db.record(edit tx, "waived {describe(db, user, key)}")
}

// Takes off one waiver, and leaves any others.
export mutation restore(
  user: User,
  edit db: State,
  edit tx: Tx,
  seen: Seen<JobVersion>,
  country_id: Text?,
) {
  check_is_lead(tx, "restore a job")
  key = waiver_key(db, user, seen.value.id, country_id)
  check_is_current(db, user, seen)
  if db.waiver(user, key) is none {
    fail calls.invalid("Nobody has waived {describe(db, user, key)}.")
  }

  db.remove_waiver(key)
  db.record(edit tx, "restored {describe(db, user, key)}")
}

// A caller can send any job and any country, and a screen may still show one that has gone.
fn waiver_key(db: State, user: User, job: JobKey, country_id: Text?) -> WaiverKey {
  scope = db.task_of_listed_job(user, job).scope
  id = country_id else return (job.0, job.1, if scope is :country { job.1 } else { everywhere })
  country = db.country(user, id)
  if not country.needs(id, Subject { scope, id: job.1 }) {
    fail calls.not_found("{country.name} doesn't have that job any more.")
  }

  (job.0, job.1, id)
}

fn check_is_current(db: State, user: User, seen: Seen<JobVersion>) {
  id = seen.value.id
  seen.check_unchanged(
    listing.version(db, user, id),
    message: "{db.job_name(user, id)} has changed since you saw it. Check it, and try again.",
  )
}

// As in “Translate” for French in Switzerland.
fn describe(db: State, user: User, key: WaiverKey) -> Text {
  name = db.job_name(user, (key.0, key.1))
  if key.2 == everywhere { return "{name} everywhere" }
  if key.2 == key.1 { name } else { "{name} in {db.country(user, key.2).name}" }
}
