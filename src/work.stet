// What people do with a job.
import calls { Edit, Seen }
import server/backend { Tx, User }
import ./listing { ShownJob }
import ./rows { Days, Job, JobKey, Reason }
import ./spelling
import ./state { JobAction, State, is_on_team, max_unfinished_jobs }

export mutation claim_job(user: User, edit db: State, edit tx: Tx, seen: Seen<ShownJob>) {
  job = next_revision(db, user, tx, seen, :claim)
  if not is_on_team(tx, tx.user_id) { fail calls.forbidden("You aren't on the team any more.") }
  check_has_room(db, user, tx.user_id)
  db.put_job(seen.value.id, Job { ..job, owner_id: tx.user_id })
  report(edit db, user, edit tx, "claimed", seen.value.id)
}

export mutation hand_back(user: User, edit db: State, edit tx: Tx, seen: Seen<ShownJob>) {
  job = next_revision(db, user, tx, seen, :hand_back)
  db.put_job(seen.value.id, Job { ..job, owner_id: none })
  report(edit db, user, edit tx, "handed back", seen.value.id)
}

export mutation finish(user: User, edit db: State, edit tx: Tx, seen: Seen<ShownJob>) {
  job = next_revision(db, user, tx, seen, :finish)
  db.put_job(seen.value.id, Job { ..job, progress: :finished })
  report(edit db, user, edit tx, "finished", seen.value.id)
}

// The job goes back to whoever finished it, unless they've left or have no room for it.
export mutation reopen(
  user: User,
  edit db: State,
  edit tx: Tx,
  seen: Seen<ShownJob>,
  reason: Reason,
) {
  job = next_revision(db, user, tx, seen, :reopen)
  check_reason(reason)
  finisher_id = job.owner_id else ""
  goes_back = is_on_team(tx, finisher_id) and db.has_room_for_a_job(user, finisher_id)
  owner_id = if goes_back { job.owner_id } else { none }
  db.put_job(seen.value.id, Job { ..job, owner_id, progress: :reopened(reason) })
  report(edit db, user, edit tx, "reopened", seen.value.id)
}

// An `owner_id` of none leaves the job for anyone to claim.
export mutation assign(
  user: User,
  edit db: State,
  edit tx: Tx,
  seen: Seen<ShownJob>,
  owner_id: Text?,
) {
  // With nothing to change, it doesn't matter what the lead last saw, or how busy the owner is.
  if db.job(user, seen.value.id).owner_id == owner_id {
    _ = db.task_of_listed_job(user, seen.value.id)
    _ = db.job_to_change(user, tx, seen.value.id, :assign)
    return
  }

  job = next_revision(db, user, tx, seen, :assign)
  if owner_id is some(id) {
    if not is_on_team(tx, id) {
      fail calls.invalid("That person isn't on the team any more.", field: "owner_id")
    }

    check_has_room(db, user, id)
  }

  db.put_job(seen.value.id, Job { ..job, owner_id })
  report(edit db, user, edit tx, "changed the owner of", seen.value.id)
}

// A job that's given its task's own days goes back to following the task.
export mutation estimate(
  user: User,
  edit db: State,
  edit tx: Tx,
  key: JobKey,
  change: Edit<Days>,
) -> Days {
  task = db.task_of_listed_job(user, key)
  job = db.job_to_change(user, tx, key, :estimate)
  days = change.over(job.estimate else task.days)
  db.put_job(key, Job { ..job, estimate: if days == task.days { none } else { days } })
  days
}

pub fn check_reason(reason: Reason) {
  if not spelling.is_visible(reason) {
    fail calls.invalid("Say why, in up to 200 characters.", field: "reason")
  }
}

fn check_has_room(db: State, user: User, owner_id: Text) {
  if not db.has_room_for_a_job(user, owner_id) {
    most = max_unfinished_jobs.with_commas()
    fail calls.invalid("Nobody can have more than {most} unfinished jobs.")
  }
}

fn report(edit db: State, user: User, edit tx: Tx, verb: Str, key: JobKey) {
  db.record(edit tx, "{verb} {db.job_name(user, key)}")
}

// Returns the job to change, if the caller may do that and has seen it as it is now. The revision
// is what stops a late Finish from undoing a newer Reopen.
fn next_revision(db: State, user: User, tx: Tx, seen: Seen<ShownJob>, action: JobAction) -> Job {
  id = seen.value.id
  task = db.task_of_listed_job(user, id)
  job = db.job_to_change(user, tx, id, action)
  seen.check_unchanged(ShownJob { id, title: task.title, revision: job.revision })
  Job { ..job, revision: job.revision + 1 }
}
