// Tasks, and the jobs that they make.
part of state

pub fn State.add_task(edit self, id: Str, take task: Task) { @tasks.insert(id, task) }
pub fn State.put_task(edit self, id: Str, take task: Task) { @tasks.put(id, task) }
pub fn State.put_job(edit self, key: JobKey, take job: Job) { @jobs.put(key, job) }

pub fn State.remove_task(edit self, id: Str) {
  _ = @jobs.remove_range(:under(id))
  _ = @waivers.remove_range(:under(id))
  _ = @waiver_revisions.remove_range(:under(id))
  @tasks.remove(id)
}

// ## Which countries have a job, and which need it

// Whether this country is on the list and has the job, waived or not.
fn State.has_job(self, id: Str, key: JobKey) -> Bool {
  claim result == any scope: Scope {
    @has_task(key.0, scope) and @has_subject(id, Subject { scope, id: key.1 })
  }

  task = @tasks.get(key.0) else return false
  country = @countries.get(id) else return false
  country.has_subject(id, Subject { scope: task.scope, id: key.1 })
}

// Whether the task exists, and some country on the list has this job of it, waived or not.
fn State.is_listed(self, key: JobKey) -> Bool {
  claim result == any id: Text, scope: Scope {
    @has_task(key.0, scope) and @has_subject(id, Subject { scope, id: key.1 })
  }

  task = @tasks.get(key.0) else return false
  subject = Subject { scope: task.scope, id: key.1 }
  @countries.all().any(row => row.value().has_subject(row.key(), subject))
}

// The same, for a country that doesn't have it waived.
fn State.is_needed(self, key: JobKey) -> Bool {
  claim result == any id: Text, scope: Scope { @needs_job(id, key.0, Subject { scope, id: key.1 }) }

  task = @tasks.get(key.0) else return false
  subject = Subject { scope: task.scope, id: key.1 }
  @countries.all()
    .any(row => row.value().has_subject(row.key(), subject) and not @is_waived_for(row.key(), key))
}

// ## A person's unfinished jobs

// One person's are all freed by the change that disables them, and the store suits a change of up
// to about this many rows. It's at least 27 years of work.
pub const max_unfinished_jobs = 10_000

// Everyone who has an unfinished job. This reads one row for each, however many jobs they have.
fn State.people_with_work(self) -> List<Text> {
  var people = List<Text>()
  loop {
    next = @jobs.all_by(it => it.waiting_on).after(people.last()).limit(1).values()
    people.push(next.first()?.waits_on() else return people)
  }
}

// Frees someone's unfinished jobs, so that no launch waits on a person who has left.
pub fn State.free_jobs_of(edit self, owner_id: Str) {
  claim every key: JobKey { @jobs.row(key)?.waits_on() != owner_id }
  claim every key: JobKey {
    if (old @jobs).row(key)?.waits_on() != owner_id { @jobs.row(key) == (old @jobs).row(key) }
  }

  for key in @jobs.all().keys() {
    job = @jobs.get(key) else continue
    if job.owner_id == owner_id and not job.is_finished() {
      @jobs.put(key, Job { ..job, owner_id: none, revision: job.revision + 1 })
    }
  }
}
