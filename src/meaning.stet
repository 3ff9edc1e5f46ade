// What the brief's words mean, in terms of the saved rows. Claims are written with these, and no
// code runs them. They call none of the code's helpers, so a slip in one of those can't hide here
// too.
//
// A country *has* a job for each task and each of its subjects. It *needs* those that aren't waived
// for it. Names in the code keep to that too, so one that says "need" always counts waivers.
part of state

// Whether the country is on the list, and has this language or currency, or is this subject itself.
pub spec fn State.has_subject(self, country_id: Text, subject: Subject) -> Bool {
  country = @countries.row(country_id) else return false
  match subject.scope {
    :language => country.languages.has(subject.id)
    :currency => country.currencies.has(subject.id)
    :country => subject.id == country_id
  }
}

pub spec fn State.has_task(self, task_id: Text, scope: Scope) -> Bool {
  @tasks.row(task_id) is some(task) and task.scope == scope
}

// A job's own estimate if it has one, and otherwise its task's days.
pub spec fn State.days_of(self, task_id: Text, subject_id: Text) -> Int {
  if @jobs.row((task_id, subject_id)) is some(job) and job.estimate is some(days) { return days }
  if @tasks.row(task_id) is some(task) { task.days } else { 0 }
}

pub spec fn State.owner_of(self, task_id: Text, subject_id: Text) -> Text? {
  @jobs.row((task_id, subject_id))?.owner_id
}

pub spec fn State.has_finished(self, task_id: Text, subject_id: Text) -> Bool {
  @jobs.row((task_id, subject_id)) is some(job) and job.progress is :finished
}

pub spec fn State.has_reopened(self, task_id: Text, subject_id: Text) -> Bool {
  @jobs.row((task_id, subject_id)) is some(job) and job.progress is :reopened(_)
}

// Whether the job is waived for this country, there or everywhere.
pub spec fn State.has_waived(self, country_id: Text, task_id: Text, subject_id: Text) -> Bool {
  @waivers.row((task_id, subject_id, country_id)) is not none
    or @waivers.row((task_id, subject_id, everywhere)) is not none
}

// Whether the country has this job, and it isn't waived for it.
pub spec fn State.needs_job(self, country_id: Text, task_id: Text, subject: Subject) -> Bool {
  @has_subject(country_id, subject)
    and @has_task(task_id, subject.scope)
    and not @has_waived(country_id, task_id, subject.id)
}

spec fn State.is_settled(self, country_id: Text, task_id: Text, subject_id: Text) -> Bool {
  @has_finished(task_id, subject_id) or @has_waived(country_id, task_id, subject_id)
}

// Whether every job that the country needs is finished.
pub spec fn State.is_done(self, country_id: Text) -> Bool {
  every task_id: Text, subject: Subject {
    if @needs_job(country_id, task_id, subject) { @has_finished(task_id, subject.id) }
  }
}

pub spec fn State.needs_reopened_job(self, country_id: Text) -> Bool {
  any task_id: Text, subject: Subject {
    @needs_job(country_id, task_id, subject) and @has_reopened(task_id, subject.id)
  }
}

pub spec fn State.has_launched(self, country_id: Text) -> Bool {
  @countries.row(country_id) is some(country) and country.launched_at is not none
}

pub spec fn State.is_to_launch(self, country_id: Text) -> Bool {
  @countries.row(country_id) is some(country) and country.launched_at is none
}

pub spec fn State.language_called(self, id: Text) -> Text { @language_names.row(id) else id }

// Whether the two have the same countries, tasks, jobs and waivers, which every figure comes from.
pub spec fn State.has_same_plan_as(self, other: State) -> Bool {
  @differs_only_in_waivers_from(other) and @waivers.entries() == other.waivers.entries()
}

pub spec fn State.differs_only_in_waivers_from(self, other: State) -> Bool {
  @countries.entries() == other.countries.entries()
    and @tasks.entries() == other.tasks.entries()
    and @jobs.entries() == other.jobs.entries()
}

// Whether the country needs just the same jobs in both, and is ready in both or in neither.
pub spec fn State.has_same_needs_as(self, other: State, country_id: Text) -> Bool {
  @is_done(country_id) == other.is_done(country_id) and every task_id: Text, subject: Subject {
    @needs_job(country_id, task_id, subject) == other.needs_job(country_id, task_id, subject)
  }
}

// Whether this is a waiver for that country, of a job that it doesn't have.
spec fn State.has_lapsed(self, key: WaiverKey, country_id: Text) -> Bool {
  (task_id, subject_id, place) = key
  @waivers.row(key) is not none
    and place == country_id
    and country_id != everywhere
    and not (@tasks.row(task_id) is some(task)
      and @has_subject(country_id, Subject { scope: task.scope, id: subject_id }))
}

pub spec fn State.waiver_at(self, key: WaiverKey) -> Waiver? { @waivers.row(key) }

// The reason for this waiver, if it's one that the country gets by being added like the original.
pub spec fn State.reason_to_copy(self, original_id: Text, id: Text, key: WaiverKey) -> Reason? {
  (task_id, subject_id, place) = key
  task = @tasks.row(task_id) else return none
  if place != id or not @has_subject(id, Subject { scope: task.scope, id: subject_id }) {
    return none
  }

  if @has_reopened(task_id, subject_id) { return none }
  match task.scope {
    :language | :currency => @waivers.row((task_id, subject_id, original_id))?.reason
    :country => @waivers.row((task_id, original_id, original_id))?.reason
  }
}

// Whether this country is new, and every other country, task, job and waiver is as it was.
pub spec fn State.has_only_added(self, id: Text, earlier: State) -> Bool {
  earlier.countries.row(id) is none
    and @countries.differs_only_at(earlier.countries, id)
    and @tasks.entries() == earlier.tasks.entries()
    and @jobs.entries() == earlier.jobs.entries()
    and every key: WaiverKey {
      (_, _, place) = key
      place == id or @waivers.row(key) == earlier.waivers.row(key)
    }
}

pub spec fn State.waiver_count(self) -> Int { @waivers.size() }

// Whether waivers have only been added, each with a new revision, and no revision has gone down.
pub spec fn State.has_revised_waivers_since(self, earlier: State) -> Bool {
  (every job: JobKey { @waiver_revision_of(job) >= earlier.waiver_revision_of(job) })
    and every key: WaiverKey {
      (task_id, subject_id, _) = key
      @waivers.row(key) == earlier.waivers.row(key)
        or (earlier.waivers.row(key) is none
          and @waiver_revision_of((task_id, subject_id))
            > earlier.waiver_revision_of((task_id, subject_id)))
    }
}

spec fn State.waiver_revision_of(self, job: JobKey) -> Int { @waiver_revisions.row(job) else 0 }

pub spec fn State.task_rows(self) -> [(Text, Task)] { @tasks.entries() }

// Whether the list has each saved country once, under its id.
pub spec fn State.has_just_these_countries(self, listed: [(Text, Country)]) -> Bool {
  listed.all_distinct(entry => entry.0)
    and (every entry in listed { @countries.row(entry.0) == entry.1 })
    and every id: Text {
      if @countries.row(id) is not none {
        any entry in listed { entry.0 == id }
      }
    }
}
