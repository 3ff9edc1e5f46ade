// Works out which jobs there are from the countries and the tasks. They come in a bundle for each
// subject, so a job is listed once however many countries have it.
import extra/text_order
import server/backend { User }
import ./rows { Country, Days, Job, JobKey, Subject, Task }
import ./state { State }

pub type Status = reopened | unclaimed | claimed | finished

// A plan can have 300,000 jobs, so this has just what the figures and the filters need.
// listing.stet adds the words, for the few that a screen shows.
pub data BriefJob {
  task_id: Text,
  days: Days,
  status: Status,
  owner_id: Text?,
  needed_by: List<Text>,  // The ids of its bundle's countries, less those that it's waived for.
}

pub fn BriefJob.is_needed(self) -> Bool { not @needed_by.is_empty() }

pub data CountryTag { key id: Text, name: Text }

pub data Bundle { subject: Subject, name: Text, countries: List<CountryTag>, jobs: List<BriefJob> }

pub fn Bundle.is_for(self, country_id: Str) -> Bool { @countries.any(it => it.id == country_id) }

pub fn countries_by_name(db: State, user: User) -> List<(Text, Country)> {
  claim db.has_just_these_countries(result)

  var countries = db.countries_in_order(user)
  text_order.sort_by(edit countries, entry => entry.1.name)
  countries
}

pub fn bundles(db: State, user: User) -> List<Bundle> {
  claim is_checklist_of(result, db)

  (countries, tasks) = (countries_by_name(db, user), db.tasks_in_order(user))
  subjects_of(countries).map(subject => {
    tags = tags_for(countries, subject)
    Bundle {
      subject,
      name: match subject.scope {
        :language => db.language_name(user, subject.id)
        :currency => subject.id
        :country => tags[0].name
      },
      countries: tags,
      jobs: jobs_for(db, user, tasks, subject, tags.map(it => it.id)),
    }
  })
}

// The languages come first, then the currencies, and then the countries.
fn subjects_of(countries: [(Text, Country)]) -> List<Subject> {
  claim result.all_distinct(it => it)
  claim every subject: Subject {
    result.has(subject) == any entry in countries { entry.1.has_subject(entry.0, subject) }
  }

  subjects = Set.of(countries.flat_map(entry => entry.1.subjects(entry.0))).keys()
  subjects.sorted_by(subject => Int(subject.scope))
}

fn tags_for(countries: [(Text, Country)], subject: Subject) -> List<CountryTag> {
  claim if countries.all_distinct(entry => entry.0) { result.all_distinct(it => it.id) }
  claim every entry in countries {
    if entry.1.has_subject(entry.0, subject) {
      any tag in result { tag.id == entry.0 }
    }
  }

  claim every tag in result {
    any entry in countries { entry.0 == tag.id and entry.1.has_subject(entry.0, subject) }
  }

  countries
    .filter(entry => entry.1.has_subject(entry.0, subject))
    .map(entry => CountryTag { id: entry.0, name: entry.1.name })
}

fn jobs_for(
  db: State,
  user: User,
  tasks: [(Text, Task)],
  subject: Subject,
  country_ids: [Text],
) -> List<BriefJob> {
  proved require tasks == db.task_rows()
  proved require every id: Text { country_ids.has(id) == db.has_subject(id, subject) }
  claim are_jobs_of(result, db, subject)

  tasks.filter(entry => entry.1.scope == subject.scope).map(((task_id, task)) => {
    key: JobKey = (task_id, subject.id)
    job = db.job(user, key)
    days = job.estimate else task.days
    BriefJob {
      task_id,
      days,
      status: status_of(job),
      owner_id: job.owner_id,
      needed_by: db.not_waived_for(user, key, country_ids),
    }
  })
}

fn status_of(job: Job) -> Status {
  match job.progress {
    :to_do => if job.owner_id is none { :unclaimed } else { :claimed }
    :finished => :finished
    :reopened(_) => :reopened
  }
}

// ## What the list has

// There's one bundle for each subject that some country has, whatever is waived, and no others.
pub spec fn is_checklist_of(bundles: [Bundle], db: State) -> Bool {
  bundles.all_distinct(it => it.subject)
    and (every id: Text, subject: Subject {
      if db.has_subject(id, subject) {
        any bundle in bundles { bundle.subject == subject }
      }
    })
    and every bundle in bundles {
      are_countries_of(bundle.countries, db, bundle.subject)
        and are_jobs_of(bundle.jobs, db, bundle.subject)
    }
}

// A bundle names each country that has its subject once, and no others.
pub spec fn are_countries_of(countries: [CountryTag], db: State, subject: Subject) -> Bool {
  not countries.is_empty() and countries.all_distinct(it => it.id) and every id: Text {
    db.has_subject(id, subject) == any tag in countries { tag.id == id }
  }
}

// It has one job for each task of its scope, as that job is saved.
pub spec fn are_jobs_of(jobs: [BriefJob], db: State, subject: Subject) -> Bool {
  jobs.all_distinct(it => it.task_id)
    and (every task_id: Text {
      db.has_task(task_id, subject.scope) == any job in jobs { job.task_id == task_id }
    })
    and (every job in jobs { job.is_as_saved(db, subject.id) })
    and every job in jobs {
      every id: Text {
        job.needed_by.has(id) == db.needs_job(id, job.task_id, subject)
      }
    }
}

pub spec fn BriefJob.is_as_saved(self, db: State, subject_id: Text) -> Bool {
  @days == db.days_of(@task_id, subject_id)
    and @owner_id == db.owner_of(@task_id, subject_id)
    and (@status is :finished) == db.has_finished(@task_id, subject_id)
    and (@status is :reopened) == db.has_reopened(@task_id, subject_id)
    and (if @status is :claimed | :unclaimed { (@status is :claimed) == (@owner_id is not none) })
}

// What a country's bundles say of it is what the saved rows say.
pub proof fn tells_if_done(bundles: [Bundle], db: State, id: Text) {
  require is_checklist_of(bundles, db)
  claim db.is_done(id) == every bundle in bundles {
    every job in bundle.jobs {
      if bundle.is_for(id) and job.needed_by.has(id) { job.status is :finished }
    }
  }
}

pub proof fn tells_if_reopened(bundles: [Bundle], db: State, id: Text) {
  require is_checklist_of(bundles, db)
  claim db.needs_reopened_job(id) == any bundle in bundles {
    bundle.is_for(id)
      and any job in bundle.jobs { job.needed_by.has(id) and job.status is :reopened }
  }
}
