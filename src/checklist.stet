// Works out which jobs there are from the countries and the tasks. They come in a bundle for each
// subject, so a job is listed once however many countries need it.
import extra/text_order
import server/backend { User }
import ./rows { Country, Days, Job, JobKey, Subject, Task }
import ./state { JobAction, State }

pub type Status = reopened | unclaimed | claimed | finished

// A job as someone saw it when they decided what to do with it.
pub data ShownJob { id: JobKey, title: Text, revision: Int }

pub data ListedJob {
  shown: ShownJob,
  subject_name: Text,
  notes: Text,
  days: Days,
  status: Status,
  owner_id: Text?,
  owner: Text,
  reason: Text,              // Why it was reopened, if it was.
  actions: List<JobAction>,  // What the person who is looking may do with it.
}

pub data CountryTag { key id: Text, name: Text }

pub data Bundle { subject: Subject, name: Text, countries: List<CountryTag>, jobs: List<ListedJob> }

pub fn Bundle.is_for(self, country_id: Str) -> Bool { @countries.any(it => it.id == country_id) }

pub fn countries_by_name(db: State, user: User) -> List<(Text, Country)> {
  var countries = db.all_countries(user).map((id, country) => (copy id, copy country))
  text_order.sort_by(edit countries, entry => entry.1.name)
  countries
}

// The languages come first, then the currencies, and then the countries.
pub fn bundles(db: State, user: User) -> List<Bundle> {
  all_tasks = db.all_tasks(user)
  var found = Map<Subject, Bundle>()
  for (id, country) in countries_by_name(db, user) {
    for subject in country.subjects(id) {
      if not found.has(subject) {
        name = if subject.scope is :country { country.name } else { subject.id }
        jobs = jobs_for(db, user, all_tasks, subject, name)
        found[subject] = Bundle { subject, name, countries: [], jobs }
      }

      found[subject].countries.push(CountryTag { id, name: country.name })
    }
  }

  found.values().sorted_by(bundle => Int(bundle.subject.scope))
}

fn jobs_for(
  db: State,
  user: User,
  all_tasks: Map<Text, Task>,
  subject: Subject,
  name: Str,
) -> List<ListedJob> {
  var jobs = List<ListedJob>()
  for task_id, task in all_tasks {
    if task.scope == subject.scope {
      jobs.push(listed(db, user, (task_id, subject.id), task, name))
    }
  }

  jobs
}

fn listed(db: State, user: User, key: JobKey, task: Task, subject_name: Str) -> ListedJob {
  job = db.job(user, key)
  ListedJob {
    shown: ShownJob { id: key, title: task.title, revision: job.revision },
    subject_name,
    notes: task.notes,
    days: job.estimate else task.days,
    status: status_of(job),
    owner_id: job.owner_id,
    owner: if job.owner_id is some(id) { db.name_of(user, id) } else { "" },
    reason: if job.progress is :reopened(reason) { reason } else { "" },
    actions: state.job_actions(user, job),
  }
}

fn status_of(job: Job) -> Status {
  match job.progress {
    :to_do => if job.owner_id is none { :unclaimed } else { :claimed }
    :finished => :finished
    :reopened(_) => :reopened
  }
}
