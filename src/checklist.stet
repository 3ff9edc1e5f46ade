// Works out which jobs there are from the countries and the tasks. They come in a bundle for each
// subject, so a job is listed once however many countries need it.
import extra/text_order
import server/backend { User }
import ./rows { Country, Days, Job, Subject, Task }
import ./state { State }

pub type Status = reopened | unclaimed | claimed | finished

// A plan can have 300,000 jobs, so this has just what the figures and the filters need.
// listing.stet adds the words, for the few that a screen shows.
pub data BriefJob { task_id: Text, days: Days, status: Status, owner_id: Text? }

pub data CountryTag { key id: Text, name: Text }

pub data Bundle { subject: Subject, name: Text, countries: List<CountryTag>, jobs: List<BriefJob> }

pub fn Bundle.is_for(self, country_id: Str) -> Bool { @countries.any(it => it.id == country_id) }

pub fn countries_by_name(db: State, user: User) -> List<(Text, Country)> {
  var countries = db.all_countries(user).map((id, country) => (copy id, copy country))
  text_order.sort_by(edit countries, entry => entry.1.name)
  countries
}

// The languages come first, then the currencies, and then the countries.
pub fn bundles(db: State, user: User) -> List<Bundle> {
  all_tasks = db.all_tasks(user)
  var found = Map<Subject, List<CountryTag>>()
  for (id, country) in countries_by_name(db, user) {
    for subject in country.subjects(id) {
      found.get_or_insert(subject, []).push(CountryTag { id, name: country.name })
    }
  }

  var all = found.map((subject, countries) => Bundle {
    subject,
    name: if subject.scope is :country { countries[0].name } else { subject.id },
    countries,
    jobs: jobs_for(db, user, all_tasks, subject),
  })

  all.sort_by(bundle => Int(bundle.subject.scope))
  all
}

fn jobs_for(db: State, user: User, all_tasks: Map<Text, Task>, subject: Subject) -> List<BriefJob> {
  var jobs = List<BriefJob>()
  for task_id, task in all_tasks {
    if task.scope != subject.scope { continue }
    job = db.job(user, (task_id, subject.id))
    days = job.estimate else task.days
    jobs.push(BriefJob { task_id, days, status: status_of(job), owner_id: job.owner_id })
  }

  jobs
}

fn status_of(job: Job) -> Status {
  match job.progress {
    :to_do => if job.owner_id is none { :unclaimed } else { :claimed }
    :finished => :finished
    :reopened(_) => :reopened
  }
}
