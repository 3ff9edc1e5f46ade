// A plan that's small enough to work out by hand. A language takes 8 + 2 days, a currency 5 and a
// country 3. So Switzerland starts with 28 days left, and each of the others with 18.
//
// The helpers here make the calls that a page would, and know countries and jobs by their names.
import calls { Edit, Seen }
import tasks
import extra/data_table
import server/scenarios { Reply, TestClient }
import ./account { signed_in }
import ./activity
import ./countries { CountryDetails, ShownCountry }
import ./job_lists
import ./languages { Language }
import ./launches
import ./listing { JobVersion, ListedJob, ShownJob }
import ./outlook { CountryOutlook }
import ./people { Person }
import ./roadmap
import ./rows { Days, Scope, Title }
import ./survey { Standing }
import ./task_list { TaskDetails }
import ./waivers
import ./work

// Austria as it's saved.
pub const austrias_details = CountryDetails {
  name: "Austria",
  languages: [Language { name: "German", origin: :saved("German") }],
  currencies: ["EUR"],
}

pub const austrias_jobs: [Str] = [
  "Translate for German",
  "Support for German",
  "Payouts for EUR",
  "Tax for Austria",
]

// Sets up the plan, and returns its lead.
pub fn planned() -> TestClient {
  lead = signed_in("lead")
  add_task(lead, :language, "Translate", 8)
  add_task(lead, :language, "Support", 2)
  add_task(lead, :currency, "Payouts", 5)
  add_task(lead, :country, "Tax", 3)
  add_country(lead, "Switzerland", ["German", "French"], "CHF")
  add_country(lead, "Mexico", ["Spanish"], "MXN")
  add_country(lead, "Germany", ["german"], "eur")
  add_country(lead, "France", ["French"], "EUR")
  add_country(lead, "Austria", ["German"], "EUR")
  lead
}

pub fn add_task(lead: TestClient, scope: Scope, title: Title, days: Days) {
  _ = lead.send(Server.task_list.add(scope, TaskDetails { title, days, notes: "" }))
}

// ## Countries

// These languages, as they're entered on a page that has heard of this many renames.
pub fn entered(names: [Text], renames_heard: Int = 0) -> List<Language> {
  names.map(name => Language { name, origin: :entered(renames_heard) })
}

// A form that's filled in on a page that's up to date.
pub fn filled_in(lead: TestClient, name: Str, names: [Text], currency: Str) -> CountryDetails {
  heard = lead.send(Server.languages.rename_count())
  CountryDetails { name, languages: entered(names, renames_heard: heard), currencies: [currency] }
}

pub fn add_country(lead: TestClient, name: Str, names: List<Text>, currency: Str) {
  _ = lead.send(Server.countries.add(filled_in(lead, name, names, currency)))
}

pub fn edit_country(lead: TestClient, name: Str, languages: List<Text>, currency: Str) {
  country = country_named(lead, name)
  edited = filled_in(lead, name, languages, currency)
  _ = lead.send(Server.countries.update(country.id, Edit.of(country.details, edited)))
}

pub fn remove_country(lead: TestClient, name: Str) {
  lead.send(Server.countries.remove(Seen.of(country_named(lead, name))))
}

pub fn launch(client: TestClient, name: Str) {
  client.send(Server.launches.mark(Seen.of(country_named(client, name))))
}

pub fn country_named(client: TestClient, name: Str) -> ShownCountry {
  listed = client.send(Server.countries.list())
  copy (listed.first_where(it => it.details.name == name) else panic("no such country"))
}

// ## Languages

pub fn languages_of(client: TestClient, country: Str) -> List<Text> {
  country_named(client, country).details.languages.map(it => it.name)
}

pub fn plan_languages(client: TestClient) -> List<Text> {
  all_jobs(client).filter(it => it.shown.title == "Translate").map(it => it.subject_name).sorted()
}

// The call that `rename_language` makes, for a test that sends it later.
pub fn renaming(client: TestClient, from: Str, to: Str) -> calls.ExportCall<Text> {
  id = job_named(client, "Translate for {from}").shown.id.1
  Server.languages.rename(id, Edit.of(Text(from), Text(to)))
}

pub fn rename_language(client: TestClient, from: Str, to: Str) {
  _ = client.send(renaming(client, from, to))
}

// ## Jobs

pub fn all_jobs(client: TestClient) -> List<ListedJob> {
  client.send(Server.job_lists.search(data_table.Query { page_size: 1000 })).rows.map(it => it.job)
}

pub fn checklist_of(client: TestClient, country: Str) -> List<ListedJob> {
  outlook_of(client, country).bundles.flat_map(it => it.jobs)
}

// Finds a job by a name such as "Translate for German".
pub fn job_named(client: TestClient, name: Str) -> ListedJob {
  jobs = all_jobs(client)
  copy (jobs.first_where(it => "{it.shown.title} for {it.subject_name}" == name)
    else panic("no such job"))
}

pub fn seen_job(client: TestClient, name: Str) -> Seen<ShownJob> {
  Seen.of(job_named(client, name).shown)
}

pub fn take_on(client: TestClient, name: Str) {
  client.send(Server.work.claim_job(seen_job(client, name)))
}

pub fn complete(client: TestClient, names: [Str]) {
  for name in names {
    take_on(client, name)
    client.send(Server.work.finish(seen_job(client, name)))
  }
}

pub fn send_back(client: TestClient, name: Str) {
  client.send(Server.work.reopen(seen_job(client, name), "It has mistakes"))
}

pub fn estimate_at(lead: TestClient, name: Str, days: Days) {
  job = job_named(lead, name)
  _ = lead.send(Server.work.estimate(job.shown.id, Edit.of(job.days, days)))
}

// All that can have happened to a job.
pub type History =
  | untouched
  | estimated
  | handed_back
  | claimed
  | finished
  | reopened
  | left_reopened

pub fn live_through(lead: TestClient, ann: TestClient, job: Str, history: History) {
  if history is :claimed | :handed_back { take_on(ann, job) }
  if history is :finished | :reopened | :left_reopened { complete(ann, [job]) }
  if history is :reopened | :left_reopened { send_back(ann, job) }
  if history is :handed_back | :left_reopened {
    ann.send(Server.work.hand_back(seen_job(ann, job)))
  }

  if history is :estimated { estimate_at(lead, job, 4) }
}

// ## Waivers

pub fn version_of(client: TestClient, job: Str) -> Seen<JobVersion> {
  Seen.of(job_named(client, job).version)
}

// A `country` of none means everywhere.
pub fn waive_for(client: TestClient, job: Str, country: Str?, reason: Str = "Not needed") {
  country_id = country.map(it => country_named(client, it).id)
  client.send(Server.waivers.waive(version_of(client, job), country_id, reason))
}

// Waives it for one country at a time, until none needs it.
pub fn waive_for_each(client: TestClient, job: Str) {
  found =
    client.send(Server.job_lists.search(data_table.Query { search: job.replace(" for ", " ") }))
  for country in found.rows[0].countries { waive_for(client, job, country.name) }
}

pub fn restore_for(client: TestClient, job: Str, country: Str?) {
  country_id = country.map(it => country_named(client, it).id)
  client.send(Server.waivers.restore(version_of(client, job), country_id))
}

// ## What the screens show

fn outlook_of(client: TestClient, country: Str) -> CountryOutlook {
  client.send(Server.outlook.for_country(country_named(client, country).id))
}

pub fn standing_of(client: TestClient, country: Str) -> Standing {
  outlook_of(client, country).standing
}

pub fn days_left(client: TestClient, countries: [Str]) -> List<Int> {
  countries.map(name => standing_of(client, name).days_left)
}

pub fn roadmap_days(client: TestClient) -> Int {
  client.send(Server.roadmap.suggested()).total.days
}

// Each turn of the launch order, as in "Austria 18".
pub fn roadmap_order(client: TestClient) -> List<Text> {
  client.send(Server.roadmap.suggested()).turns.map(it => "{it.country.name} {it.days}")
}

// The activity, newest first.
pub fn deeds(client: TestClient) -> List<Text> {
  client.send(Server.activity.latest()).map(it => it.deed)
}

pub data Snapshot {
  people: List<Person>,
  standings: List<Standing>,
  jobs: List<ListedJob>,
  deeds: List<Text>,
}

// For checking that a refused call has changed nothing.
pub fn all_that_is_shown(lead: TestClient) -> Snapshot {
  Snapshot {
    people: lead.send(Server.people.list()),
    standings: lead.send(Server.outlook.for_all()),
    jobs: all_jobs(lead),
    deeds: deeds(lead),
  }
}

// ## Races

// Makes two calls at nearly the same time. A simulation of a scene only tries about ten orders, so
// a race gives this several head starts, and gets that many for each. A negative one is the
// second's.
pub fn race(
  head_start_ms: Int,
  first: concurrent fn() -> Reply,
  second: concurrent fn() -> Reply,
) -> (Reply, Reply) {
  simulate(
    only: [],
    () => tasks.all(
      () => {
        _ = tasks.sleep(1ms * max(0, -head_start_ms))
        first()
      },
      () => {
        _ = tasks.sleep(1ms * max(0, head_start_ms))
        second()
      },
    ),
  )
}
