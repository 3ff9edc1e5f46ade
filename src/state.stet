// What the server saves. The tables are private to this module, so every row is read through
// access.stet, and every change has to pass rules.stet.
part access
part meaning
part rules

import calls
import error
import server/backend { User }
import server/members
import server/saved_state { Tx }
import server/store
import ./job_rules
import ./lookalikes
import ./roles { Role }
import ./rows {
  Country, Event, Job, JobKey, Progress, Reason, Rename, Scope, Subject, Task, UserName, Waiver,
  WaiverKey, country_of, everywhere, job_of, waiver_key,
}
import ./spelling

pub type State {
  names: store.Table<Text, UserName> = store.Table(),  // by account id

  // The lead who last sent each one, under the id of whoever has yet to accept it. One that an
  // earlier release sent has no row.
  invitations: store.Table<Text, Text> = store.Table(),
  countries: store.Table<Text, Country> = store.Table(),  // by id
  language_names: store.Table<Text, Text> = store.Table(),  // by id, if it isn't called by that
  renames: store.Table<Int, Rename> = store.Table(),  // by how many came before it
  tasks: store.Table<Text, Task> = store.Table(),  // by id, which is the order they were made in
  jobs: store.Table<JobKey, Job, store.InMemory, JobIndexes> = store.Table(),
  waivers: store.Table<WaiverKey, Waiver, store.InMemory, WaiverIndexes> = store.Table(),

  // A job's goes up whenever its waivers change. It's apart from the job's own revision, so that a
  // waiver for one country doesn't stop someone from finishing the job for another.
  waiver_revisions: store.Table<JobKey, Int> = store.Table(),
  events: store.Table<Text, Event> = store.Table(),  // by id, so the oldest is first
}

pub State is store.Tables

data JobIndexes { waiting_on: store.Index<Text> }

JobIndexes is store.Indexes<JobKey, Job> {
  fn add_keys(edit self, _key: JobKey, job: Job) {
    if job.waits_on() is some(owner_id) { @waiting_on.add(owner_id) }
  }
}

data WaiverIndexes { country: store.Index<Text> }

WaiverIndexes is store.Indexes<WaiverKey, Waiver> {
  fn add_keys(edit self, key: WaiverKey, _waiver: Waiver) {
    // This is `country_of(key)`, written out since saved/ records an index's code and all it calls.
    if key.2 != everywhere { @country.add(key.2) }
  }
}

pub const database = saved_state.Database<State>.new()

// Users sign in with an email address that they've shown is theirs. Their session is in a cookie.
pub const store_options: saved_state.Options = saved_state.Options {
  members: members.Options {
    token_transport: :cookie,
    names: :confirmed_emails,
    top_role: Role.lead.rank(),  // This lets one lead remove another who has left.
  },
}

// Whether every job that the country needs is finished.
pub fn State.is_ready(self, id: Str, country: Country) -> Bool {
  // A rule and a mutation both call this, so only this claim would notice a mistake in it.
  claim result == every task_id: Text {
    if @tasks.row(task_id) is some(task) {
      match task.scope {
        :language => every language in country.languages { @is_settled(id, task_id, language) }
        :currency => every code in country.currencies { @is_settled(id, task_id, code) }
        :country => @is_settled(id, task_id, id)
      }
    }
  }

  claim if @countries.row(id) == country { result == @is_done(id) }

  prove if @countries.row(id) == country {
    (every it in country.languages { @has_subject(id, Subject { scope: :language, id: it }) })
      and (every code in country.currencies {
        @has_subject(id, Subject { scope: :currency, id: code })
      })
      and @has_subject(id, Subject { scope: :country, id })
  }

  @tasks.all().to_map().all((task_id, task) => {
    country.subject_ids(id, task.scope).all(it => {
      @jobs.get((task_id, it))?.progress == :finished or @is_waived_for(id, (task_id, it))
    })
  })
}

fn State.is_waived_for(self, country_id: Str, key: JobKey) -> Bool {
  @waivers.has(waiver_key(key, country_id)) or @waivers.has(waiver_key(key, none))
}

// Whether the task exists, and some country on the list has this job of it, waived or not.
fn State.is_listed(self, key: JobKey) -> Bool {
  claim result == any id: Text, scope: Scope {
    @has_task(key.0, scope) and @has_subject(id, Subject { scope, id: key.1 })
  }

  task = @tasks.get(key.0) else return false
  subject = Subject { scope: task.scope, id: key.1 }
  @countries.all().any(row => row.value().has_subject(row.key(), subject))
}

// The same, for a country that doesn't have it waived.
fn State.is_needed(self, key: JobKey) -> Bool {
  claim result == any id: Text, scope: Scope { @needs_job(id, key.0, Subject { scope, id: key.1 }) }

  task = @tasks.get(key.0) else return false
  subject = Subject { scope: task.scope, id: key.1 }
  @countries.all()
    .any(row => row.value().has_subject(row.key(), subject) and not @is_waived_for(row.key(), key))
}

// Whether this country is on the list and has the job, waived or not.
fn State.has_job(self, id: Str, key: JobKey) -> Bool {
  claim result == any scope: Scope {
    @has_task(key.0, scope) and @has_subject(id, Subject { scope, id: key.1 })
  }

  task = @tasks.get(key.0) else return false
  country = @countries.get(id) else return false
  country.has_subject(id, Subject { scope: task.scope, id: key.1 })
}

// A country's waivers of jobs that it no longer has.
fn State.lapsed_waivers(self, country_id: Text) -> List<WaiverKey> {
  // A rule and the mutations both call this, so only this claim would notice a mistake in it.
  claim every key: WaiverKey { result.has(key) == @has_lapsed(key, country_id) }

  @waivers
    .all_with_key(it => it.country, country_id)
    .keys()
    .filter(key => not @has_job(country_id, job_of(key)))
}

// Whether anyone but this person has the name. Those who are invited or disabled have names too.
pub fn State.is_anothers_name(self, id: Str, name: Str) -> Bool {
  // A rule and the mutations both call this, so only this claim would notice a mistake in it.
  claim result == any other_id: Text {
    other_id != id
      and @names.row(other_id) is some(other)
      and spelling.key(other) == spelling.key(name)
  }

  key = spelling.key(name)
  @names.all().to_map().any((other_id, other) => other_id != id and spelling.key(other) == key)
}

fn State.name_of_language(self, id: Str) -> Text { @language_names.get(id) else id }

// Work on a language outlasts its last country, so these come from the jobs and the waivers too.
fn State.language_ids(self, except_country: Str = "") -> Set<Text> {
  var ids = Set<Text>()
  for id, country in @countries.all().to_map() {
    if id == except_country { continue }
    for language_id in country.languages { _ = ids.add(language_id) }
  }

  for task_id, task in @tasks.all().to_map() {
    if task.scope is not :language { continue }
    for key in @jobs.all().under(task_id).keys() { _ = ids.add(key.1) }
    for key in @waivers.all().under(task_id).keys() { _ = ids.add(key.1) }
  }

  ids
}

// Everyone who has an unfinished job. This reads one row for each, however many jobs they have.
fn State.people_with_work(self) -> List<Text> {
  var people = List<Text>()
  loop {
    next = @jobs.all_by(it => it.waiting_on).after(people.last()).limit(1).values()
    people.push(next.first()?.waits_on() else return people)
  }
}

// ## Changing rows

// Someone may keep the name that they have, even if an earlier release saved it for two people.
pub fn State.put_name(edit self, id: Str, take name: UserName) {
  if not spelling.is_visible(name) { fail bad_name("Enter a name of up to 100 characters.") }
  if @names.get(id) == name { return }
  if @is_anothers_name(id, name) { fail bad_name("Someone else already has that name.") }
  @names.put(id, name)
}

// Start-up can't fail with a page's own kind of error.
fn bad_name(take reason: error.Sentence) -> error.Error {
  error.with_field(error.bad_request(reason), "name")
}

pub fn State.remove_name(edit self, id: Str) { @names.remove(id) }
pub fn State.put_invitation(edit self, id: Str, sender_id: Str) { @invitations.put(id, sender_id) }
pub fn State.remove_invitation(edit self, id: Str) { @invitations.remove(id) }

pub fn State.add_country(edit self, id: Str, take country: Country) {
  @countries.insert(id, country)
}

pub fn State.put_country(edit self, id: Str, take country: Country) { @countries.put(id, country) }
pub fn State.add_task(edit self, id: Str, take task: Task) { @tasks.insert(id, task) }
pub fn State.put_task(edit self, id: Str, take task: Task) { @tasks.put(id, task) }
pub fn State.put_job(edit self, key: JobKey, take job: Job) { @jobs.put(key, job) }

pub fn State.add_waiver(edit self, key: WaiverKey, take waiver: Waiver) {
  @waivers.insert(key, waiver)
  @revise_waivers(job_of(key))
}

pub fn State.remove_waiver(edit self, key: WaiverKey) {
  @waivers.remove(key)
  @revise_waivers(job_of(key))
}

// Gives a new country the original's own waivers, of the jobs that it has too. Returns how many.
pub fn State.copy_waivers(edit self, original_id: Text, id: Text, lead_id: Text) -> Int {
  require id != everywhere
  claim identical(self, State {
    ..old self,
    waivers: @waivers,
    waiver_revisions: @waiver_revisions,
  })

  claim every key: WaiverKey {
    @waivers.row(key)
      == if (old self).reason_to_copy(original_id, id, key) is some(reason) {
        Waiver { reason, lead_id }
      } else {
        (old @waivers).row(key)
      }
  }

  claim @has_revised_waivers_since(old self)
  claim @waiver_count() == (old self).waiver_count() + result

  copies = @waivers_to_copy(original_id, id)
  for done, (key, reason) in copies {
    invariant @has_revised_waivers_since(old self)
    invariant @waiver_count() == (old self).waiver_count() + done
    invariant every i in 0..done {
      @waivers.row(copies[i].0) == Waiver { reason: copies[i].1, lead_id }
    }

    invariant every other: WaiverKey {
      (old self).reason_to_copy(original_id, id, other) is not none
        or @waivers.row(other) == (old @waivers).row(other)
    }

    if not spelling.is_visible(reason) { panic("no waiver is saved with an invisible reason") }
    @add_waiver(key, Waiver { reason, lead_id })
  }

  copies.size
}

fn State.waivers_to_copy(self, original_id: Text, id: Text) -> List<(WaiverKey, Reason)> {
  claim every key: WaiverKey, reason: Reason {
    result.has((key, reason)) == (@reason_to_copy(original_id, id, key) == reason)
  }

  var copies = List<(WaiverKey, Reason)>()
  task_ids = @tasks.all().keys()
  for done, task_id in task_ids {
    invariant every key: WaiverKey, reason: Reason {
      copies.has((key, reason))
        == (task_ids[..done].has(key.0) and @reason_to_copy(original_id, id, key) == reason)
    }

    copies.append(@task_waivers_to_copy(original_id, id, task_id))
  }

  copies
}

fn State.task_waivers_to_copy(
  self,
  original_id: Text,
  id: Text,
  task_id: Text,
) -> List<(WaiverKey, Reason)> {
  claim every key: WaiverKey, reason: Reason {
    result.has((key, reason))
      == (key.0 == task_id and @reason_to_copy(original_id, id, key) == reason)
  }

  task = @tasks.get(task_id) else panic("the task exists")
  country = @countries.get(id) else panic("the country has been added")
  country.subject_ids(id, task.scope).filter_map(subject_id => {
    job: JobKey = (task_id, subject_id)

    // A copy is a new waiver, so it would let the country launch in spite of the reopening.
    if @jobs.get(job)?.progress is some(:reopened(_)) { return none }
    source: JobKey = (task_id, if task.scope is :country { original_id } else { subject_id })
    waiver = try @waivers.get(waiver_key(source, original_id))
    some((waiver_key(job, id), waiver.reason))
  })
}

pub fn State.end_lapsed_waivers(edit self, country_id: Text) {
  claim identical(self, State {
    ..old self,
    waivers: @waivers,
    waiver_revisions: @waiver_revisions,
  })

  claim every key: WaiverKey {
    @waivers.row(key)
      == if (old self).has_lapsed(key, country_id) { none } else { (old @waivers).row(key) }
  }

  claim @lapsed_waivers(country_id).is_empty()

  lapsed = @lapsed_waivers(country_id)
  for done, key in lapsed {
    invariant every other: WaiverKey {
      @waivers.row(other)
        == if lapsed[..done].has(other) { none } else { (old @waivers).row(other) }
    }

    @remove_waiver(key)
  }
}

fn State.revise_waivers(edit self, key: JobKey) {
  @waiver_revisions.put(key, (@waiver_revisions.get(key) else 0) + 1)
}

// Returns the id for a language that's new to the plan. That's its name, unless it's the id of one
// that has since been renamed.
pub fn State.add_language(edit self, edit tx: Tx, name: Str) -> Text {
  if @name_of_language(name) == name { return name }
  id = tx.new_id()
  @language_names.insert(id, name)
  id
}

pub fn State.rename_language(edit self, id: Str, take name: Text, twins: [Text] = []) {
  @renames.insert(@renames.size(), Rename { language_id: id, was: @name_of_language(id), twins })
  @language_names.put(id, name)
}

// Work on its languages and currencies is kept, and counts again if another country needs it.
pub fn State.remove_country(edit self, id: Str) {
  if not @countries.has(id) { return }
  @countries.remove(id)
  @end_lapsed_waivers(id)
  tasks = @tasks.all().to_list()
  for done, (task_id, task) in tasks {
    invariant every i in 0..done {
      if tasks[i].1.scope is :country { @jobs.row((tasks[i].0, id)) is none }
    }

    if task.scope is :country {
      @jobs.remove((task_id, id))
      @waiver_revisions.remove((task_id, id))
    }
  }
}

pub fn State.remove_task(edit self, id: Str) {
  _ = @jobs.remove_range(:under(id))
  _ = @waivers.remove_range(:under(id))
  _ = @waiver_revisions.remove_range(:under(id))
  @tasks.remove(id)
}

// One person's are all freed by the change that disables them, and the store suits a change of up
// to about this many rows. It's at least 27 years of work.
pub const max_unfinished_jobs = 10_000

// Frees someone's unfinished jobs, so that no launch waits on a person who has left.
pub fn State.free_jobs_of(edit self, owner_id: Str) {
  claim every key: JobKey { @jobs.row(key)?.waits_on() != owner_id }
  claim every key: JobKey {
    if (old @jobs).row(key)?.waits_on() != owner_id { @jobs.row(key) == (old @jobs).row(key) }
  }

  for key in @jobs.all().keys() {
    job = @jobs.get(key) else continue
    if job.owner_id == owner_id and not job.is_finished() {
      @jobs.put(key, Job { ..job, owner_id: none, revision: job.revision + 1 })
    }
  }
}

const events_kept = 8

pub fn State.record(edit self, edit tx: Tx, deed: Str) {
  @events.insert(tx.new_id(), Event { actor_id: tx.user_id, deed, at: tx.now })
  if @events.size() > events_kept { @events.remove(@events.all().keys()[0]) }
}
