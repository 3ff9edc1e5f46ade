// What the server saves. The tables are private to this module, so every row is read through
// access.stet, and every change has to pass rules.stet. The parts in state/ each have one subject's
// edits, and the questions that those and the rules ask.
part access
part meaning
part rules
part state/activity
part state/countries
part state/jobs
part state/languages
part state/people
part state/waivers

import calls
import error
import server/backend { User }
import server/members
import server/saved_state { Tx }
import server/store
import ./job_rules
import ./lookalikes
import ./roles { Role }
import ./rows {
  Country, Event, Job, JobKey, Progress, Reason, Rename, Scope, Subject, Task, UserName, Waiver,
  WaiverKey, country_of, everywhere, job_of, waiver_key,
}
import ./spelling

pub type State {
  names: store.Table<Text, UserName> = store.Table(),  // by account id

  // The lead who last sent each one, under the id of whoever has yet to accept it. One that an
  // earlier release sent has no row.
  invitations: store.Table<Text, Text> = store.Table(),
  countries: store.Table<Text, Country> = store.Table(),  // by id
  language_names: store.Table<Text, Text> = store.Table(),  // by id, if it isn't called by that
  renames: store.Table<Int, Rename> = store.Table(),  // by how many came before it
  tasks: store.Table<Text, Task> = store.Table(),  // by id, which is the order they were made in
  jobs: store.Table<JobKey, Job, store.InMemory, JobIndexes> = store.Table(),
  waivers: store.Table<WaiverKey, Waiver, store.InMemory, WaiverIndexes> = store.Table(),

  // A job's goes up whenever its waivers change. It's apart from the job's own revision, so that a
  // waiver for one country doesn't stop someone from finishing the job for another.
  waiver_revisions: store.Table<JobKey, Int> = store.Table(),
  events: store.Table<Text, Event> = store.Table(),  // by id, so the oldest is first
}

pub State is store.Tables

data JobIndexes { waiting_on: store.Index<Text> }

JobIndexes is store.Indexes<JobKey, Job> {
  fn add_keys(edit self, _key: JobKey, job: Job) {
    if job.waits_on() is some(owner_id) { @waiting_on.add(owner_id) }
  }
}

data WaiverIndexes { country: store.Index<Text> }

WaiverIndexes is store.Indexes<WaiverKey, Waiver> {
  fn add_keys(edit self, key: WaiverKey, _waiver: Waiver) {
    // This is `country_of(key)`, written out since saved/ records an index's code and all it calls.
    if key.2 != everywhere { @country.add(key.2) }
  }
}

pub const database = saved_state.Database<State>.new()

// Users sign in with an email address that they've shown is theirs. Their session is in a cookie.
pub const store_options: saved_state.Options = saved_state.Options {
  members: members.Options {
    token_transport: :cookie,
    names: :confirmed_emails,
    top_role: Role.lead.rank(),  // This lets one lead remove another who has left.
  },
}
