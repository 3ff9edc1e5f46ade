// Who may see and do what. Everyone who has an account was invited to the team, and may see the
// whole plan. So each way to read a row takes a `User`, which only signing in can supply.
part of state

pub fn State.name_of(self, _user: User, id: Str) -> Text { @names.get(id) else "" }

pub fn State.all_countries(self, _user: User) -> Map<Text, Country> { @countries.all().to_map() }

pub fn State.countries_in_order(self, _user: User) -> List<(Text, Country)> {
  claim @has_just_these_countries(result)

  @countries.all().to_list()
}

pub fn State.country(self, _user: User, id: Str) -> Country {
  @countries.get(id) else fail calls.not_found("That country is no longer on the list.")
}

pub fn State.language_name(self, _user: User, id: Str) -> Text { @name_of_language(id) }

// The languages that a country has, or that have work or waivers saved. Each name is under its id.
pub fn State.all_languages(self, _user: User, except_country: Str = "") -> Map<Text, Text> {
  Map.of(@language_ids(except_country).keys(), id => (id, @name_of_language(id)))
}

pub fn State.rename_count(self, _user: User) -> Int { @renames.size() }

// Those after the first `count`, oldest first.
pub fn State.renames_after(self, _user: User, count: Int) -> List<Rename> {
  @renames.all().from(count).values()
}

pub fn State.all_tasks(self, _user: User) -> Map<Text, Task> { @tasks.all().to_map() }

pub fn State.task(self, _user: User, id: Str) -> Task {
  @tasks.get(id) else fail calls.not_found("That task has been removed.")
}

pub fn State.tasks_in_order(self, _user: User) -> List<(Text, Task)> { @tasks.all().to_list() }

pub fn State.all_events(self, _user: User) -> Map<Text, Event> { @events.all().to_map() }

// `deed` finishes the sentence that anyone else is refused with.
pub fn check_is_lead(tx: Tx, deed: Str) {
  claim succeeds == roles.is_lead(tx.role)

  if not roles.is_lead(tx.role) { fail calls.forbidden("Only the lead can {deed}.") }
}

// Someone who has been invited counts, until they're disabled or that's withdrawn.
pub fn is_on_team(tx: Tx, id: Str) -> Bool {
  // The rules and the mutations both call this, so only this claim would notice a mistake in it.
  claim result == (tx.members.get(id) is some(member) and not member.disabled)

  tx.members.get(id)?.disabled == false
}

// ## Invitations

pub fn State.sender_of_invitation(self, _user: User, id: Str) -> Text? { @invitations.get(id) }

// Whether this person was last invited by someone who is now disabled, or no longer a lead.
pub fn State.has_void_invitation(self, accounts: members.Members, id: Str) -> Bool {
  // A rule and a mutation both call this, so only this claim would notice a mistake in it.
  claim result
    == (@invitations.row(id) is some(sender_id)
      and not (accounts.get(sender_id) is some(it) and roles.is_lead(it.role) and not it.disabled))

  inviter_id = @invitations.get(id) else return false
  sender = accounts.get(inviter_id) else return true
  sender.disabled or not roles.is_lead(sender.role)
}

// ## Jobs

pub fn State.job(self, _user: User, key: JobKey) -> Job { @jobs.get(key) else Job {} }

// As in “Translate” for German.
pub fn State.job_name(self, user: User, key: JobKey) -> Text {
  task = @task(user, key.0)
  subject = match task.scope {
    :language => @name_of_language(key.1)
    :currency => key.1
    :country => @countries.get(key.1)?.name else "a removed country"
  }

  "“{task.title}” for {subject}"
}

pub fn State.count_unfinished_jobs(self, _user: User, owner_id: Text) -> Int {
  @jobs.count_by(it => it.waiting_on, owner_id)
}

pub fn State.has_room_for_a_job(self, _user: User, owner_id: Text) -> Bool {
  @jobs.count_by(it => it.waiting_on, owner_id) < max_unfinished_jobs
}

// A caller can send any key, and a screen may still show a job whose last country has gone.
pub fn State.task_of_listed_job(self, user: User, key: JobKey) -> Task {
  task = @task(user, key.0)
  if not @is_listed(key) {
    fail calls.not_found("No country needs {@job_name(user, key)} any more.")
  }

  task
}

pub type JobAction = claim | hand_back | finish | reopen | assign | estimate | waive

type Holder = nobody | caller | someone_else

type Refusal =
  | already_finished
  | not_finished
  | already_claimed
  | not_claimed
  | not_theirs
  | not_lead
  | reopened
  | waived

// The first row that matches wins. A job isn't needed if it's waived for all of its countries.
table job_refusal(
  action: JobAction,
  progress: Progress,
  is_needed: Bool,
  holder: Holder,
  is_lead: Bool,
) -> Refusal? {
  :assign or :estimate or :waive | _            | _     | _             | false => :not_lead
  :waive                         | :reopened(_) | _     | _             | _     => :reopened
  :waive                         | _            | _     | _             | _     => none
  :assign or :estimate           | _            | false | _             | _     => :waived
  :claim or :finish or :reopen   | _            | false | _             | _     => :waived
  :reopen                        | :finished    | _     | :someone_else | false => :not_theirs
  :reopen                        | :finished    | _     | _             | _     => none
  :reopen                        | _            | _     | _             | _     => :not_finished
  _                              | :finished    | _     | _             | _     => :already_finished
  :assign or :estimate           | _            | _     | _             | true  => none
  :claim                         | _            | _     | :nobody       | _     => none
  :claim                         | _            | _     | _             | _     => :already_claimed
  _                              | _            | _     | :nobody       | _     => :not_claimed
  _                              | _            | _     | :caller       | _     => none
  _                              | _            | _     | :someone_else | _     => :not_theirs
}

fn refusal_for(job: Job, is_needed: Bool, action: JobAction, user_id: Str, rank: Int) -> Refusal? {
  holder: Holder = match job.owner_id {
    none => :nobody
    some(owner_id) => if owner_id == user_id { :caller } else { :someone_else }
  }

  job_refusal(action, job.progress, is_needed, holder, roles.is_lead(rank))
}

// The page offers just these, so it never shows a button for what this person may not do.
pub fn job_actions(user: User, job: Job, is_needed: Bool) -> List<JobAction> {
  JobAction.all.filter(action => refusal_for(job, is_needed, action, user.id, user.role) is none)
}

pub fn State.job_to_change(self, user: User, tx: Tx, key: JobKey, action: JobAction) -> Job {
  job = @job(user, key)
  refusal = refusal_for(job, @is_needed(key), action, tx.user_id, tx.role) else return job
  owner = @name_of(user, job.owner_id else "")
  fail match refusal {
    :already_finished => calls.forbidden("{owner} has already finished this job.")
    :not_finished => calls.forbidden("This job is already open.")
    :already_claimed => calls.forbidden("{owner} has already claimed this job.")
    :not_claimed => calls.forbidden("Nobody has this job now.")
    :not_theirs => calls.forbidden("This job belongs to {owner}.")
    :reopened => calls.forbidden(
      "{@job_name(user, key)} has been reopened, so it can't be waived until it's finished again."
    )
    :waived => calls.forbidden("This job has been waived, so no country needs it.")
    :not_lead => calls.forbidden("Only the lead can {action.name} a job.")
  }
}

// ## Waivers

pub fn State.waiver(self, _user: User, key: WaiverKey) -> Waiver? { @waivers.get(key) }

pub fn State.waiver_revision(self, _user: User, key: JobKey) -> Int {
  @waiver_revisions.get(key) else 0
}

// Those of these countries that the job isn't waived for.
pub fn State.not_waived_for(self, _user: User, key: JobKey, country_ids: [Text]) -> List<Text> {
  claim every id: Text {
    result.has(id) == (country_ids.has(id) and not @has_waived(id, key.0, key.1))
  }

  if @waivers.count_under(key) == 0 { return country_ids }
  if @waivers.has(waiver_key(key, none)) { return [] }
  country_ids.filter(id => not @waivers.has(waiver_key(key, id)))
}

pub fn may_restore(user: User) -> Bool { roles.is_lead(user.role) }
