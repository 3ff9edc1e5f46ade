// These tests break each rule in rules.stet on purpose. The mutations never do, so nothing else
// would notice if a rule were weakened or removed.

const austria = Country { name: "Austria", languages: ["German"], currencies: ["EUR"] }
const translate = Task { scope: :language, title: "Translate", days: 8, notes: "" }

pub fn empty_state() -> State { State {} }

fn sample_state() -> State {
  var sample = State {}
  sample.countries.insert("at", austria)
  sample.tasks.insert("translate", translate)
  sample
}

// Returns the rule that the edit breaks, or "". Lena is the lead, Ann and Bo are members, and Di
// is a lead who has been disabled.
fn broken_by(user: Str, before: State = sample_state(), make_edit: fn(edit State)) -> Text {
  role: Role = if user == "lena" { :lead } else { :member }
  var after = copy before, tx = saved_state.fake_tx("", Moment.epoch(), role.rank())
  ids = add_accounts(edit tx, ["lena", "ann", "bo", "di"])
  for name in ["lena", "di"] {
    members.set_role(edit tx, ids[name], Role.lead.rank(), members.allowed_by_app(), database)
  }

  members.disable(edit tx, ids["di"], members.allowed_by_app(), database)
  saved_state.act_as(edit tx, ids[user])
  make_edit(edit after)
  saved_state.run_rules(with_ids(before, ids), with_ids(after, ids), edit tx)
  if tx.broken_rule is some(rule) { "{rule.text()}" } else { "" }
}

// Returns each one's id, by name.
pub fn add_accounts(edit tx: Tx, names: [Str]) -> Map<Text, Text> {
  var ids = Map<Text, Text>()
  for name in names {
    ids[name] = members.add_account(edit tx, "{name}@example.com", members.no_password(), database)
      .to_member().id
  }

  ids
}

// An account's id can't be chosen, so the tests write its name, and this puts the id in its place.
fn with_ids(named: State, ids: Map<Text, Text>) -> State {
  var db = copy named
  db.names.clear()
  for (name, shown) in named.names.all().to_list() { db.names.put(ids[name], shown) }
  db.invitations.clear()
  for (name, sender) in named.invitations.all().to_list() {
    db.invitations.put(ids[name], ids[sender])
  }

  for (key, job) in named.jobs.all().to_list() {
    db.jobs.put(key, Job { ..job, owner_id: job.owner_id.map(it => ids.get(it) else it) })
  }

  for (key, saved) in named.waivers.all().to_list() {
    db.waivers.put(key, Waiver { ..saved, lead_id: ids[saved.lead_id] })
  }

  for (id, event) in named.events.all().to_list() {
    db.events.put(id, Event { ..event, actor_id: ids[event.actor_id] })
  }

  db
}

test "only the lead can set someone else's name" {
  expect broken_by(each("ann", "lena"), db => db.names.put("ann", "Ann")) == ""
  expect broken_by("bo", db => db.names.put("ann", "Ann")).contains("someone else's name")
}

test "nobody is given a name that someone else has, but repeats that were saved can stay" {
  var before = sample_state()
  for (id, name) in [("ann", "Ann Lee"), ("di", "Di"), ("lena", "Di")] {
    before.names.put(id, name)
  }

  taken: UserName = each("Ann Lee", "annlee", "Ann\u{200e} LEE", "Ｄｉ")
  expect broken_by(each("bo", "lena"), before, db => db.names.put("bo", taken))
    .contains("someone else has")
  expect broken_by("ann", before, db => db.names.put("ann", "ANN LEE")) == ""
  expect broken_by("lena", before, db => db.names.put("lena", each("Di", "Lena"))) == ""
  expect broken_by("lena", db => {
    for id in ["ann", "bo"] { db.names.put(id, "Twin") }
  }).contains("someone else has")
}

test "someone whose name was saved twice can keep it or leave it, but not respell it" {
  var db = State {}
  for id in ["ann", "bo"] { db.names.put(id, "Ann") }
  db.put_name("bo", "Ann")
  expect db.put_name("bo", "ANN") fails _
  db.put_name("bo", "Bo")
  db.put_name("ann", "ANN")
}

fn ann_invited_by(sender: Str) -> State {
  var sample = sample_state()
  sample.put_invitation("ann", sender)
  sample
}

test "an invitation is in the name of the lead who sent it, until it's accepted or withdrawn" {
  expect broken_by("lena", db => db.put_invitation("ann", "lena")) == ""
  expect broken_by("lena", db => db.put_invitation("ann", "di")).contains("who sent it")
  expect broken_by("bo", db => db.put_invitation("ann", "bo")).contains("who sent it")

  before = ann_invited_by("lena")
  expect broken_by(each("ann", "lena"), before, db => db.remove_invitation("ann")) == ""
  expect broken_by("bo", before, db => db.remove_invitation("ann")).contains("who sent it")
}

test "nobody joins on an invitation whose sender is disabled or no longer a lead" {
  before = ann_invited_by(each("di", "bo"))
  expect broken_by("ann", before, db => db.remove_invitation("ann")).contains("nobody joins")
  expect broken_by("ann", before, _ => {}).contains("nobody joins")
  expect broken_by("lena", before, db => db.put_invitation("ann", "lena")) == ""
}

test "only the lead can add, edit or remove a country" {
  (id, renamed) = (each("at", "new"), Country { ..austria, name: "Österreich" })
  expect broken_by("lena", db => db.countries.put(id, renamed)) == ""
  expect broken_by("ann", db => db.countries.put(id, renamed)).contains("only the lead")
  expect broken_by("ann", db => db.countries.remove("at")).contains("only the lead")
}

test "a language or a currency has one spelling" {
  misspelled =
    each(Country { ..austria, languages: ["german"] }, Country { ..austria, currencies: ["eur"] })
  expect broken_by("lena", db => db.countries.put("at", misspelled)).contains("one spelling")
}

test "a second spelling of a language is refused, even if spelling.stet would give it" {
  (first, second) = each<(Text, Text)>(
    ("Chinese (Simplified)", "Chinese(Simplified)"),
    ("German", "Ger\u{200d}man"),
    ("Swiss German", "Swissgerman"),
  )

  expect spelling.language(second) == second
  (one, other) =
    (Country { ..austria, languages: [first] }, Country { ..austria, languages: [second] })
  var listed = sample_state(), removed = State {}
  listed.countries.put("at", one)
  removed.tasks.put("translate", translate)
  removed.jobs.put(("translate", first), finished)
  for before in [listed, removed] {
    expect broken_by("lena", before, db => db.countries.put("new", one)) == ""
    expect broken_by("lena", before, db => db.countries.put("new", other)).contains("one spelling")
  }

  both = Country { ..austria, languages: [first, second] }
  expect broken_by("lena", State {}, db => db.countries.put("at", both)).contains("one spelling")
}

test "only the lead can rename a language" {
  expect broken_by("lena", db => db.rename_language("German", "Deutsch")) == ""
  expect broken_by("ann", db => db.rename_language("German", "Deutsch")).contains("only the lead")
}

test "only the lead adds to the record of renames, and nobody rewrites it" {
  var before = sample_state()
  before.rename_language("German", "Deutsch")
  other = Rename { language_id: "French", was: "German", twins: [] }
  expect broken_by("lena", before, db => db.rename_language("German", "Alemannic")) == ""
  expect broken_by("ann", before, db => db.renames.put(1, other)).contains("record of renames")
  expect broken_by("lena", before, db => db.renames.put(0, other)).contains("record of renames")
  expect broken_by("lena", before, db => db.renames.remove(0)).contains("record of renames")
}

test "a language isn't renamed like another, even one that's only kept for its work" {
  var before = sample_state()
  before.countries.put("fr", Country { ..austria, languages: ["French"] })
  before.jobs.put(("translate", "Czehc"), finished)
  before.rename_language("Czehc", "Czech")
  taken: Text = each("French", "FRENCH", "Czech", "Cz Ech")
  expect broken_by("lena", before, db => db.rename_language("German", taken))
    .contains("one spelling")
  expect broken_by("lena", before, db => db.rename_language("German", "Czehc")) == ""

  czechia = Country { ..austria, languages: ["Czech"] }
  expect broken_by("lena", before, db => db.countries.put("cz", czechia)).contains("one spelling")
}

test "only the lead can change a task, and not its scope" {
  longer = Task { ..translate, days: 9 }
  expect broken_by("lena", db => db.tasks.put("translate", longer)) == ""
  expect broken_by("ann", db => db.tasks.put(each("translate", "new"), longer))
    .contains("only the lead")
  expect broken_by("ann", db => db.tasks.remove("translate")).contains("only the lead")

  moved = Task { ..translate, scope: :country }
  expect broken_by("lena", db => db.tasks.put("translate", moved)).contains("keeps its scope")
}

fn report_job(edit db: State, job: Job) {
  db.jobs.put(german, job)
  db.events.put("1", Event { actor_id: "ann", deed: "claimed it", at: Moment.epoch() })
}

test "nothing is reported in someone else's name" {
  claiming = Job { ..claimed, revision: 1 }
  expect broken_by("ann", db => report_job(edit db, claiming)) == ""
  expect broken_by("lena", db => report_job(edit db, claiming)).contains("someone else's name")
}

test "nothing is reported, and no revision goes up, unless something has changed" {
  was = each(none, claimed, reopened)
  job = was else Job {}
  expect broken_by("ann", state_with(was), db => report_job(edit db, job))
    .contains("reported unless")
  expect broken_by("lena", state_with(was), db => db.jobs.put(german, Job { ..job, revision: 1 }))
    .contains("revision")
}

// ## Jobs

const german: JobKey = ("translate", "German")
const claimed = Job { owner_id: "ann" }
const finished = Job { owner_id: "ann", progress: :finished }
const reopened = Job { owner_id: "ann", progress: :reopened("Typos") }

fn state_with(job: Job?) -> State {
  var sample = sample_state()
  if job is some(saved) { sample.jobs.put(german, saved) }
  sample
}

fn job_rule_broken_by(user_id: Str, was: Job?, now: Job) -> Text {
  broken_by(user_id, state_with(was), db => db.jobs.put(german, Job { ..now, revision: 1 }))
}

test "only the lead can take a job from its owner, or give it to someone else" {
  bos = Job { owner_id: "bo" }
  expect job_rule_broken_by("ann", none, claimed) == ""
  expect job_rule_broken_by("ann", claimed, Job {}) == ""
  expect job_rule_broken_by("lena", claimed, bos) == ""
  expect job_rule_broken_by("bo", none, claimed).contains("take a job")
  expect job_rule_broken_by("bo", claimed, Job {}).contains("take a job")
  expect job_rule_broken_by(each("ann", "bo"), claimed, bos).contains("take a job")
}

test "an unfinished job only goes to someone who is on the team" {
  gone = Job { owner_id: each("di", "a stranger") }
  expect job_rule_broken_by("lena", each(none, claimed), gone).contains("on the team")
  expect job_rule_broken_by(
    "lena",
    Job { ..gone, progress: :finished },
    Job { ..gone, progress: :reopened("Typos") },
  ).contains("on the team")
}

// Gives someone this many jobs of the task, for languages that no country has any more.
pub fn add_old_jobs(edit db: State, task_id: Str, owner_id: Str, count: Int) {
  for n in 0..count { db.jobs.put((task_id, "Language {n}"), Job { owner_id }) }
}

test "nobody is given more than 10,000 unfinished jobs, but finished ones don't count" {
  set_time_limit(2m)
  var before = sample_state()
  add_old_jobs(edit before, "translate", "ann", 9_999)
  before.jobs.put(("translate", "Czech"), finished)
  claiming = Job { ..claimed, revision: 1 }
  expect broken_by("ann", before, db => db.jobs.put(german, claiming)) == ""
  before.jobs.put(("translate", "Dutch"), claimed)
  expect broken_by("ann", before, db => db.jobs.put(german, claiming))
    .contains("one change can free")
}

test "nobody leaves the team with an unfinished job, whoever else has one" {
  var before = state_with(Job { owner_id: "di", progress: :finished })
  owners = ["lena", "ann", "bo"]
  for owner in owners {
    before.jobs.put(("translate", owner), Job { owner_id: owner })
  }

  expect broken_by("lena", before, _ => {}) == ""

  // The first of these sorts before every other owner, and the last after them.
  leaver: Text = each("0", "di", "zz")
  before.jobs.put(("translate", "Czech"), Job { owner_id: leaver })
  expect broken_by("lena", before, _ => {}).contains("nobody leaves")
}

test "only its owner can finish a job, and it then stays in their name" {
  expect job_rule_broken_by("ann", each(claimed, reopened), finished) == ""
  expect job_rule_broken_by("ann", none, finished).contains("can finish")
  expect job_rule_broken_by(each("bo", "lena"), claimed, finished).contains("can finish")
  expect job_rule_broken_by("lena", finished, Job { ..finished, owner_id: "lena" })
    .contains("can finish")
}

test "only its owner or the lead can reopen a job, and nobody can hide that" {
  expect job_rule_broken_by(each("ann", "lena"), finished, reopened) == ""
  expect job_rule_broken_by("ann", each(none, claimed), reopened).contains("can reopen")
  expect job_rule_broken_by("bo", finished, reopened).contains("can reopen")
  expect job_rule_broken_by("lena", each(finished, reopened), claimed).contains("can reopen")
}

test "only the lead can change a job's estimate" {
  (before, estimated) = (state_with(claimed), Job { ..claimed, estimate: 3 })
  expect broken_by("lena", before, db => db.jobs.put(german, estimated)) == ""
  expect broken_by("ann", before, db => db.jobs.put(german, estimated)).contains("estimate")
}

test "a job is only removed along with its task or its country" {
  before = state_with(finished)
  expect broken_by("lena", before, db => db.remove_task("translate")) == ""
  expect broken_by("lena", before, db => db.jobs.remove(german)).contains("only removed")
}

test "a job's revision goes up with its owner or its progress, and never goes down" {
  (was, now) = each<(Job?, Job)>(
    (none, claimed),
    (some(claimed), Job {}),
    (some(claimed), finished),
    (some(finished), reopened),
    (some(Job { revision: 2 }), Job { revision: 1 }),
  )

  expect broken_by("ann", state_with(was), db => db.jobs.put(german, now)).contains("revision")
  expect broken_by("lena", db => db.jobs.put(german, Job { estimate: 3 })) == ""
}

const tax = Task { scope: :country, title: "Tax", days: 3, notes: "" }

test "a job is only started if some country needs it" {
  var before = sample_state()
  before.tasks.put("tax", tax)
  made_up: JobKey =
    each(("gone", "German"), ("translate", "Dutch"), ("translate", "EUR"), ("tax", "de"))
  expect broken_by("lena", before, db => db.jobs.put(("tax", "at"), Job {})) == ""
  expect broken_by("lena", before, db => db.jobs.put(made_up, Job {}))
    .contains("some country needs")
}

test "a task's jobs go with it, and so do a country's own, but not its language's" {
  var before = state_with(finished)
  before.tasks.put("tax", tax)
  before.jobs.put(("tax", "at"), finished)
  expect broken_by("lena", before, db => db.remove_country("at")) == ""
  expect broken_by("lena", before, db => db.tasks.remove("tax")).contains("task's jobs")
  expect broken_by("lena", before, db => db.countries.remove("at")).contains("country's own jobs")
  expect broken_by("lena", before, db => {
    db.remove_country("at")
    db.jobs.remove(german)
  }).contains("only removed")
}

test "removing a country keeps the work on a language that's named like its id" {
  var db = state_with(finished)
  db.countries.put("German", austria)
  db.remove_country("German")
  expect db.jobs.has(german)
}

const unseen = "\u{200e}"

fn make_unseen(edit db: State, kind: Int) {
  match kind {
    0 => db.names.put("ann", unseen)
    1 => db.countries.put("at", Country { ..austria, name: unseen })
    2 => db.tasks.put("translate", Task { ..translate, title: unseen })
    4 => db.add_waiver(in_austria, Waiver { ..waiver, reason: unseen })
    else => db.jobs.put(german, Job { ..finished, progress: :reopened(unseen), revision: 1 })
  }
}

test "a new name, title or reason has something visible in it" {
  kind = each(0..5)
  expect broken_by("lena", state_with(finished), db => make_unseen(edit db, kind))
    .contains("something visible")
}

test "invisible text that's already saved blocks nothing, and can be corrected" {
  var before = sample_state()
  for kind in 0..4 { make_unseen(edit before, kind) }
  expect broken_by("ann", before, db => db.free_jobs_of("ann")) == ""
  expect broken_by("lena", before, db => {
    db.put_name("ann", "Ann")
    db.countries.put("at", austria)
    db.tasks.put("translate", translate)
  }) == ""
}

// ## Launches

const launched = Country { ..austria, launched_at: Moment.epoch(), revision: 1 }

test "a country's revision goes up with a launch, and never goes down" {
  unrevised = each(Country { ..launched, revision: 0 }, Country { ..austria, revision: -1 })
  expect broken_by("lena", state_with(finished), db => db.countries.put("at", unrevised))
    .contains("revision")
}

test "only the lead can launch a country, and only when its jobs are finished" {
  (ready, unready) = (state_with(finished), state_with(each(none, claimed, reopened)))
  expect broken_by("lena", ready, db => db.countries.put("at", launched)) == ""
  expect broken_by("ann", ready, db => db.countries.put("at", launched)).contains("only the lead")
  expect broken_by("lena", unready, db => db.countries.put(each("at", "new"), launched))
    .contains("isn't launched")
}

test "a launched country isn't removed, and keeps its languages and currencies" {
  var before = state_with(finished)
  before.countries.put("at", launched)
  changed =
    each(Country { ..launched, languages: ["Czech"] }, Country { ..launched, currencies: ["CHF"] })
  expect broken_by("lena", before, db => db.countries.put("at", changed)).contains("keeps its")
  expect broken_by("lena", before, db => db.countries.remove("at")).contains("isn't removed")
}

test "a launched country's languages and currencies can change places, but none can go" {
  swiss = Country { ..launched, languages: ["German", "French"], currencies: ["CHF", "EUR"] }
  var before = sample_state()
  before.countries.put("at", swiss)
  reordered = Country { ..swiss, languages: ["French", "German"], currencies: ["EUR", "CHF"] }
  fewer = each(Country { ..swiss, languages: ["French"] }, Country { ..swiss, currencies: ["EUR"] })
  expect broken_by("lena", before, db => db.countries.put("at", reordered)) == ""
  expect broken_by("lena", before, db => db.countries.put("at", fewer)).contains("keeps its")
}

// ## Waivers

const waiver = Waiver { reason: "Not needed", lead_id: "lena" }
const in_austria: WaiverKey = ("translate", "German", "at")
const in_all: WaiverKey = ("translate", "German", everywhere)

fn waived_state(key: WaiverKey, job: Job? = none) -> State {
  var sample = state_with(job)
  sample.add_waiver(key, waiver)
  sample
}

test "only the lead can waive or restore a job, and does so in their own name" {
  key = each(in_austria, in_all)
  anns = Waiver { ..waiver, lead_id: "ann" }
  expect broken_by("lena", db => db.add_waiver(key, waiver)) == ""
  expect broken_by("lena", waived_state(key), db => db.remove_waiver(key)) == ""
  expect broken_by("ann", db => db.add_waiver(key, anns)).contains("only the lead")
  expect broken_by("ann", waived_state(key), db => db.remove_waiver(key)).contains("only the lead")
  expect broken_by("lena", db => db.add_waiver(key, anns)).contains("lead's name")
  expect broken_by("lena", waived_state(key), db => db.waivers.put(key, Waiver {
    ..waiver,
    reason: "Other",
  })).contains("isn't edited")
}

test "a reopened job gets no new waiver, but can lose one" {
  key = each(in_austria, in_all)
  expect broken_by("lena", state_with(each(claimed, finished)), db => db.add_waiver(key, waiver))
    == ""
  expect broken_by("lena", state_with(reopened), db => db.add_waiver(key, waiver))
    .contains("reopened job")
  expect broken_by("lena", waived_state(key, reopened), db => db.remove_waiver(key)) == ""
}

test "waiving and restoring change no job" {
  freed = Job { revision: 1 }
  expect broken_by("lena", state_with(claimed), db => {
    db.add_waiver(in_austria, waiver)
    db.jobs.put(german, each(freed, Job { ..claimed, estimate: 3 }))
  }).contains("change no job")

  expect broken_by("lena", waived_state(in_all, claimed), db => {
    db.remove_waiver(in_all)
    db.jobs.put(german, freed)
  }).contains("change no job")
}

test "a job that no country needs can only be handed back or freed" {
  (was, now) = each(
    (Job {}, Job { ..claimed, revision: 1 }),
    (Job {}, Job { estimate: 3 }),
    (claimed, Job { ..finished, revision: 1 }),
    (finished, Job { progress: :reopened("Typos"), revision: 1 }),
  )

  user = if now.is_finished() { "ann" } else { "lena" }
  var before = waived_state(in_austria, was)
  expect broken_by(user, before, db => db.jobs.put(german, now)).contains("no country needs")
  expect broken_by("lena", before, db => db.free_jobs_of("ann")) == ""
  before.countries.put("de", Country { ..austria, name: "Germany" })
  expect broken_by(user, before, db => db.jobs.put(german, now)) == ""
}

test "a job's waivers don't change without their revision, which never goes down" {
  before = waived_state(in_all)
  expect broken_by("lena", before, db => db.waivers.put(in_austria, waiver)).contains("revision")
  expect broken_by("lena", before, db => db.waivers.remove(in_all)).contains("revision")
  expect broken_by("lena", before, db => db.waiver_revisions.remove(german)).contains("revision")
}

test "a waiver is for a job and a country that go together" {
  var before = sample_state()
  before.tasks.put("tax", tax)
  before.countries.put("fr", Country { ..austria, name: "France", languages: ["French"] })
  expect broken_by("lena", before, db => db.add_waiver(("tax", "at", "at"), waiver)) == ""
  expect broken_by("lena", before, db => db.add_waiver(("translate", "Dutch", everywhere), waiver))
    .contains("some country has")
  stray =
    each<WaiverKey>(("translate", "German", "fr"), ("tax", "at", "fr"), ("tax", "at", everywhere))
  expect broken_by("lena", before, db => db.add_waiver(stray, waiver))
    .contains("a country that has the job")
}

test "a waiver goes with its task, and a country's with that country or its language" {
  (before, czech) = (waived_state(in_austria), Country { ..austria, languages: ["Czech"] })
  expect broken_by("lena", before, db => db.remove_task("translate")) == ""
  expect broken_by("lena", before, db => db.remove_country("at")) == ""
  expect broken_by("lena", before, db => db.tasks.remove("translate")).contains("task's waivers")
  expect broken_by("lena", before, db => db.countries.remove("at")).contains("waiver ends")
  expect broken_by("lena", before, db => db.countries.put("at", czech)).contains("waiver ends")
}

test "a country launches without a job that's waived for it, but not one that's waived for another" {
  var before = waived_state(in_austria, each(none, reopened))
  before.countries.put("de", Country { ..austria, name: "Germany" })
  expect broken_by("lena", before, db => db.countries.put("at", launched)) == ""
  expect broken_by("lena", before, db => db.countries.put("de", launched))
    .contains("isn't launched")
}
