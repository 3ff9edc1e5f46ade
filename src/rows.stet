// The rows that the server saves. A form shows the message that follows each `where`.

pub type UserName = Text
  where not it.is_blank() and it.char_count() <= 100, "Enter a name of up to 100 characters."

// ## Countries

pub type CountryName = Text
  where not it.is_blank() and it.char_count() <= 60, "Enter a name of up to 60 characters."

pub type Languages = List<Text> where 1 <= it.size <= 12  // These are ids, and not names.
pub type Currencies = List<Text> where 1 <= it.size <= 4

pub data Country {
  name: CountryName,
  languages: Languages,
  currencies: Currencies,
  launched_at: Moment? = none,
  revision: Int = 0,  // This goes up whenever it's launched, or that's undone.
}

pub fn Country.is_launched(self) -> Bool { @launched_at is not none }

// Whether the two have the same languages and currencies, in whatever order.
pub fn Country.has_same_subjects(self, other: Country) -> Bool {
  // The rules and a mutation both call this, so only this claim would notice a mistake in it.
  claim result == every id: Text {
    @languages.has(id) == other.languages.has(id)
      and @currencies.has(id) == other.currencies.has(id)
  }

  have_same_items(@languages, other.languages) and have_same_items(@currencies, other.currencies)
}

fn have_same_items(one: [Text], other: [Text]) -> Bool {
  one.all(it => other.has(it)) and other.all(it => one.has(it))
}

// The subjects of one scope that this country has. `id` is the country's own.
pub fn Country.subject_ids(self, id: Str, scope: Scope) -> List<Text> {
  match scope {
    :language => @languages
    :currency => @currencies
    :country => [id]
  }
}

pub fn Country.has_subject(self, id: Str, subject: Subject) -> Bool {
  match subject.scope {
    :language => @languages.has(subject.id)
    :currency => @currencies.has(subject.id)
    :country => subject.id == id
  }
}

pub fn Country.subjects(self, id: Str) -> List<Subject> {
  claim every subject: Subject { result.has(subject) == @has_subject(id, subject) }

  Scope.all.flat_map(scope => @subject_ids(id, scope).map(it => Subject { scope, id: it }))
}

// A language lost the name that it `was` called by. `twins` are the other languages whose names
// counted as the same then, which only an early release could save.
pub data Rename { language_id: Text, was: Text, twins: List<Text> }

// ## Tasks

// A task is done once for each of these.
pub type Scope = language | currency | country

// What a job is done for. Its id is a language's or a country's, or a currency's code.
pub data Subject { scope: Scope, id: Text }

pub type Title = Text
  where not it.is_blank() and it.char_count() <= 80, "Enter a title of up to 80 characters."

pub type Days = Int where 1 <= it <= 365, "Enter from 1 to 365 days."
pub type Notes = Text where it.char_count() <= 500, "Keep the notes to 500 characters."

pub data Task { scope: Scope, title: Title, days: Days, notes: Notes }

// ## Jobs

// A task's id, and a subject's. Countries that share a subject arrive at the same key, which is why
// a shared job exists only once.
pub type JobKey = (Text, Text)

pub type Reason = Text
  where not it.is_blank() and it.char_count() <= 200, "Say why, in up to 200 characters."

pub type Progress = to_do | finished | reopened(Reason)

// A job has no row until somebody touches it, and until then it's `Job {}`.
pub data Job {
  owner_id: Text? = none,
  progress: Progress = :to_do,
  estimate: Days? = none,  // This takes the place of the task's days.
  revision: Int = 0,       // This goes up whenever the owner or the progress changes.
} where progress is not :finished or owner_id is not none

pub fn Job.is_finished(self) -> Bool { @progress is :finished }

// Its owner, unless it's finished.
pub fn Job.waits_on(self) -> Text? {
  if @is_finished() { none } else { @owner_id }
}

// ## Waivers

// A job's key, and then the id of the country that it's waived for. It's a flat tuple so that the
// store can find a task's or a job's waivers by their prefix. Use the functions below to make or
// read one.
pub type WaiverKey = (Text, Text, Text)

// A country of none means everywhere. A key can't hold a none, so it has this in its place.
pub const everywhere = ""

pub fn waiver_key(job: JobKey, country_id: Str?) -> WaiverKey {
  (job.0, job.1, country_id else everywhere)
}

pub fn job_of(key: WaiverKey) -> JobKey {
  // The rules and the mutations both read keys, so a mistake here could get past both.
  claim waiver_key(result, country_of(key)) == key

  (key.0, key.1)
}

pub fn country_of(key: WaiverKey) -> Text? {
  claim result != everywhere

  if key.2 == everywhere { none } else { key.2 }
}

pub data Waiver { reason: Reason, lead_id: Text }

// ## Activity

// `deed` follows its actor's name, as in "launched Austria".
pub data Event { actor_id: Text, deed: Text, at: Moment }
