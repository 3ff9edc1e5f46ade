// Lists of jobs across countries: everyone's, and one person's.
import calls
import text_search
import extra/data_table { Query, ServerPage }
import extra/text_order
import server/backend { User }
import ./checklist { BriefJob, Bundle, CountryTag }
import ./listing { ListedJob }
import ./rows { Scope }
import ./state { State }
import ./survey { Survey }

// A job in one of these lists. `countries` are those that need it, so there are none if it's waived
// for them all.
pub data JobEntry { job: ListedJob, scope: Scope, countries: List<CountryTag> }

// Where a job is in a list of bundles. Filtering and sorting these copies none of the jobs.
data Place { bundle: Size, position: Size }

fn Place.job(self, bundles: [Bundle]) -> read BriefJob {
  from bundles

  bundles[@bundle].jobs[@position]
}

fn places_in(bundles: [Bundle]) -> List<Place> {
  var places = List<Place>()
  for bundle in 0..bundles.size {
    for position in 0..bundles[bundle].jobs.size { places.push(Place { bundle, position }) }
  }

  places
}

fn entries_at(db: State, user: User, bundles: [Bundle], places: [Place]) -> List<JobEntry> {
  places.map(place => {
    (bundle, job) = (bundles[place.bundle], place.job(bundles))
    needed_by = Set.of(job.needed_by)
    JobEntry {
      job: listing.listed(db, user, bundle, job, none),
      scope: bundle.subject.scope,
      countries: bundle.countries.filter(it => needed_by.has(it.id)),
    }
  })
}

// ## Everyone's

// Each word is a pass over the plan. This has room for a job's title and all of its names.
const max_query_chars = 500

// A large plan has thousands of jobs, so the page gets one page of them at a time.
export query search(user: User, db: State, query: Query) -> ServerPage<JobEntry> {
  if [query.search, query.filter, query.sort].any(it => it.char_count() > max_query_chars) {
    fail calls.invalid("Search for up to {max_query_chars} characters.")
  }

  (bundles, tasks) = (checklist.bundles(db, user), db.all_tasks(user))
  countries = db.countries_in_order(user)
  (statuses, scopes) = (query.filter_values("status"), query.filter_values("scope"))
  var found = places_in(bundles)
  found.retain(it => statuses.is_empty() or statuses.has(status_name(it.job(bundles))))
  found.retain(it => scopes.is_empty() or scopes.has(bundles[it.bundle].subject.scope.name))
  for word in query.search_words() {
    in_title = Map.of(tasks.keys(), id => (id, text_search.contains(tasks[id].title, word)))
    in_name = bundles.map(it => text_search.contains(it.name, word))
    named = Set.of(countries.filter(it => text_search.contains(it.1.name, word)).map(it => it.0))
    found.retain(it => {
      in_name[it.bundle]
        or it.job(bundles).needed_by.any(id => named.has(id))
        or in_title[it.job(bundles).task_id]
        or text_search.contains(listing.owner_name(db, user, it.job(bundles)), word)
    })
  }

  order = query.order("status")
  match order.field {
    "title" => found = in_text_order(found, it => tasks[it.job(bundles).task_id].title)
    "owner" => found = in_text_order(found, it => listing.owner_name(db, user, it.job(bundles)))
    "scope" => found.sort_by(it => Int(bundles[it.bundle].subject.scope))
    "countries" => found.sort_by(it => it.job(bundles).needed_by.size)
    "days" => found.sort_by(it => it.job(bundles).days)
    else => found.sort_by(it => (not it.job(bundles).is_needed(), Int(it.job(bundles).status)))
  }

  if order.is_descending { found.reverse() }
  page = query.page_of(found)
  ServerPage {
    rows: entries_at(db, user, bundles, page.rows),
    total: page.total,
    query: page.query,
  }
}

fn status_name(job: BriefJob) -> Str {
  if job.is_needed() { job.status.name } else { "waived" }
}

// Thousands of jobs have the same title or owner, so this sorts each text just once.
fn in_text_order(places: [Place], text_of: fn(Place) -> Text) -> List<Place> {
  groups = places.group_by(text_of)
  var texts = groups.keys()
  text_order.sort_by(edit texts, it => it)
  texts.flat_map(it => groups[it])
}

// ## One person's

const max_suggestions = 6

// One person could have every job, and that many wouldn't fit in a reply.
const max_listed = 200

// The first of some jobs, with the count and the days of them all.
pub data Excerpt { jobs: List<JobEntry>, count: Int, days: Int }

pub data Agenda { to_do: Excerpt, waived: Excerpt, suggested: List<JobEntry>, finished: Excerpt }

export query agenda(user: User, db: State) -> Agenda {
  plan = Survey(db, user)
  bundles = plan.bundles
  places = most_urgent_first(plan)
  own = places.filter(it => it.job(bundles).owner_id == user.id)
  unfinished = own.filter(it => it.job(bundles).status is not :finished)
  var suggested =
    places.filter(it => it.job(bundles).owner_id is none and it.job(bundles).is_needed())
  suggested.truncate(max_suggestions)
  Agenda {
    to_do: excerpt(db, user, bundles, unfinished.filter(it => it.job(bundles).is_needed())),
    waived: excerpt(db, user, bundles, unfinished.filter(it => not it.job(bundles).is_needed())),
    suggested: entries_at(db, user, bundles, suggested),
    finished: excerpt(db, user, bundles, own.filter(it => it.job(bundles).status is :finished)),
  }
}

fn excerpt(db: State, user: User, bundles: [Bundle], places: [Place]) -> Excerpt {
  Excerpt {
    jobs: entries_at(db, user, bundles, places[..min(max_listed, places.size)]),
    count: places.size,
    days: places.sum(it => Int(it.job(bundles).days)),
  }
}

// This goes by the first launch that needs the work, and then by how many countries do. A country
// that has launched comes before all the rest, since it already has customers.
fn most_urgent_first(plan: Survey) -> List<Place> {
  var turns = Map<Text, Int>()
  for turn, id in plan.suggested_order() { turns[id] = turn + 1 }
  urgency = plan.bundles.map(bundle => bundle.jobs.map(job => {
    first_turn = job.needed_by.map(id => turns.get(id) else 0).min() else Int.max_value()
    (first_turn, -job.needed_by.size)
  }))

  places_in(plan.bundles).sorted_by(it => urgency[it.bundle][it.position])
}
