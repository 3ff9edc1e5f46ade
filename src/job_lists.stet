// Lists of jobs across countries: everyone's, and one person's.
import text_search
import extra/data_table { Query, ServerPage }
import extra/text_order
import server/backend { User }
import ./checklist { Bundle, CountryTag, ListedJob }
import ./rows { Scope }
import ./state { State }
import ./survey { Survey }

pub data NeededJob { job: ListedJob, scope: Scope, countries: List<CountryTag> }

fn unbundled(bundles: [Bundle]) -> List<NeededJob> {
  bundles.flat_map(bundle => {
    bundle.jobs.map(job => NeededJob {
      job,
      scope: bundle.subject.scope,
      countries: bundle.countries,
    })
  })
}

// ## Everyone's

// A large plan has thousands of jobs, so the page gets one page of them at a time.
export query search(user: User, db: State, query: Query) -> ServerPage<NeededJob> {
  (statuses, scopes, words) =
    (query.filter_values("status"), query.filter_values("scope"), query.search_words())
  var found = unbundled(checklist.bundles(db, user))
  found.retain(it => statuses.is_empty() or statuses.has(it.job.status.name))
  found.retain(it => scopes.is_empty() or scopes.has(it.scope.name))
  found.retain(it => words.all(word => it.mentions(word)))

  order = query.order("status")
  match order.field {
    "title" => text_order.sort_by(edit found, it => it.job.shown.title)
    "owner" => text_order.sort_by(edit found, it => it.job.owner)
    "scope" => found.sort_by(it => Int(it.scope))
    "countries" => found.sort_by(it => it.countries.size)
    "days" => found.sort_by(it => it.job.days)
    else => found.sort_by(it => Int(it.job.status))
  }

  if order.is_descending { found.reverse() }
  query.page_of(found)
}

fn NeededJob.mentions(self, word: Str) -> Bool {
  text_search.contains("{@job.shown.title} {@job.subject_name} {@job.owner}", word)
    or @countries.any(it => text_search.contains(it.name, word))
}

// ## One person's

const max_suggestions = 6

pub data Agenda { to_do: List<NeededJob>, suggested: List<NeededJob>, finished: List<NeededJob> }

export query agenda(user: User, db: State) -> Agenda {
  jobs = unbundled(most_urgent_first(Survey(db, user)))
  own = jobs.filter(it => it.job.owner_id == user.id)
  var suggested = jobs.filter(it => it.job.owner_id is none)
  suggested.truncate(max_suggestions)
  Agenda {
    to_do: own.filter(it => it.job.status is not :finished),
    suggested,
    finished: own.filter(it => it.job.status is :finished),
  }
}

// This goes by the first launch that needs the work, and then by how many countries do. A country
// that has launched comes before all the rest, since it already has customers.
fn most_urgent_first(plan: Survey) -> List<Bundle> {
  var turns = Map<Text, Int>()
  for turn, id in plan.suggested_order() { turns[id] = turn + 1 }
  plan.bundles.sorted_by(bundle => {
    first_turn = bundle.countries.map(it => turns.get(it.id) else 0).min() else 0
    (first_turn, -bundle.countries.size)
  })
}
