// Where each country stands, from one reading of the checklist.
import server/backend { User }
import ./checklist { Bundle, CountryTag, Status }
import ./countries { ShownCountry }
import ./effort { Work, Workload, days_after, days_for_all }
import ./launch_order
import ./rows { Scope }
import ./state { State }

// `follow_up` is for a launched country that has unfinished jobs again.
pub type Stage = not_started | under_way | held_up | ready | launched | follow_up

// Finishing one country would take `days` off this other one's `days_left`.
pub data Saving { country: CountryTag, days: Int, days_left: Int }

pub data Standing {
  country: ShownCountry,
  stage: Stage,
  days_left: Int,
  days_done: Int,
  shared_days: Int,  // The days left that another unlaunched country needs too, each counted once.
  savings: List<Saving>,  // The largest comes first.
}

// What several countries take together, and how much more they would if none shared a job.
pub data Total { days: Int, days_saved: Int }

// `load` has each unfinished job, and `source` is the rows that it was all read from.
pub type Survey {
  pub readonly countries: List<ShownCountry>,
  pub readonly bundles: List<Bundle>,
  pub readonly load: Workload,
  pub readonly source: ProofOnly<State>,
}
  claim are_shown_from(@countries, @source)
  claim checklist.is_checklist_of(@bundles, @source)
  claim @load.work == @bundles.flat_map(it => unfinished_in(it))

pub fn Survey.new(db: State, user: User) -> Survey {
  claim identical(result.source, db)

  bundles = checklist.bundles(db, user)
  Survey {
    countries: checklist.countries_by_name(db, user)
      .map(it => countries.shown(db, user, it.0, it.1)),
    load: Workload(bundles.flat_map(it => work_in(it))),
    bundles,
    source: proof_only(db),
  }
}

fn work_in(bundle: Bundle) -> List<Work> {
  claim result == unfinished_in(bundle)

  bundle.jobs.filter_map(it => {
    if it.status is :finished {
      none
    } else {
      some(Work { days: u32(it.days), needed_by: it.needed_by })
    }
  })
}

pub fn Survey.load_per(self, scope: Scope) -> Workload {
  Workload(@bundles.flat_map(it => if it.subject.scope == scope { work_in(it) } else { [] }))
}

pub fn Survey.unlaunched(self) -> List<CountryTag> {
  claim result.all_distinct(it => it.id)
  claim every id: Text {
    @source.is_to_launch(id) == any tag in result { tag.id == id }
  }

  @countries
    .filter(it => it.launched_at is none)
    .map(it => CountryTag { id: it.id, name: it.details.name })
}

pub fn Survey.suggested_order(self) -> List<Text> {
  claim result.all_distinct(it => it)
  claim every id: Text { result.has(id) == @source.is_to_launch(id) }
  claim every turn in 0..result.size {
    every later in turn..result.size {
      days_after(@load.work, result[..turn], result[turn])
        <= days_after(@load.work, result[..turn], result[later])
    }
  }

  launch_order.suggest(@load, @unlaunched().map(it => it.id))
}

pub fn Survey.total(self, ids: [Text]) -> Total {
  claim result.days == days_for_all(@load.work, ids)

  days = @load.combined_days(ids)
  Total { days, days_saved: ids.sum(id => @load.days_left(id)) - days }
}

pub fn Survey.standing(self, country: ShownCountry) -> Standing {
  proved require is_shown_from(country, @source)
  claim result.country == country and result.agrees_with_launching(@source)
  claim result.days_left == days_after(@load.work, [], country.id)
  claim @are_savings_of(result.savings, country.id)

  jobs = @jobs_of(country.id)
  savings = @savings(country.id)
  days_left = @days_left(country.id)
  Standing {
    country,
    stage: stage_of(country, jobs),
    days_left,
    days_done: jobs.sum(it => if it.status is :finished { Int(it.days) } else { 0 }),
    shared_days: days_left
      - @load.days_left_after(savings.map(it => it.country.id), [country.id])[0],
    savings,
  }
}

// A job without its countries, of which there can be 250.
data OwnJob { days: Int, status: Status }

fn Survey.jobs_of(self, id: Str) -> List<OwnJob> {
  claim result.all(it => it.status is :finished) == @source.is_done(id)
  claim result.any(it => it.status is :reopened) == @source.needs_reopened_job(id)

  proof checklist.tells_if_done(@bundles, @source, id)
  proof checklist.tells_if_reopened(@bundles, @source, id)
  @bundles.flat_map(bundle => {
    if not bundle.is_for(id) { return [] }
    bundle.jobs.filter_map(it => {
      if it.needed_by.has(id) { some(OwnJob { days: it.days, status: it.status }) } else { none }
    })
  })
}

fn Survey.days_left(self, id: Str) -> Int {
  claim result == days_after(@load.work, [], id)
  claim (result == 0) == @source.is_done(id)

  proof waits_unless_done(@bundles, @source, id)
  @load.days_left(id)
}

fn Survey.savings(self, id: Str) -> List<Saving> {
  claim @are_savings_of(result, id)

  others = @unlaunched().filter(it => it.id != id)
  after = @load.days_left_after([id], others.map(it => it.id))
  savings = List.filled_by(others.size, at => {
    days_left = @days_left(others[at].id)
    Saving { country: others[at], days: days_left - after[at], days_left }
  })

  savings.filter(it => it.days > 0).sorted_by(it => -it.days)
}

fn stage_of(country: ShownCountry, jobs: [OwnJob]) -> Stage {
  is_done = jobs.all(it => it.status is :finished)
  if country.launched_at is not none {
    return if is_done { :launched } else { :follow_up }
  }

  if is_done { return :ready }
  if jobs.any(it => it.status is :reopened) { return :held_up }
  if jobs.all(it => it.status is :unclaimed) { :not_started } else { :under_way }
}

// ## What the claims mean

spec fn unfinished_in(bundle: Bundle) -> [Work] {
  bundle.jobs
    .filter(it => it.status is not :finished)
    .map(it => Work { days: u32(it.days), needed_by: it.needed_by })
}

pub proof fn waits_unless_done(bundles: [Bundle], db: State, id: Text) {
  require checklist.is_checklist_of(bundles, db)

  spec work = bundles.flat_map(it => unfinished_in(it))
  claim every job in work { job.days > 0 }
  claim db.is_done(id) == every job in work { not job.needed_by.has(id) }

  checklist.tells_if_done(bundles, db, id)
  prove every bundle in bundles {
    (every job in unfinished_in(bundle) { not job.needed_by.has(id) }) == every job in bundle.jobs {
      if bundle.is_for(id) and job.needed_by.has(id) { job.status is :finished }
    }
  }
}

// They name each other unlaunched country that finishing this one would shorten, and by how much.
pub spec fn Survey.are_savings_of(self, savings: [Saving], id: Text) -> Bool {
  savings.all_distinct(it => it.country.id)
    and (every other: Text {
      (any saving in savings { saving.country.id == other })
        == (other != id
          and @source.is_to_launch(other)
          and days_after(@load.work, [id], other) < days_after(@load.work, [], other))
    })
    and every saving in savings {
      saving.days_left == days_after(@load.work, [], saving.country.id)
        and saving.days_left - saving.days == days_after(@load.work, [id], saving.country.id)
    }
}

spec fn are_shown_from(countries: [ShownCountry], db: State) -> Bool {
  countries.all_distinct(it => it.id)
    and (every country in countries { is_shown_from(country, db) })
    and every id: Text {
      if db.has_launched(id) or db.is_to_launch(id) {
        any country in countries { country.id == id }
      }
    }
}

pub spec fn is_shown_from(country: ShownCountry, db: State) -> Bool {
  if country.launched_at is none {
    db.is_to_launch(country.id)
  } else {
    db.has_launched(country.id)
  }
}

// A launch goes by `is_done` too. So a country is never shown as ready, or with no days left, while
// a job would stop its launch, and never shown as waiting when none would.
pub spec fn Standing.agrees_with_launching(self, db: State) -> Bool {
  id = @country.id
  (@days_left == 0) == db.is_done(id)
    and (@stage is :ready | :launched) == db.is_done(id)
    and (@stage is :launched | :follow_up) == db.has_launched(id)
    and (@stage is :held_up) == (db.is_to_launch(id) and db.needs_reopened_job(id))
}
