// Where each country stands, from one reading of the checklist.
import server/backend { User }
import ./checklist { BriefJob, Bundle, CountryTag }
import ./countries { ShownCountry }
import ./effort { Work }
import ./launch_order
import ./rows { Scope }
import ./state { State }

// `follow_up` is for a launched country that has unfinished jobs again.
pub type Stage = not_started | under_way | held_up | ready | launched | follow_up

// Finishing one country would take `days` off this other one's `days_left`.
pub data Saving { country: CountryTag, days: Int, days_left: Int }

pub data Standing {
  country: ShownCountry,
  stage: Stage,
  days_left: Int,
  days_done: Int,
  shared_days: Int,  // The days left that another unlaunched country needs too, each counted once.
  savings: List<Saving>,  // The largest comes first.
}

// What several countries take together, and how much more they would if none shared a job.
pub data Total { days: Int, days_saved: Int }

pub data Survey { countries: List<ShownCountry>, bundles: List<Bundle>, work: List<Work> }

pub fn Survey.new(db: State, user: User) -> Survey {
  bundles = checklist.bundles(db, user)
  Survey {
    countries: checklist.countries_by_name(db, user).map(it => countries.shown(it.0, it.1)),
    work: bundles.map(it => work_in(it)),
    bundles,
  }
}

fn work_in(bundle: Bundle) -> Work {
  days = bundle.jobs.sum(it => if it.status is :finished { 0 } else { Int(it.days) })
  Work { days: u32(days), needed_by: bundle.countries.map(it => it.id) }
}

pub fn Survey.work_per(self, scope: Scope) -> List<Work> {
  @bundles.filter_map(it => if it.subject.scope == scope { some(work_in(it)) } else { none })
}

pub fn Survey.unlaunched(self) -> List<CountryTag> {
  @countries
    .filter(it => it.launched_at is none)
    .map(it => CountryTag { id: it.id, name: it.details.name })
}

pub fn Survey.suggested_order(self) -> List<Text> {
  launch_order.suggest(@work, @unlaunched().map(it => it.id))
}

pub fn Survey.total(self, ids: [Text]) -> Total {
  days = effort.combined_days(@work, ids)
  Total { days, days_saved: ids.sum(id => effort.days_left(@work, id)) - days }
}

pub fn Survey.standing(self, country: ShownCountry) -> Standing {
  jobs = @bundles.filter(it => it.is_for(country.id)).flat_map(it => it.jobs)
  own_work = @work.filter(it => it.needed_by.has(country.id))
  savings = @savings(country.id, own_work)
  Standing {
    country,
    stage: stage_of(country, jobs),
    days_left: effort.days_left(@work, country.id),
    days_done: jobs.sum(it => if it.status is :finished { Int(it.days) } else { 0 }),
    shared_days: effort.combined_days(own_work, savings.map(it => it.country.id)),
    savings,
  }
}

fn Survey.savings(self, id: Str, own_work: [Work]) -> List<Saving> {
  var savings = List<Saving>()
  for other in @unlaunched() {
    days = effort.shared_days(own_work, id, other.id)
    if other.id != id and days > 0 {
      savings.push(Saving { country: other, days, days_left: effort.days_left(@work, other.id) })
    }
  }

  savings.sorted_by(it => -it.days)
}

fn stage_of(country: ShownCountry, jobs: [BriefJob]) -> Stage {
  is_done = jobs.all(it => it.status is :finished)
  if country.launched_at is not none {
    return if is_done { :launched } else { :follow_up }
  }

  if is_done { return :ready }
  if jobs.any(it => it.status is :reopened) { return :held_up }
  if jobs.all(it => it.status is :unclaimed) { :not_started } else { :under_way }
}
