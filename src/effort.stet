// The arithmetic of shared work. Countries are given by their ids.

// An unfinished job's days, and the countries that wait on it.
pub data Work { days: u32, needed_by: List<Text> }

// A plan can have 300,000 jobs, so this keeps where each country's are, and a figure reads no
// others.
pub type Workload {
  pub readonly work: ProofOnly<List<Work>>,
  days: List<u32>,
  places: Map<Text, List<Size>>,  // by country
}
  claim @days.size == @work.size and every at in 0..@work.size { @days[at] == @work[at].days }
  claim every country: Text { are_places_of(@places, @work, country) }

pub fn Workload.new(work: [Work]) -> Workload {
  claim result.work == work

  var places = Map<Text, List<Size>>()
  for at, job in work {
    for country in job.needed_by {
      edit own = places.get_or_insert(country, [])
      if own.last() != at { own.push(at) }
    }
  }

  Workload { work: proof_only(work), days: work.map(it => it.days), places }
}

pub fn Workload.days_left(self, country: Str) -> Int {
  claim result == days_after(@work, [], country)

  @add_up(@days, country)
}

// The days that each of the `waiting` countries has left once the `finished` ones are done.
pub fn Workload.days_left_after(self, finished: [Text], waiting: [Text]) -> List<Int> {
  claim result.size == waiting.size
  claim every at in 0..waiting.size { result[at] == days_after(@work, finished, waiting[at]) }

  left = @left_after(finished)
  waiting.map(country => @add_up(left, country))
}

// What it takes to finish all of these countries.
pub fn Workload.combined_days(self, countries: [Text]) -> Int {
  claim result == days_for_all(@work, countries)

  @days.sum(it => Int(it)) - @left_after(countries).sum(it => Int(it))
}

// Each job's days, or 0 if one of these countries needs it.
fn Workload.left_after(self, finished: [Text]) -> List<u32> {
  var left = copy @days
  for country in finished {
    own = @places.get(country) else continue
    for at in own { left[at] = 0 }
  }

  left
}

fn Workload.add_up(self, days: [u32], country: Str) -> Int {
  own = @places.get(country) else return 0
  own.sum(at => Int(days[at]))
}

// ## What those figures mean

// The days that a country would have left if the `finished` ones were done.
pub spec fn days_after(work: [Work], finished: [Text], country: Str) -> Int {
  work.sum(it => {
    if it.needed_by.has(country) and not finished.any(id => it.needed_by.has(id)) {
      Int(it.days)
    } else {
      0
    }
  })
}

pub spec fn days_for_all(work: [Work], countries: [Text]) -> Int {
  work.sum(it => if countries.any(id => it.needed_by.has(id)) { Int(it.days) } else { 0 })
}

// How much finishing either country takes off the other.
spec fn shared_days(work: [Work], one: Str, other: Str) -> Int {
  work.sum(it => if it.needed_by.has(one) and it.needed_by.has(other) { Int(it.days) } else { 0 })
}

spec fn are_places_of(places: Map<Text, List<Size>>, work: [Work], country: Text) -> Bool {
  spec own = places.get(country) else []
  own.all_distinct(it => it) and every at: Size {
    own.has(at) == (at < work.size and work[at].needed_by.has(country))
  }
}

pub proof fn finishing_one_shortens_another(work: [Work], one: Text, other: Text) {
  spec shared = shared_days(work, one, other)
  claim days_after(work, [one], other) == days_after(work, [], other) - shared
  claim 0 <= shared <= min(days_after(work, [], one), days_after(work, [], other))
}

// Adding a country to a total adds only the work that wasn't in it already.
pub proof fn shared_work_counts_once(work: [Work], countries: [Text], count: Size) {
  require count < countries.size
  claim days_for_all(work, countries[..0]) == 0
  claim days_for_all(work, countries[..count + 1])
    == days_for_all(work, countries[..count])
      + days_after(work, countries[..count], countries[count])
}

// No total promises less than one of its countries takes, or asks for more work than there is.
pub proof fn a_total_is_believable(work: [Work], countries: [Text], country: Text) {
  require countries.has(country)
  claim days_after(work, [], country)
    <= days_for_all(work, countries)
    <= work.sum(it => Int(it.days))
}
