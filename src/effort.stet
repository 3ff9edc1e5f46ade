// The arithmetic of shared work. Countries are given by their ids.

// An unfinished job's days, and the countries that wait on it.
pub data Work { days: u32, needed_by: List<Text> }

// A plan can have 300,000 jobs, so this keeps where each country's are, and a figure reads no
// others.
pub type Workload {
  pub readonly work: ProofOnly<List<Work>>,
  days: List<u32>,
  places: Map<Text, List<Int>>,  // by country
}
  claim are_left_after(@days, @work, [])
  claim every country: Text {
    (@places.get(country) else []) == places_in(@work, @work.size, country)
  }

pub fn Workload.new(work: [Work]) -> Workload {
  claim result.work == work

  var places = Map<Text, List<Int>>()
  for at, job in work {
    invariant every country: Text {
      (places.get(country) else []) == places_in(work, at, country)
    }

    for done, country in job.needed_by {
      invariant every id: Text {
        (places.get(id) else [])
          == places_in(work, if job.needed_by[..done].has(id) { at + 1 } else { at }, id)
      }

      edit own = places.get_or_insert(country, [])
      if own.last() != at { own.push(at) }
    }
  }

  Workload { work: proof_only(work), days: work.map(it => it.days), places }
}

pub fn Workload.days_left(self, country: Str) -> Int {
  claim result == days_after(@work, [], country)

  @add_up(@days, country, [])
}

// The days that each of the `waiting` countries has left once the `finished` ones are done.
pub fn Workload.days_left_after(self, finished: [Text], waiting: [Text]) -> List<Int> {
  claim result.size == waiting.size
  claim every at in 0..waiting.size { result[at] == days_after(@work, finished, waiting[at]) }

  left = @left_after(finished)
  waiting.map(country => @add_up(left, country, finished))
}

// What it takes to finish all of these countries.
pub fn Workload.combined_days(self, countries: [Text]) -> Int {
  claim result == days_for_all(@work, countries)

  left = @left_after(countries)
  proof what_is_gone_adds_up(@work, @days, left, countries, @work.size)
  @days.sum(it => Int(it)) - left.sum(it => Int(it))
}

// Each job's days, or 0 if one of these countries needs it.
fn Workload.left_after(self, finished: [Text]) -> List<u32> {
  claim are_left_after(result, @work, finished)

  var left = copy @days
  for done, country in finished {
    invariant are_left_after(left, @work, finished[..done])

    own = @places.get(country) else continue
    for count, at in own {
      invariant left.size == @work.size and every i in 0..left.size {
        left[i] == if own[..count].has(i) { 0 } else { days_of(@work[i], finished[..done]) }
      }

      left[at] = 0
    }
  }

  left
}

// `finished` only says what `left` is, for the proof.
fn Workload.add_up(self, left: [u32], country: Str, finished: [Text]) -> Int {
  proved require are_left_after(left, @work, finished)
  claim result == days_after(@work, finished, country)

  proof places_add_up(@work, left, finished, country, @work.size)
  own = @places.get(country) else return 0
  own.sum(at => Int(left[at]))
}

// ## What those figures mean

// The days that a country would have left if the `finished` ones were done.
pub spec fn days_after(work: [Work], finished: [Text], country: Str) -> Int {
  work.sum(it => {
    if it.needed_by.has(country) and not finished.any(id => it.needed_by.has(id)) {
      Int(it.days)
    } else {
      0
    }
  })
}

pub spec fn days_for_all(work: [Work], countries: [Text]) -> Int {
  work.sum(it => if countries.any(id => it.needed_by.has(id)) { Int(it.days) } else { 0 })
}

// How much finishing either country takes off the other.
spec fn shared_days(work: [Work], one: Str, other: Str) -> Int {
  work.sum(it => if it.needed_by.has(one) and it.needed_by.has(other) { Int(it.days) } else { 0 })
}

pub proof fn finishing_one_shortens_another(work: [Work], one: Text, other: Text) {
  spec shared = shared_days(work, one, other)
  claim days_after(work, [one], other) == days_after(work, [], other) - shared
  claim 0 <= shared <= min(days_after(work, [], one), days_after(work, [], other))
}

// Adding a country to a total adds only the work that wasn't in it already.
pub proof fn shared_work_counts_once(work: [Work], countries: [Text], count: Size) {
  require count < countries.size
  claim days_for_all(work, countries[..0]) == 0
  claim days_for_all(work, countries[..count + 1])
    == days_for_all(work, countries[..count])
      + days_after(work, countries[..count], countries[count])
}

// No total promises less than one of its countries takes, or asks for more work than there is.
pub proof fn a_total_is_believable(work: [Work], countries: [Text], country: Text) {
  require countries.has(country)
  claim days_after(work, [], country)
    <= days_for_all(work, countries)
    <= work.sum(it => Int(it.days))
}

// ## What the index means

// The positions of the country's jobs, among the first `count`.
spec fn places_in(work: [Work], count: Int, country: Str) -> [Int] {
  decreases count
  claim every at in result {
    0 <= at < min(count, work.size) and work[at].needed_by.has(country)
  }

  claim if count <= work.size {
    every at in 0..count {
      if work[at].needed_by.has(country) { result.has(at) }
    }
  }

  if count <= 0 or count > work.size { return [] }
  earlier = places_in(work, count - 1, country)
  if work[count - 1].needed_by.has(country) { earlier + [count - 1] } else { earlier }
}

spec fn days_of(job: Work, finished: [Text]) -> Int {
  if finished.any(id => job.needed_by.has(id)) { 0 } else { Int(job.days) }
}

spec fn are_left_after(left: [u32], work: [Work], finished: [Text]) -> Bool {
  left.size == work.size and every at in 0..left.size { left[at] == days_of(work[at], finished) }
}

proof fn places_add_up(work: [Work], left: [u32], finished: [Text], country: Str, count: Size) {
  require are_left_after(left, work, finished) and count <= work.size
  claim places_in(work, count, country).sum(at => Int(left[at]))
    == days_after(work[..count], finished, country)

  if count > 0 { places_add_up(work, left, finished, country, count - 1) }
}

proof fn what_is_gone_adds_up(
  work: [Work],
  days: [u32],
  left: [u32],
  finished: [Text],
  count: Size,
) {
  require are_left_after(days, work, [])
    and are_left_after(left, work, finished)
    and count <= work.size
  claim days[..count].sum(it => Int(it)) - left[..count].sum(it => Int(it))
    == days_for_all(work[..count], finished)

  if count > 0 { what_is_gone_adds_up(work, days, left, finished, count - 1) }
}
