// The arithmetic of shared work. Countries are given by their ids.

// The unfinished days for one language, currency or country, and the countries that wait on them.
pub data Work { days: u32, needed_by: List<Text> }

pub fn days_left(work: [Work], country: Str) -> Int {
  work.sum(it => if it.needed_by.has(country) { Int(it.days) } else { 0 })
}

// How much finishing either country takes off the other.
pub fn shared_days(work: [Work], one: Str, other: Str) -> Int {
  work.sum(it => if it.needed_by.has(one) and it.needed_by.has(other) { Int(it.days) } else { 0 })
}

// What it takes to finish all of these countries.
pub fn combined_days(work: [Work], countries: [Text]) -> Int {
  claim result == days_for_all(work, countries)

  work.sum(it => if it.is_needed_by_any(countries) { Int(it.days) } else { 0 })
}

// The work that's left once these countries are finished.
pub fn left_after(work: [Work], finished: [Text]) -> List<Work> {
  work.filter(it => not it.is_needed_by_any(finished))
}

fn Work.is_needed_by_any(self, countries: [Text]) -> Bool {
  countries.any(id => @needed_by.has(id))
}

// ## What those figures mean

// The days that a country would have left if the `finished` ones were done.
pub spec fn days_after(work: [Work], finished: [Text], country: Str) -> Int {
  work.sum(it => {
    if it.needed_by.has(country) and not finished.any(id => it.needed_by.has(id)) {
      Int(it.days)
    } else {
      0
    }
  })
}

pub spec fn days_for_all(work: [Work], countries: [Text]) -> Int {
  work.sum(it => if countries.any(id => it.needed_by.has(id)) { Int(it.days) } else { 0 })
}

pub proof fn finishing_one_shortens_another(work: [Work], one: Text, other: Text) {
  claim days_after(work, [one], other) == days_left(work, other) - shared_days(work, one, other)
  claim 0 <= shared_days(work, one, other) <= min(days_left(work, one), days_left(work, other))
}

// Adding a country to a total adds only the work that wasn't in it already.
pub proof fn shared_work_counts_once(work: [Work], countries: [Text], count: Size) {
  require count < countries.size
  claim days_for_all(work, countries[..0]) == 0
  claim days_for_all(work, countries[..count + 1])
    == days_for_all(work, countries[..count])
      + days_after(work, countries[..count], countries[count])
}

// No total promises less than one of its countries takes, or asks for more work than there is.
pub proof fn a_total_is_believable(work: [Work], countries: [Text], country: Text) {
  require countries.has(country)
  claim days_left(work, country) <= combined_days(work, countries) <= work.sum(it => Int(it.days))
}
