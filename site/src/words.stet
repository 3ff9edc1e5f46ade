// Wording, icons and measures that several screens share.
import icons
import ../../src/listing { ListedJob }
import ../../src/countries { CountryDetails }
import ../../src/rows { Scope }

pub fn days(count: Int) -> Text { count.with_noun("day", "days") }

pub fn capitalized(word: Str) -> Text { "{word[..1].upper_ascii()}{word[1..]}" }

pub fn languages_and_currencies(country: CountryDetails) -> Text {
  "{country.languages.map(it => it.name).join(", ")} · {country.currencies.join(", ")}"
}

pub fn job_name(job: ListedJob) -> Text { "{job.shown.title} for {job.subject_name}" }

// For the width of a bar.
pub fn percent(part: Int, whole: Int) -> F64 {
  if whole == 0 { 0.0 } else { 100.0 * F64(part) / F64(whole) }
}

pub fn scope_icon(scope: Scope) -> icons.Drawing {
  match scope {
    :language => icons.languages
    :currency => icons.coins
    :country => icons.map_pin
  }
}
