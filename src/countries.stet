// The lead's list of target countries.
import calls { Edit, Seen }
import server/backend { Tx, User }
import ./languages { Language }
import ./rows { Country, CountryName, Currencies, Languages, Waiver, WaiverKey }
import ./spelling
import ./state { State, check_is_lead }

const max_countries = 250

pub data CountryDetails { name: CountryName, languages: List<Language>, currencies: List<Text> }

// A country as the lead saw it when they decided what to do with it.
pub data ShownCountry { key id: Text, details: CountryDetails, launched_at: Moment?, revision: Int }

pub fn shown(db: State, user: User, id: Str, country: Country) -> ShownCountry {
  Country { name, currencies, launched_at, revision, .. } = country
  named =
    country.languages.map(it => Language { name: db.language_name(user, it), origin: :saved(it) })
  ShownCountry {
    id,
    details: CountryDetails { name, languages: named, currencies },
    launched_at,
    revision,
  }
}

export query list(user: User, db: State) -> List<ShownCountry> {
  db.all_countries(user).map((id, country) => shown(db, user, id, country))
}

export mutation add(user: User, edit db: State, edit tx: Tx, details: CountryDetails) -> Text {
  check_is_lead(tx, "add a country")
  add_new(edit db, user, edit tx, details)
}

// The new country starts with the waivers that the original has for itself.
export mutation add_like(
  user: User,
  edit db: State,
  edit tx: Tx,
  original_id: Text,
  details: CountryDetails,
) -> Text {
  claim if fails { db.has_same_plan_as(old db) }
  claim if succeeds {
    db.is_to_launch(result) and db.has_only_added(result, old db)
  }

  // No other country gains or loses a job, so none's days left or readiness can change.
  claim if succeeds {
    every other: Text {
      if other != result { db.has_same_needs_as(old db, other) }
    }
  }

  claim if succeeds {
    every key: WaiverKey {
      db.waiver_at(key)
        == if db.reason_to_copy(original_id, result, key) is some(reason) {
          Waiver { reason, lead_id: tx.user_id }
        } else {
          (old db).waiver_at(key)
        }
    }
  }

  check_is_lead(tx, "add a country")
  original = db.country(user, original_id)
  id = add_new(edit db, user, edit tx, details)
  count = db.copy_waivers(original_id, id, tx.user_id)
  if count > 0 {
    copied = count.with_noun("waiver", "waivers")
    db.record(
      edit tx,
      "added {db.country(user, id).name} like {original.name}, and copied {copied}",
    )
  }

  id
}

fn add_new(edit db: State, user: User, edit tx: Tx, details: CountryDetails) -> Text {
  if db.all_countries(user).size >= max_countries {
    fail calls.invalid("A plan can have up to {max_countries} countries.")
  }

  id = tx.new_id()
  country = read_country(details, languages.read(edit db, user, edit tx, id, [], details.languages))
  check_name_is_free(db, user, id, country.name)
  db.add_country(id, country)
  id
}

export mutation update(
  user: User,
  edit db: State,
  edit tx: Tx,
  id: Text,
  change: Edit<CountryDetails>,
) -> CountryDetails {
  check_is_lead(tx, "edit a country")
  saved = db.country(user, id)
  typed = change.over(shown(db, user, id, saved).details)
  language_ids = languages.read(edit db, user, edit tx, id, saved.languages, typed.languages)
  edited = read_country(typed, language_ids)
  check_name_is_free(db, user, id, edited.name)
  if not edited.has_same_subjects(saved) { check_is_not_launched(saved) }
  db.put_country(id, Country { ..edited, launched_at: saved.launched_at, revision: saved.revision })
  db.end_lapsed_waivers(id)
  shown(db, user, id, edited).details
}

export mutation remove(user: User, edit db: State, edit tx: Tx, seen: Seen<ShownCountry>) {
  check_is_lead(tx, "remove a country")
  id = seen.value.id
  saved = db.country(user, id)
  check_is_not_launched(saved)
  seen.check_unchanged(shown(db, user, id, saved))
  db.remove_country(id)
}

fn check_is_not_launched(country: Country) {
  if country.is_launched() {
    fail calls.invalid("{country.name} has launched. Undo its launch first.")
  }
}

fn check_name_is_free(db: State, user: User, id: Str, name: Str) {
  for other_id, other in db.all_countries(user) {
    if other_id != id and spelling.key(other.name) == spelling.key(name) {
      fail calls.invalid("{other.name} is already on the list.", field: "name")
    }
  }
}

fn read_country(typed: CountryDetails, language_ids: List<Text>) -> Country {
  name = CountryName.of(spelling.tidy(typed.name)) else typed.name
  if not spelling.is_visible(name) {
    fail calls.invalid("Enter a name of up to 60 characters.", field: "name")
  }

  currencies = Set.of(typed.currencies.map(it => read_currency(it))).keys()
  Country {
    name,
    languages: Languages.of(language_ids)
      else fail calls.invalid("Choose from 1 to 12 languages.", field: "languages"),
    currencies: Currencies.of(currencies)
      else fail calls.invalid("Choose from 1 to 4 currencies.", field: "currencies"),
  }
}

fn read_currency(typed: Str) -> Text {
  spelling.currency(typed)
    else fail calls.invalid("Give each currency's three-letter code.", field: "currencies")
}
