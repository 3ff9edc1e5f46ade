// The lead's list of target countries.
import calls { Edit, Seen }
import server/backend { Tx, User }
import ./rows { Country, CountryName, Currencies, Languages }
import ./spelling
import ./state { State, check_is_lead }

const max_countries = 250
const max_language_length = 40

pub data CountryDetails { name: CountryName, languages: Languages, currencies: Currencies }

// A country as the lead saw it when they decided what to do with it.
pub data ShownCountry { key id: Text, details: CountryDetails }

pub fn shown(id: Str, country: Country) -> ShownCountry {
  Country { name, languages, currencies, .. } = country
  ShownCountry { id, details: CountryDetails { name, languages, currencies } }
}

export query list(user: User, db: State) -> List<ShownCountry> {
  db.all_countries(user).map((id, country) => shown(id, country))
}

export mutation add(user: User, edit db: State, edit tx: Tx, details: CountryDetails) -> Text {
  check_is_lead(tx, "add a country")
  if db.all_countries(user).size >= max_countries {
    fail calls.invalid("A plan can have up to {max_countries} countries.")
  }

  id = tx.new_id()
  CountryDetails { name, languages, currencies } = respelled(details)
  check_name_is_free(db, user, id, name)
  db.put_country(id, Country { name, languages, currencies })
  id
}

export mutation update(
  user: User,
  edit db: State,
  edit tx: Tx,
  id: Text,
  change: Edit<CountryDetails>,
) -> CountryDetails {
  check_is_lead(tx, "edit a country")
  saved = db.country(user, id)
  details = respelled(change.over(shown(id, saved).details))
  CountryDetails { name, languages, currencies } = details
  check_name_is_free(db, user, id, name)
  db.put_country(id, Country { name, languages, currencies })
  details
}

export mutation remove(user: User, edit db: State, edit tx: Tx, seen: Seen<ShownCountry>) {
  check_is_lead(tx, "remove a country")
  id = seen.value.id
  seen.check_unchanged(shown(id, db.country(user, id)))
  db.remove_country(id)
}

fn check_name_is_free(db: State, user: User, id: Str, name: Str) {
  for other_id, other in db.all_countries(user) {
    if other_id != id and spelling.key(other.name) == spelling.key(name) {
      fail calls.invalid("{other.name} is already on the list.", field: "name")
    }
  }
}

fn respelled(details: CountryDetails) -> CountryDetails {
  CountryDetails {
    name: CountryName.of(spelling.tidy(details.name))
      else fail calls.invalid("Enter a name.", field: "name"),
    languages: respelled_languages(details.languages),
    currencies: respelled_currencies(details.currencies),
  }
}

fn respelled_languages(typed: Languages) -> Languages {
  var languages = List<Text>()
  for text in typed {
    language = spelling.language(text)
    if not (1 <= language.char_count() <= max_language_length) {
      fail calls.invalid("Name each language in up to {max_language_length} characters.")
    }

    if not languages.has(language) { languages.push(language) }
  }

  Languages.of(languages) else panic("only repeats were left out")
}

fn respelled_currencies(typed: Currencies) -> Currencies {
  var codes = List<Text>()
  for text in typed {
    code = spelling.currency(text)
      else fail calls.invalid("Give each currency as its three-letter code, such as EUR.")
    if not codes.has(code) { codes.push(code) }
  }

  Currencies.of(codes) else panic("only repeats were left out")
}
