// Languages' names. Countries and jobs know a language by its id, so its name can change.
import calls { Edit }
import server/backend { Staff, Tx, User }
import ./spelling
import ./state { State, check_is_lead }

export mutation rename(
  user: User,
  edit db: State,
  edit tx: Tx,
  language_id: Text,
  change: Edit<Text>,
) -> Text {
  claim db.has_same_plan_as(old db)
  claim every id: Text {
    db.language_called(id)
      == if succeeds and id == language_id { result } else { (old db).language_called(id) }
  }

  check_is_lead(tx, "rename a language")
  names = db.all_languages(user)
  saved =
    names.get(language_id) else fail calls.not_found("That language is no longer in the plan.")
  typed = change.over(saved)
  if typed == saved { return saved }
  check_name(typed)
  name = spelling.language(typed)
  key = spelling.language_key(name)
  for id, other in names {
    if id != language_id and spelling.language_key(other) == key {
      fail calls.invalid(why_taken(db, user, id))
    }
  }

  db.rename_language(language_id, name)
  name
}

fn why_taken(db: State, user: User, id: Str) -> Text {
  name = db.language_name(user, id)
  if db.all_countries(user).any((_, country) => country.languages.has(id)) {
    return "{name} is already another language in the plan."
  }

  "{name} is already another language. No country has it now, but it's kept for its work."
}

// The names that a country's languages would have if these were saved, so that its form can tell
// one that's taken off from one that's only typed another way.
export query as_saved(staff: Staff, db: State, country_id: Text, typed: List<Text>) -> List<Text> {
  user = User.of_staff(staff)
  own = db.country(user, country_id).languages.map(it => db.language_name(user, it))
  spelling.languages(
    typed,
    own,
    Set.of(db.all_languages(user, except_country: country_id).values()),
  )
}

// Returns the id of each language that was typed for a country, and adds any that's new to the
// plan. `own_ids` are those that it has so far.
pub fn read(
  edit db: State,
  user: User,
  edit tx: Tx,
  country_id: Str,
  own_ids: [Text],
  typed: [Text],
) -> List<Text> {
  own = Map.of(own_ids, id => (db.language_name(user, id), id))
  others = db.all_languages(user, except_country: country_id)
  in_use = Map.of(others.keys(), id => (others[id], id))
  for name in typed {
    if not own.has(name) { check_name(name, field: "languages") }
  }

  var ids = List<Text>()
  for name in spelling.languages(typed, own.keys(), Set.of(in_use.keys())) {
    ids.push(own.get(name) else in_use.get(name) else db.add_language(edit tx, name))
  }

  ids
}

fn check_name(typed: Str, field: Str? = none) {
  if spelling.language_key(typed).is_empty() or spelling.language(typed).char_count() > 40 {
    fail calls.invalid("Name each language in up to 40 characters.", field: field)
  }
}
