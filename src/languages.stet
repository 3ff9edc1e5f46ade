// Languages' names. Countries and jobs know a language by its id, so its name can change.
import calls { Edit }
import server/backend { Staff, Tx, User }
import ./rows { Rename }
import ./spelling
import ./state { State, check_is_lead }

// A language as a page holds it. It may be renamed before a form is saved, and its old name may go
// to another, so `origin` says which is meant.
pub data Language { name: Text, origin: Origin }

// It came with a saved country, or was entered when the page had heard of this many renames.
pub type Origin = saved(id: Text) | entered(renames_heard: Int)

export query rename_count(user: User, db: State) -> Int { db.rename_count(user) }

// So that a form can show the names that saving will go by.
export query current_names(staff: Staff, db: State, held: List<Language>) -> List<Text> {
  held.map(it => current_name(db, User.of_staff(staff), it))
}

fn current_name(db: State, user: User, language: Language) -> Text {
  id = match language.origin {
    :saved(saved_id) => saved_id
    :entered(heard) =>
      first_to_lose(db.renames_after(user, heard), language.name) else return language.name
  }

  db.language_name(user, id)
}

// Returns the id of the first language that these renames took the name from.
fn first_to_lose(renames: [Rename], name: Str) -> Text? {
  key = spelling.language_key(name)
  renames.first_where(
    it => spelling.language_key(it.was) == key and not it.twins.has(name)
  )?.language_id
}

export mutation rename(
  user: User,
  edit db: State,
  edit tx: Tx,
  language_id: Text,
  change: Edit<Text>,
) -> Text {
  claim db.has_same_plan_as(old db)
  claim every id: Text {
    db.language_called(id)
      == if succeeds and id == language_id { result } else { (old db).language_called(id) }
  }

  check_is_lead(tx, "rename a language")
  names = db.all_languages(user)
  saved =
    names.get(language_id) else fail calls.not_found("That language is no longer in the plan.")
  typed = change.over(saved)
  if typed == saved { return saved }
  check_name(typed)
  name = spelling.language(typed)
  key = spelling.language_key(name)
  for id, other in names {
    if id != language_id and spelling.language_key(other) == key {
      fail calls.invalid(why_taken(db, user, id))
    }
  }

  old_key = spelling.language_key(saved)
  twins = names.values().filter(it => it != saved and spelling.language_key(it) == old_key)
  db.rename_language(language_id, name, twins: twins)
  name
}

fn why_taken(db: State, user: User, id: Str) -> Text {
  name = db.language_name(user, id)
  if db.all_countries(user).any((_, country) => country.languages.has(id)) {
    return "{name} is already another language in the plan."
  }

  "{name} is already another language. No country has it now, but it's kept for its work."
}

// The names that a country's languages would have if these were saved, so that its form can tell
// one that's taken off from one that's only typed another way.
export query as_saved(staff: Staff, db: State, country_id: Text, typed: List<Text>) -> List<Text> {
  user = User.of_staff(staff)
  own = db.country(user, country_id).languages.map(it => db.language_name(user, it))
  spelling.languages(
    typed,
    own,
    Set.of(db.all_languages(user, except_country: country_id).values()),
  )
}

// Returns the id of each language that a country's form holds, and adds any that's new to the
// plan. `own_ids` are those that it has so far.
pub fn read(
  edit db: State,
  user: User,
  edit tx: Tx,
  country_id: Str,
  own_ids: [Text],
  held: [Language],
) -> List<Text> {
  typed = held.map(it => current_name(db, user, it))
  own = Map.of(own_ids, id => (db.language_name(user, id), id))
  others = db.all_languages(user, except_country: country_id)
  in_use = Map.of(others.keys(), id => (others[id], id))
  for name in typed {
    if not own.has(name) { check_name(name, field: "languages") }
  }

  var ids = List<Text>()
  for name in spelling.languages(typed, own.keys(), Set.of(in_use.keys())) {
    ids.push(own.get(name) else in_use.get(name) else db.add_language(edit tx, name))
  }

  ids
}

fn check_name(typed: Str, field: Str? = none) {
  if spelling.language_key(typed).is_empty() or spelling.language(typed).char_count() > 40 {
    fail calls.invalid("Name each language in up to 40 characters.", field: field)
  }
}
