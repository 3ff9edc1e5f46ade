// The rows that the server saves. A form shows the message that follows each `where`.

pub type UserName = Text
  where not it.is_blank() and it.char_count() <= 100, "Enter a name of up to 100 characters."

// ## Countries

pub type CountryName = Text
  where not it.is_blank() and it.char_count() <= 60, "Enter a name of up to 60 characters."

pub type Languages = List<Text> where 1 <= it.size <= 12
pub type Currencies = List<Text> where 1 <= it.size <= 4

pub data Country { name: CountryName, languages: Languages, currencies: Currencies }

// ## Tasks

// A task is needed once for each of these.
pub type Scope = language | currency | country

pub type Title = Text
  where not it.is_blank() and it.char_count() <= 80, "Enter a title of up to 80 characters."

pub type Days = Int where 1 <= it <= 365, "Enter from 1 to 365 days."
pub type Notes = Text where it.char_count() <= 500, "Keep the notes to 500 characters."

pub data Task { scope: Scope, title: Title, days: Days, notes: Notes }
