// The rows that the server saves. A form shows the message that follows each `where`.

pub type UserName = Text
  where not it.is_blank() and it.char_count() <= 100, "Enter a name of up to 100 characters."

// ## Countries

pub type CountryName = Text
  where not it.is_blank() and it.char_count() <= 60, "Enter a name of up to 60 characters."

pub type Languages = List<Text> where 1 <= it.size <= 12
pub type Currencies = List<Text> where 1 <= it.size <= 4

pub data Country { name: CountryName, languages: Languages, currencies: Currencies }
