// Countries share a job when they name the same language or currency, so each is saved in just one
// spelling.
import unicode

// Removes the spaces at each end, and leaves one between words.
pub fn tidy(typed: Str) -> Text { unicode.words(typed).join(" ") }

// Names that differ only in capitals or spacing have the same key.
pub fn key(typed: Str) -> Text { unicode.name_key(tidy(typed)) }

// Gives each word a capital, as in "Portuguese (Brazil)".
pub fn language(typed: Str) -> Text {
  var spelled = "", starts_word = true
  for letter in key(typed).chars {
    spelled.push_char(if starts_word { capital(letter) } else { letter })
    starts_word = letter is ' ' | '(' | '-'
  }

  spelled
}

// A letter such as the Turkish ı stays small, since its capital would be read back as another.
fn capital(letter: Char) -> Char {
  upper = unicode.upper_char(letter)
  if unicode.lower_char(upper) == letter { upper } else { letter }
}

// Gives a code of three capitals, such as "EUR", or none if it isn't one.
pub fn currency(typed: Str) -> Text? {
  code = tidy(typed).upper_ascii()
  if code.size == 3 and code.bytes.all(letter => letter is 'A'..='Z') { code } else { none }
}

expect language(each("swiss german", " SWISS\u{a0} German ")) == "Swiss German"
expect language("portuguese (brazil)") == "Portuguese (Brazil)"
expect language("C\u{30c}eština") == language("čeština")
expect currency(" eur ") == "EUR"
expect currency(each("", "euro", "€", "E1R")) is none

test "saving a language again doesn't respell it" (typed: Text) {
  expect language(language(typed)) == language(typed)
}
