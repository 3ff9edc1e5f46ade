// Countries share a job when they name the same language or currency, so each is saved in just one
// spelling.
import unicode

// Removes the spaces at each end, and leaves one between words.
pub fn tidy(typed: Str) -> Text { unicode.words(typed).join(" ") }

// Names have the same key if they differ only in capitals, spaces, characters that can't be seen,
// or a letter's form, such as a full-width one. Accents count.
pub fn key(typed: Str) -> Text {
  // Going through capitals pairs the Turkish ı with I, and dropping the dot pairs İ with i.
  folded = unicode.fold_full(unicode.upper(unicode.nfkd(only(typed, is_ink))))
  only(unicode.nfkd(folded), is_ink).replace("i\u{307}", "i")
}

// A language's punctuation doesn't count either, so "Serbo-Croatian" is "Serbo Croatian".
pub fn language_key(typed: Str) -> Text {
  unicode.nfkd(only(key(typed), letter => not unicode.is_punctuation_or_symbol(letter)))
}

pub fn is_visible(text: Str) -> Bool {
  for letter in text.chars {
    if is_ink(letter) { return true }
  }

  false
}

// Braille's blank cell and music's null notehead count as symbols, but are drawn as spaces.
fn is_ink(letter: Char) -> Bool {
  letter is not ' ' | '\u{2800}' | '\u{1d159}'
    and unicode.is_printable(letter)
    and not unicode.is_default_ignorable(letter)
}

// Persian and Sinhala need these to draw a word properly.
fn is_joiner(letter: Char) -> Bool { letter is '\u{200c}' | '\u{200d}' }

fn only(text: Str, is_kept: fn(Char) -> Bool) -> Text {
  var kept = ""
  for letter in text.chars {
    if is_kept(letter) { kept.push_char(letter) }
  }

  kept
}

// Spells a language that's new to the plan. It stays as it was typed, as "isiZulu" has to, unless
// it has no capitals at all.
pub fn language(typed: Str) -> Text {
  name = tidy(only(typed, letter => is_ink(letter) or letter.is_space() or is_joiner(letter)))
  unicode.nfc(if name == unicode.lower(name) { with_capitals(name) } else { name })
}

// Gives each word a capital, as in "Portuguese (Brazil)".
fn with_capitals(name: Str) -> Text {
  var spelled = "", starts_word = true
  for letter in name.chars {
    spelled.push_char(if starts_word { capital(letter) } else { letter })
    starts_word = letter is ' ' | '(' | '-'
  }

  spelled
}

// Spells a country's languages, without repeats. Nothing can tell whether "SwissGerman" wants a
// space, so one that's `in_use` elsewhere in the plan keeps the spelling that it has there. The
// country's `own` stay as they are, unless they're typed another way.
pub fn languages(typed: [Text], own: [Text], in_use: Set<Text>) -> List<Text> {
  var by_key = Map<Text, Text>()
  for name in in_use.keys() + typed.filter(it => own.has(it)) {
    _ = by_key.get_or_insert(language_key(name), name)
  }

  var spelled = Set<Text>()
  for name in typed {
    is_known = own.has(name) or in_use.has(name)
    _ = spelled.add(
      if is_known { name } else { by_key.get_or_insert(language_key(name), language(name)) }
    )
  }

  spelled.keys()
}

// A letter such as the Turkish ı stays small, since its capital would be read back as another.
fn capital(letter: Char) -> Char {
  upper = unicode.title_char(letter)  // In Georgian, that's the letter itself.
  if unicode.lower_char(upper) == letter { upper } else { letter }
}

// Gives a code of three capitals, such as "EUR", or none if it isn't one.
pub fn currency(typed: Str) -> Text? {
  code = key(typed).upper_ascii()
  if code.size == 3 and code.bytes.all(letter => letter is 'A'..='Z') { code } else { none }
}
