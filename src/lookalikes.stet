// Finds a second spelling of a language, for rules.stet. This is a check on spelling.stet, so it
// mustn't use it. That file lists what to ignore in a name, and this one lists what counts.
import unicode

// Whether each of the `added` languages looks like none of `all` but itself.
pub fn are_unlike_the_rest(added: [Text], all: [Text]) -> Bool {
  if added.is_empty() { return true }
  groups = all.group_by(name => letters_of(name))
  added.all(name => groups.get(letters_of(name))?.size == 1)
}

pub fn letters_of(name: Str) -> Text {
  var letters = ""
  for letter in unicode.upper(unicode.lower(unicode.nfkd(name))).chars {
    counts = unicode.is_word_char(letter) or unicode.category(letter) is :other_number
    if counts and not unicode.is_default_ignorable(letter) { letters.push_char(letter) }
  }

  letters
}
