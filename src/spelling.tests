import ./lookalikes { letters_of }

expect language(each("swiss german", " Swiss\u{a0} German ", "Swiss Ger\u{200b}man"))
  == "Swiss German"

expect language(" SWISS\u{a0} German ") == "SWISS German"
expect language("portuguese (brazil)") == "Portuguese (Brazil)"
expect language("C\u{30c}eština") == language("čeština")
expect currency(each(" eur ", "E U R", "EUR\u{200b}", "ＥＵＲ")) == "EUR"
expect currency(each("", "euro", "€", "E1R")) is none

test "saving a language again doesn't respell it" (typed: Text) {
  expect language(language(typed)) == language(typed)
}

test "no letter of a name is changed, in any alphabet" {
  set_time_limit(2m)
  (from, to) = each((0, 0xd800), (0xe000, 0x20000))
  for code in from..to {
    letter = Char(code)
    if not is_visible_letter(letter) { continue }
    name = unicode.nfc("Old {letter}a{letter} (b{letter})")
    expect language(name) == name
  }
}

test "a name that's typed in small letters only gains capitals" (typed: Text) {
  name = unicode.nfc(unicode.lower(only(typed, is_visible_letter)))
  expect unicode.lower(language(name)) == name
}

fn is_visible_letter(letter: Char) -> Bool {
  unicode.is_letter(letter) and not unicode.is_default_ignorable(letter)
}

test "these are one language, and the first spelling is kept" {
  (first, second) = each<(Text, Text)>(
    ("Chinese (Simplified)", "Chinese(Simplified)"),
    ("Chinese(Simplified)", "chinese ( simplified )"),
    ("Chinese (Simplified)", "Chinese（Simplified）"),
    ("German", "Ger\u{200b}man"),
    ("German", "Ger\u{200d}man\u{ad}"),
    ("Swiss German", "SwissGerman"),
    ("Serbo-Croatian", "Serbo Croatian"),
    ("K'iche'", "K’iche’"),
    ("Fransızca", "FRANSIZCA"),
    ("Ingilizce", "İNGİLİZCE"),
    ("Ελληνικά", "ΕΛΛΗΝΙΚΆ"),
  )

  expect languages([first, second], [], Set()) == [first]
  expect languages([second], [], Set.of([first])) == [first]
  expect languages([second, first], [first], Set()) == [first]
}

test "these are different languages" {
  names: List<Text> = [
    "Portuguese",
    "Portuguese (Brazil)",
    "Bari",
    "Barí",
    "हिन्दी",
    "हिन्द",
    "中文",
    "日本語",
  ]
  expect languages(names, [], Set()) == names
  expect lookalikes.are_unlike_the_rest(names, names)
}

test "two spellings that an earlier release saved each keep their own jobs" {
  both: List<Text> = ["Chinese (Simplified)", "Chinese(Simplified)"]
  expect languages([both[1]], [both[1]], Set.of([both[0]])) == [both[1]]
  expect languages([both[0]], [both[1]], Set.of(both)) == [both[0]]
  expect languages(["Chinese, Simplified"], [], Set.of(both)) == [both[0]]
}

expect key("C++ SDK") != key("C# SDK") and key("Step 1.1") != key("Step 11")

type Gap = space | no_break | zero_width | joiner | soft_hyphen | filler | selector | tab

const gaps: [Char] = [' ', '\u{a0}', '\u{200b}', '\u{200d}', '\u{ad}', '\u{3164}', '\u{fe0f}', '\t']

test "no capitals or spacing make a second language" (name: Text, changes: List<(Gap?, Bool)>) {
  var retyped = "", at = 0
  for letter in name.chars {
    (gap, is_capital) = changes.get(at) else (none, false)
    if gap is some(it) { retyped.push_char(gaps[Int(it)]) }
    retyped.add(if is_capital { unicode.upper("{letter}") } else { "{letter}" })
    at += 1
  }

  expect languages([name, retyped], [], Set()) == [language(name)]
  expect language_key(language(name)) == language_key(name)
}

// Where they didn't, a change would be refused by the rule, or a second spelling would get past it.
test "the key and the saved data's rule agree on whether each character counts" {
  set_time_limit(2m)
  (from, to) = each((0, 0xd800), (0xe000, 0x20000), (0xe0000, 0xe1000))
  for code in from..to {
    letter: Text = "{Char(code)}"
    expect language_key(letter).is_empty() == letters_of(letter).is_empty()
    expect language_key(letters_of(letter)) == language_key(letter)
  }
}

test "gaps alone can't be seen, and hide nothing that's beside them" (chosen: List<Gap>) {
  blank = chosen.map(it => "{gaps[Int(it)]}").join("")
  expect not is_visible(blank)
  expect is_visible("{blank}{each("a", "中", "7", "?", "🚀")}{blank}")
}

test "no space, control or ignorable character can be seen, and every other letter can" {
  set_time_limit(2m)
  (from, to) = each((0, 0xd800), (0xe000, 0x20000), (0xe0000, 0xe1000))
  for code in from..to {
    letter = Char(code)
    is_unseen = letter.is_space()
      or unicode.is_default_ignorable(letter)
      or unicode.category(letter) is :control | :format
    if is_unseen { expect not is_visible("{letter}") }
    if is_visible_letter(letter) { expect is_visible("{letter}") }
  }
}
