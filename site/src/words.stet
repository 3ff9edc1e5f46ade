// Wording and icons that several screens share.
import icons
import ../../src/rows { Scope }

pub fn days(count: Int) -> Text { count.with_noun("day", "days") }

pub fn scope_icon(scope: Scope) -> icons.Drawing {
  match scope {
    :language => icons.languages
    :currency => icons.coins
    :country => icons.map_pin
  }
}
