// One press sends a country form. sample.tests has the plan that these figures are worked out from.
import test_tabs { BrowserTab, css, role }
import server/scenarios { becomes_true, wait }
import ../account { joined }
import ../browsing {
  CountryForm, answer_delay, choose, country_tab, enter_in, hold_answers, open_form, screen_for,
  stays_spelled, warning_about,
}
import ../main { play }
import ../people { invited }
import ../sample {
  austrias_jobs, complete, country_named, days_left, languages_of, launch, plan_languages, planned,
  remove_country, rename_language, roadmap_days,
}

with scenarios, test_tabs

fn save(tab: BrowserTab) -> List<Text> {
  tab.click("Save")
  objections(tab)
}

// Waits for a form that has been sent. It has to close unless it shows an error.
fn objections(tab: BrowserTab) -> List<Text> {
  wait(answer_delay + 5s)
  errors = tab.texts(css(".form-error, .field-error"))
  expect tab.is_visible("Cancel") == not errors.is_empty()
  errors
}

test "one click saves the languages that are still in the field" {
  (typed, expected, days, roadmap) = each<(Text, List<Text>, Int, Int)>(
    ("French", ["German", "French"], 28, 60),
    ("Italian, Slovene", ["German", "Italian", "Slovene"], 38, 80),
  )

  play(() => {
    lead = planned()
    tab = open_form(lead, :edit_country, "Austria")
    tab.type("Languages", typed)
    expect save(tab) == []
    expect languages_of(lead, "Austria") == expected
    expect days_left(lead, ["Austria"]) == [days] and roadmap_days(lead) == roadmap
  })
}

test "on a slow connection, Save can follow adding or removing a language at once" {
  play(() => {
    lead = planned()
    austria = open_form(lead, :edit_country, "Austria", is_slow: true)
    enter_in(austria, "Languages", "French")
    expect save(austria) == [] and days_left(lead, ["Austria"]) == [28]

    switzerland = open_form(lead, :edit_country, "Switzerland", is_slow: true)
    switzerland.click("Remove: French")
    expect save(switzerland) == []
    expect languages_of(lead, "Switzerland") == ["German"]
    expect days_left(lead, ["Switzerland"]) == [18]
  })
}

test "a language with work is replaced by one click, after a warning that comes at once" {
  is_slow = each(false, true)
  play(() => {
    lead = planned()
    complete(joined("ann"), ["Translate for Spanish"])
    tab = open_form(lead, :edit_country, "Mexico", is_slow: is_slow)
    tab.click("Remove: Spanish")
    expect tab.texts(css("form .alert")) == [warning_about("Spanish")]
    tab.type("Languages", "Nahuatl")
    expect save(tab) == [] and languages_of(lead, "Mexico") == ["Nahuatl"]
    expect days_left(lead, ["Mexico"]) == [18] and roadmap_days(lead) == 60
  })
}

test "a launched country's form gives its real reason at the first click, and keeps the language" {
  play(() => {
    lead = planned()
    complete(lead, austrias_jobs)
    launch(lead, "Austria")
    tab = open_form(lead, :edit_country, "Austria")
    tab.type("Languages", "French")
    expect save(tab) == ["Austria has launched. Undo its launch first."]
    expect tab.is_visible("Remove: French") and languages_of(lead, "Austria") == ["German"]
  })
}

test "a language that's still in the field follows a rename, and one click saves it" {
  is_heard = each(true, false)
  play(() => {
    (lead, bo) = (planned(), invited("bo", :lead).0)
    tab = open_form(lead, :edit_country, "Austria")
    tab.type("Languages", "French")
    if not is_heard { tab.set_network(:offline) }
    rename_language(bo, "French", "Français")
    if is_heard { wait(15s) } else { tab.set_network(:ok) }
    expect save(tab) == [] and languages_of(lead, "Austria") == ["German", "Français"]
    expect days_left(lead, ["Austria"]) == [28] and roadmap_days(lead) == 60
    expect plan_languages(lead) == ["Français", "German", "Spanish"]
  })
}

test "a language keeps its spelling, whether or not there was time to say so" {
  (is_slow, waits) = (each(false, true), each(false, true))
  play(() => {
    lead = planned()
    tab = open_form(lead, :edit_country, "France", is_slow: is_slow)
    tab.click("Remove: French")
    tab.type("Languages", "Fre nch")
    if waits {
      tab.press("enter")
      wait(answer_delay + 5s)
      expect tab.texts(css("form .alert")) == [stays_spelled("French")]
    }

    expect save(tab) == [] and languages_of(lead, "France") == ["French"]
    expect days_left(lead, ["France"]) == [18]
  })
}

// ## The screen behind the form

test "a total stays behind Add country, unless it has to load, and then it waits for the form" {
  play(() => {
    lead = planned()
    tab = lead.open_tab("/countries")
    for name in ["Austria", "Germany", "Mexico"] { tab.click("Select {name}") }
    tab.click("Add country")
    tab.type("Name", "belg")
    tab.click("🇧🇪 Belgium")
    complete(lead, ["Tax for Austria"])
    expect becomes_true(15s, () => tab.texts(css(".combined .figure")) == ["36 days together"])

    tab.set_network(:late_reply(10s), only: "/_calls/outlook/combined")
    remove_country(lead, "Mexico")
    wait(2s)
    tab.click("Add")
    expect objections(tab) == [] and languages_of(lead, "Belgium") == ["Dutch", "French"]
    expect tab.texts(css(".combined .figure")) == ["18 days together"]
  })
}

test "Assign opens before it has the team, so no other form can be opened meanwhile" {
  play(() => {
    tab = country_tab(planned(), "Mexico")
    hold_answers()
    choose(tab, "Tax for Mexico", "Assign…")
    expect tab.is_visible("Loading the team…") and tab.count(css("dialog[open]")) == 1
    wait(answer_delay + 5s)
    expect tab.is_focused("Owner")
  })
}

// ## Any form, at any moment

// Uses something else on the screen, which may still be waiting for the server afterwards.
fn use_screen(tab: BrowserTab, form: CountryForm, nth: Int) {
  if form is :add {
    tab.click("Select Mexico")
  } else {
    tab.click("More about Translate for French")
    items = tab.texts(role(:menuitem))
    tab.click(items[nth % items.size])
  }

  if tab.is_visible("Cancel") { tab.click("Cancel") }
}

table Entry | field: Text  | text: Text {
  french    | "Languages"  | "French"
  italian   | "Languages"  | "Italian"
  euro      | "Currencies" | "EUR"
  peso      | "Currencies" | "MXN"
}

type Step = enter(Entry) | leave_typed(Entry) | remove(Entry) | let_answers_come
type Steps = List<Step> where it.size <= 6

test "whatever the page is waiting for, one press saves a country form or says what's wrong with it" (
  form: CountryForm,
  used_first: u8?,
  steps: Steps,
) {
  set_time_limit(5m)
  play(() => {
    lead = planned()
    tab = screen_for(lead, form, "France")
    hold_answers()
    if used_first is some(nth) { use_screen(tab, form, Int(nth)) }
    tab.click(form.button)
    tab.type("Name", "Atlantis")
    var meant: List<Entry> = if form is :add { [] } else { [:french, :euro] }
    for step in steps {
      match step {
        :enter(entry) | :leave_typed(entry) => {
          tab.focus("Cancel")  // This ends whatever was typed before.
          tab.type(entry.field, entry.text)
          if step is :enter(_) and not meant.has(entry) { tab.press("enter") }
          if not meant.has(entry) { meant.push(entry) }
        }
        :remove(entry) => if meant.has(entry) {
          tab.focus("Cancel")
          tab.click("Remove: {entry.text}")
          meant.retain(it => it != entry)
        }
        :let_answers_come => {
          wait(answer_delay + 5s)
          hold_answers()
        }
      }
    }

    tab.press_in(if form is :edit_country { "Save" } else { "Add" }, "enter")
    errors = objections(tab)
    languages = meant.filter(it => it.field == "Languages").map(it => it.text)
    currencies = meant.filter(it => it.field == "Currencies").map(it => it.text)
    if languages.is_empty() or currencies.is_empty() {
      wanted = if languages.is_empty() { "12 languages" } else { "4 currencies" }
      expect errors == ["Choose from 1 to {wanted}."] and tab.value("Name") == "Atlantis"
      expect meant.all(it => tab.is_visible("Remove: {it.text}"))
    } else {
      expect errors == [] and languages_of(lead, "Atlantis") == languages
      expect country_named(lead, "Atlantis").details.currencies == currencies
    }
  })
}
