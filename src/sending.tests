// One press sends a country form. sample.tests has the plan that these figures are worked out from.
import test_tabs { BrowserTab, css }
import server/scenarios { TestClient, main_host, wait }
import ./account { joined }
import ./languages { enter_in, plan_languages, renaming, warning_about }
import ./main { play }
import ./people { invited }
import ./sample {
  austrias_jobs, complete, country_tab, days_left, languages_of, launch, planned, roadmap_days,
}

with scenarios, test_tabs

// This is longer than any test takes to fill in a form, so no answer comes before it's sent.
const delay = 20s

fn hold_answers() { main_host().pause(delay) }

fn editing(lead: TestClient, country: Str, is_slow: Bool = false) -> BrowserTab {
  tab = country_tab(lead, country)
  if is_slow { hold_answers() }
  tab.click("Edit")
  tab
}

// Clicks once, and returns what the form then objects to.
fn send(tab: BrowserTab, button: Str) -> List<Text> {
  tab.click(button)
  wait(delay + 5s)
  errors = tab.texts(css(".form-error, .field-error"))
  expect tab.is_visible("Cancel") == not errors.is_empty()
  errors
}

test "one click saves the languages that are still in the field" {
  (typed, expected, days, roadmap) = each<(Text, List<Text>, Int, Int)>(
    ("French", ["German", "French"], 28, 60),
    ("Italian, Slovene", ["German", "Italian", "Slovene"], 38, 80),
  )

  play(() => {
    lead = planned()
    tab = editing(lead, "Austria")
    tab.type("Languages", typed)
    expect send(tab, "Save") == []
    expect languages_of(lead, "Austria") == expected
    expect days_left(lead, ["Austria"]) == [days] and roadmap_days(lead) == roadmap
  })
}

test "on a slow connection, Save can follow adding or removing a language at once" {
  play(() => {
    lead = planned()
    austria = editing(lead, "Austria", is_slow: true)
    enter_in(austria, "Languages", "French")
    expect send(austria, "Save") == [] and days_left(lead, ["Austria"]) == [28]

    switzerland = editing(lead, "Switzerland", is_slow: true)
    switzerland.click("Remove: French")
    expect send(switzerland, "Save") == []
    expect languages_of(lead, "Switzerland") == ["German"]
    expect days_left(lead, ["Switzerland"]) == [18]
  })
}

test "a language with work is replaced by one click, after a warning that comes at once" {
  is_slow = each(false, true)
  play(() => {
    lead = planned()
    complete(joined("ann"), ["Translate for Spanish"])
    tab = editing(lead, "Mexico", is_slow: is_slow)
    tab.click("Remove: Spanish")
    expect tab.texts(css("form .alert")) == [warning_about("Spanish")]
    tab.type("Languages", "Nahuatl")
    expect send(tab, "Save") == [] and languages_of(lead, "Mexico") == ["Nahuatl"]
    expect days_left(lead, ["Mexico"]) == [18] and roadmap_days(lead) == 60
  })
}

test "a launched country's form gives its real reason at the first click, and keeps the language" {
  play(() => {
    lead = planned()
    complete(lead, austrias_jobs)
    launch(lead, "Austria")
    tab = editing(lead, "Austria")
    tab.type("Languages", "French")
    expect send(tab, "Save") == ["Austria has launched. Undo its launch first."]
    expect tab.is_visible("Remove: French") and languages_of(lead, "Austria") == ["German"]
  })
}

test "a language that's still in the field follows a rename, and one click saves it" {
  is_heard = each(true, false)
  play(() => {
    (lead, bo) = (planned(), invited("bo", :lead).0)
    tab = editing(lead, "Austria")
    tab.type("Languages", "French")
    if not is_heard { tab.set_network(:hold_streams) }
    _ = bo.send(renaming(bo, "French", "Français"))
    wait(2s)
    expect send(tab, "Save") == [] and languages_of(lead, "Austria") == ["German", "Français"]
    expect days_left(lead, ["Austria"]) == [28] and roadmap_days(lead) == 60
    expect plan_languages(lead) == ["Français", "German", "Spanish"]
  })
}

const french_stays = "French will stay spelled that way. To change that, cancel and use Rename."

test "a language keeps its spelling, whether or not there was time to say so" {
  (is_slow, waits) = (each(false, true), each(false, true))
  play(() => {
    lead = planned()
    tab = editing(lead, "France", is_slow: is_slow)
    tab.click("Remove: French")
    tab.type("Languages", "Fre nch")
    if waits {
      tab.press("enter")
      wait(delay + 5s)
      expect tab.texts(css("form .alert")) == [french_stays]
    }

    expect send(tab, "Save") == [] and languages_of(lead, "France") == ["French"]
    expect days_left(lead, ["France"]) == [18]
  })
}
