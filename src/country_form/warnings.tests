// What Edit says about the languages that are taken off a country. sample.tests has the plan that
// these figures are worked out from.
import test_tabs { BrowserTab, css }
import server/scenarios { TestClient, becomes_true, wait }
import ../account { joined }
import ../browsing { country_tab, enter_in, hold_answers, open_form, stays_spelled, warning_about }
import ../listing { ListedJob }
import ../main { play }
import ../sample {
  History, add_country, checklist_of, complete, languages_of, live_through, planned, take_on,
}

with scenarios, test_tabs

// Leaves the form open, and returns what it warns of.
fn replace_in_form(tab: BrowserTab, from: Str, to: Str) -> List<Text> {
  tab.click("Edit")
  tab.click("Remove: {from}")
  enter_in(tab, "Languages", to)
  tab.texts(css("form .alert"))
}

test "the form says that a language's work won't carry over, and it doesn't" {
  play(() => {
    lead = planned()
    complete(joined("ann"), ["Translate for Spanish"])
    tab = country_tab(lead, "Mexico")
    expect tab.is_visible("10 days left")
    expect replace_in_form(tab, "Spanish", "Spanish (Mexico)") == [warning_about("Spanish")]
    tab.click("Save")
    expect tab.is_visible("18 days left")
    expect replace_in_form(tab, "Spanish (Mexico)", "Spanish").is_empty()
    tab.click("Save")
    expect tab.is_visible("10 days left")
    expect replace_in_form(country_tab(lead, "France"), "French", "Breton").is_empty()
  })
}

fn started_jobs(client: TestClient, country: Str) -> List<ListedJob> {
  checklist_of(client, country).filter(it => it.status is not :unclaimed)
}

// French always has a finished job, and Ann works on German while the form is open.
test "the form warns of just the languages whose started jobs saving then takes off the country" {
  set_time_limit(5m)
  history = History.all[each(0..History.all.size)]
  (taken_off, typed) = each<(List<Text>, Text)>(
    (["German"], "Italian"),
    (["German"], "ger man"),
    (["German", "French"], "Italian"),
  )

  play(() => {
    (lead, ann) = (planned(), joined("ann"))
    complete(ann, ["Translate for French"])
    tab = open_form(lead, :edit_country, "Switzerland")
    for name in taken_off { tab.click("Remove: {name}") }
    enter_in(tab, "Languages", typed)
    live_through(lead, ann, "Support for German", history)
    wait(15s)
    (warnings, before) = (tab.texts(css("form .warning")), started_jobs(lead, "Switzerland"))

    tab.click("Save")
    expect not tab.is_visible("Save")
    after = started_jobs(lead, "Switzerland")
    lost = before.filter(it => not after.has(it)).map(it => it.subject_name)
    expect warnings == if lost.is_empty() { [] } else { [warning_about(lost.join(" and "))] }
  })
}

test "the warning doesn't wait for the server" {
  play(() => {
    lead = planned()
    take_on(lead, "Translate for Spanish")
    tab = country_tab(lead, "Mexico")
    tab.set_network(:offline)
    expect replace_in_form(tab, "Spanish", "Nahuatl") == [warning_about("Spanish")]
  })
}

test "the form warns as soon as a language's chip is typed over" {
  is_clicked = each(true, false)
  play(() => {
    lead = planned()
    complete(joined("ann"), ["Translate for Spanish"])
    tab = open_form(lead, :edit_country, "Mexico")
    if is_clicked { tab.click("Spanish") } else { tab.press_in("Languages", "backspace") }
    expect tab.value("Languages") == "Spanish" and tab.texts(css("form .alert")).is_empty()
    tab.type("Languages", "Spanish (Mexico)")
    expect tab.texts(css("form .alert")) == [warning_about("Spanish")]
    for _ in 0..2 { tab.press("escape") }  // The first closes the suggestions.
    expect tab.is_visible("Remove: Spanish") and tab.texts(css("form .alert")).is_empty()
  })
}

// All that can be done to the chips under Languages, and in their field.
type Touch =
  | click_chip(is_first: Bool)
  | remove_chip(is_first: Bool)
  | paste_name(is_first: Bool)
  | clear
  | letter
  | backspace
  | comma
  | enter
  | escape
  | leave

type Touches = List<Touch> where it.size <= 8

fn touch(tab: BrowserTab, how: Touch, names: [Text]) {
  match how {
    :click_chip(is_first) | :remove_chip(is_first) => {
      name = names[if is_first { 0 } else { 1 }]
      if not tab.is_visible("Remove: {name}") { return }

      // A click leaves the field first. Doing that apart keeps this test out of Chromium.
      tab.focus("Cancel")
      tab.click(if how is :click_chip(_) { name } else { "Remove: {name}" })
    }
    :paste_name(is_first) => tab.paste("Languages", names[if is_first { 0 } else { 1 }])
    :clear => tab.type("Languages", "")
    :letter => tab.press_in("Languages", "x")
    :comma => tab.press_in("Languages", ",")
    :backspace => tab.press_in("Languages", "backspace")
    // In an empty field, these may close the form.
    :enter => if tab.value("Languages") != "" { tab.press_in("Languages", "enter") }
    :escape => if tab.value("Languages") != "" { tab.press_in("Languages", "escape") }
    :leave => tab.focus("Cancel")
  }
}

test "however a language is taken off, the form has warned of its work before Save is pressed" (
  touches: Touches,
  is_offline: Bool,
) {
  set_time_limit(5m)
  names: List<Text> = ["German", "French"]
  play(() => {
    lead = planned()
    for name in names { take_on(lead, "Translate for {name}") }
    add_country(lead, "Belgium", ["Dutch"] + names, "EUR")
    tab = open_form(lead, :edit_country, "Belgium")
    if is_offline { tab.set_network(:offline, optional: true) }
    for how in touches {
      touch(tab, how, names)
      if not tab.is_visible("Save") { return }
    }

    (warning, typed) = (tab.texts(css("form .warning")).join(""), tab.value("Languages"))
    tab.set_network(:ok)
    tab.press_in("Save", "enter")
    if tab.is_visible("Choose from 1 to 12 languages.") { return }
    expect not tab.is_visible("Save")
    for name in names {
      is_lost = not languages_of(lead, "Belgium").has(name)

      // One that was taken off is warned of until it has been entered again.
      expect warning.contains(name) == is_lost or (name == typed and not is_lost)
    }
  })
}

test "the form points to Rename when a new spelling wouldn't be saved" {
  play(() => {
    lead = planned()
    expect replace_in_form(country_tab(lead, "France"), "French", "Fre nch")
      == [stays_spelled("French")]
    expect replace_in_form(country_tab(lead, "Mexico"), "Spanish", "Spa nish").is_empty()
  })
}

test "the note about a spelling comes after an outage, and follows other people's work" {
  play(() => {
    (lead, ann) = (planned(), joined("ann"))
    france = open_form(lead, :edit_country, "France")
    france.set_network(:offline)
    france.click("Remove: French")
    enter_in(france, "Languages", "Fre nch")
    wait(1m)
    france.set_network(:ok)
    expect becomes_true(15s, () => france.texts(css("form .alert")) == [stays_spelled("French")])

    mexico = open_form(lead, :edit_country, "Mexico")
    mexico.click("Remove: Spanish")
    enter_in(mexico, "Languages", "Spa nish")
    expect mexico.texts(css("form .alert")).is_empty()
    take_on(ann, "Translate for Spanish")
    expect becomes_true(15s, () => mexico.texts(css("form .alert")) == [stays_spelled("Spanish")])

    // An answer about what was typed before mustn't hold back the warning.
    hold_answers()
    mexico.click("Remove: Spa nish")
    expect mexico.texts(css("form .alert")) == [warning_about("Spanish")]
  })
}
