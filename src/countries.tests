import test_tabs { BrowserTab, css }
import server/scenarios { TestClient, anonymous }
import ./account { joined, signed_in }
import ./browsing { CountryForm, enter_in, open_form }
import ./main { play }
import ./sample {
  add_country, add_task, all_jobs, complete, country_named, days_left, entered, filled_in,
  languages_of, planned, remove_country, roadmap_days,
}

test "a new server has no countries, and shows a visitor nothing" with scenarios, test_tabs {
  play(() => {
    expect joined("ann").open_tab("/countries").is_visible("No countries are listed yet.")
    expect anonymous().send(Server.countries.list()) fails e and e.kind is :signed_out
  })
}

const german = Language { name: "German", origin: :saved("German") }
const austria = CountryDetails { name: "Austria", languages: [german], currencies: ["EUR"] }

fn listed(client: TestClient) -> List<ShownCountry> { client.send(Server.countries.list()) }

test "languages and currencies are saved in one spelling, without repeats" with scenarios {
  play(() => {
    lead = signed_in("lead")
    typed = CountryDetails {
      name: " Austria ",
      languages: entered(["german", "GERMAN "]),
      currencies: ["eur", "Eur"],
    }

    _ = lead.send(Server.countries.add(typed))
    expect listed(lead)[0].details == austria
  })
}

test "a language that's spaced another way has the same job, even once its country has gone"
    with scenarios {
  (first, second) = each<(Text, Text)>(
    ("Chinese (Simplified)", "Chinese(Simplified)"),
    ("German", "Ger\u{200b}man"),
  )
  play(() => {
    lead = signed_in("lead")
    add_task(lead, :language, "Translate", 8)
    add_country(lead, "First", [first], "EUR")
    add_country(lead, "Second", [second], "EUR")
    expect all_jobs(lead).size == 1
    complete(lead, ["Translate for {first}"])
    for name in ["First", "Second"] { remove_country(lead, name) }
    add_country(lead, "Third", [second], "EUR")
    expect all_jobs(lead).map(it => (it.subject_name, it.status)) == [(first, :finished)]
  })
}

test "a new language is shown as the lead spelled it" with scenarios {
  typed = each("English (UK)", "isiZulu", "pt-BR", "Weißrussisch", "Ελληνικός", "ქართული")
  play(() => {
    lead = signed_in("lead")
    add_country(lead, "Atlantis", [typed], "EUR")
    expect languages_of(lead, "Atlantis") == [typed]
  })
}

test "a slip in a language's spacing can be mended while nothing else uses it" with scenarios {
  play(() => {
    lead = signed_in("lead")
    add_country(lead, "Austria", ["Ger Man"], "EUR")
    slip = country_named(lead, "Austria")
    mending = Edit.of(slip.details, filled_in(lead, "Austria", ["German"], "EUR"))
    expect lead.send(Server.countries.update(slip.id, mending)) == austria
  })
}

test "a repeated name, a blank language or a made-up currency is explained" with scenarios {
  play(() => {
    lead = signed_in("lead")
    _ = lead.send(Server.countries.add(austria))
    for (details, reason) in [
      (CountryDetails { ..austria, name: "AUSTRIA" }, "Austria is already on the list."),
      (CountryDetails { ..austria, name: "Aus\u{200b}tria" }, "Austria is already on the list."),
      (filled_in(lead, "Chile", [" "], "EUR"), "Name each language"),
      (filled_in(lead, "Chile", ["\u{200b}"], "EUR"), "Name each language"),
      (filled_in(lead, "Chile", ["()"], "EUR"), "Name each language"),
      (CountryDetails { ..austria, name: "Chile", currencies: ["peso"] }, "three-letter code"),
    ] {
      expect lead.send(Server.countries.add(details)) fails e and e.message.contains(reason)
    }
  })
}

test "a country isn't edited or removed from a screen that's out of date" with scenarios {
  play(() => {
    lead = signed_in("lead")
    id = lead.send(Server.countries.add(austria))
    stale = copy listed(lead)[0]
    _ = lead.send(Server.countries.update(id, Edit.of(austria, CountryDetails {
      ..austria,
      name: "Germany",
    })))

    late_edit = Edit.of(austria, CountryDetails { ..austria, name: "Tyrol" })
    expect lead.send(Server.countries.update(id, late_edit)) fails e
      and e.code == "changed_elsewhere"
    expect lead.send(Server.countries.remove(Seen.of(stale))) fails e
      and e.code == "changed_elsewhere"
    lead.send(Server.countries.remove(Seen.of(listed(lead)[0])))
    expect listed(lead).is_empty()
  })
}

// ## Through the page

test "the lead picks a country, adds a language to it, and removes it" with scenarios, test_tabs {
  play(() => {
    tab = open_form(signed_in("lead"), :add)
    tab.type("Name", "belg")
    tab.click("🇧🇪 Belgium")
    tab.click("Add")
    tab.click("Belgium")
    expect tab.is_visible("Dutch, French · EUR")

    tab.click("Edit")
    enter_in(tab, "Languages", "low german")
    tab.click("Save")
    expect tab.is_visible("Dutch, French, Low German · EUR")

    tab.click("Remove")
    tab.click("Remove it")
    expect tab.is_visible("No countries are listed yet.")
  })
}

test "a country with no language isn't added, and what was typed stays" with scenarios, test_tabs {
  play(() => {
    tab = open_form(signed_in("lead"), :add)
    tab.type("Name", "Atlantis")
    tab.click("Add")
    expect tab.texts(css(".field-error")) == ["Choose from 1 to 12 languages."]
    expect tab.value("Name") == "Atlantis"
  })
}

test "an edit keeps what someone else changed while its form was open" with scenarios, test_tabs {
  play(() => {
    lead = signed_in("lead")
    id = lead.send(Server.countries.add(austria))
    tab = open_form(lead, :edit_country, "Austria")
    enter_in(tab, "Languages", "Slovene")
    _ = lead.send(Server.countries.update(id, Edit.of(austria, CountryDetails {
      ..austria,
      currencies: ["CHF"],
    })))

    tab.click("Save")
    expect languages_of(lead, "Austria") == ["German"]
    tab.click("Save")
    expect tab.is_visible("German, Slovene · CHF")
  })
}

test "Enter adds the language that was typed, and not a longer one that's suggested"
    with scenarios, test_tabs {
  typed = each("German", "Portuguese", "Romani", "Chinese")
  play(() => {
    lead = signed_in("lead")
    add_country(lead, "Elsewhere", ["Austrian German", "Brazilian Portuguese"], "EUR")
    expect added_by_form(lead, [typed]) == [typed]
  })
}

// The suggestions come from the plan, so this makes one in which names begin, end and contain each
// other, and enters every pair of them and of their parts, including the same one twice.
test "a country gets just the languages that were entered, whatever is suggested"
    with scenarios, test_tabs {
  set_time_limit(5m)
  known: List<Text> = ["High Elvish", "Elvish", "Elvish (Sindarin)", "Elvish-Based Creole"]
  names = known + ["High", "Elv", "Sindarin"]
  typed: List<Text> = [names[each(0..7)], names[each(0..7)]]
  play(() => {
    lead = signed_in("lead")
    add_country(lead, "Elsewhere", known, "EUR")
    expect added_by_form(lead, typed) == Set.of(typed).keys()
  })
}

test "a suggestion is picked with a click" with scenarios, test_tabs {
  play(() => {
    tab = open_form(signed_in("lead"), :add)
    tab.type("Languages", "roman")
    tab.click("Romanian")
    expect tab.is_visible("Remove: Romanian")
  })
}

test "Enter after a closing comma adds no language or currency" with scenarios, test_tabs {
  play(() => {
    lead = planned()
    tab = open_form(lead, :add)
    tab.type("Name", "Belgium")
    for (field, text) in [("Languages", "Dutch, French,"), ("Currencies", "EUR,")] {
      enter_in(tab, field, text)
    }

    tab.click("Add")
    expect languages_of(lead, "Belgium") == ["Dutch", "French"]
    expect country_named(lead, "Belgium").details.currencies == ["EUR"]
    expect days_left(lead, ["Belgium"]) == [28] and roadmap_days(lead) == 73
  })
}

test "Enter adds nothing after a click, a space, or a letter that's erased"
    with scenarios, test_tabs {
  keys = each<List<Text>>([], ["space"], ["x", "backspace"])
  play(() => {
    lead = planned()
    tab = open_form(lead, :edit_country, "Austria")
    tab.click("Languages")
    for key in keys + ["enter"] { tab.press(key) }
    tab.click("Save")
    expect country_named(lead, "Austria").details == austria
    expect days_left(lead, ["Austria"]) == [18]
  })
}

test "spaces of other kinds add nothing either" with scenarios, test_tabs {
  typed = each("\u{a0}", "\u{3000} ", "\u{3000},")
  play(() => {
    tab = open_form(planned(), :add)
    enter_in(tab, "Languages", typed)
    expect tab.count(css(chips)) == 0
  })
}

test "a suggestion is picked with the arrow keys, whether or not anything is typed"
    with scenarios, test_tabs {
  (typed, picked) = each(("Roman", "Romanian"), ("", "Arabic"), (" ", "Arabic"))
  play(() => {
    lead = planned()
    tab = open_form(lead, :edit_country, "Austria")
    tab.click("Languages")
    tab.type("Languages", typed)
    for key in ["down", "enter"] { tab.press(key) }
    tab.click("Save")
    expect languages_of(lead, "Austria") == ["German", picked]
  })
}

const chips = "[aria-label^='Remove: ']"

// All that can be done in a field without picking a suggestion.
type Gesture = click | letter | space | erase | comma | enter | leave
type Gestures = List<Gesture> where it.size <= 12

test "until a suggestion is picked, a form gains just the words that were typed and ended" (
  gestures: Gestures,
  is_currency: Bool,
  form: CountryForm,
) with scenarios, test_tabs {
  set_time_limit(5m)
  field = if is_currency { "Currencies" } else { "Languages" }
  play(() => {
    tab = open_form(planned(), form, "Switzerland")
    tab.type("Name", "")  // so that Enter can't save it
    tab.focus(field)
    var typed = "", words = Set<Text>()
    at_first = tab.count(css(chips))
    for gesture in gestures + [:enter] {
      match gesture {
        :click => {
          tab.click(field)
          if not typed.is_empty() { tab.press("end") }  // The click may have moved the caret.
        }
        :letter => tab.press_in(field, "a")
        :space | :comma | :enter =>
          tab.press_in(field, if gesture is :comma { "," } else { gesture.name })
        :erase => if not typed.is_empty() { tab.press_in(field, "backspace") }
        :leave => tab.focus("Cancel")
      }

      match gesture {
        :click => {}
        :letter => typed.add("a")
        :space => typed.add(" ")
        :erase => typed.truncate(max(0, typed.size - 1))
        :comma | :enter | :leave => {
          if not typed.is_blank() { _ = words.add(typed.trim()) }
          typed = tab.value(field)
          expect typed.is_blank()
        }
      }

      expect tab.count(css(chips)) == at_first + words.size
      expect words.keys().all(word => tab.count(css("[aria-label='Remove: {word}']")) == 1)
    }
  })
}

fn added_by_form(lead: TestClient, languages: [Text]) -> List<Text> {
  tab = open_form(lead, :add)
  tab.type("Name", "Atlantis")
  for language in languages { enter_in(tab, "Languages", language) }

  enter_in(tab, "Currencies", "EUR")
  tab.click("Add")
  languages_of(lead, "Atlantis")
}

test "a country opens from its flag, which is all that an invisible name leaves to click"
    with scenarios, test_tabs {
  play(() => {
    lead = signed_in("lead")
    id = lead.send(Server.countries.add(austria))
    tab = lead.open_tab("/countries")
    tab.point_at(css(".country-link"), 5.0, 10.0)
    tab.pointer_down()
    tab.pointer_up()
    expect tab.address() == "/countries/{id}"
  })
}
