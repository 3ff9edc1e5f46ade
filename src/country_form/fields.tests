// What a country form's fields take, suggest and save.
import calls { Edit }
import test_tabs { css }
import server/scenarios { TestClient, wait }
import ../account { signed_in }
import ../browsing { CountryForm, enter_in, open_form }
import ../countries { CountryDetails }
import ../main { play }
import ../people { invited }
import ../roles { Role }
import ../sample {
  add_country, austrias_details, country_named, days_left, languages_of, planned, rename_language,
  roadmap_days,
}

with scenarios, test_tabs

test "the lead picks a country, adds a language to it, and removes it" {
  play(() => {
    tab = open_form(signed_in("lead"), :add)
    tab.type("Name", "belg")
    tab.click("🇧🇪 Belgium")
    tab.click("Add")
    tab.click("Belgium")
    expect tab.is_visible("Dutch, French · EUR")

    tab.click("Edit")
    enter_in(tab, "Languages", "low german")
    tab.click("Save")
    expect tab.is_visible("Dutch, French, Low German · EUR")

    tab.click("Remove")
    tab.click("Remove it")
    expect tab.is_visible("No countries are listed yet.")
  })
}

test "a country with no language isn't added, and what was typed stays" {
  play(() => {
    tab = open_form(signed_in("lead"), :add)
    tab.type("Name", "Atlantis")
    tab.click("Add")
    expect tab.texts(css(".field-error")) == ["Choose from 1 to 12 languages."]
    expect tab.value("Name") == "Atlantis"
  })
}

test "an edit keeps what someone else changed while its form was open" {
  play(() => {
    lead = signed_in("lead")
    id = lead.send(Server.countries.add(austrias_details))
    tab = open_form(lead, :edit_country, "Austria")
    enter_in(tab, "Languages", "Slovene")
    _ = lead.send(Server.countries.update(id, Edit.of(austrias_details, CountryDetails {
      ..austrias_details,
      currencies: ["CHF"],
    })))

    tab.click("Save")
    expect languages_of(lead, "Austria") == ["German"]
    tab.click("Save")
    expect tab.is_visible("German, Slovene · CHF")
  })
}

test "a name with a comma in it stays one language when its country is edited" {
  play(() => {
    lead = planned()
    rename_language(lead, "Spanish", "Spanish, Mexican")
    tab = open_form(lead, :edit_country, "Mexico")
    enter_in(tab, "Languages", "Nahuatl")
    tab.click("Save")
    expect languages_of(lead, "Mexico") == ["Spanish, Mexican", "Nahuatl"]
  })
}

test "a form closes when its lead is demoted, and stays closed if that's undone" {
  form = each<CountryForm>(:add_like, :edit_country)
  play(() => {
    (lead, (bo, bo_id)) = (planned(), invited("bo", :lead))
    tab = open_form(bo, form, "Austria")
    for role in [Role.member, Role.lead] {
      lead.send(Server.people.set_role(bo_id, role))
      wait(15s)
      expect tab.is_visible(form.button) == (role is :lead) and not tab.is_visible("Cancel")
    }
  })
}

// ## Typing and suggestions

const chips = "[aria-label^='Remove: ']"

fn added_by_form(lead: TestClient, languages: [Text]) -> List<Text> {
  tab = open_form(lead, :add)
  tab.type("Name", "Atlantis")
  for language in languages { enter_in(tab, "Languages", language) }

  enter_in(tab, "Currencies", "EUR")
  tab.click("Add")
  languages_of(lead, "Atlantis")
}

test "Enter adds the language that was typed, and not a longer one that's suggested" {
  typed = each("German", "Portuguese", "Romani", "Chinese")
  play(() => {
    lead = signed_in("lead")
    add_country(lead, "Elsewhere", ["Austrian German", "Brazilian Portuguese"], "EUR")
    expect added_by_form(lead, [typed]) == [typed]
  })
}

// The suggestions come from the plan, so this makes one in which names begin, end and contain each
// other, and enters every pair of them and of their parts, including the same one twice.
test "a country gets just the languages that were entered, whatever is suggested" {
  set_time_limit(5m)
  known: List<Text> = ["High Elvish", "Elvish", "Elvish (Sindarin)", "Elvish-Based Creole"]
  names = known + ["High", "Elv", "Sindarin"]
  typed: List<Text> = [names[each(0..7)], names[each(0..7)]]
  play(() => {
    lead = signed_in("lead")
    add_country(lead, "Elsewhere", known, "EUR")
    expect added_by_form(lead, typed) == Set.of(typed).keys()
  })
}

test "a suggestion is picked with a click" {
  play(() => {
    tab = open_form(signed_in("lead"), :add)
    tab.type("Languages", "roman")
    tab.click("Romanian")
    expect tab.is_visible("Remove: Romanian")
  })
}

test "an open form suggests a language that has just joined the plan" {
  form = CountryForm.all[each(0..CountryForm.all.size)]
  play(() => {
    lead = planned()
    tab = open_form(lead, form, "Switzerland")
    add_country(lead, "Peru", ["Quechua"], "PEN")
    wait(15s)
    tab.type("Languages", "quec")
    expect tab.texts(css("dialog [role=option]")) == ["quec", "Quechua"]
  })
}

test "Enter after a closing comma adds no language or currency" {
  play(() => {
    lead = planned()
    tab = open_form(lead, :add)
    tab.type("Name", "Belgium")
    for (field, text) in [("Languages", "Dutch, French,"), ("Currencies", "EUR,")] {
      enter_in(tab, field, text)
    }

    tab.click("Add")
    expect languages_of(lead, "Belgium") == ["Dutch", "French"]
    expect country_named(lead, "Belgium").details.currencies == ["EUR"]
    expect days_left(lead, ["Belgium"]) == [28] and roadmap_days(lead) == 73
  })
}

test "Enter adds nothing after a click, a space, or a letter that's erased" {
  keys = each<List<Text>>([], ["space"], ["x", "backspace"])
  play(() => {
    lead = planned()
    tab = open_form(lead, :edit_country, "Austria")
    tab.click("Languages")
    for key in keys + ["enter"] { tab.press(key) }
    tab.click("Save")
    expect country_named(lead, "Austria").details == austrias_details
    expect days_left(lead, ["Austria"]) == [18]
  })
}

test "spaces of other kinds add nothing either" {
  typed = each("\u{a0}", "\u{3000} ", "\u{3000},")
  play(() => {
    tab = open_form(planned(), :add)
    enter_in(tab, "Languages", typed)
    expect tab.count(css(chips)) == 0
  })
}

test "a suggestion is picked with the arrow keys, whether or not anything is typed" {
  (typed, picked) = each(("Roman", "Romanian"), ("", "Arabic"), (" ", "Arabic"))
  play(() => {
    lead = planned()
    tab = open_form(lead, :edit_country, "Austria")
    tab.click("Languages")
    tab.type("Languages", typed)
    for key in ["down", "enter"] { tab.press(key) }
    tab.click("Save")
    expect languages_of(lead, "Austria") == ["German", picked]
  })
}

// All that can be done in a field without picking a suggestion.
type Gesture = click | letter | space | erase | comma | enter | leave
type Gestures = List<Gesture> where it.size <= 12

test "until a suggestion is picked, a form gains just the words that were typed and ended" (
  gestures: Gestures,
  is_currency: Bool,
  form: CountryForm,
) {
  set_time_limit(5m)
  field = if is_currency { "Currencies" } else { "Languages" }
  play(() => {
    tab = open_form(planned(), form, "Switzerland")
    tab.type("Name", "")  // so that Enter can't save it
    tab.focus(field)
    var typed = "", words = Set<Text>()
    at_first = tab.count(css(chips))
    for gesture in gestures + [:enter] {
      match gesture {
        :click => {
          tab.click(field)
          if not typed.is_empty() { tab.press("end") }  // The click may have moved the caret.
        }
        :letter => tab.press_in(field, "a")
        :space | :comma | :enter =>
          tab.press_in(field, if gesture is :comma { "," } else { gesture.name })
        :erase => if not typed.is_empty() { tab.press_in(field, "backspace") }
        :leave => tab.focus("Cancel")
      }

      match gesture {
        :click => {}
        :letter => typed.add("a")
        :space => typed.add(" ")
        :erase => typed.truncate(max(0, typed.size - 1))
        :comma | :enter | :leave => {
          if not typed.is_blank() { _ = words.add(typed.trim()) }
          typed = tab.value(field)
          expect typed.is_blank()
        }
      }

      expect tab.count(css(chips)) == at_first + words.size
      expect words.keys().all(word => tab.count(css("[aria-label='Remove: {word}']")) == 1)
    }
  })
}
