import test_tabs { css }
import server/scenarios { TestClient, anonymous }
import ./account { joined, signed_in }
import ./browsing { country_tab }
import ./main { play }
import ./sample {
  add_country, add_task, all_jobs, austrias_details, complete, country_named, entered, filled_in,
  languages_of, planned, remove_country, roadmap_days,
}

test "a new server has no countries, and shows a visitor nothing" with scenarios, test_tabs {
  play(() => {
    expect joined("ann").open_tab("/countries").is_visible("No countries are listed yet.")
    expect anonymous().send(Server.countries.list()) fails e and e.kind is :signed_out
  })
}

fn listed(client: TestClient) -> List<ShownCountry> { client.send(Server.countries.list()) }

test "languages and currencies are saved in one spelling, without repeats" with scenarios {
  play(() => {
    lead = signed_in("lead")
    typed = CountryDetails {
      name: " Austria ",
      languages: entered(["german", "GERMAN "]),
      currencies: ["eur", "Eur"],
    }

    _ = lead.send(Server.countries.add(typed))
    expect listed(lead)[0].details == austrias_details
  })
}

test "a language that's spaced another way has the same job, even once its country has gone"
    with scenarios {
  (first, second) = each<(Text, Text)>(
    ("Chinese (Simplified)", "Chinese(Simplified)"),
    ("German", "Ger\u{200b}man"),
  )
  play(() => {
    lead = signed_in("lead")
    add_task(lead, :language, "Translate", 8)
    add_country(lead, "First", [first], "EUR")
    add_country(lead, "Second", [second], "EUR")
    expect all_jobs(lead).size == 1
    complete(lead, ["Translate for {first}"])
    for name in ["First", "Second"] { remove_country(lead, name) }
    add_country(lead, "Third", [second], "EUR")
    expect all_jobs(lead).map(it => (it.subject_name, it.status)) == [(first, :finished)]
  })
}

test "a new language is shown as the lead spelled it" with scenarios {
  typed = each("English (UK)", "isiZulu", "pt-BR", "Weißrussisch", "Ελληνικός", "ქართული")
  play(() => {
    lead = signed_in("lead")
    add_country(lead, "Atlantis", [typed], "EUR")
    expect languages_of(lead, "Atlantis") == [typed]
  })
}

test "a slip in a language's spacing can be mended while nothing else uses it" with scenarios {
  play(() => {
    lead = signed_in("lead")
    add_country(lead, "Austria", ["Ger Man"], "EUR")
    slip = country_named(lead, "Austria")
    mending = Edit.of(slip.details, filled_in(lead, "Austria", ["German"], "EUR"))
    expect lead.send(Server.countries.update(slip.id, mending)) == austrias_details
  })
}

test "a repeated name, a blank language or a made-up currency is explained" with scenarios {
  play(() => {
    lead = signed_in("lead")
    _ = lead.send(Server.countries.add(austrias_details))
    for (details, reason) in [
      (CountryDetails { ..austrias_details, name: "AUSTRIA" }, "Austria is already on the list."),
      (
        CountryDetails { ..austrias_details, name: "Aus\u{200b}tria" },
        "Austria is already on the list.",
      ),
      (filled_in(lead, "Chile", [" "], "EUR"), "Name each language"),
      (filled_in(lead, "Chile", ["\u{200b}"], "EUR"), "Name each language"),
      (filled_in(lead, "Chile", ["()"], "EUR"), "Name each language"),
      (
        CountryDetails { ..austrias_details, name: "Chile", currencies: ["peso"] },
        "three-letter code",
      ),
    ] {
      expect lead.send(Server.countries.add(details)) fails e and e.message.contains(reason)
    }
  })
}

test "a country isn't edited or removed from a screen that's out of date" with scenarios {
  play(() => {
    lead = signed_in("lead")
    id = lead.send(Server.countries.add(austrias_details))
    stale = copy listed(lead)[0]
    _ = lead.send(Server.countries.update(id, Edit.of(austrias_details, CountryDetails {
      ..austrias_details,
      name: "Germany",
    })))

    late_edit = Edit.of(austrias_details, CountryDetails { ..austrias_details, name: "Tyrol" })
    expect lead.send(Server.countries.update(id, late_edit)) fails e
      and e.code == "changed_elsewhere"
    expect lead.send(Server.countries.remove(Seen.of(stale))) fails e
      and e.code == "changed_elsewhere"
    lead.send(Server.countries.remove(Seen.of(listed(lead)[0])))
    expect listed(lead).is_empty()
  })
}

test "a country lists its languages in its own order, and its cards in the plan's"
    with scenarios, test_tabs {
  play(() => {
    lead = planned()
    add_country(lead, "Belgium", ["Dutch", "French", "German"], "EUR")
    tab = country_tab(lead, "Belgium")
    expect tab.is_visible("Dutch, French, German · EUR")
    expect tab.texts(css(".bundle h2")) == ["German", "Dutch", "French", "EUR", "Belgium"]
    expect tab.is_visible("38 days left") and roadmap_days(lead) == 73
  })
}

test "a country opens from its flag, which is all that an invisible name leaves to click"
    with scenarios, test_tabs {
  play(() => {
    lead = signed_in("lead")
    id = lead.send(Server.countries.add(austrias_details))
    tab = lead.open_tab("/countries")
    tab.point_at(css(".country-link"), 5.0, 10.0)
    tab.pointer_down()
    tab.pointer_up()
    expect tab.address() == "/countries/{id}"
  })
}
