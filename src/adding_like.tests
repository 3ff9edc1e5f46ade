// Adding a country like another. sample.tests has the plan that these figures are worked out from.
import calls { Seen }
import test_tabs { css }
import server/scenarios { TestClient, kill, start, wait }
import ./account { joined }
import ./browsing { country_tab, enter_in, open_form }
import ./countries { CountryDetails }
import ./main { play }
import ./people { invited }
import ./sample {
  all_that_is_shown, austrias_jobs, checklist_of, complete, country_named, days_left, deeds,
  edit_country, entered, estimate_at, filled_in, job_named, launch, planned, race, remove_country,
  rename_language, restore_for, roadmap_days, roadmap_order, seen_job, send_back, version_of,
  waive_for,
}
import ./waivers
import ./work

with scenarios, test_tabs

fn liechtenstein(currency: Str = "CHF") -> CountryDetails {
  CountryDetails {
    name: "Liechtenstein",
    languages: entered(["German", "French"]),
    currencies: [currency],
  }
}

fn add_like(lead: TestClient, original: Str, name: Str, languages: List<Text>, currency: Str) {
  details = filled_in(lead, name, languages, currency)
  _ = lead.send(Server.countries.add_like(country_named(lead, original).id, details))
}

fn waivers_of(client: TestClient, name: Str) -> List<Text> {
  checklist_of(client, name).flat_map(job => job.waivers.map(it => {
    "{job.shown.title} for {job.subject_name}, {it.place} by {it.lead}: {it.reason}"
  }))
}

// With these, Switzerland has 17 days left.
fn with_swiss_waivers() -> TestClient {
  lead = planned()
  waive_for(lead, "Translate for French", "Switzerland", "Our sellers read German")
  waive_for(lead, "Tax for Switzerland", "Switzerland", "Exempt")
  lead
}

test "a country that's added like another gets its waivers, and changes no other country" {
  play(() => {
    lead = with_swiss_waivers()
    (swiss, earlier) = (waivers_of(lead, "Switzerland"), deeds(lead))
    add_like(lead, "Switzerland", "Liechtenstein", ["German", "French"], "CHF")
    for _ in 0..2 {
      expect days_left(lead, ["Liechtenstein", "Switzerland", "France"]) == [17, 17, 18]
      expect waivers_of(lead, "Liechtenstein") == [
        "Translate for French, here by Expansion lead: Our sellers read German",
        "Tax for Liechtenstein, here by Expansion lead: Exempt",
      ]
      expect waivers_of(lead, "Switzerland") == swiss
      expect roadmap_order(lead)
        == ["Liechtenstein 17", "Switzerland 0", "Austria 8", "Germany 3", "France 11", "Mexico 18"]
      expect roadmap_days(lead) == 57
      expect deeds(lead)[0] == "added Liechtenstein like Switzerland, and copied 2 waivers"
      expect deeds(lead)[1..] == earlier
      kill()
      start([])
    }
  })
}

test "only the waivers of jobs that the new country has are copied, and only that once" {
  play(() => {
    lead = with_swiss_waivers()
    add_like(lead, "Switzerland", "Luxembourg", ["french"], "EUR")
    expect days_left(lead, ["Luxembourg"]) == [7] and waivers_of(lead, "Luxembourg").size == 2
    add_like(lead, "Switzerland", "Italy", ["Italian"], "EUR")
    expect days_left(lead, ["Italy"]) == [15] and waivers_of(lead, "Italy").size == 1
    expect deeds(lead)[0] == "added Italy like Switzerland, and copied 1 waiver"
    edit_country(lead, "Italy", ["Italian", "French"], "EUR")
    expect days_left(lead, ["Italy"]) == [25]
  })
}

test "a copy has no tie to its original" {
  play(() => {
    lead = with_swiss_waivers()
    add_like(lead, "Switzerland", "Liechtenstein", ["German", "French"], "CHF")
    restore_for(lead, "Translate for French", "Liechtenstein")
    expect days_left(lead, ["Liechtenstein", "Switzerland"]) == [25, 17]
    restore_for(lead, "Tax for Switzerland", "Switzerland")
    remove_country(lead, "Switzerland")
    expect days_left(lead, ["Liechtenstein"]) == [25]
    expect waivers_of(lead, "Liechtenstein").size == 1
  })
}

test "a waiver everywhere isn't copied, but the original's own waiver of that job is" {
  play(() => {
    (lead, job) = (planned(), "Payouts for EUR")
    waive_for(lead, job, "Austria")
    waive_for(lead, job, none)
    earlier = deeds(lead)
    add_like(lead, "France", "Monaco", ["French"], "EUR")
    expect days_left(lead, ["Monaco"]) == [13] and deeds(lead) == earlier
    add_like(lead, "Austria", "Tyrol", ["German"], "EUR")
    restore_for(lead, job, none)
    expect days_left(lead, ["Monaco", "France", "Tyrol"]) == [18, 18, 13]
  })
}

test "a copy is in the name of the lead who adds it, and no launch, work or estimate is copied" {
  play(() => {
    (lead, ann, (bo, _)) = (planned(), joined("ann"), invited("bo", :lead))
    estimate_at(lead, "Tax for Mexico", 9)
    complete(ann, ["Tax for Mexico", "Translate for Spanish", "Payouts for MXN"])
    waive_for(lead, "Support for Spanish", "Mexico")
    launch(lead, "Mexico")
    add_like(bo, "Mexico", "Colombia", ["Spanish"], "COP")
    expect country_named(ann, "Colombia").launched_at is none
    expect days_left(ann, ["Colombia"]) == [8] and roadmap_days(ann) == 50
    tax = job_named(ann, "Tax for Colombia")
    expect tax.status is :unclaimed and tax.days == 3
    expect waivers_of(ann, "Colombia") == ["Support for Spanish, here by bo: Not needed"]
    expect waivers_of(ann, "Mexico") == ["Support for Spanish, here by Expansion lead: Not needed"]
  })
}

test "a reopened job's waiver isn't copied, so the new country can't launch without it" {
  play(() => {
    (lead, ann, job) = (planned(), joined("ann"), "Support for German")
    complete(ann, austrias_jobs[..3])
    for name in [job, "Tax for Austria"] { waive_for(lead, name, "Austria") }
    send_back(ann, job)
    add_like(lead, "Austria", "Tyrol", ["German"], "EUR")
    expect days_left(ann, ["Tyrol", "Austria"]) == [2, 0]
    expect deeds(ann)[0] == "added Tyrol like Austria, and copied 1 waiver"
    expect launch(lead, "Tyrol") fails e and e.message.contains("has been reopened")

    ann.send(Server.work.finish(seen_job(ann, job)))
    add_like(lead, "Austria", "Styria", ["German"], "EUR")
    expect waivers_of(ann, "Styria").size == 2 and waivers_of(ann, "Tyrol").size == 1
  })
}

test "a renamed language's waiver is copied, and not to a new language with its old name" {
  play(() => {
    lead = with_swiss_waivers()
    rename_language(lead, "French", "Français")
    add_like(lead, "Switzerland", "Monaco", ["Français"], "EUR")
    add_like(lead, "Switzerland", "Andorra", ["French"], "EUR")
    expect days_left(lead, ["Monaco", "Andorra"]) == [7, 15]
  })
}

test "a copy puts a screen out of date about that job's waivers" {
  play(() => {
    lead = with_swiss_waivers()
    stale = version_of(lead, "Translate for French")
    add_like(lead, "Switzerland", "Monaco", ["French"], "EUR")
    expect lead.send(Server.waivers.waive(stale, none, "No")) fails e
      and e.code == "changed_elsewhere"
  })
}

test "a member, a bad form or an original that has gone is refused, and nothing changes" {
  play(() => {
    (lead, ann, valid) = (planned(), joined("ann"), liechtenstein())
    waive_for(lead, "Tax for Austria", "Austria")
    (austria, mexico) = (country_named(lead, "Austria").id, country_named(lead, "Mexico").id)
    remove_country(lead, "Mexico")
    before = all_that_is_shown(lead)
    expect ann.send(Server.countries.add_like(austria, valid)) fails e
      and e.message == "Only the lead can add a country."
    for (original_id, details, message) in [
      (austria, CountryDetails { ..valid, name: "germany" }, "Germany is already on the list."),
      (austria, CountryDetails { ..valid, languages: [] }, "Choose from 1 to 12 languages."),
      (mexico, valid, "That country is no longer on the list."),
      ("", valid, "That country is no longer on the list."),
    ] {
      expect lead.send(Server.countries.add_like(original_id, details)) fails e
        and e.message == message
    }

    expect all_that_is_shown(lead) == before
  })
}

test "a copy that races a reopening is either saved first or left out" {
  set_time_limit(2m)
  play(() => {
    (lead, ann, job) = (planned(), joined("ann"), "Payouts for EUR")
    complete(ann, [job])
    waive_for(lead, job, "France")
    adding = Server.countries.add_like(country_named(lead, "France").id, liechtenstein("EUR"))
    reopening = Server.work.reopen(seen_job(ann, job), "Refunds fail")
    (add_reply, reopen_reply) =
      race(each(-2..=2), () => lead.post_call(adding), () => ann.post_call(reopening))
    expect add_reply.status() == 200 and reopen_reply.status() == 200
    expect deeds(lead)[0] == "reopened “Payouts” for EUR"
    was_copied = deeds(lead)[1].starts_with("added")
    expect days_left(lead, ["Liechtenstein"]) == if was_copied { [23] } else { [28] }
  })
}

test "a country that races its original's removal gets all of the waivers, or isn't added" {
  set_time_limit(2m)
  play(() => {
    (lead, (bo, _)) = (with_swiss_waivers(), invited("bo", :lead))
    swiss = country_named(lead, "Switzerland")
    adding = Server.countries.add_like(swiss.id, liechtenstein())
    removing = Server.countries.remove(Seen.of(swiss))
    (add_reply, remove_reply) =
      race(each(-2..=2), () => lead.post_call(adding), () => bo.post_call(removing))
    expect remove_reply.status() == 200
    if add_reply.status() == 200 {
      expect days_left(lead, ["Liechtenstein"]) == [17]
    } else {
      expect add_reply.status() == 404 and lead.send(Server.countries.list()).size == 4
    }
  })
}

// ## Through the page

test "the form starts with the original's languages and currencies, and opens the new checklist" {
  play(() => {
    lead = with_swiss_waivers()
    tab = open_form(lead, :add_like, "Switzerland")
    expect tab.has_text(css("dialog"), "This copies Switzerland's waivers")
    expect tab.value("Name") == ""
    expect ["German", "French", "CHF"].all(it => tab.is_visible("Remove: {it}"))
    tab.type("Name", "Liechtenstein")
    tab.set_network(each(:ok, :lost_reply(1)))
    tab.click("Add")
    wait(15s)
    expect tab.has_text(css("h1"), "Liechtenstein") and tab.is_visible("German, French · CHF")
    expect tab.texts(css(".progress-card p"))[..2] == ["17 days left", "2 jobs are waived"]
    expect tab.texts(css(".waiver")) == [
      "Waived here by Expansion lead: Our sellers read German",
      "Waived here by Expansion lead: Exempt",
    ]

    tab.click("Roadmap")
    expect tab.texts(css(".deed"))[..2] == [
      "Expansion lead added Liechtenstein like Switzerland, and copied 2 waivers",
      "Expansion lead waived “Tax” for Switzerland",
    ]
  })
}

test "the form keeps what was entered when it's refused, and any field can be changed" {
  play(() => {
    tab = open_form(with_swiss_waivers(), :add_like, "Switzerland")
    for chip in ["German", "CHF"] { tab.click("Remove: {chip}") }
    enter_in(tab, "Currencies", "EUR")
    tab.type("Name", "germany")
    tab.click("Add")
    expect tab.texts(css(".field-error")) == ["Germany is already on the list."]
    tab.type("Name", "Luxembourg")
    tab.click("Add")
    expect tab.is_visible("French · EUR")
    expect tab.texts(css(".progress-card p"))[..2] == ["7 days left", "2 jobs are waived"]
  })
}

test "only the lead is offered Add one like it, and a launched country has it too" {
  play(() => {
    (lead, ann) = (planned(), joined("ann"))
    complete(ann, austrias_jobs)
    launch(lead, "Austria")
    for name in ["Austria", "Germany"] {
      expect country_tab(lead, name).is_visible("Add one like it")
      expect not country_tab(ann, name).is_visible("Add one like it")
    }
  })
}

test "the form copies the waivers that the original has when it's saved" {
  play(() => {
    lead = planned()
    waive_for(lead, "Payouts for EUR", "Austria")
    tab = open_form(lead, :add_like, "Austria")
    tab.type("Name", "Liechtenstein")
    waive_for(lead, "Tax for Austria", "Austria")
    restore_for(lead, "Payouts for EUR", "Austria")
    wait(each(0s, 15s))
    tab.click("Add")
    expect days_left(lead, ["Liechtenstein"]) == [15]
  })
}

test "the form adds nothing once its original is removed, whether or not the page has heard" {
  play(() => {
    lead = planned()
    tab = open_form(lead, :add_like, "Austria")
    tab.type("Name", "Liechtenstein")
    if each(false, true) {
      tab.set_network(:late_request(2s))
      tab.click("Add")
    }

    remove_country(lead, "Austria")
    wait(15s)
    expect tab.has_text(css("h1"), "That country is no longer on the list.")
    expect not tab.is_visible("Add") and lead.send(Server.countries.list()).size == 4
  })
}
