// sample.tests has the plan that these figures are worked out from.
import calls
import test_tabs { BrowserTab, css }
import server/saved_state
import server/scenarios { TestClient, kill, start, wait }
import ./account { joined }
import ./browsing { country_tab }
import ./countries { CountryDetails }
import ./listing { ListedJob }
import ./main { play }
import ./outlook
import ./roadmap
import ./roles
import ./rows
import ./sample {
  History, add_country, all_jobs, austrias_jobs, complete, country_named, days_left, deeds, entered,
  filled_in, languages_of, launch, live_through, planned, race, remove_country, rename_language,
  renaming, seen_job, take_on,
}
import ./survey { Stage }
import ./work

with scenarios, test_tabs

fn rename_by_form(tab: BrowserTab, from: Str, to: Str) {
  tab.click("Rename {from}")
  tab.type("Name", to)
  tab.click("Save")
}

test "the lead corrects a language's name, and its work still counts" {
  play(() => {
    lead = planned()
    add_country(lead, "Czechia", ["Czehc"], "CZK")
    complete(joined("ann"), ["Translate for Czehc"])
    tab = country_tab(lead, "Czechia")
    rename_by_form(tab, "Czehc", "Czech")
    expect tab.texts(css(".bundle h2")) == ["Czech", "CZK", "Czechia"]
    expect tab.is_visible("10 days left") and tab.is_visible("8 days · Finished by ann")
  })
}

test "a renamed language keeps its work through a restart, and its old name starts afresh" {
  play(() => {
    (lead, ann) = (planned(), joined("ann"))
    complete(ann, ["Translate for German"])
    take_on(ann, "Support for German")
    live_through(lead, ann, "Support for German", :estimated)
    expect days_left(lead, ["Austria", "Germany", "Switzerland"]) == [12, 12, 22]
    rename_language(lead, "German", "Deutsch")
    for _ in 0..2 {
      expect ["Austria", "Germany", "Switzerland"].map(it => languages_of(lead, it).join(", "))
        == ["Deutsch", "Deutsch", "Deutsch, French"]
      expect days_left(lead, ["Austria", "Germany", "Switzerland"]) == [12, 12, 22]
      tab = ann.open_tab("/my-work")
      tab.click("You've finished 1 job")
      expect tab.texts(css("#finished strong")) == ["Translate for Deutsch"]
      expect tab.texts(css("#to-do strong")) == ["Support for Deutsch"]
      expect tab.texts(css("#to-do .job-status")) == ["4 days · Claimed by ann"]
      tab.close()
      kill()
      start([])
    }

    add_country(lead, "Liechtenstein", ["deutsch"], "CHF")
    add_country(lead, "Luxembourg", ["German"], "EUR")
    add_country(lead, "Belgium", ["german"], "EUR")
    expect days_left(lead, ["Liechtenstein", "Luxembourg"]) == [12, 18]
    expect languages_of(lead, "Belgium") == ["German"]
    expect all_jobs(lead)
        .filter(it => it.shown.title == "Translate")
        .map(it => it.subject_name)
        .sorted()
      == ["Deutsch", "French", "German", "Spanish"]
  })
}

test "a launched country stays launched, and a reopened job still holds up the next" {
  play(() => {
    (lead, ann) = (planned(), joined("ann"))
    complete(ann, austrias_jobs)
    complete(ann, ["Tax for Germany"])
    launch(lead, "Austria")
    ann.send(Server.work.reopen(seen_job(ann, "Support for German"), "The hours are wrong"))
    wait(48h)
    rename_language(lead, "German", "Deutsch")

    tab = country_tab(lead, "Austria")
    expect tab.is_visible("Launched on Mar 1, 2027") and tab.is_visible("Launched, needs follow-up")
    expect tab.is_visible("2 days left") and tab.is_visible("2 days · Back with ann")
    expect tab.is_visible("Reopened: The hours are wrong")
    expect launch(lead, "Germany") fails e
      and e.message == "Germany can't launch: “Support” for Deutsch has been reopened."
    ann.send(Server.work.finish(seen_job(ann, "Support for Deutsch")))
    expect deeds(lead)[0] == "finished “Support” for Deutsch"
    launch(lead, "Germany")

    // Its other details can still be edited, since it has the same language.
    austria = country_named(lead, "Austria")
    renamed = CountryDetails { ..austria.details, name: "Österreich" }
    expect lead.send(Server.countries.update(austria.id, Edit.of(austria.details, renamed)))
      == renamed
  })
}

test "a rename isn't reported, and earlier activity keeps the name of its time" {
  play(() => {
    (lead, ann) = (planned(), joined("ann"))
    take_on(ann, "Translate for German")
    rename_language(lead, "German", "Deutsch")
    ann.send(Server.work.finish(seen_job(ann, "Translate for Deutsch")))
    expect ann.open_tab("/").texts(css(".deed"))
      == ["ann finished “Translate” for Deutsch", "ann claimed “Translate” for German"]
  })
}

test "only the lead renames a language, and never to another's name" {
  play(() => {
    (lead, ann) = (planned(), joined("ann"))
    expect not country_tab(ann, "France").is_visible("Rename French")
    expect ann.send(renaming(ann, "French", "Français")) fails e
      and e.message == "Only the lead can rename a language."
    tab = country_tab(lead, "France")
    rename_by_form(tab, "French", "ger man")
    expect tab.is_visible("German is already another language in the plan.")

    complete(ann, ["Translate for Spanish"])
    remove_country(lead, "Mexico")
    expect lead.send(renaming(lead, "French", "Spanish")) fails e
      and e.message
        == "Spanish is already another language. No country has it now, but it's kept for its work."

    for (from, to) in [("French", "FRENCH"), ("FRENCH", "French")] {
      expect lead.send(renaming(lead, from, to)) == to
      expect languages_of(lead, "France") == [to]
        and languages_of(lead, "Switzerland") == ["German", to]
    }
  })
}

test "a new name follows the rules for a new language" {
  play(() => {
    lead = planned()
    for name in [" ", "\u{200e}", "()", "x".repeat(41)] {
      expect lead.send(renaming(lead, "French", name)) fails e and e.message.contains("up to 40")
    }

    expect lead.send(renaming(lead, "French", " old  french ")) == "Old French"
    expect lead.send(Server.languages.rename("Dutch", Edit.of("Dutch", "Flemish"))) fails e
      and e.kind is :not_found
  })
}

test "a screen from before two languages swapped names still acts on the job that it showed" {
  play(() => {
    (lead, ann) = (planned(), joined("ann"))
    for job in ["Translate for German", "Translate for French"] { take_on(ann, job) }
    finishing = Server.work.finish(seen_job(ann, "Translate for German"))
    late_renaming = renaming(lead, "German", "Alemannic")
    for (from, to) in [("German", "Spare"), ("French", "German"), ("Spare", "French")] {
      rename_language(lead, from, to)
    }

    ann.send(finishing)
    expect days_left(lead, ["Austria", "France"]) == [10, 18]
    expect lead.send(late_renaming) fails e and e.code == "changed_elsewhere"
  })
}

test "of two languages that are given one name at once, just one gets it" {
  set_time_limit(2m)
  play(() => {
    lead = planned()
    (one, other) = (renaming(lead, "German", "Swiss"), renaming(lead, "French", "SWISS"))
    (first, second) = race(each(-1..=1), () => lead.post_call(one), () => lead.post_call(other))
    expect [first.status(), second.status()].sorted() == [200, 400]
    expect languages_of(lead, "Switzerland")
      == if first.status() == 200 { ["Swiss", "French"] } else { ["German", "SWISS"] }
  })
}

test "a country that's added as its language is renamed gets that language, whichever is first" {
  set_time_limit(2m)
  play(() => {
    lead = planned()
    adding = Server.countries.add(filled_in(lead, "Monaco", ["French"], "EUR"))
    rename = renaming(lead, "French", "Français")
    (added, renamed) =
      race(each(-1..=1), () => lead.post_call(adding), () => lead.post_call(rename))
    expect added.status() == 200 and renamed.status() == 200
    expect languages_of(lead, "Monaco") == ["Français"]
  })
}

test "one of two spellings that were already saved can only be renamed to something else" {
  var db = state.empty_state(), tx = saved_state.fake_tx("", Moment.epoch(), roles.Role.lead.rank())
  (user, both) = (backend.fake_user("lena"), ["Swiss German", "SwissGerman"])
  db.add_country("ch", rows.Country {
    name: "Switzerland",
    languages: [both[0], both[1]],
    currencies: ["CHF"],
  })

  expect rename(user, edit db, edit tx, both[1], Edit.of(both[1], both[1])) == both[1]
  expect rename(user, edit db, edit tx, both[1], Edit.of(both[1], both[0])) fails _
  expect rename(user, edit db, edit tx, both[1], Edit.of(both[1], "Alemannic")) == "Alemannic"

  // A form that holds both follows just the one that was renamed.
  expect entered([both[0], both[1]]).map(it => current_name(db, user, it)) == [both[0], "Alemannic"]
}

data Figures { standings: List<(Int, Stage, Moment?)>, turns: List<roadmap.Turn> }

fn figures(client: TestClient) -> Figures {
  standings = client.send(Server.outlook.for_all())
  Figures {
    standings: standings.map(it => (it.days_left, it.stage, it.country.launched_at)),
    turns: client.send(Server.roadmap.suggested()).turns,
  }
}

test "whatever has happened to a language's jobs, renaming it changes nothing but its name" {
  set_time_limit(5m)
  history = History.all[each(0..History.all.size)]
  new_name: Text = each("Deutsch", "GERMAN", "Ger Man")
  play(() => {
    (lead, ann) = (planned(), joined("ann"))
    complete(ann, ["Translate for German", "Payouts for EUR", "Tax for Austria"])
    live_through(lead, ann, "Support for German", history)
    if history is :finished { launch(lead, "Austria") }
    (figures_before, jobs_before) = (figures(ann), all_jobs(ann))

    rename_by_form(country_tab(lead, "Austria"), "German", new_name)
    expect figures(ann) == figures_before
    expect all_jobs(ann) == jobs_before.map(job => {
      if job.subject_name == "German" { ListedJob { ..job, subject_name: new_name } } else { job }
    })
  })
}
