// sample.tests has the plan that these figures are worked out from.
import calls { Seen }
import test_tabs { BrowserTab, css, role }
import server/saved_state
import server/scenarios { TestClient, kill, start, wait }
import ./account { joined }
import ./browsing { CountryForm, country_tab, enter_in, open_form, stays_spelled, warning_about }
import ./countries { CountryDetails }
import ./listing { ListedJob }
import ./main { play }
import ./outlook
import ./people { invited }
import ./roadmap
import ./roles
import ./rows
import ./sample {
  add_country, all_jobs, austrias_jobs, checklist_of, complete, country_named, days_left, deeds,
  entered, estimate_at, filled_in, languages_of, launch, plan_languages, planned, race,
  remove_country, rename_language, renaming, roadmap_days, seen_job, send_back, take_on, waive_for,
}
import ./survey { Stage }
import ./work

with scenarios, test_tabs

fn rename_by_form(tab: BrowserTab, from: Str, to: Str) {
  tab.click("Rename {from}")
  tab.type("Name", to)
  tab.click("Save")
}

test "the lead corrects a language's name, and its work still counts" {
  play(() => {
    lead = planned()
    add_country(lead, "Czechia", ["Czehc"], "CZK")
    complete(joined("ann"), ["Translate for Czehc"])
    tab = country_tab(lead, "Czechia")
    rename_by_form(tab, "Czehc", "Czech")
    expect tab.texts(css(".bundle h2")) == ["Czech", "CZK", "Czechia"]
    expect tab.is_visible("10 days left") and tab.is_visible("8 days · Finished by ann")
  })
}

test "a renamed language keeps its work through a restart, and its old name starts afresh" {
  play(() => {
    (lead, ann) = (planned(), joined("ann"))
    complete(ann, ["Translate for German"])
    take_on(ann, "Support for German")
    live_through(lead, ann, "Support for German", :estimated)
    expect days_left(lead, ["Austria", "Germany", "Switzerland"]) == [12, 12, 22]
    rename_language(lead, "German", "Deutsch")
    for _ in 0..2 {
      expect ["Austria", "Germany", "Switzerland"].map(it => languages_of(lead, it).join(", "))
        == ["Deutsch", "Deutsch", "Deutsch, French"]
      expect days_left(lead, ["Austria", "Germany", "Switzerland"]) == [12, 12, 22]
      tab = ann.open_tab("/my-work")
      tab.click("You've finished 1 job")
      expect tab.texts(css("#finished strong")) == ["Translate for Deutsch"]
      expect tab.texts(css("#to-do strong")) == ["Support for Deutsch"]
      expect tab.texts(css("#to-do .job-status")) == ["4 days · Claimed by ann"]
      tab.close()
      kill()
      start([])
    }

    add_country(lead, "Liechtenstein", ["deutsch"], "CHF")
    add_country(lead, "Luxembourg", ["German"], "EUR")
    add_country(lead, "Belgium", ["german"], "EUR")
    expect days_left(lead, ["Liechtenstein", "Luxembourg"]) == [12, 18]
    expect languages_of(lead, "Belgium") == ["German"]
    expect all_jobs(lead)
        .filter(it => it.shown.title == "Translate")
        .map(it => it.subject_name)
        .sorted()
      == ["Deutsch", "French", "German", "Spanish"]
  })
}

test "a launched country stays launched, and a reopened job still holds up the next" {
  play(() => {
    (lead, ann) = (planned(), joined("ann"))
    complete(ann, austrias_jobs)
    complete(ann, ["Tax for Germany"])
    launch(lead, "Austria")
    ann.send(Server.work.reopen(seen_job(ann, "Support for German"), "The hours are wrong"))
    wait(48h)
    rename_language(lead, "German", "Deutsch")

    tab = country_tab(lead, "Austria")
    expect tab.is_visible("Launched on Mar 1, 2027") and tab.is_visible("Launched, needs follow-up")
    expect tab.is_visible("2 days left") and tab.is_visible("2 days · Back with ann")
    expect tab.is_visible("Reopened: The hours are wrong")
    expect launch(lead, "Germany") fails e
      and e.message == "Germany can't launch: “Support” for Deutsch has been reopened."
    ann.send(Server.work.finish(seen_job(ann, "Support for Deutsch")))
    expect deeds(lead)[0] == "finished “Support” for Deutsch"
    launch(lead, "Germany")

    // Its other details can still be edited, since it has the same language.
    austria = country_named(lead, "Austria")
    renamed = CountryDetails { ..austria.details, name: "Österreich" }
    expect lead.send(Server.countries.update(austria.id, Edit.of(austria.details, renamed)))
      == renamed
  })
}

test "only the lead renames a language, and never to another's name" {
  play(() => {
    (lead, ann) = (planned(), joined("ann"))
    expect not country_tab(ann, "France").is_visible("Rename French")
    expect ann.send(renaming(ann, "French", "Français")) fails e
      and e.message == "Only the lead can rename a language."
    tab = country_tab(lead, "France")
    rename_by_form(tab, "French", "ger man")
    expect tab.is_visible("German is already another language in the plan.")

    complete(ann, ["Translate for Spanish"])
    remove_country(lead, "Mexico")
    expect lead.send(renaming(lead, "French", "Spanish")) fails e
      and e.message
        == "Spanish is already another language. No country has it now, but it's kept for its work."

    for (from, to) in [("French", "FRENCH"), ("FRENCH", "French")] {
      expect lead.send(renaming(lead, from, to)) == to
      expect languages_of(lead, "France") == [to]
        and languages_of(lead, "Switzerland") == ["German", to]
    }
  })
}

test "a new name follows the rules for a new language" {
  play(() => {
    lead = planned()
    for name in [" ", "\u{200e}", "()", "x".repeat(41)] {
      expect lead.send(renaming(lead, "French", name)) fails e and e.message.contains("up to 40")
    }

    expect lead.send(renaming(lead, "French", " old  french ")) == "Old French"
    expect lead.send(Server.languages.rename("Dutch", Edit.of("Dutch", "Flemish"))) fails e
      and e.kind is :not_found
  })
}

test "a screen from before two languages swapped names still acts on the job that it showed" {
  play(() => {
    (lead, ann) = (planned(), joined("ann"))
    for job in ["Translate for German", "Translate for French"] { take_on(ann, job) }
    finishing = Server.work.finish(seen_job(ann, "Translate for German"))
    late_renaming = renaming(lead, "German", "Alemannic")
    for (from, to) in [("German", "Spare"), ("French", "German"), ("Spare", "French")] {
      rename_language(lead, from, to)
    }

    ann.send(finishing)
    expect days_left(lead, ["Austria", "France"]) == [10, 18]
    expect lead.send(late_renaming) fails e and e.code == "changed_elsewhere"
  })
}

test "of two languages that are given one name at once, just one gets it" {
  set_time_limit(2m)
  play(() => {
    lead = planned()
    (one, other) = (renaming(lead, "German", "Swiss"), renaming(lead, "French", "SWISS"))
    (first, second) = race(each(-1..=1), () => lead.post_call(one), () => lead.post_call(other))
    expect [first.status(), second.status()].sorted() == [200, 400]
    expect languages_of(lead, "Switzerland")
      == if first.status() == 200 { ["Swiss", "French"] } else { ["German", "SWISS"] }
  })
}

test "a name with a comma in it stays one language when its country is edited" {
  play(() => {
    lead = planned()
    rename_language(lead, "Spanish", "Spanish, Mexican")
    tab = open_form(lead, :edit_country, "Mexico")
    enter_in(tab, "Languages", "Nahuatl")
    tab.click("Save")
    expect languages_of(lead, "Mexico") == ["Spanish, Mexican", "Nahuatl"]
  })
}

test "one of two spellings that were already saved can only be renamed to something else" {
  var db = state.empty_state(), tx = saved_state.fake_tx("", Moment.epoch(), roles.Role.lead.rank())
  (user, both) = (backend.fake_user("lena"), ["Swiss German", "SwissGerman"])
  db.add_country("ch", rows.Country {
    name: "Switzerland",
    languages: [both[0], both[1]],
    currencies: ["CHF"],
  })

  expect rename(user, edit db, edit tx, both[1], Edit.of(both[1], both[1])) == both[1]
  expect rename(user, edit db, edit tx, both[1], Edit.of(both[1], both[0])) fails _
  expect rename(user, edit db, edit tx, both[1], Edit.of(both[1], "Alemannic")) == "Alemannic"

  // A form that holds both follows just the one that was renamed.
  expect entered([both[0], both[1]]).map(it => current_name(db, user, it)) == [both[0], "Alemannic"]
}

// All that can have happened to a job.
type History = untouched | estimated | handed_back | claimed | finished | reopened | left_reopened

fn live_through(lead: TestClient, ann: TestClient, job: Str, history: History) {
  if history is :claimed | :handed_back { take_on(ann, job) }
  if history is :finished | :reopened | :left_reopened { complete(ann, [job]) }
  if history is :reopened | :left_reopened { send_back(ann, job) }
  if history is :handed_back | :left_reopened {
    ann.send(Server.work.hand_back(seen_job(ann, job)))
  }

  if history is :estimated { estimate_at(lead, job, 4) }
}

data Figures { standings: List<(Int, Stage, Moment?)>, turns: List<roadmap.Turn> }

fn figures(client: TestClient) -> Figures {
  standings = client.send(Server.outlook.for_all())
  Figures {
    standings: standings.map(it => (it.days_left, it.stage, it.country.launched_at)),
    turns: client.send(Server.roadmap.suggested()).turns,
  }
}

test "whatever has happened to a language's jobs, renaming it changes nothing but its name" {
  set_time_limit(5m)
  history = History.all[each(0..History.all.size)]
  new_name: Text = each("Deutsch", "GERMAN", "Ger Man")
  play(() => {
    (lead, ann) = (planned(), joined("ann"))
    complete(ann, ["Translate for German", "Payouts for EUR", "Tax for Austria"])
    live_through(lead, ann, "Support for German", history)
    if history is :finished { launch(lead, "Austria") }
    (figures_before, jobs_before) = (figures(ann), all_jobs(ann))

    rename_by_form(country_tab(lead, "Austria"), "German", new_name)
    expect figures(ann) == figures_before
    expect all_jobs(ann) == jobs_before.map(job => {
      if job.subject_name == "German" { ListedJob { ..job, subject_name: new_name } } else { job }
    })
  })
}

// ## Editing a country's languages

// Leaves the form open, and returns what it warns of.
fn replace_in_form(tab: BrowserTab, from: Str, to: Str) -> List<Text> {
  tab.click("Edit")
  tab.click("Remove: {from}")
  enter_in(tab, "Languages", to)
  tab.texts(css("form .alert"))
}

test "the form says that a language's work won't carry over, and it doesn't" {
  play(() => {
    lead = planned()
    complete(joined("ann"), ["Translate for Spanish"])
    tab = country_tab(lead, "Mexico")
    expect tab.is_visible("10 days left")
    expect replace_in_form(tab, "Spanish", "Spanish (Mexico)") == [warning_about("Spanish")]
    tab.click("Save")
    expect tab.is_visible("18 days left")
    expect replace_in_form(tab, "Spanish (Mexico)", "Spanish").is_empty()
    tab.click("Save")
    expect tab.is_visible("10 days left")
    expect replace_in_form(country_tab(lead, "France"), "French", "Breton").is_empty()
  })
}

fn started_jobs(client: TestClient, country: Str) -> List<ListedJob> {
  checklist_of(client, country).filter(it => it.status is not :unclaimed)
}

// French always has a finished job, and Ann works on German while the form is open.
test "the form warns of just the languages whose started jobs saving then takes off the country" {
  set_time_limit(5m)
  history = History.all[each(0..History.all.size)]
  (taken_off, typed) = each<(List<Text>, Text)>(
    (["German"], "Italian"),
    (["German"], "ger man"),
    (["German", "French"], "Italian"),
  )

  play(() => {
    (lead, ann) = (planned(), joined("ann"))
    complete(ann, ["Translate for French"])
    tab = open_form(lead, :edit_country, "Switzerland")
    for name in taken_off { tab.click("Remove: {name}") }
    enter_in(tab, "Languages", typed)
    live_through(lead, ann, "Support for German", history)
    wait(15s)
    (warnings, before) = (tab.texts(css("form .warning")), started_jobs(lead, "Switzerland"))

    tab.click("Save")
    expect not tab.is_visible("Save")
    after = started_jobs(lead, "Switzerland")
    lost = before.filter(it => not after.has(it)).map(it => it.subject_name)
    expect warnings == if lost.is_empty() { [] } else { [warning_about(lost.join(" and "))] }
  })
}

test "the warning doesn't wait for the server" {
  play(() => {
    lead = planned()
    take_on(lead, "Translate for Spanish")
    tab = country_tab(lead, "Mexico")
    tab.set_network(:offline)
    expect replace_in_form(tab, "Spanish", "Nahuatl") == [warning_about("Spanish")]
  })
}

test "the form warns as soon as a language's chip is typed over" {
  is_clicked = each(true, false)
  play(() => {
    lead = planned()
    complete(joined("ann"), ["Translate for Spanish"])
    tab = open_form(lead, :edit_country, "Mexico")
    if is_clicked { tab.click("Spanish") } else { tab.press_in("Languages", "backspace") }
    expect tab.value("Languages") == "Spanish" and tab.texts(css("form .alert")).is_empty()
    tab.type("Languages", "Spanish (Mexico)")
    expect tab.texts(css("form .alert")) == [warning_about("Spanish")]
    for _ in 0..2 { tab.press("escape") }  // The first closes the suggestions.
    expect tab.is_visible("Remove: Spanish") and tab.texts(css("form .alert")).is_empty()
  })
}

// All that can be done to the chips under Languages, and in their field.
type Touch =
  | click_chip(is_first: Bool)
  | remove_chip(is_first: Bool)
  | paste_name(is_first: Bool)
  | clear
  | letter
  | backspace
  | comma
  | enter
  | escape
  | leave

type Touches = List<Touch> where it.size <= 8

fn touch(tab: BrowserTab, how: Touch, names: [Text]) {
  match how {
    :click_chip(is_first) | :remove_chip(is_first) => {
      name = names[if is_first { 0 } else { 1 }]
      if not tab.is_visible("Remove: {name}") { return }

      // A click leaves the field first. Doing that apart keeps this test out of Chromium.
      tab.focus("Cancel")
      tab.click(if how is :click_chip(_) { name } else { "Remove: {name}" })
    }
    :paste_name(is_first) => tab.paste("Languages", names[if is_first { 0 } else { 1 }])
    :clear => tab.type("Languages", "")
    :letter => tab.press_in("Languages", "x")
    :comma => tab.press_in("Languages", ",")
    :backspace => tab.press_in("Languages", "backspace")
    // In an empty field, these may close the form.
    :enter => if tab.value("Languages") != "" { tab.press_in("Languages", "enter") }
    :escape => if tab.value("Languages") != "" { tab.press_in("Languages", "escape") }
    :leave => tab.focus("Cancel")
  }
}

test "however a language is taken off, the form has warned of its work before Save is pressed" (
  touches: Touches,
  is_offline: Bool,
) {
  set_time_limit(5m)
  names: List<Text> = ["German", "French"]
  play(() => {
    lead = planned()
    for name in names { take_on(lead, "Translate for {name}") }
    add_country(lead, "Belgium", ["Dutch"] + names, "EUR")
    tab = open_form(lead, :edit_country, "Belgium")
    if is_offline { tab.set_network(:offline, optional: true) }
    for how in touches {
      touch(tab, how, names)
      if not tab.is_visible("Save") { return }
    }

    (warning, typed) = (tab.texts(css("form .warning")).join(""), tab.value("Languages"))
    tab.set_network(:ok)
    tab.press_in("Save", "enter")
    if tab.is_visible("Choose from 1 to 12 languages.") { return }
    expect not tab.is_visible("Save")
    for name in names {
      is_lost = not languages_of(lead, "Belgium").has(name)

      // One that was taken off is warned of until it has been entered again.
      expect warning.contains(name) == is_lost or (name == typed and not is_lost)
    }
  })
}

test "the form points to Rename when a new spelling wouldn't be saved" {
  play(() => {
    lead = planned()
    expect replace_in_form(country_tab(lead, "France"), "French", "Fre nch")
      == [stays_spelled("French")]
    expect replace_in_form(country_tab(lead, "Mexico"), "Spanish", "Spa nish").is_empty()
  })
}

// ## A rename while a country form is open

// Edit is stopped once if its country has changed, and asks whose languages to keep.
fn save_mine(tab: BrowserTab) {
  tab.click("Save")
  if not tab.is_visible("Save") { return }
  if tab.is_visible("Keep mine") { tab.click("Keep mine") }
  tab.click("Save")
}

test "a country that's added like another gets a renamed language, with its waiver" {
  is_offline = each(false, true)
  play(() => {
    lead = planned()
    for job in ["Translate for French", "Tax for Switzerland"] {
      waive_for(lead, job, "Switzerland")
    }

    tab = open_form(lead, :add_like, "Switzerland")
    tab.type("Name", "Liechtenstein")
    tab.press("tab")
    if is_offline { tab.set_network(:offline) }
    rename_language(lead, "French", "Français")
    if is_offline { tab.set_network(:ok) } else { wait(15s) }
    tab.click("Add")

    expect languages_of(lead, "Liechtenstein") == ["German", "Français"]
    expect tab.is_visible("2 jobs are waived") and tab.is_visible("17 days left")
    expect all_jobs(lead).size == 15 and roadmap_days(lead) == 57
  })
}

// Returns the first lead, and a second.
fn with_french_translated() -> (TestClient, TestClient) {
  lead = planned()
  complete(joined("ann"), ["Translate for French"])
  (lead, invited("bo", :lead).0)
}

fn rename_french(client: TestClient) {
  rename_language(client, "French", "Français")
  wait(15s)
}

test "a language that was typed for a new country is still that one once it's renamed" {
  (typed, enter) = (each("French", "fre nch"), each("before", "after", "never"))
  play(() => {
    (lead, bo) = with_french_translated()
    tab = open_form(lead, :add)
    tab.type("Name", "Monaco")
    enter_in(tab, "Currencies", "EUR")
    tab.type("Languages", typed)
    if enter == "before" { tab.press("enter") }
    rename_french(bo)
    if enter == "after" { tab.press("enter") }
    tab.click("Add")
    expect plan_languages(lead) == ["Français", "German", "Spanish"]
    expect days_left(lead, ["Monaco"]) == [10] and roadmap_days(lead) == 55
  })
}

test "an edit's languages stay the same ones through a rename, even after Keep mine" {
  (country, added, expected, days, roadmap) = each<(Text, Text, List<Text>, Int, Int)>(
    ("Austria", "French", ["German", "Français"], 20, 52),
    ("Switzerland", "Italian", ["German", "Français", "Italian"], 30, 62),
  )

  play(() => {
    (lead, bo) = with_french_translated()
    tab = open_form(lead, :edit_country, country)
    enter_in(tab, "Languages", added)
    rename_french(bo)
    save_mine(tab)
    expect languages_of(lead, country) == expected and not plan_languages(lead).has("French")
    expect days_left(lead, [country]) == [days] and roadmap_days(lead) == roadmap
  })
}

test "a form shows a new name once it has heard, and the old name is then a new language" {
  is_typed = each(true, false)
  play(() => {
    (lead, bo) = with_french_translated()
    tab = open_form(lead, :edit_country, "Austria")
    enter_in(tab, "Languages", "French")
    rename_french(bo)
    expect tab.is_visible("Remove: Français") and not tab.is_visible("Remove: French")
    if is_typed {
      enter_in(tab, "Languages", "French")
    } else {
      tab.click("Languages")
      tab.click(role(:option, "French"))
    }

    tab.click("Save")
    expect languages_of(lead, "Austria") == ["German", "Français", "French"]
    expect days_left(lead, ["Austria"]) == [30]
  })
}

test "a renamed language's work isn't said to be left behind, even while the form is offline" {
  play(() => {
    (lead, bo) = with_french_translated()
    tab = open_form(lead, :edit_country, "Switzerland")
    enter_in(tab, "Languages", "Italian")
    rename_french(bo)
    expect tab.texts(css("form .alert")).is_empty()
    tab.set_network(:offline)
    enter_in(tab, "Languages", "Romansh")
    expect tab.is_visible("Remove: Français") and tab.texts(css("form .alert")).is_empty()
  })
}

test "a country that's added as its language is renamed gets that language, whichever is first" {
  set_time_limit(2m)
  play(() => {
    lead = planned()
    adding = Server.countries.add(filled_in(lead, "Monaco", ["French"], "EUR"))
    rename = renaming(lead, "French", "Français")
    (added, renamed) =
      race(each(-1..=1), () => lead.post_call(adding), () => lead.post_call(rename))
    expect added.status() == 200 and renamed.status() == 200
    expect languages_of(lead, "Monaco") == ["Français"]
  })
}

// There are few of these, so that languages often swap names or take a freed one.
table SomeName | text: Text {
  german       | "German"
  french       | "French"
  dutch        | "Dutch"
  swiss        | "Swiss"
}

type FormStep =
  | enter(SomeName)
  | rename(nth: u8, to: SomeName)
  | add_elsewhere(SomeName)
  | set_offline(Bool)

type FormSteps = List<FormStep> where it.size <= 10

// `meant` has the form's languages by the names that its page knows, and follows each rename.
test "whatever is renamed while a form is open, it saves the languages that the lead meant" (
  steps: FormSteps,
  form: CountryForm,
) {
  set_time_limit(5m)
  play(() => {
    lead = planned()
    tab = open_form(lead, form, "Switzerland")
    tab.type("Name", "Atlantis")
    enter_in(tab, "Currencies", "EUR")
    var meant: List<Text> = if form is :add { [] } else { ["German", "French"] }
    var unheard = List<(Text, Text)>(), is_offline = false
    for number, step in [FormStep.enter(:french)] + steps {
      match step {
        :enter(name) => {
          enter_in(tab, "Languages", name.name)
          meant.push(name.text)
        }
        :rename(nth, to) => {
          in_plan = plan_languages(lead)
          if in_plan.has(to.text) { continue }
          from = in_plan[Int(nth) % in_plan.size]
          rename_language(lead, from, to.text)
          unheard.push((from, to.text))
        }
        :add_elsewhere(name) => add_country(lead, "Country {number}", [name.text], "EUR")
        :set_offline(now) => {
          tab.set_network(if now { :offline } else { :ok })
          is_offline = now
        }
      }

      if not is_offline {
        wait(15s)
        meant = after_renames(meant, unheard)
        unheard.clear()
      }
    }

    tab.set_network(:ok)
    if form is :edit_country { save_mine(tab) } else { tab.click("Add") }
    expect languages_of(lead, "Atlantis") == Set.of(after_renames(meant, unheard)).keys()
  })
}

fn after_renames(names: [Text], renames: [(Text, Text)]) -> List<Text> {
  var now: List<Text> = names
  for (from, to) in renames {
    now = now.map(it => if it == from { to } else { it })
  }

  now
}
