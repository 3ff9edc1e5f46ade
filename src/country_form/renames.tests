// A language is renamed while a country form is open. sample.tests has the plan that these figures
// are worked out from.
import test_tabs { BrowserTab, css, role }
import server/scenarios { TestClient, wait }
import ../account { joined }
import ../browsing { CountryForm, enter_in, open_form }
import ../main { play }
import ../people { invited }
import ../sample {
  add_country, all_jobs, complete, days_left, languages_of, plan_languages, planned,
  rename_language, roadmap_days, waive_for,
}

with scenarios, test_tabs

// Edit is stopped once if its country has changed, and asks whose languages to keep.
fn save_mine(tab: BrowserTab) {
  tab.click("Save")
  if not tab.is_visible("Save") { return }
  if tab.is_visible("Keep mine") { tab.click("Keep mine") }
  tab.click("Save")
}

test "a country that's added like another gets a renamed language, with its waiver" {
  is_offline = each(false, true)
  play(() => {
    lead = planned()
    for job in ["Translate for French", "Tax for Switzerland"] {
      waive_for(lead, job, "Switzerland")
    }

    tab = open_form(lead, :add_like, "Switzerland")
    tab.type("Name", "Liechtenstein")
    tab.press("tab")
    if is_offline { tab.set_network(:offline) }
    rename_language(lead, "French", "Français")
    if is_offline { tab.set_network(:ok) } else { wait(15s) }
    tab.click("Add")

    expect languages_of(lead, "Liechtenstein") == ["German", "Français"]
    expect tab.is_visible("2 jobs are waived") and tab.is_visible("17 days left")
    expect all_jobs(lead).size == 15 and roadmap_days(lead) == 57
  })
}

// Returns the first lead, and a second.
fn with_french_translated() -> (TestClient, TestClient) {
  lead = planned()
  complete(joined("ann"), ["Translate for French"])
  (lead, invited("bo", :lead).0)
}

fn rename_french(client: TestClient) {
  rename_language(client, "French", "Français")
  wait(15s)
}

test "a language that was typed for a new country is still that one once it's renamed" {
  (typed, enter) = (each("French", "fre nch"), each("before", "after", "never"))
  play(() => {
    (lead, bo) = with_french_translated()
    tab = open_form(lead, :add)
    tab.type("Name", "Monaco")
    enter_in(tab, "Currencies", "EUR")
    tab.type("Languages", typed)
    if enter == "before" { tab.press("enter") }
    rename_french(bo)
    if enter == "after" { tab.press("enter") }
    tab.click("Add")
    expect plan_languages(lead) == ["Français", "German", "Spanish"]
    expect days_left(lead, ["Monaco"]) == [10] and roadmap_days(lead) == 55
  })
}

test "an edit's languages stay the same ones through a rename, even after Keep mine" {
  (country, added, expected, days, roadmap) = each<(Text, Text, List<Text>, Int, Int)>(
    ("Austria", "French", ["German", "Français"], 20, 52),
    ("Switzerland", "Italian", ["German", "Français", "Italian"], 30, 62),
  )

  play(() => {
    (lead, bo) = with_french_translated()
    tab = open_form(lead, :edit_country, country)
    enter_in(tab, "Languages", added)
    rename_french(bo)
    save_mine(tab)
    expect languages_of(lead, country) == expected and not plan_languages(lead).has("French")
    expect days_left(lead, [country]) == [days] and roadmap_days(lead) == roadmap
  })
}

test "a form shows a new name once it has heard, and the old name is then a new language" {
  is_typed = each(true, false)
  play(() => {
    (lead, bo) = with_french_translated()
    tab = open_form(lead, :edit_country, "Austria")
    enter_in(tab, "Languages", "French")
    rename_french(bo)
    expect tab.is_visible("Remove: Français") and not tab.is_visible("Remove: French")
    if is_typed {
      enter_in(tab, "Languages", "French")
    } else {
      tab.click("Languages")
      tab.click(role(:option, "French"))
    }

    tab.click("Save")
    expect languages_of(lead, "Austria") == ["German", "Français", "French"]
    expect days_left(lead, ["Austria"]) == [30]
  })
}

test "a renamed language's work isn't said to be left behind, even while the form is offline" {
  play(() => {
    (lead, bo) = with_french_translated()
    tab = open_form(lead, :edit_country, "Switzerland")
    enter_in(tab, "Languages", "Italian")
    rename_french(bo)
    expect tab.texts(css("form .alert")).is_empty()
    tab.set_network(:offline)
    enter_in(tab, "Languages", "Romansh")
    expect tab.is_visible("Remove: Français") and tab.texts(css("form .alert")).is_empty()
  })
}

// There are few of these, so that languages often swap names or take a freed one.
table SomeName | text: Text {
  german       | "German"
  french       | "French"
  dutch        | "Dutch"
  swiss        | "Swiss"
}

type FormStep =
  | enter(SomeName)
  | rename(nth: u8, to: SomeName)
  | add_elsewhere(SomeName)
  | set_offline(Bool)

type FormSteps = List<FormStep> where it.size <= 10

// `meant` has the form's languages by the names that its page knows, and follows each rename.
test "whatever is renamed while a form is open, it saves the languages that the lead meant" (
  steps: FormSteps,
  form: CountryForm,
) {
  set_time_limit(5m)
  play(() => {
    lead = planned()
    tab = open_form(lead, form, "Switzerland")
    tab.type("Name", "Atlantis")
    enter_in(tab, "Currencies", "EUR")
    var meant: List<Text> = if form is :add { [] } else { ["German", "French"] }
    var unheard = List<(Text, Text)>(), is_offline = false
    for number, step in [FormStep.enter(:french)] + steps {
      match step {
        :enter(name) => {
          enter_in(tab, "Languages", name.name)
          meant.push(name.text)
        }
        :rename(nth, to) => {
          in_plan = plan_languages(lead)
          if in_plan.has(to.text) { continue }
          from = in_plan[Int(nth) % in_plan.size]
          rename_language(lead, from, to.text)
          unheard.push((from, to.text))
        }
        :add_elsewhere(name) => add_country(lead, "Country {number}", [name.text], "EUR")
        :set_offline(now) => {
          tab.set_network(if now { :offline } else { :ok })
          is_offline = now
        }
      }

      if not is_offline {
        wait(15s)
        meant = after_renames(meant, unheard)
        unheard.clear()
      }
    }

    tab.set_network(:ok)
    if form is :edit_country { save_mine(tab) } else { tab.click("Add") }
    expect languages_of(lead, "Atlantis") == Set.of(after_renames(meant, unheard)).keys()
  })
}

fn after_renames(names: [Text], renames: [(Text, Text)]) -> List<Text> {
  var now: List<Text> = names
  for (from, to) in renames {
    now = now.map(it => if it == from { to } else { it })
  }

  now
}
