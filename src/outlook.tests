// These read each figure back from the page. sample.tests has the plan that they're worked out
// from.
import calls { Edit }
import random
import test_tabs { BrowserTab, css, role }
import server/scenarios { TestClient }
import ./account { joined }
import ./browsing { country_tab }
import ./countries { CountryDetails }
import ./main { play }
import ./sample {
  add_country, austrias_jobs, complete, country_named, job_named, launch, planned, remove_country,
  send_back, take_on,
}

with scenarios, test_tabs

// ## One country

test "a country shows its days left, and what it would take off each of the others" {
  play(() => {
    lead = planned()
    complete(lead, ["Support for German"])
    take_on(lead, "Payouts for EUR")
    tab = country_tab(joined("ann"), "Austria")
    expect tab.texts(css(".progress-card p")) == ["16 days left", "2 of 18 days finished"]
    expect tab.texts(css(".savings a")) == ["Germany", "Switzerland", "France"]
    expect tab.texts(css(".savings strong")) == ["−13 days", "−8 days", "−5 days"]
    expect tab.texts(css(".savings small")) == ["16 → 3", "26 → 18", "18 → 13"]

    swiss_bar = css(".savings li:nth-child(2) .goes")
    expect (tab.attribute(swiss_bar, "style") else "").contains(" 30.7")  // That's 8 of 26.
    expect tab.attribute(css("progress"), "max") == "18"

    // Those savings add up to 26, but German and the euro each count once.
    expect tab.is_visible("Other launches need 13 of its 16 days.")
    expect country_tab(lead, "Mexico")
      .is_visible("No other launch is waiting on the jobs that it has left.")
  })
}

fn stage(client: TestClient, name: Str) -> Text {
  country_tab(client, name).texts(css(".stage")).join("")
}

test "a country's stage follows the jobs that it shares" {
  play(() => {
    lead = planned()
    expect stage(lead, "Germany") == "Not started"
    complete(lead, austrias_jobs)
    expect stage(lead, "Germany") == "Under way" and stage(lead, "Austria") == "Ready to launch"
    launch(lead, "Austria")
    expect stage(lead, "Austria") == "Launched"
    send_back(lead, "Payouts for EUR")
    expect stage(lead, "Germany") == "Job reopened" and stage(lead, "Switzerland") == "Under way"
    expect stage(lead, "Austria") == "Launched, needs follow-up"
    expect country_tab(lead, "Germany").texts(css(".savings a")) == ["France"]
  })
}

test "the lead launches a country and undoes it, and a member has no such buttons" {
  play(() => {
    lead = planned()
    complete(lead, austrias_jobs)
    expect country_tab(joined("ann"), "Austria").count(css("main > header button")) == 0
    tab = country_tab(lead, "Austria")
    tab.click("Mark launched")
    expect tab.is_visible("Launched on Mar 1, 2027")
    tab.click("Undo launch")
    tab.click("Undo it")
    expect tab.is_visible("Ready to launch")
  })
}

test "a launch is refused if a job is reopened while it's on its way" {
  play(() => {
    (lead, ann) = (planned(), joined("ann"))
    complete(ann, austrias_jobs)
    tab = country_tab(lead, "Austria")
    tab.set_network(:late_request(2s))
    tab.click("Mark launched")
    send_back(ann, "Payouts for EUR")
    scenarios.wait(5s)
    expect tab.has_text(css("body"), "Austria can't launch: “Payouts” for EUR has been reopened.")
    expect tab.is_visible("5 days left")
  })
}

// ## Every country

test "the table has each country's days left and savings, with the closest first" {
  play(() => {
    lead = planned()
    complete(lead, ["Payouts for MXN", "Support for French"])
    tab = lead.open_tab("/countries")
    expect tab.texts(css("tbody .country-link a"))
      == ["Mexico", "France", "Austria", "Germany", "Switzerland"]
    expect tab.texts(css(".days-left")) == ["13", "16", "18", "18", "26"]
    expect tab.texts(css(".brief-savings"))[..2]
      == ["No other", "🇨🇭 Switzerland −8 🇦🇹 Austria −5 🇩🇪 Germany −5"]
  })
}

test "ticked countries count each shared job once" {
  play(() => {
    lead = planned()
    tab = lead.open_tab("/countries")
    for name in ["Austria", "France", "Switzerland"] { tab.click("Select {name}") }

    // They have two languages, two currencies and three tax jobs, and 64 days taken one by one.
    expect tab.texts(css(".combined p"))
      == ["Austria, France, and Switzerland", "39 days together", "Sharing saves 25 days."]

    id = country_named(lead, "Austria").id
    total = lead.send(Server.outlook.combined([id, id, "gone"]))
    expect total == Total { days: 18, days_saved: 0 }
  })
}

test "a country that's added or edited gains the work that's been done, even for one that has gone" {
  play(() => {
    lead = planned()
    complete(lead, ["Translate for Spanish", "Tax for Mexico", "Payouts for EUR"])
    remove_country(lead, "Mexico")
    add_country(lead, "Spain", ["SPANISH"], "EUR")
    expect country_tab(lead, "Spain").is_visible("5 days left")

    swiss = country_named(lead, "Switzerland")
    in_euros = countries.CountryDetails { ..swiss.details, currencies: ["EUR"] }
    _ = lead.send(Server.countries.update(swiss.id, Edit.of(swiss.details, in_euros)))
    expect country_tab(lead, "Switzerland").is_visible("23 days left")
  })
}

// ## Ticks

fn figures_of_ticked(tab: BrowserTab) -> List<Text> { tab.texts(css(".combined p")) }

test "ticks last through searches, until their country is removed or they're cleared" {
  play(() => {
    lead = planned()
    tab = lead.open_tab("/countries")
    tab.click("Select Austria")
    search(tab, "France")
    tab.click("Select France")
    expect figures_of_ticked(tab)
      == ["Austria and France", "31 days together", "Sharing saves 5 days."]
    search(tab, "Switz")
    tab.click("Select Switzerland")
    expect figures_of_ticked(tab)[1..] == ["39 days together", "Sharing saves 25 days."]
    search(tab, "")
    expect ticked_on_page(tab) == ["Austria", "France", "Switzerland"]

    other = country_tab(lead, "France")
    other.click("Remove")
    other.click("Remove it")
    scenarios.wait(15s)
    expect figures_of_ticked(tab)
      == ["Austria and Switzerland", "36 days together", "Sharing saves 10 days."]

    search(tab, "Mexico")
    tab.click("Clear ticks")
    expect figures_of_ticked(tab).is_empty()
    search(tab, "")
    expect names_on_page(tab).size == 4 and ticked_on_page(tab).is_empty()
  })
}

test "Shift ticks a run of countries, and Select all adds those that match to the rest" {
  play(() => {
    tab = planned().open_tab("/countries")
    tab.click("Select France")
    tab.key_down("shift")
    tab.click("Select Mexico")
    tab.key_up("shift")
    expect ticked_on_page(tab) == ["France", "Germany", "Mexico"]
    search(tab, "EUR")
    tab.click("Select all 3")
    expect figures_of_ticked(tab)[0] == "Austria, France, Germany, and Mexico"
  })
}

fn search(tab: BrowserTab, text: Str) {
  tab.type("Search", text)
  scenarios.wait(1s)
}

fn names_on_page(tab: BrowserTab) -> List<Text> { tab.texts(css("tbody .country-link a")) }

fn ticked_on_page(tab: BrowserTab) -> List<Text> {
  names_on_page(tab).filter(name => tab.is_checked("Select {name}"))
}

type Move =
  | tick
  | tick_page
  | search
  | filter
  | sort
  | turn_page
  | start_work
  | remove
  | clear
  | go_away

// The sample's days, for countries on which nothing is finished.
fn days_together(ticked: [CountryDetails]) -> Int {
  10 * Set.of(ticked.flat_map(it => it.languages)).size
    + 5 * Set.of(ticked.flat_map(it => it.currencies)).size
    + 3 * ticked.size
}

test "after any moves, the ticks and the total are those of the countries that were ticked" {
  set_time_limit(5m)
  seed = each(1, 2, 3)
  play(() => {
    lead = planned()
    for n in 10..26 { add_country(lead, "Island {n}", ["Creole {n % 3}"], "EUR") }
    tab = lead.open_tab("/countries")
    tab.type("Rows per page", "10")
    var dice = random.new(seed), ticked = Set<Text>()
    var moves = List.filled_by(60, n => Move.all.get(n % 15) else Move.tick)
    dice.shuffle(edit moves)
    for move in moves {
      (shown, listed) = (names_on_page(tab), lead.send(Server.countries.list()))
      name = shown.get(dice.below(max(1, shown.size)))
      match move {
        :tick => if name is some(it) {
          tab.click("Select {it}")
          if not ticked.add(it) { _ = ticked.swap_remove(it) }
        }
        :tick_page => if name is not none {
          tab.click("Select all rows shown")
          were_all_ticked = shown.all(it => ticked.has(it))
          for it in shown {
            _ = if were_all_ticked { ticked.swap_remove(it) } else { ticked.add(it) }
          }
        }
        :search => search(tab, ["", "Island", "German", "Creole 1"][dice.below(4)])
        :filter => {
          tab.click(css("button[aria-label^='Filter by Stage']"))
          tab.click(role(:checkbox, "Not started"))
          tab.press("escape")
        }
        :sort => tab.click(role(:button, ["Country", "Days left"][dice.below(2)]))
        :turn_page => {
          turn = ["Next page", "Previous page"].first_where(it => tab.is_enabled(it))
          if turn is some(it) { tab.click(it) }
        }
        :start_work => if name is some(it) and job_named(lead, "Tax for {it}").owner_id is none {
          take_on(lead, "Tax for {it}")
        }
        :remove => {
          gone = listed[dice.below(listed.size)]
          remove_country(lead, gone.details.name)
          _ = ticked.swap_remove(gone.details.name)
        }
        :clear => if not ticked.is_empty() {
          tab.click("Clear ticks")
          ticked = Set()
        }
        :go_away => {
          tab.click("Tasks")
          tab.click("Countries")
          tab.type("Rows per page", "10")
        }
      }

      scenarios.wait(15s)
      expect ticked_on_page(tab) == names_on_page(tab).filter(it => ticked.has(it))
      days = days_together(listed.map(it => it.details).filter(it => ticked.has(it.name)))
      expect figures_of_ticked(tab).get(1)
        == if days == 0 { none } else { some("{days} days together") }
    }
  })
}
