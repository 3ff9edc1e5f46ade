// These read the first screen back. sample.tests has the plan that they're worked out from.
import test_tabs { css }
import server/scenarios { becomes_true }
import ./account { joined, signed_in }
import ./browsing { add_task_by_form }
import ./main { play }
import ./sample { add_country, add_task, austrias_jobs, complete, launch, planned, send_back }

with scenarios, test_tabs

test "Switzerland has the most work today, and still comes before Mexico" {
  play(() => {
    tab = planned().open_tab("/")
    expect tab.has_text(css("h1"), "Austria") and tab.is_visible("It has 18 days of work left.")
    expect tab.texts(css(".savings strong")) == ["−15 days", "−10 days", "−5 days"]
    expect tab.texts(css(".order a")) == ["Austria", "Germany", "France", "Switzerland", "Mexico"]
    expect tab.texts(css(".order .cost")) == [
      "18 days",
      "3 days down from 18",
      "13 days down from 18",
      "8 days down from 28",
      "18 days",
    ]
    expect tab.texts(css(".so-far"))
      == ["18 in all", "21 in all", "34 in all", "42 in all", "60 in all"]
    expect tab.texts(css(".stats dt + dd")) == ["60 days", "40 days", "0 of 5"]
  })
}

test "a bar starts where the last one ends, and has a piece for each kind of work" {
  play(() => {
    tab = planned().open_tab("/")
    france = ".order li:nth-child(3)"
    expect (tab.attribute(css("{france} .earlier"), "style") else "").contains(" 35%")
    expect (tab.attribute(css("{france} .scope-country"), "style") else "").contains(" 5%")
    expect tab.attribute(css("{france} .scope-language"), "title") == "10 days of language work"
    expect tab.count(css("{france} .scope-currency")) == 0
  })
}

test "the order changes as a teammate finishes and reopens work" {
  play(() => {
    (tab, ann) = (planned().open_tab("/"), joined("ann"))
    complete(ann, ["Translate for French"])
    expect becomes_true(15s, () => tab.has_text(css("h1"), "France"))
    expect tab.texts(css(".order a")) == ["France", "Austria", "Germany", "Switzerland", "Mexico"]
    send_back(ann, "Translate for French")
    expect becomes_true(15s, () => tab.has_text(css("h1"), "Austria"))
  })
}

test "a launched country leaves the order, and a later task becomes its follow-up" {
  play(() => {
    lead = planned()
    complete(lead, austrias_jobs)
    tab = lead.open_tab("/")
    expect tab.is_visible("1 ready to launch") and tab.texts(css(".order .cost"))[0] == "Ready"

    launch(lead, "Austria")
    add_task(lead, :country, "Press kit", 1)
    tab.reload()
    expect tab.texts(css(".order a")) == ["Germany", "France", "Switzerland", "Mexico"]
    expect tab.texts(css(".stats dt + dd")) == ["46 days", "10 days", "1 of 5"]
    expect tab.texts(css(".launched a")) == ["Austria"] and tab.is_visible("1 day of follow-up")
  })
}

test "an empty plan tells each person what comes first" {
  play(() => {
    expect signed_in("lead").open_tab("/").is_visible("1. List your countries")
    expect joined("ann").open_tab("/").is_visible("Your lead is still setting up the plan.")
  })
}

test "once the last country has launched, there's no next one" {
  play(() => {
    lead = signed_in("lead")
    add_task(lead, :country, "Tax", 3)
    add_country(lead, "Peru", ["Spanish"], "PEN")
    complete(lead, ["Tax for Peru"])
    expect lead.open_tab("/").texts(css(".so-far")) == ["0 in all"]
    launch(lead, "Peru")
    expect lead.open_tab("/").is_visible("Every country has launched")
  })
}

test "the example in README.md goes as it says" {
  play(() => {
    tab = signed_in("lead").open_tab("/")
    tab.click("Tasks")
    add_task_by_form(tab, "language", "Translate", "8")
    add_task_by_form(tab, "currency", "Payouts", "5")
    add_task_by_form(tab, "country", "Tax", "3")
    tab.click("Countries")
    for (name, flag) in [("Austria", "🇦🇹"), ("Mexico", "🇲🇽"), ("Spain", "🇪🇸")] {
      tab.click("Add country")
      tab.type("Name", name)
      tab.click("{flag} {name}")
      tab.click("Add")
    }

    expect tab.texts(css(".subtitle")) == ["German · EUR", "Spanish · MXN", "Spanish · EUR"]
    expect tab.texts(css(".days-left")) == ["16", "16", "16"]
    tab.click("Roadmap")
    turns = css(".order a, .order strong")
    expect tab.texts(turns) == ["Austria", "16 days", "Spain", "11 days", "Mexico", "8 days"]
    expect tab.is_visible("35 in all")

    tab.click(css(".order a", text: "Mexico"))
    tab.click("Claim Translate for Spanish")
    tab.click("Finish Translate for Spanish")
    expect tab.is_visible("8 days left")
    tab.click("Roadmap")
    expect tab.texts(turns) == ["Mexico", "8 days", "Spain", "8 days", "Austria", "11 days"]
    expect tab.is_visible("27 in all")
    tab.click(css(".order a", text: "Spain"))
    expect tab.is_visible("8 days left")
  })
}
