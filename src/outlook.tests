// These read each figure back from the page. sample.tests has the plan that they're worked out
// from.
import test_tabs { BrowserTab, css }
import server/scenarios { TestClient }
import ./account { joined }
import ./main { play }
import ./sample {
  add_task, austrias_jobs, complete, country_tab, launch, planned, send_back, take_on,
}

with scenarios, test_tabs

// ## One country

test "a country shows its days left, and what it would take off each of the others" {
  play(() => {
    lead = planned()
    complete(lead, ["Support for German"])
    take_on(lead, "Payouts for EUR")
    tab = country_tab(joined("ann"), "Austria")
    expect tab.texts(css(".progress-card p")) == ["16 days left", "2 of 18 days finished"]
    expect tab.texts(css(".savings a")) == ["Germany", "Switzerland", "France"]
    expect tab.texts(css(".savings strong")) == ["−13 days", "−8 days", "−5 days"]
    expect tab.texts(css(".savings small")) == ["16 → 3", "26 → 18", "18 → 13"]

    // Those savings add up to 26, but German and the euro each count once.
    expect tab.is_visible("Other launches need 13 of its 16 days.")
    expect country_tab(lead, "Mexico")
      .is_visible("No other launch is waiting on the jobs that it has left.")
  })
}

fn stage(client: TestClient, name: Str) -> Text {
  country_tab(client, name).texts(css(".stage")).join("")
}

test "a country's stage follows the jobs that it shares" {
  play(() => {
    lead = planned()
    expect stage(lead, "Germany") == "Not started"
    complete(lead, austrias_jobs)
    expect stage(lead, "Germany") == "Under way" and stage(lead, "Austria") == "Ready to launch"
    launch(lead, "Austria")
    expect stage(lead, "Austria") == "Launched"
    send_back(lead, "Payouts for EUR")
    expect stage(lead, "Germany") == "Job reopened" and stage(lead, "Switzerland") == "Under way"
    expect stage(lead, "Austria") == "Launched, needs follow-up"
    expect country_tab(lead, "Germany").texts(css(".savings a")) == ["France"]
  })
}

test "the lead launches a country and undoes it, and a member has no such buttons" {
  play(() => {
    lead = planned()
    complete(lead, austrias_jobs)
    expect country_tab(joined("ann"), "Austria").count(css("main > header button")) == 0
    tab = country_tab(lead, "Austria")
    tab.click("Mark launched")
    expect tab.is_visible("Launched on Mar 1, 2027")
    tab.click("Undo launch")
    tab.click("Undo it")
    expect tab.is_visible("Ready to launch")
  })
}

test "a launch is refused if a job is reopened while it's on its way" {
  play(() => {
    (lead, ann) = (planned(), joined("ann"))
    complete(ann, austrias_jobs)
    tab = country_tab(lead, "Austria")
    tab.set_network(:late_request(2s))
    tab.click("Mark launched")
    send_back(ann, "Payouts for EUR")
    scenarios.wait(5s)
    expect tab.has_text(css("body"), "Austria can't launch: “Payouts” for EUR has been reopened.")
    expect tab.is_visible("5 days left")
  })
}
