import test_tabs { css }
import server/scenarios
import ./account { joined }
import ./main { play }
import ./sample { austrias_jobs, complete, launch, planned, send_back, take_on }

with scenarios, test_tabs

test "someone's own jobs and their suggestions follow the launch order" {
  play(() => {
    (lead, ann) = (planned(), joined("ann"))
    take_on(lead, "Translate for German")
    take_on(ann, "Translate for Spanish")
    complete(ann, ["Support for German"])
    tab = ann.open_tab("/my-work")
    tab.click("Claim Payouts for EUR")
    expect tab.is_visible("You have 2 jobs to do, with 13 days of effort.")
    expect tab.is_visible("You've finished 1 job")
    expect tab.texts(css("#to-do strong")) == ["Payouts for EUR", "Translate for Spanish"]
    expect tab.texts(css("#suggested strong")) == [
      "Tax for Austria",
      "Tax for Germany",
      "Translate for French",
      "Support for French",
      "Tax for France",
      "Payouts for CHF",
    ]
  })
}

test "a launched country's reopened job comes before the next launch's" {
  play(() => {
    lead = planned()
    take_on(lead, "Tax for Germany")
    complete(lead, austrias_jobs)
    launch(lead, "Austria")
    send_back(lead, "Tax for Austria")
    expect lead.open_tab("/my-work").texts(css("#to-do strong"))
      == ["Tax for Austria", "Tax for Germany"]
  })
}

test "the table of jobs is searched by country or owner, filtered and sorted" {
  play(() => {
    (lead, ann) = (planned(), joined("ann"))
    take_on(ann, "Payouts for EUR")
    tab = lead.open_tab("/jobs")
    expect tab.count(css(".job-title")) == 14
    tab.visit("/jobs?search=austria&sort=-days")
    expect tab.texts(css(".job-title")) == ["Translate", "Payouts", "Tax", "Support"]
    tab.visit("/jobs?search=ann")
    expect tab.texts(css("tbody td"))
      == ["Payouts EUR", "🇦🇹 Austria 🇫🇷 France 🇩🇪 Germany", "5", "Claimed", "ann", ""]
    tab.visit("/jobs?filter=status:unclaimed,scope:currency")
    expect tab.texts(css(".subtitle")) == ["MXN", "CHF"]
    tab.click("Claim Payouts for MXN")
    expect tab.texts(css(".subtitle")) == ["CHF"]
  })
}

test "a job moves between someone's lists as they finish and reopen it" {
  play(() => {
    (_, ann) = (planned(), joined("ann"))
    take_on(ann, "Tax for France")
    tab = ann.open_tab("/my-work")
    tab.click("Finish Tax for France")
    tab.click("You've finished 1 job")
    expect tab.count(css("#to-do li")) == 0
    tab.click("More about Tax for France")
    tab.click("Reopen…")
    tab.type("What's wrong?", "I pressed it too soon")
    tab.click("Reopen")
    expect tab.texts(css("#to-do strong")) == ["Tax for France"] and tab.count(css("dialog")) == 0
  })
}
