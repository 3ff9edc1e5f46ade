import calls { Seen }
import test_tabs { css }
import server/scenarios
import ./account { joined, signed_in }
import ./browsing { choose }
import ./main { play }
import ./people { invited }
import ./sample {
  add_country, add_task, all_jobs, austrias_jobs, complete, days_left, estimate_at, job_named,
  launch, planned, remove_country, restore_for, roadmap_days, seen_job, send_back, take_on,
  waive_for,
}
import ./work

with scenarios, test_tabs

test "someone's own jobs and their suggestions follow the launch order" {
  play(() => {
    (lead, ann) = (planned(), joined("ann"))
    take_on(lead, "Translate for German")
    take_on(ann, "Translate for Spanish")
    complete(ann, ["Support for German"])
    tab = ann.open_tab("/my-work")
    tab.click("Claim Payouts for EUR")
    expect tab.is_visible("You have 2 jobs to do, with 13 days of effort.")
    expect tab.is_visible("You've finished 1 job")
    expect tab.texts(css("#to-do strong")) == ["Payouts for EUR", "Translate for Spanish"]
    expect tab.texts(css("#suggested strong")) == [
      "Tax for Austria",
      "Tax for Germany",
      "Translate for French",
      "Support for French",
      "Tax for France",
      "Payouts for CHF",
    ]
  })
}

test "a launched country's reopened job comes before the next launch's" {
  play(() => {
    lead = planned()
    take_on(lead, "Tax for Germany")
    complete(lead, austrias_jobs)
    launch(lead, "Austria")
    send_back(lead, "Tax for Austria")
    expect lead.open_tab("/my-work").texts(css("#to-do strong"))
      == ["Tax for Austria", "Tax for Germany"]
  })
}

test "someone with more than 200 jobs sees the first 200, and the totals for all" {
  set_time_limit(2m)
  play(() => {
    lead = signed_in("lead")
    add_country(lead, "India", List.filled_by(12, n => "Language {n}"), "INR")
    for n in 0..17 { add_task(lead, :language, "Task {n}", 2) }
    for job in all_jobs(lead) { lead.send(Server.work.claim_job(Seen.of(job.shown))) }
    tab = lead.open_tab("/my-work")
    expect tab.is_visible("You have 204 jobs to do, with 408 days of effort.")
    expect tab.count(css("#to-do strong")) == 200
    expect tab.texts(css(".left-out")) == ["Find 4 more under All jobs."]
  })
}

test "the table of jobs is searched by country or owner, filtered and sorted" {
  play(() => {
    (lead, ann) = (planned(), joined("ann"))
    take_on(ann, "Payouts for EUR")
    tab = lead.open_tab("/jobs")
    expect tab.count(css(".job-title")) == 14
    tab.visit("/jobs?search=austria&sort=-days")
    expect tab.texts(css(".job-title")) == ["Translate", "Payouts", "Tax", "Support"]
    tab.visit("/jobs?search=austria&sort=title")
    expect tab.texts(css(".job-title")) == ["Payouts", "Support", "Tax", "Translate"]
    tab.visit("/jobs?search=pay+franc&sort=-owner")
    expect tab.texts(css(".subtitle")) == ["EUR"]
    tab.visit("/jobs?search=payouts&sort=-owner")
    expect tab.texts(css(".subtitle")) == ["EUR", "CHF", "MXN"]
    tab.visit("/jobs?search=ann")
    expect tab.texts(css("tbody td"))
      == ["Payouts EUR", "🇦🇹 Austria 🇫🇷 France 🇩🇪 Germany", "5", "Claimed", "ann", ""]
    tab.visit("/jobs?filter=status:unclaimed,scope:currency")
    expect tab.texts(css(".subtitle")) == ["MXN", "CHF"]
    tab.click("Claim Payouts for MXN")
    expect tab.texts(css(".subtitle")) == ["CHF"]
  })
}

test "a search of 20,000 words is refused, and isn't worked through" {
  play(() => {
    query = Query { search: List.filled_by(20_000, n => "{n}").join(" ") }
    expect joined("ann").send(Server.job_lists.search(query)) fails e and e.kind is :invalid
  })
}

test "each text of a query may have 500 characters, and no more" {
  size = each(500, 501)
  text = "é".repeat(size)
  query = each(Query { search: text }, Query { filter: text }, Query { sort: text })
  play(() => {
    reply = joined("ann").post_call(Server.job_lists.search(query))
    expect reply.status() == if size == 500 { 200 } else { 400 }
  })
}

test "a job moves between someone's lists as they finish and reopen it" {
  play(() => {
    (_, ann) = (planned(), joined("ann"))
    take_on(ann, "Tax for France")
    tab = ann.open_tab("/my-work")
    tab.click("Finish Tax for France")
    tab.click("You've finished 1 job")
    expect tab.count(css("#to-do li")) == 0
    choose(tab, "Tax for France", "Reopen…")
    tab.type("What's wrong?", "I pressed it too soon")
    tab.click("Reopen")
    expect tab.texts(css("#to-do strong")) == ["Tax for France"] and tab.count(css("dialog")) == 0
  })
}

// ## Waived jobs

test "the table names only the countries that need a job, and one that none needs is Waived" {
  play(() => {
    (lead, ann) = (planned(), joined("ann"))
    waive_for(lead, "Translate for French", "Switzerland")
    waive_for(lead, "Payouts for EUR", "France")
    waive_for(lead, "Payouts for EUR", none, "We invoice")
    tab = ann.open_tab("/jobs")
    expect tab.count(css(".job-title")) == 14 and tab.texts(css(".status")).last() == "Waived"
    tab.visit("/jobs?search=translate+french")
    expect tab.texts(css("tbody td"))
      == ["Translate French", "🇫🇷 France", "8", "Unclaimed", "", "Claim"]
    tab.visit("/jobs?search=translate+switz")
    expect tab.texts(css(".subtitle")) == ["German"]
    tab.visit("/jobs?search=french&sort=-countries")
    expect tab.texts(css(".job-title")) == ["Support", "Translate"]
    tab.visit("/jobs?filter=status:unclaimed,scope:currency")
    expect tab.texts(css(".subtitle")) == ["MXN", "CHF"]
    tab.visit("/jobs?filter=status:waived")
    expect tab.texts(css("tbody td"))
      == ["Payouts EUR Waived everywhere by Expansion lead: We invoice", "", "5", "Waived", "", ""]
    expect take_on(ann, "Payouts for EUR") fails e
      and e.message == "This job has been waived, so no country needs it."
  })
}

test "a job that no country needs is set apart for its owner, and comes back as it was" {
  play(() => {
    (lead, ann, job) = (planned(), joined("ann"), "Support for German")
    take_on(ann, job)
    estimate_at(lead, job, 4)
    for country in ["Austria", "Germany"] { waive_for(lead, job, country) }
    expect days_left(lead, ["Austria", "Germany", "Switzerland"]) == [16, 16, 30]
    tab = ann.open_tab("/my-work")
    expect tab.is_visible("You have 1 job to do, with 4 days of effort.")
    expect tab.texts(css("#to-do .flags")) == ["🇨🇭 Switzerland"]

    waive_for(lead, job, "Switzerland")
    tab.reload()
    expect days_left(lead, ["Switzerland"]) == [26]
    expect tab.is_visible("You have 0 jobs to do, with 0 days of effort.")
    expect tab.texts(css("#waived strong")) == [job] and not tab.is_visible("Finish {job}")
    expect tab.texts(css("#waived .waiver")) == ["Waived for Austria by Expansion lead: Not needed"]
    expect ann.send(Server.work.finish(seen_job(ann, job))) fails e and e.message.contains("waived")

    add_country(lead, "Liechtenstein", ["German"], "CHF")
    tab.reload()
    expect days_left(lead, ["Liechtenstein"]) == [20] and tab.count(css("#waived")) == 0
    expect tab.texts(css("#to-do .job-status")) == ["4 days · Claimed by ann"]
  })
}

test "a waived job can be handed back, is freed if its owner leaves, and stays finished" {
  play(() => {
    (lead, (bo, bo_id)) = (planned(), invited("bo"))
    jobs = ["Tax for France", "Tax for Mexico", "Tax for Austria"]
    for job in jobs[..2] { take_on(bo, job) }
    complete(bo, [jobs[2]])
    for job in jobs { waive_for(lead, job, none) }
    expect send_back(bo, jobs[2]) fails e and e.message.contains("waived")
    tab = bo.open_tab("/my-work")
    choose(tab, "Tax for France", "Hand back")
    expect tab.texts(css("#waived strong")) == ["Tax for Mexico"]
    expect tab.is_visible("You've finished 1 job")
    lead.send(Server.people.set_disabled(bo_id, true, jobs_agreed: 1))
    for job in jobs { restore_for(lead, job, none) }
    expect jobs.map(it => job_named(lead, it).status) == [:unclaimed, :unclaimed, :finished]
  })
}

test "suggestions go by the countries that need each job" {
  play(() => {
    lead = planned()
    waive_for(lead, "Translate for German", "Austria")
    waive_for(lead, "Tax for Austria", "Austria")
    for country in ["Germany", "Switzerland"] { waive_for(lead, "Support for German", country) }

    // The order is Austria, Germany, France, Switzerland and Mexico.
    expect lead.open_tab("/my-work").texts(css("#suggested strong")) == [
      "Payouts for EUR",
      "Support for German",
      "Translate for German",
      "Tax for Germany",
      "Translate for French",
      "Support for French",
    ]
  })
}

test "a job is waived once the last country that needs it has gone, and until another comes" {
  play(() => {
    (lead, job) = (planned(), "Translate for French")
    waive_for(lead, job, "Switzerland")
    remove_country(lead, "France")
    tab = lead.open_tab("/jobs?filter=status:waived")
    expect tab.texts(css(".job-title, .subtitle")) == ["Translate", "French"]
    expect roadmap_days(lead) == 49
    expect lead.send(Server.work.assign(seen_job(lead, job), none)) fails e
      and e.message == "This job has been waived, so no country needs it."

    add_country(lead, "Monaco", ["French"], "EUR")
    expect days_left(lead, ["Monaco", "Switzerland"]) == [18, 20] and roadmap_days(lead) == 60
  })
}
