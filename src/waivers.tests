// sample.tests has the plan that these figures are worked out from.
import calls { Edit }
import test_tabs { BrowserTab, css }
import server/scenarios { TestClient, kill, start, wait }
import ./account { joined }
import ./browsing { choose, country_tab }
import ./launches
import ./main { play }
import ./outlook
import ./people { invited }
import ./sample {
  add_country, add_task, all_that_is_shown, austrias_jobs, complete, country_named, days_left,
  deeds, edit_country, job_named, languages_of, launch, planned, race, remove_country,
  rename_language, restore_for, roadmap_days, roadmap_order, seen_job, send_back, standing_of,
  take_on, version_of, waive_for,
}
import ./survey { Total }
import ./task_list

with scenarios, test_tabs

fn savings(client: TestClient, name: Str) -> List<Text> {
  standing_of(client, name).savings.map(it => "{it.country.name} {it.days}")
}

test "a job that's waived for one country still counts for the other, until it's restored" {
  play(() => {
    (lead, ann, job) = (planned(), joined("ann"), "Translate for French")
    waive_for(lead, job, "Switzerland", "Our Swiss sellers read German")
    for _ in 0..2 {
      expect days_left(ann, ["Switzerland", "France"]) == [20, 18]
      expect savings(ann, "Switzerland") == ["Austria 10", "Germany 10", "France 2"]
      expect savings(ann, "France") == ["Austria 5", "Germany 5", "Switzerland 2"]
      ticked = ["France", "Switzerland"].map(it => country_named(ann, it).id)
      expect ann.send(Server.outlook.combined(ticked)) == Total { days: 36, days_saved: 2 }
      expect roadmap_order(ann)
        == ["Austria 18", "Germany 3", "Switzerland 10", "France 11", "Mexico 18"]
      expect roadmap_days(ann) == 60
      tab = country_tab(ann, "Switzerland")
      expect tab.is_visible("Waived here by Expansion lead: Our Swiss sellers read German")
      expect tab.is_visible("1 job is waived") and not tab.is_visible("More about {job}")
      tab.close()
      kill()
      start([])
    }

    restore_for(lead, job, "Switzerland")
    expect days_left(ann, ["Switzerland"]) == [28]
    expect roadmap_order(ann)[2..4] == ["France 13", "Switzerland 8"]
    expect deeds(ann) == [
      "restored “Translate” for French in Switzerland",
      "waived “Translate” for French in Switzerland",
    ]
  })
}

test "a waiver everywhere covers a later country, and taking it off leaves France's own" {
  play(() => {
    (lead, job) = (planned(), "Payouts for EUR")
    waive_for(lead, job, "France")
    waive_for(lead, job, none)
    expect days_left(lead, ["Austria", "Germany", "France"]) == [13, 13, 13]
    expect roadmap_days(lead) == 55 and deeds(lead)[0] == "waived “Payouts” for EUR everywhere"
    add_country(lead, "Ireland", ["English"], "EUR")
    expect days_left(lead, ["Ireland"]) == [13]
    restore_for(lead, job, none)
    expect days_left(lead, ["Austria", "Germany", "Ireland", "France"]) == [18, 18, 18, 13]
  })
}

test "an earlier waiver stands when a job is reopened, but a reopened job gets no new one" {
  play(() => {
    (lead, ann, job) = (planned(), joined("ann"), "Support for German")
    complete(ann, austrias_jobs + ["Tax for Germany"])
    waive_for(lead, job, "Austria")
    expect country_tab(ann, "Austria").is_visible("16 of 16 days finished")
    send_back(ann, job)
    expect standing_of(ann, "Austria").stage is :ready
    launch(lead, "Austria")
    expect launch(lead, "Germany") fails e
      and e.message == "Germany can't launch: “Support” for German has been reopened."

    refusal =
      "“Support” for German has been reopened, so it can't be waived until it's finished again."
    expect waive_for(lead, job, "Germany") fails e and e.message == refusal
    expect waive_for(lead, job, none) fails e and e.message == refusal
    restore_for(lead, job, "Austria")
    expect standing_of(ann, "Austria").stage is :follow_up and days_left(ann, ["Austria"]) == [2]
    expect waive_for(lead, job, "Austria") fails e and e.message == refusal
    ann.send(Server.work.finish(seen_job(ann, job)))
    waive_for(lead, job, "Austria")
  })
}

test "a job stays reopened when its owner leaves, so it still can't be waived" {
  play(() => {
    (lead, (ann, ann_id), job) = (planned(), invited("ann"), "Tax for France")
    complete(ann, [job])
    lead.send(Server.work.reopen(seen_job(lead, job), "Wrong rate"))
    lead.send(Server.people.set_disabled(ann_id, true, jobs_agreed: 1))
    tab = country_tab(lead, "France")
    expect tab.is_visible("3 days · Unclaimed") and tab.is_visible("Reopened: Wrong rate")
    expect tab.texts(css(".stage")) == ["Job reopened"]
    expect waive_for(lead, job, "France") fails e and e.message.contains("has been reopened")
  })
}

test "a refused launch and a stage leave out the jobs that are waived for that country" {
  play(() => {
    lead = planned()
    complete(lead, ["Support for German"])
    waive_for(lead, "Support for German", "Austria")
    send_back(lead, "Support for German")
    expect standing_of(lead, "Austria").stage is :not_started
    expect launch(lead, "Austria") fails e
      and e.message == "Austria can't launch: 3 jobs are still unfinished."
  })
}

test "a country with every job waived launches, and a later job can be waived for it too" {
  play(() => {
    lead = planned()
    for job in [
      "Translate for Spanish",
      "Support for Spanish",
      "Payouts for MXN",
      "Tax for Mexico",
    ] {
      waive_for(lead, job, "Mexico")
    }

    expect country_tab(lead, "Mexico").texts(css(".progress-card p"))[..2]
      == ["0 days left", "4 jobs are waived"]
    expect standing_of(lead, "Mexico").stage is :ready and roadmap_order(lead)[0] == "Mexico 0"
    launch(lead, "Mexico")
    add_task(lead, :country, "Privacy", 4)
    expect lead.open_tab("/").is_visible("4 days of follow-up")
    waive_for(lead, "Privacy for Mexico", "Mexico")
    expect standing_of(lead, "Mexico").stage is :launched and days_left(lead, ["Mexico"]) == [0]
  })
}

test "a country's own job has one kind of waiver, however it's asked for" {
  play(() => {
    (lead, job) = (planned(), "Tax for France")
    waive_for(lead, job, none)
    expect waive_for(lead, job, "France") fails e and e.message.contains("already waived")
    restore_for(lead, job, "France")
    expect days_left(lead, ["France"]) == [18]
    expect deeds(lead) == ["restored “Tax” for France", "waived “Tax” for France"]
  })
}

test "a member, a bad reason or a wrong country is refused, and nothing changes" {
  play(() => {
    (lead, ann, job) = (planned(), joined("ann"), "Payouts for EUR")
    waive_for(lead, job, "France")
    before = all_that_is_shown(lead)
    expect waive_for(ann, job, none) fails e and e.message == "Only the lead can waive a job."
    expect restore_for(ann, job, "France") fails e
      and e.message == "Only the lead can restore a job."
    expect waive_for(lead, job, none, "\u{200e}") fails e and e.message.contains("Say why")
    expect waive_for(lead, job, "Mexico") fails e and e.kind is :not_found
    expect waive_for(lead, "Tax for France", "Mexico") fails e and e.kind is :not_found
    expect waive_for(lead, job, "France") fails e and e.message.contains("already waived")
    expect restore_for(lead, job, none) fails e and e.message.contains("Nobody has waived")
    expect all_that_is_shown(lead) == before
  })
}

type Change = claimed | finished | waived_elsewhere | waived_and_restored

test "waiving and restoring are refused once the job's owner, progress or waivers have changed" {
  change = Change.all[each(0..Change.all.size)]
  play(() => {
    (lead, ann, job) = (planned(), joined("ann"), "Payouts for EUR")
    waive_for(lead, job, "France")
    if change is :finished { take_on(ann, job) }
    (stale, france) = (version_of(lead, job), country_named(lead, "France").id)
    match change {
      :claimed => take_on(ann, job)
      :finished => ann.send(Server.work.finish(seen_job(ann, job)))
      :waived_elsewhere => waive_for(lead, job, "Austria")
      :waived_and_restored => {
        waive_for(lead, job, none)
        restore_for(lead, job, none)
      }
    }

    before = all_that_is_shown(lead)
    expect lead.send(Server.waivers.waive(stale, none, "No")) fails e
      and e.code == "changed_elsewhere"
    expect lead.send(Server.waivers.restore(stale, france)) fails e
      and e.code == "changed_elsewhere"
    expect all_that_is_shown(lead) == before
  })
}

test "a waiver for one country doesn't stop a Finish that's on its way" {
  play(() => {
    (lead, ann, job) = (planned(), joined("ann"), "Payouts for EUR")
    take_on(ann, job)
    finishing = Server.work.finish(seen_job(ann, job))
    waive_for(lead, job, "France")
    ann.send(finishing)
  })
}

test "a waiver that races a reopening is either saved first or refused" {
  set_time_limit(2m)
  play(() => {
    (lead, ann, job) = (planned(), joined("ann"), "Payouts for EUR")
    complete(ann, [job])
    waiving = Server.waivers.waive(version_of(lead, job), country_named(lead, "France").id, "No")
    reopening = Server.work.reopen(seen_job(ann, job), "Refunds fail")
    (waive_reply, reopen_reply) =
      race(each(-2..=2), () => lead.post_call(waiving), () => ann.post_call(reopening))
    expect reopen_reply.status() == 200 and deeds(lead)[0] == "reopened “Payouts” for EUR"
    expect days_left(lead, ["France"]) == if waive_reply.status() == 200 { [13] } else { [18] }
  })
}

test "a launch that races a restoring is either saved first or refused" {
  set_time_limit(2m)
  play(() => {
    (lead, job) = (planned(), austrias_jobs[0])
    complete(lead, austrias_jobs[1..])
    waive_for(lead, job, none)
    launching = Server.launches.mark(Seen.of(country_named(lead, "Austria")))
    restoring = Server.waivers.restore(version_of(lead, job), none)
    (launch_reply, _) =
      race(each(-2..=2), () => lead.post_call(launching), () => lead.post_call(restoring))
    expect deeds(lead)[0] == "restored “Translate” for German everywhere"
    expect standing_of(lead, "Austria").stage
      == if launch_reply.status() == 200 { :follow_up } else { :under_way }
  })
}

// ## How long a waiver lasts

test "both kinds outlast a rename, and only a waiver everywhere outlasts its country" {
  play(() => {
    lead = planned()
    waive_for(lead, "Translate for Spanish", none)
    waive_for(lead, "Support for Spanish", "Mexico")
    expect days_left(lead, ["Mexico"]) == [8]
    rename_language(lead, "Spanish", "Español")
    expect days_left(lead, ["Mexico"]) == [8]
    remove_country(lead, "Mexico")
    expect rename_language(lead, "French", "Español") fails e
      and e.message.contains("kept for its work")
    add_country(lead, "Mexico", ["Español"], "MXN")
    expect days_left(lead, ["Mexico"]) == [10]
  })
}

test "a country's waiver ends with its language or its currency, and its others stay" {
  play(() => {
    lead = planned()
    waive_for(lead, "Translate for French", "Switzerland")
    expect days_left(lead, ["Switzerland"]) == [20]
    stale = version_of(lead, "Translate for French")
    edit_country(lead, "Switzerland", ["German"], "CHF")
    expect days_left(lead, ["Switzerland"]) == [18]
    edit_country(lead, "Switzerland", ["German", "French"], "CHF")
    expect days_left(lead, ["Switzerland"]) == [28]
    expect lead.send(Server.waivers.waive(stale, none, "No")) fails e
      and e.code == "changed_elsewhere"

    for job in ["Support for German", "Payouts for EUR", "Tax for Austria"] {
      waive_for(lead, job, "Austria")
    }

    waive_for(lead, "Payouts for EUR", "France")
    for currency in ["CHF", "EUR"] { edit_country(lead, "Austria", ["German"], currency) }
    expect days_left(lead, ["Austria", "France"]) == [13, 13]
  })
}

test "a waiver keeps its language's spelling, and leaves nothing behind once it has ended" {
  play(() => {
    lead = planned()
    waive_for(lead, "Support for Spanish", "Mexico")
    edit_country(lead, "Mexico", ["Spa nish"], "MXN")
    expect languages_of(lead, "Mexico") == ["Spanish"]
    expect days_left(lead, ["Mexico"]) == [16]
    remove_country(lead, "Mexico")
    rename_language(lead, "French", "Spanish")
  })
}

test "a waiver follows its lead's name, and outlasts their place on the team" {
  play(() => {
    (lead, (bo, bo_id)) = (planned(), invited("bo", :lead))
    waive_for(bo, "Tax for Austria", "Austria", "Exempt")
    _ = bo.send(Server.account.rename(Edit.of("bo", "Bodil")))
    lead.send(Server.people.set_disabled(bo_id, true))
    tab = country_tab(lead, "Austria")
    expect tab.is_visible("15 days left") and tab.is_visible("Waived here by Bodil: Exempt")
    choose(tab, "Tax for Austria", "Restore here")
    expect tab.is_visible("18 days left")
  })
}

test "removing a task removes its waivers" {
  play(() => {
    lead = planned()
    waive_for(lead, "Support for Spanish", none)
    waive_for(lead, "Support for German", "Austria")
    remove_country(lead, "Mexico")
    lead.send(Server.task_list.remove(Seen.of(lead.send(Server.task_list.list())[1])))
    add_task(lead, :language, "Support", 2)
    expect days_left(lead, ["Austria"]) == [18]
    rename_language(lead, "French", "Spanish")
  })
}

// ## Through the page

fn save_reason(tab: BrowserTab, reason: Str) {
  tab.type("Why isn't it needed?", reason)
  tab.click("Waive")
}

test "the lead waives a job here and everywhere, and takes the waivers off one at a time" {
  play(() => {
    (lead, job) = (planned(), "Payouts for EUR")
    tab = country_tab(lead, "France")
    tab.click("Claim {job}")
    choose(tab, job, "Waive…")
    expect tab.texts(css("option")) == ["Only for France", "Everywhere"]
    save_reason(tab, "We invoice")
    expect tab.texts(css(".progress-card p"))
      == ["13 days left", "1 job is waived", "0 of 13 days finished"]
    expect country_tab(lead, "Austria").is_visible("Waived for 1 other country")

    choose(tab, job, "Waive…")
    expect tab.texts(css("option")) == ["Everywhere"]
    save_reason(tab, "The bank does it")
    expect tab.texts(css(".waiver")) == [
      "Waived here by Expansion lead: We invoice",
      "Waived everywhere by Expansion lead: The bank does it",
    ]
    expect tab.is_visible("1 job is waived")
      and tab.is_visible("5 days · Claimed by Expansion lead")

    tab.click("More about {job}")
    expect tab.texts(css("[role=menuitem]")) == ["Hand back", "Restore here", "Restore everywhere"]
    tab.click("Restore here")
    expect tab.is_visible("13 days left") and tab.count(css(".waiver")) == 1
    choose(tab, job, "Restore everywhere")
    expect tab.texts(css(".progress-card p")) == ["18 days left", "0 of 18 days finished"]
  })
}

test "under All jobs, the lead picks one of a job's countries, and its own job has no choice" {
  play(() => {
    lead = planned()
    tab = lead.open_tab("/jobs")
    choose(tab, "Support for German", "Waive…")
    tab.type("Where", "Only for Germany")
    save_reason(tab, "A partner does it")
    choose(tab, "Tax for Mexico", "Waive…")
    expect not tab.is_visible("Where")
    save_reason(tab, "Exempt")
    expect days_left(lead, ["Austria", "Germany", "Mexico"]) == [18, 16, 15]
    choose(tab, "Tax for Mexico", "Restore for Mexico")
    expect days_left(lead, ["Mexico"]) == [18]
  })
}

test "the form refuses a reason that's blank, invisible or too long" {
  play(() => {
    lead = planned()
    (before, tab) = (all_that_is_shown(lead), country_tab(lead, "Austria"))
    choose(tab, "Tax for Austria", "Waive…")
    save_reason(tab, each(Text(" "), Text("\u{200e}"), "x".repeat(201)))
    expect tab.is_visible("Say why, in up to 200 characters.") and all_that_is_shown(lead) == before
    save_reason(tab, "x".repeat(200))
    expect tab.is_visible("15 days left")
  })
}

test "the form is refused if the job is claimed while it's open, whether or not the page has heard" {
  play(() => {
    (lead, ann) = (planned(), joined("ann"))
    tab = country_tab(lead, "Austria")
    choose(tab, "Tax for Austria", "Waive…")
    tab.type("Why isn't it needed?", "Exempt")
    is_late = each(false, true)
    if is_late {
      tab.set_network(:late_request(2s))
      tab.click("Waive")
    }

    take_on(ann, "Tax for Austria")
    wait(15s)
    if not is_late { tab.click("Waive") }
    expect tab.has_text(css("dialog"), "changed") and days_left(lead, ["Austria"]) == [18]
    expect deeds(lead) == ["claimed “Tax” for Austria"]
    tab.set_network(:ok)
    tab.click("Waive")
    expect tab.is_visible("15 days left")
  })
}

// ## Batches

// With these, the roadmap has 158 days.
fn with_right_to_left() -> TestClient {
  lead = planned()
  add_task(lead, :language, "Right-to-left", 20)
  add_country(lead, "Egypt", ["Arabic"], "EGP")
  lead
}

const left_to_right: [Str] = ["German", "French", "Spanish"]

fn tick(lead: TestClient, task: Str, subjects: [Str]) -> BrowserTab {
  tab = lead.open_tab("/tasks")
  tab.click("Waive jobs of {task}")
  for subject in subjects { tab.click("Select {subject}") }
  tab.type("Why aren't they needed?", "They read from the left")
  tab
}

test "the lead waives three of a task's jobs together, which is one line of activity" {
  play(() => {
    lead = with_right_to_left()
    expect roadmap_days(lead) == 158
    tab = tick(lead, "Right-to-left", left_to_right)
    tab.click("Waive 3 jobs")
    expect roadmap_days(lead) == 98 and days_left(lead, ["Switzerland", "Egypt"]) == [28, 38]
    expect deeds(lead) == ["waived 3 jobs of “Right-to-left” everywhere"]
    expect country_tab(lead, "Mexico")
      .is_visible("Waived everywhere by Expansion lead: They read from the left")

    tab.click("Waive jobs of Right-to-left")
    expect tab.texts(css("tbody td")) == ["", "Arabic", "Unclaimed"]
    expect tab.has_text(css("dialog"), "This leaves out 3 jobs that are already waived.")
  })
}

test "all of a task's jobs are ticked at once, and a country's own is then restored as usual" {
  play(() => {
    lead = planned()
    waive_for(lead, "Tax for France", "France")
    tab = tick(lead, "Tax", [])
    tab.click("Waive 0 jobs")
    expect tab.is_visible("Tick the jobs to waive.")
    tab.click("Select all rows shown")
    tab.click("Waive 4 jobs")
    expect roadmap_days(lead) == 45 and deeds(lead)[0] == "waived 4 jobs of “Tax”"
    restore_for(lead, "Tax for Mexico", "Mexico")
    expect roadmap_days(lead) == 48
  })
}

test "ticking all of a long list includes the rows that are out of view" {
  set_time_limit(2m)
  play(() => {
    lead = planned()
    for n in 0..6 {
      add_country(lead, "Island {n}", List.filled_by(12, it => "Creole {n} {it}"), "EUR")
    }

    tab = tick(lead, "Translate", [])
    tab.click("Select all rows shown")
    tab.click("Waive 75 jobs")
    expect days_left(lead, ["Island 5", "Mexico"]) == [12 * 2 + 5 + 3, 10]
  })
}

test "a batch with a reopened job is refused whole, and names it" {
  play(() => {
    (lead, ann) = (with_right_to_left(), joined("ann"))
    complete(ann, ["Right-to-left for Spanish"])
    send_back(ann, "Right-to-left for Spanish")
    (before, tab) = (all_that_is_shown(lead), tick(lead, "Right-to-left", left_to_right))
    tab.click("Waive 3 jobs")
    expect tab.has_text(css("dialog"), "“Right-to-left” for Spanish has been reopened")
    expect roadmap_days(lead) == 158 and all_that_is_shown(lead) == before
    tab.click("Select Spanish")
    tab.click("Waive 2 jobs")
    expect roadmap_days(lead) == 118
  })
}

test "a batch names a job that has changed since it was ticked, and can then be sent again" {
  play(() => {
    (lead, ann) = (with_right_to_left(), joined("ann"))
    tab = tick(lead, "Right-to-left", left_to_right)
    for job in ["Right-to-left for Arabic", "Right-to-left for French"] { take_on(ann, job) }
    wait(15s)
    tab.click("Waive 3 jobs")
    expect tab.has_text(css("dialog"), "“Right-to-left” for French has changed")
    expect roadmap_days(lead) == 158
    tab.click("Waive 3 jobs")
    expect roadmap_days(lead) == 98
  })
}

test "a batch from a member, with a bad reason or with any job in its way changes nothing" {
  play(() => {
    (lead, ann) = (planned(), joined("ann"))
    waive_for(lead, "Support for French", none)
    [german, french, spanish, tax] = [
      "Support for German",
      "Support for French",
      "Support for Spanish",
      "Tax for France",
    ].map(it => job_named(lead, it).version) else panic("there are four")
    remove_country(lead, "Mexico")
    before = all_that_is_shown(lead)
    for (reply, message) in [
      (ann.post_call(Server.waivers.waive_batch([german], "No")), "Only the lead"),
      (lead.post_call(Server.waivers.waive_batch([german], "\u{200e}")), "Say why"),
      (lead.post_call(Server.waivers.waive_batch([german, tax], "No")), "just one task"),
      (lead.post_call(Server.waivers.waive_batch([german, german], "No")), "“Support” for German"),
      (lead.post_call(Server.waivers.waive_batch([german, french], "No")), "“Support” for French"),
      (
        lead.post_call(Server.waivers.waive_batch([german, spanish], "No")),
        "“Support” for Spanish",
      ),
    ] {
      expect 400 <= reply.status() < 500 and reply.contains(message)
    }

    expect all_that_is_shown(lead) == before
    expect not ann.open_tab("/tasks").is_visible("Waive jobs of Support")
  })
}
