import tasks
import test_tabs { css }
import server/saved_state
import server/scenarios { Reply, TestClient, becomes_true, kill, start, wait }
import ./account { joined }
import ./browsing { choose, country_tab }
import ./countries
import ./main { play }
import ./roles
import ./sample {
  all_jobs, complete, days_left, entered, estimate_at, job_named, planned, roadmap_days, seen_job,
  send_back, take_on, waive_for_each,
}
import ./task_list { TaskDetails }
import ./waivers

with scenarios

test "a job that several countries need is listed once" {
  play(() => {
    jobs = all_jobs(planned())
    expect jobs.size == 3 * 2 + 3 + 5
    expect jobs.count(it => it.subject_name == "German") == 2
    expect jobs.count(it => it.subject_name == "EUR") == 1
  })
}

test "of four people who claim a job at once, one gets it and the rest are told who" {
  set_time_limit(2m)
  play(() => {
    lead = planned()
    claiming = Server.work.claim_job(seen_job(lead, "Payouts for EUR"))
    team = ["ann", "bo", "cy", "di"].map(name => joined(name))

    // Each choice of who starts first, and how far apart they start, gets orders of its own.
    (first, gap) = (each(0..4), each(0ms, 1ms, 2ms))
    replies = simulate(only: [], () => tasks.map_index(team.size, turn => {
      _ = tasks.sleep(gap * turn)
      team[(first + turn) % team.size].post_call(claiming)
    }))

    owner = job_named(lead, "Payouts for EUR").owner
    expect replies.count(it => it.status() == 200) == 1
    expect replies.count(it => it.contains("{owner} has already claimed this job.")) == 3
  })
}

fn attempt(person: TestClient, action: JobAction, job: listing.ListedJob) -> Reply {
  seen = Seen.of(job.shown)
  match action {
    :claim => person.post_call(Server.work.claim_job(seen))
    :hand_back => person.post_call(Server.work.hand_back(seen))
    :finish => person.post_call(Server.work.finish(seen))
    :reopen => person.post_call(Server.work.reopen(seen, "Wrong rate"))
    :assign => person.post_call(Server.work.assign(seen, none))
    :estimate => person.post_call(Server.work.estimate(job.shown.id, Edit.of(job.days, 1)))
    :waive => person.post_call(Server.waivers.waive(Seen.of(job.version), none, "Not needed"))
  }
}

test "each person is offered just what the server lets them do" {
  set_time_limit(2m)
  play(() => {
    (lead, ann, bo) = (planned(), joined("ann"), joined("bo"))
    take_on(ann, "Tax for France")
    complete(ann, ["Tax for Germany", "Tax for Mexico"])
    send_back(ann, "Tax for Mexico")
    take_on(ann, "Support for French")
    complete(ann, ["Support for German"])
    for job in ["Support for Spanish", "Support for French", "Support for German"] {
      waive_for_each(lead, job)
    }

    person = copy [lead, ann, bo][each(0..3)]
    action = JobAction.all[each(0..JobAction.all.size)]
    for job in all_jobs(person).filter(it => it.shown.title is "Tax" | "Support") {
      expect attempt(person, action, job).status()
        == if job.actions.has(action) { 200 } else { 403 }
    }
  })
}

test "a late Finish doesn't undo a newer Reopen" {
  play(() => {
    (lead, ann, name) = (planned(), joined("ann"), "Tax for France")
    take_on(ann, name)
    finishing = Server.work.finish(seen_job(ann, name))
    ann.send(finishing)
    send_back(lead, name)
    expect ann.send(finishing) fails e and e.code == "changed_elsewhere"
    job = job_named(ann, name)
    expect job.status is :reopened and job.owner == "ann" and job.reason == "It has mistakes"
  })
}

test "a late Assign succeeds if it would change nothing, and is refused if it would" {
  play(() => {
    (lead, ann, name) = (planned(), joined("ann"), "Tax for France")
    (stale, ann_id) = (seen_job(lead, name), ann.send(Server.account.me()).id)
    take_on(ann, name)
    lead.send(Server.work.assign(stale, ann_id))
    expect lead.send(Server.work.assign(stale, none)) fails e and e.code == "changed_elsewhere"
    ann.send(Server.work.finish(seen_job(ann, name)))
    expect lead.send(Server.work.assign(seen_job(lead, name), ann_id)) fails e
      and e.message == "ann has already finished this job."
  })
}

test "someone with 10,000 unfinished jobs gets no more, but their finished ones can be reopened" {
  set_time_limit(2m)
  var db = state.empty_state(), tx = saved_state.fake_tx("", Moment.epoch(), roles.Role.lead.rank())
  user = backend.fake_user(state.add_accounts(edit tx, ["lena"])["lena"])
  saved_state.act_as(edit tx, user.id)
  translate = TaskDetails { title: "Translate", days: 8, notes: "" }
  task_id = task_list.add(user, edit db, edit tx, :language, translate)
  _ = countries.add(user, edit db, edit tx, countries.CountryDetails {
    name: "Switzerland",
    languages: entered(["German", "French", "Italian"]),
    currencies: ["CHF"],
  })

  state.add_old_jobs(edit db, task_id, user.id, 9_999)
  claim_job(user, edit db, edit tx, translation(task_id, "German", 0))
  finish(user, edit db, edit tx, translation(task_id, "German", 1))
  claim_job(user, edit db, edit tx, translation(task_id, "French", 0))

  (italian, refusal) =
    (translation(task_id, "Italian", 0), "Nobody can have more than 10,000 unfinished jobs.")
  expect claim_job(user, edit db, edit tx, italian) fails e and "{e}".contains(refusal)
  expect assign(user, edit db, edit tx, italian, user.id) fails e and "{e}".contains(refusal)

  // She has that already.
  assign(user, edit db, edit tx, translation(task_id, "French", 1), user.id)
  reopen(user, edit db, edit tx, translation(task_id, "German", 2), "Typos")
  expect db.job(user, (task_id, "German")) == Job { progress: :reopened("Typos"), revision: 3 }
}

fn translation(task_id: Str, language: Str, revision: Int) -> Seen<ShownJob> {
  Seen.of(ShownJob { id: (task_id, language), title: "Translate", revision })
}

test "nobody can make up a job, such as German spelled another way" {
  play(() => {
    lead = planned()
    real = job_named(lead, "Translate for German").shown
    for subject_id in ["german", "Dutch", "EUR"] {
      made_up = Seen.of(ShownJob { ..real, id: (real.id.0, subject_id) })
      expect lead.send(Server.work.claim_job(made_up)) fails e and e.kind is :not_found
      expect lead.send(Server.work.assign(made_up, none)) fails e and e.kind is :not_found
    }
  })
}

test "a Finish that's sent again succeeds and lasts, even if the server crashes or its disk fails" {
  set_time_limit(2m)
  play(() => {
    (lead, name) = (planned(), "Payouts for EUR")
    take_on(lead, name)
    finishing = Server.work.finish(seen_job(lead, name))
    same_call = lead.with_header("idempotency-key", "finish-once")
    _ = simulate(() => same_call.post_call(finishing))
    same_call.send(finishing)
    kill()
    start([])
    job = job_named(lead, name)
    expect job.status is :finished and job.shown.revision == 2
  })
}

// ## Through the page

test "a job that's finished on Austria's checklist is soon finished on Switzerland's"
    with test_tabs {
  play(() => {
    swiss = country_tab(planned(), "Switzerland")
    expect swiss.texts(css(".bundle h2")) == ["German", "French", "CHF", "Switzerland"]
    expect swiss.texts(css(".bundle .sharers a")) == ["Austria", "Germany", "France"]

    tab = country_tab(joined("ann"), "Austria")
    tab.click("Claim Translate for German")
    expect tab.is_visible("8 days · Claimed by ann") and tab.is_visible("18 days left")
    tab.click("Finish Translate for German")
    expect tab.is_visible("10 days left")
    expect becomes_true(15s, () => swiss.is_visible("20 days left"))
    expect swiss.is_visible("8 days · Finished by ann")
  })
}

test "a job is reopened with a reason, which stays when it's handed back" with test_tabs {
  play(() => {
    (_, ann) = (planned(), joined("ann"))
    complete(ann, ["Tax for Mexico"])
    tab = country_tab(ann, "Mexico")
    choose(tab, "Tax for Mexico", "Reopen…")
    tab.type("What's wrong?", "The rate changed")
    tab.click("Reopen")
    expect tab.is_visible("3 days · Back with ann") and tab.is_visible("18 days left")
    choose(tab, "Tax for Mexico", "Hand back")
    expect tab.is_visible("Reopened: The rate changed") and tab.is_visible("Claim Tax for Mexico")
  })
}

test "someone whose claim is overtaken is told who has the job" with test_tabs {
  play(() => {
    (_, ann) = (planned(), joined("ann"))
    tab = country_tab(joined("bo"), "France")
    tab.set_network(:late_request(2s))
    tab.click("Claim Payouts for EUR")
    take_on(ann, "Payouts for EUR")
    expect becomes_true(5s, () => tab.has_text(css("body"), "ann has already claimed this job."))
  })
}

test "a claim works once, whatever the network does" with test_tabs {
  play(() => {
    lead = planned()
    tab = country_tab(lead, "France")
    tab.set_network(each(:lost_request(1), :lost_reply(1), :repeat(5s)))
    tab.click("Claim Payouts for EUR")
    wait(45s)
    expect tab.is_visible("Finish Payouts for EUR") and not tab.has_text(css("body"), "already")
    expect job_named(lead, "Payouts for EUR").shown.revision == 1
  })
}

test "the lead moves a job to someone else, and its old owner can't finish it" with test_tabs {
  play(() => {
    (lead, ann, _) = (planned(), joined("ann"), joined("bo"))
    take_on(ann, "Tax for Mexico")
    finishing = Server.work.finish(seen_job(ann, "Tax for Mexico"))
    tab = country_tab(lead, "Mexico")
    for (choice, status) in [
      ("Nobody", "3 days · Unclaimed"),
      ("bo (bo@example.com)", "3 days · Claimed by bo"),
    ] {
      choose(tab, "Tax for Mexico", "Assign…")
      tab.type("Owner", choice)
      tab.click("Assign")
      expect tab.is_visible(status)
    }

    expect ann.send(finishing) fails e and e.message == "This job belongs to bo."
  })
}

test "one job's estimate changes the order, and outlasts a change to its task's" with test_tabs {
  play(() => {
    lead = planned()
    tab = country_tab(lead, "Mexico")
    choose(tab, "Translate for Spanish", "Change estimate…")
    tab.type("Days of effort", "4")
    tab.click("Save")
    expect tab.is_visible("14 days left") and lead.open_tab("/").has_text(css("h1"), "Mexico")

    translate = copy lead.send(Server.task_list.list())[0]
    longer = Edit.of(translate.details, TaskDetails { ..translate.details, days: 20 })
    _ = lead.send(Server.task_list.update(translate.id, longer))
    expect job_named(lead, "Translate for Spanish").days == 4
    expect job_named(lead, "Translate for French").days == 20
  })
}

test "a job that's given its task's days follows the task again" {
  play(() => {
    lead = planned()
    estimate_at(lead, "Tax for Mexico", 9)
    estimate_at(lead, "Tax for Mexico", 3)
    estimate_at(lead, "Tax for France", 4)
    tax = copy lead.send(Server.task_list.list())[3]
    longer = Edit.of(tax.details, TaskDetails { ..tax.details, days: 6 })
    _ = lead.send(Server.task_list.update(tax.id, longer))
    expect days_left(lead, ["Mexico", "France"]) == [21, 19] and roadmap_days(lead) == 73
  })
}
