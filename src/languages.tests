// sample.tests has the plan that these figures are worked out from.
import calls { Edit }
import test_tabs { BrowserTab, css }
import server/scenarios { TestClient }
import ./account { joined }
import ./listing { ListedJob }
import ./main { play }
import ./outlook
import ./roadmap
import ./sample {
  add_country, all_jobs, complete, country_tab, job_named, launch, planned, seen_job, send_back,
  take_on,
}
import ./survey { Stage }
import ./work

with scenarios, test_tabs

fn rename_by_form(tab: BrowserTab, from: Str, to: Str) {
  tab.click("Rename {from}")
  tab.type("Name", to)
  tab.click("Save")
}

test "the lead corrects a language's name, and its work still counts" {
  play(() => {
    lead = planned()
    add_country(lead, "Czechia", ["Czehc"], "CZK")
    complete(joined("ann"), ["Translate for Czehc"])
    tab = country_tab(lead, "Czechia")
    rename_by_form(tab, "Czehc", "Czech")
    expect tab.texts(css(".bundle h2")) == ["Czech", "CZK", "Czechia"]
    expect tab.is_visible("10 days left") and tab.is_visible("8 days · Finished by ann")
  })
}

// All that can have happened to a job.
type History = untouched | estimated | handed_back | claimed | finished | reopened | left_reopened

fn live_through(lead: TestClient, ann: TestClient, job: Str, history: History) {
  if history is :claimed | :handed_back { take_on(ann, job) }
  if history is :finished | :reopened | :left_reopened { complete(ann, [job]) }
  if history is :reopened | :left_reopened { send_back(ann, job) }
  if history is :handed_back | :left_reopened {
    ann.send(Server.work.hand_back(seen_job(ann, job)))
  }

  if history is :estimated {
    listed = job_named(lead, job)
    _ = lead.send(Server.work.estimate(listed.shown.id, Edit.of(listed.days, 4)))
  }
}

data Figures { standings: List<(Int, Stage, Moment?)>, turns: List<roadmap.Turn> }

fn figures(client: TestClient) -> Figures {
  standings = client.send(Server.outlook.for_all())
  Figures {
    standings: standings.map(it => (it.days_left, it.stage, it.country.launched_at)),
    turns: client.send(Server.roadmap.suggested()).turns,
  }
}

test "whatever has happened to a language's jobs, renaming it changes nothing but its name" {
  set_time_limit(5m)
  history = History.all[each(0..History.all.size)]
  new_name: Text = each("Deutsch", "GERMAN", "Ger Man")
  play(() => {
    (lead, ann) = (planned(), joined("ann"))
    complete(ann, ["Translate for German", "Payouts for EUR", "Tax for Austria"])
    live_through(lead, ann, "Support for German", history)
    if history is :finished { launch(lead, "Austria") }
    (figures_before, jobs_before) = (figures(ann), all_jobs(ann))

    rename_by_form(country_tab(lead, "Austria"), "German", new_name)
    expect figures(ann) == figures_before
    expect all_jobs(ann) == jobs_before.map(job => {
      if job.subject_name == "German" { ListedJob { ..job, subject_name: new_name } } else { job }
    })
  })
}
