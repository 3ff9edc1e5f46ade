import test_tabs { css }
import server/scenarios
import ./account { joined }
import ./browsing { choose, country_tab }
import ./main { play }
import ./sample { austrias_jobs, complete, launch, planned, seen_job, send_back, take_on }
import ./work

test "the roadmap lists the last eight things done, and none that was refused"
    with scenarios, test_tabs {
  play(() => {
    (lead, ann) = (planned(), joined("ann"))
    complete(ann, austrias_jobs)
    launch(lead, "Austria")
    send_back(ann, "Payouts for EUR")
    expect launch(lead, "Germany") fails _
    news = ann.open_tab("/").texts(css(".deed"))
    expect news.size == 8
    expect news[..4] == [
      "ann reopened “Payouts” for EUR",
      "Expansion lead launched Austria",
      "ann finished “Tax” for Austria",
      "ann claimed “Tax” for Austria",
    ]
  })
}

test "assigning a job to whoever has it, or to nobody again, changes and reports nothing"
    with scenarios, test_tabs {
  play(() => {
    (lead, ann) = (planned(), joined("ann"))
    take_on(ann, "Tax for Austria")
    (tab, finishing) =
      (country_tab(lead, "Austria"), Server.work.finish(seen_job(ann, "Tax for Austria")))
    choose(tab, "Tax for Austria", "Assign…")
    tab.click("Assign")
    expect not tab.is_visible("Owner")
    lead.send(Server.work.assign(seen_job(lead, "Tax for France"), none))
    expect lead.open_tab("/").texts(css(".deed")) == ["ann claimed “Tax” for Austria"]
    ann.send(finishing)
  })
}
