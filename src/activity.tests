import test_tabs { css }
import server/scenarios
import ./account { joined }
import ./main { play }
import ./sample { austrias_jobs, complete, launch, planned, send_back }

test "the roadmap lists the last eight things done, and none that was refused"
    with scenarios, test_tabs {
  play(() => {
    (lead, ann) = (planned(), joined("ann"))
    complete(ann, austrias_jobs)
    launch(lead, "Austria")
    send_back(ann, "Payouts for EUR")
    expect launch(lead, "Germany") fails _
    news = ann.open_tab("/").texts(css(".deed"))
    expect news.size == 8
    expect news[..4] == [
      "ann reopened “Payouts” for EUR",
      "Expansion lead launched Austria",
      "ann finished “Tax” for Austria",
      "ann claimed “Tax” for Austria",
    ]
  })
}
