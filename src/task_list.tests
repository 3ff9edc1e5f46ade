import test_tabs { css }
import server/scenarios
import ./account { joined, signed_in }
import ./browsing { add_task_by_form }
import ./main { play }

with scenarios

const translate = TaskDetails { title: "Translate", days: 8, notes: "" }

test "a title can be repeated only in another scope" {
  play(() => {
    lead = signed_in("lead")
    _ = lead.send(Server.task_list.add(:language, translate))
    again = TaskDetails { ..translate, title: each(" translate", "Trans\u{200b}late") }
    expect lead.send(Server.task_list.add(:language, again)) fails e
      and e.message == "That task is already done once per language."
    _ = lead.send(Server.task_list.add(:country, again))
  })
}

test "a task that was edited since the lead saw it isn't removed" {
  play(() => {
    lead = signed_in("lead")
    id = lead.send(Server.task_list.add(:language, translate))
    stale = Seen.of(lead.send(Server.task_list.list())[0])
    _ = lead.send(Server.task_list.update(id, Edit.of(translate, TaskDetails {
      ..translate,
      days: 9,
    })))

    expect lead.send(Server.task_list.remove(stale)) fails e and e.code == "changed_elsewhere"
  })
}

// ## Through the page

test "the lead adds, edits and removes tasks, and each scope has its own total" with test_tabs {
  play(() => {
    tab = signed_in("lead").open_tab("/tasks")
    add_task_by_form(tab, "language", "Translate", "8")
    add_task_by_form(tab, "language", "Train support", "3")
    add_task_by_form(tab, "currency", "Set up payouts", "1")
    add_task_by_form(tab, "country", "Register for tax", "2")
    tab.click("Edit Translate")
    tab.type("Days of effort for each job", "10")
    tab.click("Save")
    tab.click("Remove Register for tax")
    tab.click("Remove it")
    expect tab.texts(css(".task strong")) == ["Translate", "Train support", "Set up payouts"]
    expect tab.texts(css(".card-heading p")) == [
      "13 days for each new language",
      "1 day for each new currency",
      "0 days for each new country",
    ]
  })
}

test "an impossible estimate is explained" with test_tabs {
  play(() => {
    tab = signed_in("lead").open_tab("/tasks")
    add_task_by_form(tab, "language", "Translate", each("0", "366"))
    expect tab.is_visible("Enter from 1 to 365 days.") and tab.value("Title") == "Translate"
  })
}

test "a member reads the tasks, but can't change them" with test_tabs {
  play(() => {
    _ = signed_in("lead").send(Server.task_list.add(:language, translate))
    ann = joined("ann")
    tab = ann.open_tab("/tasks")
    expect tab.is_visible("Translate") and tab.count(css("main button")) == 0
    expect ann.send(Server.task_list.add(:country, translate)) fails e
      and e.message == "Only the lead can add a task."
  })
}
