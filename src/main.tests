// Scenes run the real main on a simulated network, disk and clock.
import calls { Edit }
import server/scenarios
import ./account { joined }
import ./countries { CountryDetails }
import ./sample { all_that_is_shown, complete, country_named, planned, seen_job }
import ./task_list { TaskDetails }
import ./work

// Starts the server and runs a scene.
pub fn play(scene: fn()) {
  settings: [Str] = [
    "ADMIN_EMAIL=lead@example.com",
    "ADMIN_PASSWORD=a-password",
    "SMTP={scenarios.mail_relay_address("smtp")}",
    "MAIL_FROM=app@example.com",
    "SITE_URL=https://app.example",
  ]

  scenarios.run(main, settings: settings, scene)
}

test "text with nothing visible in it is refused as blank text is, and nothing is saved"
    with scenarios {
  unseen: Text = each("\u{200e}", " \u{ad}\u{200f} ", "\u{3164}", "\u{2800}")
  play(() => {
    (lead, ann) = (planned(), joined("ann"))
    complete(ann, ["Tax for France"])
    (france, task) = (country_named(lead, "France"), copy lead.send(Server.task_list.list())[0])
    country = CountryDetails { ..france.details, name: unseen }
    details = TaskDetails { ..task.details, title: unseen }
    before = all_that_is_shown(lead)

    for (reply, message) in [
      (ann.post_call(Server.account.rename(Edit.of("ann", unseen))), "Enter a name of up to 100"),
      (
        lead.post_call(Server.people.invite(unseen, "cy@example.com", :member)),
        "Enter a name of up to 100",
      ),
      (lead.post_call(Server.countries.add(country)), "Enter a name of up to 60"),
      (
        lead.post_call(Server.countries.update(france.id, Edit.of(france.details, country))),
        "Enter a name of up to 60",
      ),
      (lead.post_call(Server.task_list.add(:country, details)), "Enter a title"),
      (
        lead.post_call(Server.task_list.update(task.id, Edit.of(task.details, details))),
        "Enter a title",
      ),
      (ann.post_call(Server.work.reopen(seen_job(ann, "Tax for France"), unseen)), "Say why"),
    ] {
      expect reply.status() == 400 and reply.contains(message)
    }

    expect all_that_is_shown(lead) == before
  })
}
