// The rules that every change has to follow, whichever mutation makes it. One that breaks a rule
// saves nothing, and `stet prove` shows that no mutation can.
part of state

pub State is saved_state.Stored {
  keeps_members = true
  keeps_jobs = true  // These are the server's mail deliveries, and not the checklist's jobs.
  staff_role = Role.lead.rank()

  fn rules(before: State, after: State, edit tx: Tx) {
    // A new table won't compile until it's listed here.
    State { names, countries, tasks } = after
    is_lead = roles.is_lead(tx.role)

    kept_names = tx.keeps_rule(
      "only the lead can set someone else's name",
      is_lead or names.all_changes(before.names, (id, _, _) => id == tx.user_id),
    )
    proved require kept_names

    kept_countries = tx.keeps_rule(
      "only the lead can change a country",
      is_lead or countries.all_changes(before.countries, (_, _, _) => false),
    )
    proved require kept_countries

    kept_tasks = tx.keeps_rule(
      "only the lead can change a task",
      is_lead or tasks.all_changes(before.tasks, (_, _, _) => false),
    )
    proved require kept_tasks

    kept_scopes = tx.keeps_rule(
      "a task keeps its scope",
      tasks.all_changes(
        before.tasks,
        (_, was, now) => was is none or now is none or was?.scope == now?.scope,
      ),
    )
    proved require kept_scopes

    // A second spelling would make a second job. This rule is checked on each change, not proved.
    tx.guard_rule(
      "a language or a currency has one spelling",
      countries.all_new_values(
        before.countries,
        country => (country.languages, country.currencies),
        ((languages, currencies)) => {
          languages.all(name => spelling.language(name) == name)
            and currencies.all(code => spelling.currency(code) == code)
        },
      ),
    )
  }
}
