// These tests break each rule in rules.stet on purpose. The mutations never do, so nothing else
// would notice if a rule were weakened or removed.

const austria = Country { name: "Austria", languages: ["German"], currencies: ["EUR"] }
const translate = Task { scope: :language, title: "Translate", days: 8, notes: "" }

fn sample_state() -> State {
  var sample = State {}
  sample.countries.insert("at", austria)
  sample.tasks.insert("translate", translate)
  sample
}

// Returns the rule that the edit breaks, or "". Lena is the lead, and the rest are members.
fn broken_by(user_id: Str, before: State = sample_state(), make_edit: fn(edit State)) -> Text {
  role: Role = if user_id == "lena" { :lead } else { :member }
  var after = copy before, tx = saved_state.fake_tx(user_id, Moment.epoch(), role.rank())
  make_edit(edit after)
  saved_state.run_rules(before, after, edit tx)
  if tx.broken_rule is some(rule) { "{rule.text()}" } else { "" }
}

test "only the lead can set someone else's name" {
  expect broken_by(each("ann", "lena"), db => db.names.put("ann", "Ann")) == ""
  expect broken_by("bo", db => db.names.put("ann", "Ann")).contains("someone else's name")
}

test "only the lead can add, edit or remove a country" {
  (id, renamed) = (each("at", "new"), Country { ..austria, name: "Österreich" })
  expect broken_by("lena", db => db.countries.put(id, renamed)) == ""
  expect broken_by("ann", db => db.countries.put(id, renamed)).contains("only the lead")
  expect broken_by("ann", db => db.countries.remove("at")).contains("only the lead")
}

test "a language or a currency has one spelling" {
  misspelled =
    each(Country { ..austria, languages: ["german"] }, Country { ..austria, currencies: ["eur"] })
  expect broken_by("lena", db => db.countries.put("at", misspelled)).contains("one spelling")
}

test "only the lead can change a task, and not its scope" {
  longer = Task { ..translate, days: 9 }
  expect broken_by("lena", db => db.tasks.put("translate", longer)) == ""
  expect broken_by("ann", db => db.tasks.put(each("translate", "new"), longer))
    .contains("only the lead")
  expect broken_by("ann", db => db.tasks.remove("translate")).contains("only the lead")

  moved = Task { ..translate, scope: :country }
  expect broken_by("lena", db => db.tasks.put("translate", moved)).contains("keeps its scope")
}
