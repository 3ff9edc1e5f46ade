// What the scenes share for using the page.
import test_tabs { BrowserTab }
import server/scenarios { TestClient, main_host }
import ./sample { country_named }

pub fn country_tab(client: TestClient, name: Str) -> BrowserTab {
  client.open_tab("/countries/{country_named(client, name).id}")
}

pub fn add_task_by_form(tab: BrowserTab, scope: Str, title: Str, days: Str) {
  tab.click("Add a {scope} task")
  tab.type("Title", title)
  tab.type("Days of effort for each job", days)
  tab.click("Add")
}

// Picks an item from a job's menu.
pub fn choose(tab: BrowserTab, job: Str, item: Str) {
  tab.click("More about {job}")
  tab.click(item)
}

// This is longer than any test takes to fill in a form, so no answer comes before it's sent.
pub const answer_delay = 20s

pub fn hold_answers() { main_host().pause(answer_delay) }

// ## The country forms

pub table CountryForm | button: Str {
  add                 | "Add country"
  add_like            | "Add one like it"
  edit_country        | "Edit"
}

// Opens the screen that has the form's button. That's `country`'s checklist, except for Add
// country.
pub fn screen_for(lead: TestClient, form: CountryForm, country: Str) -> BrowserTab {
  if form is :add { lead.open_tab("/countries") } else { country_tab(lead, country) }
}

// With `is_slow`, the server's answers are held from just before the form opens.
pub fn open_form(
  lead: TestClient,
  form: CountryForm,
  country: Str = "",
  is_slow: Bool = false,
) -> BrowserTab {
  tab = screen_for(lead, form, country)
  if is_slow { hold_answers() }
  tab.click(form.button)
  tab
}

pub fn enter_in(tab: BrowserTab, field: Str, text: Str) {
  tab.type(field, text)
  tab.press("enter")
}

pub fn warning_about(names: Str) -> Text {
  "The work on {names} won't carry over. To correct a language's name and keep its work, cancel and use Rename."
}

pub fn stays_spelled(name: Str) -> Text {
  "{name} will stay spelled that way. To change that, cancel and use Rename."
}
