// sample.tests has the plan that these figures are worked out from.
import test_tabs { BrowserTab, css }
import server/scenarios
import ./account { joined }
import ./main { play }
import ./sample { add_country, complete, country_tab, planned }

with scenarios, test_tabs

fn rename_by_form(tab: BrowserTab, from: Str, to: Str) {
  tab.click("Rename {from}")
  tab.type("Name", to)
  tab.click("Save")
}

test "the lead corrects a language's name, and its work still counts" {
  play(() => {
    lead = planned()
    add_country(lead, "Czechia", ["Czehc"], "CZK")
    complete(joined("ann"), ["Translate for Czehc"])
    tab = country_tab(lead, "Czechia")
    rename_by_form(tab, "Czehc", "Czech")
    expect tab.texts(css(".bundle h2")) == ["Czech", "CZK", "Czechia"]
    expect tab.is_visible("10 days left") and tab.is_visible("8 days · Finished by ann")
  })
}
