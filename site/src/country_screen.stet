// One country.
import calls
import icons { Icon }
import router
import widgets/dialog
import ../../src/account
import ../../src/countries { ShownCountry }
import ./atlas
import ./country_form { EditCountryDialog }
import ./layout { Shell }

view CountryScreen(id: Text) at "/countries/{id}" in Shell {
  live me = await Server.account.me()
  live country = await Server.countries.one(id)
  live details = @country.details

  <title>{@details.name}</title>
  <header>
    <hgroup>
      <h1>"{atlas.flag(@details.name)} {@details.name}"</h1>
      <p>"{@details.languages.join(", ")} · {@details.currencies.join(", ")}"</p>
    </hgroup>
    if @me.is_lead { <LeadButtons country={@country}/> }
  </header>
}

view LeadButtons(country: ShownCountry) {
  live decision = calls.deciding_on(country)
  live name = country.details.name
  var is_editing = false

  action remove() {
    skip if running

    detail = "Its own jobs go with it. Work on its languages and currencies is kept."
    if await dialog.confirm("Remove {@name}?", detail, accept: "Remove it", is_destructive: true) {
      await Server.countries.remove(@decision.seen)
      router.replace("/")
    }
  }

  <button class="ghost" on.click={@is_editing = true}><Icon name={icons.pencil}/>"Edit"</button>
  <button class="ghost" on.click={remove()}><Icon name={icons.trash_2}/>"Remove"</button>
  if @is_editing {
    <EditCountryDialog country={country} on.close={@is_editing = false}/>
  }
}
