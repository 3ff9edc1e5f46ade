// The list of target countries.
import icons { Icon }
import ../../src/account
import ../../src/countries
import ./atlas
import ./country_form { NewCountryDialog }
import ./layout { Shell }

view CountriesScreen() at "/countries" in Shell {
  live me = await Server.account.me()
  live listed = await Server.countries.list()
  var is_adding = false

  <title>"Countries"</title>
  <header>
    <h1>"Countries"</h1>
    if @me.is_lead {
      <button class="primary" on.click={@is_adding = true}>
        <Icon name={icons.plus}/>"Add country"
      </button>
    }
  </header>
  if @listed.is_empty() { <p class="empty">"No countries are listed yet."</p> }
  <ul class="list">
    for country in @listed {
      <li>
        {atlas.flag(country.details.name)}
        <a href="/countries/{country.id}">{country.details.name}</a>
      </li>
    }
  </ul>
  if @is_adding { <NewCountryDialog on.close={@is_adding = false}/> }
}
