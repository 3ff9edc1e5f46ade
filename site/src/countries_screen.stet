// The list of target countries.
import ../../src/countries
import ./layout { Shell }

view CountriesScreen() at "/" in Shell {
  live listed = await Server.countries.list()

  <title>"Countries"</title>
  <h1>"Countries"</h1>
  if @listed.is_empty() { <p class="empty">"No countries are listed yet."</p> }
  <ul class="list">
    for country in @listed { <li>{country.details.name}</li> }
  </ul>
}
