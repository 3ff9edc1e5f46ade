// The fields that the three country forms share.
import editing { Draft }
import text_search
import widgets/combobox
import ../../src/countries { CountryDetails, ShownCountry }
import ./atlas { Market, markets }
import ./chips_field { ChipsField }
import ./languages_field { LanguagesField, entered }

// What the page has heard of the plan. Stet refuses to send a form while any live query on the page
// is loading, so the fields can't ask for this, and their screen awaits it instead.
pub data KnownPlan { countries: List<ShownCountry>, renames_heard: Int }

pub view CountryFields(
  edit country: Draft<CountryDetails>,
  plan: KnownPlan,
  on.show_languages: List<Text>,
) {
  live in_use = plan.countries.map(it => it.details)
  live matches = markets.filter(it => text_search.contains(it.name, @country.name.text()))

  fn fill_in(market: Market) {
    editing.enter(edit @country.name, market.name)
    @country.languages.set(market.languages.map(it => entered(it, plan.renames_heard)))
    @country.currencies.set([market.currency])
  }

  <div class="field">
    <label for="country-name">"Name"</label>
    <combobox.Combobox
      id="country-name"
      form-part={edit @country.name}
      text={@country.name.text()}
      options={@matches}
      no_options=""
      on.input={editing.enter(edit @country.name, value)}
      on.pick={fill_in(value)}
    >
      view row(market) { "{atlas.flag(market.name)} {market.name}" }
    </combobox.Combobox>
    <small>"Pick a suggestion to fill in the rest, or type any name."</small>
  </div>
  <LanguagesField
    chosen={edit @country.languages}
    known={
      @in_use.flat_map(it => it.languages).map(it => it.name) + markets.flat_map(it => it.languages)
    }
    renames_heard={plan.renames_heard}
    on.show={on.show_languages(value)}
  />
  <ChipsField
    id="country-currencies"
    label="Currencies"
    hint="Use three-letter codes, such as EUR."
    form-part={edit @country.currencies}
    chosen={@country.currencies.map(it => Text(it.text()))}
    known={@in_use.flat_map(it => it.currencies) + markets.map(it => it.currency)}
    on.change={@country.currencies.set(value)}
  />
}
