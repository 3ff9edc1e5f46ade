// The dialogs in which the lead adds a country, adds one like another, and edits one.
import editing { Draft }
import router
import ../../src/countries { CountryDetails, ShownCountry }
import ../../src/outlook { ListedBundle }
import ./country_fields { CountryFields, KnownPlan }
import ./form_parts { FormButtons, FormDialog }
import ./language_warnings { LanguageWarnings }

pub view NewCountryDialog(plan: KnownPlan, on.close) {
  var draft = Draft<CountryDetails>.blank()

  <FormDialog title="Add a country" on.close={on.close()}>
    <form
      edits={edit @draft}
      key={1}
      on.submit={
        _ = await Server.countries.add(form)
        on.close()
      }
    >
      <CountryFields country={edit @draft} plan={plan}/>
      <FormButtons submit="Add" on.cancel={on.close()}/>
    </form>
  </FormDialog>
}

pub view AddLikeDialog(original: ShownCountry, plan: KnownPlan, on.close) {
  var draft = Draft<CountryDetails>.blank().preset((edit new) => {
    new.languages.set(original.details.languages)
    new.currencies.set(original.details.currencies)
  })

  <FormDialog title="Add a country like {original.details.name}" on.close={on.close()}>
    <form
      edits={edit @draft}
      key={original.id}
      on.submit={
        id = await Server.countries.add_like(original.id, form)
        router.push("/countries/{id}")
        on.close()
      }
    >
      <p class="muted">
        "This copies {original.details.name}'s waivers for the jobs that the new country has too, "
        "apart from any job that's reopened."
      </p>
      <CountryFields country={edit @draft} plan={plan}/>
      <FormButtons submit="Add" on.cancel={on.close()}/>
    </form>
  </FormDialog>
}

// `bundles` is its checklist.
pub view EditCountryDialog(
  country: ShownCountry,
  bundles: List<ListedBundle>,
  plan: KnownPlan,
  on.close,
) {
  var draft = Draft.of(country.details)
  var shown: List<Text>? = none

  <FormDialog title="Edit {country.details.name}" on.close={on.close()}>
    <form
      edits={edit @draft}
      key={country.id}
      on.submit={
        await Server.countries.update(country.id, form)
        on.close()
      }
    >
      <CountryFields country={edit @draft} plan={plan} on.show_languages={@shown = value}/>
      if @shown is some(shown) {
        <LanguageWarnings country={country} bundles={bundles} shown={shown}/>
      }
      <FormButtons submit="Save" on.cancel={on.close()}/>
    </form>
  </FormDialog>
}
