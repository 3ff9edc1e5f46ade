// What the lead can do with a country.
import calls
import icons { Icon }
import router
import widgets/dialog
import widgets/toasts
import ../../src/countries { ShownCountry }
import ../../src/launches

pub view CountryButtons(country: ShownCountry, is_ready: Bool, on.add_like, on.edit_country) {
  live decision = calls.deciding_on(country)
  live name = country.details.name

  action remove() {
    skip if running

    detail =
      "Its own jobs and its waivers go with it. Work on its languages and currencies is kept."
    if await dialog.confirm("Remove {@name}?", detail, accept: "Remove it", is_destructive: true) {
      await Server.countries.remove(@decision.seen)
      router.replace("/countries")
    }
  }

  action launch() {
    skip if running

    await Server.launches.mark(@decision.seen)
    toasts.show("{@name} has launched.", kind: :success)
  }

  action undo_launch() {
    skip if running

    if await dialog.confirm(
      "Undo the launch of {@name}?",
      "It goes back in the launch order.",
      accept: "Undo it",
    ) {
      await Server.launches.undo(@decision.seen)
    }
  }

  <button class="ghost" on.click={on.add_like()}>
    <Icon name={icons.copy_plus}/>"Add one like it"
  </button>
  <button class="ghost" on.click={on.edit_country()}><Icon name={icons.pencil}/>"Edit"</button>
  if country.launched_at is none {
    <button class="ghost" on.click={remove()}><Icon name={icons.trash_2}/>"Remove"</button>
    // This can be pressed too early, since the refusal says what's in the way.
    <button class.primary={is_ready} on.click={launch()}>
      <Icon name={icons.rocket}/>"Mark launched"
    </button>
  } else {
    <button class="ghost" on.click={undo_launch()}><Icon name={icons.undo_2}/>"Undo launch"</button>
  }
}
