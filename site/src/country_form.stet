// The dialogs in which the lead adds a country, adds one like another, and edits one.
//
// Stet refuses to send a form while any live query on the page is loading. So what these need is
// either awaited by their screen, as `in_plan` is, or asked for in a task.
import editing { Draft }
import locale
import router
import text_search
import unicode
import widgets/combobox { Option }
import ../../src/countries { CountryDetails, ShownCountry }
import ../../src/languages { Language }
import ../../src/outlook { ListedBundle }
import ./atlas { Market, markets }
import ./form_parts { FormButtons, FormDialog }

pub view NewCountryDialog(in_plan: List<ShownCountry>, renames_heard: Int, on.close) {
  var draft = Draft<CountryDetails>.blank()

  <FormDialog title="Add a country" on.close={on.close()}>
    <form
      edits={edit @draft}
      key={1}
      on.submit={
        _ = await Server.countries.add(form)
        on.close()
      }
    >
      <CountryFields country={edit @draft} in_plan={in_plan} renames_heard={renames_heard}/>
      <FormButtons submit="Add" on.cancel={on.close()}/>
    </form>
  </FormDialog>
}

pub view AddLikeDialog(
  original: ShownCountry,
  in_plan: List<ShownCountry>,
  renames_heard: Int,
  on.close,
) {
  var draft = Draft<CountryDetails>.blank().preset((edit new) => {
    new.languages.set(original.details.languages)
    new.currencies.set(original.details.currencies)
  })

  <FormDialog title="Add a country like {original.details.name}" on.close={on.close()}>
    <form
      edits={edit @draft}
      key={original.id}
      on.submit={
        id = await Server.countries.add_like(original.id, form)
        router.push("/countries/{id}")
        on.close()
      }
    >
      <p class="muted">
        "This copies {original.details.name}'s waivers for the jobs that the new country has too, "
        "apart from any job that's reopened."
      </p>
      <CountryFields country={edit @draft} in_plan={in_plan} renames_heard={renames_heard}/>
      <FormButtons submit="Add" on.cancel={on.close()}/>
    </form>
  </FormDialog>
}

// `bundles` is its checklist.
pub view EditCountryDialog(
  country: ShownCountry,
  bundles: List<ListedBundle>,
  in_plan: List<ShownCountry>,
  renames_heard: Int,
  on.close,
) {
  var draft = Draft.of(country.details)
  var shown: List<Text>? = none

  <FormDialog title="Edit {country.details.name}" on.close={on.close()}>
    <form
      edits={edit @draft}
      key={country.id}
      on.submit={
        await Server.countries.update(country.id, form)
        on.close()
      }
    >
      <CountryFields
        country={edit @draft}
        in_plan={in_plan}
        renames_heard={renames_heard}
        on.show_languages={@shown = value}
      />
      if @shown is some(typed) {
        <LanguageWarnings country={country} bundles={bundles} typed={typed}/>
      }
      <FormButtons submit="Save" on.cancel={on.close()}/>
    </form>
  </FormDialog>
}

view LanguageWarnings(country: ShownCountry, bundles: List<ListedBundle>, typed: List<Text>) {
  live missing = country.details.languages.map(it => it.name).filter(it => not typed.has(it))
  var asked: List<Text> = []
  var answer: List<Text> = []

  // Save may be pressed before the answer comes, so until then this goes by what was typed.
  live kept = if @asked == typed { @answer } else { typed }
  live left_behind = languages_with_work(bundles).filter(it => not @kept.has(it))
  live respelled = @missing.filter(it => @kept.has(it))

  // Whether a spelling stays depends on the language's jobs, and on who else has it.
  task ask {
    run while not @missing.is_empty()
    restart on typed, bundles

    loop {
      @answer = await Server.languages.as_saved(country.id, typed) catch _ {
        await sleep(3s)  // The form works without an answer, so this just tries again.
        continue
      }

      @asked = typed
      return
    }
  }

  if not @left_behind.is_empty() {
    <p class="alert warning" role="alert">
      "The work on {locale.list(@left_behind)} won't carry over. "
      "To correct a language's name and keep its work, cancel and use Rename."
    </p>
  }
  for name in @respelled {
    <p class="alert" role="status">
      "{name} will stay spelled that way. To change that, cancel and use Rename."
    </p>
  }
}

// Those that have a claimed, finished or reopened job.
fn languages_with_work(bundles: [ListedBundle]) -> List<Text> {
  bundles
    .filter(
      it => it.subject.scope is :language and it.jobs.any(job => job.status is not :unclaimed)
    )
    .map(it => it.name)
}

view CountryFields(
  edit country: Draft<CountryDetails>,
  in_plan: List<ShownCountry>,
  renames_heard: Int,
  on.show_languages: List<Text>,
) {
  live in_use = in_plan.map(it => it.details)
  live matches = markets.filter(it => text_search.contains(it.name, @country.name.text()))

  fn fill_in(market: Market) {
    editing.enter(edit @country.name, market.name)
    @country.languages.set(market.languages.map(it => entered(it, renames_heard)))
    @country.currencies.set([market.currency])
  }

  <div class="field">
    <label for="country-name">"Name"</label>
    <combobox.Combobox
      id="country-name"
      form-part={edit @country.name}
      text={@country.name.text()}
      options={@matches}
      no_options=""
      on.input={editing.enter(edit @country.name, value)}
      on.pick={fill_in(value)}
    >
      view row(market) { "{atlas.flag(market.name)} {market.name}" }
    </combobox.Combobox>
    <small>"Pick a suggestion to fill in the rest, or type any name."</small>
  </div>
  <LanguagesField
    chosen={edit @country.languages}
    known={
      @in_use.flat_map(it => it.languages).map(it => it.name) + markets.flat_map(it => it.languages)
    }
    renames_heard={renames_heard}
    on.show={on.show_languages(value)}
  />
  <ChipsField
    id="country-currencies"
    label="Currencies"
    hint="Use three-letter codes, such as EUR."
    form-part={edit @country.currencies}
    chosen={@country.currencies.map(it => Text(it.text()))}
    known={@in_use.flat_map(it => it.currencies) + markets.map(it => it.currency)}
    on.change={@country.currencies.set(value)}
  />
}

view LanguagesField(
  edit chosen: Draft<List<Language>>,
  known: List<Text>,
  renames_heard: Int,
  on.show: List<Text>,
) {
  live held = @chosen.filter_map(it => it.value())
  live current = current_names(@held, renames_heard)

  // What's in the field means what it did when it was typed, however much later Enter is pressed.
  var typing: Language? = none

  fn language_called(name: Str) -> Language {
    if @current.names.find(name) is some(at) { return @held[at] }
    if @typing is some(typed) and text_search.equals_no_case(typed.name, name) {
      return Language { name, origin: typed.origin }
    }

    entered(name, renames_heard)
  }

  fn choose(names: [Text]) {
    languages = names.map(it => language_called(it))
    @chosen.set(languages)
    @typing = none
  }

  <ChipsField
    id="country-languages"
    label="Languages"
    hint="To keep a variant's work apart, type its own name, such as Portuguese (Brazil)."
    form-part={edit @chosen}
    chosen={Set.of(@current.names).keys()}
    known={known}
    on.search={if not value.is_empty() { @typing = entered(value, renames_heard) }}
    on.change={choose(value)}
    on.show={on.show(value)}
  />
}

fn entered(name: Str, renames_heard: Int) -> Language {
  Language { name, origin: :entered(renames_heard) }
}

// What each language is called now, as far as the page has heard.
helper current_names(held: List<Language>, renames_heard: Int) {
  var renames_at_first = renames_heard
  var answers = Map<Language, Text>()
  pub live names = held.map(it => @answers.get(it) else it.name)

  task ask {
    run while renames_heard != @renames_at_first
    restart on held, renames_heard

    asked = copy held
    found = await Server.languages.current_names(asked)
    for at, name in found { @answers[asked[at]] = name }
  }
}

// A click on a chip, or Backspace, moves it into the field. What's typed over it isn't chosen until
// the field is left, which may be by pressing Save. So `on.show` gets the chips as they now read.
view ChipsField(
  id: HtmlName,
  label: Str,
  hint: Str,
  chosen: List<Text>,
  known: List<Text>,
  on.search: Text,
  on.change: List<Text>,
  on.show: List<Text>,
  ...combobox.MultiSelect,
) {
  var typed = ""

  // MultiSelect doesn't say that it has moved a chip. So one counts as moved once the field has its
  // text, until it's found to be drawn.
  var moved = Set<Text>()
  live shown = chosen.map(it => if @moved.has(it) { @typed } else { it })

  task report {
    restart on @shown

    on.show(@shown)
  }

  <div class="field">
    <label for={id}>{label}</label>
    <combobox.MultiSelect
      ...
      id={id}
      allows_custom={true}
      chosen={chosen.map(option)}
      options={suggestions(@typed, known, chosen)}
      on.search={
        @typed = unicode.trim(value)
        if chosen.has(@typed) { _ = @moved.add(@typed) }
        on.search(@typed)
      }
      on.change={on.change(value.map(it => it.value).filter(it => not is_blank(it)))}
    >
      view chip(drawn) { <Chip text={drawn.label} moved={edit @moved}/> }
      view row(offered) {
        if offered == nothing {
          <span class="muted">"Type one, or pick one below"</span>
        } else {
          {offered.label}
        }
      }
    </combobox.MultiSelect>
    <small>{hint}</small>
  </div>
}

view Chip(text: Text, edit moved: Set<Text>) {
  task mark_drawn {
    run while @moved.has(text)

    _ = @moved.swap_remove(text)
  }

  {text}
}

fn is_blank(text: Str) -> Bool { unicode.trim(text).is_empty() }

// This stands for an empty field. If it's picked, a screen reader says "Added: nothing".
const nothing = Option { value: "", label: "nothing" }

// Enter picks the first of these, so that has to be what was typed, even if that's nothing, and not
// a longer name that contains it. The field leaves out what's already chosen, so then there can't
// be any.
fn suggestions(typed: Str, known: [Text], chosen: [Text]) -> List<Option> {
  matches = Set.of(known).keys().filter(it => text_search.contains(it, typed)).sorted()
  if typed.is_empty() { return [nothing] + matches.map(option) }
  first = Text(matches.first_where(it => text_search.equals_no_case(it, typed)) else typed)
  if chosen.has(first) { return [] }
  ([first] + matches.filter(it => it != first)).map(option)
}

fn option(text: Str) -> Option { Option { value: text, label: text } }
