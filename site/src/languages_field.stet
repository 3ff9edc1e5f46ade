// A country form's languages. Each stays the same language if it's renamed while the form is open.
import editing { Draft }
import text_search
import ../../src/languages { Language }
import ./chips_field { ChipsField }

pub view LanguagesField(
  edit chosen: Draft<List<Language>>,
  known: List<Text>,
  renames_heard: Int,
  on.show: List<Text>,
) {
  live held = @chosen.filter_map(it => it.value())
  live current = current_names(@held, renames_heard)

  // What's in the field means what it did when it was typed, however much later Enter is pressed.
  var typing: Language? = none

  fn language_called(name: Str) -> Language {
    if @current.names.find(name) is some(at) { return @held[at] }
    if @typing is some(typed) and text_search.equals_no_case(typed.name, name) {
      return Language { name, origin: typed.origin }
    }

    entered(name, renames_heard)
  }

  fn choose(names: [Text]) {
    languages = names.map(it => language_called(it))
    @chosen.set(languages)
    @typing = none
  }

  <ChipsField
    id="country-languages"
    label="Languages"
    hint="To keep a variant's work apart, type its own name, such as Portuguese (Brazil)."
    form-part={edit @chosen}
    chosen={Set.of(@current.names).keys()}
    known={known}
    on.search={if not value.is_empty() { @typing = entered(value, renames_heard) }}
    on.change={choose(value)}
    on.show={on.show(value)}
  />
}

pub fn entered(name: Str, renames_heard: Int) -> Language {
  Language { name, origin: :entered(renames_heard) }
}

// What each language is called now, as far as the page has heard.
helper current_names(held: List<Language>, renames_heard: Int) {
  var renames_at_first = renames_heard
  var answers = Map<Language, Text>()
  pub live names = held.map(it => @answers.get(it) else it.name)

  task ask {
    run while renames_heard != @renames_at_first
    restart on held, renames_heard

    asked = copy held
    found = await Server.languages.current_names(asked)
    for at, name in found { @answers[asked[at]] = name }
  }
}
