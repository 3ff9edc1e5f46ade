// A field that holds several texts, each as a chip. They're typed, or picked from suggestions.
import text_search
import unicode
import widgets/combobox { Option }

// A click on a chip, or Backspace, moves it into the field. What's typed over it isn't chosen until
// the field is left, which may be by pressing Save. So `on.show` gets the chips as they now read.
pub view ChipsField(
  id: HtmlName,
  label: Str,
  hint: Str,
  chosen: List<Text>,
  known: List<Text>,
  on.search: Text,
  on.change: List<Text>,
  on.show: List<Text>,
  ...combobox.MultiSelect,
) {
  var typed = ""

  // MultiSelect doesn't say that it has moved a chip. So one counts as moved once the field has its
  // text, until it's found to be drawn.
  var moved = Set<Text>()
  live shown = chosen.map(it => if @moved.has(it) { @typed } else { it })

  task report {
    restart on @shown

    on.show(@shown)
  }

  <div class="field">
    <label for={id}>{label}</label>
    <combobox.MultiSelect
      ...
      id={id}
      allows_custom={true}
      chosen={chosen.map(option)}
      options={suggestions(@typed, known, chosen)}
      on.search={
        @typed = unicode.trim(value)
        if chosen.has(@typed) { _ = @moved.add(@typed) }
        on.search(@typed)
      }
      on.change={on.change(value.map(it => it.value).filter(it => not is_blank(it)))}
    >
      view chip(drawn) { <Chip text={drawn.label} moved={edit @moved}/> }
      view row(offered) {
        if offered == nothing {
          <span class="muted">"Type one, or pick one below"</span>
        } else {
          {offered.label}
        }
      }
    </combobox.MultiSelect>
    <small>{hint}</small>
  </div>
}

view Chip(text: Text, edit moved: Set<Text>) {
  // MultiSelect doesn't draw a chip that it has moved into the field. So if this one counts as
  // moved, it has been put back, or the same text was only typed again.
  task mark_drawn {
    run while @moved.has(text)

    _ = @moved.swap_remove(text)
  }

  {text}
}

fn is_blank(text: Str) -> Bool { unicode.trim(text).is_empty() }

// This stands for an empty field. If it's picked, a screen reader says "Added: nothing".
const nothing = Option { value: "", label: "nothing" }

// Enter picks the first of these, so that has to be what was typed, even if that's nothing, and not
// a longer name that contains it. The field leaves out what's already chosen, so then there can't
// be any.
fn suggestions(typed: Str, known: [Text], chosen: [Text]) -> List<Option> {
  matches = Set.of(known).keys().filter(it => text_search.contains(it, typed)).sorted()
  if typed.is_empty() { return [nothing] + matches.map(option) }
  first = Text(matches.first_where(it => text_search.equals_no_case(it, typed)) else typed)
  if chosen.has(first) { return [] }
  ([first] + matches.filter(it => it != first)).map(option)
}

fn option(text: Str) -> Option { Option { value: text, label: text } }
