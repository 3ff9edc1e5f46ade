// The dialog in which the lead renames a language, and its button.
import editing { Draft }
import icons { Icon }
import ../../src/languages
import ./form_parts { Field, FormButtons, FormDialog }

pub view RenameButton(id: Text, name: Text) {
  var is_renaming = false

  <button class="ghost small" aria-label="Rename {name}" on.click={@is_renaming = true}>
    <Icon name={icons.pencil}/>"Rename"
  </button>
  if @is_renaming {
    <RenameDialog id={id} name={name} on.close={@is_renaming = false}/>
  }
}

view RenameDialog(id: Text, name: Text, on.close) {
  var draft = Draft.of(name)

  <FormDialog title="Rename “{name}”" on.close={on.close()}>
    <form
      edits={edit @draft}
      key={id}
      on.submit={
        await Server.languages.rename(id, form)
        on.close()
      }
    >
      <p class="muted">"This renames it in every country, and its jobs stay as they are."</p>
      <Field label="Name" value={edit @draft} required autofocus/>
      <FormButtons submit="Save" on.cancel={on.close()}/>
    </form>
  </FormDialog>
}
