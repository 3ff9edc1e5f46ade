// Which languages the plan has, and what they're called.
part of state

fn State.name_of_language(self, id: Str) -> Text { @language_names.get(id) else id }

// Work on a language outlasts its last country, so these come from the jobs and the waivers too.
fn State.language_ids(self, except_country: Str = "") -> Set<Text> {
  var ids = Set<Text>()
  for id, country in @countries.all().to_map() {
    if id == except_country { continue }
    for language_id in country.languages { _ = ids.add(language_id) }
  }

  for task_id, task in @tasks.all().to_map() {
    if task.scope is not :language { continue }
    for key in @jobs.all().under(task_id).keys() { _ = ids.add(key.1) }
    for key in @waivers.all().under(task_id).keys() { _ = ids.add(key.1) }
  }

  ids
}

// Returns the id for a language that's new to the plan. That's its name, unless it's the id of one
// that has since been renamed.
pub fn State.add_language(edit self, edit tx: Tx, name: Str) -> Text {
  if @name_of_language(name) == name { return name }
  id = tx.new_id()
  @language_names.insert(id, name)
  id
}

pub fn State.rename_language(edit self, id: Str, take name: Text, twins: [Text] = []) {
  @renames.insert(@renames.size(), Rename { language_id: id, was: @name_of_language(id), twins })
  @language_names.put(id, name)
}
