// People's names, and who invited them.
part of state

// Whether anyone but this person has the name. Those who are invited or disabled have names too.
pub fn State.is_anothers_name(self, id: Str, name: Str) -> Bool {
  // A rule and the mutations both call this, so only this claim would notice a mistake in it.
  claim result == any other_id: Text {
    other_id != id
      and @names.row(other_id) is some(other)
      and spelling.key(other) == spelling.key(name)
  }

  key = spelling.key(name)
  @names.all().to_map().any((other_id, other) => other_id != id and spelling.key(other) == key)
}

// Someone may keep the name that they have, even if an earlier release saved it for two people.
pub fn State.put_name(edit self, id: Str, take name: UserName) {
  if not spelling.is_visible(name) { fail bad_name("Enter a name of up to 100 characters.") }
  if @names.get(id) == name { return }
  if @is_anothers_name(id, name) { fail bad_name("Someone else already has that name.") }
  @names.put(id, name)
}

// Start-up can't fail with a page's own kind of error.
fn bad_name(take reason: error.Sentence) -> error.Error {
  error.with_field(error.bad_request(reason), "name")
}

pub fn State.remove_name(edit self, id: Str) { @names.remove(id) }
pub fn State.put_invitation(edit self, id: Str, sender_id: Str) { @invitations.put(id, sender_id) }
pub fn State.remove_invitation(edit self, id: Str) { @invitations.remove(id) }
