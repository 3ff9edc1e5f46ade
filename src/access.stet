// Who may see and do what. Everyone who has an account was invited to the team, and may see the
// whole plan. So each way to read a row takes a `User`, which only signing in can supply.
part of state

pub fn State.name_of(self, _user: User, id: Str) -> Text { @names.get(id) else "" }

pub fn State.all_countries(self, _user: User) -> Map<Text, Country> { @countries.all().to_map() }

pub fn State.country(self, _user: User, id: Str) -> Country {
  @countries.get(id) else fail calls.not_found("That country is no longer on the list.")
}

pub fn State.all_tasks(self, _user: User) -> Map<Text, Task> { @tasks.all().to_map() }

pub fn State.task(self, _user: User, id: Str) -> Task {
  @tasks.get(id) else fail calls.not_found("That task has been removed.")
}

// `deed` finishes the sentence that anyone else is refused with.
pub fn check_is_lead(tx: Tx, deed: Str) {
  claim succeeds == roles.is_lead(tx.role)

  if not roles.is_lead(tx.role) { fail calls.forbidden("Only the lead can {deed}.") }
}
