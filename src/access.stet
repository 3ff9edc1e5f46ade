// Who may see and do what. Everyone who has an account was invited to the team, and may see the
// whole plan. So each way to read a row takes a `User`, which only signing in can supply.
part of state

pub fn State.name_of(self, _user: User, id: Str) -> Text { @names.get(id) else "" }

pub fn State.all_countries(self, _user: User) -> Map<Text, Country> { @countries.all().to_map() }
