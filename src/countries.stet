// The target countries.
import server/backend { User }
import ./state { State }

pub data ListedCountry { key id: Text, name: Text }

export query list(user: User, db: State) -> List<ListedCountry> {
  db.all_countries(user).map((id, country) => ListedCountry { id, name: country.name })
}
