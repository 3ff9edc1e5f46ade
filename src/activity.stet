// What the team has done lately.
import server/backend { User }
import ./state { State }

pub data NewsItem { key id: Text, actor: Text, deed: Text, at: Moment }

// The newest comes first.
export query latest(user: User, db: State) -> List<NewsItem> {
  items = db.all_events(user).map((id, event) => {
    NewsItem { id, actor: db.name_of(user, event.actor_id), deed: event.deed, at: event.at }
  })

  items.reversed()
}
