// The suggested launch order, with what the first screen shows around it.
import server/backend { User }
import ./checklist { CountryTag }
import ./effort { days_after, days_for_all }
import ./launch_order
import ./rows { Scope }
import ./state { State }
import ./survey { Standing, Survey, Total }

pub data Turn {
  country: CountryTag,
  days_today: Int,
  days: Int,  // What's left of those once the countries before it are finished.
  days_by_scope: List<(Scope, Int)>,
  days_before: Int,
}

pub data Roadmap {
  turns: List<Turn>,
  next: Standing?,
  total: Total,  // This is for the countries in `turns`.
  launched: List<Standing>,
  has_tasks: Bool,
}

export query suggested(user: User, db: State) -> Roadmap {
  claim succeeds and result.turns.all_distinct(it => it.country.id)
  claim succeeds and every id: Text {
    db.is_to_launch(id) == any turn in result.turns { turn.country.id == id }
  }

  claim succeeds and result.turns.sum(it => it.days) == result.total.days
  claim succeeds and result.next?.country.id == result.turns.first()?.country.id
  claim succeeds and if result.next is some(next) { next.agrees_with_launching(db) }
  claim succeeds and every standing in result.launched { standing.agrees_with_launching(db) }

  plan = Survey(db, user)
  order = plan.suggested_order()
  Roadmap {
    turns: turns(plan, order),
    next: plan.countries.first_where(it => it.id == order.first()).map(it => plan.standing(it)),
    total: plan.total(order),
    launched: plan.countries.filter(it => it.launched_at is not none).map(it => plan.standing(it)),
    has_tasks: not db.all_tasks(user).is_empty(),
  }
}

fn turns(plan: Survey, order: [Text]) -> List<Turn> {
  claim result.size == order.size
    and result.sum(it => it.days) == days_for_all(plan.load.work, order)
  claim every turn in 0..order.size {
    result[turn].country.id == order[turn]
      and result[turn].days_today == days_after(plan.load.work, [], order[turn])
      and result[turn].days == days_after(plan.load.work, order[..turn], order[turn])
  }

  tags = Map.of(plan.unlaunched(), it => (it.id, it))
  days = launch_order.days_in_turn(plan.load, order)
  scope_days = Scope.all.map(scope => launch_order.days_in_turn(plan.load_per(scope), order))
  List.filled_by(order.size, turn => Turn {
    country: tags[order[turn]],
    days_today: plan.load.days_left(order[turn]),
    days: days[turn],
    days_by_scope: Scope.all.map(scope => (scope, scope_days[Int(scope)][turn])),
    days_before: days[..turn].sum(),
  })
}
