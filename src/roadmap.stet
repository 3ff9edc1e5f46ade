// The suggested launch order, with what the first screen shows around it.
import server/backend { User }
import ./checklist { CountryTag }
import ./effort
import ./launch_order
import ./rows { Scope }
import ./state { State }
import ./survey { Standing, Survey, Total }

pub data Turn {
  country: CountryTag,
  days_today: Int,
  days: Int,  // What's left of those once the countries before it are finished.
  days_by_scope: List<(Scope, Int)>,
  days_before: Int,
}

pub data Roadmap {
  turns: List<Turn>,
  next: Standing?,
  total: Total,  // This is for the countries in `turns`.
  launched: List<Standing>,
  has_tasks: Bool,
}

export query suggested(user: User, db: State) -> Roadmap {
  plan = Survey(db, user)
  order = plan.suggested_order()
  Roadmap {
    turns: turns(plan, order),
    next: plan.countries.first_where(it => it.id == order.first()).map(it => plan.standing(it)),
    total: plan.total(order),
    launched: plan.countries.filter(it => it.launched_at is not none).map(it => plan.standing(it)),
    has_tasks: not db.all_tasks(user).is_empty(),
  }
}

fn turns(plan: Survey, order: [Text]) -> List<Turn> {
  tags = Map.of(plan.unlaunched(), it => (it.id, it))
  days = launch_order.days_in_turn(plan.work, order)
  scope_days = Scope.all.map(scope => launch_order.days_in_turn(plan.work_per(scope), order))
  List.filled_by(order.size, turn => Turn {
    country: tags[order[turn]],
    days_today: effort.days_left(plan.work, order[turn]),
    days: days[turn],
    days_by_scope: Scope.all.map(scope => (scope, scope_days[Int(scope)][turn])),
    days_before: days[..turn].sum(),
  })
}
