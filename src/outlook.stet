// The figures that the screens show. None is saved, so none can fall behind the jobs.
import server/backend { User }
import ./checklist { Bundle }
import ./countries
import ./state { State }
import ./survey { Standing, Survey }

pub data CountryOutlook { standing: Standing, bundles: List<Bundle> }

export query for_country(user: User, db: State, id: Text) -> CountryOutlook {
  country = countries.shown(id, db.country(user, id))
  plan = Survey(db, user)
  CountryOutlook {
    standing: plan.standing(country),
    bundles: plan.bundles.filter(it => it.is_for(id)),
  }
}
