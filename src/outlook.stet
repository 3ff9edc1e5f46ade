// The figures that the screens show. None is saved, so none can fall behind the jobs.
import server/backend { User }
import ./checklist { CountryTag }
import ./countries
import ./effort
import ./listing { ListedJob }
import ./rows { Subject }
import ./state { State }
import ./survey { Standing, Survey, Total }

pub data ListedBundle {
  subject: Subject,
  name: Text,
  countries: List<CountryTag>,
  jobs: List<ListedJob>,
}

pub data CountryOutlook { standing: Standing, bundles: List<ListedBundle> }

export query for_country(user: User, db: State, id: Text) -> CountryOutlook {
  claim if succeeds {
    result.standing.country.id == id and result.standing.agrees_with_launching(db)
  }

  country = countries.shown(db, user, id, db.country(user, id))
  plan = Survey(db, user)
  CountryOutlook {
    standing: plan.standing(country),
    bundles: plan.bundles.filter(it => it.is_for(id)).map(bundle => ListedBundle {
      subject: bundle.subject,
      name: bundle.name,
      countries: bundle.countries,
      jobs: bundle.jobs.map(job => listing.listed(db, user, bundle, job, id)),
    }),
  }
}

export query for_all(user: User, db: State) -> List<Standing> {
  claim succeeds and every standing in result { standing.agrees_with_launching(db) }
  claim succeeds and result.all_distinct(it => it.country.id)
  claim succeeds and every id: Text {
    (db.has_launched(id) or db.is_to_launch(id))
      == any standing in result { standing.country.id == id }
  }

  plan = Survey(db, user)
  plan.countries.map(it => plan.standing(it))
}

// A country that's named twice counts once, and one that has been removed is left out.
export query combined(user: User, db: State, ids: List<Text>) -> Total {
  claim succeeds and result.days == effort.days_for_all(Survey(db, user).load.work, ids)

  plan = Survey(db, user)
  listed = plan.countries.map(it => it.id).filter(id => ids.has(id))

  // Leaving out a removed country changes nothing, since no work waits on it.
  prove every id in ids {
    if not listed.has(id) {
      every work in plan.load.work { not work.needed_by.has(id) }
    }
  } by {
    survey.waits_unless_done(plan.bundles, db, id)
  }

  prove every work in plan.load.work {
    every id in ids {
      if work.needed_by.has(id) { listed.has(id) }
    }
  }

  prove every work in plan.load.work {
    listed.any(id => work.needed_by.has(id)) == ids.any(id => work.needed_by.has(id))
  }

  plan.total(listed)
}
