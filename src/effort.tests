type Place = a | b | c | d

fn ids(places: [Place]) -> List<Text> { places.map(it => Text(it.name)) }

// The lists may repeat a country, or name one that has no work.
test "each figure matches adding up every job by hand" (
  drawn: List<(u8, List<Place>)>,
  finished: List<Place>,
) {
  load = Workload(drawn.map(((days, places)) => Work { days, needed_by: ids(places) }))
  left = drawn.filter(it => not finished.any(place => it.1.has(place)))
  expect load.days_left_after(ids(finished), ids(Place.all))
    == Place.all.map(place => left.filter(it => it.1.has(place)).sum(it => Int(it.0)))
  expect load.combined_days(ids(finished)) == drawn.sum(it => Int(it.0)) - left.sum(it => Int(it.0))
  expect load.days_left("a") == drawn.filter(it => it.1.has(:a)).sum(it => Int(it.0))
}
