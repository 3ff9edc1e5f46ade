test "a country moves up once its neighbor's work is done" {
  load = Workload([
    Work { days: 10, needed_by: ["Germany", "Switzerland"] },
    Work { days: 5, needed_by: ["Switzerland"] },
    Work { days: 12, needed_by: ["Mexico"] },
  ])

  order = suggest(load, ["Mexico", "Switzerland", "Germany"])
  expect order == ["Germany", "Switzerland", "Mexico"]
  expect days_in_turn(load, order) == [10, 5, 12]
}

expect suggest(Workload([]), []).is_empty()
expect suggest(Workload([]), ["Peru", "Chile"]) == ["Peru", "Chile"]

type Place = a | b | c | d | e
type FewDays = u32 where it <= 3  // Small numbers make ties common.

test "it matches ticking off the work by hand" (drawn: List<(FewDays, List<Place>)>) {
  work = drawn.map(((days, places)) => Work { days, needed_by: places.map(it => Text(it.name)) })
  var left = copy drawn, waiting = List<Place>(), names = List<Text>(), days = List<Int>()
  waiting.extend(Place.all)
  while waiting.sorted_by(place => cost(left, place)).first() is some(place) {
    names.push(place.name)
    days.push(cost(left, place))
    left.retain(it => not it.1.has(place))
    waiting.retain(it => it != place)
  }

  load = Workload(work)
  order = suggest(load, Place.all.map(it => Text(it.name)))
  expect order == names and days_in_turn(load, order) == days
}

fn cost(left: [(FewDays, List<Place>)], place: Place) -> Int {
  left.filter(it => it.1.has(place)).sum(it => Int(it.0))
}
