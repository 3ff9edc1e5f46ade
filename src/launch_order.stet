// The suggested order of launches.
import ./effort { Work, Workload, days_after, days_for_all }

// Repeatedly takes the country with the least work left. Of those that tie, it takes the one that
// comes first in `countries`.
pub fn suggest(load: Workload, countries: [Text]) -> List<Text> {
  claim is_permutation(result, countries)
  claim every turn in 0..result.size {
    every later in turn..result.size {
      is_as_close(load.work, result[..turn], result[turn], result[later])
    }
  }

  var order = List<Text>(), waiting: List<Text> = copy countries
  while not waiting.is_empty() {
    invariant is_permutation(order + waiting, countries)

    // Each country so far was as close as those taken after it, and as those that are still
    // waiting.
    invariant every turn in 0..order.size {
      every later in turn..order.size {
        is_as_close(load.work, order[..turn], order[turn], order[later])
      }
    }

    invariant every turn in 0..order.size {
      every other in waiting { is_as_close(load.work, order[..turn], order[turn], other) }
    }

    next = closest(load, order, waiting)
    order.push(waiting.remove(next))
  }

  order
}

spec fn is_as_close(work: [Work], finished: [Text], country: Str, other: Str) -> Bool {
  days_after(work, finished, country) <= days_after(work, finished, other)
}

// Returns a position in `waiting`.
fn closest(load: Workload, finished: [Text], waiting: [Text]) -> Size {
  require not waiting.is_empty()
  claim result < waiting.size
  claim every other in waiting { is_as_close(load.work, finished, waiting[result], other) }

  days = load.days_left_after(finished, waiting)
  var best: Size = 0
  for at in 0..days.size {
    if days[at] < days[best] { best = at }
  }

  best
}

// The days that each country takes when its turn comes.
pub fn days_in_turn(load: Workload, order: [Text]) -> List<Int> {
  claim result.size == order.size
  claim every turn in 0..order.size {
    result[turn] == days_after(load.work, order[..turn], order[turn])
  }

  claim result.sum() == days_for_all(load.work, order)

  var days = List<Int>()
  for turn, country in order {
    invariant days.size == turn and days.sum() == days_for_all(load.work, order[..turn])
    invariant every at in 0..turn { days[at] == days_after(load.work, order[..at], order[at]) }

    // This turn adds to the total just the work that the earlier ones left.
    proof effort.shared_work_counts_once(load.work, order, turn)
    days.push(load.days_left_after(order[..turn], [country])[0])
  }

  days
}
