// The suggested order as a waterfall, in which each country's bar starts where the last one ends.
import ../../src/roadmap { Turn }
import ../../src/rows { Scope }
import ./country_parts { CountryLink }
import ./words { days, percent }

pub view OrderChart(turns: List<Turn>) {
  live whole = turns.sum(it => it.days)

  <section>
    <header>
      <hgroup>
        <h2>"Suggested launch order"</h2>
        <p>"Each country has the least work left, once those above it are finished."</p>
      </hgroup>
      <p class="legend">
        for scope in Scope.all { <span class="scope-{scope.name}">"Per {scope.name}"</span> }
      </p>
    </header>
    <ol class="order">
      for turn in turns key turn.country.id { <TurnRow turn={turn} whole={@whole}/> }
    </ol>
  </section>
}

view TurnRow(turn: Turn, whole: Int) {
  <li>
    <CountryLink id={turn.country.id} name={turn.country.name}/>
    <span class="cost">
      <strong class.success={turn.days_today == 0}>
        if turn.days_today == 0 { "Ready" } else { {days(turn.days)} }
      </strong>
      if turn.days < turn.days_today { <small class="muted">" down from {turn.days_today}"</small> }
    </span>
    <div class="bar">
      <span class="earlier" style.width="{percent(turn.days_before, whole)}%"></span>
      for (scope, count) in turn.days_by_scope if count > 0 key scope {
        <span
          class="piece scope-{scope.name}"
          style.width="{percent(count, whole)}%"
          title="{days(count)} of {scope.name} work"
        ></span>
      }
    </div>
    <small class="so-far muted">"{turn.days_before + turn.days} in all"</small>
  </li>
}
