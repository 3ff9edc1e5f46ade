// The countries that are ticked. A data table's own selection drops any row that a search or a
// filter hides, so these are kept apart from it.
import extra/data_table/selection

var ticks = selection.empty<()>()

pub fn is_ticked(id: Str) -> Bool { @ticks.picked.has(id) }
pub fn set(ids: [Text], is_on: Bool) { @ticks.set(ids.map(id => (id, ())), is_on) }
pub fn clear() { @ticks = selection.empty() }

// `shown` is the ids on the table's page. With Shift held, a click ticks a run of them.
pub view RowTick(id: Text, name: Text, shown: List<Text>) {
  <input
    type="checkbox"
    aria-label="Select {name}"
    checked={is_ticked(id)}
    on.click={
      at = shown.find(id) else return
      @ticks.click(shown.map(it => (it, ())), at, event.shift)
    }
  />
}

pub view PageTick(shown: List<Text>) {
  live count = shown.count(id => is_ticked(id))

  <input
    type="checkbox"
    aria-label="Select all rows shown"
    disabled={shown.is_empty()}
    checked={0 < @count == shown.size}
    indeterminate={0 < @count < shown.size}
    on.change={set(shown, checked)}
  />
}
