// The latest things that people have done.
part of state

const events_kept = 8

pub fn State.record(edit self, edit tx: Tx, deed: Str) {
  @events.insert(tx.new_id(), Event { actor_id: tx.user_id, deed, at: tx.now })
  if @events.size() > events_kept { @events.remove(@events.all().keys()[0]) }
}
