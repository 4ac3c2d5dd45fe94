// Which of a job's processes are late. Those aren't let run again, so handing over comes to an end.
import ./snapshot { Id }
import ./tree { Tree, is_member }

// A walk gets a new one at each x.
pub type Arrivals {
  pub readonly first_round_at: MonotonicTime? = none,  // When the first round of asking ended.
  on_time: Set<Id> = Set(),
}

pub fn Arrivals.new() -> Arrivals { Arrivals {} }

pub fn Arrivals.note_round(edit self, now: MonotonicTime) {
  claim @first_round_at == (old @first_round_at else now) and @on_time == old @on_time

  if @first_round_at is none { @first_round_at = now }
}

pub fn Arrivals.note_found(edit self, tree: Tree, now: MonotonicTime, grace: Duration) {
  spec is_past_cutoff = (old @first_round_at) is some(round) and now - round > grace
  claim @first_round_at == old @first_round_at
  claim every id: Id {
    @on_time.has(id) == ((old @on_time).has(id) or (not is_past_cutoff and is_member(id, tree)))
  }

  if @first_round_at is some(time) and now - time > grace { return }
  @on_time.extend(tree.ids_where(entry => not @on_time.has(entry.id)))
}

// This is for a process that has been found.
pub fn Arrivals.is_late(self, id: Id) -> Bool {
  @first_round_at is not none and not @on_time.has(id)
}
