// The picked process and all that it started, followed from one snapshot to the next.
import ./snapshot { Id, Snapshot }
import ./tree { Tree, is_under }

pub type Job { pub readonly tree: Tree }

pub fn Job.new(take snapshot: Frozen<Snapshot>, top: Id) -> Job {
  Job { tree: Tree.under(snapshot, Set.of([top])) }
}

// Moves on to a newer snapshot. Each member counts as a top, so it stays in the job whoever its
// parent is now.
pub fn Job.follow(edit self, take snapshot: Frozen<Snapshot>) {
  claim identical(@tree.snapshot, old snapshot)

  // No member is lost while it's in the table.
  claim every at, entry in @tree.snapshot.entries {
    if (old self).members().has(entry.id) { @tree.order.has(at) }
  }

  // Only a member's child joins.
  claim every at in @tree.order {
    (old self).members().has(@tree.snapshot.entries[at].id)
      or (@tree.snapshot.parent_of(at) is some(parent) and @tree.order.has(parent))
  }

  @tree = Tree.under(snapshot, @members())
}

fn Job.members(self) -> Set<Id> {
  claim every id: Id {
    result.has(id) == any at in @tree.order { @tree.snapshot.entries[at].id == id }
  }

  Set.of(@tree.order.map(at => @tree.snapshot.entries[at].id))
}

pub fn Job.living_count(self) -> Size {
  @tree.order.count(at => @tree.snapshot.entries[at].is_alive)
}
