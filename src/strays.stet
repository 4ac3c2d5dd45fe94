// Finds a job's strays: the outsiders that a member may have started, though so may another
// process. They're named on the screen, and never signaled.
import ./groups { groups_of }
import ./origin { Origin }
import ./snapshot { Entry, Id, Snapshot }
import ./tree { Tree }

// Returns the outsiders that are orphans in a member's group, and that the job could have started.
// Any outsider that's `carried` over from the last snapshot counts too, wherever it is now.
pub fn strays_beside(tree: Tree, origin: Origin, carried: Set<Id>) -> List<Entry> {
  claim every at in tree.order { not result.has(tree.snapshot.entries[at]) }
  claim every at, entry in tree.snapshot.entries {
    if entry.is_alive and carried.has(entry.id) { result.has(entry) or tree.order.has(at) }
  }

  groups = groups_of(tree)
  inside = Set.of(tree.order)
  var strays = List<Entry>()
  for at, entry in tree.snapshot.entries {
    if not entry.is_alive or inside.has(at) { continue }
    may_be_ours = groups.has(entry.group)
      and origin.could_have_started(entry)
      and not origin.ancestors.has(entry.id)
      and tree.snapshot.is_orphan(entry)
    if may_be_ours or carried.has(entry.id) { strays.push(entry) }
  }

  strays
}

// Returns what only the job's earlier tree can show to be a stray, unless it's now a member. That's
// the `strays` so far, and each process that has turned up in a member's group with no parent there
// to account for it. That member may since have gone.
pub fn carried_over(strays: [Entry], earlier: Tree, newer: Snapshot) -> Set<Id> {
  claim every stray in strays { result.has(stray.id) }

  groups = groups_of(earlier)
  turned_up = newer.entries.filter(entry => {
    groups.has(entry.group)
      and not earlier.snapshot.has(entry.id)
      and (entry.parent == 1 or newer.with_pid(entry.parent)?.group != entry.group)
  })

  Set.of(strays.map(entry => entry.id) + turned_up.map(entry => entry.id))
}
