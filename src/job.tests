import ./snapshot { Pid }
import ./testing/samples { id, in_group, row }

fn scan_of(rows: [Entry], at: MonotonicTime) -> Scan {
  Scan { snapshot: Frozen.of(Snapshot.of(rows)), started_at: at, ended_at: at }
}

// Picks process 10 in the first table, and follows it through the others.
fn job_after(tables: [List<Entry>], gap: Duration = 1s) -> Job {
  var now = Clock.monotonic()
  var job = Job.new(scan_of(tables[0], now), id(10))
  for rows in tables[1..] {
    now += gap
    job.follow(scan_of(rows, now))
  }

  job
}

fn followed(tables: [List<Entry>], gap: Duration = 1s) -> List<Int> {
  job_after(tables, gap).tree.entries().map(entry => Int(entry.id.pid))
}

const start: List<Entry> = [row(1, 0), row(10, 1), row(11, 10), row(20, 1)]

test "a new child joins the job" {
  expect followed([start, start + [row(12, 11), row(21, 20)]]) == [12, 11, 10]
}

test "a re-parented child stays in the job, and its own children join" {
  orphaned: List<Entry> = [row(1, 0), row(11, 1), row(20, 1)]
  expect followed([start, orphaned]) == [11]
  expect followed([start, orphaned, orphaned + [row(12, 11)]]) == [12, 11]
}

test "a process that reuses a member's ID isn't in the job, nor are its children" {
  reused: List<Entry> = [
    row(1, 0),
    row(10, 1),
    row(11, 1, start_time: 5),
    row(12, 11, start_time: 6),
  ]
  expect followed([start, reused]) == [10]
}

test "a zombie doesn't count as living" {
  expect job_after([start + [Entry { ..row(12, 11), is_alive: false }]]).living_count() == 2
}

// A shell, which has started the job in a process group of its own.
const shell: List<Entry> = [row(1, 0), in_group(5, row(5, 1))]
const launched = shell + [in_group(10, row(10, 5))]
const orphan = in_group(10, row(30, 1))

test "a child that's orphaned before it's seen is found by its process group" {
  expect followed([launched, shell + [orphan, in_group(31, row(31, 30))]]) == [31, 30]

  subreaper = in_group(2, row(2, 1), session: 2)
  expect followed([launched, shell + [subreaper, in_group(10, row(30, 2))]]) == [30]
}

test "a group that's shared, as a pipeline's is, doesn't identify an orphan" {
  tee = in_group(10, row(11, 5))
  expect followed([launched + [tee], shell + [tee, orphan]]) == []
}

// Process 10 is in a group whose leader has gone, and its sibling keeps handing over.
const unled = shell + [in_group(9, row(10, 1))]

fn successor(pid: Pid) -> Entry { in_group(9, row(pid, 1)) }

test "a sibling doesn't join because a scan missed it" {
  expect followed([unled, unled + [successor(31)]]) == [10]
  expect job_after([unled, unled + [successor(31)]]).strays == [successor(31)]
  expect followed([unled + [successor(30)], unled, shell + [successor(32)]]) == []
}

// What a scan shows in the picked process's group, besides the members. Nothing says who started an
// orphan, and a scan may miss any outsider that the one before it showed.
data Sighting { has_orphan: Bool, has_shell_child: Bool, exits: u8?, leaves_zombie: Bool }
type Sightings = List<Sighting> where it.size <= 6

test "an orphan joins by its group just when the job must have started it" (
  picked_leads: Bool,
  sightings: Sightings,
) {
  group = if picked_leads { 10 } else { 9 }
  var members: List<Entry> = [in_group(group, row(10, 5)), in_group(group, row(11, 10))]
  var tables: List<List<Entry>> = [shell + members], was_shared = false
  for turn, seen in sightings {
    had_member = not members.is_empty()
    members.retain(entry => entry.is_alive)
    has_exit = seen.exits is not none and not members.is_empty()
    if has_exit and seen.exits is some(pick) {
      gone = members.remove(pick % members.size)
      if seen.leaves_zombie { members.push(Entry { ..gone, is_alive: false }) }
    }

    var outsiders = List<Entry>()
    if seen.has_shell_child { outsiders.push(in_group(group, row(100 + turn, 5))) }
    if seen.has_orphan {
      newcomer = in_group(group, row(200 + turn, 1))
      joins = had_member and (picked_leads or has_exit) and not was_shared and outsiders.is_empty()
      if joins { members.push(newcomer) } else { outsiders.push(newcomer) }
    }

    was_shared = was_shared or not outsiders.is_empty()
    tables.push(shell + members + outsiders)
    expect followed(tables).sorted() == members.map(entry => Int(entry.id.pid)).sorted()
  }
}

test "a process that's put in the group from outside doesn't join" {
  expect followed([launched, launched + [in_group(10, row(30, 5))]]) == [10]
  expect followed([launched + [in_group(30, row(30, 1))], launched + [orphan]]) == [10]
}

test "a group whose ID may have been reused doesn't identify an orphan" {
  expect followed([launched, shell + [in_group(10, row(10, 1, start_time: 9)), orphan]]) == []
  expect followed([launched, shell + [in_group(10, row(30, 1), session: 10)]]) == []
  expect followed([launched, shell, shell + [orphan]]) == []
  expect followed([launched, shell + [orphan]], gap: 11s) == []
}

test "a group that had an outsider is forgotten once a process of the job has its ID" {
  shared = launched + [in_group(40, row(41, 5))]
  reused = launched + [in_group(40, row(40, 10))]
  left = in_group(40, row(42, 1))
  expect followed([shared, launched, reused, reused + [left]]) == [42, 40, 10]
}

test "a member's child that's put in the group isn't an outsider, nor is an orphan's child" {
  other = in_group(11, row(11, 10))
  newcomers: List<Entry> = [in_group(10, row(12, 11)), orphan, in_group(10, row(31, 30))]
  expect followed([launched + [other], launched + [other] + newcomers]) == [31, 30, 12, 11, 10]
}

test "an outsider that moves into the group counts at once" {
  moved = in_group(10, row(20, 1))
  expect followed([launched + [in_group(20, moved)], launched + [moved, orphan]]) == [10]
}

test "groups from outside the PID namespace aren't taken to be one group" {
  expect followed([[row(10, 0)], [row(10, 0), row(30, 0)]]) == [10]
}

test "an orphan in a shared group is a stray for as long as it lives" {
  rest = shell + [in_group(10, row(11, 5))]
  piped = rest + [in_group(10, row(10, 5))]
  expect job_after([piped, rest + [orphan], rest + [orphan]]).strays == [orphan]
  expect job_after([piped, rest + [orphan], rest]).strays == []

  // Neither the other command's child nor a member is a stray.
  expect job_after([piped, piped + [in_group(10, row(12, 11))]]).strays == []
  expect job_after([launched, shell + [orphan]]).strays == []
}

test "an orphan is a stray if a subreaper took it in, or when it's orphaned later" {
  subreaper = in_group(2, row(2, 1), session: 2)
  adopted = in_group(10, row(30, 2))
  expect job_after([launched + [subreaper, adopted]]).strays == [adopted]

  piped = launched + [in_group(10, row(30, 5))]
  expect job_after([piped]).strays == []
  expect job_after([piped, launched + [orphan]]).strays == [orphan]
}

test "a stray stays one, whatever group it moves to" {
  moved = in_group(30, row(30, 1))
  expect job_after([launched + [orphan], launched + [moved]]).strays == [moved]

  job = job_after([launched + [orphan], launched + [moved], shell + [orphan]])
  expect job.strays == [orphan] and job.living_count() == 0
}

test "the last member's orphan is a stray, even in process 1's group" {
  container: List<Entry> = [in_group(1, row(1, 0), session: 1)]
  left = in_group(1, row(30, 1), session: 1)
  job = job_after([container + [in_group(1, row(10, 1), session: 1)], container + [left]])
  expect job.strays == [left]
}

test "a zombie isn't a stray, nor is any ancestor" {
  expect job_after([launched + [Entry { ..orphan, is_alive: false }]]).strays == []

  above: List<Entry> = [row(1, 0), in_group(10, row(4, 1)), in_group(5, row(5, 4))]
  expect job_after([above + [in_group(10, row(10, 5))]]).strays == []
}

// The job leads session 10, and the helper has a group of its own there.
const init: List<Entry> = [row(1, 0)]
const detached = init + [in_group(10, row(10, 1), session: 10)]
const helper = in_group(30, row(30, 1), session: 10)

test "a session is the job's from the start, and at each rescan" {
  expect followed([detached + [helper]]) == [30, 10]
  expect followed([detached, detached + [helper]], gap: each(1s, 1h)) == [30, 10]
  expect followed([launched, detached + [helper]]) == [30, 10]
}

test "a helper's descendant may lead a session that has helpers of its own" {
  inner: List<Entry> = [
    in_group(40, row(40, 30), session: 40),
    in_group(40, row(41, 1), session: 40),
    in_group(42, row(42, 41), session: 42),
    in_group(42, row(43, 1), session: 42),
  ]
  expect followed([detached + [helper] + inner]) == [43, 42, 41, 40, 30, 10]
}

test "a leader that's a zombie still leads" {
  zombie = Entry { ..row(11, 10), group: Group { id: 11, session: 11 }, is_alive: false }
  expect followed([launched + [zombie, in_group(11, row(30, 1), session: 11)]]) == [30, 11, 10]
}

test "the session that the job is merely in, or has left, isn't the job's" {
  expect followed([launched + [in_group(30, row(30, 1))]]) == [10]
  expect followed([launched + [orphan], detached + [orphan]]) == [10]
}

test "a session is still the job's after its leader has exited" {
  expect followed([detached, init + [helper]]) == [30]

  later = init + [helper, in_group(31, row(31, 1), session: 10)]
  expect followed([detached + [helper], init + [helper], later], gap: 1h) == [31, 30]
}

test "a session whose ID may have been reused isn't the job's" {
  new_leader = in_group(10, row(10, 1, start_time: 9), session: 10)
  expect followed([detached, init + [new_leader, helper]]) == []
  expect followed([detached, init, init + [helper]]) == []
  expect followed([detached, init + [helper]], gap: 11s) == []

  // The helper was read before the ID passed to the job's new child.
  child = in_group(11, row(11, 10, start_time: 9), session: 11)
  expect followed([launched + [child, in_group(30, row(30, 1), session: 11)]]) == [11, 10]
}

test "a session isn't the job's once a stranger has its ID, though a member was read in it" {
  // The helper was read, and then exited, before the ID passed to the stranger.
  stranger = in_group(10, row(10, 1, start_time: 9), session: 10)
  torn = init + [helper, stranger]
  expect followed([detached + [helper], torn], gap: each(1s, 1h)) == [30]
  expect followed([detached + [helper], torn, init + [stranger]]) == []
}

test "a process that's older than the picked one doesn't join when /proc stops hiding it" {
  picked = in_group(10, row(10, 1), session: each(5, 10))
  older = Entry { ..picked, id: id(30, start_time: -1) }
  expect followed([init + [picked], init + [picked, older]]) == [10]
  expect followed([init + [picked], init + [older]]) == []
}
