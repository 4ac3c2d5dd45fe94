import ./samples { id, in_group, row }

// Picks process 10 in the first table, and follows it through the others.
fn job_after(tables: [List<Entry>], gap: Duration = 1s) -> Job {
  var now = Clock.monotonic()
  var job = Job.new(Frozen.of(Snapshot.of(tables[0])), id(10), now)
  for rows in tables[1..] {
    now += gap
    job.follow(Frozen.of(Snapshot.of(rows)), now)
  }

  job
}

fn followed(tables: [List<Entry>], gap: Duration = 1s) -> List<Int> {
  job_after(tables, gap).tree.entries().map(entry => Int(entry.id.pid))
}

const start: List<Entry> = [row(1, 0), row(10, 1), row(11, 10), row(20, 1)]

test "a new child joins the job" {
  expect followed([start, start + [row(12, 11), row(21, 20)]]) == [12, 11, 10]
}

test "a re-parented child stays in the job, and its own children join" {
  orphaned: List<Entry> = [row(1, 0), row(11, 1), row(20, 1)]
  expect followed([start, orphaned]) == [11]
  expect followed([start, orphaned, orphaned + [row(12, 11)]]) == [12, 11]
}

test "a process that reuses a member's ID isn't in the job, nor are its children" {
  reused: List<Entry> = [
    row(1, 0),
    row(10, 1),
    row(11, 1, start_time: 5),
    row(12, 11, start_time: 6),
  ]
  expect followed([start, reused]) == [10]
}

test "a zombie doesn't count as living" {
  expect job_after([start + [Entry { ..row(12, 11), is_alive: false }]]).living_count() == 2
}

// A shell, which has started the job in a process group of its own.
const shell: List<Entry> = [row(1, 0), in_group(5, row(5, 1))]
const launched = shell + [in_group(10, row(10, 5))]
const orphan = in_group(10, row(30, 1))

test "a child that's orphaned before it's seen is found by its process group" {
  expect followed([launched, shell + [orphan, in_group(31, row(31, 30))]]) == [31, 30]

  subreaper = in_group(2, row(2, 1), session: 2)
  expect followed([launched, shell + [subreaper, in_group(10, row(30, 2))]]) == [30]
}

test "a group that's shared, as a pipeline's is, doesn't identify an orphan" {
  tee = in_group(10, row(11, 5))
  expect followed([launched + [tee], shell + [tee, orphan]]) == []
}

test "a process that's put in the group from outside doesn't join" {
  expect followed([launched, launched + [in_group(10, row(30, 5))]]) == [10]
  expect followed([launched + [in_group(30, row(30, 1))], launched + [orphan]]) == [10]
}

test "a group whose ID may have been reused doesn't identify an orphan" {
  expect followed([launched, shell + [in_group(10, row(10, 1, start_time: 9)), orphan]]) == []
  expect followed([launched, shell + [in_group(10, row(30, 1), session: 10)]]) == []
  expect followed([launched, shell, shell + [orphan]]) == []
  expect followed([launched, shell + [orphan]], gap: 11s) == []
}

test "groups from outside the PID namespace aren't taken to be one group" {
  expect followed([[row(10, 0)], [row(10, 0), row(30, 0)]]) == [10]
}

test "an orphan in a shared group is a stray for as long as it lives" {
  rest = shell + [in_group(10, row(11, 5))]
  piped = rest + [in_group(10, row(10, 5))]
  expect job_after([piped, rest + [orphan], rest + [orphan]]).strays == [orphan]
  expect job_after([piped, rest + [orphan], rest]).strays == []

  // Neither the other command's child nor a member is a stray.
  expect job_after([piped, piped + [in_group(10, row(12, 11))]]).strays == []
  expect job_after([launched, shell + [orphan]]).strays == []
}
