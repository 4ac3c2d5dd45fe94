import sim
import tasks
import unix { FakeProcess, Process }
import ./process_table { ProcessTable, take_snapshot }
import ./testing/kernel { FakeKernel }
import ./testing/samples { row }

with Process = FakeProcess.new(), ProcessTable = FakeKernel.new()

fn ranked_pids(query: Str) -> List<Int?> {
  picker = Picker.new(
    Snapshot.of([
      row(1, 0, "init"),
      row(3, 20, "python backup.py"),
      row(10, 1, "big archive check up"),
      row(20, 1, "python backup.py"),
      Entry { ..row(30, 1, "[backup]"), is_alive: false },
    ]),
    Meter.new(),
    query,
  )
  List.filled_by(picker.match_count(), rank => picker.ranked(rank).map(entry => Int(entry.id.pid)))
}

test "with nothing typed, every living process is offered" {
  expect ranked_pids("") == [1, 10, 20, 3]
}

test "the best match is first, and a parent is above its forks" {
  expect ranked_pids("backup") == [20, 3, 10]
  expect ranked_pids("bkp py") == [20, 3]
  expect ranked_pids("zzz") == []
}

test "a long command line that has the letters scattered through it matches, below a close match" {
  script = "bash -c {"the quick brown fox jumps over a lazy dog # ".repeat(1000)}"
  snapshot = Snapshot.of([row(10, 1, script), row(20, 1, "python backup.py")])
  stray = Picker.new(snapshot, Meter.new(), "no such command ###")
  expect stray.match_count() == 1
  expect stray.ranked(0)?.id.pid == 10

  close = Picker.new(snapshot, Meter.new(), "backup")
  expect close.match_count() == 2
  expect close.ranked(0)?.id.pid == 20
}

fn Picker.pids(self) -> List<Int> { @ranking.map(at => Int(@candidates.entries[at].id.pid)) }

test "only a search of nothing but digits finds a process by its ID" {
  snapshot = Snapshot.of([row(7, 1, "sleep 60"), row(12, 1, "sleep 7"), row(70, 1, "sh 70")])
  (query, pids) = each(
    ("7", "7 70 12"),
    ("007", "7"),
    ("70", "70"),
    ("+7", ""),
    ("7 ", "70 12"),
    ("0", "70 7"),
    ("99999999999999999999999", ""),
  )

  expect Picker.new(snapshot, Meter.new(), query).pids().map(pid => "{pid}").join(" ") == pids
}

type Level = Int where 0 <= it <= 2

// With so few values, there are many ties.
data Worker { name: Level, cpu: Level, memory_kib: Level, is_gone: Bool }
type Workers = List<Worker> where it.size <= 30

test "each order agrees with a plain model" (workers: Workers, typed: Level, order: Order) {
  sim.set_max_delay(0ms)  // This test depends on exact times.
  ProcessTable.exit(1)
  for at, worker in workers {
    ProcessTable.start(row(10 + at, 1, ["job 11", "other", "a 1 job 1"][worker.name]))
    ProcessTable.set_cpu(10 + at, worker.cpu)
    ProcessTable.memory_kib[10 + at] = worker.memory_kib
  }

  snapshot = take_snapshot()
  var meter = Meter.new()
  meter.read(snapshot.entries)
  _ = tasks.sleep(1s)
  for at, worker in workers {
    if worker.is_gone { ProcessTable.exit(10 + at) }
  }

  meter.read(snapshot.entries)
  query = ["", "job", "11"][typed]
  matches = fuzzy.query(query)
    .best_match_indexes(snapshot.entries.map(entry => entry.command), workers.size)
  var expected = List<Int>()
  if query == "11" and workers.size > 1 { expected.push(11) }
  for value in [some(2), 1, 0, none] {
    for at in matches {
      worker = workers[at]
      own: Int? = match order {
        :cpu if not worker.is_gone => worker.cpu
        :memory if not worker.is_gone => worker.memory_kib
        else => none
      }

      if own == value { expected.push_unique(10 + at) }
    }
  }

  expect Picker.new(snapshot, meter, query, order).pids() == expected
}
