// Works out what each process uses, from one reading to the next.
import unix { Process }
import ./process_table { Usage, take_measurement, tick }
import ./snapshot { Entry, Id }

// CPU time is counted in whole ticks, so readings that are closer than this say little.
pub const min_gap = 200ms

// CPU is kept in millionths of a core, so that a total doesn't lose its many small parts.
const whole_core = 1_000_000

// Each is none if it can't be read.
pub data Figures {
  user: Int? = none,
  cpu: Size? = none,
  memory_kib: Size? = none,
  age: Duration? = none,
}

pub fn Figures.cpu_percent(self) -> Size? { (try @cpu) / (whole_core / 100) }

// `at` is the time since the machine started, which is how start times are counted.
data Reading { at: Duration, cpu_time: Duration?, figures: Figures }

pub type Meter { readings: Map<Id, Reading> = Map(), gone: Set<Id> = Set() }

pub fn Meter.new() -> Meter { Meter {} }

// Returns none if the process was found to have exited.
pub fn Meter.figures(self, id: Id) -> Figures? {
  if @gone.has(id) { none } else { @readings.get(id)?.figures else Figures {} }
}

// Adds up the CPU and the memory of these processes, as far as they can be read.
pub fn Meter.total(self, ids: [Id]) -> Figures {
  living = ids.filter_map(id => @figures(id))
  Figures {
    cpu: sum_of_known(living.map(figures => figures.cpu)),
    memory_kib: sum_of_known(living.map(figures => figures.memory_kib)),
  }
}

fn sum_of_known(values: [Size?]) -> Size? {
  known = values.filter_map(value => value)
  if known.is_empty() and not values.is_empty() { return none }
  Size.of(known.sum(value => i128(value)))
}

// Reads each of these processes, unless that was done within `gap`, and forgets all others.
pub fn Meter.read(edit self, entries: [Entry], gap: Duration = min_gap) {
  // This runs in a walk's timer beat, where a panic would lose the record of what's suspended.
  claim never panics

  // Each reading is kept under the ID and start time that it was taken for.
  claim every id, reading in @readings {
    (old @readings).get(id) == reading or is_new_reading(id, reading, old self)
  }

  now = time_since_boot()
  var newer = Meter {}
  for entry in entries {
    if not entry.is_alive {
      newer.gone.add(entry.id)
      continue
    }

    earlier = @readings.get(entry.id)
    if earlier is some(recent) and now - recent.at < gap {
      newer.readings[entry.id] = recent
      continue
    }

    match take_measurement(entry.id) {
      :measured(usage) => {
        newer.readings[entry.id] = reading_of(entry.id, usage, time_since_boot(), earlier)
      }
      :gone => newer.gone.add(entry.id)
      :unreadable | :timed_out | :canceled | :malformed => {
        if @gone.has(entry.id) { newer.gone.add(entry.id) }
      }
    }
  }

  self = newer
}

spec fn is_new_reading(id: Id, reading: Reading, earlier: Meter) -> Bool {
  any take_measurement(measured_id) returned :measured(usage) {
    measured_id == id and reading == reading_of(id, usage, reading.at, earlier.readings.get(id))
  }
}

fn time_since_boot() -> Duration { 1us * (Process.read_clock(:since_boot) / 1000) }

fn reading_of(id: Id, usage: Usage, at: Duration, earlier: Reading?) -> Reading {
  age = at - tick * id.start_time
  cpu = if usage.cpu_time is some(used) {
    if earlier is some(base) and base.cpu_time is some(used_before) {
      share_of_core(used - used_before, at - base.at)
    } else {
      share_of_core(used, age)
    }
  } else {
    none
  }

  figures = Figures {
    user: usage.user,
    cpu,
    memory_kib: usage.memory_kib,
    age: if age >= 0s { age } else { none },
  }

  Reading { at, cpu_time: usage.cpu_time, figures }
}

fn share_of_core(used: Duration, elapsed: Duration) -> Size? {
  if elapsed <= 0s { return none }
  Size.of(try used.micros().mul_div(whole_core, elapsed.micros(), :floor))
}
