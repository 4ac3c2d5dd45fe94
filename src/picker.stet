// The ranked list from which the top process is picked.
import extra/fuzzy
import extra/tui { Run }
import ./excerpt { excerpt }
import ./meter { Figures, Meter }
import ./snapshot { Entry, Id, Snapshot }

// `commands` has each entry's command line, as the matcher needs them.
type Candidates { entries: List<Entry>, commands: List<Text> }

pub table Order | title: Str {
  best_match    | "best match"
  cpu           | "CPU"
  memory        | "memory"
}

pub table next_order(order: Order) -> Order {
  :best_match => :cpu
  :cpu        => :memory
  :memory     => :best_match
}

pub type Picker {
  candidates: Frozen<Candidates>,
  pub readonly query: Text = "",
  pub readonly order: Order,
  matches: List<Size> = [],  // The best is first, whatever the order.
  ranking: List<Size> = [],
  pub selected: Size = 0,
  offsets: Map<Id, List<Size>> = Map(),  // For the rows that have been drawn since the search.
}

// Offers the living processes. A parent ranks above its forks, which have the same command line.
pub fn Picker.new(
  snapshot: Snapshot,
  meter: Meter,
  query: Str = "",
  order: Order = :best_match,
) -> Picker {
  entries = snapshot.entries.filter(entry => entry.is_alive)
  commands = entries.map(entry => entry.command)
  var picker = Picker { candidates: Frozen.of(Candidates { entries, commands }), order }
  picker.search(query, meter)
  picker
}

pub fn Picker.search(edit self, query: Str, meter: Meter) {
  @query = query
  @offsets.clear()
  @matches = fuzzy.query(query).best_match_indexes(@candidates.commands, @candidate_count())
  @rank(meter)
}

pub fn Picker.cycle_order(edit self, meter: Meter) {
  @order = next_order(@order)
  @rank(meter)
}

// Puts the matches in order by the latest readings, and selects the top row.
fn Picker.rank(edit self, meter: Meter) {
  entries = @candidates.entries
  var ranking = copy @matches
  ranking.sort_by_int(at => -(@order.value(meter.figures(entries[at].id)) else -1))
  if @query.parse_digits(10) is some(pid)
      and entries.find_where(entry => entry.id.pid == pid) is some(exact) {
    ranking.retain(at => at != exact)
    ranking.insert(0, exact)
  }

  (@ranking, @selected) = (ranking, 0)
}

// Returns the figure that goes highest first.
fn Order.value(self, figures: Figures?) -> Int? {
  match self {
    :best_match => none
    :cpu => (try figures).cpu_percent()
    :memory => (try figures).memory_kib
  }
}

pub fn Picker.entries(self) -> [Entry] { @candidates.entries }

pub fn Picker.candidate_count(self) -> Size { @candidates.entries.size }

pub fn Picker.match_count(self) -> Size { @ranking.size }

pub fn Picker.ranked(self, rank: Size) -> read Entry? {
  @candidates.entries[try @ranking.get(rank)]
}

// Returns a row's command, cut to `width` and highlighted. Where it matched is kept, since it may
// be megabytes long, which is too slow to search at every frame.
pub fn Picker.command_at(edit self, rank: Size, width: Size) -> List<Run> {
  entry = @candidates.entries[@ranking[rank]]
  if not @offsets.has(entry.id) {
    @offsets[entry.id] = fuzzy.query(@query).match_offsets(entry.command)
  }

  excerpt(entry.command, @offsets.get(entry.id) else panic("they were just added"), width)
}
