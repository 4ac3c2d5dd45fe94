// The ranked list from which the top process is picked.
import extra/fuzzy
import ./snapshot { Entry, Snapshot }

// `commands` has each entry's command line, as the matcher needs them.
type Candidates { entries: List<Entry>, commands: List<Text> }

pub type Picker {
  candidates: Frozen<Candidates>,
  pub readonly query: Text = "",
  ranking: List<Size> = [],
  pub selected: Size = 0,
}

// Offers the living processes. A parent ranks above its forks, which have the same command line.
pub fn Picker.new(snapshot: Snapshot, query: Str = "") -> Picker {
  entries = snapshot.entries.filter(entry => entry.is_alive)
  commands = entries.map(entry => entry.command)
  var picker = Picker { candidates: Frozen.of(Candidates { entries, commands }) }
  picker.search(query)
  picker
}

pub fn Picker.search(edit self, query: Str) {
  @query = query
  @ranking = fuzzy.query(query).best_match_indexes(@candidates.commands, @candidate_count())
  @selected = 0
}

pub fn Picker.entries(self) -> [Entry] { @candidates.entries }

pub fn Picker.candidate_count(self) -> Size { @candidates.entries.size }

pub fn Picker.match_count(self) -> Size { @ranking.size }

pub fn Picker.ranked(self, rank: Size) -> read Entry? {
  @candidates.entries[try @ranking.get(rank)]
}

// Returns the offsets of the characters in `command` that the query matched.
pub fn Picker.matched_offsets(self, command: Str) -> List<Size> {
  fuzzy.query(@query).match_offsets(command)
}
