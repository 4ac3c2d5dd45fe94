// Draws the picked job as a tree, with how far the walk has got.
import extra/term_ui as ui
import extra/tui { Color, Style }
import ./columns { Column, Layout }
import ./meter { Figures, Meter }
import ./origin { Parent }
import ./outline { Line, visible_part }
import ./snapshot { Entry, Id }
import ./target { Target }
import ./users { Users }
import ./walk { Walk }

// A countdown is at its widest when it starts, and no other state takes over 15 columns.
fn leading_columns(grace: Duration) -> List<ui.TableColumn> {
  [
    ui.TableColumn { title: "PID", width: :fixed(7), align: :right },
    ui.TableColumn { title: "State", width: :fixed(max(15, countdown(grace).size)) },
  ]
}

// The rest of the heading, its count of unnamed strays, the table's titles and one row.
const other_lines = 8

data Status { text: Text, color: Color = :usual }

// A dead process has no figures.
data Row { pid: Int, status: Status, figures: Figures? = none, command: Text, is_dim: Bool = false }

// Returns the row that's now selected.
pub fn show(
  picked: Target,
  meter: Meter,
  users: Users,
  selected: Size,
  now: MonotonicTime,
) -> Size {
  var now_selected = selected
  ui.with_size((width, height) => {
    // The strays' names mustn't push the tree off the screen. The panel's border takes two columns.
    max_lines = max(min(height / 3, height - other_lines), 0)
    names = name_strays(picked.job.strays, width - 2, max_lines)
    ui.panel(title(picked, meter, users), () => {
      ui.label(visible_part(picked.top.command), style: Style { bold: true })
      ui.label(parent_line(picked.job.parent))
      status = summary(picked)
      ui.text(status.text, style: Style { color: status.color })
      for line in names.lines { ui.label(line, style: Style { color: :yellow }) }
    })

    unnamed = picked.job.strays[names.count..]
    now_selected = show_rows(picked, unnamed, meter, users, width, selected, now)
  })

  now_selected
}

fn title(picked: Target, meter: Meter, users: Users) -> Text {
  total = meter.total(picked.job.living_ids())
  (cpu, memory) = (Column.cpu.text(total, users), Column.memory.text(total, users))
  "Process {picked.top.id.pid} ─ Total CPU {cpu}, memory {memory}"
}

fn parent_line(parent: Parent) -> Text {
  match parent {
    :seen(entry) => "Parent {entry.id.pid}: {visible_part(entry.command)}"
    :unseen(0) => "No parent can be seen."
    :unseen(pid) => "Parent {pid} can't be seen."
  }
}

// Lines that name the first `count` strays, and say how many more there are.
data Names { lines: List<Text>, count: Size }

fn name_strays(strays: [Entry], width: Int, max_lines: Size) -> Names {
  if strays.is_empty() { return Names { lines: [], count: 0 } }
  var lines = List<Text>(), line = "Left alone, but may be the job's:"
  for at, entry in strays {
    // Without tabs, text is never wider than its size in bytes.
    command = entry.command.first_bytes(30).replace("\t", " ")
    name = "{entry.id.pid} ({command})" + if at + 1 < strays.size { "," } else { "" }
    if line.size + 1 + name.size <= width {
      line += " {name}"
    } else if lines.size + 1 < max_lines {
      lines.push(replace(edit line, name))
    } else {
      return Names { lines: lines + [line, "{strays.size - at} more, listed below"], count: at }
    }
  }

  Names { lines: lines + [line], count: strays.size }
}

// The tree comes first, then the signaled processes that have gone, and then `strays`.
fn show_rows(
  picked: Target,
  strays: [Entry],
  meter: Meter,
  users: Users,
  width: Size,
  selected: Size,
  now: MonotonicTime,
) -> Size {
  snapshot = picked.job.tree.snapshot
  lines = outline.lines(picked.job.tree)
  cleaning_up = picked.cleaning_up()
  gone = picked.walk.signaled.filter_map((id, _) => if snapshot.has(id) { none } else { id })
  layout = Layout.new(leading_columns(picked.walk.grace), width)
  ui.table_list(
    "tree",
    layout.columns,
    lines.size + gone.size + strays.size,
    selected,
    (index, column) => {
      row = if lines.get(index) is some(line) {
        tree_row(picked, line, cleaning_up.has(line.at), meter, now)
      } else if gone.get(index - lines.size) is some(id) {
        ended_row(picked.walk, id)
      } else {
        stray_row(strays[index - lines.size - gone.size], meter)
      }

      match column {
        0 => ui.label("{row.pid}", style: Style { dim: row.is_dim }, align: :right)
        1 => ui.label(row.status.text, style: Style { color: row.status.color })
        else => if layout.figures.get(column - 2) is some(figure) {
          figure.show(row.figures, users)
        } else {
          ui.label(row.command, style: Style { dim: row.is_dim })
        }
      }
    },
  )
}

fn summary(picked: Target) -> Status {
  living = picked.job.living_count()
  running = living.with_noun("process is", "processes are") + " running."
  if living == 0 {
    forced = picked.walk.signaled.count((_, record) => record.is_forced)
    tally = "{picked.walk.signaled.size} asked to stop, {forced} forced."
    Status { text: "The whole tree has exited: {tally}", color: :green }
  } else if picked.has_protected_member() {
    Status { text: "This tree can't be reaped, since it has process 1 or the reaper.", color: :red }
  } else if not picked.is_reaping {
    Status { text: "{running} The grace period is {picked.walk.grace}." }
  } else if picked.walk.obstacles.is_empty() {
    Status { text: "Reaping. {running}", color: :yellow }
  } else {
    Status { text: "Held up by a process that can't be signaled. {running}", color: :red }
  }
}

fn tree_row(
  picked: Target,
  line: Line,
  is_cleaning_up: Bool,
  meter: Meter,
  now: MonotonicTime,
) -> Row {
  entry = picked.job.tree.snapshot.entries[line.at]

  // A zombie has lost its command line, but the record still has it.
  if not entry.is_alive and picked.walk.signaled.has(entry.id) {
    return ended_row(picked.walk, entry.id, line.guide)
  }

  Row {
    pid: entry.id.pid,
    status: status_of(picked, entry, is_cleaning_up, now),
    figures: meter.figures(entry.id),
    command: line.guide + visible_part(entry.command),
  }
}

fn status_of(picked: Target, entry: Entry, is_cleaning_up: Bool, now: MonotonicTime) -> Status {
  progress = picked.walk
  if not entry.is_alive { return Status { text: "zombie" } }
  if progress.obstacles.get(entry.id) is some(obstacle) {
    return match obstacle {
      :protected => Status { text: "protected", color: :red }
      :descendant => Status { text: "held up", color: :yellow }
      :refused(:denied) => Status { text: "not permitted", color: :red }
      :refused(_) => Status { text: "signal failed", color: :red }
    }
  }

  if is_cleaning_up { return Status { text: "cleaning up" } }
  record = progress.signaled.get(entry.id) else return Status { text: "running" }
  if record.is_forced { return Status { text: "forced", color: :red } }
  if picked.suspension.owed.has(entry.id) and entry.activity is not :active {
    return Status { text: "suspended", color: :yellow }
  }

  Status { text: countdown(progress.grace - (now - record.asked_at)), color: :yellow }
}

fn countdown(left: Duration) -> Text {
  if left > 0s { "asked, {left.ms().ceil_div(1000)}s left" } else { "asked, overdue" }
}

fn ended_row(progress: Walk, id: Id, guide: Str = "") -> Row {
  record = progress.signaled.get(id) else panic("only signaled processes are shown as ended")
  status = Status { text: if record.is_forced { "killed" } else { "exited" }, color: :green }
  Row { pid: id.pid, status, command: guide + visible_part(record.command), is_dim: true }
}

fn stray_row(entry: Entry, meter: Meter) -> Row {
  status = Status { text: "left alone", color: :yellow }
  Row {
    pid: entry.id.pid,
    status,
    figures: meter.figures(entry.id),
    command: visible_part(entry.command),
  }
}
