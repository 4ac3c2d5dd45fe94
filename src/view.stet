// What the screen shows, and what each key does.
import extra/term_ui as ui
import extra/tui { Run, Style }
import ./app { App }

const pid_column = ui.TableColumn { title: "PID", width: :fixed(7), align: :right }

const picker_columns = [
  pid_column,
  ui.TableColumn { title: "Parent", width: :fixed(7), align: :right },
  ui.TableColumn { title: "Command" },
]

// This runs again after every key or timer, so change the state only inside a handler.
pub fn show(edit app: App) {
  picker_screen(edit app)
  if app.warning is some(warning) { ui.text(warning, style: Style { color: :red, bold: true }) }
  ui.key_help()
}

fn picker_screen(edit app: App) {
  var query = copy app.picker.query
  ui.panel("Pick the top process", () => {
    _ = ui.text_input("query", edit query, placeholder: "Type part of its command line")
  })

  if query != app.picker.query { app.picker.search(query) }

  picker = app.picker
  selected = ui.table_list(
    "matches",
    picker_columns,
    picker.match_count(),
    picker.selected,
    takes_focus: false,
    (rank, column) => {
      entry = picker.ranked(rank) else panic("the list asks only for ranks below its count")
      match column {
        0 => ui.label("{entry.id.pid}", align: :right)
        1 => ui.label("{entry.parent}", align: :right)
        else => ui.styled_text(
          highlighted(entry.command, picker.matched_offsets(entry.command)),
          wraps: false,
        )
      }
    },
  )
  ui.label(
    "{picker.match_count()} of {picker.candidate_count().with_noun("process", "processes")}",
    style: Style { dim: true },
  )
  app.picker.selected = selected

  if ui.is_pressed(:char('r'), mods: :ctrl, help: "rescan") { app.refresh_list() }
  if ui.is_pressed(:escape, help: "quit") { ui.quit() }
}

// Picks out the characters at `offsets`, which are in order.
fn highlighted(text: Str, offsets: [Size]) -> List<Run> {
  var runs = List<Run>(), done = 0
  for offset in offsets {
    (_, size) = text.bytes.decode_char(offset) else panic("a match is at a character")
    runs.push(Run { text: text[done..offset] })
    done = offset + size
    runs.push(Run { text: text[offset..done], style: Style { color: :cyan, bold: true } })
  }

  runs + [Run { text: text[done..] }]
}
