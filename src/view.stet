// What the screen shows, and what each key does.
import unix { ProcessControl }
import extra/term_ui as ui
import extra/tui { Key, Style }
import ./app { App }
import ./columns { Layout }
import ./meter { Meter }
import ./picker { Picker }
import ./target_view
import ./users { Users }

// The pause between updates in the list, while a tree is shown, and while it's reaped. Keys are
// only read then, and a lone Esc takes 50 ms to tell from other keys.
const list_pause = 1s
const watch_pause = 500ms
const reap_pause = 100ms

const picker_columns = [
  ui.TableColumn { title: "PID", width: :fixed(7), align: :right },
  ui.TableColumn { title: "Parent", width: :fixed(7), align: :right },
]

// This runs again after every key or timer, so change the state only inside a handler.
pub fn show(edit app: App) {
  // A process is picked from the list's highlighted row, and then changes only at Left or Right.
  claim if app.target is some(picked) {
    if (old app).target is some(earlier) {
      picked.top == earlier.top or App.move_up called or App.move_back called
    } else {
      last show_matches(shown, _, _) returned rank and shown.ranked(rank) == picked.top
    }
  }

  // Neither moves during a walk. A job that's moved to isn't reaped until a later x.
  claim if App.move_up called or App.move_back called {
    not (old app).is_reaping() and not app.is_reaping()
  }

  claim before App.move_up { was_pressed(:left) }
  claim before App.move_back { was_pressed(:right) }

  // Only x starts a walk, and only on a tree that was already being shown.
  spec was_reaping = (old app).is_reaping()
  claim was_reaping or not app.is_reaping() or was_pressed(:char('x'))
  claim before ProcessControl.signal_exact(_, _, what) {
    (old app).target is not none and (was_reaping or was_pressed(:char('x')) or what is :cont)
  }

  // A tree also listens for an Esc that arrives as part of the next key.
  claim if (old app).target is not none { ui.intercept_keys called }

  // A walk always listens for Esc. That stops it, and no signal follows but SIGCONT.
  claim if was_reaping { ui.is_pressed(:escape, :plain) called }
  claim not (was_pressed(:escape) and app.is_reaping())
  claim before ProcessControl.signal_exact(_, _, what) { not was_pressed(:escape) or what is :cont }

  // A walk asks for its timer, whose beats take turns to make a pass and to start a pause.
  spec needed_pause = (old app).needs_pause
  claim if was_reaping { ui.every called }
  claim after ui.every(_, _) returned true {
    App.update called or (needed_pause and not app.needs_pause)
  }

  claim before App.update { not needed_pause or was_pressed(:char('x')) }
  claim if App.update called { app.needs_pause } else { needed_pause or not app.needs_pause }

  if app.target is none { picker_screen(edit app) } else { target_screen(edit app) }
  if (app.warning else app.refusal) is some(warning) {
    ui.text(warning, style: Style { color: :red, bold: true })
  }

  ui.key_help()
}

spec fn was_pressed(key: Key) -> Bool { ui.is_pressed(key, :plain) returned true }

fn picker_screen(edit app: App) {
  var query = copy app.picker.query, is_chosen = false
  ui.panel("Pick the top process", () => {
    is_chosen = ui.text_input("query", edit query, placeholder: "Type part of its command line")
  })

  if query != app.picker.query { app.picker.search(query, app.meter) }

  selected = show_matches(edit app.picker, app.meter, app.users)
  total = app.picker.candidate_count().with_noun("process", "processes")
  tally = "{app.picker.match_count()} of {total}, by {app.picker.order.title}."
  ui.label("{tally} Press Enter on one to show its tree.")
  app.picker.selected = selected

  update_on_timer(edit app, "figures", list_pause)
  if is_chosen { app.open_selected() }
  if ui.is_pressed(:tab, help: "order") { app.picker.cycle_order(app.meter) }
  if ui.is_pressed(:char('r'), mods: :ctrl, help: "rescan") { app.refresh_list() }
  if ui.is_pressed(:escape, help: "quit") { ui.quit() }
}

// Returns the rank of the row that's now highlighted.
fn show_matches(edit picker: Picker, meter: Meter, users: Users) -> Size {
  var selected = picker.selected
  ui.with_size((width, _) => {
    layout = Layout.new(picker_columns, width)
    selected = ui.table_list(
      "matches",
      layout.columns,
      picker.match_count(),
      picker.selected,
      takes_focus: false,
      (rank, column) => {
        entry = picker.ranked(rank) else panic("the list asks only for ranks below its count")
        if column < picker_columns.size {
          ui.label("{if column == 0 { entry.id.pid } else { entry.parent }}", align: :right)
        } else if layout.figures.get(column - picker_columns.size) is some(figure) {
          figure.show(meter.figures(entry.id), users, if_gone: "gone")
        } else {
          ui.styled_text(picker.command_at(rank, layout.command_width), wraps: false)
        }
      },
    )
  })

  selected
}

// A timer counts from the start of the event that sets it, so a slow update would use up the pause.
// That's why the pause starts in an event of its own.
fn update_on_timer(edit app: App, name: Str, pause: Duration) {
  if app.needs_pause {
    if ui.every("pause", 1ms) { app.start_pause() }
  } else if ui.every(name, pause) {
    app.update()
  }
}

fn target_screen(edit app: App) {
  picked = app.target else return
  (is_reaping, can_start) = (picked.is_reaping, picked.can_start())
  app.selected_row =
    target_view.show(picked, app.meter, app.users, app.selected_row, Clock.monotonic())

  update_on_timer(edit app, "rescan", if is_reaping { reap_pause } else { watch_pause })
  if is_reaping {
    if ui.is_pressed(:escape, help: "stop the walk") { app.stop_reaping() }
  } else {
    if can_start and ui.is_pressed(:char('x'), help: "reap") {
      app.start_reaping()
    } else if ui.is_pressed(:left, help: "parent") {
      app.move_up()
    } else if ui.is_pressed(:right, help: "undo") {
      app.move_back()
    }

    if ui.is_pressed(:escape, help: "back") { app.close_target() }
    if ui.is_pressed(:char('q'), help: "quit") { ui.quit() }
  }

  // An Esc that's quickly followed by another key arrives as that key with Alt.
  ui.intercept_keys(event => {
    claim if event is :key(_, mods) and mods.has_alt {
      not app.is_reaping() and (is_reaping or app.target is none)
    }

    :key(key, mods) = event else return false
    if not mods.has_alt { return false }
    if is_reaping {
      app.stop_reaping()
    } else {
      app.close_target()
      if key is :char(typed) and mods is :alt {
        app.picker.search("{app.picker.query}{typed}", app.meter)
      }
    }

    true
  })
}
