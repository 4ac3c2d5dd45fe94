// The columns of figures that the list and the tree have before Command.
import extra/term_ui as ui
import ./meter { Figures }
import ./users { Users }

// The widths are fixed, so that nothing shifts as the figures change. Any user's number fits.
pub table Column | title: Str | width: Size | align: ui.Align {
  user           | "User"     | 10          | :left
  cpu            | "CPU"      | 5           | :right
  memory         | "Memory"   | 6           | :right
  age            | "Age"      | 5           | :right
}

const drop_order: List<Column> = [:age, :user, :memory, :cpu]
const min_command_width = 24

// A table's columns: some of its own, then `figures`, and then Command.
pub data Layout { columns: List<ui.TableColumn>, figures: List<Column>, command_width: Size }

pub fn Layout.new(leading: [ui.TableColumn], table_width: Size) -> Layout {
  var figures = List<Column>()
  figures.extend(Column.all)
  for column in drop_order {
    layout = Layout.with_figures(leading, figures, table_width)
    if layout.command_width >= min_command_width { return layout }
    figures.retain(each => each != column)
  }

  Layout.with_figures(leading, [], table_width)
}

fn Layout.with_figures(leading: [ui.TableColumn], figures: [Column], table_width: Size) -> Layout {
  fixed = leading + figures.map(each => ui.TableColumn {
    title: each.title,
    width: :fixed(each.width),
    align: each.align,
  })

  // A table leaves a space after each column, and keeps one more for its scroll bar.
  taken = 1 + fixed.sum(column => {
    :fixed(width) = column.width else panic("only Command has no fixed width")
    width + 1
  })

  Layout {
    columns: fixed + [ui.TableColumn { title: "Command" }],
    figures,
    command_width: max(table_width - taken, 0),
  }
}

// Draws one cell. A process that has exited has no figures, and `if_gone` stands for them all.
pub fn Column.show(self, figures: Figures?, users: Users, if_gone: Str = "") {
  if figures is some(known) {
    ui.label(@text(known, users), align: @align)
  } else {
    ui.label(if self == drop_order.last() { if_gone } else { "" }, align: @align)
  }
}

pub fn Column.text(self, figures: Figures, users: Users) -> Text {
  text = match self {
    :user => figures.user.map(user => users.name_or_number(user))
    :cpu => figures.cpu_percent().map(percent => "{percent}")
    :memory => figures.memory_kib.map(kib => memory_text(kib))
    :age => figures.age.map(age => age_text(age))
  }

  text else "-"
}

fn memory_text(kib: Size) -> Text {
  mib = kib / 1024
  gib = mib / 1024
  if mib < 10 { "{kib}K" } else if gib < 10 { "{mib}M" } else { "{gib}G" }
}

fn age_text(age: Duration) -> Text {
  if age < 1m { return "{age / 1s}s" }
  if age < 1h { return "{age / 1m}m" }
  if age < 24h { "{age / 1h}h" } else { "{age / 24h}d" }
}
